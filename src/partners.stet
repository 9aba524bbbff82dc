// Chooses partners: for each condition that isn't shown, the pairs that would take the least rig
// time to complete. They're chosen afresh from what has been observed, so a surprise in a trace
// needs no special handling.
import ./campaign { Campaign }
import ./evidence { Evaluation }
import ./plan { Condition, Plan, RigId, TestId, Vector }

// The halves of pairs that the plan predicts, for each condition.
pub type Prospects { halves: Map<Condition, List<Half>> }

// `tests` are predicted to observe one half of a pair, and `partners` the other.
data Half {
  tests: List<TestId>,
  other_half: Evaluation,
  partners: List<TestId>,
  by_setup: List<SetupMates>,
}

// Those of a half's tests and partners that have the same setup.
data SetupMates {
  tests: List<TestId> = [],
  partners: List<TestId> = [],
  quickest_partner: Duration = forever,
}

// A waiting test that's worth running now. It's in one of the cheapest pairs for each condition in
// `helps`. If there are none, it's a long shot: it has no partner in sight for some condition, but
// it can't be dropped, and its trace may differ from its predictions.
pub data Wanted { test: TestId, helps: List<Condition> }

data Offer { test: TestId, cost: Duration }

// The tests in the cheapest pairs so far. Ties are all kept, so that any rig that's free can take
// one of them.
data Cheapest { cost: Duration = forever, tests: Set<TestId> = Set() }

// Whether every test that's mentioned is one of this plan's.
pub spec fn Prospects.fits(self, plan: Plan) -> Bool {
  every _, halves in @halves { are_within(halves, plan.tests.size) }
}

spec fn are_within(halves: [Half], count: Int) -> Bool {
  every half in halves {
    are_below(half.tests, count)
      and are_below(half.partners, count)
      and every mates in half.by_setup { mates.is_within(count) }
  }
}

spec fn SetupMates.is_within(self, count: Int) -> Bool {
  are_below(@tests, count) and are_below(@partners, count)
}

spec fn are_below(tests: [TestId], count: Int) -> Bool {
  every test in tests { test < count }
}

pub fn Prospects.new(plan: Plan) -> Prospects {
  claim result.fits(plan)

  var predictors = Map<Vector, List<TestId>>()
  for id, test in plan.tests {
    invariant every _, tests in predictors { are_below(tests, plan.tests.size) }

    for vector in test.predictions {
      invariant every _, tests in predictors { are_below(tests, plan.tests.size) }

      predictors.get_or_insert(vector, []).push(id)
    }
  }

  var halves = Map<Condition, List<Half>>()
  for vector, tests in predictors {
    invariant every _, each in halves { are_within(each, plan.tests.size) }

    expression = plan.decisions[vector.decision].expression
    predicted = Evaluation { vector, outcome: expression.outcome(vector.values) }
    for condition in vector.deciding_conditions(plan.decisions) {
      invariant every _, each in halves { are_within(each, plan.tests.size) }

      other_half = predicted.partner(condition.position)
      partners: [TestId] = predictors.get(other_half.vector) else []
      half = Half { tests, other_half, partners, by_setup: setup_mates(plan, tests, partners) }
      halves.get_or_insert(condition, []).push(half)
    }
  }

  Prospects { halves }
}

fn setup_mates(plan: Plan, tests: [TestId], partners: [TestId]) -> List<SetupMates> {
  proved require are_below(tests, plan.tests.size) and are_below(partners, plan.tests.size)
  claim every mates in result { mates.is_within(plan.tests.size) }

  var groups = Map<Str, SetupMates>()
  for test in tests {
    invariant every _, each in groups { each.is_within(plan.tests.size) }

    groups.get_or_insert(plan.tests[test].setup, SetupMates {}).tests.push(test)
  }

  for partner in partners {
    invariant every _, each in groups { each.is_within(plan.tests.size) }

    edit mates = groups.get(plan.tests[partner].setup) else continue
    mates.partners.push(partner)
    mates.quickest_partner = min(mates.quickest_partner, plan.tests[partner].run_time)
  }

  groups.values().filter(mates => not mates.partners.is_empty())
}

// Returns the wanted tests, with the most helpful first, and otherwise in the plan's order.
pub fn Prospects.wanted(self, campaign: Campaign) -> List<Wanted> {
  proved require @fits(campaign.plan)
  claim every each in result { campaign.statuses.get(each.test) == :waiting }

  costs = List.filled_by(campaign.statuses.size, test => remaining_cost(campaign, test))
  var helps = Map<TestId, List<Condition>>()
  for condition, halves in @halves {
    invariant every id, _ in helps { id < costs.size }

    if campaign.evidence.is_shown(condition) { continue }
    cheapest = tests_in_cheapest_pairs(halves, costs, campaign)
    for test in cheapest {
      invariant every id, _ in helps { id < costs.size }

      helps.get_or_insert(test, []).push(condition)
    }

    if cheapest.is_empty() {
      for half in halves {
        invariant every id, _ in helps { id < costs.size }

        for test in half.tests {
          invariant every id, _ in helps { id < costs.size }

          _ = helps.get_or_insert(test, [])
        }
      }
    }
  }

  var wanted = helps.map((test, conditions) => Wanted { test, helps: conditions })
  wanted.retain(each => campaign.statuses[each.test] is :waiting and costs[each.test] is not none)
  wanted.sort_by(each => (-each.helps.size, each.test))
  wanted
}

// Returns the rig time that a test would add to what's already under way, or none if it won't run.
fn remaining_cost(campaign: Campaign, test: TestId) -> Duration? {
  match campaign.statuses[test] {
    :finished | :dropped => return none
    :running(_) => return 0s
    :waiting => if campaign.is_claimed(test) { return 0s }
  }

  var least: Duration? = none
  for rig in 0..campaign.rigs.size {
    cost = cost_on(campaign, rig, test) else continue
    least = min(least else cost, cost)
  }

  least
}

// Returns the time that this rig would take over the test, with any reconfiguration.
fn cost_on(campaign: Campaign, rig: RigId, test: TestId) -> Duration? {
  run_time = try run_time_on(campaign, rig, test)
  if campaign.is_committed_to_setup(rig, test) { return run_time }
  campaign.plan.rigs[rig].reconfigure_time + run_time
}

fn run_time_on(campaign: Campaign, rig: RigId, test: TestId) -> Duration? {
  if campaign.statuses[test] is not :waiting or not campaign.can_run(rig, test) { return none }
  campaign.plan.tests[test].run_time
}

fn tests_in_cheapest_pairs(halves: [Half], costs: [Duration?], campaign: Campaign) -> Set<TestId> {
  proved require are_within(halves, costs.size) and costs.size == campaign.plan.tests.size
  claim every test in result { test < costs.size }

  var cheapest = Cheapest {}
  for half in halves {
    if campaign.evidence.first_run_with(half.other_half) is not none {
      for test in half.tests { cheapest.consider(test, costs[test] else continue) }
      continue
    }

    cheapest.consider_pairs(half.tests, test => costs[test], half.partners, test => costs[test])

    // Once a rig has been reconfigured for a test, a partner in that setup adds only its run.
    for mates in half.by_setup {
      if not mates.could_gain(campaign, costs, cheapest.cost) { continue }
      for rig in 0..campaign.rigs.size {
        cheapest.consider_pairs(
          mates.tests,
          test => cost_on(campaign, rig, test),
          mates.partners,
          partner => run_time_on(campaign, rig, partner),
        )
      }
    }
  }

  cheapest.tests
}

// Whether one of the tests needs a reconfiguration, and sharing it could make a pair this cheap.
fn SetupMates.could_gain(self, campaign: Campaign, costs: [Duration?], least: Duration) -> Bool {
  @tests.any(test => {
    cost = costs[test] else return false
    cost + @quickest_partner <= least and cost > campaign.plan.tests[test].run_time
  })
}

fn Cheapest.consider(edit self, test: TestId, cost: Duration) {
  if cost < @cost { (@cost, @tests) = (cost, Set()) }
  if cost == @cost { @tests.add(test) }
}

// Considers each test with its cheapest partner.
fn Cheapest.consider_pairs(
  edit self,
  tests: [TestId],
  own_cost: fn(TestId) -> Duration?,
  partners: [TestId],
  partner_cost: fn(TestId) -> Duration?,
) {
  offers = two_cheapest(partners, partner_cost)
  for test in tests {
    partner = offers.first_where(offer => offer.test != test) else continue
    @consider(test, partner.cost + (own_cost(test) else continue))
  }
}

// A test can't be its own partner, so the cheapest one needs the runner-up.
fn two_cheapest(tests: [TestId], cost_of: fn(TestId) -> Duration?) -> List<Offer> {
  var offers = List<Offer>()
  for test in tests {
    cost = cost_of(test) else continue
    offers.insert(offers.partition_point(offer => offer.cost <= cost), Offer { test, cost })
    offers.truncate(2)
  }

  offers
}
