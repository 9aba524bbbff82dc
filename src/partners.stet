// Chooses partners: for each condition that isn't shown, the pairs that would take the least rig
// time to complete. They're chosen afresh from what has been observed, so a surprise in a trace
// needs no special handling.
import ./campaign { Campaign }
import ./evidence { Evaluation }
import ./plan { Condition, Plan, TestId, Vector }

// The halves of pairs that the plan predicts, for each condition.
pub type Prospects { halves: Map<Condition, List<Half>> }

// `tests` are predicted to observe one half of a pair, and `partners` the other.
data Half { tests: List<TestId>, other_half: Evaluation, partners: List<TestId> }

// A waiting test that's worth running now. It's in one of the cheapest pairs for each condition in
// `helps`. If there are none, it's a long shot: it has no partner in sight for some condition, but
// it can't be dropped, and its trace may differ from its predictions.
pub data Wanted { test: TestId, helps: List<Condition> }

data Offer { test: TestId, cost: Duration }

// Whether every test that's mentioned is one of this plan's.
pub spec fn Prospects.fits(self, plan: Plan) -> Bool {
  every _, halves in @halves { are_within(halves, plan.tests.size) }
}

spec fn are_within(halves: [Half], count: Int) -> Bool {
  every half in halves {
    are_below(half.tests, count) and are_below(half.partners, count)
  }
}

spec fn are_below(tests: [TestId], count: Int) -> Bool {
  every test in tests { test < count }
}

pub fn Prospects.new(plan: Plan) -> Prospects {
  claim result.fits(plan)

  var predictors = Map<Vector, List<TestId>>()
  for id, test in plan.tests {
    invariant every _, tests in predictors { are_below(tests, plan.tests.size) }

    for vector in test.predictions {
      invariant every _, tests in predictors { are_below(tests, plan.tests.size) }

      predictors.get_or_insert(vector, []).push(id)
    }
  }

  var halves = Map<Condition, List<Half>>()
  for vector, tests in predictors {
    invariant every _, each in halves { are_within(each, plan.tests.size) }

    expression = plan.decisions[vector.decision].expression
    predicted = Evaluation { vector, outcome: expression.outcome(vector.values) }
    for condition in vector.deciding_conditions(plan.decisions) {
      invariant every _, each in halves { are_within(each, plan.tests.size) }

      other_half = predicted.partner(condition.position)
      half = Half { tests, other_half, partners: predictors.get(other_half.vector) else [] }
      halves.get_or_insert(condition, []).push(half)
    }
  }

  Prospects { halves }
}

// Returns the wanted tests, with the most helpful first, and otherwise in the plan's order.
pub fn Prospects.wanted(self, campaign: Campaign) -> List<Wanted> {
  proved require @fits(campaign.plan)
  claim every each in result { campaign.statuses.get(each.test) == :waiting }

  costs = List.filled_by(campaign.statuses.size, test => remaining_cost(campaign, test))
  var helps = Map<TestId, List<Condition>>()
  for condition, halves in @halves {
    invariant every id, _ in helps { id < costs.size }

    if campaign.evidence.is_shown(condition) { continue }
    cheapest = tests_in_cheapest_pairs(halves, costs, campaign)
    for test in cheapest {
      invariant every id, _ in helps { id < costs.size }

      helps.get_or_insert(test, []).push(condition)
    }

    if cheapest.is_empty() {
      for half in halves {
        invariant every id, _ in helps { id < costs.size }

        for test in half.tests {
          invariant every id, _ in helps { id < costs.size }

          _ = helps.get_or_insert(test, [])
        }
      }
    }
  }

  var wanted = helps.map((test, conditions) => Wanted { test, helps: conditions })
  wanted.retain(each => campaign.statuses[each.test] is :waiting and costs[each.test] is not none)
  wanted.sort_by(each => (-each.helps.size, each.test))
  wanted
}

// Returns the rig time that a test would add to what's already under way, or none if it won't run.
fn remaining_cost(campaign: Campaign, test: TestId) -> Duration? {
  match campaign.statuses[test] {
    :finished | :dropped => return none
    :running(_) => return 0s
    :waiting => if campaign.is_claimed(test) { return 0s }
  }

  var least_delay: Duration? = none
  for rig in 0..campaign.rigs.size {
    if not campaign.can_run(rig, test) { continue }
    is_ready = campaign.is_committed_to_setup(rig, test)
    delay: Duration = if is_ready { 0s } else { campaign.plan.rigs[rig].reconfigure_time }
    least_delay = min(least_delay else delay, delay)
  }

  (try least_delay) + campaign.plan.tests[test].run_time
}

// Ties are all kept, so that any rig that's free can take one of them.
fn tests_in_cheapest_pairs(halves: [Half], costs: [Duration?], campaign: Campaign) -> Set<TestId> {
  proved require are_within(halves, costs.size)
  claim every test in result { test < costs.size }

  var least = forever, cheapest = Set<TestId>()
  for half in halves {
    is_observed = campaign.evidence.first_run_with(half.other_half) is not none
    partners = two_cheapest(half.partners, costs)
    for test in half.tests {
      own_cost = costs[test] else continue
      partner = partners.first_where(offer => offer.test != test)
      cost = own_cost + if is_observed { 0s } else { partner?.cost else continue }
      if cost < least { (least, cheapest) = (cost, Set()) }
      if cost == least { cheapest.add(test) }
    }
  }

  cheapest
}

// A test can't be its own partner, so the cheapest one needs the runner-up.
fn two_cheapest(tests: [TestId], costs: [Duration?]) -> List<Offer> {
  proved require are_below(tests, costs.size)

  var offers = List<Offer>()
  for test in tests {
    cost = costs[test] else continue
    offers.insert(offers.partition_point(offer => offer.cost <= cost), Offer { test, cost })
    offers.truncate(2)
  }

  offers
}
