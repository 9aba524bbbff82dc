// Chooses partners: for each condition that isn't shown, the pairs that would take the least rig
// time to complete. They're chosen afresh from what has been observed, so a surprise in a trace
// needs no special handling.
import ./campaign { Campaign }
import ./evidence { Evaluation }
import ./plan { Condition, Plan, RigId, TestId, Vector }
import ./price { Price }

// The pairs that the plan predicts, for each condition.
pub type Prospects { by_condition: Map<Condition, List<Prospect>> }

// Each of `tests` makes a pair with each of `partners`, but never with itself.
data Pairs { tests: List<TestId> = [], partners: List<TestId> = [] }

// The tests are all predicted to observe one half of a pair, and the partners `other_half`. Each
// pair is also in another Prospect, the other way round.
data Prospect { pairs: Pairs, other_half: Evaluation, in_one_setup: List<SetupMates> }

// Pairs whose two tests need the same setup. `quickest_partner` is only kept for speed.
data SetupMates { pairs: Pairs = Pairs {}, quickest_partner: Duration = forever }

// A pair's tests run apart, each where its price is lowest, or together on one rig in one setup.
type Placement = apart | together(RigId)

// A waiting test that's worth running now. It's in one of the cheapest pairs for each condition in
// `helps`. If there are none, it's a long shot: it has no partner in sight for some condition, but
// it can't be dropped, and its trace may differ from its predictions.
pub data Wanted { test: TestId, helps: List<Condition> }

data Offer { test: TestId, cost: Duration }

// The tests in the cheapest pairs so far. Ties are all kept, so that any rig that's free can take
// one of them.
data Cheapest { cost: Duration = forever, tests: Set<TestId> = Set() }

// Whether every test that's mentioned is one of this plan's.
pub spec fn Prospects.fits(self, plan: Plan) -> Bool {
  every _, prospects in @by_condition { are_within(prospects, plan.tests.size) }
}

spec fn are_within(prospects: [Prospect], count: Int) -> Bool {
  every prospect in prospects {
    prospect.pairs.are_within(count)
      and every mates in prospect.in_one_setup { mates.pairs.are_within(count) }
  }
}

spec fn Pairs.are_within(self, count: Int) -> Bool {
  are_below(@tests, count) and are_below(@partners, count)
}

spec fn are_below(tests: [TestId], count: Int) -> Bool {
  every test in tests { test < count }
}

pub fn Prospects.new(plan: Plan) -> Prospects {
  claim result.fits(plan)

  var predictors = Map<Vector, List<TestId>>()
  for id, test in plan.tests {
    invariant every _, tests in predictors { are_below(tests, plan.tests.size) }

    for vector in test.predictions {
      invariant every _, tests in predictors { are_below(tests, plan.tests.size) }

      predictors.get_or_insert(vector, []).push(id)
    }
  }

  var by_condition = Map<Condition, List<Prospect>>()
  for vector, tests in predictors {
    invariant every _, each in by_condition { are_within(each, plan.tests.size) }

    expression = plan.decisions[vector.decision].expression
    predicted = Evaluation { vector, outcome: expression.outcome(vector.values) }
    for condition in vector.deciding_conditions(plan.decisions) {
      invariant every _, each in by_condition { are_within(each, plan.tests.size) }

      other_half = predicted.partner(condition.position)
      pairs = Pairs { tests, partners: predictors.get(other_half.vector) else [] }
      prospect = Prospect { in_one_setup: setup_mates(plan, pairs), pairs, other_half }
      by_condition.get_or_insert(condition, []).push(prospect)
    }
  }

  Prospects { by_condition }
}

fn setup_mates(plan: Plan, pairs: Pairs) -> List<SetupMates> {
  proved require pairs.are_within(plan.tests.size)
  claim every mates in result { mates.pairs.are_within(plan.tests.size) }

  var groups = Map<Str, SetupMates>()
  for test in pairs.tests {
    invariant every _, each in groups { each.pairs.are_within(plan.tests.size) }

    groups.get_or_insert(plan.tests[test].setup, SetupMates {}).pairs.tests.push(test)
  }

  for partner in pairs.partners {
    invariant every _, each in groups { each.pairs.are_within(plan.tests.size) }

    edit mates = groups.get(plan.tests[partner].setup) else continue
    mates.pairs.partners.push(partner)
    mates.quickest_partner = min(mates.quickest_partner, plan.tests[partner].run_time)
  }

  groups.values().filter(mates => not mates.pairs.partners.is_empty())
}

// Returns the wanted tests, with the most helpful first, and otherwise in the plan's order.
pub fn Prospects.wanted(self, campaign: Campaign) -> List<Wanted> {
  proved require @fits(campaign.plan)
  claim every each in result { campaign.statuses.get(each.test) == :waiting }

  lowest = List.filled_by(campaign.statuses.size, test => price.lowest(campaign, test))
  var helps = Map<TestId, List<Condition>>()
  for condition, prospects in @by_condition {
    invariant every id, _ in helps { id < lowest.size }

    if campaign.evidence.is_shown(condition) { continue }
    cheapest = tests_in_cheapest_pairs(prospects, campaign, lowest)
    for test in cheapest {
      invariant every id, _ in helps { id < lowest.size }

      helps.get_or_insert(test, []).push(condition)
    }

    if cheapest.is_empty() {
      for prospect in prospects {
        invariant every id, _ in helps { id < lowest.size }

        for test in prospect.pairs.tests {
          invariant every id, _ in helps { id < lowest.size }

          _ = helps.get_or_insert(test, [])
        }
      }
    }
  }

  var wanted = helps.map((test, conditions) => Wanted { test, helps: conditions })
  wanted.retain(each => campaign.statuses[each.test] is :waiting and lowest[each.test] is not none)
  wanted.sort_by(each => (-each.helps.size, each.test))
  wanted
}

// `lowest` has each test's lowest price.
fn tests_in_cheapest_pairs(
  prospects: [Prospect],
  campaign: Campaign,
  lowest: [Price?],
) -> Set<TestId> {
  proved require are_within(prospects, lowest.size) and lowest.size == campaign.plan.tests.size
  claim every test in result { test < lowest.size }
  claim never panics

  var cheapest = Cheapest {}
  for prospect in prospects {
    // If the other half has been observed, a test needs no partner to run.
    if campaign.evidence.first_run_with(prospect.other_half) is not none {
      for test in prospect.pairs.tests {
        cheapest.consider(test, (lowest[test] else continue).total())
      }

      continue
    }

    cheapest.consider_pairs(prospect.pairs, :apart, campaign, lowest)
    for mates in prospect.in_one_setup {
      if not mates.could_gain(lowest, cheapest.cost) { continue }
      for rig in 0..campaign.rigs.size {
        cheapest.consider_pairs(mates.pairs, :together(rig), campaign, lowest)
      }
    }
  }

  cheapest.tests
}

// This is only for speed, and changes no choice. It saves trying these pairs on every rig, unless
// one of the tests needs a reconfiguration, and sharing that could make a pair as cheap as `least`.
fn SetupMates.could_gain(self, lowest: [Price?], least: Duration) -> Bool {
  @pairs.tests.any(test => {
    own = lowest[test] else return false
    own.reconfiguration > 0s and own.total() + @quickest_partner <= least
  })
}

fn Cheapest.consider(edit self, test: TestId, cost: Duration) {
  if cost < @cost { (@cost, @tests) = (cost, Set()) }
  if cost == @cost { @tests.add(test) }
}

// Considers each test with its cheapest partner. A pair costs the prices of its two tests, except
// that two which run together pay for one reconfiguration.
fn Cheapest.consider_pairs(
  edit self,
  pairs: Pairs,
  placement: Placement,
  campaign: Campaign,
  lowest: [Price?],
) {
  offers = two_cheapest(pairs.partners, partner => {
    own = try placement.price(partner, campaign, lowest)
    if placement is :together(_) { own.run } else { own.total() }
  })

  for test in pairs.tests {
    partner = offers.first_where(offer => offer.test != test) else continue
    own = placement.price(test, campaign, lowest) else continue
    @consider(test, own.total() + partner.cost)
  }
}

fn Placement.price(self, test: TestId, campaign: Campaign, lowest: [Price?]) -> Price? {
  match self {
    :apart => lowest[test]
    :together(rig) => price.on_rig(campaign, rig, test)
  }
}

// A test can't be its own partner, so the cheapest one needs the runner-up.
fn two_cheapest(tests: [TestId], cost_of: fn(TestId) -> Duration?) -> List<Offer> {
  var offers = List<Offer>()
  for test in tests {
    cost = cost_of(test) else continue
    offers.insert(offers.partition_point(offer => offer.cost <= cost), Offer { test, cost })
    offers.truncate(2)
  }

  offers
}
