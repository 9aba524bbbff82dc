// Why every campaign ends, whatever the scheduler chooses and whatever the rigs report: each job's
// start and each job's end makes `steps_left` smaller, and it's never negative.
part of campaign

pub spec fn steps_left(campaign: Campaign) -> Int {
  opaque

  claim result >= 0

  // Any change in the work that's left outweighs all changes in the rigs' phases.
  work_left(campaign) * (2 * campaign.rigs.size + 1) + phases(campaign.rigs, campaign.statuses)
}

// A fault sends a test back by one stage, but uses up a chance, which is worth two.
spec fn work_left(campaign: Campaign) -> Int {
  claim result >= 0

  2 * chances(campaign.plan.tests, campaign.rigs) + stages(campaign.statuses)
}

spec fn stages(statuses: [Status]) -> Int {
  claim result >= 0

  statuses.sum(status => stage(status))
}

spec fn stage(status: Status) -> Int {
  match status {
    :waiting => 2
    :running(_) => 1
    :finished | :dropped => 0
  }
}

spec fn chances(tests: [Test], rigs: [RigState]) -> Int {
  claim result >= 0

  rigs.sum(state => untried(tests, state))
}

// Counts the tests that a rig hasn't given up on.
spec fn untried(tests: [Test], state: RigState) -> Int {
  claim result >= 0

  range_list(0, tests.size).count(id => is_untried(tests, state, id))
}

spec fn is_untried(tests: [Test], state: RigState, id: Int) -> Bool {
  0 <= id < tests.size
    and not state.failed_setups.has(tests[id].setup)
    and not state.failed_tests.has(id)
}

// This covers the two steps that move no test: beginning to configure a rig, and finding at the end
// of it that the test is no longer waiting.
spec fn phases(rigs: [RigState], statuses: [Status]) -> Int {
  claim 0 <= result <= 2 * rigs.size

  rigs.sum(state => phase(state.activity, statuses))
}

spec fn phase(activity: Activity, statuses: [Status]) -> Int {
  match activity {
    :configuring(test) => if statuses.get(test) == :waiting { 0 } else { 2 }
    :idle => 1
    :running(_) => 0
  }
}

proof fn less_work_is_a_step(from: Campaign, to: Campaign) {
  require to.rigs.size == from.rigs.size and work_left(to) < work_left(from)
  claim steps_left(to) < steps_left(from)
}

// A rig that gives up on more has no more chances, and fewer if it had one at this test.
proof fn giving_up(tests: [Test], from: RigState, to: RigState, test: TestId) {
  require every setup in from.failed_setups { to.failed_setups.has(setup) }
  require every id in from.failed_tests { to.failed_tests.has(id) }
  claim untried(tests, to) <= untried(tests, from)
  claim if is_untried(tests, from, test) and not is_untried(tests, to, test) {
    untried(tests, to) < untried(tests, from)
  }

  ids = range_list(0, tests.size)
  if is_untried(tests, from, test) and not is_untried(tests, to, test) {
    count_differs_at(
      ids,
      test,
      id => is_untried(tests, from, id),
      id => id != test and is_untried(tests, from, id),
    )
    prove ids.count(id => is_untried(tests, to, id))
      <= ids.count(id => id != test and is_untried(tests, from, id))
  }
}
