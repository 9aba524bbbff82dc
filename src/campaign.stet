// The state of every test and rig, and the rules for changing it. The scheduler chooses among the
// moves that this module allows.
part ending

import json
import ./evidence { Evidence, Run }
import ./plan { Condition, Name, Plan, RigId, Test, TestId, could_show }
import ./result_file { Label }
import ./trace { Trace }

pub type Status = waiting | running(RigId) | finished | dropped

// A test is still waiting while a rig is configured for it, so it may be dropped or run elsewhere.
pub type Activity = idle | configuring(TestId) | running(TestId)

pub data RigState {
  activity: Activity = :idle,
  setup: Name? = none,  // This is none whenever the rig's setup is in doubt.
  // A rig isn't asked again for what it has failed to do, so every campaign ends.
  failed_setups: Set<Name> = Set(),
  failed_tests: Set<TestId> = Set(),
}

// A saved result may be of a rig or a test that has left the plan, so these are names.
pub data Warning { rig: Text, test: Text, message: Text }

pub data SecondVerdict {}

pub type Campaign {
  pub readonly plan: Plan,
  pub readonly evidence: Evidence,
  pub readonly statuses: List<Status>,
  pub readonly rigs: List<RigState>,
  pub readonly warnings: List<Warning> = [],
}
  claim @statuses.size == @plan.tests.size and @rigs.size == @plan.rigs.size
  // Rule 2: the build that counts is the plan's.
  claim @evidence.build == @plan.build
  // Rule 4: a test is dropped only when all that it was predicted to show is shown.
  claim every test, status in @statuses {
    if status is :dropped { is_redundant(@plan.tests[test], @evidence) }
  }
  // The same, without the list: no prediction of a dropped test could help a condition that's
  // lacking.
  claim every test, status in @statuses {
    if status is :dropped {
      every vector in @plan.tests[test].predictions {
        every condition: Condition {
          if could_show(@plan.decisions, vector, condition) { @evidence.pairs.has(condition) }
        }
      }
    }
  }
  // Rule 5: a running test is on one rig, which is in its setup.
  claim every rig, state in @rigs {
    if state.activity is :running(test) {
      test < @statuses.size
        and @statuses[test] == :running(rig)
        and state.setup == @plan.tests[test].setup
    }
  }
  claim every test, status in @statuses {
    if status is :running(rig) { rig < @rigs.size and @rigs[rig].activity == :running(test) }
  }
  // A rig's job is for a setup that it has, and is never one that it has failed to do.
  claim every rig, state in @rigs {
    if state.activity is :configuring(test) | :running(test) { is_able(@plan, rig, state, test) }
  }
  // Rule 11: a distrusted rig never has a job.
  claim every rig, state in @rigs {
    if @evidence.distrusted.has(@plan.rigs[rig].name) { state.activity is :idle }
  }
  // Rule 5: a test that has passed or failed stays finished, and has no second run.
  claim every run in @evidence.runs {
    run.test < @statuses.size and @statuses[run.test] is :finished
  }
  claim every test, status in @statuses {
    if status is :finished {
      any run in @evidence.runs { run.test == test }
    }
  }
  claim every later, run in @evidence.runs {
    every earlier in 0..later { @evidence.runs[earlier].test != run.test }
  }
  // All that's recorded is of the plan's decisions, so it can be reported.
  claim every run in @evidence.runs {
    every each in run.evaluations { each.vector.fits(@plan.decisions) }
  }
  // No test is cited as its own partner.
  claim every _, pair in @evidence.pairs {
    @evidence.runs[pair.earlier.run].test != @evidence.runs[pair.later.run].test
  }
  claim every method { identical(@plan, old @plan) }
  claim every method { @evidence.distrusted == old @evidence.distrusted }
  // Rules 3 and 5: only a new or a saved result changes the runs, so no verdict is ever forgotten.
  claim every method except [finish_run, take_in] { identical(@evidence, old @evidence) }
  // Rule 8: nor is a warning, whatever becomes of its test.
  claim every method { keeps_all(@warnings, old @warnings) }
  // Rule 5: a rig is only taken to be in a setup once it has been configured.
  claim every method except [finish_configuring] {
    every rig, state in @rigs { state.setup is none or state.setup == (old @rigs)[rig].setup }
  }
  // Rule 6: a rig gives up only when a job goes wrong, so no test is stranded without cause.
  claim every method except [finish_run, fail_job] { give_up_the_same(@rigs, old @rigs) }
  // Rule 6: a campaign can't go on forever.
  claim every method except [forget_setup, take_in, withdraw_job] {
    steps_left(self) < steps_left(old self)
  }

spec fn is_able(plan: Plan, rig: Int, state: RigState, test: Int) -> Bool {
  0 <= rig < plan.rigs.size
    and 0 <= test < plan.tests.size
    and plan.rigs[rig].setups.has(plan.tests[test].setup)
    and not state.failed_setups.has(plan.tests[test].setup)
    and not state.failed_tests.has(test)
}

spec fn give_up_the_same(rigs: [RigState], others: [RigState]) -> Bool {
  rigs.size == others.size and every rig, state in rigs {
    identical(state.failed_setups, others[rig].failed_setups)
      and identical(state.failed_tests, others[rig].failed_tests)
  }
}

pub spec fn keeps_all(warnings: [Warning], earlier: [Warning]) -> Bool {
  every warning in earlier { warnings.has(warning) }
}

// Whether a verdict or a warning says that the test failed on this rig.
pub spec fn Campaign.tells_of_failure(self, rig: Str, test: Str) -> Bool {
  (any run in @evidence.runs {
    run.rig == rig and @plan.tests.get(run.test)?.name == test and not run.passed
  })
    or any warning in @warnings {
      warning.rig == rig and warning.test == test and warning.message.bytes.starts_with("it failed")
    }
}

spec fn is_redundant(test: Test, evidence: Evidence) -> Bool {
  every condition in test.shows { evidence.pairs.has(condition) }
}

pub fn Campaign.new(take plan: Plan, distrusted: [Text] = []) -> Campaign {
  claim identical(result.plan, old plan) and result.evidence.runs.is_empty()
  claim result.evidence.distrusted == distrusted
  claim every state in result.rigs {
    state.setup is none and state.failed_setups.is_empty() and state.failed_tests.is_empty()
  }

  evidence = Evidence.new(plan.build, distrusted)
  var statuses = List.filled(plan.tests.size, Status.waiting)
  drop_redundant(edit statuses, plan.tests, evidence)
  Campaign { rigs: List.filled(plan.rigs.size, RigState {}), plan, evidence, statuses }
}

fn drop_redundant(edit statuses: List<Status>, tests: [Test], evidence: Evidence) {
  require statuses.size == tests.size
  claim statuses.size == tests.size
  claim stages(statuses) <= stages(old statuses)
  claim every id, was in old statuses {
    statuses[id]
      == if was is :waiting and is_redundant(tests[id], evidence) { :dropped } else { was }
  }

  for id, test in tests {
    if statuses[id] is :waiting and test.shows.all(condition => evidence.is_shown(condition)) {
      statuses[id] = :dropped
    }
  }
}

pub fn Campaign.can_run(self, rig: RigId, test: TestId) -> Bool {
  setup = @plan.tests[test].setup
  @plan.rigs[rig].setups.has(setup)
    and not @rigs[rig].failed_setups.has(setup)
    and not @rigs[rig].failed_tests.has(test)
    and not @evidence.distrusts(@plan.rigs[rig].name)
}

pub fn Campaign.has_rig_for(self, test: TestId) -> Bool {
  any rig in 0..@rigs.size { @can_run(rig, test) }
}

pub fn Campaign.is_in_setup(self, rig: RigId, test: TestId) -> Bool {
  @rigs[rig].setup == @plan.tests[test].setup
}

// Whether the rig is in the test's setup, or is being configured for that setup.
pub fn Campaign.is_committed_to_setup(self, rig: RigId, test: TestId) -> Bool {
  :configuring(other) = @rigs[rig].activity else return @is_in_setup(rig, test)
  @plan.tests[other].setup == @plan.tests[test].setup
}

pub fn Campaign.is_idle(self) -> Bool { @rigs.all(rig => rig.activity is :idle) }

pub fn Campaign.idle_rigs(self) -> List<RigId> {
  claim every rig in result { rig < @rigs.size and @rigs[rig].activity is :idle }

  var idle = List<RigId>()
  for rig, state in @rigs {
    if state.activity is :idle { idle.push(rig) }
  }

  idle
}

// Whether a rig is being configured for this test.
pub fn Campaign.is_claimed(self, test: TestId) -> Bool {
  @rigs.any(rig => rig.activity == :configuring(test))
}

// Whether every rig is idle, though one of them could run a waiting test.
pub fn Campaign.is_stalled(self) -> Bool {
  @is_idle() and any test, status in @statuses { status is :waiting and @has_rig_for(test) }
}

pub spec fn Campaign.can_start(self, rig: RigId, test: TestId) -> Bool {
  rig < @rigs.size
    and is_able(@plan, rig, @rigs[rig], test)
    and not @evidence.distrusted.has(@plan.rigs[rig].name)
    and @rigs[rig].activity is :idle
    and @statuses[test] is :waiting
}

// Has an idle rig run a waiting test, or else reconfigure for it.
pub fn Campaign.start(edit self, rig: RigId, test: TestId) {
  proved require @can_start(rig, test)

  if @is_in_setup(rig, test) {
    @start_run(rig, test)
  } else {
    @rigs[rig].activity = :configuring(test)
    @rigs[rig].setup = none
  }
}

pub fn Campaign.finish_configuring(edit self, rig: RigId) {
  proved require rig < @rigs.size and @rigs[rig].activity is :configuring(_)
  claim never panics
  claim every other, state in old @rigs {
    if other != rig {
      @rigs[other].setup == state.setup
    } else {
      state.activity is :configuring(test) and @rigs[rig].setup == @plan.tests[test].setup
    }
  }

  :configuring(test) = @rigs[rig].activity else panic("the rig is being configured")
  @rigs[rig].setup = @plan.tests[test].setup
  @rigs[rig].activity = :idle
  if @statuses[test] is :waiting { @start_run(rig, test) }
}

fn Campaign.start_run(edit self, rig: RigId, test: TestId) {
  require @rigs[rig].activity is :idle and @statuses[test] is :waiting
  proved require @is_in_setup(rig, test) and @can_run(rig, test)

  @rigs[rig].activity = :running(test)
  @statuses[test] = :running(rig)
}

pub fn Campaign.finish_run(edit self, rig: RigId, trace: Trace) {
  require trace.fits(@plan)
  proved require rig < @rigs.size and @rigs[rig].activity is :running(_)
  claim never panics

  // A trace from the plan's build is recorded as it was read, and one from another build isn't.
  claim if trace.build != @plan.build { @evidence.runs == old @evidence.runs }
  claim if trace.build == @plan.build and old @rigs[rig].activity is :running(test) {
    @evidence.runs == old @evidence.runs + [trace.as_run(@plan.rigs[rig].name, test)]
  }

  claim if trace.build == @plan.build { give_up_the_same(@rigs, old @rigs) }

  // Rule 8: a failure is on record, on whatever build it was.
  claim if not trace.passed and old @rigs[rig].activity is :running(test) {
    @tells_of_failure(@plan.rigs[rig].name, @plan.tests[test].name)
  }

  :running(test) = @rigs[rig].activity else panic("the rig is running a test")
  if trace.build != @plan.build {
    @fail_job(rig, wrong_build_message(trace.passed, trace.build))

    // The setup's other tests would be wasted on this rig too.
    spec faulted = self
    @rigs[rig].failed_setups.add(@plan.tests[test].setup)
    proof giving_up(@plan.tests, faulted.rigs[rig], @rigs[rig], test)
    prove work_left(self) <= work_left(faulted)
    proof less_work_is_a_step(old self, self)
    return
  }

  @rigs[rig].activity = :idle
  @statuses[test] = :finished
  record(edit @evidence, edit @warnings, @plan, @plan.rigs[rig].name, test, trace)
  drop_redundant(edit @statuses, @plan.tests, @evidence)
}

// Counts a result that an earlier invocation saved. The plan may have changed since.
pub fn Campaign.take_in(edit self, label: Label, output: [u8]) fails SecondVerdict {
  proved require @is_idle() and label.plan_build == @plan.build

  // Each invocation gives every rig a fresh chance.
  claim identical(@rigs, old @rigs)

  // Rules 9 and 10: a verdict is recorded for the test of its name, which so never runs again, with
  // the evaluations that its output gives today. No other result is recorded as a run.
  claim if succeeds and label.build == @plan.build and @plan.test_named(label.test) is some(test) {
    @evidence.runs
      == old @evidence.runs + [
        trace.parse_saved(output, @plan, test, label.passed, label.build).as_run(label.rig, test),
      ]
  } else {
    @evidence.runs == old @evidence.runs
  }

  claim fails
    == (label.build == @plan.build
      and @plan.test_named(label.test) is some(test)
      and (old @statuses)[test] is :finished)

  // Rule 8: a failure is on record, whatever has become of its test and its rig.
  claim if succeeds and not label.passed { @tells_of_failure(label.rig, label.test) }

  // A distrusted rig's result gives a warning only if that's how its failure is told of.
  claim if @evidence.distrusted.has(label.rig)
      and label.build == @plan.build
      and (label.passed or @plan.test_named(label.test) is not none) {
    @warnings == old @warnings
  }

  test = judged_test(label, @plan) else {
    if message_without_verdict(label, @plan) is some(message) {
      @warnings.push(Warning { rig: label.rig, test: label.test, message })
    }

    return
  }

  if @statuses[test] is :finished { fail SecondVerdict {} }
  @statuses[test] = :finished  // Even if it has been dropped: the rig time is spent.
  observed = saved_trace(label, output, @plan, test)
  record(edit @evidence, edit @warnings, @plan, label.rig, test, observed)
  drop_redundant(edit @statuses, @plan.tests, @evidence)
}

// A saved result is no verdict if it's from the wrong build, or its test has left the plan.
fn judged_test(label: Label, plan: Plan) -> TestId? {
  if label.build == plan.build { plan.test_named(label.test) } else { none }
}

// Returns what the report says of such a result. A pass whose test has left isn't mentioned.
fn message_without_verdict(label: Label, plan: Plan) -> Text? {
  if label.build != plan.build { return wrong_build_message(label.passed, label.build) }
  if label.passed { none } else { "it failed, and is no longer in the plan" }
}

fn saved_trace(label: Label, output: [u8], plan: Plan, test: TestId) -> Trace {
  var observed = trace.parse_saved(output, plan, test, label.passed, label.build)
  if label.cut_short is some(reason) { observed.note_cut_short(reason) }
  observed
}

fn wrong_build_message(passed: Bool, build: Str) -> Text {
  verb = if passed { "ran" } else { "failed" }
  "it {verb} on the wrong build, {json.quote(build)}"
}

fn record(
  edit evidence: Evidence,
  edit warnings: List<Warning>,
  plan: Plan,
  rig: Str,
  test: TestId,
  observed: Trace,
) {
  // Nothing from a distrusted rig is evidence, so there's no need to say which parts aren't.
  if not evidence.distrusts(rig) {
    for warning in observed.warnings {
      message = "not evidence: {warning}"
      warnings.push(Warning { rig, test: plan.tests[test].name, message })
    }
  }

  evidence.add(Run {
    test,
    rig,
    build: observed.build,
    passed: observed.passed,
    evaluations: observed.evaluations,
  })
}

// The rig has to be configured again before it runs another test.
pub fn Campaign.forget_setup(edit self, rig: RigId) {
  require @rigs[rig].activity is :idle
  claim @rigs[rig].setup is none
  claim steps_left(self) == steps_left(old self)

  @rigs[rig].setup = none
}

// Takes back any job that the rig has been given. It mustn't have begun.
pub fn Campaign.withdraw_job(edit self, rig: RigId) {
  claim @rigs[rig].activity is :idle

  if @rigs[rig].activity is :running(test) { @statuses[test] = :waiting }
  @rigs[rig].activity = :idle
  drop_redundant(edit @statuses, @plan.tests, @evidence)
}

// Records that a rig couldn't do its job. The test then waits for another rig.
pub fn Campaign.fail_job(edit self, rig: RigId, message: Str) {
  proved require rig < @rigs.size and @rigs[rig].activity is not :idle
  claim never panics
  claim work_left(self) < work_left(old self)
  claim @rigs[rig].setup is none
  claim if old @rigs[rig].activity is :configuring(test) | :running(test) {
    @warnings == old @warnings + [warning_of(@plan, rig, test, message)]
  }

  test = match @rigs[rig].activity {
    :idle => panic("the rig has a job")
    :configuring(test) => {
      @rigs[rig].failed_setups.add(@plan.tests[test].setup)
      test
    }
    :running(test) => {
      @rigs[rig].failed_tests.add(test)
      @statuses[test] = :waiting
      test
    }
  }

  @rigs[rig].activity = :idle
  @rigs[rig].setup = none
  @warnings.push(warning_of(@plan, rig, test, message))
  drop_redundant(edit @statuses, @plan.tests, @evidence)
  proof giving_up(@plan.tests, old @rigs[rig], @rigs[rig], test)
  prove chances(@plan.tests, @rigs) < chances(old @plan.tests, old @rigs)
  proof less_work_is_a_step(old self, self)
}

fn warning_of(plan: Plan, rig: RigId, test: TestId, message: Str) -> Warning {
  Warning { rig: plan.rigs[rig].name, test: plan.tests[test].name, message }
}
