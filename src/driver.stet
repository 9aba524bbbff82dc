// Reaches the rigs through the operator's program, which is started once for each job:
//
//     DRIVER configure RIG SETUP
//     DRIVER run RIG TEST         prints the test's trace
part process

import exec { any_argument }
import system
import ./plan { Plan, RigId, TestId }
import ./trace { Trace }

pub data Driver { program: Setting, timeout: Duration }

// A rig that gives a result keeps its setup, unless the driver was cut short.
pub data TestResult {
  trace: Trace,
  output: List<u8>,         // All that the driver printed.
  cut_short: Text? = none,  // Why the driver was cut short, which may leave its rig in any state.
}

// The rig didn't do its job, so it loses its setup, and nothing is known about the test.
pub data Fault { message: Text }

pub fn Driver.check_exists(self) { exec.check_exists("{@program} configure") }

pub fn Driver.configure(self, rig: Str, setup: Str) {
  claim succeeds == any run_process(_, _, _) returned ended { ended.ending == :exited(0) }

  command: Command = "{@program} configure {any_argument(rig)} {any_argument(setup)}"
  ending = run_process(command, :discard, @timeout).ending
  if ending != :exited(0) {
    fail Fault { message: "couldn't configure {setup}: {ending.describe()}" }
  }
}

pub fn Driver.run(self, plan: Plan, rig: RigId, test: TestId) -> TestResult {
  require rig < plan.rigs.size and test < plan.tests.size

  // Rule 5: however the driver ends, a failure that it printed isn't taken for a fault of the rig.
  claim every run_process(_, _, _) returned ended {
    if failed_trace(ended.output, plan, test) is some(printed) {
      succeeds and not result.trace.passed and result.trace.build == printed.build
    }
  }

  // Rule 2: a pass is just what the driver printed, and only if it then exited with 0.
  claim if succeeds and result.trace.passed {
    any run_process(_, _, _) returned ended {
      ended.ending == :exited(0) and trace.parse(ended.output, plan, test) == result.trace
    }
  }

  // Rule 3: and such a pass is never refused.
  claim every run_process(_, _, _) returned ended {
    if ended.ending == :exited(0) and trace.parse(ended.output, plan, test) returns printed {
      succeeds and result.trace == printed
    }
  }

  // Rule 5: a result costs the rig its setup unless the driver exited, with whatever code.
  claim every run_process(_, _, _) returned ended {
    if succeeds { (result.cut_short is none) == (ended.ending is :exited(_)) }
  }

  // What's saved for an auditor is what the driver printed.
  claim every run_process(_, _, _) returned ended {
    if succeeds { result.output == ended.output }
  }

  claim run_process.calls.size == 1

  command: Command =
    "{@program} run {any_argument(plan.rigs[rig].name)} {any_argument(plan.tests[test].name)}"
  ProcessResult { ending, output } = run_process(command, :pipe, @timeout)
  var observed = if ending == :exited(0) {
    trace.parse(output, plan, test) catch e { fail Fault { message: e.message } }
  } else {
    failed_trace(output, plan, test)
      else fail Fault { message: "couldn't run: {ending.describe()}" }
  }

  :cut_short(reason) = ending else return TestResult { trace: observed, output }
  observed.note_cut_short(reason)
  TestResult { trace: observed, output, cut_short: reason }
}

// A harness may exit with an error, or hang, after it has said that its test failed. If that were
// taken for a fault, the test would get a second chance on another rig, which could hide the
// failure.
fn failed_trace(output: [u8], plan: Plan, test: TestId) -> Trace? {
  claim if trace.parse(output, plan, test) returns printed and not printed.passed {
    result == printed
  }

  observed = trace.parse(output, plan, test) catch trace.InvalidTrace(_) { return none }

  if observed.passed { none } else { observed }
}
