// Reaches the rigs through the operator's program, which is started once for each job:
//
//     DRIVER configure RIG SETUP
//     DRIVER run RIG TEST         prints the test's trace
import exec { any_argument }
import system
import ./plan { Plan, RigId, TestId }
import ./trace { Trace }

pub data Driver { program: Setting, timeout: Duration }

pub data TestResult {
  trace: Trace,
  output: List<u8>,         // All that the driver printed.
  cut_short: Text? = none,  // Why it didn't end by itself, which may leave its rig in any state.
}

// The rig didn't do its job, so nothing is known about the test.
pub data Fault { message: Text }

// How long a driver that's being stopped has to leave its rig in a safe state.
pub const stop_grace = 10s

// A driver may leave a process running, but its trace is in doubt if that keeps the output open.
const stop = exec.StopOptions { grace: stop_grace, read_after: 1s }

// A driver is often a script, and it's the script's tools that use the rig. So they end with a
// driver that's killed, and share the grace period of one that's stopped. But one that exits by
// itself may have meant to leave something running, such as a simulator.
const start = exec.Start { error: :inherit, group: :tree_until_exit }

// A driver that's stuck printing is stopped here. That's room for some ten million evaluations.
const max_trace_bytes = 1 << 30

pub fn Driver.check_exists(self) { exec.check_exists("{@program} configure") }

pub fn Driver.configure(self, rig: Str, setup: Str) {
  claim succeeds == any exec.run(_, _, _, _, _, _) returned ended { ended.status == :exited(0) }

  command: Command = "{@program} configure {any_argument(rig)} {any_argument(setup)}"
  options = exec.Start { ..start, output: :discard }
  ended = exec.run(command, options, @timeout, max_trace_bytes, stop: stop) catch e {
    fail Fault { message: "couldn't configure {setup}: {e.reason}" }
  }

  if ended.status != :exited(0) {
    fail Fault { message: "couldn't configure {setup}: it ended with code {ended.code()}" }
  }
}

pub fn Driver.run(self, plan: Plan, rig: RigId, test: TestId) -> TestResult {
  require rig < plan.rigs.size and test < plan.tests.size

  // Rule 5: however the driver ends, a failure that it printed isn't taken for a fault of the rig.
  claim every exec.run(_, _, _, _, _, _) returned ended {
    if failed_trace(ended, plan, test) is some(printed) {
      succeeds and not result.trace.passed and result.trace.build == printed.build
    }
  }

  claim every exec.run(_, _, _, _, _, _) failed e {
    if failed_trace(e.result, plan, test) is some(printed) {
      succeeds and not result.trace.passed and result.trace.build == printed.build
    }
  }

  // Rule 2: a pass is just what the driver printed, and only if it then exited with 0.
  claim if succeeds and result.trace.passed {
    any exec.run(_, _, _, _, _, _) returned ended {
      ended.status == :exited(0) and trace.parse(ended.unchecked_output, plan, test) == result.trace
    }
  }

  // Rule 3: and such a pass is never refused.
  claim every exec.run(_, _, _, _, _, _) returned ended {
    if ended.status == :exited(0)
        and trace.parse(ended.unchecked_output, plan, test) returns printed {
      succeeds and result.trace == printed
    }
  }

  // What's saved for an auditor is what the driver printed.
  claim if succeeds {
    (every exec.run(_, _, _, _, _, _) returned ended { result.output == ended.unchecked_output })
      and every exec.run(_, _, _, _, _, _) failed e { result.output == e.result.unchecked_output }
  }

  claim exec.run.calls.size == 1

  command: Command =
    "{@program} run {any_argument(plan.rigs[rig].name)} {any_argument(plan.tests[test].name)}"
  ended = exec.run(command, start, @timeout, max_trace_bytes, stop: stop) catch e {
    reason: Text = if e.result.status is :too_large {
      "it printed more than 1 GiB"
    } else {
      "{e.reason}"
    }

    fault = Fault { message: "couldn't run: {reason}" }
    observed = failed_trace(e.result, plan, test) else fail fault
    return cut_short(observed, e.result.unchecked_output, reason)
  }

  output = ended.output_if_ok() else {
    reason = "it ended with code {ended.code()}"
    fault = Fault { message: "couldn't run: {reason}" }
    observed = failed_trace(ended, plan, test) else fail fault
    if ended.status is not :exited(_) { return cut_short(observed, ended.unchecked_output, reason) }
    return TestResult { trace: observed, output: ended.unchecked_output }
  }

  observed = trace.parse(output, plan, test) catch e { fail Fault { message: e.message } }
  TestResult { trace: observed, output: ended.unchecked_output }
}

fn cut_short(take failure: Trace, take output: List<u8>, reason: Str) -> TestResult {
  failure.note_cut_short(reason)
  TestResult { trace: failure, output, cut_short: reason }
}

// A harness may exit with an error, or hang, after it has said that its test failed. If that were
// taken for a fault, the test would get a second chance on another rig, which could hide the
// failure.
fn failed_trace(ended: exec.RunResult, plan: Plan, test: TestId) -> Trace? {
  claim if trace.parse(ended.unchecked_output, plan, test) returns printed and not printed.passed {
    result == printed
  }

  observed = trace.parse(ended.unchecked_output, plan, test) catch trace.InvalidTrace(_) {
    return none
  }

  if observed.passed { none } else { observed }
}
