import exec { FakeExec, FakeStreams, Script, Scripts }
import ./samples { small_plan, trace_text }

with Exec, Scripts = FakeExec.new(), Net = FakeStreams.new()

fn driver_that(script: Script) -> Driver {
  Exec.register("/opt/rig", script)
  Driver { program: "/opt/rig", timeout: 1h }
}

fn run_with(script: Script) -> TestResult {
  driver_that(script).run(small_plan("a", ["r0 air"], ["T0 air T"]), 0, 0)
}

fn printing(passed: Bool, code: Int) -> Script {
  Script { steps: [:stdout(trace_text("T0", "T=T", passed))], code }
}

test "a rig is configured, and a name with a space stays one argument" {
  driver_that(Script {}).configure("iron bird", "air")
  expect Exec.calls == [["/opt/rig", "configure", "iron bird", "air"]]
}

test "a configuration that fails is a fault" {
  expect driver_that(Script { code: 3 }).configure("r0", "air") fails Fault {
    message: "couldn't configure air: it ended with code 3",
  }
}

test "a run returns its trace" {
  expect run_with(printing(true, 0)).trace.evaluations.size == 1
  expect Exec.calls == [["/opt/rig", "run", "r0", "T0"]]
}

test "a test's failure is believed whatever the exit code" {
  ended = run_with(printing(false, each(0, 1)))
  expect not ended.trace.passed and ended.cut_short is none
}

test "a pass isn't believed if the driver fails" {
  expect run_with(printing(true, 1)) fails Fault { message: "couldn't run: it ended with code 1" }
}

test "a driver that prints no trace is a fault" {
  expect run_with(Script { steps: [:stdout("ok")], code: each(0, 1) }) fails Fault { .. }
}

test "a driver that hangs is stopped" {
  expect run_with(Script { steps: [:sleep(2h)] }) fails Fault {
    message: "couldn't run: it timed out",
  }

  expect Exec.signals.first() == :term
}

test "a test's failure is believed even if the driver then hangs" {
  ended = run_with(Script { steps: printing(false, 0).steps + [:sleep(2h)] })
  expect not ended.trace.passed and ended.cut_short == "it timed out"
}

test "a failure with no evaluations is believed however the driver ends" {
  steps = Script { steps: [:stdout(`{"test":"T0","build":"B7","passed":false}`)] }.steps
  script = each(Script { steps }, Script { steps, code: 1 }, Script { steps: steps + [:sleep(2h)] })
  expect not run_with(script).trace.passed
}

test "a result has all that the driver printed, however it ends" {
  output = "booting\r\n{trace_text("T0", "T=T", passed: false)}\n\n"
  steps = Script { steps: [:stdout(output)] }.steps
  script = each(Script { steps }, Script { steps, code: 1 }, Script { steps: steps + [:sleep(2h)] })
  expect run_with(script).output == output.bytes
}

test ending_of {
  none, :exited(0), true           => :exited(0)
  none, :exited(3), true           => :exited(3)
  none, :killed(9), true           => :cut_short("it ended with code 137")
  none, :exited(0), false          => :cut_short("its output may be truncated")
  none, :exited(3), false          => :cut_short("it exited with code 3")
  none, :killed(9), false          => :cut_short("it was killed by signal 9")
  none, :timed_out, true           => :cut_short("its output may be truncated")
  "it timed out", :exited(0), true => :cut_short("it timed out")
}
