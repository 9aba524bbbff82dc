// Rigs that go wrong, tests that fail, and drivers that misbehave.
import server/scenarios { run_command }
import /src/main { with_lab }
import /src/samples { trace_text }
import ./lab { FakeRigs, Manners, Rigs, command, five_tests, shown_by, two_tests }

with Rigs = FakeRigs {}

test "a test moves to another rig if its own hangs or has the wrong build" with scenarios {
  with_lab(five_tests(["r0 air", "r1 air sea ice"]), () => {
    match each(0..3) {
      0 => Rigs.set_pace("configure r0 air", :hangs)
      1 => Rigs.set_pace("run r0 air1", :hangs)
      else => Rigs.set_build("r0", "B6")
    }

    ended = run_command("{command} --timeout 15m")
    expect ended.exit_code == 0 and ended.stdout.contains("air1: passed on r1")
    expect ended.stdout.contains("Warnings\n  air1 on r0: ")
  })
}

test "a test that fails and then hangs isn't tried again, and its rig is reset" with scenarios {
  with_lab(five_tests(["r0 air", "r1 air sea ice"]), () => {
    Rigs.set_trace("air1", "TT=T", false)
    Rigs.hang_after_printing("air1")
    expect run_command("{command} --timeout 15m").stdout.contains("air1: FAILED on r0")
    expect Rigs.jobs().count(job => job.ends_with("air1")) == 1
    expect Rigs.jobs().filter(job => job.contains("r0"))
      == ["configure r0 air", "run r0 air1", "configure r0 air", "run r0 air2"]
  })
}

test "a failure with a blank build is final, and its rig keeps the setup" with scenarios {
  rigs: [Text] = ["r0 air", "r1 air"]
  with_lab(two_tests(rigs[..each(1, 2)]), () => {
    Rigs.set_reply("r0", "air1", trace_text("air1", "", passed: false, build: each("", "  ")))
    ended = run_command(command)
    expect ended.exit_code == 1
    expect ended.stdout == """
      Build B7: 0 of 1 condition shown

      Conditions lacking a pair
        warn: a
          a=F -> F  (air2 on r0)
          another test has to observe a=T -> T

      Tests
        air1: FAILED on r0
        air2: passed on r0

      Warnings
        air1 on r0: not evidence: the trace names no build

      """
    expect Rigs.jobs() == ["configure r0 air", "run r0 air1", "run r0 air2"]
  })
}

test "a failure with a blank test is final" with scenarios {
  with_lab(two_tests(["r0 air", "r1 air"]), () => {
    Rigs.set_reply("r0", "air1", trace_text("", "", passed: false))
    ended = run_command(command)
    expect ended.exit_code == 1
    expect ended.stdout.ends_with("""
      Tests
        air1: FAILED on r0
        air2: passed on r0

      Warnings
        air1 on r0: not evidence: the trace names no test

      """)
    expect Rigs.jobs() == ["configure r0 air", "run r0 air1", "run r0 air2"]
  })
}

test "a pass with a blank build is on the wrong build" with scenarios {
  with_lab(two_tests(["r0 air"]), () => {
    Rigs.set_reply("r0", "air1", trace_text("air1", "T=T", build: ""))
    ended = run_command(command)
    expect ended.exit_code == 1
    expect ended.stdout == """
      Build B7: 0 of 1 condition shown

      Conditions lacking a pair
        warn: a
          no passing test observed values at which it decides the outcome

      Tests
        air1: has no result, as no rig could run it
        air2: has no result, as no rig could run it

      Warnings
        air1 on r0: it ran on the wrong build, ""

      """
  })
}

test "a failure on the wrong build stays in the report after a pass on the right one"
    with scenarios {
  with_lab(two_tests(["r0 air", "r1 air"]), () => {
    failure = trace_text("air1", "", passed: false, build: "unknown")
    Rigs.set_reply("r0", "air1", failure[..failure.size - each(0, 5)])
    ended = run_command(command)
    expect ended.exit_code == 0
    expect ended.stdout == """
      Build B7: 1 of 1 condition shown

      Evidence pairs
        warn: a
          a=T -> T  (air1 on r1)
          a=F -> F  (air2 on r1)

      Tests
        air1: passed on r1
        air2: passed on r1

      Warnings
        air1 on r0: it failed on the wrong build, "unknown"

      """
  })
}

test "however drivers end, each verdict is final and the report agrees with the rigs' log" (
  manners: Manners,
) with scenarios {
  with_lab(five_tests(["r0 air sea ice", "r1 air sea", "r2 air ice"]), () => {
    Rigs.set_manners(manners)
    ended = simulate(only: [], () => run_command("{command} --timeout 15m"))
    runs = Rigs.runs()
    for at, run in runs {
      citation = "{run.test} on {run.rig}"
      if run.has_passed() or run.has_failed() {
        expect runs[at + 1..].all(later => later.test != run.test)
      }

      expect ended.stdout.contains("{run.test}: FAILED on {run.rig}") == run.has_failed()
      expect ended.stdout.contains("{run.test}: passed on {run.rig}") == run.has_passed()
      expect run.has_passed() or not ended.stdout.contains("({citation})")

      // Whatever went wrong with a run is in the report. A failed test's error code is no news.
      warnings = ended.stdout.lines().filter(line => line.starts_with("  {citation}: "))
      has_hung = run.manner.ending is :hangs
      expect warnings.is_empty()
        == (run.has_passed() or run.manner.output is :failure and not has_hung)
      if run.has_failed_elsewhere() {
        expect warnings == ["  {citation}: it failed on the wrong build, \"B6\""]
      } else {
        expect warnings.any(line => line.ends_with("it timed out")) == has_hung
        expect not warnings.any(line => line.contains("it failed"))
      }
    }

    shown = shown_by(runs.filter(run => run.has_passed()).map(run => run.test))
    expect ended.stdout.starts_with("Build B7: {shown} of 2 conditions shown")
    expect ended.exit_code == if shown == 2 { 0 } else { 1 }
    expect not ended.stdout.contains("still waiting") and not ended.stdout.contains("interrupted")
  })
}
