// These tests run the real main on a simulated machine, against a fake driver and its rigs. The
// ordinary campaigns and the command line are here, and scenes/ has a file for each other subject.
import server/scenarios { CommandResult, run_command, start_command, write_file }
import ./scenes/lab { FakeRigs, Lab, Rigs, command, fake_driver, five_tests }

with Rigs = FakeRigs {}

// Each test passes and observes what's predicted, unless the scene sets another trace.
pub fn with_lab(given: Lab, scene: fn()) {
  for (test, observed) in given.tests { Rigs.set_trace(test, observed, true) }
  files: [(Str, [u8])] = [("plan.json", given.plan_text())]
  scenarios.run(main, autostart: false, files: files, other_programs: fake_driver, scene)
}

test "two rigs work at once, and the tests that aren't needed are dropped" with scenarios {
  with_lab(five_tests(["r0 air ice", "r1 sea"]), () => {
    started = Clock.now()
    ended = run_command(command)
    expect ended.exit_code == 0
    expect ended.stdout == """
      Build B7: 2 of 2 conditions shown

      Evidence pairs
        warn: a
          a=T b=T -> T  (air1 on r0)
          a=F b=T -> F  (air2 on r0)
        warn: b
          a=T b=T -> T  (air1 on r0)
          a=T b=F -> F  (sea1 on r1)

      Tests
        air1: passed on r0
        air2: passed on r0
        sea1: passed on r1
        sea2: dropped, as all that it was predicted to show is shown
        ice1: dropped, as all that it was predicted to show is shown

      """
    expect Clock.now() - started < 13m
  })
}

test "a trace that differs from its prediction leads to a new partner" with scenarios {
  with_lab(five_tests(["r0 air sea ice"]), () => {
    Rigs.set_trace("sea1", "FF=F", true)
    ended = run_command(command)
    expect ended.exit_code == 0 and ended.stdout.contains("a=T b=F -> F  (ice1 on r0)")
  })
}

test "a test that evaluates a decision both ways still needs a partner" with scenarios {
  tests: List<(Text, Text)> = [("air1", "TT=T FT=F"), ("air2", "FF=F"), ("air3", "TF=F")]
  with_lab(Lab { expression: "a and b", rigs: ["r0 air"], tests }, () => {
    ended = run_command(command)
    expect ended.exit_code == 1
    expect ended.stdout == """
      Build B7: 1 of 2 conditions shown

      Evidence pairs
        warn: b
          a=T b=T -> T  (air1 on r0)
          a=T b=F -> F  (air3 on r0)

      Conditions lacking a pair
        warn: a
          a=T b=T -> T  (air1 on r0)
          another test has to observe a=F b=T -> F

      Tests
        air1: passed on r0
        air2: dropped, as it was predicted to show nothing
        air3: passed on r0

      """
  })
}

test "a failed test isn't evidence, and what it would have shown is lacking" with scenarios {
  with_lab(five_tests(["r0 air sea ice", "r1 air sea ice"]), () => {
    Rigs.set_trace("air1", "TT=T", false)
    ended = run_command(command)
    expect ended.exit_code == 1 and ended.stdout.starts_with("Build B7: 0 of 2 conditions shown")
    expect Rigs.jobs().count(job => job.ends_with("air1")) == 1
  })
}

test "the rigs' rules hold in whatever order their tasks run" with scenarios {
  with_lab(five_tests(["r0 air sea ice", "r1 air sea ice", "r2 air sea ice"]), () => {
    Rigs.set_trace("sea1", "TF=F", false)
    for test in ["air2", "sea2"] { Rigs.set_trace(test, "FF=F", true) }
    ended = simulate(only: [], () => run_command(command))
    expect ended.exit_code == 1 and ended.stdout.starts_with("Build B7: 1 of 2 conditions shown")
    runs = Rigs.jobs().filter(job => job.starts_with("run")).map(job => Text(job[7..]))
    expect runs.sorted() == ["air1", "air2", "ice1", "sea1", "sea2"]
  })
}

test "a decision from C is shown by the tests that show it in C" with scenarios {
  tests: List<(Text, Text)> = [
    ("air1", "TFT=T"),
    ("air2", "FFT=F"),
    ("air3", "TTT=F"),
    ("air4", "TFF=F"),
  ]
  with_lab(Lab { expression: "a && (b ^ c)", rigs: ["r0 air"], tests }, () => {
    ended = run_command(command)
    expect ended.exit_code == 0 and ended.stdout.starts_with("Build B7: 3 of 3 conditions shown")
    expect ended.stdout.contains("a=F b=F c=T -> F  (air2 on r0)")
  })
}

test "no rig is touched if C would read a decision differently" with scenarios {
  with_lab(Lab { expression: "a && b ^ c", rigs: ["r0 air"], tests: [("air1", "TFT=T")] }, () => {
    ended = run_command(command)
    expect ended.exit_code == 2 and ended.stdout.is_empty() and Rigs.jobs().is_empty()
    expect ended.stderr.contains("decision warn: ") and ended.stderr.contains("parentheses")
  })
}

test "no rig is touched if the command line or the plan is wrong" with scenarios {
  with_lab(five_tests(["r0 air sea ice"]), () => {
    expect run_command("x --driver /opt/rig")
      == CommandResult { exit_code: 2, stderr: "mcdc: \"x\": no such file or folder\n" }
    write_file("bad.json", "[]")
    expect run_command("bad.json --driver /opt/rig").stderr.starts_with("mcdc: bad.json: ")
    expect run_command("plan.json").exit_code == 2
    expect run_command("{command} --timeout 0s").exit_code == 2
    expect Rigs.jobs().is_empty()
  })
}

test "a report that can't be written isn't a success" with scenarios {
  with_lab(five_tests(["r0 air sea ice"]), () => {
    process = start_command(command)
    process.close_output()
    expect process.wait_for_exit(1h) == 3
  })
}
