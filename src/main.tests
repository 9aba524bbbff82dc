// These tests run the real main on a simulated machine, against a fake driver and its rigs.
import server/scenarios {
  CommandResult, HostProcess, power_loss, run_command, set_disk_fault, start_command, wait,
  write_file,
}
import ./samples { plan_text, trace_text }
import ./scenes/lab {
  FakeRigs, Lab, Manner, Manners, Output, Rigs, command, fake_driver, five_tests, saved_files,
  saved_result, saving, shown_by, two_tests,
}

with Rigs = FakeRigs {}

// Each test passes and observes what's predicted, unless the scene sets another trace.
pub fn with_lab(given: Lab, scene: fn()) {
  for (test, observed) in given.tests { Rigs.set_trace(test, observed, true) }
  files: [(Str, [u8])] = [("plan.json", given.plan_text())]
  scenarios.run(main, autostart: false, files: files, other_programs: fake_driver, scene)
}

test "two rigs work at once, and the tests that aren't needed are dropped" with scenarios {
  with_lab(five_tests(["r0 air ice", "r1 sea"]), () => {
    started = Clock.now()
    ended = run_command(command)
    expect ended.exit_code == 0
    expect ended.stdout == """
      Build B7: 2 of 2 conditions shown

      Evidence pairs
        warn: a
          a=T b=T -> T  (air1 on r0)
          a=F b=T -> F  (air2 on r0)
        warn: b
          a=T b=T -> T  (air1 on r0)
          a=T b=F -> F  (sea1 on r1)

      Tests
        air1: passed on r0
        air2: passed on r0
        sea1: passed on r1
        sea2: dropped, as all that it was predicted to show is shown
        ice1: dropped, as all that it was predicted to show is shown

      """
    expect Clock.now() - started < 13m
  })
}

test "a trace that differs from its prediction leads to a new partner" with scenarios {
  with_lab(five_tests(["r0 air sea ice"]), () => {
    Rigs.set_trace("sea1", "FF=F", true)
    ended = run_command(command)
    expect ended.exit_code == 0 and ended.stdout.contains("a=T b=F -> F  (ice1 on r0)")
  })
}

test "a failed test isn't evidence, and what it would have shown is lacking" with scenarios {
  with_lab(five_tests(["r0 air sea ice", "r1 air sea ice"]), () => {
    Rigs.set_trace("air1", "TT=T", false)
    ended = run_command(command)
    expect ended.exit_code == 1 and ended.stdout.starts_with("Build B7: 0 of 2 conditions shown")
    expect Rigs.jobs().count(job => job.ends_with("air1")) == 1
  })
}

test "a test moves to another rig if its own hangs or has the wrong build" with scenarios {
  with_lab(five_tests(["r0 air", "r1 air sea ice"]), () => {
    match each(0..3) {
      0 => Rigs.set_pace("configure r0 air", :hangs)
      1 => Rigs.set_pace("run r0 air1", :hangs)
      else => Rigs.set_build("r0", "B6")
    }

    ended = run_command("{command} --timeout 15m")
    expect ended.exit_code == 0 and ended.stdout.contains("air1: passed on r1")
    expect ended.stdout.contains("Warnings\n  air1 on r0: ")
  })
}

test "the rigs' rules hold in whatever order their tasks run" with scenarios {
  with_lab(five_tests(["r0 air sea ice", "r1 air sea ice", "r2 air sea ice"]), () => {
    Rigs.set_trace("sea1", "TF=F", false)
    for test in ["air2", "sea2"] { Rigs.set_trace(test, "FF=F", true) }
    ended = simulate(only: [], () => run_command(command))
    expect ended.exit_code == 1 and ended.stdout.starts_with("Build B7: 1 of 2 conditions shown")
    runs = Rigs.jobs().filter(job => job.starts_with("run")).map(job => Text(job[7..]))
    expect runs.sorted() == ["air1", "air2", "ice1", "sea1", "sea2"]
  })
}

test "no rig is touched if the command line or the plan is wrong" with scenarios {
  with_lab(five_tests(["r0 air sea ice"]), () => {
    expect run_command("x --driver /opt/rig")
      == CommandResult { exit_code: 2, stderr: "mcdc: \"x\": no such file or folder\n" }
    write_file("bad.json", "[]")
    expect run_command("bad.json --driver /opt/rig").stderr.starts_with("mcdc: bad.json: ")
    expect run_command("plan.json").exit_code == 2
    expect run_command("{command} --timeout 0s").exit_code == 2
    expect Rigs.jobs().is_empty()
  })
}

test "no rig is touched if C would read a decision differently" with scenarios {
  with_lab(Lab { expression: "a && b ^ c", rigs: ["r0 air"], tests: [("air1", "TFT=T")] }, () => {
    ended = run_command(command)
    expect ended.exit_code == 2 and ended.stdout.is_empty() and Rigs.jobs().is_empty()
    expect ended.stderr.contains("decision warn: ") and ended.stderr.contains("parentheses")
  })
}

test "a decision from C is shown by the tests that show it in C" with scenarios {
  tests: List<(Text, Text)> = [
    ("air1", "TFT=T"),
    ("air2", "FFT=F"),
    ("air3", "TTT=F"),
    ("air4", "TFF=F"),
  ]
  with_lab(Lab { expression: "a && (b ^ c)", rigs: ["r0 air"], tests }, () => {
    ended = run_command(command)
    expect ended.exit_code == 0 and ended.stdout.starts_with("Build B7: 3 of 3 conditions shown")
    expect ended.stdout.contains("a=F b=F c=T -> F  (air2 on r0)")
  })
}

test "Ctrl-C stops the drivers, starts nothing more and reports what was shown" with scenarios {
  with_lab(five_tests(["r0 air ice", "r1 sea"]), () => {
    Rigs.set_pace("run r1 sea1", :hangs)
    process = start_command(command)
    wait(1h)
    jobs = Rigs.jobs()
    process.signal(:int)
    expect process.wait_for_exit(1m) == 130
    expect Rigs.jobs() == jobs
    expect process.stdout().starts_with("Build B7: 1 of 2 conditions shown")
    expect process.stdout().contains("sea1: interrupted on r1")
    expect process.stdout().ends_with("ice1: still waiting\n")
  })
}

test "a report that can't be written isn't a success" with scenarios {
  with_lab(five_tests(["r0 air sea ice"]), () => {
    process = start_command(command)
    process.close_output()
    expect process.wait_for_exit(1h) == 3
  })
}

test "a test that fails and then hangs isn't tried again, and its rig is reset" with scenarios {
  with_lab(five_tests(["r0 air", "r1 air sea ice"]), () => {
    Rigs.set_trace("air1", "TT=T", false)
    Rigs.hang_after_printing("air1")
    expect run_command("{command} --timeout 15m").stdout.contains("air1: FAILED on r0")
    expect Rigs.jobs().count(job => job.ends_with("air1")) == 1
    expect Rigs.jobs().filter(job => job.contains("r0"))
      == ["configure r0 air", "run r0 air1", "configure r0 air", "run r0 air2"]
  })
}

test "a failure with a blank build is final, and its rig keeps the setup" with scenarios {
  rigs: [Text] = ["r0 air", "r1 air"]
  with_lab(two_tests(rigs[..each(1, 2)]), () => {
    Rigs.set_reply("r0", "air1", trace_text("air1", "", passed: false, build: each("", "  ")))
    ended = run_command(command)
    expect ended.exit_code == 1
    expect ended.stdout == """
      Build B7: 0 of 1 condition shown

      Conditions lacking a pair
        warn: a
          a=F -> F  (air2 on r0)
          another test has to observe a=T -> T

      Tests
        air1: FAILED on r0
        air2: passed on r0

      Warnings
        air1 on r0: not evidence: the trace names no build

      """
    expect Rigs.jobs() == ["configure r0 air", "run r0 air1", "run r0 air2"]
  })
}

test "a failure with a blank test is final" with scenarios {
  with_lab(two_tests(["r0 air", "r1 air"]), () => {
    Rigs.set_reply("r0", "air1", trace_text("", "", passed: false))
    ended = run_command(command)
    expect ended.exit_code == 1
    expect ended.stdout.ends_with("""
      Tests
        air1: FAILED on r0
        air2: passed on r0

      Warnings
        air1 on r0: not evidence: the trace names no test

      """)
    expect Rigs.jobs() == ["configure r0 air", "run r0 air1", "run r0 air2"]
  })
}

test "a pass with a blank build is on the wrong build" with scenarios {
  with_lab(two_tests(["r0 air"]), () => {
    Rigs.set_reply("r0", "air1", trace_text("air1", "T=T", build: ""))
    ended = run_command(command)
    expect ended.exit_code == 1
    expect ended.stdout == """
      Build B7: 0 of 1 condition shown

      Conditions lacking a pair
        warn: a
          no passing test observed values at which it decides the outcome

      Tests
        air1: has no result, as no rig could run it
        air2: has no result, as no rig could run it

      Warnings
        air1 on r0: it ran on the wrong build, ""

      """
  })
}

test "a failure on the wrong build stays in the report after a pass on the right one"
    with scenarios {
  with_lab(two_tests(["r0 air", "r1 air"]), () => {
    failure = trace_text("air1", "", passed: false, build: "unknown")
    Rigs.set_reply("r0", "air1", failure[..failure.size - each(0, 5)])
    ended = run_command(command)
    expect ended.exit_code == 0
    expect ended.stdout == """
      Build B7: 1 of 1 condition shown

      Evidence pairs
        warn: a
          a=T -> T  (air1 on r1)
          a=F -> F  (air2 on r1)

      Tests
        air1: passed on r1
        air2: passed on r1

      Warnings
        air1 on r0: it failed on the wrong build, "unknown"

      """
  })
}

test "however drivers end, each verdict is final and the report agrees with the rigs' log" (
  manners: Manners,
) with scenarios {
  with_lab(five_tests(["r0 air sea ice", "r1 air sea", "r2 air ice"]), () => {
    Rigs.set_manners(manners)
    ended = simulate(only: [], () => run_command("{command} --timeout 15m"))
    runs = Rigs.runs()
    for at, run in runs {
      citation = "{run.test} on {run.rig}"
      if run.has_passed() or run.has_failed() {
        expect runs[at + 1..].all(later => later.test != run.test)
      }

      expect ended.stdout.contains("{run.test}: FAILED on {run.rig}") == run.has_failed()
      expect ended.stdout.contains("{run.test}: passed on {run.rig}") == run.has_passed()
      expect run.has_passed() or not ended.stdout.contains("({citation})")

      // Whatever went wrong with a run is in the report. A failed test's error code is no news.
      warnings = ended.stdout.lines().filter(line => line.starts_with("  {citation}: "))
      has_hung = run.manner.ending is :hangs
      expect warnings.is_empty()
        == (run.has_passed() or run.manner.output is :failure and not has_hung)
      if run.has_failed_elsewhere() {
        expect warnings == ["  {citation}: it failed on the wrong build, \"B6\""]
      } else {
        expect warnings.any(line => line.ends_with("it timed out")) == has_hung
        expect not warnings.any(line => line.contains("it failed"))
      }
    }

    shown = shown_by(runs.filter(run => run.has_passed()).map(run => run.test))
    expect ended.stdout.starts_with("Build B7: {shown} of 2 conditions shown")
    expect ended.exit_code == if shown == 2 { 0 } else { 1 }
    expect not ended.stdout.contains("still waiting") and not ended.stdout.contains("interrupted")
  })
}

test "a second invocation carries on from the saved results, and runs nothing again"
    with scenarios {
  with_lab(five_tests(["r0 air ice", "r1 sea"]), () => {
    Rigs.set_trace("sea1", "TF=F", false)
    first = run_command(saving)
    expect first.exit_code == 0 and first.stdout.contains("sea1: FAILED on r1")
    expect saved_result(1) is some(text) and text.ends_with("}\n{Rigs.reply("r0", "air1")}\n")
    jobs = Rigs.jobs()
    expect run_command(saving)
      == CommandResult { ..first, stderr: "mcdc: took in 4 saved results\n" }
    expect Rigs.jobs() == jobs
  })
}

test "a failure that's printed before Ctrl-C stops its driver is saved" with scenarios {
  with_lab(five_tests(["r0 air sea ice"]), () => {
    Rigs.set_trace("air1", "TT=T", false)
    Rigs.hang_after_printing("air1")
    process = start_command(saving)
    wait(1h)
    process.signal(:int)
    expect process.wait_for_exit(1m) == 130
    warning = process.stdout().lines().last() else panic("there's a report")
    expect warning.starts_with("  air1 on r0: not evidence: the driver was cut short: ")

    report = run_command(saving).stdout
    expect report.contains("air1: FAILED on r0") and report.ends_with("Warnings\n{warning}\n")
    expect Rigs.jobs().count(job => job.ends_with("air1")) == 1
  })
}

test "a second mcdc is refused the folder, until the first is killed" with scenarios {
  with_lab(five_tests(["r0 air sea ice"]), () => {
    Rigs.allow_kills()
    process = start_command(saving)
    wait(11m + 30s)
    jobs = Rigs.jobs()
    expect run_command(saving)
      == CommandResult { exit_code: 2, stderr: "mcdc: saved: another mcdc is using this folder\n" }
    expect Rigs.jobs() == jobs

    process.signal(:kill)
    wait(1h)
    ended = run_command(saving)
    expect ended.exit_code == 0 and ended.stderr.starts_with("mcdc: took in 1 saved result\n")
  })
}

test "no rig is touched if a result is damaged, or the folder can't be written" with scenarios {
  with_lab(five_tests(["r0 air sea ice"]), () => {
    is_damaged = each(true, false)
    if is_damaged { write_file("saved/result-000001.mcdc", "") } else { set_disk_fault(:full) }
    ended = run_command(saving)
    expect ended.exit_code == 2 and ended.stdout.is_empty() and Rigs.jobs().is_empty()
    expect ended.stderr.contains(
      if is_damaged { "saved/result-000001.mcdc" } else { "can't be used" }
    )
  })
}

test "if a result can't be saved, the jobs under way end and no more start" with scenarios {
  tests: List<(Text, Text)> = [
    ("air1", "TTT=T"),
    ("air2", "FTT=F"),
    ("sea1", "TFT=F"),
    ("ice1", "TTF=F"),
  ]
  rigs: List<Text> = ["r0 air", "r1 sea", "r2 ice"]
  with_lab(Lab { expression: "a and b and c", rigs, tests }, () => {
    Rigs.set_trace("sea1", "TFT=F", false)
    Rigs.hang_after_printing("sea1")
    Rigs.set_pace("configure r2 ice", :takes(12m))
    process = start_command("{saving} --timeout 15m")
    wait(5m)
    set_disk_fault(:full)
    wait(10m)
    set_disk_fault(:ok)
    expect process.wait_for_exit(1h) == 4
    expect process.stderr().contains("mcdc: the result of air1 on r0 can't be saved")
    expect process.stdout().contains("""
      Tests
        air1: passed on r0
        air2: still waiting
        sea1: FAILED on r1
        ice1: still waiting

      """)
    expect Rigs.jobs()[3..].sorted() == ["run r0 air1", "run r1 sea1"]
    expect saved_result(1) is some(text) and text.contains("sea1") and saved_result(2) is none
  })
}

test "a folder is refused if it's replaced while its results are being read" with scenarios {
  with_lab(five_tests(["r0 air sea ice"]), () => {
    _ = run_command(saving)
    files = saved_files()
    set_disk_fault(:stalled("saved/result-000002.mcdc"))
    process = start_command(saving)
    wait(1s)
    set_disk_fault(:ok)
    scenarios.main_host().run_function(() => io.rename("saved", "old"))
    for at, text in files { write_file("saved/result-00000{at + 1}.mcdc", text) }
    expect process.wait_for_exit(1m) == 2
    expect process.stderr() == "mcdc: saved: the results folder has been moved or replaced\n"
  })
}

test "Ctrl-C doesn't hide that a result couldn't be saved" with scenarios {
  with_lab(five_tests(["r0 air sea ice"]), () => {
    Rigs.set_trace("air1", "TT=T", false)
    Rigs.hang_after_printing("air1")
    process = start_command(saving)
    wait(1h)
    set_disk_fault(:full)
    process.signal(:int)
    expect process.wait_for_exit(1m) == 4
    expect process.stdout().contains("air1: FAILED on r0")
  })
}

test "Ctrl-C during a save waits for it, and calls no test interrupted that hadn't begun"
    with scenarios {
  with_lab(five_tests(["r0 air sea ice"]), () => {
    process = start_command(saving)
    wait(5m)
    set_disk_fault(:slow(4s))
    wait(6m + 2s)
    process.signal(:int)
    expect process.wait_for_exit(1m) == 130
    expect process.stdout().contains("  air1: passed on r0\n  air2: still waiting\n")
    expect saved_result(1) is not none and Rigs.jobs() == ["configure r0 air", "run r0 air1"]
  })
}

test "results that come in at once are taken in in the order in which they counted" with scenarios {
  with_lab(five_tests(["r0 air", "r1 air", "r2 sea", "r3 ice"]), () => {
    first = simulate(only: [], () => run_command(saving))
    expect first.exit_code == 0 and run_command(saving).stdout == first.stdout
  })
}

test "however drivers end, just the verdicts and failures are saved, and they're reported again" (
  manners: Manners,
) with scenarios {
  with_lab(five_tests(["r0 air sea ice", "r1 air sea", "r2 air ice"]), () => {
    Rigs.set_manners(manners)
    first = run_command("{saving} --timeout 15m")
    (runs, files) = (Rigs.runs(), saved_files())
    Rigs.set_manners([])  // Nothing more goes wrong, so any warning is from a saved result.
    second = run_command("{saving} --timeout 15m")
    for run in runs {
      has_verdict = run.has_passed() or run.has_failed()
      is_kept = has_verdict or run.has_failed_elsewhere()
      expect run.is_in(files) == is_kept
      if has_verdict {
        expect Rigs.runs()[runs.size..].all(later => later.test != run.test)
      }

      // Each line that cites the run is in the next report, unless it tells of a fault.
      for line in first.stdout.lines() {
        if line.starts_with("  {run.test} on {run.rig}: ")
            or has_verdict and line.starts_with("  {run.test}: ") {
          expect second.stdout.lines().has(line) == is_kept
        }
      }
    }
  })
}

test "whenever mcdc is killed or its disk fails, no result that has counted is lost"
    with scenarios {
  with_lab(five_tests(["r0 air", "r1 sea ice"]), () => {
    outputs: [Output; 2] = each([:pass, :failure], [:failure, :pass])
    Rigs.set_manners(outputs.map(output => Manner { output, ending: :exits }))
    Rigs.allow_kills()
    first = simulate(() => run_command(saving))
    (runs, jobs, files) = (Rigs.runs(), Rigs.jobs(), saved_files())
    for run in runs {
      // Only a verdict lets a rig go straight on to another test, so that had to be on disk.
      own = jobs.filter(job => job.contains(" {run.rig} "))
      at = own.find("run {run.rig} {run.test}") else panic("each run is a job")
      has_moved_on = own.get(at + 1) is some(next) and next.starts_with("run")
      is_reported =
        ["passed", "FAILED"].any(verdict => first.stdout.contains("{run.test}: {verdict}"))
      if has_moved_on or is_reported and first.exit_code != 4 { expect run.is_in(files) }
    }

    second = run_command(saving)
    expect second.stderr.starts_with("mcdc: took in {files.size} saved result")
    for run in runs.filter(each => each.is_in(files)) {
      expect Rigs.runs().count(each => each.test == run.test) == 1
      expect second.stdout.contains("{run.test}: FAILED on {run.rig}") == run.has_failed()
    }

    power_loss()
    expect saved_files().first_items(files.size) == files
    expect run_command(saving).stdout == second.stdout
  })
}

test "a distrusted rig is left alone and its results set aside, but only while it's named"
    with scenarios {
  with_lab(five_tests(["r0 air ice", "r1 sea"]), () => {
    first = run_command(saving)
    (jobs, files) = (Rigs.jobs(), saved_files())
    second = run_command("{saving} --distrust r1")
    expect second.exit_code == 0 and second.stderr.starts_with("mcdc: took in 3 saved results\n")
    expect second.stdout.contains("a=T b=F -> F  (ice1 on r0)")
    expect second.stdout.contains("sea1: set aside, as r1 is distrusted")
    expect Rigs.jobs()[jobs.size..] == ["configure r0 ice", "run r0 ice1"]
    expect saved_files().size == 4 and saved_files().first_items(3) == files

    expect run_command(saving).stdout.cut_text("  ice1: ").0 == first.stdout.cut_text("  ice1: ").0
  })
}

test "a rig can be distrusted with no folder, and so can every rig" with scenarios {
  with_lab(five_tests(["r0 air ice", "r1 sea"]), () => {
    ended = run_command("--distrust r0 --distrust r1 --distrust r0 {command}")
    expect ended.exit_code == 1 and Rigs.jobs().is_empty()
    expect ended.stdout.count("has no result, as no rig could run it") == 5
  })
}

test "no rig is touched if a distrusted one is unknown" with scenarios {
  with_lab(five_tests(["r0 air sea ice"]), () => {
    ended = run_command("{each(command, saving)} --distrust R0 --distrust r0 --distrust r")
    expect ended.exit_code == 2 and ended.stdout.is_empty() and Rigs.jobs().is_empty()
    expect ended.stderr.ends_with(`a saved result has a rig named "R0" or "r"` + "\n")
  })
}

test "any saved result makes its rig known, though both it and its test have left the plan"
    with scenarios {
  with_lab(Lab { expression: "a", rigs: ["r0 air"], tests: [("air1", "T=T")] }, () => {
    (passed, build) = each((true, "B7"), (false, "B7"), (false, "B6"))
    Rigs.set_reply("r0", "air1", trace_text("air1", "T=T", passed, build))
    _ = run_command(saving)
    write_file("plan.json", plan_text("a", ["r1 air"], []))
    ended = run_command("{saving} --distrust r0")
    expect ended.exit_code == 1 and ended.stdout.contains("air1 on r0: it failed") == not passed
    expect run_command("{command} --distrust r0").exit_code == 2
  })
}

test "however drivers ended, distrusting a rig hides its evidence and none of its failures" (
  manners: Manners,
) with scenarios {
  with_lab(five_tests(["r0 air sea ice", "r1 air sea", "r2 air ice"]), () => {
    Rigs.set_manners(manners)
    _ = run_command("{saving} --timeout 15m")
    (runs, jobs, files) = (Rigs.runs(), Rigs.jobs(), saved_files())
    Rigs.set_manners([])
    rig = runs[manners.size % runs.size].rig
    report = run_command("{saving} --distrust {rig}").stdout
    expect not Rigs.jobs()[jobs.size..].any(job => job.contains(" {rig} "))
    expect saved_files().first_items(files.size) == files

    own = runs.filter(run => run.rig == rig)
    expected = own.filter_map(run => {
      if run.has_passed() { return "  {run.test}: set aside, as {rig} is distrusted" }
      if run.has_failed() { return "  {run.test}: FAILED on {rig}" }
      if not run.has_failed_elsewhere() { return none }
      "  {run.test} on {rig}: it failed on the wrong build, \"B6\""
    })

    citing = report.lines().filter(line => line.contains(" {rig}")).map(line => Text(line))
    expect citing.sorted() == expected.sorted()

    trusted = Rigs.runs().filter(run => run.has_passed() and run.rig != rig).map(run => run.test)
    expect report.starts_with("Build B7: {shown_by(trusted)} of 2 conditions shown")
  })
}

type Seconds = u8 where it <= 6

// mcdc runs freely for a while, and is then suspended.
data HoldUp { after_ms: u8, length: Seconds }
type HoldUps = List<HoldUp> where it.size <= 3

// Returns how long the process was suspended in all.
fn hold_up(process: HostProcess, hold_ups: [HoldUp]) -> Duration {
  var total = 0s
  for each in hold_ups {
    wait(5ms * Int(each.after_ms))
    process.signal(:stop)
    Rigs.set_held_up(true)
    wait(1s * Int(each.length))
    Rigs.set_held_up(false)
    process.signal(:cont)
    total += 1s * Int(each.length)
  }

  total
}

test "however mcdc is held up, the report is the same, and a driver that hangs is stopped in time" (
  hold_ups: HoldUps,
  passed: Bool,
  hangs: Bool,
) with scenarios {
  with_lab(two_tests(["r0 air"]), () => {
    Rigs.set_trace("air1", "T=T", passed)
    Rigs.set_pace("run r0 air1", :wordy)
    for job in ["configure r0 air", "run r0 air2"] { Rigs.set_pace(job, :takes(0s)) }
    if hangs { Rigs.hang_after_printing("air1") }
    undisturbed = run_command("{command} --timeout 3500ms")
    expect undisturbed.stdout.contains("it timed out") == hangs

    started = Clock.now()
    process = start_command("{command} --timeout 3500ms")
    held = hold_up(process, hold_ups)
    limit = started + 3700ms + held
    expect process.wait_for_exit(max(limit - Clock.now(), 100ms)) == undisturbed.exit_code
    expect process.stdout() == undisturbed.stdout
  })
}

// Ctrl-C is pressed again after each of these times, in units of 10 ms, during a hold-up or not.
data Press { after: u8, is_held_up: Bool }
type Presses = List<Press> where it.size <= 3

test "however often Ctrl-C is pressed, the drivers have their time and all is as after one press" (
  presses: Presses,
) with scenarios {
  with_lab(five_tests(["r0 air sea ice"]), () => {
    Rigs.set_pace("run r0 air1", :careful)
    Rigs.set_trace("air1", "TT=T", false)
    [once, again] = [[], presses].map(further => {
      scenarios.remove_file("saved/result-000001.mcdc")
      process = start_command(saving)
      wait(12m)
      process.signal(:int)
      wait(10ms)
      said = process.stderr()
      for press in further {
        if press.is_held_up { process.signal(:stop) }
        wait(10ms * Int(press.after))
        process.signal(:int)
        if press.is_held_up { process.signal(:cont) }
      }

      expect process.wait_for_exit(11s) == 130
      expect process.stderr() == said
      (said, process.stdout(), saved_files())
    }) else panic("there are two runs")

    expect again == once and once.1.contains("air1: FAILED on r0") and once.2.size == 1
    expect once.0.ends_with("mcdc: stopping, and drivers have up to 10 seconds\n")
  })
}
