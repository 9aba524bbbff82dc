// Saving results with `--results`, and carrying on from them.
import io
import server/scenarios {
  CommandResult, power_loss, run_command, set_disk_fault, start_command, wait, write_file,
}
import /src/main { with_lab }
import ./lab {
  FakeRigs, Lab, Manner, Manners, Output, Rigs, five_tests, saved_files, saved_result, saving,
}

with Rigs = FakeRigs {}

test "a second invocation carries on from the saved results, and runs nothing again"
    with scenarios {
  with_lab(five_tests(["r0 air ice", "r1 sea"]), () => {
    Rigs.set_trace("sea1", "TF=F", false)
    first = run_command(saving)
    expect first.exit_code == 0 and first.stdout.contains("sea1: FAILED on r1")
    expect saved_result(1) is some(text) and text.ends_with("}\n{Rigs.reply("r0", "air1")}\n")
    jobs = Rigs.jobs()
    expect run_command(saving)
      == CommandResult { ..first, stderr: "mcdc: took in 4 saved results\n" }
    expect Rigs.jobs() == jobs
  })
}

test "results that come in at once are taken in in the order in which they counted" with scenarios {
  with_lab(five_tests(["r0 air", "r1 air", "r2 sea", "r3 ice"]), () => {
    first = simulate(only: [], () => run_command(saving))
    expect first.exit_code == 0 and run_command(saving).stdout == first.stdout
  })
}

test "however drivers end, just the verdicts and failures are saved, and they're reported again" (
  manners: Manners,
) with scenarios {
  with_lab(five_tests(["r0 air sea ice", "r1 air sea", "r2 air ice"]), () => {
    Rigs.set_manners(manners)
    first = run_command("{saving} --timeout 15m")
    (runs, files) = (Rigs.runs(), saved_files())
    Rigs.set_manners([])  // Nothing more goes wrong, so any warning is from a saved result.
    second = run_command("{saving} --timeout 15m")
    for run in runs {
      has_verdict = run.has_passed() or run.has_failed()
      is_kept = has_verdict or run.has_failed_elsewhere()
      expect run.is_in(files) == is_kept
      if has_verdict {
        expect Rigs.runs()[runs.size..].all(later => later.test != run.test)
      }

      // Each line that cites the run is in the next report, unless it tells of a fault.
      for line in first.stdout.lines() {
        if line.starts_with("  {run.test} on {run.rig}: ")
            or has_verdict and line.starts_with("  {run.test}: ") {
          expect second.stdout.lines().has(line) == is_kept
        }
      }
    }
  })
}

test "a second mcdc is refused the folder, until the first is killed" with scenarios {
  with_lab(five_tests(["r0 air sea ice"]), () => {
    Rigs.allow_kills()
    process = start_command(saving)
    wait(11m + 30s)
    jobs = Rigs.jobs()
    expect run_command(saving)
      == CommandResult { exit_code: 2, stderr: "mcdc: saved: another mcdc is using this folder\n" }
    expect Rigs.jobs() == jobs

    process.signal(:kill)
    wait(1h)
    ended = run_command(saving)
    expect ended.exit_code == 0 and ended.stderr.starts_with("mcdc: took in 1 saved result\n")
  })
}

test "no rig is touched if a result is damaged, or the folder can't be written" with scenarios {
  with_lab(five_tests(["r0 air sea ice"]), () => {
    is_damaged = each(true, false)
    if is_damaged { write_file("saved/result-000001.mcdc", "") } else { set_disk_fault(:full) }
    ended = run_command(saving)
    expect ended.exit_code == 2 and ended.stdout.is_empty() and Rigs.jobs().is_empty()
    expect ended.stderr.contains(
      if is_damaged { "saved/result-000001.mcdc" } else { "can't be used" }
    )
  })
}

test "a folder is refused if it's replaced while its results are being read" with scenarios {
  with_lab(five_tests(["r0 air sea ice"]), () => {
    _ = run_command(saving)
    files = saved_files()
    set_disk_fault(:stalled("saved/result-000002.mcdc"))
    process = start_command(saving)
    wait(1s)
    set_disk_fault(:ok)
    scenarios.main_host().run_function(() => io.rename("saved", "old"))
    for at, text in files { write_file("saved/result-00000{at + 1}.mcdc", text) }
    expect process.wait_for_exit(1m) == 2
    expect process.stderr() == "mcdc: saved: the results folder has been moved or replaced\n"
  })
}

test "if a result can't be saved, the jobs under way end and no more start" with scenarios {
  tests: List<(Text, Text)> = [
    ("air1", "TTT=T"),
    ("air2", "FTT=F"),
    ("sea1", "TFT=F"),
    ("ice1", "TTF=F"),
  ]
  rigs: List<Text> = ["r0 air", "r1 sea", "r2 ice"]
  with_lab(Lab { expression: "a and b and c", rigs, tests }, () => {
    Rigs.set_trace("sea1", "TFT=F", false)
    Rigs.hang_after_printing("sea1")
    Rigs.set_pace("configure r2 ice", :takes(12m))
    process = start_command("{saving} --timeout 15m")
    wait(5m)
    set_disk_fault(:full)
    wait(10m)
    set_disk_fault(:ok)
    expect process.wait_for_exit(1h) == 4
    expect process.stderr().contains("mcdc: the result of air1 on r0 can't be saved")
    expect process.stdout().contains("""
      Tests
        air1: passed on r0
        air2: still waiting
        sea1: FAILED on r1
        ice1: still waiting

      """)
    expect Rigs.jobs()[3..].sorted() == ["run r0 air1", "run r1 sea1"]
    expect saved_result(1) is some(text) and text.contains("sea1") and saved_result(2) is none
  })
}

test "whenever mcdc is killed or its disk fails, no result that has counted is lost"
    with scenarios {
  with_lab(five_tests(["r0 air", "r1 sea ice"]), () => {
    outputs: [Output; 2] = each([:pass, :failure], [:failure, :pass])
    Rigs.set_manners(outputs.map(output => Manner { output, ending: :exits }))
    Rigs.allow_kills()
    first = simulate(() => run_command(saving))
    (runs, jobs, files) = (Rigs.runs(), Rigs.jobs(), saved_files())
    for run in runs {
      // Only a verdict lets a rig go straight on to another test, so that had to be on disk.
      own = jobs.filter(job => job.contains(" {run.rig} "))
      at = own.find("run {run.rig} {run.test}") else panic("each run is a job")
      has_moved_on = own.get(at + 1) is some(next) and next.starts_with("run")
      is_reported =
        ["passed", "FAILED"].any(verdict => first.stdout.contains("{run.test}: {verdict}"))
      if has_moved_on or is_reported and first.exit_code != 4 { expect run.is_in(files) }
    }

    second = run_command(saving)
    expect second.stderr.starts_with("mcdc: took in {files.size} saved result")
    for run in runs.filter(each => each.is_in(files)) {
      expect Rigs.runs().count(each => each.test == run.test) == 1
      expect second.stdout.contains("{run.test}: FAILED on {run.rig}") == run.has_failed()
    }

    power_loss()
    expect saved_files().first_items(files.size) == files
    expect run_command(saving).stdout == second.stdout
  })
}
