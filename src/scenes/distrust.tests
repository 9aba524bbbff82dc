// Setting a rig aside with `--distrust`.
import server/scenarios { run_command, write_file }
import /src/main { with_lab }
import /src/samples { plan_text, trace_text }
import ./lab { FakeRigs, Lab, Manners, Rigs, command, five_tests, saved_files, saving, shown_by }

with Rigs = FakeRigs {}

test "a distrusted rig is left alone and its results set aside, but only while it's named"
    with scenarios {
  with_lab(five_tests(["r0 air ice", "r1 sea"]), () => {
    first = run_command(saving)
    (jobs, files) = (Rigs.jobs(), saved_files())
    second = run_command("{saving} --distrust r1")
    expect second.exit_code == 0 and second.stderr.starts_with("mcdc: took in 3 saved results\n")
    expect second.stdout.contains("a=T b=F -> F  (ice1 on r0)")
    expect second.stdout.contains("sea1: set aside, as r1 is distrusted")
    expect Rigs.jobs()[jobs.size..] == ["configure r0 ice", "run r0 ice1"]
    expect saved_files().size == 4 and saved_files().first_items(3) == files

    expect run_command(saving).stdout.cut_text("  ice1: ").0 == first.stdout.cut_text("  ice1: ").0
  })
}

test "a rig can be distrusted with no folder, and so can every rig" with scenarios {
  with_lab(five_tests(["r0 air ice", "r1 sea"]), () => {
    ended = run_command("--distrust r0 --distrust r1 --distrust r0 {command}")
    expect ended.exit_code == 1 and Rigs.jobs().is_empty()
    expect ended.stdout.count("has no result, as no rig could run it") == 5
  })
}

test "no rig is touched if a distrusted one is unknown" with scenarios {
  with_lab(five_tests(["r0 air sea ice"]), () => {
    ended = run_command("{each(command, saving)} --distrust R0 --distrust r0 --distrust r")
    expect ended.exit_code == 2 and ended.stdout.is_empty() and Rigs.jobs().is_empty()
    expect ended.stderr.ends_with(`a saved result has a rig named "R0" or "r"` + "\n")
  })
}

test "any saved result makes its rig known, though both it and its test have left the plan"
    with scenarios {
  with_lab(Lab { expression: "a", rigs: ["r0 air"], tests: [("air1", "T=T")] }, () => {
    (passed, build) = each((true, "B7"), (false, "B7"), (false, "B6"))
    Rigs.set_reply("r0", "air1", trace_text("air1", "T=T", passed, build))
    _ = run_command(saving)
    write_file("plan.json", plan_text("a", ["r1 air"], []))
    ended = run_command("{saving} --distrust r0")
    expect ended.exit_code == 1 and ended.stdout.contains("air1 on r0: it failed") == not passed
    expect run_command("{command} --distrust r0").exit_code == 2
  })
}

test "however drivers ended, distrusting a rig hides its evidence and none of its failures" (
  manners: Manners,
) with scenarios {
  with_lab(five_tests(["r0 air sea ice", "r1 air sea", "r2 air ice"]), () => {
    Rigs.set_manners(manners)
    _ = run_command("{saving} --timeout 15m")
    (runs, jobs, files) = (Rigs.runs(), Rigs.jobs(), saved_files())
    Rigs.set_manners([])
    rig = runs[manners.size % runs.size].rig
    report = run_command("{saving} --distrust {rig}").stdout
    expect not Rigs.jobs()[jobs.size..].any(job => job.contains(" {rig} "))
    expect saved_files().first_items(files.size) == files

    own = runs.filter(run => run.rig == rig)
    expected = own.filter_map(run => {
      if run.has_passed() { return "  {run.test}: set aside, as {rig} is distrusted" }
      if run.has_failed() { return "  {run.test}: FAILED on {rig}" }
      if not run.has_failed_elsewhere() { return none }
      "  {run.test} on {rig}: it failed on the wrong build, \"B6\""
    })

    citing = report.lines().filter(line => line.contains(" {rig}")).map(line => Text(line))
    expect citing.sorted() == expected.sorted()

    trusted = Rigs.runs().filter(run => run.has_passed() and run.rig != rig).map(run => run.test)
    expect report.starts_with("Build B7: {shown_by(trusted)} of 2 conditions shown")
  })
}
