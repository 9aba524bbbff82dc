import ./samples { begin_test, label, observing, run_test, small_plan, trace_text }

fn two_rigs(tests: [Str]) -> Campaign {
  Campaign.new(small_plan("a and b", ["r0 air sea", "r1 air"], tests))
}

test "a rig is reconfigured only when the setup changes" {
  var campaign = two_rigs(["T0 air TT", "T1 air FT", "T2 sea TF"])
  campaign.start(0, 0)
  expect campaign.rigs[0].activity == :configuring(0)
  campaign.finish_configuring(0)
  campaign.finish_run(0, observing(campaign.plan, 0, "TT=T"))

  campaign.start(0, 1)
  expect campaign.rigs[0].activity == :running(1)
  campaign.finish_run(0, observing(campaign.plan, 1, "FT=F"))

  campaign.start(0, 2)
  expect campaign.rigs[0].activity == :configuring(2) and campaign.rigs[0].setup is none
  expect not campaign.can_run(1, 2)
}

test "a test is dropped when the last thing that it would show is shown, and no sooner" {
  var campaign = two_rigs(["T0 air TT", "T1 air FT", "T2 air TF", "T3 air FT TF", "T4 air FF"])
  expect campaign.statuses[3..] == [:waiting, :dropped]
  run_test(edit campaign, 0, 0, "TT=T")
  run_test(edit campaign, 0, 1, "FT=F")
  expect campaign.statuses[3] == :waiting
  run_test(edit campaign, 0, 2, "TF=F")
  expect campaign.statuses[3] == :dropped
}

test "a run that failed, or observed something else, makes no test redundant" {
  var campaign = two_rigs(["T0 air TT", "T1 air FT", "T2 air FT"])
  run_test(edit campaign, 0, 0, "TT=T")
  (observed, passed) = each(("FT=F", false), ("FF=F", true), ("FT=T", true))
  run_test(edit campaign, 0, 1, observed, passed)
  expect campaign.statuses == [:finished, :finished, :waiting]
}

test "a test that's dropped while a rig is configured for it doesn't run" {
  var campaign = two_rigs(["T0 air TT", "T1 air FT", "T2 sea FT"])
  campaign.start(0, 2)
  run_test(edit campaign, 1, 0, "TT=T")
  run_test(edit campaign, 1, 1, "FT=F")
  campaign.finish_configuring(0)
  expect campaign.statuses[2] == :dropped and campaign.is_idle()
}

test "after a fault the test waits for another rig, and this one has to be reconfigured" {
  var campaign = two_rigs(["T0 air TT", "T1 air FT"])
  begin_test(edit campaign, 0, 0)
  campaign.fail_job(0, "it timed out")
  expect campaign.statuses[0] == :waiting and campaign.rigs[0].setup is none
  expect not campaign.can_run(0, 0) and campaign.can_run(1, 0) and campaign.can_run(0, 1)
  expect campaign.warnings == [Warning { rig: "r0", test: "T0", message: "it timed out" }]
}

test "a rig gives up a setup that it can't load, or that has the wrong build" {
  var campaign = two_rigs(["T0 air TT", "T1 air FT", "T2 sea TF"])
  campaign.start(0, 0)
  if each(true, false) {
    campaign.fail_job(0, "it exited with 1")
  } else {
    campaign.finish_configuring(0)
    campaign.finish_run(0, Trace { ..observing(campaign.plan, 0, "TT=T"), build: "B6" })
  }

  expect campaign.statuses[0] == :waiting and campaign.evidence.runs.is_empty()
  expect not campaign.can_run(0, 1) and campaign.can_run(0, 2)
}

test "a campaign is stalled only while every rig is idle and one could run a waiting test" {
  var campaign = two_rigs(["T0 sea TT"])
  expect campaign.is_stalled()
  campaign.start(0, 0)
  expect not campaign.is_stalled()
  campaign.fail_job(0, "it broke")
  expect campaign.statuses == [:waiting] and not campaign.is_stalled()
}

test "a failure on the wrong build is still told of once its test is dropped" {
  var campaign = two_rigs(["T0 air TT", "T1 air FT", "T2 air FT"])
  begin_test(edit campaign, 0, 2)
  failure = observing(campaign.plan, 2, "FT=F", passed: false)
  campaign.finish_run(0, Trace { ..failure, build: "B6" })
  run_test(edit campaign, 1, 0, "TT=T")
  run_test(edit campaign, 1, 1, "FT=F")
  expect campaign.statuses[2] == :dropped
  expect campaign.warnings
    == [Warning { rig: "r0", test: "T2", message: `it failed on the wrong build, "B6"` }]
}

// The saved results are from "gone", a rig that isn't in the plan.
fn warned(test: Str, message: Str) -> Warning { Warning { rig: "gone", test, message } }

test "a saved run pairs with a new one, and gets a redundant test dropped" {
  var campaign = two_rigs(["T0 air TT", "T1 air FT", "T2 air FT"])
  campaign.take_in(label("T1", "gone"), trace_text("T1", "FT=F"))
  run_test(edit campaign, 0, 0, "TT=T")
  expect campaign.statuses == [:finished, :finished, :dropped]
  expect campaign.evidence.runs.map(run => run.rig) == ["gone", "r0"]
}

test "a saved verdict counts though its test has been dropped, but a second one doesn't" {
  var campaign = two_rigs(["T0 air FF"])
  expect campaign.statuses == [:dropped]
  failure = Label { ..label("T0", "gone", passed: false), cut_short: "it timed out" }
  campaign.take_in(failure, trace_text("T0", "", passed: false))
  expect campaign.take_in(label("T0", "gone"), trace_text("T0", "")) fails SecondVerdict {}
  expect campaign.statuses == [:finished]
    and campaign.evidence.runs.map(run => run.passed) == [false]
  expect campaign.warnings == [warned("T0", "not evidence: the driver was cut short: it timed out")]
}

test "of a test that has left the plan, only failures are mentioned" {
  var campaign = two_rigs(["T0 air TT"])
  failure = Label { ..label("T2", "gone", passed: false), cut_short: "it timed out" }
  campaign.take_in(label("T1", "gone"), trace_text("T1", "FT=T TF=F"))
  campaign.take_in(Label { ..failure, build: "B6" }, trace_text("T2", "", false, "B6"))
  campaign.take_in(failure, trace_text("T2", "FT=T", passed: false))
  expect campaign.evidence.runs.is_empty()
  expect campaign.warnings == [
    warned("T2", `it failed on the wrong build, "B6"`),
    warned("T2", "it failed, and is no longer in the plan"),
  ]
}

test "a saved verdict stands when a condition named `passed` comes or goes" {
  output = `{"evaluations":[{"values":{"passed":false}`
  var campaign = Campaign.new(small_plan("passed", ["r0 air"], ["T0 air"]))
  campaign.take_in(label("T0", "gone", passed: false), output)
  expect campaign.statuses == [:finished] and not campaign.evidence.runs[0].passed

  campaign = two_rigs(["T0 air TT"])
  elsewhere = `{"build":"B6","passed":false} ` + output
  campaign.take_in(label("T0", "gone", passed: false, build: "B6"), elsewhere)
  expect campaign.statuses == [:waiting]
}

test "output that disagrees with its saved verdict isn't evidence" {
  var campaign = two_rigs(["T0 air TT"])
  output = each(trace_text("T0", "TT=T", passed: false), trace_text("T0", "TT=T", build: "B6"))
  campaign.take_in(label("T0", "gone"), output)
  expect campaign.evidence.runs[0].passed and campaign.evidence.runs[0].evaluations.is_empty()
}

test "a test whose job is withdrawn waits again, unless it has become redundant" {
  var campaign = two_rigs(["T0 air TT", "T1 air FT", "T2 air FT"])
  begin_test(edit campaign, 0, 2)
  is_needed = each(true, false)
  run_test(edit campaign, 1, 0, "TT=T")
  run_test(edit campaign, 1, 1, "FT=F", passed: not is_needed)
  campaign.withdraw_job(0)
  expect campaign.is_idle() and campaign.warnings.is_empty()
  expect campaign.statuses[2] == if is_needed { :waiting } else { :dropped }
}
