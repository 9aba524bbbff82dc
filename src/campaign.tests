import ./samples { begin_test, observing, run_test, small_plan }

fn two_rigs(tests: [Str]) -> Campaign {
  Campaign.new(small_plan("a and b", ["r0 air sea", "r1 air"], tests))
}

test "a rig is reconfigured only when the setup changes" {
  var campaign = two_rigs(["T0 air TT", "T1 air FT", "T2 sea TF"])
  run_test(edit campaign, 0, 0, "TT=T")
  run_test(edit campaign, 0, 1, "FT=F")
  expect campaign.reconfigurations == 1
  campaign.start(0, 2)
  expect campaign.rigs[0].activity == :configuring(2) and campaign.rigs[0].setup is none
  expect not campaign.can_run(1, 2)
}

test "a test is dropped when the last thing that it would show is shown, and no sooner" {
  var campaign = two_rigs(["T0 air TT", "T1 air FT", "T2 air TF", "T3 air FT TF", "T4 air FF"])
  expect campaign.statuses[3..] == [:waiting, :dropped]
  run_test(edit campaign, 0, 0, "TT=T")
  run_test(edit campaign, 0, 1, "FT=F")
  expect campaign.statuses[3] == :waiting
  run_test(edit campaign, 0, 2, "TF=F")
  expect campaign.statuses[3] == :dropped
}

test "a run that failed, or observed something else, makes no test redundant" {
  var campaign = two_rigs(["T0 air TT", "T1 air FT", "T2 air FT"])
  run_test(edit campaign, 0, 0, "TT=T")
  (observed, passed) = each(("FT=F", false), ("FF=F", true), ("FT=T", true))
  run_test(edit campaign, 0, 1, observed, passed)
  expect campaign.statuses == [:finished, :finished, :waiting]
}

test "a test that's dropped while a rig is configured for it doesn't run" {
  var campaign = two_rigs(["T0 air TT", "T1 air FT", "T2 sea FT"])
  campaign.start(0, 2)
  run_test(edit campaign, 1, 0, "TT=T")
  run_test(edit campaign, 1, 1, "FT=F")
  campaign.finish_configuring(0)
  expect campaign.statuses[2] == :dropped and campaign.is_idle()
}

test "after a fault the test waits for another rig, and this one has to be reconfigured" {
  var campaign = two_rigs(["T0 air TT", "T1 air FT"])
  begin_test(edit campaign, 0, 0)
  campaign.fail_job(0, "it timed out")
  expect campaign.statuses[0] == :waiting and campaign.rigs[0].setup is none
  expect not campaign.can_run(0, 0) and campaign.can_run(1, 0) and campaign.can_run(0, 1)
  expect campaign.warnings == [Warning { rig: "r0", test: "T0", message: "it timed out" }]
}

test "a rig gives up a setup that it can't load, or that has the wrong build" {
  var campaign = two_rigs(["T0 air TT", "T1 air FT", "T2 sea TF"])
  campaign.start(0, 0)
  if each(true, false) {
    campaign.fail_job(0, "it exited with 1")
  } else {
    campaign.finish_configuring(0)
    campaign.finish_run(0, Trace { ..observing(campaign.plan, 0, "TT=T"), build: "B6" })
  }

  expect campaign.statuses[0] == :waiting and campaign.evidence.runs.is_empty()
  expect not campaign.can_run(0, 1) and campaign.can_run(0, 2)
}

test "a campaign is stalled only while every rig is idle and one could run a waiting test" {
  var campaign = two_rigs(["T0 sea TT"])
  expect campaign.is_stalled()
  campaign.start(0, 0)
  expect not campaign.is_stalled()
  campaign.fail_job(0, "it broke")
  expect campaign.statuses == [:waiting] and not campaign.is_stalled()
}

test "a failure on the wrong build is still told of once its test is dropped" {
  var campaign = two_rigs(["T0 air TT", "T1 air FT", "T2 air FT"])
  begin_test(edit campaign, 0, 2)
  failure = observing(campaign.plan, 2, "FT=F", passed: false)
  campaign.finish_run(0, Trace { ..failure, build: "B6" })
  run_test(edit campaign, 1, 0, "TT=T")
  run_test(edit campaign, 1, 1, "FT=F")
  expect campaign.statuses[2] == :dropped
  expect campaign.warnings
    == [Warning { rig: "r0", test: "T2", message: `it failed on the wrong build, "B6"` }]
}
