import ./samples { begin_test, run_test, small_plan }

fn campaign_for(expression: Str, tests: [Str]) -> Campaign {
  Campaign.new(small_plan(expression, ["r0 air sea", "r1 air sea"], tests))
}

fn wanted_tests(campaign: Campaign) -> List<TestId> {
  Prospects.new(campaign.plan).wanted(campaign).map(each => each.test)
}

test "the test that helps the most conditions comes first" {
  expect wanted_tests(campaign_for("a and b", ["T0 air FT", "T1 air TF", "T2 air TT"])) == [2, 0, 1]
}

test "a partner that needs no reconfiguration is preferred" {
  var campaign = campaign_for("a", ["T0 air T", "T1 sea F", "T2 air F"])
  run_test(edit campaign, 0, 0, "T=T")
  expect wanted_tests(campaign) == [2]
}

test "a spare is held back while a pair is under way, and wanted if that pair falls through" {
  var campaign = campaign_for("a", ["T0 air T", "T1 air F", "T2 air F"])
  run_test(edit campaign, 0, 0, "T=T")
  begin_test(edit campaign, 0, 1)
  expect wanted_tests(campaign) == []
  campaign.finish_run(0, samples.observing(campaign.plan, 1, "T=T"))
  expect wanted_tests(campaign) == [2]
}

test "a value that nobody predicted gets a partner of its own" {
  var campaign = campaign_for("a xor b", ["T0 air TT", "T1 air FT", "T2 air FF", "T3 air FT"])
  run_test(edit campaign, 0, 0, "TF=T")
  expect Prospects.new(campaign.plan).wanted(campaign)[0].test == 2
}

test "a test isn't its own partner, but runs as a long shot" {
  alone = campaign_for("a", ["T0 air T F"])
  expect Prospects.new(alone.plan).wanted(alone) == [Wanted { test: 0, helps: [] }]
  helped = campaign_for("a", ["T0 air T F", "T1 air F"])
  expect Prospects.new(helped.plan).wanted(helped).map(each => each.helps.size) == [1, 1]
}

test "a test that no rig can run is neither wanted nor a partner" {
  var campaign = campaign_for("a", ["T0 air T", "T1 air F"])
  for rig in 0..2 {
    begin_test(edit campaign, rig, 0)
    campaign.fail_job(rig, "it timed out")
  }

  expect Prospects.new(campaign.plan).wanted(campaign) == [Wanted { test: 1, helps: [] }]
}
