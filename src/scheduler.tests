import ./campaign { Activity }
import ./evidence { Evaluation }
import ./plan { Plan }
import ./samples { begin_test, plan_text, run_test, small_plan }
import ./trace { Trace }

fn activities(edit campaign: Campaign) -> List<Activity> {
  assign_jobs(edit campaign, Prospects.new(campaign.plan))
  campaign.rigs.map(rig => rig.activity)
}

// Runs a whole campaign in which every test passes, and observes what it was predicted to.
// Returns it, and how many reconfigurations it took.
fn as_predicted(plan: Plan) -> (Campaign, Int) {
  var campaign = Campaign.new(plan), reconfigurations = 0
  while activities(edit campaign).find_where(activity => activity is not :idle) is some(rig) {
    :running(test) = campaign.rigs[rig].activity else {
      campaign.finish_configuring(rig)
      reconfigurations += 1
      continue
    }

    evaluations = plan.tests[test].predictions.map(vector => Evaluation {
      vector,
      outcome: plan.decisions[vector.decision].expression.outcome(vector.values),
    })

    campaign.finish_run(rig, Trace { build: "B7", passed: true, evaluations, warnings: [] })
  }

  (campaign, reconfigurations)
}

test "of sixteen candidates for four conditions, only the five that are needed run" {
  tests = List.filled_by(16, n => "T{n} air {n.to_radix(2, 4).replace("0", "F").replace("1", "T")}")
  expression = each("a and b and c and d", "a or b or c or d", "(a or b) and (c or d)")
  (campaign, _) = as_predicted(small_plan(expression, ["r0 air"], tests.map(test => test[..])))
  expect campaign.evidence.pairs.size == 4 and campaign.evidence.runs.size == 5
}

test "a rig does all of one setup's work before it goes on to another" {
  tests: [Str] = ["T0 air TTT", "T1 sea FTT", "T2 air TFT", "T3 sea TTF"]
  (campaign, reconfigurations) = as_predicted(small_plan("a and b and c", ["r0 air sea"], tests))
  expect campaign.evidence.runs.map(run => run.test) == [0, 2, 1, 3]
  expect reconfigurations == 2
}

test "a setup whose tests can all be done without is never loaded" {
  tests: [Str] = ["T0 sea FT", "T1 air TT", "T2 air FT", "T3 air TF"]
  (campaign, reconfigurations) =
    as_predicted(small_plan("a and b", ["r0 air sea", "r1 air sea"], tests))
  expect reconfigurations == 1 and campaign.statuses[0] == :dropped
}

test "rigs take different setups at once, and the versatile one is kept for the rare setup" {
  var campaign = Campaign.new(small_plan("a", ["r0 air sea", "r1 air"], ["T0 air T", "T1 sea F"]))
  expect activities(edit campaign) == [:configuring(1), :configuring(0)]
}

test "a second rig joins a setup only if the work would outlast its reconfiguration" {
  text = plan_text("a and b", ["r0 air", "r1 air"], ["T0 air TT", "T1 air FT", "T2 air TF"])
  (seconds, second) = each((300, Activity.idle), (360, Activity.configuring(1)))
  timed = text.replace(`"predicts"`, `"seconds":` + "{seconds}" + `,"predicts"`)
  var campaign = Campaign.new(plan.parse(timed))
  expect activities(edit campaign) == [:configuring(0), second]
}

test "a rig that's ready takes over the test that another is still being configured for" {
  var campaign = Campaign.new(small_plan("a", ["r0 air", "r1 air"], ["T0 air T", "T1 air F"]))
  campaign.start(1, 1)
  run_test(edit campaign, 0, 0, "T=T")
  expect activities(edit campaign) == [:running(1), :configuring(1)]
  campaign.finish_configuring(1)
  expect activities(edit campaign) == [:running(1), :idle]
}

test "a test goes to another rig after a fault, even if that one has to be reconfigured" {
  var campaign = Campaign.new(small_plan("a", ["r0 air", "r1 air"], ["T0 air T", "T1 air F"]))
  begin_test(edit campaign, 0, 0)
  campaign.fail_job(0, "it timed out")
  run_test(edit campaign, 0, 1, "F=F")
  expect activities(edit campaign) == [:idle, :configuring(0)]
}

test "a distrusted rig gets no job, even as a last resort" {
  plan = small_plan("a", ["r0 air sea", "r1 air"], ["T0 sea T", "T1 air F"])
  var campaign = Campaign.new(plan, distrusted: ["r0"])
  expect activities(edit campaign) == [:idle, :configuring(1)]
  campaign.fail_job(1, "it broke")
  expect activities(edit campaign) == [:idle, :idle] and campaign.statuses == [:waiting, :waiting]
}

test "a campaign goes on to its end even if no test is ever preferred" {
  var campaign = Campaign.new(small_plan("a", ["r0 air", "r1 sea"], ["T0 sea T", "T1 air F"]))
  no_prospects = Prospects.new(small_plan("a", ["r0 air"], []))
  for (rig, test, observed) in [(1, 0, "T=T"), (0, 1, "F=F")] {
    assign_jobs(edit campaign, no_prospects)
    expect campaign.rigs[rig].activity == :configuring(test)
    campaign.finish_configuring(rig)
    campaign.finish_run(rig, samples.observing(campaign.plan, test, observed))
  }

  assign_jobs(edit campaign, no_prospects)
  expect campaign.is_idle() and campaign.evidence.pairs.size == 1
}

// One rig takes an hour to reconfigure. Each test is given with its time in seconds.
fn timed_plan(tests: [(Text, Int)]) -> Plan {
  var text = plan_text("a", ["r0 x y z"], tests.map(test => test.0[..]))
  text = text.replace(`"setups"`, `"reconfigure_seconds":3600,"setups"`)
  for (test, seconds) in tests {
    name = `"name":"` + test.cut(' ').0 + `"`
    text = text.replace(name, name + `,"seconds":` + "{seconds}")
  }

  plan.parse(text)
}

test "two tests that share a setup are charged one reconfiguration" {
  (seconds, expected) = each((60, [2, 3]), (1859, [2, 3]), (1870, [0, 1]))
  tests: [(Text, Int)] = [("xt x T", 60), ("yf y F", 60), ("zt z T", seconds), ("zf z F", seconds)]
  (campaign, _) = as_predicted(timed_plan(tests))
  expect campaign.evidence.runs.map(run => run.test) == expected
  expect campaign.statuses.count(status => status is :dropped) == 2
}

type Place = x | y | z
data Timed { setup: Place, value: Bool, minutes: u8 }
type FewTimed = List<Timed> where it.size <= 6

test "with one rig and one condition, no two tests would have taken less time" (tests: FewTimed) {
  seconds = tests.map(test => 60 * Int(test.minutes) + 1)
  (campaign, reconfigurations) = as_predicted(timed_plan(List.filled_by(tests.size, id => {
    ("T{id} {tests[id].setup.name} {if tests[id].value { "T" } else { "F" }}", seconds[id])
  })))

  spent = 3600 * reconfigurations + campaign.evidence.runs.sum(run => seconds[run.test])
  for a, first in tests {
    for b, second in tests {
      changes = if first.setup == second.setup { 1 } else { 2 }
      if first.value != second.value { expect spent <= 3600 * changes + seconds[a] + seconds[b] }
    }
  }
}
