// Plans and runs for the tests of other modules.
import json
import ./campaign { Campaign }
import ./evidence { Evaluation, Run }
import ./plan { Plan, RigId, TestId, Vector }
import ./result_file { Label }
import ./trace { Trace }

// Writes a plan whose one decision, `warn`, has the conditions a, b and so on. A rig is written as
// "NAME SETUP…", and a test as "NAME SETUP VALUES…", as in "T1 air TF TT".
pub fn plan_text(expression: Str, rigs: [Str], tests: [Str]) -> Text {
  rig_texts = rigs.map(rig => {
    words = words_of(rig)
    `{"name":"` + words[0] + `","setups":` + json.encode(words[1..]) + `}`
  })

  test_texts = tests.map(test => {
    words = words_of(test)
    predicts =
      words[2..].map(letters => `{"decision":"warn","values":` + values_text(letters) + `}`)
    `{"name":"` + words[0] + `","setup":"` + words[1] + `","predicts":[` + predicts.join(",") + `]}`
  })

  `{"build":"B7","decisions":[{"name":"warn","expression":"`
    + expression
    + `"}],`
    + `"rigs":[`
    + rig_texts.join(",")
    + `],"tests":[`
    + test_texts.join(",")
    + `]}`
}

pub fn small_plan(expression: Str, rigs: [Str], tests: [Str]) -> Plan {
  plan.parse(plan_text(expression, rigs, tests))
}

// Writes a trace with an evaluation of `warn` for each word of `observed`, such as "TF=F".
pub fn trace_text(test: Str, observed: Str, passed: Bool = true, build: Str = "B7") -> Text {
  evaluations = words_of(observed).map(word => {
    values = values_text(word.cut('=').0)
    `{"decision":"warn","values":` + values + `,"outcome":` + "{word.ends_with("T")}}"
  })

  `{"test":"`
    + test
    + `","build":"`
    + build
    + `","passed":`
    + "{passed},"
    + `"evaluations":[`
    + evaluations.join(",")
    + `]}`
}

// Labels a result that was saved under a plan from `plan_text`.
pub fn label(test: Str, rig: Str, passed: Bool = true, build: Str = "B7") -> Label {
  Label { test, rig, passed, build, plan_build: "B7" }
}

pub fn evaluation(letters: Str, outcome: Bool) -> Evaluation {
  Evaluation {
    vector: Vector { decision: 0, values: letters.bytes.map(letter => letter == 'T') },
    outcome,
  }
}

fn words_of(text: Str) -> List<Text> { text.words().map(word => Text(word)) }

fn values_text(letters: Str) -> Text {
  var values = Map<Text, Bool>()
  for position, letter in letters.bytes {
    values["abcdefgh"[position..position + 1]] = letter == 'T'
  }

  json.encode(values)
}

pub fn observing(plan: Plan, test: TestId, observed: Str, passed: Bool = true) -> Trace {
  trace.parse(trace_text(plan.tests[test].name, observed, passed), plan, test)
}

pub fn begin_test(edit campaign: Campaign, rig: RigId, test: TestId) {
  campaign.start(rig, test)
  if campaign.rigs[rig].activity is :configuring(_) { campaign.finish_configuring(rig) }
}

pub fn run_test(
  edit campaign: Campaign,
  rig: RigId,
  test: TestId,
  observed: Str,
  passed: Bool = true,
) {
  begin_test(edit campaign, rig, test)
  campaign.finish_run(rig, observing(campaign.plan, test, observed, passed))
}
