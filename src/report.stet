// Writes the evidence pairs, the conditions that lack one, and what became of each test.
import ./campaign { Campaign, Warning }
import ./evidence { Run, Sighting }
import ./plan { Condition, Plan, TestId }

pub fn render(campaign: Campaign) -> Text {
  plan = campaign.plan
  halves = observed_halves(campaign)
  var shown = List<Text>(), lacking = List<Text>()
  for condition in plan.conditions() {
    name = condition_name(plan, condition)
    if campaign.evidence.pairs.get(condition) is some(pair) {
      shown.push(entry(name, [describe(campaign, pair.earlier), describe(campaign, pair.later)]))
    } else if halves.get(condition) is some(half) {
      needed = half.evaluation.partner(condition.position).describe(plan)
      lacking.push(entry(name, [describe(campaign, half), "another test has to observe {needed}"]))
    } else {
      lacking.push(entry(name, ["no passing test observed values at which it decides the outcome"]))
    }
  }

  total = (shown.size + lacking.size).with_noun("condition", "conditions")
  "Build {plan.build}: {shown.size} of {total} shown\n"
    + section("Evidence pairs", shown)
    + section("Conditions lacking a pair", lacking)
    + section("Tests", test_lines(campaign))
    + section("Warnings", campaign.warnings.map(warning => warning_line(plan, warning)))
}

fn section(title: Str, entries: [Text]) -> Text {
  if entries.is_empty() { "" } else { "\n{title}\n  {entries.join("\n  ")}\n" }
}

fn entry(title: Str, details: [Text]) -> Text { "{title}\n    {details.join("\n    ")}" }

fn condition_name(plan: Plan, condition: Condition) -> Text {
  decision = plan.decisions[condition.decision]
  "{decision.name}: {decision.expression.conditions[condition.position]}"
}

fn describe(campaign: Campaign, sighting: Sighting) -> Text {
  plan = campaign.plan
  run = campaign.evidence.runs[sighting.run]
  "{sighting.evaluation.describe(plan)}  ({plan.tests[run.test].name} on {plan.rigs[run.rig].name})"
}

// For each condition, finds the first evaluation that counts and could be half of its pair.
fn observed_halves(campaign: Campaign) -> Map<Condition, Sighting> {
  var halves = Map<Condition, Sighting>()
  for number, run in campaign.evidence.runs {
    for evaluation in run.evaluations {
      if campaign.evidence.first_run_with(evaluation) != number { continue }
      for condition in evaluation.vector.deciding_conditions(campaign.plan.decisions) {
        _ = halves.get_or_insert(condition, Sighting { run: number, evaluation })
      }
    }
  }

  halves
}

fn test_lines(campaign: Campaign) -> List<Text> {
  plan = campaign.plan
  verdicts = Map.of(campaign.evidence.runs, run => (run.test, verdict(plan, run)))
  List.filled_by(plan.tests.size, test => {
    fate: Text = match campaign.statuses[test] {
      :finished => verdicts[test]
      :running(rig) => "interrupted on {plan.rigs[rig].name}"
      :dropped if plan.tests[test].shows.is_empty() =>
        "dropped, as it was predicted to show nothing"
      :dropped => "dropped, as all that it was predicted to show is shown"
      :waiting if campaign.has_rig_for(test) => "still waiting"
      :waiting => "has no result, as no rig could run it"
    }

    "{plan.tests[test].name}: {fate}"
  })
}

fn verdict(plan: Plan, run: Run) -> Text {
  rig = plan.rigs[run.rig].name
  if not run.passed { return "FAILED on {rig}" }
  observed = Set.of(run.evaluations.map(evaluation => evaluation.vector))
  is_as_predicted = observed == Set.of(plan.tests[run.test].predictions)
  if is_as_predicted { "passed on {rig}" } else { "passed on {rig}, but not as predicted" }
}

fn warning_line(plan: Plan, warning: Warning) -> Text {
  "{plan.tests[warning.test].name} on {plan.rigs[warning.rig].name}: {warning.message}"
}
