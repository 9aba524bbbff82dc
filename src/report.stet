// Writes the evidence pairs, the conditions that lack one, and what became of each test.
import printf
import ./campaign { Campaign, Warning }
import ./evidence { Run, Sighting, spelled, was_observed }
import ./plan { Condition, Plan, TestId, could_show }

pub fn render(campaign: Campaign) -> Text {
  claim never panics except ["deep recursion"]
  claim result.bytes.starts_with(
    summary(campaign).bytes
      + listing("Evidence pairs", pair_entries(campaign))
      + listing("Conditions lacking a pair", lacking_entries(campaign))
  )

  summary(campaign)
    + section("Evidence pairs", pair_entries(campaign))
    + section("Conditions lacking a pair", lacking_entries(campaign))
    + section("Tests", test_lines(campaign))
    + section("Warnings", campaign.warnings.map(warning => warning_line(warning)))
}

// Whether every condition of every decision has a pair.
pub fn is_complete(campaign: Campaign) -> Bool {
  claim result == every condition: Condition {
    if campaign.plan.has_condition(condition) { campaign.evidence.pairs.has(condition) }
  }

  lacking(campaign).is_empty()
}

fn shown(campaign: Campaign) -> List<Condition> {
  claim every condition: Condition {
    result.has(condition)
      == (campaign.plan.has_condition(condition) and campaign.evidence.pairs.has(condition))
  }

  campaign.plan.conditions().filter(condition => campaign.evidence.is_shown(condition))
}

fn lacking(campaign: Campaign) -> List<Condition> {
  claim every condition: Condition {
    result.has(condition)
      == (campaign.plan.has_condition(condition) and not campaign.evidence.pairs.has(condition))
  }

  campaign.plan.conditions().filter(condition => not campaign.evidence.is_shown(condition))
}

fn summary(campaign: Campaign) -> Text {
  claim result.bytes.starts_with(
    "Build ".bytes
      + campaign.plan.build.bytes
      + ": "
      + signed_decimal(shown(campaign).size)
      + " of "
      + decimal_with_commas(campaign.plan.conditions().size)
      + " condition"
  )

  total = campaign.plan.conditions().size.with_noun("condition", "conditions")
  "Build {campaign.plan.build}: {shown(campaign).size} of {total} shown\n"
}

fn pair_entries(campaign: Campaign) -> List<Text> {
  claim result.size == shown(campaign).size
  claim every at, condition in shown(campaign) { cites_its_pair(result[at], campaign, condition) }

  shown(campaign).map(condition => pair_entry(campaign, condition))
}

fn pair_entry(campaign: Campaign, condition: Condition) -> Text {
  claim cites_its_pair(result, campaign, condition)

  pair = campaign.evidence.pairs[condition]
  halves = [describe(campaign, pair.earlier), describe(campaign, pair.later)]
  entry(condition_name(campaign.plan, condition), halves)
}

spec fn cites_its_pair(text: Str, campaign: Campaign, condition: Condition) -> Bool {
  pair = campaign.evidence.pairs.get(condition) else return false
  campaign.plan.has_condition(condition)
    and text.bytes
      == title(campaign.plan, condition)
        + citation(campaign, condition, pair.earlier)
        + citation(campaign, condition, pair.later)
}

spec fn title(plan: Plan, condition: Condition) -> [u8] {
  decision = plan.decisions.get(condition.decision) else return []
  name = decision.expression.conditions.get(condition.position) else return []
  decision.name.bytes + ": " + name.bytes
}

spec fn citation(campaign: Campaign, condition: Condition, sighting: Sighting) -> [u8] {
  decision = campaign.plan.decisions.get(condition.decision) else return []
  run = campaign.evidence.runs.get(sighting.run) else return []
  test = campaign.plan.tests.get(run.test) else return []
  values = spelled(decision.expression.conditions, sighting.evaluation)
  "\n    ".bytes + values + "  (" + test.name.bytes + " on " + run.rig.bytes + ")"
}

fn lacking_entries(campaign: Campaign) -> List<Text> {
  claim result.size == lacking(campaign).size
  claim every at, condition in lacking(campaign) {
    result[at].bytes.starts_with(title(campaign.plan, condition) + "\n")
  }

  halves = observed_halves(campaign)
  lacking(campaign).map(condition => lacking_entry(campaign, condition, halves))
}

fn lacking_entry(
  campaign: Campaign,
  condition: Condition,
  halves: Map<Condition, Sighting>,
) -> Text {
  proved require are_observed(campaign, halves)
  claim result.bytes.starts_with(title(campaign.plan, condition) + "\n")

  name = condition_name(campaign.plan, condition)
  half = halves.get(condition)
    else return entry(name, ["no passing test observed values at which it decides the outcome"])

  needed = half.evaluation.partner(condition.position).describe(campaign.plan)
  entry(name, [describe(campaign, half), "another test has to observe {needed}"])
}

fn section(heading: Str, entries: [Text]) -> Text {
  claim result == listing(heading, entries)

  if entries.is_empty() { return "" }
  var text = "\n{heading}\n"
  for each in entries { text.add("  {each}\n") }
  text
}

spec fn listing(heading: Str, entries: [Text]) -> [u8] {
  if entries.size == 0 { return [] }
  "\n".bytes + heading.bytes + "\n" + entries.flat_map(each => "  ".bytes + each.bytes + "\n")
}

fn entry(name: Str, details: [Text]) -> Text { "{name}\n    {details.join("\n    ")}" }

fn condition_name(plan: Plan, condition: Condition) -> Text {
  decision = plan.decisions[condition.decision]
  "{decision.name}: {decision.expression.conditions[condition.position]}"
}

fn describe(campaign: Campaign, sighting: Sighting) -> Text {
  plan = campaign.plan
  run = campaign.evidence.runs[sighting.run]
  "{sighting.evaluation.describe(plan)}  ({plan.tests[run.test].name} on {run.rig})"
}

// For each condition, finds the first evaluation that counts and could be half of its pair.
fn observed_halves(campaign: Campaign) -> Map<Condition, Sighting> {
  claim are_observed(campaign, result)

  var halves = Map<Condition, Sighting>()
  for number, run in campaign.evidence.runs {
    invariant are_observed(campaign, halves)

    for evaluation in run.evaluations {
      invariant are_observed(campaign, halves)

      if campaign.evidence.first_run_with(evaluation) != number { continue }
      for condition in evaluation.vector.deciding_conditions(campaign.plan.decisions) {
        invariant are_observed(campaign, halves)

        _ = halves.get_or_insert(condition, Sighting { run: number, evaluation })
      }
    }
  }

  halves
}

spec fn are_observed(campaign: Campaign, halves: Map<Condition, Sighting>) -> Bool {
  evidence = campaign.evidence
  every condition, half in halves {
    was_observed(campaign.plan.build, evidence.distrusted, evidence.runs, half.run, half.evaluation)
      and could_show(campaign.plan.decisions, half.evaluation.vector, condition)
  }
}

fn test_lines(campaign: Campaign) -> List<Text> {
  plan = campaign.plan
  verdicts = Map.of(campaign.evidence.runs, run => (run.test, verdict(campaign, run)))
  List.filled_by(plan.tests.size, test => {
    fate: Text = match campaign.statuses[test] {
      :finished => verdicts[test]
      :running(rig) => "interrupted on {plan.rigs[rig].name}"
      :dropped if plan.tests[test].shows.is_empty() =>
        "dropped, as it was predicted to show nothing"
      :dropped => "dropped, as all that it was predicted to show is shown"
      :waiting if campaign.has_rig_for(test) => "still waiting"
      :waiting => "has no result, as no rig could run it"
    }

    "{plan.tests[test].name}: {fate}"
  })
}

fn verdict(campaign: Campaign, run: Run) -> Text {
  // Rule 8: distrusting a rig doesn't hide a failure.
  if not run.passed { return "FAILED on {run.rig}" }
  if campaign.evidence.distrusts(run.rig) { return "set aside, as {run.rig} is distrusted" }
  observed = Set.of(run.evaluations.map(evaluation => evaluation.vector))
  is_as_predicted = observed == Set.of(campaign.plan.tests[run.test].predictions)
  if is_as_predicted { "passed on {run.rig}" } else { "passed on {run.rig}, but not as predicted" }
}

fn warning_line(warning: Warning) -> Text {
  message = printf.replace_control_chars(warning.message)  // It may quote a trace.
  "{warning.test} on {warning.rig}: {message}"
}
