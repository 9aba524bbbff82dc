// Reads what a rig observed during one test.
import json { Json }
import ./evidence { Evaluation, Run }
import ./plan { Mismatch, Plan, TestId, Vector, is_as_named }
import ./verdict

pub data Trace {
  build: Text,
  passed: Bool,
  // These are complete, and agree with their expressions. None is repeated.
  evaluations: List<Evaluation>,
  // Why each of the others can't be evidence.
  warnings: List<Text>,
}

pub fn Trace.fits(self, plan: Plan) -> Bool {
  @evaluations.all(each => each.vector.fits(plan.decisions))
}

// The test may have failed only because it was stopped, so the report has to say that it was.
pub fn Trace.note_cut_short(edit self, reason: Str) {
  @warnings.push("the driver was cut short: {reason}")
}

pub spec fn Trace.as_run(self, rig: Str, test: TestId) -> Run {
  Run { test, rig, build: @build, passed: @passed, evaluations: @evaluations }
}

pub data InvalidTrace { message: Text }

data WrittenTrace { test: Text, build: Text, passed: Bool, evaluations: List<WrittenEvaluation> }

// A value is null or missing if short-circuiting skipped its condition.
data WrittenEvaluation { decision: Text, values: Map<Text, Bool?>, outcome: Bool }

WrittenTrace is Json

// The build that a verdict is about, and the first of its names that had to be filled in.
data Attribution { build: Text, blank_field: Text? }

data Unusable { reason: Text }

pub fn parse(source: [u8], plan: Plan, test: TestId) -> Trace {
  require test < plan.tests.size

  // Whatever a driver prints, reading it can't end the program and lose the report.
  claim never panics except ["deep recursion"]

  // Rule 5: a failure isn't lost with the rest of its trace, which would get the test run again.
  claim if fails { verdict.failed_build(source, expected(plan, test)) is none }

  // Nor is it put down to another build, and none is made up.
  claim if succeeds and not result.passed {
    (decode(source) returns written and is_as_written(result, written, plan, test))
      or verdict.failed_build(source, expected(plan, test)) == result.build
  }

  // Rule 5: only a build that has a name can get a failed test run again.
  claim if succeeds and not result.passed and result.build != plan.build {
    not result.build.is_blank()
  }

  claim if succeeds { result.fits(plan) }

  // Rule 2: nothing is salvaged from a damaged trace but a failure.
  claim if succeeds and result.passed { is_as_written(result, decode(source), plan, test) }

  // Rule 3: a trace of this test that can be read is never refused, and a pass never cut down.
  claim if decode(source) returns written and is_of_test(written, plan, test) {
    succeeds and is_as_written(result, written, plan, test)
  }

  interpret(decode(source), plan, test) catch invalid {
    build = verdict.failed_build(source, expected(plan, test)) else fail invalid
    bare_failure(build, invalid.message)
  }
}

// Reads output whose verdict and build were found earlier, perhaps under other decisions. They
// aren't looked for again, since that depends on whether a condition is named `passed`.
pub fn parse_saved(source: [u8], plan: Plan, test: TestId, passed: Bool, build: Str) -> Trace {
  require test < plan.tests.size
  claim never panics except ["deep recursion"]
  claim result.fits(plan)

  // Rule 10: the verdict stands, and the evidence is what this output would give if it were new.
  claim result.passed == passed and result.build == build
  claim if parse(source, plan, test) returns now and now.passed == passed and now.build == build {
    result == now
  } else {
    result.evaluations.is_empty()
  }

  found = interpret(decode(source), plan, test) catch invalid {
    return Trace { build, passed, evaluations: [], warnings: [invalid.message] }
  }

  if found.passed == passed and found.build == build { return found }
  Trace { build, passed, evaluations: [], warnings: ["the trace doesn't have its saved verdict"] }
}

fn bare_failure(build: Str, warning: Str) -> Trace {
  Trace { build, passed: false, evaluations: [], warnings: [warning] }
}

fn expected(plan: Plan, test: TestId) -> verdict.Expected {
  verdict.Expected {
    test: plan.tests[test].name,
    build: plan.build,
    is_passed_a_condition: plan.decisions.any(each => each.expression.conditions.has("passed")),
  }
}

// A pass has to name its test, but a failure only has to name no other.
spec fn is_of_test(written: WrittenTrace, plan: Plan, test: TestId) -> Bool {
  test < plan.tests.size
    and (written.test == plan.tests[test].name or not written.passed and written.test.is_blank())
}

spec fn is_as_written(trace: Trace, written: WrittenTrace, plan: Plan, test: TestId) -> Bool {
  is_of_test(written, plan, test)
    and trace.passed == written.passed
    and if not written.passed and written.build.is_blank() {
      trace.build == plan.build and trace.evaluations.is_empty()
    } else if not written.passed and written.test.is_blank() {
      trace.build == written.build and trace.evaluations.is_empty()
    } else {
      trace.build == written.build and every evaluation: Evaluation {
        trace.evaluations.has(evaluation)
          == any each in written.evaluations { records(each, evaluation, plan) }
      }
    }
}

// Each value is the one that the trace gave under that condition's name, and the outcome is both
// the trace's and the expression's.
spec fn records(written: WrittenEvaluation, evaluation: Evaluation, plan: Plan) -> Bool {
  vector = evaluation.vector
  is_as_named(plan.decisions, vector, written.decision, written.values)
    and evaluation.outcome == written.outcome
    and evaluation.outcome == plan.decisions[vector.decision].expression.holds(vector.values)
}

fn decode(source: [u8]) -> WrittenTrace {
  json.decode_strict<WrittenTrace>(source, ignores_unknown_names: true) catch e {
    fail InvalidTrace { message: "the trace can't be read: {e}" }
  }
}

fn interpret(written: WrittenTrace, plan: Plan, test: TestId) -> Trace {
  require test < plan.tests.size
  claim succeeds == is_of_test(written, plan, test)
  claim if succeeds { is_as_written(result, written, plan, test) }

  Attribution { build, blank_field } = attribute(written, plan, test)
  if blank_field is some(field) { return bare_failure(build, "the trace names no {field}") }
  (evaluations, warnings) = resolve_all(written.evaluations, plan)
  Trace { build, passed: written.passed, evaluations, warnings }
}

// Settles whose verdict this is. A test that crashes its target can leave the driver with no names
// to read, so in a failure a blank test or build means the expected one.
fn attribute(written: WrittenTrace, plan: Plan, test: TestId) -> Attribution {
  lacks_test = not written.passed and written.test.is_blank()
  lacks_build = not written.passed and written.build.is_blank()

  // A driver that prints a stale file would otherwise credit this test with another's run.
  if not lacks_test and written.test != plan.tests[test].name {
    fail InvalidTrace { message: "the trace is of another test, {json.quote(written.test)}" }
  }

  Attribution {
    build: if lacks_build { plan.build } else { written.build },
    blank_field: if lacks_test { "test" } else if lacks_build { "build" } else { none },
  }
}

// Returns the evaluations that can be evidence, and why each of the others can't.
fn resolve_all(written: [WrittenEvaluation], plan: Plan) -> (List<Evaluation>, List<Text>) {
  claim every evaluation: Evaluation {
    result.0.has(evaluation) == any each in written { records(each, evaluation, plan) }
  }

  var evaluations = Set<Evaluation>(), warnings = Set<Text>()
  for each in written {
    evaluation = resolve(each, plan) catch unusable {
      warnings.add(unusable.reason)
      continue
    }

    evaluations.add(evaluation)
  }

  (evaluations.keys(), warnings.keys())
}

fn resolve(written: WrittenEvaluation, plan: Plan) -> Evaluation {
  claim if succeeds { records(written, result, plan) }
  claim every evaluation: Evaluation {
    if records(written, evaluation, plan) { succeeds and result == evaluation }
  }

  id = plan.decision_ids.get(written.decision)
    else fail Unusable { reason: "the plan has no decision named {json.quote(written.decision)}" }

  decision = plan.decisions[id]
  values = decision.ordered_values(written.values) catch mismatch {
    fail Unusable { reason: "{decision.name}: {mismatch.describe()}" }
  }

  evaluation = Evaluation { vector: Vector { decision: id, values }, outcome: written.outcome }
  if decision.expression.outcome(values) != written.outcome {
    fail Unusable {
      reason: "{decision.name}: {evaluation.describe(plan)} contradicts its expression",
    }
  }

  evaluation
}
