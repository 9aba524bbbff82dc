// Reads a plan: the decisions, the rigs, and the candidate tests with their predicted values.
import json { Json }
import time
import ./expression { Expression }

// Each of these is a position in one of the plan's lists.
pub type DecisionId = Size
pub type RigId = Size
pub type TestId = Size

// Names are printed and passed to the driver, which mustn't mistake one for an option.
pub type Name = Text where is_name(it), "must be one line of text that doesn't begin with - or +"

type Estimate = time.Seconds where it > 0s, "must be more than 0"

pub type Plan {
  pub readonly build: Text,
  pub readonly decisions: List<Decision>,
  pub readonly decision_ids: Map<Text, DecisionId>,
  pub readonly rigs: List<Rig>,
  pub readonly tests: List<Test>,
}
  claim has_right_ids(@decision_ids, @decisions)
  // A saved result knows its test by name.
  claim every later, test in @tests {
    every earlier in 0..later { @tests[earlier].name != test.name }
  }
  claim every test in @tests {
    every vector in test.predictions { vector.fits(@decisions) }
  }
  // Rule 4: a test's list has all that its predictions could show, and nothing else.
  claim every test in @tests { has_right_list(test, @decisions) }

// A name leads to the decision of that name, and each decision can be found.
spec fn has_right_ids(ids: Map<Text, DecisionId>, decisions: [Decision]) -> Bool {
  (every name, id in ids { id < decisions.size and decisions[id].name == name })
    and every id, decision in decisions { ids.get(decision.name) == id }
}

// Whether this vector is of the decision with that name, and has just the values that were named.
pub spec fn is_as_named(
  decisions: [Decision],
  vector: Vector,
  name: Str,
  named: Map<Text, Bool?>,
) -> Bool {
  vector.decision < decisions.size
    and decisions[vector.decision].name == name
    and has_named_values(decisions[vector.decision].expression.conditions, vector.values, named)
}

spec fn has_named_values(names: [Text], values: [Bool], named: Map<Text, Bool?>) -> Bool {
  values.size == names.size
    and (every at, name in names { named.get(name) is some(some(value)) and value == values[at] })
    and every name, _ in named { names.has(name) }
}

// The test has every prediction that was written for it, and no other.
spec fn is_as_written(test: Test, written: WrittenTest, decisions: [Decision]) -> Bool {
  test.name == written.name
    and test.setup == written.setup
    and (every each in written.predicts {
      any vector in test.predictions { is_as_named(decisions, vector, each.decision, each.values) }
    })
    and every vector in test.predictions {
      any each in written.predicts { is_as_named(decisions, vector, each.decision, each.values) }
    }
}

spec fn has_right_list(test: Test, decisions: [Decision]) -> Bool {
  every condition: Condition {
    test.shows.has(condition)
      == any vector in test.predictions { could_show(decisions, vector, condition) }
  }
}

// Whether these values could be half of a pair for the condition.
pub spec fn could_show(decisions: [Decision], vector: Vector, condition: Condition) -> Bool {
  vector.decision == condition.decision
    and vector.decision < decisions.size
    and decisions[vector.decision].expression.is_decided_by(vector.values, condition.position)
}

pub data Decision { name: Text, expression: Expression }
pub data Condition { decision: DecisionId, position: Size }

// The value of each of a decision's conditions, at one time that it's evaluated.
pub data Vector { decision: DecisionId, values: List<Bool> }

pub data Rig { name: Name, setups: List<Name>, reconfigure_time: Estimate = 10m }

pub data Test {
  name: Text,
  setup: Name,
  run_time: Duration,
  predictions: List<Vector>,
  // The conditions for which one of the predictions could be half of a pair.
  shows: List<Condition>,
}

pub data InvalidPlan { message: Text }

data WrittenPlan {
  build: Name,
  decisions: List<WrittenDecision>,
  rigs: List<Rig>,
  tests: List<WrittenTest>,
}

data WrittenDecision { name: Name, expression: Text }
data WrittenTest { name: Name, setup: Name, seconds: Estimate = 1m, predicts: List<Prediction> }
data Prediction { decision: Text, values: Map<Text, Bool?> }

WrittenPlan is Json
Rig is Json { reconfigure_time as "reconfigure_seconds" }

fn is_name(text: Str) -> Bool {
  if text.is_blank() or text[0] is '-' | '+' { return false }
  not text.char_list().any(c => c.is_unsafe_to_print())
}

pub fn parse(source: [u8]) -> Plan {
  written = json.decode_strict<WrittenPlan>(source) catch e { fail InvalidPlan { message: "{e}" } }
  resolve(written)
}

fn resolve(written: WrittenPlan) -> Plan {
  claim if succeeds {
    result.build == written.build
      and result.rigs == written.rigs
      and result.decisions.size == written.decisions.size
      and result.tests.size == written.tests.size
      and (every id, each in written.decisions { result.decisions[id].name == each.name })
      and every id, test in written.tests {
        is_as_written(result.tests[id], test, result.decisions)
      }
  }

  claim if succeeds {
    every id, each in written.decisions {
      if expression.parse(each.expression) returns parsed {
        result.decisions[id].expression == parsed
      }
    }
  }

  if written.decisions.is_empty() { fail InvalidPlan { message: "there are no decisions" } }

  decision_ids = positions_by_name("decisions", written.decisions.map(each => each.name))
  _ = positions_by_name("rigs", written.rigs.map(rig => rig.name))
  _ = positions_by_name("tests", written.tests.map(test => test.name))

  decisions = written.decisions.map(each => parse_decision(each))

  // These two steps keep the proof quick.
  prove every id, each in written.decisions { decisions[id].name == each.name }
  prove has_right_ids(decision_ids, decisions)

  tests = written.tests.map(test => resolve_test(test, decisions, decision_ids))
  for test in tests {
    if not written.rigs.any(rig => rig.setups.has(test.setup)) {
      fail InvalidPlan { message: "test {test.name}: no rig has the setup {test.setup}" }
    }
  }

  Plan { build: written.build, decisions, decision_ids, rigs: written.rigs, tests }
}

fn positions_by_name(plural: Str, names: [Name]) -> Map<Text, Size> {
  claim if succeeds {
    (every name, position in result { position < names.size and names[position] == name })
      and every position, name in names { result.get(name) == position }
  }

  var positions = Map<Text, Size>()
  for position, name in names {
    if positions.has(name) {
      fail InvalidPlan { message: "two {plural} are named {name}" }
    }

    positions[name] = position
  }

  positions
}

fn parse_decision(written: WrittenDecision) -> Decision {
  claim if succeeds { result.name == written.name }
  claim if expression.parse(written.expression) returns parsed {
    succeeds and result.expression == parsed
  }

  parsed = expression.parse(written.expression) catch e {
    fail InvalidPlan { message: "decision {written.name}: {e}" }
  }

  Decision { name: written.name, expression: parsed }
}

fn resolve_test(written: WrittenTest, decisions: [Decision], ids: Map<Text, DecisionId>) -> Test {
  proved require has_right_ids(ids, decisions)
  claim if succeeds { has_right_list(result, decisions) }
  claim if succeeds { is_as_written(result, written, decisions) }

  var predictions = Set<Vector>(), shows = Set<Condition>()
  for prediction in written.predicts {
    id = ids.get(prediction.decision) else fail InvalidPlan {
      message: "test {written.name}: no decision is named {json.quote(prediction.decision)}",
    }

    values = decisions[id].ordered_values(prediction.values) catch mismatch {
      fail InvalidPlan {
        message: "test {written.name}, decision {decisions[id].name}: {mismatch.describe()}",
      }
    }

    vector = Vector { decision: id, values }
    shows.extend(vector.deciding_conditions(decisions))
    predictions.add(vector)
  }

  Test {
    name: written.name,
    setup: written.setup,
    run_time: written.seconds,
    predictions: predictions.keys(),
    shows: shows.keys(),
  }
}

pub type Mismatch = missing(Text) | unknown(Text)

pub fn Mismatch.describe(self) -> Text {
  match self {
    :missing(name) => "{name} has no value"
    :unknown(name) => "{json.quote(name)} isn't one of its conditions"
  }
}

// Puts named values in the order of the decision's conditions, which they have to match exactly.
pub fn Decision.ordered_values(self, named: Map<Text, Bool?>) -> List<Bool> {
  claim if succeeds { has_named_values(@expression.conditions, result, named) }
  claim every values: List<Bool> {
    if has_named_values(@expression.conditions, values, named) { succeeds and result == values }
  }

  for name, _ in named {
    if not @expression.conditions.has(name) { fail Mismatch.unknown(name) }
  }

  @expression.conditions.map(name => {
    some(some(value)) = named.get(name) else fail Mismatch.missing(name)
    value
  })
}

pub fn Plan.test_named(self, name: Str) -> TestId? {
  claim every id, test in @tests { (test.name == name) == (result == id) }
  claim if result is some(id) { id < @tests.size }

  @tests.find_where(test => test.name == name)
}

pub spec fn Plan.has_condition(self, condition: Condition) -> Bool {
  condition.decision < @decisions.size
    and condition.position < @decisions[condition.decision].expression.conditions.size
}

spec fn has_no_repeats(conditions: [Condition]) -> Bool {
  every later, condition in conditions {
    every earlier in 0..later { conditions[earlier] != condition }
  }
}

pub fn Plan.conditions(self) -> List<Condition> {
  claim every condition: Condition { result.has(condition) == @has_condition(condition) }
  claim has_no_repeats(result)

  var all = List<Condition>()
  for id, decision in @decisions {
    for position in 0..decision.expression.conditions.size {
      invariant every each: Condition {
        all.has(each) == (@has_condition(each) and (each.decision, each.position) < (id, position))
      }

      all.push(Condition { decision: id, position })
    }
  }

  all
}

// Whether this has a value for each condition of one of these decisions.
pub fn Vector.fits(self, decisions: [Decision]) -> Bool {
  @decision < decisions.size and @values.size == decisions[@decision].expression.conditions.size
}

// Returns each condition that would change the decision's outcome if it alone were flipped.
pub fn Vector.deciding_conditions(self, decisions: [Decision]) -> List<Condition> {
  claim every condition: Condition {
    result.has(condition) == could_show(decisions, self, condition)
  }

  positions = decisions[@decision].expression.deciding_conditions(@values)
  positions.map(position => Condition { decision: @decision, position })
}

pub fn Vector.flipped(self, position: Size) -> Vector {
  Vector { decision: @decision, values: expression.flipped(@values, position) }
}
