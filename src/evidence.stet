// The runs that have ended, and the evidence pairs among them. Predictions never reach this module.
import ./plan { Condition, Plan, TestId, Vector }

pub data Evaluation { vector: Vector, outcome: Bool }

// The rig is named, since a saved run may be from one that has left the plan.
pub data Run { test: TestId, rig: Text, build: Text, passed: Bool, evaluations: List<Evaluation> }

// An evaluation, and the position in `Evidence.runs` of a run that observed it.
pub data Sighting { run: Size, evaluation: Evaluation }
pub data Pair { earlier: Sighting, later: Sighting }

// For each evaluation, the first run that observed it and counts as evidence.
type Index = Map<Evaluation, Size>

pub type Evidence {
  pub readonly build: Text,
  pub readonly distrusted: List<Text>,  // The runs of these rigs are recorded, but set aside.
  pub readonly runs: List<Run> = [],
  pub readonly pairs: Map<Condition, Pair> = Map(),
  first_runs: Index = Map(),
}
  // Rules 1 and 2: every pair is real.
  claim every condition, pair in @pairs { is_evidence(@build, @distrusted, @runs, condition, pair) }
  // Rule 11: neither half of one is from a distrusted rig.
  claim every _, pair in @pairs {
    every rig in @distrusted {
      @runs[pair.earlier.run].rig != rig and @runs[pair.later.run].rig != rig
    }
  }
  // Rule 3: no pair is overlooked.
  claim every condition: Condition, pair: Pair {
    if is_evidence(@build, @distrusted, @runs, condition, pair) { @pairs.has(condition) }
  }
  claim every evaluation, run in @first_runs {
    was_observed(@build, @distrusted, @runs, run, evaluation)
  }
  claim every run: Size, evaluation: Evaluation {
    if was_observed(@build, @distrusted, @runs, run, evaluation) { @first_runs.has(evaluation) }
  }

spec fn is_evidence(
  build: Str,
  distrusted: [Text],
  runs: [Run],
  condition: Condition,
  pair: Pair,
) -> Bool {
  pair.earlier.run < pair.later.run
    and was_observed(build, distrusted, runs, pair.earlier.run, pair.earlier.evaluation)
    and was_observed(build, distrusted, runs, pair.later.run, pair.later.evaluation)
    and isolates(condition, pair.earlier.evaluation, pair.later.evaluation)
}

pub spec fn was_observed(
  build: Str,
  distrusted: [Text],
  runs: [Run],
  run: Size,
  evaluation: Evaluation,
) -> Bool {
  run < runs.size
    and runs[run].passed
    and runs[run].build == build
    and not distrusted.has(runs[run].rig)
    and runs[run].evaluations.has(evaluation)
}

// The two differ in the outcome and in this condition, and in no other.
spec fn isolates(condition: Condition, a: Evaluation, b: Evaluation) -> Bool {
  a.outcome != b.outcome
    and a.vector.decision == condition.decision
    and b.vector.decision == condition.decision
    and condition.position < a.vector.values.size
    and a.vector.values.size == b.vector.values.size
    and every at in 0..a.vector.values.size {
      (a.vector.values[at] != b.vector.values[at]) == (at == condition.position)
    }
}

pub fn Evidence.new(build: Str, distrusted: [Text] = []) -> Evidence {
  Evidence { build, distrusted }
}

pub fn Evidence.distrusts(self, rig: Str) -> Bool { @distrusted.has(rig) }

pub fn Evidence.is_shown(self, condition: Condition) -> Bool { @pairs.has(condition) }

// Returns the first run that observed this and counts as evidence.
pub fn Evidence.first_run_with(self, evaluation: Evaluation) -> Size? {
  @first_runs.get(evaluation)
}

pub fn Evidence.add(edit self, take run: Run) {
  claim @runs == old @runs + [old run] and @build == old @build and @distrusted == old @distrusted

  // What has been shown stays shown, so a test that was dropped is never needed again.
  claim every condition, _ in old @pairs { @pairs.has(condition) }

  // A run that failed, or was on another build or a distrusted rig, changes nothing that a supplier
  // would submit.
  claim if not (old run).passed or (old run).build != @build or @distrusted.has((old run).rig) {
    identical(@pairs, old @pairs)
  }

  if run.passed and run.build == @build and not @distrusts(run.rig) {
    // The run is indexed only afterward, so that it can't be its own partner.
    add_pairs(edit @pairs, @first_runs, @runs.size, run.evaluations)
    add_to_index(edit @first_runs, @runs.size, run.evaluations)
  }

  @runs.push(run)
}

// Pairs a new run's evaluations with earlier ones, for each condition that has no pair yet.
fn add_pairs(edit pairs: Map<Condition, Pair>, index: Index, run: Size, evaluations: [Evaluation]) {
  claim every condition, _ in old pairs { pairs.has(condition) }
  claim every condition, pair in pairs {
    (old pairs).get(condition) == pair or is_new_pair(index, run, evaluations, condition, pair)
  }

  claim every later in evaluations {
    is_fully_paired(pairs, index, later, later.vector.values.size)
  }

  for later in evaluations {
    pair_up(edit pairs, index, Sighting { run, evaluation: later })
  }
}

fn pair_up(edit pairs: Map<Condition, Pair>, index: Index, later: Sighting) {
  claim every condition, _ in old pairs { pairs.has(condition) }
  claim every condition, pair in pairs {
    (old pairs).get(condition) == pair
      or pair.later == later and has_partner(index, condition, pair)
  }

  claim is_fully_paired(pairs, index, later.evaluation, later.evaluation.vector.values.size)

  vector = later.evaluation.vector
  for position in 0..vector.values.size {
    condition = Condition { decision: vector.decision, position }
    if pairs.has(condition) { continue }
    partner = later.evaluation.partner(position)
    run = index.get(partner) else continue
    pairs[condition] = Pair { earlier: Sighting { run, evaluation: partner }, later }
  }
}

spec fn has_partner(index: Index, condition: Condition, pair: Pair) -> Bool {
  index.get(pair.earlier.evaluation) == pair.earlier.run
    and isolates(condition, pair.earlier.evaluation, pair.later.evaluation)
}

spec fn is_new_pair(
  index: Index,
  run: Size,
  evaluations: [Evaluation],
  condition: Condition,
  pair: Pair,
) -> Bool {
  pair.later.run == run
    and evaluations.has(pair.later.evaluation)
    and has_partner(index, condition, pair)
}

// Of the first `count` conditions, each one that `later` and an earlier run isolate has a pair.
spec fn is_fully_paired(
  pairs: Map<Condition, Pair>,
  index: Index,
  later: Evaluation,
  count: Int,
) -> Bool {
  every condition: Condition, earlier: Evaluation {
    if condition.position < count and index.has(earlier) and isolates(condition, earlier, later) {
      pairs.has(condition)
    }
  }
}

fn add_to_index(edit index: Index, run: Size, evaluations: [Evaluation]) {
  claim every evaluation, _ in old index { index.has(evaluation) }
  claim every evaluation in evaluations { index.has(evaluation) }
  claim every evaluation, first in index {
    (old index).get(evaluation) == first or first == run and evaluations.has(evaluation)
  }

  for evaluation in evaluations {
    if not index.has(evaluation) { index[evaluation] = run }
  }
}

// Returns what another run would have to observe, to show the condition at `position`.
pub fn Evaluation.partner(self, position: Size) -> Evaluation {
  require position < @vector.values.size
  claim every other: Evaluation {
    isolates(Condition { decision: @vector.decision, position }, other, self) == (other == result)
  }

  Evaluation { vector: @vector.flipped(position), outcome: not @outcome }
}

// Returns a text such as "up=T low=F -> F".
pub fn Evaluation.describe(self, plan: Plan) -> Text {
  claim result == spelled(plan.decisions[@vector.decision].expression.conditions, self)

  var text = ""
  for position, name in plan.decisions[@vector.decision].expression.conditions {
    text.add("{name}={letter(@vector.values[position])} ")
  }

  "{text}-> {letter(@outcome)}"
}

// Each name is printed with the value at its own position.
pub spec fn spelled(names: [Text], evaluation: Evaluation) -> [u8] {
  values = range_list(0, names.size).flat_map(at => {
    names[at].bytes + if evaluation.vector.values.get(at) == true { "=T " } else { "=F " }
  })

  values + if evaluation.outcome { "-> T" } else { "-> F" }
}

fn letter(value: Bool) -> Str {
  if value { "T" } else { "F" }
}
