// Runs generated campaigns, with surprises and faults in any order, against a plain model of the
// rules. The model keeps three conditions in the bits of a number, and calls none of the program.
import json { Json }
import ./campaign { Campaign }
import ./partners { Prospects }
import ./plan
import ./report
import ./result_file { Label }
import ./scheduler
import ./trace

type Bits = u8 where it < 8
type Setup = air | sea | ice
type Logic = all_three | nested | parity | select | masked

// `decision` is taken modulo the number of decisions.
data Point { decision: u8, bits: Bits }
type FewPoints = List<Point> where it.size <= 3

table Length | seconds: Int {
  instant    | 1
  minute     | 60
  usual      | 600
  year       | 31_536_000
}

data Candidate { setup: Setup, length: Length, predicts: FewPoints }
data Bench { setups: Set<Setup>, reconfiguration: Length }
type Logics = List<Logic> where 1 <= it.size <= 3
type Benches = List<Bench> where 1 <= it.size <= 4
type Candidates = List<Candidate> where it.size <= 12
type RigNumber = u8 where it < 4

// How the job of one of the busy rigs ends. A configuration just succeeds, unless it's a fault.
data Step { busy_rig: u8, ending: Ending }

type Ending =
  | as_predicted
  | observes(FewPoints)
  | contradicts
  | test_fails
  | fails_and_is_cut_short
  | wrong_build
  | fault

table expression_of(logic: Logic) -> Str {
  :all_three => "a and b and c"
  :nested    => "a and (b or not c)"
  :parity    => "a xor b xor c"
  :select    => "a and b or not a and c"
  :masked    => "a or a and b or c"
}

fn outcome_of(logic: Logic, bits: u8) -> Bool {
  (a, b, c) = ((bits & 1) != 0, (bits & 2) != 0, (bits & 4) != 0)
  match logic {
    :all_three => bits == 7
    :nested => a and (b or not c)
    :parity => bits is 1 | 2 | 4 | 7
    :select => if a { b } else { c }
    :masked => a or c
  }
}

const masks: List<u8> = [1, 2, 4]

// These are in another order than the expressions have them.
data Values { c: Bool, a: Bool, b: Bool }
data Observation { decision: Text, values: Values, outcome: Bool }
data Prediction { decision: Text, values: Values }
data DecisionText { name: Text, expression: Text }
data RigText { name: Text, setups: List<Text>, reconfigure_seconds: Int }
data TestText { name: Text, setup: Text, seconds: Int, predicts: List<Prediction> }
data TraceText { test: Text, build: Text, passed: Bool, evaluations: List<Observation> }

data PlanText {
  build: Text,
  decisions: List<DecisionText>,
  rigs: List<RigText>,
  tests: List<TestText>,
}

PlanText is Json
TraceText is Json

fn values_of(bits: u8) -> Values {
  Values { a: (bits & 1) != 0, b: (bits & 2) != 0, c: (bits & 4) != 0 }
}

// A verdict as it would be saved, with the observations that it may give as evidence.
data Saved { test: Size, rig: Size, label: Label, output: Text, seen: List<(Point, Bool)> }

type Model {
  logics: Logics,
  benches: Benches,
  candidates: Candidates,
  setups: Map<Size, Setup> = Map(),   // What each rig has really loaded.
  counted: List<(Size, Point)> = [],  // Each test that counts, and a point that it observed.
  judged: Set<Size> = Set(),
  lost_setups: Set<(Size, Setup)> = Set(),  // Each rig, and what it has failed to do.
  lost_tests: Set<(Size, Size)> = Set(),
  saved: List<Saved> = [],
  distrusted: List<Size> = [],
}

fn Model.decision_of(self, point: Point) -> Size { Int(point.decision) % @logics.size }

fn Model.outcome(self, point: Point) -> Bool {
  outcome_of(@logics[@decision_of(point)], point.bits)
}

fn Model.matters(self, point: Point, mask: u8) -> Bool {
  @outcome(point) != outcome_of(@logics[@decision_of(point)], point.bits ^ mask)
}

fn Model.is_shown(self, decision: Size, mask: u8) -> Bool {
  seen = @counted.filter(each => @decision_of(each.1) == decision)
  seen.any(a => seen.any(b => a.0 != b.0 and (a.1.bits ^ b.1.bits) == mask and @matters(a.1, mask)))
}

fn Model.is_redundant(self, test: Size) -> Bool {
  @candidates[test].predicts.all(
    point => masks.all(mask => @is_shown(@decision_of(point), mask) or not @matters(point, mask))
  )
}

fn Model.can_run(self, rig: Size, test: Size) -> Bool {
  setup = @candidates[test].setup
  @benches[rig].setups.has(setup)
    and not @lost_setups.has((rig, setup))
    and not @lost_tests.has((rig, test))
    and not @distrusted.has(rig)
}

fn Model.plan_text(self) -> Text {
  decisions = List.filled_by(@logics.size, id => {
    DecisionText { name: "d{id}", expression: expression_of(@logics[id]) }
  })

  rigs = List.filled_by(@benches.size, id => RigText {
    name: "r{id}",
    setups: @benches[id].setups.map(setup => Text(setup.name)),
    reconfigure_seconds: @benches[id].reconfiguration.seconds,
  })

  tests = List.filled_by(@candidates.size, id => TestText {
    name: "T{id}",
    setup: @candidates[id].setup.name,
    seconds: @candidates[id].length.seconds,
    predicts: @candidates[id].predicts.map(point => {
      Prediction { decision: "d{@decision_of(point)}", values: values_of(point.bits) }
    }),
  })

  json.encode(PlanText { build: "B7", decisions, rigs, tests })
}

fn Model.check(self, campaign: Campaign) {
  for decision in 0..@logics.size {
    for position, mask in masks {
      condition = plan.Condition { decision, position }
      expect campaign.evidence.is_shown(condition) == @is_shown(decision, mask)
    }
  }

  for test, status in campaign.statuses {
    expect (status is :finished) == @judged.has(test)
    if status is :waiting | :dropped { expect (status is :dropped) == @is_redundant(test) }
    expect campaign.rigs.count(rig => rig.activity == :running(test)) <= 1
  }
}

// Each rig that could take the test, with the seconds that it would add for the setup and the run.
fn Model.ways_to_run(self, campaign: Campaign, test: Size) -> List<(Size, Int, Int)> {
  if @judged.has(test) or campaign.statuses[test] is :dropped { return [] }
  setup = @candidates[test].setup
  var ways = List<(Size, Int, Int)>()
  for rig, state in campaign.rigs {
    if state.activity is :configuring(job) | :running(job) and job == test { return [(rig, 0, 0)] }
    if not @can_run(rig, test) { continue }
    coming = if state.activity is :configuring(job) { @candidates[job].setup } else { none }
    is_ready = (coming else @setups.get(rig)) == setup
    change = if is_ready { 0 } else { @benches[rig].reconfiguration.seconds }
    ways.push((rig, change, @candidates[test].length.seconds))
  }

  ways
}

// Every way to complete a pair for this condition, as its seconds and the tests that it needs.
fn Model.pairs_for(self, campaign: Campaign, decision: Size, mask: u8) -> List<(Int, List<Size>)> {
  var pairs = List<(Int, List<Size>)>()
  for test, candidate in @candidates {
    for point in candidate.predicts {
      if @decision_of(point) != decision or not @matters(point, mask) { continue }
      other_half = Point { ..point, bits: point.bits ^ mask }
      for (rig, change, run) in @ways_to_run(campaign, test) {
        if @counted.any(each => @are_alike(each.1, other_half)) {
          pairs.push((change + run, [test]))
        }

        for partner, other in @candidates {
          if partner == test or not other.predicts.any(each => @are_alike(each, other_half)) {
            continue
          }

          for (other_rig, other_change, other_run) in @ways_to_run(campaign, partner) {
            is_shared = other_rig == rig and other.setup == candidate.setup
            changes = if is_shared { change } else { change + other_change }
            pairs.push((changes + run + other_run, [test, partner]))
          }
        }
      }
    }
  }

  pairs
}

fn Model.are_alike(self, a: Point, b: Point) -> Bool {
  @decision_of(a) == @decision_of(b) and a.bits == b.bits
}

// The tests that are wanted for a condition are just the waiting ones in its cheapest pairs.
fn Model.check_partners(self, campaign: Campaign, prospects: Prospects) {
  wanted = prospects.wanted(campaign)
  for decision in 0..@logics.size {
    for position, mask in masks {
      pairs = if @is_shown(decision, mask) { [] } else { @pairs_for(campaign, decision, mask) }
      least = pairs.map(pair => pair.0).min()
      cheapest = pairs.filter(pair => pair.0 == least).flat_map(pair => pair.1)
      chosen = wanted.filter(each => each.helps.has(plan.Condition { decision, position }))
      expect Set.of(chosen.map(each => each.test))
        == Set.of(cheapest.filter(test => campaign.statuses[test] is :waiting))
    }
  }
}

fn Model.check_end(self, campaign: Campaign) {
  for test, status in campaign.statuses {
    if status is :waiting {
      expect every rig in 0..@benches.size { not @can_run(rig, test) }
    }
  }

  shown = List.filled_by(@logics.size, id => masks.count(mask => @is_shown(id, mask))).sum()
  expect report.render(campaign).starts_with("Build B7: {shown} of {3 * @logics.size} conditions")
  expect report.is_complete(campaign) == (shown == 3 * @logics.size)
  expect not campaign.is_stalled()

  for each in @saved {
    (test, rig) = (each.label.test, each.label.rig)
    line = if each.test < @candidates.size {
      "{test}: FAILED on {rig}"
    } else {
      "{test} on {rig}: it failed, and is no longer in the plan"
    }

    expect report.render(campaign).contains(line) == not each.label.passed
    expect report.render(campaign).contains("{test}: set aside, as {rig} is distrusted")
      == (each.label.passed and each.test < @candidates.size and @distrusted.has(each.rig))
  }

  // A distrusted rig is cited for nothing but a failure.
  for line in report.render(campaign).lines() {
    if @distrusted.any(rig => line.contains(" on r{rig}")) {
      expect line.contains(": FAILED on ") or line.contains(": it failed")
    }
  }
}

// Ends a rig's job in both the model and the campaign.
fn Model.end_job(edit self, edit campaign: Campaign, rig: Size, ending: Ending) {
  activity = campaign.rigs[rig].activity
  :configuring(test) | :running(test) = activity else panic("the rig is busy")
  setup = @candidates[test].setup
  expect @can_run(rig, test)
  if ending is :fault {
    if activity is :running(_) {
      @lost_tests.add((rig, test))
    } else {
      @lost_setups.add((rig, setup))
    }

    @setups.swap_remove(rig)
    campaign.fail_job(rig, "it broke")
  } else if activity is :running(_) {
    campaign.finish_run(rig, trace.parse(@run(rig, test, ending), campaign.plan, test))
  } else {
    @setups[rig] = setup
    campaign.finish_configuring(rig)
  }
}

fn Model.run(edit self, rig: Size, test: Size, ending: Ending) -> Text {
  setup = @candidates[test].setup
  expect @setups.get(rig) == setup and not @judged.has(test)
  observed = if ending is :observes(other) { other } else { @candidates[test].predicts }
  if ending is :wrong_build { @lost_setups.add((rig, setup)) } else { @judged.add(test) }
  if ending is :as_predicted | :observes(_) {
    for point in observed { @counted.push((test, point)) }
  }

  passed = ending is not :test_fails | :fails_and_is_cut_short
  seen = observed.map(point => {
    (
      Point { ..point, decision: u8(@decision_of(point)) },
      @outcome(point) != (ending is :contradicts),
    )
  })

  text = json.encode(TraceText {
    test: "T{test}",
    build: if ending is :wrong_build { "B6" } else { "B7" },
    passed,
    evaluations: seen.map(((point, outcome)) => Observation {
      decision: "d{point.decision}",
      values: values_of(point.bits),
      outcome,
    }),
  })

  output: Text = if ending is :fails_and_is_cut_short { text[..text.size - 5] } else { text }
  if ending is not :wrong_build {
    label = Label { test: "T{test}", rig: "r{rig}", passed, build: "B7", plan_build: "B7" }
    @saved.push(Saved { test, rig, label, output, seen })
  }

  output
}

// Takes the saved verdicts into both the model and the campaign.
fn Model.carry_on(edit self, edit campaign: Campaign) {
  for each in copy @saved {
    campaign.take_in(each.label, each.output)
    if each.test >= @candidates.size { continue }
    @judged.add(each.test)
    if @distrusted.has(each.rig) { continue }
    for (point, outcome) in each.seen {
      if each.label.passed and point.decision < @logics.size and @outcome(point) == outcome {
        @counted.push((each.test, point))
      }
    }
  }
}

fn Model.play(edit self, steps: [Step]) {
  parsed = plan.parse(@plan_text())
  prospects = Prospects.new(parsed)
  var campaign = Campaign.new(parsed, @distrusted.map(rig => "r{rig}")), jobs = 0
  @carry_on(edit campaign)
  loop {
    // The scheduler's last resort is never needed.
    expect not campaign.is_stalled() or scheduler.preferred_move(campaign, prospects) is not none
    @check_partners(campaign, prospects)
    scheduler.assign_jobs(edit campaign, prospects)
    @check(campaign)
    busy = List
      .filled_by(@benches.size, rig => rig)
      .filter(rig => campaign.rigs[rig].activity is not :idle)
    if busy.is_empty() { return @check_end(campaign) }

    step = steps.get(jobs) else Step { busy_rig: 0, ending: :as_predicted }
    @end_job(edit campaign, busy[Int(step.busy_rig) % busy.size], step.ending)
    jobs += 1

    // At most a configuration and a run on each rig.
    expect jobs <= 2 * @benches.size * @candidates.size
  }
}

test "a campaign agrees with a plain model, and ends with no test left that could run" (
  logic: Logic,
  candidates: Candidates,
  steps: List<Step>,
) {
  setups: List<List<Setup>> = [[:air, :sea, :ice], [:air], [:sea, :ice]]
  benches = setups.map(each => Bench { setups: Set.of(each), reconfiguration: :usual })
  var model = Model { logics: [logic], benches, candidates }
  model.play(steps)
}

test "so does one with any rigs, and with several decisions" (
  logics: Logics,
  benches: Benches,
  candidates: Candidates,
  steps: List<Step>,
) {
  var model = model_of(logics, benches, candidates)
  model.play(steps)
}

data Invocation { logics: Logics, benches: Benches, candidates: Candidates, steps: List<Step> }
type Invocations = List<Invocation> where 2 <= it.size <= 3

test "so does one that's carried on, however its plan has changed" (invocations: Invocations) {
  var saved = List<Saved>()
  for each in invocations {
    var model = Model { ..model_of(each.logics, each.benches, each.candidates), saved }
    model.play(each.steps)
    saved = model.saved
  }
}

data Round { distrusted: List<RigNumber>, steps: List<Step> }
type Rounds = List<Round> where 1 <= it.size <= 3

// The plan stays the same, so that the tests which were dropped at first are needed again.
test "so does one that's carried on with any of its rigs distrusted" (
  first: Invocation,
  rounds: Rounds,
) {
  fresh = model_of(first.logics, first.benches, first.candidates)
  var model = copy fresh
  model.play(first.steps)
  for round in rounds {
    model = Model {
      ..fresh,
      saved: model.saved,
      distrusted: round.distrusted.map(rig => Size(rig)),
    }

    model.play(round.steps)
  }
}

fn model_of(logics: Logics, benches: Benches, candidates: Candidates) -> Model {
  var model = Model { logics, benches, candidates }

  // A plan is refused if no rig has some test's setup.
  for id, candidate in candidates {
    if not model.benches.any(bench => bench.setups.has(candidate.setup)) {
      model.benches[id % benches.size].setups.add(candidate.setup)
    }
  }

  model
}
