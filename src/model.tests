// Runs generated campaigns, with surprises and faults in any order, against a plain model of the
// rules. The model keeps three conditions in the bits of a number, and calls none of the program.
import ./campaign { Campaign }
import ./partners { Prospects }
import ./samples { small_plan, trace_text }
import ./scheduler
import ./trace

type Bits = u8 where it < 8
type FewBits = List<Bits> where it.size <= 3
type Setup = air | sea | ice
type Logic = all_three | nested | parity | select | masked

data Candidate { setup: Setup, predicts: FewBits }
type Candidates = List<Candidate> where it.size <= 12

// How the job of one of the busy rigs ends. A configuration just succeeds, unless it's a fault.
data Step { busy_rig: u8, ending: Ending }
type Ending = as_predicted | observes(FewBits) | contradicts | test_fails | wrong_build | fault

table expression_of(logic: Logic) -> Str {
  :all_three => "a and b and c"
  :nested    => "a and (b or not c)"
  :parity    => "a xor b xor c"
  :select    => "a and b or not a and c"
  :masked    => "a or a and b or c"
}

fn outcome_of(logic: Logic, bits: u8) -> Bool {
  (a, b, c) = ((bits & 1) != 0, (bits & 2) != 0, (bits & 4) != 0)
  match logic {
    :all_three => bits == 7
    :nested => a and (b or not c)
    :parity => bits is 1 | 2 | 4 | 7
    :select => if a { b } else { c }
    :masked => a or c
  }
}

fn letter(value: Bool) -> Str {
  if value { "T" } else { "F" }
}

fn letters(bits: u8) -> Text {
  "{letter((bits & 1) != 0)}{letter((bits & 2) != 0)}{letter((bits & 4) != 0)}"
}

const masks: List<u8> = [1, 2, 4]
const rigs: List<Text> = ["r0 air sea ice", "r1 air", "r2 sea ice"]

type Model {
  logic: Logic,
  candidates: Candidates,
  setups: Map<Size, Setup> = Map(),  // What each rig has really loaded.
  counted: List<(Size, u8)> = [],    // Each test that counts, and a vector that it observed.
  judged: Set<Size> = Set(),
  faults: Int = 0,
}

fn Model.matters(self, bits: u8, mask: u8) -> Bool {
  outcome_of(@logic, bits) != outcome_of(@logic, bits ^ mask)
}

fn Model.is_shown(self, mask: u8) -> Bool {
  @counted.any(a => @counted.any(b => a.0 != b.0 and (a.1 ^ b.1) == mask and @matters(a.1, mask)))
}

fn Model.is_redundant(self, test: Size) -> Bool {
  @candidates[test].predicts.all(
    bits => masks.all(mask => @is_shown(mask) or not @matters(bits, mask))
  )
}

fn Model.check(self, campaign: Campaign) {
  for position, mask in masks {
    expect campaign.evidence.is_shown(campaign.plan.conditions()[position]) == @is_shown(mask)
  }

  for test, status in campaign.statuses {
    expect (status is :finished) == @judged.has(test)
    if status is :waiting | :dropped { expect (status is :dropped) == @is_redundant(test) }
    expect campaign.rigs.count(rig => rig.activity == :running(test)) <= 1
  }
}

// Ends a rig's job in both the model and the campaign.
fn Model.end_job(edit self, edit campaign: Campaign, rig: Size, ending: Ending) {
  if ending is :fault {
    @faults += 1
    @setups.swap_remove(rig)
    return campaign.fail_job(rig, "it broke")
  }

  match campaign.rigs[rig].activity {
    :idle => panic("the rig is busy")
    :configuring(test) => {
      expect rigs[rig].contains(@candidates[test].setup.name)
      @setups[rig] = @candidates[test].setup
      campaign.finish_configuring(rig)
    }
    :running(test) =>
      campaign.finish_run(rig, trace.parse(@run(rig, test, ending), campaign.plan, test))
  }
}

fn Model.run(edit self, rig: Size, test: Size, ending: Ending) -> Text {
  expect @setups.get(rig) == @candidates[test].setup and not @judged.has(test)
  observed = if ending is :observes(other) { other } else { @candidates[test].predicts }
  if ending is :wrong_build { @faults += 1 } else { @judged.add(test) }
  if ending is :as_predicted | :observes(_) {
    for bits in observed { @counted.push((test, bits)) }
  }

  words = observed.map(bits => {
    "{letters(bits)}={letter(outcome_of(@logic, bits) != (ending is :contradicts))}"
  })

  build = if ending is :wrong_build { "B6" } else { "B7" }
  trace_text("T{test}", words.join(" "), ending is not :test_fails, build)
}

test "a campaign agrees with a plain model, and ends with no test left that could run" (
  logic: Logic,
  candidates: Candidates,
  steps: List<Step>,
) {
  tests = List.filled_by(candidates.size, id => {
    predicts = candidates[id].predicts.map(bits => letters(bits))
    "T{id} {candidates[id].setup.name} {predicts.join(" ")}"
  })

  plan = small_plan(expression_of(logic), rigs.map(rig => rig[..]), tests.map(test => test[..]))
  prospects = Prospects.new(plan)
  var campaign = Campaign.new(plan), model = Model { logic, candidates }, jobs = 0
  loop {
    expect not campaign.is_stalled() or scheduler.preferred_move(campaign, prospects) is not none
    scheduler.assign_jobs(edit campaign, prospects)
    model.check(campaign)
    busy = [0, 1, 2].filter(rig => campaign.rigs[rig].activity is not :idle)
    if busy.is_empty() { break }

    step = steps.get(jobs) else Step { busy_rig: 0, ending: :as_predicted }
    model.end_job(edit campaign, busy[Int(step.busy_rig) % busy.size], step.ending)
    jobs += 1

    // At most a configuration and a run on each rig.
    expect jobs <= 2 * rigs.size * candidates.size
  }

  // Two rigs have each setup, so it takes two faults to strand a test.
  expect model.faults >= 2 or not campaign.statuses.has(:waiting)
  expect not campaign.is_stalled()
}
