// Gives wanted tests to idle rigs, and reconfigures a rig only when its own setup has none left.
import ./campaign { Campaign, steps_left }
import ./partners { Prospects, Wanted }
import ./plan { Condition, Name, RigId, TestId }

pub data Move { rig: RigId, test: TestId }

// The wanted tests of one setup. Where several would show the same conditions, only one is counted.
data Backlog { conditions: Set<Condition> = Set(), run_time: Duration = 0s }

// Starts a job on each idle rig that has something worth doing.
pub fn assign_jobs(edit campaign: Campaign, prospects: Prospects) {
  proved require prospects.fits(campaign.plan)
  claim never panics

  // Rule 6: the rigs aren't all left idle while one of them could run a waiting test.
  claim not campaign.is_stalled()
  claim every rig: RigId, test: TestId {
    if campaign.can_start(rig, test) {
      any state in campaign.rigs { state.activity is not :idle }
    }
  }

  claim steps_left(campaign) <= steps_left(old campaign)
  claim terminates
  claim identical(campaign.plan, old campaign.plan)
  claim identical(campaign.evidence, old campaign.evidence)
  claim every rig, state in old campaign.rigs {
    if state.setup is none { campaign.rigs[rig].setup is none }
  }

  // Each job changes what the other rigs should do, so they're chosen one at a time.
  while next_move(campaign, prospects) is some(move) {
    decreases steps_left(campaign)

    campaign.start(move.rig, move.test)
  }
}

// The preferences are meant to leave no campaign stalled, and the tests expect that. The last
// resort keeps rule 6 from depending on them, so a slip there can only cost rig time.
fn next_move(campaign: Campaign, prospects: Prospects) -> Move? {
  proved require prospects.fits(campaign.plan)
  claim if result is some(move) { campaign.can_start(move.rig, move.test) }
  claim if result is none { not campaign.is_stalled() }

  preferred_move(campaign, prospects) else last_resort(campaign)
}

fn last_resort(campaign: Campaign) -> Move? {
  claim if result is some(move) { campaign.can_start(move.rig, move.test) }
  claim (result is not none) == campaign.is_stalled()

  if not campaign.is_idle() { return none }
  for test, status in campaign.statuses {
    invariant every earlier in 0..test {
      not (campaign.statuses[earlier] is :waiting and campaign.has_rig_for(earlier))
    }

    if status is not :waiting { continue }
    for rig in 0..campaign.rigs.size {
      invariant every other in 0..rig { not campaign.can_run(other, test) }

      if campaign.can_run(rig, test) { return Move { rig, test } }
    }
  }

  none
}

pub fn preferred_move(campaign: Campaign, prospects: Prospects) -> Move? {
  proved require prospects.fits(campaign.plan)
  claim if result is some(move) { campaign.can_start(move.rig, move.test) }

  idle_rigs = campaign.idle_rigs()
  if idle_rigs.is_empty() { return none }
  wanted = prospects.wanted(campaign)
  unclaimed = wanted.filter(each => not campaign.is_claimed(each.test))

  // A rig that's ready takes over a claimed test, if there's no other, since it can start sooner.
  ready_move(campaign, idle_rigs, unclaimed)
    else ready_move(campaign, idle_rigs, wanted)
    else reconfiguring_move(campaign, idle_rigs, unclaimed)
}

spec fn are_available(campaign: Campaign, rigs: [RigId], wanted: [Wanted]) -> Bool {
  (every rig in rigs {
    rig < campaign.rigs.size and campaign.rigs[rig].activity is :idle
  }) and every each in wanted { campaign.statuses.get(each.test) == :waiting }
}

fn ready_move(campaign: Campaign, idle_rigs: [RigId], wanted: [Wanted]) -> Move? {
  proved require are_available(campaign, idle_rigs, wanted)
  claim if result is some(move) { campaign.can_start(move.rig, move.test) }

  for each in wanted {
    test = each.test
    for rig in idle_rigs {
      if campaign.is_in_setup(rig, test) and campaign.can_run(rig, test) {
        return Move { rig, test }
      }
    }
  }

  none
}

// Prefers a setup that no rig is serving, and then the one that would help the most conditions.
fn reconfiguring_move(campaign: Campaign, idle_rigs: [RigId], wanted: [Wanted]) -> Move? {
  proved require are_available(campaign, idle_rigs, wanted)
  claim if result is some(move) { campaign.can_start(move.rig, move.test) }

  plan = campaign.plan
  backlogs = backlogs_by_setup(campaign, wanted)

  // Of two rigs that are equally quick, the more versatile one is kept for other setups.
  rigs = idle_rigs.sorted_by(rig => (plan.rigs[rig].reconfigure_time, plan.rigs[rig].setups.size))
  prove every rig in rigs { idle_rigs.has(rig) }
  var moves = List<(Move, (Size, Int))>()
  for each in wanted {
    invariant every move in moves { campaign.can_start(move.0.rig, move.0.test) }

    test = each.test
    rig = rigs.first_where(rig => campaign.can_run(rig, test)) else continue
    backlog = backlogs[plan.tests[test].setup]
    serving = rigs_serving(campaign, test)

    // Another rig is no help if those that have the setup would be done before it's ready.
    if serving > 0 and backlog.run_time <= plan.rigs[rig].reconfigure_time * serving { continue }
    moves.push((Move { rig, test }, (serving, -backlog.conditions.size)))
  }

  (try moves.min_by(((_, rank)) => rank)).0
}

fn backlogs_by_setup(campaign: Campaign, wanted: [Wanted]) -> Map<Name, Backlog> {
  proved require every each in wanted { each.test < campaign.plan.tests.size }
  claim every each in wanted { result.has(campaign.plan.tests[each.test].setup) }

  var backlogs = Map<Name, Backlog>()
  for each in wanted {
    test = campaign.plan.tests[each.test]
    edit backlog = backlogs.get_or_insert(test.setup, Backlog {})
    if each.helps.is_empty() or each.helps.any(condition => not backlog.conditions.has(condition)) {
      backlog.conditions.extend(each.helps)
      backlog.run_time += test.run_time
    }
  }

  backlogs
}

// Counts the rigs that could run the test with no further reconfiguration.
fn rigs_serving(campaign: Campaign, test: TestId) -> Size {
  proved require test < campaign.plan.tests.size

  var count = 0
  for rig in 0..campaign.rigs.size {
    if campaign.is_committed_to_setup(rig, test) and campaign.can_run(rig, test) { count += 1 }
  }

  count
}
