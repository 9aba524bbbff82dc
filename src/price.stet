// The rig time that one test would add to what's already under way, by the plan's estimates.
import ./campaign { Campaign }
import ./plan { RigId, TestId }

pub data Price { reconfiguration: Duration, run: Duration }

const free = Price { reconfiguration: 0s, run: 0s }

pub fn Price.total(self) -> Duration { @reconfiguration + @run }

// Returns none unless the test is waiting, and this rig could run it.
pub fn on_rig(campaign: Campaign, rig: RigId, test: TestId) -> Price? {
  if campaign.statuses[test] is not :waiting or not campaign.can_run(rig, test) { return none }
  is_ready = campaign.is_committed_to_setup(rig, test)
  Price {
    reconfiguration: if is_ready { 0s } else { campaign.plan.rigs[rig].reconfigure_time },
    run: campaign.plan.tests[test].run_time,
  }
}

// Returns the price on the rig where it's lowest, or none if the test won't run.
pub fn lowest(campaign: Campaign, test: TestId) -> Price? {
  match campaign.statuses[test] {
    :finished | :dropped => return none
    :running(_) => return free
    :waiting => if campaign.is_claimed(test) { return free }
  }

  var best: Price? = none
  for rig in 0..campaign.rigs.size {
    price = on_rig(campaign, rig, test) else continue
    if price.reconfiguration == 0s { return price }  // No other rig can do better.
    if best is some(other) and other.reconfiguration <= price.reconfiguration { continue }
    best = price
  }

  best
}
