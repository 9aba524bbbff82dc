// Runs a campaign with a task for each rig. The tasks share the campaign through one port, whose
// methods don't wait, so a job's result and the jobs that follow from it are a single step.
import io
import tasks
import ./campaign { Campaign, keeps_all, steps_left }
import ./driver { Driver, TestResult }
import ./partners { Prospects }
import ./plan { Plan, RigId, TestId }
import ./scheduler

type Job = configure(TestId) | run(TestId)
type JobResult = configured | traced(TestResult) | fault(Text)

type Dispatcher { campaign: Campaign, prospects: Prospects }
  claim @prospects.fits(@campaign.plan)

// allow(slow-guard): `end_job` makes one pass over a trace that has just been parsed.
shared port Lab = Dispatcher { job_for, is_over, end_job, snapshot }

const jobs_changed = tasks.Notify.new()

fn Dispatcher.job_for(self, rig: RigId) -> Job? {
  claim match result {
    some(:configure(test)) => @campaign.rigs[rig].activity == :configuring(test)
    some(:run(test)) => @campaign.rigs[rig].activity == :running(test)
    none => @campaign.rigs[rig].activity is :idle
  }

  match @campaign.rigs[rig].activity {
    :configuring(test) => :configure(test)
    :running(test) => :run(test)
    :idle => none
  }
}

fn Dispatcher.is_over(self) -> Bool { @campaign.is_idle() }

// Whether the rig has a job, and this is a way in which that job can end.
fn Dispatcher.is_awaited(self, rig: RigId, ending: JobResult) -> Bool {
  activity = @campaign.rigs.get(rig)?.activity else return false
  match ending {
    :configured => activity is :configuring(_)
    :traced(ended) => activity is :running(_) and ended.trace.fits(@campaign.plan)
    :fault(_) => activity is not :idle
  }
}

fn Dispatcher.end_job(edit self, rig: RigId, ending: JobResult) {
  require @is_awaited(rig, ending)

  // A panic here would end the program, and lose the report of the whole campaign.
  claim never panics except [campaign.count_overflowed]

  // Rule 6: only so many jobs can end, and the rigs aren't left idle with work that they could do.
  claim steps_left(@campaign) < steps_left(old @campaign)
  claim not @campaign.is_stalled()

  // Rules 2 and 3: a trace from the plan's build is recorded for the rig's test, and nothing else
  // is.
  claim if ending is :traced(ended) and ended.trace.build == @campaign.plan.build {
    old @campaign.rigs[rig].activity is :running(test)
      and @campaign.evidence.runs
        == old @campaign.evidence.runs + [ended.trace.as_run(@campaign.plan.rigs[rig].name, test)]
  } else {
    @campaign.evidence.runs == old @campaign.evidence.runs
  }

  // Rule 8: a failure is on record, on whatever build it was, and no earlier warning is lost.
  claim if ending is :traced(ended) and not ended.trace.passed {
    old @campaign.rigs[rig].activity is :running(test)
      and @campaign.tells_of_failure(@campaign.plan.rigs[rig].name, @campaign.plan.tests[test].name)
  }

  claim keeps_all(@campaign.warnings, old @campaign.warnings)

  // Rule 5: a rig that may have been left in any state has to be configured again.
  claim if ending is :fault(_) | :traced(TestResult { cut_short: some(_), .. }) {
    @campaign.rigs[rig].setup is none
  }

  match ending {
    :configured => @campaign.finish_configuring(rig)
    :traced(ended) => {
      @campaign.finish_run(rig, ended.trace)
      if ended.cut_short is not none { @campaign.forget_setup(rig) }
    }
    :fault(message) => @campaign.fail_job(rig, message)
  }

  scheduler.assign_jobs(edit @campaign, @prospects)
  jobs_changed.wake_all()
}

fn Dispatcher.snapshot(self) -> Campaign { @campaign }

// Returns the campaign once no rig has anything left to do, or as it stands if this is canceled.
pub fn run_campaign(plan: Plan, driver: Driver) -> Campaign {
  prospects = Prospects.new(plan)
  var campaign = Campaign.new(plan)
  scheduler.assign_jobs(edit campaign, prospects)
  with Lab = Dispatcher { campaign, prospects } {
    tasks.each_index(plan.rigs.size, rig => serve_rig(plan, driver, rig))
    Lab.snapshot()
  }
}

fn serve_rig(plan: Plan, driver: Driver, rig: RigId) {
  // Rule 5: the rig does just the job that it was last given, and reports how that one ended.
  claim before do_job(_, _, used, job) {
    used == rig and last next_job(asked) returned given and asked == rig and given == job
  }

  claim before Lab.end_job(used, ending) {
    used == rig and if last do_job returned ended { ending == ended } else { ending is :fault(_) }
  }

  while next_job(rig) is some(job) {
    ending = do_job(plan, driver, rig, job) catch fault {
      if tasks.is_canceled() { return }  // The rig isn't to blame.
      io.print_error("{plan.rigs[rig].name}: {fault.message}")
      JobResult.fault(fault.message)
    }

    Lab.end_job(rig, ending)
  }
}

// An idle rig waits for as long as any other is busy, since that one's result may give it work.
fn next_job(rig: RigId) -> Job? {
  _ = jobs_changed.wait_until(forever, () => Lab.job_for(rig) is not none or Lab.is_over())
  if tasks.is_canceled() { none } else { Lab.job_for(rig) }
}

fn do_job(plan: Plan, driver: Driver, rig: RigId, job: Job) -> JobResult {
  claim before Driver.configure(_, name, setup) {
    job is :configure(test) and name == plan.rigs[rig].name and setup == plan.tests[test].setup
  }

  claim before Driver.run(_, _, used, test) { used == rig and job == :run(test) }
  claim Driver.run.calls.size + Driver.configure.calls.size == 1
  claim every Driver.run(_, _, _, _) returned ended { succeeds and result == :traced(ended) }
  claim if succeeds and job is :configure(_) {
    result is :configured and Driver.configure returned _
  }

  rig_name = plan.rigs[rig].name
  match job {
    :configure(test) => {
      io.print_error("{rig_name}: configuring {plan.tests[test].setup}")
      driver.configure(rig_name, plan.tests[test].setup)
      :configured
    }
    :run(test) => {
      io.print_error("{rig_name}: running {plan.tests[test].name}")
      :traced(driver.run(plan, rig, test))
    }
  }
}
