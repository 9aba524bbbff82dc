// Runs a campaign with a task for each rig. The tasks share the campaign through one port, whose
// methods don't wait, so a job's result and the jobs that follow from it are a single step.
import io
import semaphore { Semaphore }
import tasks
import ./campaign { Campaign, keeps_all, steps_left }
import ./driver { Driver, TestResult }
import ./partners { Prospects }
import ./plan { Plan, RigId, TestId }
import ./result_file { Label }
import ./results { Folder }
import ./scheduler

type Job = configure(TestId) | run(TestId)
type JobResult = configured | traced(TestResult) | fault(Text)

pub data Outcome { campaign: Campaign, has_unsaved: Bool }

type Dispatcher {
  campaign: Campaign,
  prospects: Prospects,
  last_saved: Size,
  has_unsaved: Bool = false,
  is_halted: Bool = false,  // No more jobs start.
}
  claim @prospects.fits(@campaign.plan)
  claim if @has_unsaved { @is_halted }
  claim every method {
    if old @has_unsaved { @has_unsaved }
  }
  claim every method {
    @campaign.evidence.distrusted == old @campaign.evidence.distrusted
  }
  claim every method except [halt, note_unsaved] { @is_halted == old @is_halted }

// allow(slow-guard): `end_job` makes one pass over a trace that has just been parsed.
shared port Lab = Dispatcher {
  job_for,
  is_over,
  take_job,
  end_job,
  last_saved_number,
  note_saved,
  note_unsaved,
  halt,
  snapshot,
}

// Results are saved one at a time, so that they're numbered in the order in which they count.
shared port SaveTurn = Semaphore

const jobs_changed = tasks.Notify.new()

fn Dispatcher.job_for(self, rig: RigId) -> Job? {
  claim match result {
    some(:configure(test)) => @campaign.rigs[rig].activity == :configuring(test)
    some(:run(test)) => @campaign.rigs[rig].activity == :running(test)
    none => @campaign.rigs[rig].activity is :idle
  }

  match @campaign.rigs[rig].activity {
    :configuring(test) => :configure(test)
    :running(test) => :run(test)
    :idle => none
  }
}

fn Dispatcher.is_over(self) -> Bool { @campaign.is_idle() }

// Returns the job that the rig is to begin now.
fn Dispatcher.take_job(edit self, rig: RigId) -> Job? {
  claim if @is_halted {
    result is none
  } else {
    result == @job_for(rig) and identical(self, old self)
  }

  // Rule 11: a distrusted rig's task is never handed a job.
  claim if @campaign.evidence.distrusted.has(@campaign.plan.rigs[rig].name) { result is none }

  if @is_halted {
    @campaign.withdraw_job(rig)
    jobs_changed.wake_all()
  }

  @job_for(rig)
}

// Whether the rig has a job, and this is a way in which that job can end.
fn Dispatcher.is_awaited(self, rig: RigId, ending: JobResult) -> Bool {
  activity = @campaign.rigs.get(rig)?.activity else return false
  match ending {
    :configured => activity is :configuring(_)
    :traced(ended) => activity is :running(_) and ended.trace.fits(@campaign.plan)
    :fault(_) => activity is not :idle
  }
}

fn Dispatcher.end_job(edit self, rig: RigId, ending: JobResult) {
  require @is_awaited(rig, ending)

  // A panic here would end the program, and lose the report of the whole campaign.
  claim never panics

  // Rule 6: only so many jobs can end, and the rigs aren't left idle with work that they could do.
  claim steps_left(@campaign) < steps_left(old @campaign)
  claim @is_halted or not @campaign.is_stalled()

  // Rules 2 and 3: a trace from the plan's build is recorded for the rig's test, and nothing else
  // is.
  claim if ending is :traced(ended) and ended.trace.build == @campaign.plan.build {
    old @campaign.rigs[rig].activity is :running(test)
      and @campaign.evidence.runs
        == old @campaign.evidence.runs + [ended.trace.as_run(@campaign.plan.rigs[rig].name, test)]
  } else {
    @campaign.evidence.runs == old @campaign.evidence.runs
  }

  // Rule 8: a failure is on record, on whatever build it was, and no earlier warning is lost.
  claim if ending is :traced(ended) and not ended.trace.passed {
    old @campaign.rigs[rig].activity is :running(test)
      and @campaign.tells_of_failure(@campaign.plan.rigs[rig].name, @campaign.plan.tests[test].name)
  }

  claim keeps_all(@campaign.warnings, old @campaign.warnings)

  // Rule 5: a rig that may have been left in any state has to be configured again.
  claim if ending is :fault(_) | :traced(TestResult { cut_short: some(_), .. }) {
    @campaign.rigs[rig].setup is none
  }

  match ending {
    :configured => @campaign.finish_configuring(rig)
    :traced(ended) => {
      @campaign.finish_run(rig, ended.trace)
      if ended.cut_short is not none { @campaign.forget_setup(rig) }
    }
    :fault(message) => @campaign.fail_job(rig, message)
  }

  if not @is_halted { scheduler.assign_jobs(edit @campaign, @prospects) }
  jobs_changed.wake_all()
}

fn Dispatcher.last_saved_number(self) -> Size { @last_saved }

fn Dispatcher.note_saved(edit self, number: Size) { @last_saved = number }

fn Dispatcher.note_unsaved(edit self) { (@has_unsaved, @is_halted) = (true, true) }

fn Dispatcher.halt(edit self) { @is_halted = true }

fn Dispatcher.snapshot(self) -> Outcome {
  Outcome { campaign: @campaign, has_unsaved: @has_unsaved }
}

// Returns the campaign once no rig has anything left to do, or as it stands if this is canceled.
pub fn run_campaign(take campaign: Campaign, driver: Driver, folder: Folder?) -> Outcome {
  plan = copy campaign.plan
  prospects = Prospects.new(plan)
  scheduler.assign_jobs(edit campaign, prospects)
  last_saved = folder?.found else 0
  with Lab = Dispatcher { campaign, prospects, last_saved }, SaveTurn = Semaphore.new(1) {
    tasks.each_index(plan.rigs.size, rig => serve_rig(plan, driver, folder, rig))
    Lab.snapshot()
  }
}

fn serve_rig(plan: Plan, driver: Driver, folder: Folder?, rig: RigId) {
  // Rule 5: the rig does just the job that it was last given, and reports how that one ended.
  claim before do_job(_, _, used, job) {
    used == rig and last next_job(asked) returned given and asked == rig and given == job
  }

  claim before Lab.end_job(used, ending) {
    used == rig and if last do_job returned ended { ending == ended } else { ending is :fault(_) }
  }

  while next_job(rig) is some(job) {
    ending = do_job(plan, driver, rig, job) catch fault {
      if tasks.is_canceled() { return }  // The rig isn't to blame.
      io.print_error("{plan.rigs[rig].name}: {fault.message}")
      JobResult.fault(fault.message)
    }

    conclude(plan, folder, rig, job, ending)
  }
}

// Ends the job in the campaign, once any result that's to be kept has been saved.
fn conclude(plan: Plan, folder: Folder?, rig: RigId, job: Job, ending: JobResult) {
  claim before Lab.end_job(used, recorded) { used == rig and recorded == ending }

  // Rule 9: a verdict, or a failure on any build, counts only after it's on disk or the campaign
  // has been halted.
  claim before Lab.end_job(_, _) {
    if folder is not none
        and job is :run(test)
        and ending is :traced(ended)
        and (ended.trace.build == plan.build or not ended.trace.passed) {
      Lab.note_unsaved called
        or any Folder.save(_, _, label, output) returned _ {
          label.test == plan.tests[test].name
            and label.rig == plan.rigs[rig].name
            and label.passed == ended.trace.passed
            and label.build == ended.trace.build
            and output == ended.output
        }
    }
  }

  if folder is some(saving_to)
      and job is :run(test)
      and ending is :traced(ended)
      and (ended.trace.build == plan.build or not ended.trace.passed) {
    in_turn(() => {
      save(saving_to, label_of(plan, rig, test, ended), ended.output)
      Lab.end_job(rig, ending)
    })
  } else {
    Lab.end_job(rig, ending)
  }
}

// This goes ahead even after Ctrl-C, since a driver that's being stopped may print a failure.
fn in_turn(step: fn()) {
  tasks.uncanceled(forever, () => semaphore.with_permit(SaveTurn, () => step())) catch _ {
    panic("nothing cancels this wait")
  }
}

fn label_of(plan: Plan, rig: RigId, test: TestId, ended: TestResult) -> Label {
  Label {
    test: plan.tests[test].name,
    rig: plan.rigs[rig].name,
    passed: ended.trace.passed,
    build: ended.trace.build,
    plan_build: plan.build,
    cut_short: ended.cut_short,
  }
}

fn save(folder: Folder, label: Label, output: [u8]) {
  number = folder.save(Lab.last_saved_number(), label, output) catch e {
    Lab.note_unsaved()
    subject = "the result of {label.test} on {label.rig}"
    return io.print_error("mcdc: {subject} can't be saved, so no more jobs will start: {e}")
  }

  Lab.note_saved(number)
}

// An idle rig waits for as long as any other is busy, since that one's result may give it work.
fn next_job(rig: RigId) -> Job? {
  _ = jobs_changed.wait_until(forever, () => Lab.job_for(rig) is not none or Lab.is_over())
  if tasks.is_canceled() { Lab.halt() }
  Lab.take_job(rig)
}

fn do_job(plan: Plan, driver: Driver, rig: RigId, job: Job) -> JobResult {
  claim before Driver.configure(_, name, setup) {
    job is :configure(test) and name == plan.rigs[rig].name and setup == plan.tests[test].setup
  }

  claim before Driver.run(_, _, used, test) { used == rig and job == :run(test) }
  claim Driver.run.calls.size + Driver.configure.calls.size == 1
  claim every Driver.run(_, _, _, _) returned ended { succeeds and result == :traced(ended) }
  claim if succeeds and job is :configure(_) {
    result is :configured and Driver.configure returned _
  }

  rig_name = plan.rigs[rig].name
  match job {
    :configure(test) => {
      io.print_error("{rig_name}: configuring {plan.tests[test].setup}")
      driver.configure(rig_name, plan.tests[test].setup)
      :configured
    }
    :run(test) => {
      io.print_error("{rig_name}: running {plan.tests[test].name}")
      :traced(driver.run(plan, rig, test))
    }
  }
}
