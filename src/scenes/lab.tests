// The plans, the fake rigs and the fake driver that scenes run the real main against.
import sockets
import tasks
import server/scenarios { read_file }
import /src/samples { plan_text, trace_text }

pub const command = "plan.json --driver /opt/rig"
pub const saving = "{command} --results saved"

// A plan with one decision. A rig is written as "NAME SETUP…". A test is its name, which begins
// with its setup, and what it's predicted to observe, as in ("air1", "TF=F").
pub data Lab { expression: Text, rigs: List<Text>, tests: List<(Text, Text)> }

pub fn Lab.plan_text(self) -> Text {
  tests = @tests.map(((name, observed)) => {
    predicted = observed.words().map(word => word.cut('=').0)
    "{name} {setup_of(name)} {predicted.join(" ")}"
  })

  plan_text(@expression, @rigs.map(rig => rig[..]), tests.map(test => test[..]))
}

const digits = ascii_set("0123456789")

fn setup_of(test: Str) -> Str { test.trim_chars(digits) }

pub fn two_tests(rigs: [Text]) -> Lab {
  Lab { expression: "a", rigs, tests: [("air1", "T=T"), ("air2", "F=F")] }
}

// air1 is half of both pairs, and each of them has two candidates for its other half.
pub fn five_tests(rigs: [Text]) -> Lab {
  tests: List<(Text, Text)> = [
    ("air1", "TT=T"),
    ("air2", "FT=F"),
    ("sea1", "TF=F"),
    ("sea2", "FT=F"),
    ("ice1", "TF=F"),
  ]
  Lab { expression: "a and b", rigs, tests }
}

// Returns how many conditions are shown if these of the five tests have passed.
pub fn shown_by(passed: [Text]) -> Int {
  [["air2", "sea2"], ["sea1", "ice1"]].count(
    partners => passed.has("air1") and partners.any(partner => passed.has(partner))
  )
}

pub fn saved_result(number: Int) -> Text? { read_file("saved/result-{number.zero_pad(6)}.mcdc") }

pub fn saved_files() -> List<Text> {
  List.filled_by(20, at => saved_result(at + 1)).filter_map(text => text)
}

// How a job passes its time, before its driver prints anything.
pub type Pace =
  | takes(Duration)
  | hangs
  | wordy    // It takes 3 s, and twice waits for mcdc, as it would to print a long trace.
  | careful  // It goes on until it's told to stop, and then takes 8 s more.

// What a driver prints for one run, and how it then ends.
pub data Manner { output: Output, ending: Ending }
pub type Manners = List<Manner> where it.size <= 8

// Each is made from the rig's reply, which is a pass unless the scene has set another.
pub type Output =
  | pass
  | cut_pass
  | old_pass
  | blank_pass
  | silence
  | failure
  | cut_failure
  | noisy_failure
  | blank_failure
  | cut_blank_failure
  | old_failure
  | cut_old_failure

pub type Ending = exits | errs | hangs

fn Output.text(self, pass: Str) -> Text {
  failure = pass.replace(`"passed":true`, `"passed":false`)
  match self {
    :pass => pass
    :cut_pass => pass[..pass.size - 9]
    :old_pass => pass.replace("B7", "B6")
    :blank_pass => pass.replace("B7", "")
    :silence => ""
    :failure => failure
    :cut_failure => failure[..failure.size - 9]
    :noisy_failure => "booting\n{failure}\ncore dumped"
    :blank_failure => failure.replace("B7", "")
    :cut_blank_failure => failure[..failure.size - 9].replace("B7", " ")
    :old_failure => failure.replace("B7", "B6")
    :cut_old_failure => failure[..failure.size - 9].replace("B7", "B6")
  }
}

pub data LoggedRun { rig: Text, test: Text, manner: Manner }

pub fn LoggedRun.has_passed(self) -> Bool { @manner == Manner { output: :pass, ending: :exits } }

pub fn LoggedRun.has_failed(self) -> Bool {
  @manner.output is :failure | :cut_failure | :noisy_failure | :blank_failure | :cut_blank_failure
}

pub fn LoggedRun.has_failed_elsewhere(self) -> Bool {
  @manner.output is :old_failure | :cut_old_failure
}

pub fn LoggedRun.is_in(self, files: [Text]) -> Bool {
  files.any(text => text.contains("\n\{\"test\":\"{@test}\",\"rig\":\"{@rig}\""))
}

pub shared port Rigs = FakeRigs {
  set_trace,
  set_build,
  set_reply,
  set_pace,
  set_manners,
  hang_after_printing,
  allow_kills,
  set_held_up,
  is_held_up,
  begin,
  end,
  log_run,
  reply,
  jobs,
  runs,
}

// A job is written as the driver's arguments, as in "run r0 air1".
pub data FakeRigs {
  traces: Map<Text, Text> = Map(),
  builds: Map<Text, Text> = Map(),
  replies: Map<Text, Text> = Map(),
  paces: Map<Text, Pace> = Map(),
  manners: List<Manner> = [],
  hanging_tests: Set<Text> = Set(),
  are_kills_allowed: Bool = false,
  is_mcdc_held_up: Bool = false,
  setups: Map<Text, Text> = Map(),
  busy: Map<Text, Text> = Map(),
  started: List<Text> = [],
  logged: List<LoggedRun> = [],
}

fn FakeRigs.set_trace(edit self, test: Str, observed: Str, passed: Bool) {
  @traces[test] = trace_text(test, observed, passed)
}

fn FakeRigs.set_build(edit self, rig: Str, build: Str) { @builds[rig] = build }

// The rig prints this for the test, in place of its trace.
fn FakeRigs.set_reply(edit self, rig: Str, test: Str, text: Str) { @replies["{rig} {test}"] = text }

fn FakeRigs.set_pace(edit self, job: Str, pace: Pace) { @paces[job] = pace }

// These are for the scene's first runs, in order, whatever their tests.
fn FakeRigs.set_manners(edit self, manners: [Manner]) { @manners = manners }

fn FakeRigs.hang_after_printing(edit self, test: Str) { @hanging_tests.add(test) }

// A driver that's killed never says that its job has ended, so no rig is then known to be busy.
fn FakeRigs.allow_kills(edit self) { @are_kills_allowed = true }

// A simulated pipe never fills, so a wordy job has to be told when mcdc isn't reading.
fn FakeRigs.set_held_up(edit self, is_held_up: Bool) { @is_mcdc_held_up = is_held_up }

fn FakeRigs.is_held_up(self) -> Bool { @is_mcdc_held_up }

// Checks that the rig may do this job now.
fn FakeRigs.begin(edit self, verb: Str, rig: Str, subject: Str) -> Pace {
  job = "{verb} {rig} {subject}"
  @started.push(job)
  expect not @busy.has(rig)
  if verb == "run" {
    expect @setups.get(rig) == setup_of(subject)
    expect not @busy.values().has(subject)
  } else {
    @setups[rig] = subject
  }

  pace = @paces.get(job) else Pace.takes(if verb == "run" { 1m } else { 10m })
  if pace is not :hangs and not @are_kills_allowed { @busy[rig] = subject }
  pace
}

fn FakeRigs.end(edit self, rig: Str) { @busy.swap_remove(rig) }

fn FakeRigs.log_run(edit self, rig: Str, test: Str) -> Manner {
  usual = Manner { output: :pass, ending: if @hanging_tests.has(test) { :hangs } else { :exits } }
  manner = @manners.get(@logged.size) else usual
  @logged.push(LoggedRun { rig, test, manner })
  manner
}

fn FakeRigs.reply(self, rig: Str, test: Str) -> Text {
  if @replies.get("{rig} {test}") is some(text) { return text }
  @traces[test].replace("B7", @builds.get(rig) else "B7")
}

fn FakeRigs.jobs(self) -> List<Text> { @started }

fn FakeRigs.runs(self) -> List<LoggedRun> { @logged }

pub fn fake_driver(_name: Str) -> u8 {
  [verb, rig, subject] = Env.args() else panic("a driver gets three arguments")
  pass_time(Rigs.begin(verb, rig, subject))
  Rigs.end(rig)
  if verb != "run" { return 0 }

  manner = Rigs.log_run(rig, subject)
  Console.print(manner.output.text(Rigs.reply(rig, subject)))
  if manner.ending is :hangs { pass_time(:hangs) }
  if manner.ending is :errs { 1 } else { 0 }
}

fn pass_time(pace: Pace) {
  match pace {
    :takes(time) => _ = tasks.sleep(time)
    :hangs => _ = tasks.sleep(100h)
    :wordy => {
      for _ in 0..2 {
        _ = tasks.sleep(1s)
        while Rigs.is_held_up() { _ = tasks.sleep(50ms) }
      }

      _ = tasks.sleep(1s)
    }
    :careful => {
      _ = sockets.until_signal([:term], forever, () => tasks.sleep(forever))
      _ = tasks.sleep(8s)
    }
  }
}
