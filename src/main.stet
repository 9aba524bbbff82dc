// mcdc PLAN --driver PROGRAM [--timeout TIME] [--results DIR] [--distrust RIG]...
import cli
import exec
import io
import json
import system
import tasks
import ./campaign { Campaign }
import ./driver { Driver }
import ./plan { Plan }
import ./report
import ./results { Folder }
import ./runner { Outcome }
import ./stopping { Stopper }

// Runs tests on rigs until every condition has been shown to change its decision's outcome.
data Options {
  plan: cli.File,        // the decisions, rigs and candidate tests, as JSON
  driver: cli.Setting,   // the program that configures a rig and runs a test on it
  timeout: Timeout?,     // stop a driver that takes longer than this, such as 90m
  results: cli.File?,    // save the results in this folder, and carry on from those that it has
  distrust: List<Text>,  // give this rig no job, and set its saved results aside
}

type Timeout = Duration where it > 0s, "must be more than 0s"

Options is cli.Cli {
  plan as "PLAN",
  driver as "--driver PROGRAM",
  timeout as "--timeout TIME",
  results as "--results DIR",
  distrust as "--distrust RIG"
}

// The campaign has taken in any saved results, and no rig has been touched.
data Inputs { campaign: Campaign, driver: Driver, folder: Folder? }

data CannotStart { message: Text }

table Exit     | code: u8 {
  all_shown    | 0
  some_lacking | 1
  not_started  | 2
  report_lost  | 3
  not_saved    | 4
}

claim never uses programs except [driver.run_process, exec.check_exists]

// Rule 9: a file is only ever saved under a name that's free, so never through a link.
claim never uses files except [
  io.read,
  io.stat,
  io.Folder.open_or_create,
  io.Folder.lock,
  io.Folder.list_names,
  io.Folder.stat,
  io.Folder.save_new,
  io.Folder.remove,
  exec.start,
  exec.check_exists,
]

// Rule 9: and only the name that tries out the folder is ever removed.
claim before io.Folder.remove(_, name, _) { name == ".mcdc-write-check" }

// Rule 5: if a driver is killed or stopped, its job doesn't end while what it started is running.
claim before exec.start(_, start) { start.group is :tree_until_exit | :tree(_) }

fn main() -> u8 {
  claim cli.read<Options>(_, _, _, _, _) called
  claim before runner.run_campaign(given, _, _) {
    any plan.parse(_) returned parsed { identical(parsed, given.plan) }
  }

  // Rule 11: the campaign distrusts just the rigs that were named, and doesn't start after a slip.
  claim before runner.run_campaign(given, _, saving_to) {
    (any cli.read<Options>(_, _, _, _, _) returned asked {
      given.evidence.distrusted == asked.distrust
    })
      and every name in given.evidence.distrusted {
        (any rig in given.plan.rigs { rig.name == name })
          or saving_to is some(saved) and saved.rigs.has(name)
      }
  }

  // The report and the exit code are both those of the campaign that was run.
  claim before io.write_stdout(text) {
    any runner.run_campaign(_, _, _) returned outcome {
      text == report.render(outcome.campaign).bytes
    }
  }

  claim if cli.read<Options>(_, _, _, _, _) returned _ and runner.run_campaign never called {
    result == 2
  }

  claim every runner.run_campaign(_, _, _) returned outcome {
    if io.write_stdout returned _ {
      result
        == if outcome.has_unsaved {
          4
        } else if report.is_complete(outcome.campaign) {
          0
        } else {
          1
        }
    } else {
      result == 3
    }
  }

  options = cli.read<Options>("mcdc") catch e { return cli.report(e) }
  inputs = read_inputs(options) catch e { return give_up(:not_started, e.message) }

  // Rig time is scarce, so what has been shown is reported even if the campaign is interrupted.
  var stopper = Stopper.new()
  outcome = stopper.until_signal(() => {
    runner.run_campaign(inputs.campaign, inputs.driver, inputs.folder)
  })

  if stopper.until_ctrl_c(() => print_report(outcome.campaign)) is some(e) {
    return give_up(:report_lost, "the report is incomplete: {e}")
  }

  exit = exit_after(outcome)
  if exit is not :not_saved { stopper.pass_signal_on() }  // No signal may hide a failed save.
  exit.code
}

fn read_inputs(options: Options) -> Inputs fails CannotStart {
  source = io.read(options.plan.path()) catch e { fail CannotStart { message: "{e}" } }
  parsed = plan.parse(source) catch e {
    fail CannotStart { message: "{options.plan.text()}: {e.message}" }
  }

  rig_driver = Driver { program: options.driver.setting(), timeout: options.timeout else forever }
  rig_driver.check_exists() catch e { fail CannotStart { message: "the driver can't be run: {e}" } }

  var campaign = Campaign.new(parsed, options.distrust), folder: Folder? = none
  if options.results is some(given) { folder = open_results(given.path(), edit campaign) }
  check_distrusted(options.distrust, campaign.plan, folder)
  Inputs { campaign, driver: rig_driver, folder }
}

fn open_results(path: Path, edit campaign: Campaign) -> Folder fails CannotStart {
  proved require campaign.is_idle()

  folder = results.open(path, edit campaign) catch e {
    message: Text = match e {
      results.Refusal(refusal) => refusal.message
      io.Error(reason) => "the results folder can't be used: {reason}"
    }

    fail CannotStart { message }
  }

  io.print_error("mcdc: took in {folder.found.with_noun("saved result", "saved results")}")
  folder
}

// A typing slip would leave the rig that was meant in use, and its runs in the evidence.
fn check_distrusted(names: [Text], plan: Plan, folder: Folder?) fails CannotStart {
  unknown = names.filter(name => not is_known_rig(name, plan, folder))
  if unknown.is_empty() { return }
  quoted = unknown.map(name => json.quote(name)).join(" or ")
  fail CannotStart {
    message: "--distrust: neither the plan nor a saved result has a rig named {quoted}",
  }
}

fn is_known_rig(name: Str, plan: Plan, folder: Folder?) -> Bool {
  plan.rigs.any(rig => rig.name == name) or folder is some(saved) and saved.rigs.has(name)
}

// Returns what went wrong, if anything. Ctrl-C doesn't cut the report short.
fn print_report(campaign: Campaign) -> io.Error? {
  tasks.uncanceled(forever, () => io.write_stdout(report.render(campaign))) catch e { return e }
  none
}

fn exit_after(outcome: Outcome) -> Exit {
  if outcome.has_unsaved { return :not_saved }
  if report.is_complete(outcome.campaign) { :all_shown } else { :some_lacking }
}

fn give_up(exit: Exit, message: Str) -> u8 {
  io.report(exit.code, "mcdc: {system.unquoted_line(message)}")
}
