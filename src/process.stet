// Runs one driver process. Its time limits are in free time, so it's never stopped for having had
// to wait for mcdc.
part of driver

import net
import tasks
import ./free_time
import ./stopping

// A driver may leave a process running, but its trace is in doubt if that keeps the output open.
const read_after_exit = 1s

// A driver that prints nothing for this long isn't just waiting for mcdc to read.
const quiet_time = 100ms

// A driver that's stuck printing is stopped here. That's room for some ten million evaluations.
const max_trace_bytes = 1 << 30

// A driver has `exited` if it ended by itself and all of its output was read. It was `cut_short` if
// it didn't start, was stopped or killed, or left its output open, and the text says which.
type Ending = exited(Int) | cut_short(Text)

data ProcessResult { ending: Ending, output: List<u8> = [] }

type Process {
  child: exec.ChildId,
  stream: net.ConnId?,  // Its standard output, until that has been read to its end.
  output: List<u8> = [],
  cut_short: Text? = none,  // Why mcdc has to stop it.
}
  claim @output.size <= max_trace_bytes

fn run_process(command: Command, output: exec.Stdio, timeout: Duration) -> ProcessResult {
  claim exec.start.calls.size == 1

  // Rule 2: how the driver ended is what the system said.
  claim if result.ending is :exited(code) { exec.wait_for_end returned :exited(code) }

  // Running out of memory would lose the whole report, so only so much of the output is kept.
  claim result.output.size <= 1 << 30

  // A driver is often a script, and it's the script's tools that use the rig. So they end with a
  // driver that's killed, and share the grace period of one that's stopped. But one that exits by
  // itself may have meant to leave something running, such as a simulator.
  options = exec.Start { output, error: :inherit, group: :tree_until_exit }
  child = match exec.start(command, options) {
    :started(started) => started
    :not_runnable => return ProcessResult { ending: cut_short_by(:not_runnable) }
    :failed(cause) => return ProcessResult { ending: cut_short_by(:file(cause)) }
  }

  var process = Process { child: child.id(), stream: Exec.stream(child, :output) }
  process.run(timeout)
  is_whole = process.stream is none and not Exec.killed_leftovers(child)
  if process.stream is some(stream) { Net.close(stream) }
  status = if Exec.has_ended(child) {
    tasks.uncanceled(forever, () => exec.wait_for_end(child))
  } else {
    exec.StopResult.timed_out  // It has been killed, but is stuck.
  }

  ending = ending_of(process.cut_short, status, is_whole)
  ProcessResult { ending, output: take process.output }
}

// `is_whole` says that all of the output was read, and nothing that could add to it was killed.
fn ending_of(cut_short: Text?, status: exec.StopResult, is_whole: Bool) -> Ending {
  if cut_short is some(reason) { return :cut_short(reason) }
  match status {
    :exited(code) if is_whole => :exited(code)
    :killed(signal) if is_whole => :cut_short(ended_with(128 + signal))  // As a shell reports it.
    :exited(code) if code != 0 => cut_short_by(:exited(code))
    :killed(signal) => cut_short_by(:killed(signal))
    else => cut_short_by(:output_incomplete)
  }
}

fn cut_short_by(cause: exec.FailureCause) -> Ending { :cut_short("{cause}") }

fn ended_with(code: Int) -> Text { "it ended with code {code}" }

fn Ending.describe(self) -> Text {
  match self {
    :exited(code) => ended_with(code)
    :cut_short(reason) => reason
  }
}

// Reads the driver's output until it has ended, or has been stopped.
fn Process.run(edit self, timeout: Duration) {
  (child, has_output) = (@child, @stream is not none)
  @follow(() => wait_out_limits(child, has_output, timeout))

  is_canceled = tasks.is_canceled()
  tasks.uncanceled(forever, () => {
    if is_canceled { @catch_up() }
    if @is_over() { return }
    if is_canceled { @cut_short = @cut_short else "it was stopped" }
    if Exec.has_ended(child) { return }  // What it left running is left alone.

    @cut_short = @cut_short else "it timed out"
    @stop()
  })
}

// Returns once the driver has had its time, or its output has had its second after the exit.
fn wait_out_limits(child: exec.ChildId, has_output: Bool, timeout: Duration) {
  tasks.cancel_when(
    () => free_time.wait(timeout),
    () => {
      has_exited = has_output and Exec.wait_without_reaping(child) is :exited
      free_time.wait(if has_exited { read_after_exit } else { forever })
    },
  )
}

fn Process.is_over(self) -> Bool { @stream is none and Exec.has_ended(@child) }

// Reads until the output has closed and the driver has ended, or else until `limit` returns.
fn Process.follow(edit self, limit: concurrent fn()) {
  tasks.cancel_when(() => {
    while @stream is some(stream) {
      read = Net.read(stream, edit @output, 1 << 16)
      is_too_large = @output.size > max_trace_bytes
      @output.truncate(max_trace_bytes)
      if is_too_large and @cut_short is none {
        @cut_short = "it printed more than 1 GiB"
        return
      }

      match read {
        :ok(_) => {}
        :closed => {
          Net.close(stream)
          @stream = none
        }
        else => return
      }
    }

    _ = Exec.wait_without_reaping(@child)
  }, limit)
}

// If Ctrl-C came during a hold-up, the driver may only be waiting for its trace to be read. So it
// isn't stopped while that keeps coming, for up to `catch_up_time`.
fn Process.catch_up(edit self) {
  for _ in 0..stopping.catch_up_time.ms() / quiet_time.ms() {
    had = @output.size
    if @stream is not none { @follow(() => free_time.wait(quiet_time)) }
    if @output.size == had { return }
  }
}

fn Process.stop(edit self) {
  _ = Exec.signal(@child, :term, true)
  _ = Exec.signal(@child, :cont, true)  // It may have been suspended.
  @follow(wait_out_grace_period)
  if @is_over() { return }
  _ = Exec.signal(@child, :kill, true)
  @follow(() => free_time.wait(stopping.kill_time))
}

fn wait_out_grace_period() {
  first_part = stopping.grace_period - stopping.final_read
  tasks.limit_waits(stopping.longest_grace, () => free_time.wait(first_part))
  free_time.wait(stopping.final_read)
}
