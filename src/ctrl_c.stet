// The first Ctrl-C asks mcdc to stop, and further ones change nothing. `sockets.until_signal` can't
// be used for it, since that ends the program at a second press.
part of stopping

import cores
import tasks

// `queue` is none if Ctrl-C was being ignored when mcdc started, as in a script's background job.
type CtrlC { queue: Int?, was_pressed: Bool = false }

type Progress { has_press: Bool = false, has_ended: Bool = false }

locked port Watch = Progress { note_press, note_end, is_pressed, is_over }

const changed = tasks.Notify.new()

fn Progress.note_press(edit self) {
  @has_press = true
  changed.wake_all()
}

fn Progress.note_end(edit self) {
  @has_ended = true
  changed.wake_all()
}

fn Progress.is_pressed(self) -> Bool { @has_press }

fn Progress.is_over(self) -> Bool { @has_ended }

fn CtrlC.take_over() -> CtrlC {
  // This only asks whether Ctrl-C is being ignored. Unlike a queue, `catch` leaves it out if so.
  :held(level, caught) = Signals.catch([:int], mutes: true, ms: 0) else return CtrlC { queue: none }
  _ = Signals.release(level, failed: false)
  CtrlC { queue: if caught.is_empty() { none } else { Signals.open_queue([:int]) } }
}

// Runs `work`. If the first press comes meanwhile, it's canceled, and has `time_limit` to return.
fn CtrlC.watch<R: Owned>(edit self, work: concurrent fn() -> R) -> R {
  queue = @queue else return work()
  if @was_pressed { return work() }

  with Watch = Progress {} {
    // The work can block its core, as when standard error is full, so another core watches.
    (_, done) = tasks.all(
      () => tasks.uncanceled(forever, () => cores.each(2, core => if core == 1 { enforce(queue) })),
      () => {
        finished = tasks.cancel_when(work, wait_for_press)
        Watch.note_end()
        finished
      },
    )

    // The work may have ended before the other core got to a press.
    @was_pressed = Watch.is_pressed() or Signals.received(queue, 0) is :ok(_)
    done
  }
}

fn enforce(queue: Int) {
  received = tasks.cancel_when(
    () => Signals.received(queue, Int.max_value()),
    () => { _ = wait_for_end(forever) },
  )

  if received is not :ok(_) { return }

  deadline = Clock.monotonic() + time_limit
  Watch.note_press()

  // Unlike `io.print_error`, this gives up after some seconds if standard error is full.
  Log.line("mcdc: stopping, and drivers have up to {grace_period.seconds()} seconds")
  if not wait_for_end(deadline - Clock.monotonic()) {
    Signals.exit_with_signal(:int)
    tasks.quit(130)
  }
}

fn wait_for_press() { _ = changed.wait_until(forever, () => Watch.is_pressed()) }

fn wait_for_end(limit: Duration) -> Bool { changed.wait_until(limit, () => Watch.is_over()) }
