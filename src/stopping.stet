// How mcdc stops after Ctrl-C, SIGTERM or SIGHUP, and how long each part of that may take.
part ctrl_c

import sockets
import unix { SignalKind }

// After any of those signals, mcdc ends with no report unless it has stopped in this time.
const time_limit = 30s

// A driver is stopped in these steps. It's read for up to `catch_up_time`, and then gets SIGTERM
// and `grace_period` to leave its rig in a safe state. Then it's killed, and has `kill_time` to go.
pub const catch_up_time = 1s
pub const grace_period = 10s
pub const kill_time = 10s

// Hold-ups can stretch the grace period to `longest_grace`. Its last part, `final_read`, is always
// free time after that, so that a trace that's waiting is read.
pub const longest_grace = 2 * grace_period
pub const final_read = 1s

// The steps fit even if a driver is stuck, and the kill comes in time even after hold-ups.
claim catch_up_time + grace_period + kill_time < time_limit
claim catch_up_time + longest_grace + final_read < time_limit

pub type Stopper { ctrl_c: CtrlC, other_signal: SignalKind? = none }

// From now until mcdc exits, Ctrl-C has no effect but through the Stopper's methods.
pub fn Stopper.new() -> Stopper { Stopper { ctrl_c: CtrlC.take_over() } }

// Runs `work`, which is canceled by the first of the signals, and then has `time_limit` to return.
pub fn Stopper.until_signal<R: Owned>(edit self, work: concurrent fn() -> R) -> R {
  (done, received) = sockets.until_signal([:term, :hup], time_limit, () => @ctrl_c.watch(work))
  @other_signal = received
  done
}

// The same, but only for Ctrl-C. The other signals have their usual effect.
pub fn Stopper.until_ctrl_c<R: Owned>(edit self, work: concurrent fn() -> R) -> R {
  @ctrl_c.watch(work)
}

// If a signal has come, mcdc will end by it once main returns, as a shell expects.
pub fn Stopper.pass_signal_on(self) {
  if strongest(@ctrl_c.was_pressed, @other_signal) is some(signal) {
    Signals.exit_with_signal(signal)
  }
}

// SIGTERM comes first, and then Ctrl-C.
fn strongest(has_ctrl_c: Bool, other: SignalKind?) -> SignalKind? {
  if has_ctrl_c and other != :term { :int } else { other }
}
