// Time in which mcdc runs freely. While it's suspended, blocked on standard error or busy with
// something else, it reads no driver's output, so a driver that has much to print waits too. That
// time mustn't be held against the driver.
import tasks

// Even a free mcdc may wake this late.
const slack = 5ms

// Returns once mcdc has run freely for this long, or the task is canceled.
pub fn wait(time: Duration) {
  if time == forever {
    _ = tasks.sleep(forever)
    return
  }

  // A hold-up only shows as a sleep that ends late, so at most one step of it is counted.
  step = min(max(time / 500, 10ms), 250ms)
  var left = time
  while left > 0s {
    (nap, began) = (min(left, step), Clock.monotonic())
    if tasks.sleep(nap) is not :woke { return }
    left -= min(Clock.monotonic() - began, nap + slack)
  }
}
