test "with no hold-up, free time is just time" {
  (time, began) = (each(0s, 1ms, 999ms, 5s, 90m), Clock.monotonic())
  wait(time)
  expect time <= Clock.monotonic() - began <= time + 5ms
}

test "a wait ends when it's canceled" {
  (time, began) = (each(90m, forever), Clock.monotonic())
  tasks.limit_waits(1s, () => wait(time))
  expect Clock.monotonic() - began <= 1005ms
}
