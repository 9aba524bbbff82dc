# Notes

## Open questions about the spec
- **Is a failure whose `test` is blank this test's own?** As built it isn't, though a blank `build`
  is as if it were left out. The report warns of "another test", and the test waits for another rig.

## Rules that must always hold
1. The two runs of an evidence pair differ in exactly that one condition, and in the outcome.
2. Only what passing tests observed on the plan's build is evidence. A prediction never is.
3. A condition is reported as lacking a pair only if the runs that count hold none.
4. A waiting test is dropped only when everything it was predicted to show is already shown.
5. A rig does one thing at a time, and runs a test only in that test's setup. No test is on two rigs
   at once, or runs again after it has passed or failed.
6. Unless it's interrupted, the command doesn't stop while a test that a rig could run is waiting,
   and it doesn't go on forever.
7. An expression that's written with C's operators is either read as C reads it, or refused.
8. If a test's own trace says that it failed, on whatever build, the report says so.

## Other rules
- The two halves of a pair come from different tests. A test that evaluates a decision both ways
  still needs a partner.
- A test is "predicted to show" every condition that would change a decision's outcome if it alone
  were flipped in one of the test's predictions, whether or not a partner is in sight. So a test
  that has no partner still runs, and one that is predicted to show nothing is dropped at once.
- "The same build" is the one that the plan names. Two runs on some other build aren't a pair, even
  if they agree with each other.
- An evaluation in which short-circuiting skipped a condition isn't evidence. The rigs have to
  record every condition of a decision.
- An evaluation whose outcome contradicts the expression isn't evidence, and the report says so.
- A name that's written twice in an expression is one condition. Its name has letters, digits, `_`
  and `.`, doesn't begin with a digit, and isn't `true` or `false`. Parentheses nest almost 500
  deep.
- A plan with an unknown field, a repeated name, an incomplete prediction or a setup that no rig has
  is refused before any rig is touched.
- Every rig starts in an unknown setup, so it's configured before its first test.
- The schedule is greedy, and not always the shortest. For each condition it runs the pair that
  would add the least rig time, and holds back the others until that falls through, even if a rig is
  idle. A rig finishes its setup's wanted tests before it changes. It joins a setup that other rigs
  have only if the work there would outlast its reconfiguration.
- A job that has begun is allowed to end, even if it's no longer needed.
- A test that fails is never run again, even if its driver then exits with an error or hangs. The
  report shows it, but the exit code depends only on the conditions.
- A test that says it failed because mcdc stopped it has failed. The report warns that its driver
  was cut short.
- Damaged output that may or may not be a failure, such as a trace with two verdicts, counts as one.
  The report has a warning too.
- A build that's empty, or only white space such as spaces and tabs, names no build. A failure with
  one is final, as if the field were left out, in damaged output too, and the rig keeps its setup.
  If the trace is otherwise readable, its warning is "not evidence: the trace names no build". A
  pass with one is on the wrong build.
- Any other text but the plan's build, even `unknown`, names another build. A run there gives no
  verdict for rule 5, so the test waits for another rig. Its one warning is "it failed on the wrong
  build" or, for a pass, "it ran on the wrong build", with that build's name.
- Output that isn't a readable trace is still a failure of its test, on the plan's build, if it has
  `"passed": false` anywhere. There are three exceptions. If that's a field of an outermost object
  whose own `test` or `build` names another, it's that one's failure, unless the output names the
  expected one too. In well-formed JSON that has a verdict of its own, only its own fields count.
  And if the plan has a condition named `passed`, that's what it means among an evaluation's values.
- A job has no time limit without `--timeout`, so a driver that hangs holds up the campaign until
  it's interrupted.
- A driver that prints more than 1 GiB is stopped, as if it had timed out.
- Any other error, timeout or unreadable trace is a fault of the rig, which isn't given that test
  again and is reconfigured before its next one.
- A rig that fails to load a setup, or reports another build in it, isn't given that setup again.
- An evaluation that names an unknown decision or condition isn't evidence, and gets a warning. The
  rest of its trace still counts. Unknown fields in a trace are ignored.
- A driver's standard error is passed on, and what `configure` prints is discarded. It has no
  terminal, so it can't ask for a password.
- A driver that's stopped gets SIGTERM with its process group, and all that it started is killed
  within 10 seconds. If a driver is killed, so is all that it started.
- A driver that exits by itself, even with an error, may leave a process running, such as a
  simulator. mcdc leaves it alone, and it's up to the driver that the process keeps off the rig.
- A pass is a fault of the rig if something that the driver left running still holds its output
  open a second after it exits.
- While nobody reads mcdc's standard error, as under a paused pager, the campaign can pause too, and
  so can its timeouts.
- Nothing is saved between invocations, so a second one starts the campaign afresh.
