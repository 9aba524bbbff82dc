# Notes

## Open questions about the spec
There are none.

## Rules that must always hold
1. The two runs of an evidence pair differ in exactly that one condition, and in the outcome.
2. Only what passing tests observed on the plan's build is evidence. A prediction never is.
3. A condition is reported as shown whenever the trusted rigs' evidence holds a pair for it.
4. A waiting test is dropped only when everything it was predicted to show is already shown.
5. A rig does one thing at a time, and runs a test only in that test's setup. No test is on two rigs
   at once, or runs again after it has passed or failed.
6. Unless it's interrupted or a result can't be saved, the command doesn't stop while a test that a
   trusted rig could run is waiting, and it doesn't go on forever.
7. An expression that's written with C's operators is either read as C reads it, or refused.
8. If a test's own trace says that it failed, on whatever build, the report says so. Once that's
   saved, so does every later report. A failure that's printed in time is never lost, however mcdc
   is held up, and however often Ctrl-C is pressed within 30 seconds of the first press. README.md
   gives the limits on which failures mcdc can see.
9. With `--results`, a result is safely in the folder that mcdc opened before it affects any job or
   the report, or else the user is told that it can't be saved. Nothing that mcdc does loses or
   changes a saved result, even if it's killed or a rig is distrusted, and no test with a saved
   verdict runs again.
10. A saved trace gives just the evidence that it would give if it came in now, or none while its
    rig is distrusted. A saved verdict never changes.
11. No evidence pair uses a run from a distrusted rig, and that rig is never touched.

## Other rules

### The command line and the plan
- If an option is repeated, the last one wins, except that every `--distrust` counts.
- A name that's written twice in an expression is one condition. Its name has letters, digits, `_`
  and `.`, doesn't begin with a digit, and isn't `true` or `false`. Parentheses nest almost 500
  deep.
- A plan with an unknown field, a repeated name, an incomplete prediction or a setup that no rig has
  is refused before any rig is touched.

### The schedule
- A test whose predictions could show a condition runs even if it has no partner in sight. One that
  is predicted to show nothing is dropped at once.
- Every rig starts in an unknown setup, so it's configured before its first test.
- The schedule is greedy, and not always the shortest. For each condition it runs the pair that
  would add the least rig time, and holds back the others until that falls through, even if a rig is
  idle. Two tests that one rig can run in one setup are charged one reconfiguration. A rig finishes
  its setup's wanted tests before it changes. It joins a setup that other rigs have only if the work
  there would outlast its reconfiguration.
- A job that has begun is allowed to end, even if it's no longer needed.

### Traces
- An evaluation that can't be evidence gets a warning, and the rest of its trace still counts.
  Unknown fields in a trace are ignored.
- A `build` or a `test` that's only white space is blank, as an empty one is, in damaged output too.
  If a failure with one is otherwise readable, its one warning is "not evidence: the trace names no
  test", or else "not evidence: the trace names no build", and the rig keeps its setup. A pass with
  a blank build is on the wrong build. One with a blank test is another test's, and so a fault.
- A run on another build gives no verdict for rule 5. Its one warning is "it failed on the wrong
  build" or, for a pass, "it ran on the wrong build", with that build's name.
- Output that isn't a readable trace is still a failure of its test, on the plan's build, if it has
  `"passed": false` anywhere. There are three exceptions. If that's a field of an outermost object
  whose own `test` or `build` names another, it's that one's failure, unless the output names the
  expected one too. In well-formed JSON that has a verdict of its own, only its own fields count.
  And if the plan has a condition named `passed`, that's what it means among an evaluation's values.
- Damaged output that may or may not be a failure, such as a trace with two verdicts, counts as one.
  The report has a warning too.

### Drivers and faults
- A driver is cut short if it's stopped or killed, or if something that it left running still holds
  its output open a second after it exits. A failure that it has printed stands, even one that it
  gave because it was stopped. The report warns that it was cut short, and its rig is reconfigured.
- Any other run that gives an error, is cut short or has an unreadable trace is a fault of the rig,
  which isn't given that test again and is reconfigured before its next one.
- A rig that fails to load a setup, or reports another build in it, isn't given that setup again.
- Time doesn't count against a driver while mcdc is suspended, blocked on standard error or busy
  with another rig's trace. So an unread standard error can pause the campaign. Up to a quarter of a
  second of each hold-up can go unnoticed, and less under a short limit.
- A driver that prints more than 1 GiB is stopped, as if it had timed out.
- A driver's standard error is passed on, and what `configure` prints is discarded. It has no
  terminal, so it can't ask for a password.

### Stopping
- A driver that's stopped gets SIGTERM with its process group, and all that it started is killed
  within 10 seconds. Hold-ups can stretch that to 20 seconds and one more of free time. If a driver
  is killed, so is all that it started.
- After a signal, a driver whose output keeps coming gets up to a second more before its SIGTERM.
- The 30 seconds are for stopping the drivers and saving their results. The report then has as long
  as its reader takes. A first Ctrl-C that comes while the report is being written gives it 30
  seconds.
- Only Ctrl-C gets the message that mcdc is stopping, which is dropped if standard error stays full
  for some seconds. Ctrl-C is ignored if it was being ignored when mcdc started.
- A test is reported as interrupted only if its run had begun.

### With `--results`
- Faults, passes on the wrong build and dropping aren't saved. A saved result is never held against
  its rig.
- A driver's standard error isn't saved. If it's stopped for printing more than 1 GiB, only the
  output that was read is saved.
- Saved results are taken in in the order in which they counted, before any rig is touched. Their
  warnings come first, including that a driver was cut short. The count on standard error includes
  those of tests that have left the plan.
- A saved verdict counts even if today's plan would drop its test, or no longer has its rig.
- The results of a test that has left the plan stay saved. Its pass isn't mentioned, its failure has
  the one warning "it failed, and is no longer in the plan", and its failure on the wrong build
  keeps the usual one.
- After a result can't be saved, not even the test that a rig was being configured for starts. The
  jobs under way end, and their results are saved if they can be. The exit code is 4, even after
  Ctrl-C, but 3 if the report is lost too.
- A result can't be saved if, as its save begins, the name that was given no longer leads to the
  folder that mcdc opened. If that happens while the folder is being opened, it's refused.
- The folder is refused if it can't be created, read or written, even if nothing is left to run. A
  second verdict for one of the plan's tests, as after mixing two folders, is damage. Deleting the
  latest results goes unnoticed.
- mcdc's own files there are `result-NNNNNN.mcdc` and the hidden ones that it writes on the way to a
  save. An unfinished save is ignored, and all other files are left alone. A link that's named
  `.mcdc-write-check` is removed, and one that has the next result's name makes that save fail.
- A driver that's inside the folder, as with `--results . --driver ./rig.sh`, is refused with
  "access is denied".
- On a network disk, the folder's lock may keep out only an mcdc on the same machine.

### With `--distrust`
- A rig's name has to match exactly, and may be given twice. Any saved result makes its rig's name
  known, even a failure on the wrong build or a pass of a test that has left the plan.
- A test is listed as set aside if it passed on that rig, even if today's plan would drop it. One
  that only failed there on the wrong build isn't set aside, and may run on another rig.
