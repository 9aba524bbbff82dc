# Reviews

## 2027-01-09, of a347bdc

One bug was found. It needs the results folder to be swapped during a campaign. No wrong pair,
wrong drop or panic was seen, and nothing was wrong with `--distrust`.

### What was tried
All of it was through the built program.
- 1,000 generated campaigns against a separate model. Each was invoked five times on one folder,
  with tests and rigs coming and going, rigs distrusted, faults, and SIGKILL or SIGTERM at random.
- Some 30 odd or damaged traces, each saved and carried on from. Odd expressions, times and options.
- Signals, `nohup`, a closed or full standard error, timeouts, and processes that a driver leaves.
- Saved results that were cut short or deleted. A folder that was linked, nested, moved, replaced or
  given to two mcdcs at once.
- Sizes. A trace of ten million evaluations took 6 s and 2.8 GB, and a failure followed by 1 GiB of
  noise was saved and read back. 20,000 candidates took 102 s for 10,991 runs, and 4 s to carry on.
  300 rigs with 1,024 file descriptors got some "too many files are open" faults, but finished.

### Bug: if the results folder is replaced while in use, a saved failure drops out with no warning
Here `current` is a link, which is pointed at the next build's folder while a test is running. That
test fails the first time, and would pass the second.

    cat > plan.json <<'END'
    {"build": "B", "decisions": [{"name": "d", "expression": "a"}],
     "rigs": [{"name": "r1", "setups": ["s"]}],
     "tests": [{"name": "true", "setup": "s", "predicts": [{"decision": "d", "values": {"a": true}}]},
      {"name": "false", "setup": "s", "predicts": [{"decision": "d", "values": {"a": false}}]}]}
    END
    cat > rig.sh <<'END'
    #!/bin/sh
    [ "$1" = run ] || exit 0
    ok=true
    if [ "$3" = false ] && mkdir once 2> /dev/null; then sleep 2; ok=false; fi
    printf '{"test":"%s","build":"B","passed":%s,"evaluations":[' "$3" $ok
    printf '{"decision":"d","values":{"a":%s},"outcome":%s}]}' "$3" "$3"
    END
    chmod +x rig.sh; mkdir old new; ln -s old current
    mcdc plan.json --driver ./rig.sh --results current &
    sleep 1; ln -sfn new current; wait $!
    mcdc plan.json --driver ./rig.sh --results old
    mcdc plan.json --driver ./rig.sh --results new

**Right answer.** Either the failure is saved in `old`, the folder that mcdc opened, or the first
invocation says that it can't be saved and exits with 4, as it does if the folder is only moved
away. By rules 9 and 11, no test with a saved verdict runs again, and a saved failure is in every
later report.

**What it did.** The first invocation reported `false: FAILED on r1`, and exited with 1 and no
warning. But it left result 1 in `old`, and the failure in `new`, as result 2. The second ran the
failed test again, reported `1 of 1 condition shown` with no word of a failure, and exited with 0.
The third refused `new` as damaged.

It needs no link: `mv saved old; mkdir saved` splits the results too. And after
`mv saved old; cp -a old saved`, a second mcdc was let in while the first was still saving there.
They ran the same tests on one rig at once, and both exited with 0. The folder was refused from then
on, for "a second verdict".

### For the owner to decide
Each of these was seen. They look deliberate, or are the library's way, but could hurt a user.
1. **A second Ctrl-C loses the report.** A driver has 10 s to stop, and mcdc prints nothing
   meanwhile, so pressing it again is natural. mcdc then ends at once with no report. Without
   `--results`, all of the campaign's results are lost.
2. **A failure is lost if mcdc is killed while that driver is still running.** The driver printed
   `"passed": false` and hung. After SIGKILL or a second Ctrl-C, carrying on ran the test again. It
   passed, and the report had no sign of the failure.
3. **Deleting the latest saved result goes unnoticed.** It was a failure. Its test ran again and
   passed, and mcdc exited with 0 and no warning. A backup that's a little old would do the same.
4. **A failure that isn't spelled as JSON gets a second chance.** With `"passed": "false"`,
   `"passed": 0`, Python's `'passed': False` or a trace in UTF-16, the test passed on another rig.
   The report only says that a trace couldn't be read. A failure with `"build": "unknown"` is also
   run again, though its warning does say that it failed.
5. **A tool that a failing driver leaves behind shares the rig.** The driver exited with 1 while its
   tool held the rig. The next two tests ran there meanwhile, and their passes counted.
6. **A distrusted rig's failure is still listed as `FAILED on r1`,** where the ticket says "set
   aside". This is the open question in NOTES.md. Nothing on that line says that r1 is distrusted.

### What's called proved
In a scratch copy, three slips left the claims of `serve_rig`, `conclude`, `Folder.save` and `main`
proved: dropping a finished job's result after Ctrl-C, handing a rig's task another rig's job, and
saving a result under the wrong name. README.md now calls those steps only tested. It also said that
a readable pass is accepted whenever its driver exits with 0. That isn't so if it names another
test, or if a process that's left behind holds the output open.
