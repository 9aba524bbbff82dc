# Reviews

## 2027-01-09, of a347bdc

One bug was found. It needs the results folder to be swapped during a campaign. No wrong pair,
wrong drop or panic was seen, and nothing was wrong with `--distrust`.

### What was tried
All of it was through the built program.
- 1,000 generated campaigns against a separate model. Each was invoked five times on one folder,
  with tests and rigs coming and going, rigs distrusted, faults, and SIGKILL or SIGTERM at random.
- Some 30 odd or damaged traces, each saved and carried on from. Odd expressions, times and options.
- Signals, `nohup`, a closed or full standard error, timeouts, and processes that a driver leaves.
- Saved results that were cut short or deleted. A folder that was linked, nested, moved, replaced or
  given to two mcdcs at once.
- Sizes. A trace of ten million evaluations took 6 s and 2.8 GB, and a failure followed by 1 GiB of
  noise was saved and read back. 20,000 candidates took 102 s for 10,991 runs, and 4 s to carry on.
  300 rigs with 1,024 file descriptors got some "too many files are open" faults, but finished.

### Bug: if the results folder is replaced while in use, a saved failure drops out with no warning
Here `current` is a link, which is pointed at the next build's folder while a test is running. That
test fails the first time, and would pass the second.

    cat > plan.json <<'END'
    {"build": "B", "decisions": [{"name": "d", "expression": "a"}],
     "rigs": [{"name": "r1", "setups": ["s"]}],
     "tests": [{"name": "true", "setup": "s", "predicts": [{"decision": "d", "values": {"a": true}}]},
      {"name": "false", "setup": "s", "predicts": [{"decision": "d", "values": {"a": false}}]}]}
    END
    cat > rig.sh <<'END'
    #!/bin/sh
    [ "$1" = run ] || exit 0
    ok=true
    if [ "$3" = false ] && mkdir once 2> /dev/null; then sleep 2; ok=false; fi
    printf '{"test":"%s","build":"B","passed":%s,"evaluations":[' "$3" $ok
    printf '{"decision":"d","values":{"a":%s},"outcome":%s}]}' "$3" "$3"
    END
    chmod +x rig.sh; mkdir old new; ln -s old current
    mcdc plan.json --driver ./rig.sh --results current &
    sleep 1; ln -sfn new current; wait $!
    mcdc plan.json --driver ./rig.sh --results old
    mcdc plan.json --driver ./rig.sh --results new

**Right answer.** Either the failure is saved in `old`, the folder that mcdc opened, or the first
invocation says that it can't be saved and exits with 4, as it does if the folder is only moved
away. By rules 9 and 11, no test with a saved verdict runs again, and a saved failure is in every
later report.

**What it did.** The first invocation reported `false: FAILED on r1`, and exited with 1 and no
warning. But it left result 1 in `old`, and the failure in `new`, as result 2. The second ran the
failed test again, reported `1 of 1 condition shown` with no word of a failure, and exited with 0.
The third refused `new` as damaged.

It needs no link: `mv saved old; mkdir saved` splits the results too. And after
`mv saved old; cp -a old saved`, a second mcdc was let in while the first was still saving there.
They ran the same tests on one rig at once, and both exited with 0. The folder was refused from then
on, for "a second verdict".

### For the owner to decide
Each of these was seen. They look deliberate, or are the library's way, but could hurt a user.
1. **A second Ctrl-C loses the report.** A driver has 10 s to stop, and mcdc prints nothing
   meanwhile, so pressing it again is natural. mcdc then ends at once with no report. Without
   `--results`, all of the campaign's results are lost.
2. **A failure is lost if mcdc is killed while that driver is still running.** The driver printed
   `"passed": false` and hung. After SIGKILL or a second Ctrl-C, carrying on ran the test again. It
   passed, and the report had no sign of the failure.
3. **Deleting the latest saved result goes unnoticed.** It was a failure. Its test ran again and
   passed, and mcdc exited with 0 and no warning. A backup that's a little old would do the same.
4. **A failure that isn't spelled as JSON gets a second chance.** With `"passed": "false"`,
   `"passed": 0`, Python's `'passed': False` or a trace in UTF-16, the test passed on another rig.
   The report only says that a trace couldn't be read. A failure with `"build": "unknown"` is also
   run again, though its warning does say that it failed.
5. **A tool that a failing driver leaves behind shares the rig.** The driver exited with 1 while its
   tool held the rig. The next two tests ran there meanwhile, and their passes counted.
6. **A distrusted rig's failure is still listed as `FAILED on r1`,** where the ticket says "set
   aside". This is the open question in NOTES.md. Nothing on that line says that r1 is distrusted.

### What's called proved
In a scratch copy, three slips left the claims of `serve_rig`, `conclude`, `Folder.save` and `main`
proved: dropping a finished job's result after Ctrl-C, handing a rig's task another rig's job, and
saving a result under the wrong name. README.md now calls those steps only tested. It also said that
a readable pass is accepted whenever its driver exits with 0. That isn't so if it names another
test, or if a process that's left behind holds the output open.

## 2027-01-09, a second review, of fc58ffc

Three bugs were found. The first can hide a failure, the second wastes rig time, and the third needs
a link that someone has planted. No wrong pair, wrong drop or panic was seen. The code hasn't
changed since the review above, so its findings stand too.

### What was tried
All of it was through the built program, and where the review above didn't look.
- The schedule, against what NOTES.md says of it, with rigs that are quick, slow or broken.
- Holding mcdc up during a job, by Ctrl-Z, a paused pager or another rig's large trace. Restarting
  at once after a kill, or while a simulator that a driver left was still running.
- Drivers that close their output early, print through `tee`, signal their own group, or fail late.
- Traces cut off at every byte, 6,696 in all, in eight field orders, with and without a condition
  named `passed`. Eighteen odd unknown fields. Nineteen odd names for a test, rig, setup and build.
- Repeated and empty options, odd paths, a piped plan, and links and stray files among the results.
- Other shapes of large input. 20,000 conditions with 400,000 predictions took 9 s, decisions of 300
  conditions 3 s, and 16 rigs with 1,000 setups each 25 s. 24 traces of 130 MB on 8 rigs took 20 s.

### Bug 1: a driver that's waiting for mcdc to read its trace is timed out, and its failure is lost
Each test takes 1 s of the 5 s allowed, and prints a trace of 2 MB with the verdict last. The test
`true` fails on r1. mcdc is suspended meanwhile, and Ctrl-Z's signal gives the same result.

    cat > plan.json <<'END'
    {"build": "B", "decisions": [{"name": "d", "expression": "a"}],
     "rigs": [{"name": "r1", "setups": ["s"]}, {"name": "r2", "setups": ["s"]}],
     "tests": [
      {"name": "true", "setup": "s", "predicts": [{"decision": "d", "values": {"a": true}}]},
      {"name": "false", "setup": "s", "predicts": [{"decision": "d", "values": {"a": false}}]}]}
    END
    cat > rig.py <<'END'
    #!/usr/bin/env python3
    import json, sys, time
    verb, rig, test = sys.argv[1:]
    if verb == "run":
        time.sleep(1)
        a = test.endswith("true")
        seen = [{"decision": "d", "values": {"a": a}, "outcome": a}] * 40000
        passed = (rig, test) != ("r1", "true")
        print(json.dumps({"test": test, "build": "B", "evaluations": seen, "passed": passed}))
    END
    chmod +x rig.py
    mcdc plan.json --driver ./rig.py --timeout 5s --results saved &
    sleep 0.5; kill -STOP $!; sleep 6; kill -CONT $!; wait $!

**Right answer.** `true: FAILED on r1` and exit code 1, as it gives without the pause, or without
`--timeout`. The test ended in good time, and its trace says that it failed. By rules 5 and 8, the
report says so and the test doesn't run again. NOTES.md says that timeouts can pause with the
campaign.

**What it did.** It stopped the driver before it had read the verdict, and warned only
`true on r1: couldn't run: it timed out`. It ran the failed test again on r2, cited that pass as
evidence, and exited with 0. No failure was reported or saved. A trace of 590 KB was lost too, but
one of 177 KB wasn't.

It needs no signal, only that mcdc is held up when the time runs out. With `--timeout 3s`, r2 began
to print a failure of 2 MB after 1.5 s, while mcdc was busy with r1's trace of 416 MB. That test was
also "timed out" and run again, and mcdc exited with 0. With a small trace from r1, it was `FAILED`.
Leaving a full standard error unread for 5 s, as a paused pager does, lost the failure too.

### Bug 2: it runs a pair that needs two reconfigurations, and drops one that needs only one
With the same driver:

    cat > plan.json <<'END'
    {"build": "B", "decisions": [{"name": "d", "expression": "a"}],
     "rigs": [{"name": "r1", "setups": ["x", "y", "z"], "reconfigure_seconds": 3600}],
     "tests": [
      {"name": "x-true", "setup": "x", "predicts": [{"decision": "d", "values": {"a": true}}]},
      {"name": "y-false", "setup": "y", "predicts": [{"decision": "d", "values": {"a": false}}]},
      {"name": "z-true", "setup": "z", "predicts": [{"decision": "d", "values": {"a": true}}]},
      {"name": "z-false", "setup": "z", "predicts": [{"decision": "d", "values": {"a": false}}]}]}
    END
    mcdc plan.json --driver ./rig.py

**Right answer.** Configure z and run its two tests, which is 62 minutes by the plan's estimates.
NOTES.md allows a greedy schedule, but says "For each condition it runs the pair that would add the
least rig time". Here there's just one condition and one rig, and every trace is as predicted.

**What it did.** It configured x, ran x-true, configured y and ran y-false, which is 122 minutes.
The evidence is right. It isn't only a matter of ties: when the two tests that share a setup came
first in the plan and took 61 s each, they were still dropped.

### Bug 3: a link named `.mcdc-write-check` gets a saved result overwritten
This is unlikely to happen by accident. With the plan and the driver above:

    mcdc plan.json --driver ./rig.py --results linked
    ln -s result-000002.mcdc linked/.mcdc-write-check
    mcdc plan.json --driver ./rig.py --results linked
    cat linked/result-000002.mcdc

**Right answer.** Result 2 is unchanged, by rule 9, whether or not the folder is refused.

**What it did.** The second invocation gave its usual report with no warning, but replaced result 2
with the line `mcdc can write here`. The folder was refused as damaged from then on.

### For the owner to decide
Each of these was seen. None breaks a written rule, but each could hurt a user.
1. **A slow rig can hold up a campaign that a quick one would have finished.** One rig reconfigures
   in a minute and the other in 8 hours, and two tests of a minute need different setups. The slow
   rig took the second, and the quick one sat idle. By the estimates that's 8 hours, against 4
   minutes with the slow rig distrusted.
2. **A broken rig is never given up on while it can still be configured.** Its driver exited with 1
   for every run, and it was reconfigured 100 times for 100 tests. That's 17 hours at the default.
3. **A `NaN` in a field that mcdc ignores can turn a pass into a final failure.** Python writes one
   by default. A passing trace with `"x": [{"passed": false}]` passed, but with
   `"x": [{"passed": false, "v": NaN}]` it was `FAILED`, with a warning that it couldn't be read.
   A `NaN` by itself, or a Latin-1 `°`, made the pass a fault of the rig.
4. **A failure that arrives over a second after its driver exits is lost.** The driver's output went
   through a filter that took 1.5 s. The test had no result, and the warning said only that "its
   output may be truncated". NOTES.md gives this rule only for a pass.
5. **If `--results` is given twice, the first is ignored without a word.** A failure that was saved
   there was left out, its test ran again, and mcdc exited with 0.
