#!/bin/sh
# Runs the built program, $PROGRAM, against real driver processes. It starts in an empty folder.
set -eu
demo=$(dirname "$0")/../demo

expect_line() { grep -qF -- "$1" out || { echo "expected '$1' in:"; cat out err; exit 1; }; }

# The driver's own children have to be gone too, or they could go on using a rig.
expect_rigs_released() {
  for rig in iron-bird bench; do
    flock -w 10 "$rig.lock" true || { echo "a process still holds $rig"; exit 1; }
  done
}

code=0
"$PROGRAM" "$demo/plan.json" --driver "$demo/rig.sh" > out 2> err || code=$?
expect_line 'Build fwc-4.2.1: 4 of 5 conditions shown'
expect_line 'gear-down: passed on iron-bird, but not as predicted'
expect_line 'gear_up=F low=T flaps=F -> F  (go-around on iron-bird)'
expect_line 'long-final: dropped'
expect_line 'another test has to observe high_aoa=T on_ground=T -> F'
[ "$code" = 1 ]

# README.md's campaign that's carried on.
"$PROGRAM" "$demo/plan.json" --driver "$demo/rig.sh" --results saved > out 2> err || [ $? = 1 ]
sed s/tailwind/tailwind-2/ "$demo/plan.json" > mended.json
"$PROGRAM" mended.json --driver "$demo/rig.sh" --results saved > out 2>&1
expect_line 'mcdc: took in 6 saved results'
expect_line 'Build fwc-4.2.1: 5 of 5 conditions shown'
expect_line 'tailwind on iron-bird: it failed, and is no longer in the plan'
[ "$(grep -c ': running ' out)" = 1 ]

code=0
"$PROGRAM" "$demo/plan.json" --driver ./missing.sh > out 2>&1 || code=$?
expect_line "mcdc: the driver can't be run: no such file or folder"
[ "$code" = 2 ]

# The first run fails with no evaluations, and any later one would pass. The other rig, which has the
# same setup, mustn't give that test a second chance.
cat > plan.json <<'END'
{"build": "B", "decisions": [{"name": "d", "expression": "a"}],
 "rigs": [{"name": "r0", "setups": ["s"]}, {"name": "r1", "setups": ["s"]}],
 "tests": [{"name": "tt", "setup": "s", "predicts": [{"decision": "d", "values": {"a": true}}]},
           {"name": "ff", "setup": "s", "predicts": [{"decision": "d", "values": {"a": false}}]}]}
END
cat > flaky.sh <<'END'
#!/bin/sh
[ "$1" = run ] || exit 0
echo "$3" >> runs
if mkdir failed 2> /dev/null; then
  printf '{"test":"%s","build":"B","passed":false}' "$3"
  exit 1
fi
if [ "$3" = tt ]; then a=true; else a=false; fi
printf '{"test":"%s","build":"B","passed":true,"evaluations":[' "$3"
printf '{"decision":"d","values":{"a":%s},"outcome":%s}]}' $a $a
END
chmod +x flaky.sh

code=0
"$PROGRAM" plan.json --driver ./flaky.sh > out 2> err || code=$?
expect_line 'Build B: 0 of 1 condition shown'
expect_line 'tt: FAILED on r0'
[ "$code" = 1 ]
[ "$(grep -c tt runs)" = 1 ]

cat > hang.sh <<'END'
#!/bin/sh
flock "$2.lock" sh -c 'touch "$0.started"; sleep 60' "$2"
END
chmod +x hang.sh

# Each rig that hangs is given up on, a setup at a time.
code=0
"$PROGRAM" "$demo/plan.json" --driver ./hang.sh --timeout 500ms > out 2> err || code=$?
expect_line "tailwind on iron-bird: couldn't configure ground: it timed out"
expect_line 'level: has no result, as no rig could run it'
[ "$code" = 1 ]
expect_rigs_released

# Both rigs are busy at once, and SIGTERM stops them and still gets a report.
rm -f ./*.started
"$PROGRAM" "$demo/plan.json" --driver ./hang.sh > out 2> err &
pid=$!
timeout 30 sh -c 'until [ -e bench.started ] && [ -e iron-bird.started ]; do sleep 0.05; done'
kill -TERM "$pid"
code=0
wait "$pid" || code=$?
expect_line 'level: still waiting'
[ "$code" = 143 ]
expect_rigs_released

# Every rig waits while damaged output is searched, so that has to take time in step with its size.
cat > stuck.sh <<'END'
#!/bin/sh
[ "$*" = "run r0 tt" ] || exit 0
printf '{"values":{'
yes '"passed":false,' | head -n 1000000
END
chmod +x stuck.sh
sed 's/"a"/"passed"/g' plan.json > passed.json

code=0
timeout -s KILL 30 "$PROGRAM" passed.json --driver ./stuck.sh > out 2> err || code=$?
expect_line "tt on r0: the trace can't be read"
[ "$code" = 1 ]

# A driver is killed while its tool is using the rig. The tool has to be gone before the next job.
cat > crash.sh <<'END'
#!/bin/sh
flock -n tool.lock true || echo "$*" >> overlaps
if [ "$1" = "$CRASH_IN" ] && mkdir "crashed-in-$1" 2> /dev/null; then
  flock tool.lock sh -c "kill -KILL $$; sleep 20"
fi
END
chmod +x crash.sh

for verb in configure run; do
  code=0
  CRASH_IN=$verb "$PROGRAM" plan.json --driver ./crash.sh > out 2> err || code=$?
  [ "$code" = 1 ]
  [ -d "crashed-in-$verb" ]
  [ ! -e overlaps ] || { echo "these began while a $verb's tool was running:"; cat overlaps; exit 1; }
done

# A script ends at once on SIGTERM, but its tool still gets the time to make the rig safe.
cat > careful.sh <<'END'
#!/bin/sh
[ "$1" = "$STOP_IN" ] || exit 0
sh -c 'trap "sleep 0.5; touch $0.safe; exit" TERM; sleep 60 & touch "$0.started"; wait' "$1" >&2
exit 1
END
chmod +x careful.sh

for verb in configure run; do
  STOP_IN=$verb "$PROGRAM" plan.json --driver ./careful.sh > out 2> err &
  pid=$!
  timeout 30 sh -c "until [ -e $verb.started ]; do sleep 0.05; done"
  kill -TERM "$pid"
  code=0
  wait "$pid" || code=$?
  [ "$code" = 143 ]
  [ -e "$verb.safe" ] || { echo "a $verb's tool was killed before its rig was safe"; exit 1; }
done

# What a driver leaves running when it exits by itself, such as a simulator, is left alone.
cat > simulator.sh <<'END'
#!/bin/sh
if [ "$1" = configure ]; then (sleep 0.5; touch simulator.alive) & fi
END
chmod +x simulator.sh

code=0
"$PROGRAM" plan.json --driver ./simulator.sh > out 2> err || code=$?
[ "$code" = 1 ]
timeout 30 sh -c 'until [ -e simulator.alive ]; do sleep 0.05; done'

# A driver that's stuck printing is stopped after 1 GiB, before it uses up mcdc's memory.
cat > flood.sh <<'END'
#!/bin/sh
[ "$*" = "run r0 tt" ] || exit 0
yes 'link down, retrying' | head -c 1100M && touch flood.finished
END
chmod +x flood.sh

code=0
"$PROGRAM" plan.json --driver ./flood.sh > out 2> err || code=$?
[ ! -e flood.finished ] || { echo "all of the driver's output was read"; exit 1; }
expect_line "tt on r0: couldn't run: it printed more than 1 GiB"
expect_line "tt on r1: the trace can't be read"
[ "$code" = 1 ]

# A harness may call its test failed just because it was stopped, so the report says that it was.
cat > aborted.sh <<'END'
#!/bin/sh
[ "$*" = "run r0 tt" ] || exit 0
abort() { echo '{"test":"tt","build":"B","passed":false,"evaluations":[]}'; exit 1; }
trap abort TERM
sleep 60 &
touch aborted.started
wait
END
chmod +x aborted.sh

"$PROGRAM" plan.json --driver ./aborted.sh > out 2> err &
pid=$!
timeout 30 sh -c 'until [ -e aborted.started ]; do sleep 0.05; done'
kill -TERM "$pid"
code=0
wait "$pid" || code=$?
expect_line 'tt: FAILED on r0'
expect_line 'tt on r0: not evidence: the driver was cut short: '
[ "$code" = 143 ]
