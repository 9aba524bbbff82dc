#!/usr/bin/env python3
"""Runs a large campaign through the built program, and checks its report against the rigs' log."""
import json, os, random, re, subprocess, sys, time

DECISIONS = int(sys.argv[1]) if len(sys.argv) > 1 else 300
TESTS, RIGS, SETUPS = 10 * DECISIONS, 8, 12
NAMES = "abcde"
FORMS = ["a and b and (c or d or e)", "(a or b) and (c or not d) and e", "a and b or c and d or e"]
rng = random.Random(1)


def outcome(decision, values):
    return eval(FORMS[decision % len(FORMS)], {}, dict(zip(NAMES, values)))


def flip(values, at):
    return values[:at] + (not values[at],) + values[at + 1:]


def written(decision, values):
    return {"decision": f"d{decision}", "values": dict(zip(NAMES, values))}


os.mkdir("traces")
tests, predicted, counted = [], {}, {}
for name in (f"t{n}" for n in range(TESTS)):
    predicted[name] = [
        (rng.randrange(DECISIONS), tuple(rng.random() < 0.6 for _ in NAMES)) for _ in range(5)
    ]
    seen = [(d, flip(v, rng.randrange(5)) if rng.random() < 0.1 else v) for d, v in predicted[name]]
    passed, build = rng.random() > 0.05, "old" if rng.random() < 0.005 else "new"
    counted[name] = seen if passed and build == "new" else []
    setup = f"s{rng.randrange(SETUPS)}"
    tests.append({"name": name, "setup": setup, "predicts": [written(*p) for p in predicted[name]]})
    evaluations = [{**written(d, v), "outcome": outcome(d, v)} for d, v in seen]
    with open(f"traces/{name}", "w") as file:
        json.dump({"test": name, "build": build, "passed": passed, "evaluations": evaluations}, file)

with open("plan.json", "w") as file:
    json.dump({
        "build": "new",
        "decisions": [{"name": f"d{d}", "expression": FORMS[d % len(FORMS)]} for d in range(DECISIONS)],
        "rigs": [{"name": f"r{r}", "setups": [f"s{(r * 3 + n) % SETUPS}" for n in range(6)]}
                 for r in range(RIGS)],
        "tests": tests,
    }, file)

with open("rig.sh", "w") as file:
    file.write('#!/bin/sh\necho "$@" >> jobs\nif [ "$1" = run ]; then exec cat "traces/$3"; fi\n')
os.chmod("rig.sh", 0o755)

command = [os.environ["PROGRAM"], "plan.json", "--driver", "./rig.sh", "--results", "saved"]
started = time.time()
ended = subprocess.run(command, capture_output=True, text=True)
elapsed = time.time() - started

setup_of = {test["name"]: test["setup"] for test in tests}
jobs = [line.split() for line in open("jobs")]
HALF = r"    (.*) -> ([TF])  \((\w+) on \w+\)\n"


def deciding(d, v):
    return {(d, at) for at in range(5) if outcome(d, v) != outcome(d, flip(v, at))}


def check_report(ended, jobs):
    """Returns the conditions that these jobs show, which have to be just those that are reported."""
    loaded, observers = {}, {}
    for verb, rig, subject in jobs:
        if verb == "configure":
            loaded[rig] = subject
            continue
        assert loaded[rig] == setup_of[subject], f"{subject} ran in the wrong setup"
        for vector in counted[subject]:
            observers.setdefault(vector, set()).add(subject)

    shown = {
        (d, at)
        for (d, v), names in observers.items()
        for _, at in deciding(d, v)
        if (d, flip(v, at)) in observers and len(names | observers[d, flip(v, at)]) > 1
    }

    reported = set()
    for d, condition, *halves in re.findall(r"  d(\d+): (\w)\n" + HALF + HALF, ended.stdout):
        d, at = int(d), NAMES.index(condition)
        first, second = (tuple(word[-1] == "T" for word in text.split()) for text in halves[::3])
        assert second == flip(first, at) and halves[1] != halves[4] and halves[2] != halves[5]
        assert halves[2] in observers[d, first] and halves[5] in observers[d, second]
        reported.add((d, at))

    assert reported == shown, ended.stderr[-1000:]
    assert ended.returncode == (0 if len(shown) == 5 * DECISIONS else 1)
    dropped = re.findall(r"  (t\d+): dropped", ended.stdout)
    assert dropped and all(deciding(*each) <= shown for name in dropped for each in predicted[name])
    assert "still waiting" not in ended.stdout
    return shown


shown = check_report(ended, jobs)
runs = sum(verb == "run" for verb, _, _ in jobs)
print(f"{len(shown)} of {5 * DECISIONS} conditions shown by {runs} of {TESTS} tests,",
      f"with {len(jobs) - runs} reconfigurations, in {elapsed:.1f} s")

# Carrying on keeps the pairs, and runs no test that has a verdict. It may show more, since a rig
# that gave up a setup gets a fresh chance.
open("jobs", "w").close()
started = time.time()
again = subprocess.run(command, capture_output=True, text=True)
elapsed = time.time() - started
judged = set(re.findall(r"  (t\d+): (?:passed|FAILED)", ended.stdout))
new_jobs = [line.split() for line in open("jobs")]
assert judged.isdisjoint(subject for _, _, subject in new_jobs)
assert all(pair[0] in again.stdout for pair in re.finditer(r"  d.*\n" + HALF + HALF, ended.stdout))
if not any(verb == "run" and counted[subject] for verb, _, subject in new_jobs):
    assert again.stdout.split("\nTests\n")[0] == ended.stdout.split("\nTests\n")[0]
jobs += new_jobs
check_report(again, jobs)
print(f"{again.stderr.splitlines()[0]}, and ended in {elapsed:.1f} s")

# With a rig distrusted, just what the others have observed is shown, and every failure is kept.
open("jobs", "w").close()
started = time.time()
without = subprocess.run(command + ["--distrust", "r0"], capture_output=True, text=True)
elapsed = time.time() - started
new_jobs = [line.split() for line in open("jobs")]
assert new_jobs and all(rig != "r0" and subject not in judged for _, rig, subject in new_jobs)
shown = check_report(without, [job for job in jobs if job[1] != "r0"] + new_jobs)
set_aside = re.findall(r"  (t\d+): set aside, as r0 is distrusted", without.stdout)
assert set_aside and set_aside == re.findall(r"  (t\d+): passed on r0", again.stdout)
assert set(re.findall(r".*(?:FAILED|it failed).*", again.stdout)) <= set(without.stdout.splitlines())
print(f"{len(shown)} shown with {len(set_aside)} tests set aside, in {elapsed:.1f} s")
