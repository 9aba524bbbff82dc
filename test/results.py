#!/usr/bin/env python3
"""Carries campaigns on through the built program, with real drivers, files and kills."""
import json, os, re, resource, signal, subprocess, time
from pathlib import Path

COMMAND = [os.environ["PROGRAM"], "plan.json", "--driver", "sh"]
SAVING = COMMAND + ["--results", "saved"]
D, E = {"name": "d", "expression": "a and b"}, {"name": "e", "expression": "x"}


def values(test):
    """A test's name begins with the values that it gives to a and b."""
    return {"a": test[0] == "t", "b": test[1] == "t"}


def write_plan(tests, rigs=("r1",), build="fwc-1", decisions=(D,)):
    Path("plan.json").write_text(json.dumps({
        "build": build,
        "decisions": decisions,
        "rigs": [{"name": rig, "setups": ["s"]} for rig in rigs],
        "tests": [{"name": name, "setup": "s", "seconds": 900 if name in ("tf3", "tt2") else 60,
                   "predicts": [{"decision": "d", "values": values(name)}]} for name in tests],
    }))


def write_trace(rig, name, x=None, **fields):
    seen = [{"decision": "d", "values": values(name), "outcome": name.startswith("tt")}]
    if x is not None:
        seen.append({"decision": "e", "values": {"x": x}, "outcome": x})
    trace = {"test": name, "build": "fwc-1", "passed": True, "evaluations": seen, **fields}
    Path(f"{rig}.{name}").write_text(json.dumps(trace))


def write_driver(configure="exit 0", run='cat "$1.$2"'):
    Path("configure").write_text(configure + "\n")
    Path("run").write_text(run + "\n")


def begin(folder):
    os.chdir(TOP)
    os.mkdir(folder)
    os.chdir(folder)
    write_driver()


def run(code, command=SAVING, **options):
    ended = subprocess.run(command, capture_output=True, text=True, timeout=60, **options)
    assert ended.returncode == code, ended
    return ended


def expect_report(code, report, command=SAVING):
    ended = run(code, command)
    assert ended.stdout == report, ended.stdout
    return ended


TOP = os.getcwd()

begin("changing-plan")
write_plan(["tt", "ft", "tf"])
write_trace("r1", "tt", x=True)
write_trace("r1", "ft")
write_trace("r1", "tf", passed=False)
first = expect_report(1, """\
Build fwc-1: 1 of 2 conditions shown

Evidence pairs
  d: a
    a=T b=T -> T  (tt on r1)
    a=F b=T -> F  (ft on r1)

Conditions lacking a pair
  d: b
    a=T b=T -> T  (tt on r1)
    another test has to observe a=T b=F -> F

Tests
  tt: passed on r1
  ft: passed on r1
  tf: FAILED on r1

Warnings
  tt on r1: not evidence: the plan has no decision named "e"
""")

# Nothing is left to run, so broken rigs make no difference.
write_driver("exit 9", "exit 9")
assert expect_report(1, first.stdout).stderr == "mcdc: took in 3 saved results\n"

write_plan(["tt", "ft", "tf"], build="fwc-2")
refused = expect_report(2, "")
assert "fwc-1" in refused.stderr and "fwc-2" in refused.stderr

# The failed test gets no second chance on a new rig, but a new test runs.
write_plan(["tt", "ft", "tf", "tf2", "tf3"], rigs=["r2"])
write_driver()
write_trace("r2", "tf")
write_trace("r2", "tf2", x=False)
write_trace("r2", "tf3")
expect_report(0, """\
Build fwc-1: 2 of 2 conditions shown

Evidence pairs
  d: a
    a=T b=T -> T  (tt on r1)
    a=F b=T -> F  (ft on r1)
  d: b
    a=T b=T -> T  (tt on r1)
    a=T b=F -> F  (tf2 on r2)

Tests
  tt: passed on r1
  ft: passed on r1
  tf: FAILED on r1
  tf2: passed on r2
  tf3: dropped, as all that it was predicted to show is shown

Warnings
  tt on r1: not evidence: the plan has no decision named "e"
  tf2 on r2: not evidence: the plan has no decision named "e"
""")

# A decision comes, and two tests go.
write_plan(["tt", "tf2", "tf3"], rigs=["r2"], decisions=(D, E))
write_driver("exit 9", "exit 9")
expect_report(1, """\
Build fwc-1: 2 of 3 conditions shown

Evidence pairs
  d: b
    a=T b=T -> T  (tt on r1)
    a=T b=F -> F  (tf2 on r2)
  e: x
    x=T -> T  (tt on r1)
    x=F -> F  (tf2 on r2)

Conditions lacking a pair
  d: a
    a=T b=T -> T  (tt on r1)
    another test has to observe a=F b=T -> F

Tests
  tt: passed on r1, but not as predicted
  tf2: passed on r2, but not as predicted
  tf3: dropped, as all that it was predicted to show is shown

Warnings
  tf on r1: it failed, and is no longer in the plan
""")

begin("wrong-build")
write_plan(["tt", "ft"])
write_trace("r1", "tt", build="fwc-0", passed=False, evaluations=[])
write_trace("r1", "ft")
expect_report(1, """\
Build fwc-1: 0 of 2 conditions shown

Conditions lacking a pair
  d: a
    no passing test observed values at which it decides the outcome
  d: b
    no passing test observed values at which it decides the outcome

Tests
  tt: has no result, as no rig could run it
  ft: has no result, as no rig could run it

Warnings
  tt on r1: it failed on the wrong build, "fwc-0"
""")

write_trace("r1", "tt")
expect_report(1, """\
Build fwc-1: 1 of 2 conditions shown

Evidence pairs
  d: a
    a=T b=T -> T  (tt on r1)
    a=F b=T -> F  (ft on r1)

Conditions lacking a pair
  d: b
    a=T b=T -> T  (tt on r1)
    another test has to observe a=T b=F -> F

Tests
  tt: passed on r1
  ft: passed on r1

Warnings
  tt on r1: it failed on the wrong build, "fwc-0"
""")

begin("no-folder")
write_plan(["tt", "ft"])
write_trace("r1", "tt", test="", passed=False, evaluations=[])
write_trace("r1", "ft")
before = sorted(os.listdir())
expect_report(1, """\
Build fwc-1: 0 of 2 conditions shown

Conditions lacking a pair
  d: a
    a=F b=T -> F  (ft on r1)
    another test has to observe a=T b=T -> T
  d: b
    no passing test observed values at which it decides the outcome

Tests
  tt: FAILED on r1
  ft: passed on r1

Warnings
  tt on r1: not evidence: the trace names no test
""", COMMAND)
assert sorted(os.listdir()) == before

# What a killed mcdc's drivers leave running doesn't hold the folder.
begin("killed")
write_plan(["tt", "ft"])
write_trace("r1", "tt")
write_trace("r1", "ft")
linger = "timeout 30 sh -c 'until [ -e over ]; do sleep 0.05; done'"
write_driver(f"{linger} > /dev/null 2>&1 &",
             f'[ $2 = tt ] || {{ touch hung; {linger}; }}; cat $1.$2')
nested = COMMAND + ["--results", "all/of/them"]
with subprocess.Popen(nested, stdout=subprocess.DEVNULL, stderr=subprocess.DEVNULL) as process:
    while not os.path.exists("hung"):
        assert process.poll() is None
        time.sleep(0.02)
    assert "another mcdc is using" in expect_report(2, "", nested).stderr
    process.send_signal(signal.SIGKILL)

write_driver(run="[ $2 = ft ] && cat $1.$2")
assert "tt: passed on r1\n  ft: passed on r1" in run(1, nested).stdout
Path("over").touch()

# An auditor's tools can check a result, and get its trace back.
subprocess.run("""
  set -e
  file=$(grep -l '^{"test":"tt","rig":' all/of/them/*.mcdc)
  tail -n +3 "$file" | cmp - r1.tt
  head -n 1 "$file" | grep -q "$(tail -n +2 "$file" | sha256sum | cut -c 1-64)"
""", shell=True, check=True)

# A save that's cut off by a limit on the size of files leaves nothing that counts.
begin("limited")
write_plan(["tt", "ft"])
write_trace("r1", "tt", log="." * 100_000)
write_trace("r1", "ft")
ended = run(4, preexec_fn=lambda: resource.setrlimit(resource.RLIMIT_FSIZE, (50_000, 50_000)))
assert "tt: passed on r1\n  ft: still waiting" in ended.stdout and "can't be saved" in ended.stderr
assert run(1).stderr.startswith("mcdc: took in 0 saved results\n")


def begin_with_t_and_f(folder, before_f, f_passes):
    begin(folder)
    Path("plan.json").write_text(json.dumps({
        "build": "B",
        "decisions": [{"name": "d", "expression": "a"}],
        "rigs": [{"name": "r1", "setups": ["s"]}],
        "tests": [{"name": name, "setup": "s", "predicts": [{"decision": "d", "values": {"a": a}}]}
                  for name, a in [("t", True), ("f", False)]],
    }))
    write_driver(run=f'if [ "$2" = f ]; then {before_f}; fi; cat "$1.$2"')
    for name, a, passed in [("t", True, True), ("f", False, f_passes)]:
        seen = [{"decision": "d", "values": {"a": a}, "outcome": a}]
        trace = {"test": name, "build": "B", "passed": passed, "evaluations": seen}
        Path(f"r1.{name}").write_text(json.dumps(trace))


# While f runs, the folder's name comes to lead to another folder.
for case, name, change, others in [
    ("replaced", "saved", "mv saved old; mkdir saved", []),
    ("copied", "saved", "mv saved old; cp -a old saved", ["result-000001.mcdc"]),
    ("repointed", "current", "mkdir new; rm current; ln -s new current", []),
]:
    begin_with_t_and_f(case, change, f_passes=False)
    if name == "current":
        os.mkdir("old")
        os.symlink("old", "current")
    ended = expect_report(4, """\
Build B: 0 of 1 condition shown

Conditions lacking a pair
  d: a
    a=T -> T  (t on r1)
    another test has to observe a=F -> F

Tests
  t: passed on r1
  f: FAILED on r1
""", COMMAND + ["--results", name])
    assert "can't be saved" in ended.stderr
    assert os.listdir(name) == others and os.listdir("old") == ["result-000001.mcdc"]

# A link that has the name of mcdc's own hidden file leads to a saved result.
begin_with_t_and_f("planted", "ln -s result-000002.mcdc saved/.mcdc-write-check", f_passes=True)
first = run(0)
assert "took in 0 saved results" in first.stderr
write_driver(run="exit 9")
for _ in range(2):
    assert "took in 2 saved results" in expect_report(0, first.stdout).stderr

# r1 turns out to be out of calibration, after its runs have got tt2 dropped.
begin("distrust")
write_plan(["tt", "ft"])
write_trace("r1", "tt", x=True)
write_trace("r1", "ft")
expect_report(1, """\
Build fwc-1: 1 of 2 conditions shown

Evidence pairs
  d: a
    a=T b=T -> T  (tt on r1)
    a=F b=T -> F  (ft on r1)

Conditions lacking a pair
  d: b
    a=T b=T -> T  (tt on r1)
    another test has to observe a=T b=F -> F

Tests
  tt: passed on r1
  ft: passed on r1

Warnings
  tt on r1: not evidence: the plan has no decision named "e"
""")

write_plan(["tt", "ft", "tf", "tt2"], rigs=["r2"])
write_trace("r2", "tf")
write_trace("r2", "tt2")
trusting = expect_report(0, """\
Build fwc-1: 2 of 2 conditions shown

Evidence pairs
  d: a
    a=T b=T -> T  (tt on r1)
    a=F b=T -> F  (ft on r1)
  d: b
    a=T b=T -> T  (tt on r1)
    a=T b=F -> F  (tf on r2)

Tests
  tt: passed on r1
  ft: passed on r1
  tf: passed on r2
  tt2: dropped, as all that it was predicted to show is shown

Warnings
  tt on r1: not evidence: the plan has no decision named "e"
""")

write_plan(["tt", "ft", "tf", "tt2"], rigs=["r1", "r2"])
for rig, name in [("r1", "tt2"), ("r2", "tt"), ("r2", "ft")]:
    write_trace(rig, name)
before = {path: path.read_bytes() for path in Path("saved").iterdir()}
ended = expect_report(1, """\
Build fwc-1: 1 of 2 conditions shown

Evidence pairs
  d: b
    a=T b=F -> F  (tf on r2)
    a=T b=T -> T  (tt2 on r2)

Conditions lacking a pair
  d: a
    a=T b=T -> T  (tt2 on r2)
    another test has to observe a=F b=T -> F

Tests
  tt: set aside, as r1 is distrusted
  ft: set aside, as r1 is distrusted
  tf: passed on r2
  tt2: passed on r2
""", SAVING + ["--distrust", "r1"])
assert ended.stderr == "mcdc: took in 3 saved results\nr2: configuring s\nr2: running tt2\n"
assert all(path.read_bytes() == contents for path, contents in before.items())

# The option isn't saved.
write_driver("exit 9", "exit 9")
expect_report(0, re.sub("tt2: dropped.*", "tt2: passed on r2", trusting.stdout))

write_plan(["tt", "ft", "tf", "tt2", "ft2"], rigs=["r2"])
write_driver()
write_trace("r2", "ft2")
expect_report(1, """\
Build fwc-1: 0 of 2 conditions shown

Conditions lacking a pair
  d: a
    no passing test observed values at which it decides the outcome
  d: b
    no passing test observed values at which it decides the outcome

Tests
  tt: set aside, as r1 is distrusted
  ft: set aside, as r1 is distrusted
  tf: set aside, as r2 is distrusted
  tt2: set aside, as r2 is distrusted
  ft2: has no result, as no rig could run it
""", SAVING + ["--distrust", "r1", "--distrust", "r2"])

assert "r9" in expect_report(2, "", SAVING + ["--distrust", "r1", "--distrust", "r9"]).stderr

# Only the distrusted rig has tf's setup.
begin("distrust-no-folder")
write_plan(["tt", "ft", "tf"], rigs=["r1", "r2"])
plan = json.loads(Path("plan.json").read_text())
plan["rigs"][0]["setups"].append("cold")
plan["tests"][2]["setup"] = "cold"
Path("plan.json").write_text(json.dumps(plan))
for name in ["tt", "ft", "tf"]:
    write_trace("r1", name)
    write_trace("r2", name)
expect_report(1, """\
Build fwc-1: 1 of 2 conditions shown

Evidence pairs
  d: a
    a=T b=T -> T  (tt on r2)
    a=F b=T -> F  (ft on r2)

Conditions lacking a pair
  d: b
    a=T b=T -> T  (tt on r2)
    another test has to observe a=T b=F -> F

Tests
  tt: passed on r2
  ft: passed on r2
  tf: has no result, as no rig could run it
""", COMMAND + ["--distrust", "r1"])
