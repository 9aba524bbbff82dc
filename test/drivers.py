#!/usr/bin/env python3
"""Runs the built program against real drivers that fail, hang, crash or leave processes behind."""
import subprocess
from signal import SIGTERM
from bench import DEMO, Lab, case, evaluation, run_cases

DEMO_PLAN = DEMO / "plan.json"
DEMO_RIGS = ["iron-bird", "bench"]


def lab_with_a_spare_rig():
    """t runs on r1 first, and r2 has the same setup."""
    return Lab(rigs={"r1": ["s"], "r2": ["s"]})


def only_on_r1(script):
    return f'[ "$1" = r1 ] || exit 0\n{script}'


def terminate(mcdc):
    mcdc.send_signal(SIGTERM)
    return mcdc.finish(-SIGTERM)


@case
def a_missing_driver_is_refused():
    errors = Lab().run(2, driver="./missing.sh").errors
    assert "mcdc: the driver can't be run: no such file or folder" in errors


@case
def a_failure_with_no_evaluations_gets_no_second_chance():
    lab = lab_with_a_spare_rig()
    lab.write("failure", '{"test":"t","build":"B","passed":false}')
    lab.write_driver(t="if mkdir failed 2> /dev/null; then cat failure; exit 1; fi; cat t")
    lab.run(1).expect_in_report("Build B: 0 of 1 condition shown", "t: FAILED on r1")
    assert lab.runs_of("t") == 1


@case
def a_rig_keeps_its_setup_after_a_failure_unless_the_driver_is_killed():
    # The rig can only be configured once.
    lab = Lab(["tt", "ft", "tf"])
    lab.write_driver("mkdir once 2> /dev/null || exit 3", 'cat "$2"; exit 1', ft="cat ft; kill -KILL $$")
    lab.write_trace("tt", passed=False)
    lab.write_trace("ft", passed=False)
    lab.run(1).expect_report("""\
Build B: 0 of 2 conditions shown

Conditions lacking a pair
  d: a
    no passing test observed values at which it decides the outcome
  d: b
    no passing test observed values at which it decides the outcome

Tests
  tt: FAILED on r1
  ft: FAILED on r1
  tf: has no result, as no rig could run it

Warnings
  ft on r1: not evidence: the driver was cut short: it ended with code 137
  tf on r1: couldn't configure s: it ended with code 3
""")


@case
def an_error_after_a_pass_is_a_fault_and_so_is_a_failure_in_quotes():
    lab = Lab()
    lab.write_driver(t="cat t; exit 1")
    lab.write_trace("f", passed="false")
    lab.run(1).expect_report("""\
Build B: 0 of 1 condition shown

Conditions lacking a pair
  d: a
    no passing test observed values at which it decides the outcome

Tests
  t: has no result, as no rig could run it
  f: has no result, as no rig could run it

Warnings
  t on r1: couldn't run: it ended with code 1
  f on r1: the trace can't be read: "passed": must be true or false
""")


@case
def a_failure_that_arrives_long_after_its_driver_exits_is_missed():
    lab = Lab()
    lab.write_driver(t="(sleep 4; cat t) 2> /dev/null &")
    lab.write_trace("t", passed=False)
    lab.run(1).expect_report("""\
Build B: 0 of 1 condition shown

Conditions lacking a pair
  d: a
    a=F -> F  (f on r1)
    another test has to observe a=T -> T

Tests
  t: has no result, as no rig could run it
  f: passed on r1

Warnings
  t on r1: couldn't run: its output may be truncated
""")


@case
def the_last_driver_that_is_given_runs_and_its_faulty_evaluations_are_left_out():
    lab = Lab(["tt", "ft", "tf"])
    lab.write_trace("ft", evaluations=[{**evaluation("ft"), "values": {"a": False, "b": None}}])
    lab.write_trace("tf", evaluations=[{**evaluation("ff"), "outcome": True}, evaluation("tf")])
    lab.run(1, "--driver", "sh", driver="false").expect_report("""\
Build B: 1 of 2 conditions shown

Evidence pairs
  d: b
    a=T b=T -> T  (tt on r1)
    a=T b=F -> F  (tf on r1)

Conditions lacking a pair
  d: a
    a=T b=T -> T  (tt on r1)
    another test has to observe a=F b=T -> F

Tests
  tt: passed on r1
  ft: passed on r1, but not as predicted
  tf: passed on r1

Warnings
  ft on r1: not evidence: d: b has no value
  tf on r1: not evidence: d: a=F b=F -> T contradicts its expression
""")


def start_with_rigs_that_hang(lab, *options):
    hang = """flock "$1.lock" sh -c 'touch "$0.started"; sleep 60' "$1" """
    lab.write_driver(hang, hang)

    # With a pipe, `finish` would wait until any process that was left behind had gone.
    return lab.start(*options, plan=DEMO_PLAN, stderr=subprocess.DEVNULL)


def expect_rigs_released(lab):
    """The driver's own children have to be gone too, or they could go on using a rig."""
    for rig in DEMO_RIGS:
        subprocess.run(["flock", "-w", "10", f"{rig}.lock", "true"], cwd=lab.folder, check=True)


@case
def a_rig_that_hangs_is_given_up_on_a_setup_at_a_time():
    lab = Lab()
    start_with_rigs_that_hang(lab, "--timeout", "500ms").finish(1).expect_in_report(
        "tailwind on iron-bird: couldn't configure ground: it timed out",
        "level: has no result, as no rig could run it",
    )
    expect_rigs_released(lab)


@case
def sigterm_stops_two_busy_rigs_and_still_gets_a_report():
    lab = Lab()
    mcdc = start_with_rigs_that_hang(lab)
    for rig in DEMO_RIGS:
        lab.wait_for(f"{rig}.started")
    terminate(mcdc).expect_in_report("level: still waiting")
    expect_rigs_released(lab)


@case
def damaged_output_is_searched_in_time_with_its_size():
    # Every rig waits meanwhile.
    lab = lab_with_a_spare_rig()
    lab.write("plan.json", lab.read("plan.json").replace('"a"', '"passed"'))
    lab.write_driver(t=only_on_r1("""printf '{"values":{'; yes '"passed":false,' | head -n 1000000"""))
    lab.start().finish(1, timeout=30).expect_in_report("t on r1: the trace can't be read")


@case
def the_tool_of_a_driver_that_is_killed_is_gone_before_the_next_job():
    check = 'flock -n tool.lock true || echo "$0 $*" >> overlaps\n'
    crash = 'if mkdir crashed 2> /dev/null; then flock tool.lock sh -c "kill -KILL $$; sleep 20"; fi'
    for configure, run in [(check + crash, check), (check, check + crash)]:
        lab = lab_with_a_spare_rig()
        lab.write_driver(configure, run)
        lab.run(1)
        assert lab.has("crashed")
        assert not lab.has("overlaps"), lab.read("overlaps")


@case
def a_tool_has_time_to_make_its_rig_safe_though_its_script_ends_at_once():
    tool = 'trap "sleep 0.5; touch safe; exit" TERM; sleep 60 & touch started; wait'
    for verb in ["configure", "run"]:
        lab = lab_with_a_spare_rig()
        lab.write_driver(**{verb: f"sh -c '{tool}' >&2; exit 1"})
        mcdc = lab.start(stderr=subprocess.DEVNULL)
        lab.wait_for("started")
        terminate(mcdc)
        assert lab.has("safe"), f"a {verb}'s tool was killed before its rig was safe"


@case
def a_simulator_that_a_driver_leaves_running_is_left_alone():
    lab = lab_with_a_spare_rig()
    lab.write_driver("(sleep 0.5; touch alive) &", run="")
    lab.run(1)
    lab.wait_for("alive")


@case
def a_driver_that_is_stuck_printing_is_stopped_before_memory_runs_out():
    lab = lab_with_a_spare_rig()
    lab.write_driver(t=only_on_r1("yes 'link down, retrying' | head -c 1100M && touch finished"))
    lab.run(1).expect_in_report(
        "t on r1: couldn't run: it printed more than 1 GiB",
        "t on r2: the trace can't be read",
    )
    assert not lab.has("finished")


@case
def a_test_that_fails_because_it_is_stopped_is_said_to_be_cut_short():
    lab = lab_with_a_spare_rig()
    lab.write_trace("t", passed=False, evaluations=[])
    lab.write_driver(t="trap 'cat t; exit 1' TERM; sleep 60 & touch started; wait")
    mcdc = lab.start()
    lab.wait_for("started")
    terminate(mcdc).expect_in_report(
        "t: FAILED on r1",
        "t on r1: not evidence: the driver was cut short: ",
    )


run_cases()
