#!/usr/bin/env python3
"""Carries campaigns on through the built program, with real drivers, files and kills."""
import os, subprocess
from signal import SIGKILL
from bench import Lab, case, evaluation, run_cases

SAVING = ("--results", "saved")


def with_e(test, x):
    """The test's evaluations, if it also evaluates the decision e."""
    return [evaluation(test), {"decision": "e", "values": {"x": x}, "outcome": x}]


def after_tf_has_failed():
    """Returns the lab, and the report of its first campaign."""
    lab = Lab(["tt", "ft", "tf"])
    lab.write_trace("tt", evaluations=with_e("tt", True))
    lab.write_trace("tf", passed=False)
    first = lab.run(1, *SAVING).expect_report("""\
Build B: 1 of 2 conditions shown

Evidence pairs
  d: a
    a=T b=T -> T  (tt on r1)
    a=F b=T -> F  (ft on r1)

Conditions lacking a pair
  d: b
    a=T b=T -> T  (tt on r1)
    another test has to observe a=T b=F -> F

Tests
  tt: passed on r1
  ft: passed on r1
  tf: FAILED on r1

Warnings
  tt on r1: not evidence: the plan has no decision named "e"
""")
    return lab, first.report


@case
def with_nothing_left_to_run_broken_rigs_make_no_difference():
    lab, report = after_tf_has_failed()
    lab.write_driver("exit 9", "exit 9")
    assert lab.run(1, *SAVING).expect_report(report).errors == "mcdc: took in 3 saved results\n"


@case
def a_folder_is_refused_for_another_build_and_still_serves_its_own():
    lab, report = after_tf_has_failed()
    lab.write_plan(["tt", "ft", "tf"], build="C")
    refused = lab.run(2, *SAVING).expect_report("")
    assert 'for build "B", but the plan is for "C"' in refused.errors
    lab.write_plan(["tt", "ft", "tf"])
    lab.run(1, *SAVING).expect_report(report)


@case
def saved_results_count_as_rigs_tests_and_decisions_come_and_go():
    lab, _ = after_tf_has_failed()

    # The failed test gets no second chance on a new rig, but the quicker of two new tests runs.
    lab.write_plan(["tt", "ft", "tf", "tf2", "tf3"], rigs={"r2": ["s"]}, seconds={"tf3": 900})
    lab.write_trace("tf2", evaluations=with_e("tf2", False))
    lab.run(0, *SAVING).expect_report("""\
Build B: 2 of 2 conditions shown

Evidence pairs
  d: a
    a=T b=T -> T  (tt on r1)
    a=F b=T -> F  (ft on r1)
  d: b
    a=T b=T -> T  (tt on r1)
    a=T b=F -> F  (tf2 on r2)

Tests
  tt: passed on r1
  ft: passed on r1
  tf: FAILED on r1
  tf2: passed on r2
  tf3: dropped, as all that it was predicted to show is shown

Warnings
  tt on r1: not evidence: the plan has no decision named "e"
  tf2 on r2: not evidence: the plan has no decision named "e"
""")

    # A decision comes, and two tests go.
    lab.write_plan(["tt", "tf2", "tf3"], rigs={"r2": ["s"]}, seconds={"tf3": 900},
                   decisions=[{"name": "e", "expression": "x"}])
    lab.write_driver("exit 9", "exit 9")
    lab.run(1, *SAVING).expect_report("""\
Build B: 2 of 3 conditions shown

Evidence pairs
  d: b
    a=T b=T -> T  (tt on r1)
    a=T b=F -> F  (tf2 on r2)
  e: x
    x=T -> T  (tt on r1)
    x=F -> F  (tf2 on r2)

Conditions lacking a pair
  d: a
    a=T b=T -> T  (tt on r1)
    another test has to observe a=F b=T -> F

Tests
  tt: passed on r1, but not as predicted
  tf2: passed on r2, but not as predicted
  tf3: dropped, as all that it was predicted to show is shown

Warnings
  tf on r1: it failed, and is no longer in the plan
""")


@case
def a_failure_on_the_wrong_build_is_kept_though_its_test_then_passes():
    lab = Lab(["tt", "ft"])
    lab.write_trace("tt", build="old", passed=False, evaluations=[])
    lab.run(1, *SAVING).expect_report("""\
Build B: 0 of 2 conditions shown

Conditions lacking a pair
  d: a
    no passing test observed values at which it decides the outcome
  d: b
    no passing test observed values at which it decides the outcome

Tests
  tt: has no result, as no rig could run it
  ft: has no result, as no rig could run it

Warnings
  tt on r1: it failed on the wrong build, "old"
""")

    lab.write_trace("tt")
    lab.run(1, *SAVING).expect_report("""\
Build B: 1 of 2 conditions shown

Evidence pairs
  d: a
    a=T b=T -> T  (tt on r1)
    a=F b=T -> F  (ft on r1)

Conditions lacking a pair
  d: b
    a=T b=T -> T  (tt on r1)
    another test has to observe a=T b=F -> F

Tests
  tt: passed on r1
  ft: passed on r1

Warnings
  tt on r1: it failed on the wrong build, "old"
""")


@case
def without_a_folder_nothing_is_saved():
    lab = Lab(["tt", "ft"])
    lab.write_trace("tt", test="", passed=False, evaluations=[])
    before = sorted(os.listdir(lab.folder))
    lab.run(1).expect_report("""\
Build B: 0 of 2 conditions shown

Conditions lacking a pair
  d: a
    a=F b=T -> F  (ft on r1)
    another test has to observe a=T b=T -> T
  d: b
    no passing test observed values at which it decides the outcome

Tests
  tt: FAILED on r1
  ft: passed on r1

Warnings
  tt on r1: not evidence: the trace names no test
""")
    assert sorted(os.listdir(lab.folder)) == before


@case
def what_the_drivers_of_a_killed_mcdc_leave_running_does_not_hold_the_folder():
    lab = Lab(["tt", "ft"])
    linger = "timeout 30 sh -c 'until [ -e over ]; do sleep 0.05; done'"
    lab.write_driver(f"{linger} > /dev/null 2>&1 &", ft=f"{linger}; cat ft")
    nested = ("--results", "all/of/them")
    mcdc = lab.start(*nested, stderr=subprocess.DEVNULL)
    lab.wait_for_run("ft")
    assert "another mcdc is using" in lab.run(2, *nested).expect_report("").errors
    mcdc.send_signal(SIGKILL)
    mcdc.finish(-SIGKILL)

    lab.write_driver(tt="exit 1")
    lab.run(1, *nested).expect_in_report("tt: passed on r1\n  ft: passed on r1")
    lab.write("over", "")


@case
def ordinary_tools_can_check_a_result_and_get_its_trace_back():
    lab = Lab()
    lab.run(0, *SAVING)
    subprocess.run("""
      set -e
      file=$(grep -l '^{"test":"t","rig":' saved/*.mcdc)
      tail -n +3 "$file" | cmp - t
      head -n 1 "$file" | grep -q "$(tail -n +2 "$file" | sha256sum | cut -c 1-64)"
    """, shell=True, check=True, cwd=lab.folder)


@case
def a_save_that_is_cut_off_by_a_limit_on_file_size_leaves_nothing_that_counts():
    lab = Lab(["tt", "ft"])
    lab.write_trace("tt", log="." * 100_000)
    limited = lab.run(4, *SAVING, launcher=["sh", "-c", 'ulimit -f 90; exec "$@"', "sh"])
    limited.expect_in_report("tt: passed on r1\n  ft: still waiting")
    assert "can't be saved" in limited.errors
    assert lab.run(1, *SAVING).errors.startswith("mcdc: took in 0 saved results\n")


def expect_no_save_after(lab, change, name, others):
    """While f runs, `change` makes the name lead to another folder, and moves mcdc's own to old."""
    lab.write_driver(f=f"{change}; cat f")
    lab.write_trace("f", passed=False)
    mcdc = lab.run(4, "--results", name).expect_report("""\
Build B: 0 of 1 condition shown

Conditions lacking a pair
  d: a
    a=T -> T  (t on r1)
    another test has to observe a=F -> F

Tests
  t: passed on r1
  f: FAILED on r1
""")
    assert "can't be saved" in mcdc.errors
    assert os.listdir(lab.folder / name) == others
    assert os.listdir(lab.folder / "old") == ["result-000001.mcdc"]


@case
def a_folder_that_is_replaced_gets_no_result():
    expect_no_save_after(Lab(), "mv saved old; mkdir saved", "saved", others=[])


@case
def nor_does_a_copy_that_takes_its_place():
    expect_no_save_after(Lab(), "mv saved old; cp -a old saved", "saved", others=["result-000001.mcdc"])


@case
def nor_does_the_folder_that_a_link_comes_to_lead_to():
    lab = Lab()
    (lab.folder / "old").mkdir()
    (lab.folder / "current").symlink_to("old")
    expect_no_save_after(lab, "mkdir new; rm current; ln -s new current", "current", others=[])


@case
def a_link_with_the_name_of_the_hidden_file_gets_no_result_overwritten():
    lab = Lab()
    lab.write_driver(f="ln -s result-000002.mcdc saved/.mcdc-write-check; cat f")
    first = lab.run(0, *SAVING)
    assert "took in 0 saved results" in first.errors
    lab.write_driver(run="exit 9")
    for _ in range(2):
        assert "took in 2 saved results" in lab.run(0, *SAVING).expect_report(first.report).errors


run_cases()
