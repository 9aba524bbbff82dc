#!/usr/bin/env python3
"""Sets rigs aside through the built program."""
import re
from bench import Lab, case, evaluation, run_cases

SAVING = ("--results", "saved")
TESTS = ["tt", "ft", "tf", "tt2"]


def after_r1_has_got_tt2_dropped():
    """Returns the lab, in which r2 has run tf since, and the report that trusts both rigs."""
    lab = Lab(["tt", "ft"])
    unknown = {"decision": "e", "values": {"x": True}, "outcome": True}
    lab.write_trace("tt", evaluations=[evaluation("tt"), unknown])
    lab.run(1, *SAVING).expect_report("""\
Build B: 1 of 2 conditions shown

Evidence pairs
  d: a
    a=T b=T -> T  (tt on r1)
    a=F b=T -> F  (ft on r1)

Conditions lacking a pair
  d: b
    a=T b=T -> T  (tt on r1)
    another test has to observe a=T b=F -> F

Tests
  tt: passed on r1
  ft: passed on r1

Warnings
  tt on r1: not evidence: the plan has no decision named "e"
""")

    lab.write_plan(TESTS, rigs={"r2": ["s"]}, seconds={"tt2": 900})
    trusting = lab.run(0, *SAVING).expect_report("""\
Build B: 2 of 2 conditions shown

Evidence pairs
  d: a
    a=T b=T -> T  (tt on r1)
    a=F b=T -> F  (ft on r1)
  d: b
    a=T b=T -> T  (tt on r1)
    a=T b=F -> F  (tf on r2)

Tests
  tt: passed on r1
  ft: passed on r1
  tf: passed on r2
  tt2: dropped, as all that it was predicted to show is shown

Warnings
  tt on r1: not evidence: the plan has no decision named "e"
""")
    return lab, trusting.report


@case
def a_dropped_test_runs_once_its_partner_is_set_aside():
    lab, trusting = after_r1_has_got_tt2_dropped()
    lab.write_plan(TESTS, rigs={"r1": ["s"], "r2": ["s"]}, seconds={"tt2": 900})
    before = {path: path.read_bytes() for path in (lab.folder / "saved").iterdir()}
    mcdc = lab.run(1, *SAVING, "--distrust", "r1").expect_report("""\
Build B: 1 of 2 conditions shown

Evidence pairs
  d: b
    a=T b=F -> F  (tf on r2)
    a=T b=T -> T  (tt2 on r2)

Conditions lacking a pair
  d: a
    a=T b=T -> T  (tt2 on r2)
    another test has to observe a=F b=T -> F

Tests
  tt: set aside, as r1 is distrusted
  ft: set aside, as r1 is distrusted
  tf: passed on r2
  tt2: passed on r2
""")
    assert mcdc.errors == "mcdc: took in 3 saved results\nr2: configuring s\nr2: running tt2\n"
    assert all(path.read_bytes() == contents for path, contents in before.items())

    # The option isn't saved.
    lab.write_driver("exit 9", "exit 9")
    lab.run(0, *SAVING).expect_report(re.sub("tt2: dropped.*", "tt2: passed on r2", trusting))


@case
def every_rig_can_be_distrusted_even_one_that_has_left_the_plan():
    lab, _ = after_r1_has_got_tt2_dropped()
    lab.run(1, *SAVING, "--distrust", "r1")
    lab.write_plan(TESTS + ["ft2"], rigs={"r2": ["s"]})
    lab.run(1, *SAVING, "--distrust", "r1", "--distrust", "r2").expect_report("""\
Build B: 0 of 2 conditions shown

Conditions lacking a pair
  d: a
    no passing test observed values at which it decides the outcome
  d: b
    no passing test observed values at which it decides the outcome

Tests
  tt: set aside, as r1 is distrusted
  ft: set aside, as r1 is distrusted
  tf: set aside, as r2 is distrusted
  tt2: set aside, as r2 is distrusted
  ft2: has no result, as no rig could run it
""")


@case
def a_failure_that_was_cut_short_loses_its_warning_only_while_its_rig_is_distrusted():
    lab = Lab()
    lab.write_driver(f="cat f; exec sleep 20")
    lab.write_trace("f", passed=False)
    first = lab.run(1, *SAVING, "--timeout", "2s").expect_report("""\
Build B: 0 of 1 condition shown

Conditions lacking a pair
  d: a
    a=T -> T  (t on r1)
    another test has to observe a=F -> F

Tests
  t: passed on r1
  f: FAILED on r1

Warnings
  f on r1: not evidence: the driver was cut short: it timed out
""")
    assert "took in 0 saved results" in first.errors

    without = lab.run(1, *SAVING, "--distrust", "r1").expect_report("""\
Build B: 0 of 1 condition shown

Conditions lacking a pair
  d: a
    no passing test observed values at which it decides the outcome

Tests
  t: set aside, as r1 is distrusted
  f: FAILED on r1
""")
    assert "took in 2 saved results" in without.errors
    assert "took in 2 saved results" in lab.run(1, *SAVING).expect_report(first.report).errors


@case
def a_rig_that_nothing_names_is_refused():
    lab, _ = after_r1_has_got_tt2_dropped()
    assert "r9" in lab.run(2, *SAVING, "--distrust", "r1", "--distrust", "r9").expect_report("").errors


@case
def a_test_has_no_result_if_only_a_distrusted_rig_has_its_setup():
    lab = Lab(["tt", "ft", "tf"], rigs={"r1": ["s", "cold"], "r2": ["s"]}, setups={"tf": "cold"})
    lab.run(1, "--distrust", "r1").expect_report("""\
Build B: 1 of 2 conditions shown

Evidence pairs
  d: a
    a=T b=T -> T  (tt on r2)
    a=F b=T -> F  (ft on r2)

Conditions lacking a pair
  d: b
    a=T b=T -> T  (tt on r2)
    another test has to observe a=T b=F -> F

Tests
  tt: passed on r2
  ft: passed on r2
  tf: has no result, as no rig could run it
""")


run_cases()
