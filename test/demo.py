#!/usr/bin/env python3
"""Runs README.md's examples through the built program."""
from bench import DEMO, Lab, case, run_cases

PLAN, DRIVER = DEMO / "plan.json", DEMO / "rig.sh"


@case
def the_demo_shows_four_conditions_of_five():
    Lab().run(1, plan=PLAN, driver=DRIVER).expect_in_report(
        "Build fwc-4.2.1: 4 of 5 conditions shown",
        "gear_up=F low=T flaps=F -> F  (go-around on iron-bird)",
        "another test has to observe high_aoa=T on_ground=T -> F",
        "gear-down: passed on iron-bird, but not as predicted",
        "long-final: dropped",
    )


@case
def it_is_carried_on_with_a_mended_test_and_then_without_a_rig():
    lab = Lab()
    lab.run(1, "--results", "saved", plan=PLAN, driver=DRIVER)
    lab.write("plan.json", PLAN.read_text().replace("tailwind", "tailwind-2"))
    mended = lab.run(0, "--results", "saved", driver=DRIVER).expect_in_report(
        "Build fwc-4.2.1: 5 of 5 conditions shown",
        "tailwind on iron-bird: it failed, and is no longer in the plan",
    )
    assert "mcdc: took in 6 saved results" in mended.errors and mended.errors.count(": running ") == 1

    without = lab.run(1, "--results", "saved", "--distrust", "bench", driver=DRIVER).expect_in_report(
        "Build fwc-4.2.1: 1 of 5 conditions shown",
        "level: set aside, as bench is distrusted",
        "slow-flight: set aside, as bench is distrusted",
    )
    assert "mcdc: took in 7 saved results" in without.errors


run_cases()
