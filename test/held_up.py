#!/usr/bin/env python3
"""Holds up or interrupts the built program while real drivers run."""
import os, time
from signal import SIGCONT, SIGINT, SIGSTOP
from bench import Lab, case, evaluation, run_cases

SHOWN = """\
Build B: 1 of 1 condition shown

Evidence pairs
  d: a
    a=T -> T  (t on r1)
    a=F -> F  (f on r1)

Tests
  t: passed on r1
  f: passed on r1
"""

STOPPING = "mcdc: stopping, and drivers have up to 10 seconds\n"

# A trace with these doesn't fit in a pipe, so its driver has to wait for mcdc.
MANY = [evaluation("t")] * 40_000

UNTIL_FULL = "until [ -e full ]; do sleep 0.05; done"


def lab_with_two_rigs():
    """t runs on r1, and f on r2."""
    return Lab(rigs={"r1": ["s"], "r2": ["cold"]}, setups={"f": "cold"})


def suspend(mcdc, seconds):
    mcdc.send_signal(SIGSTOP)
    time.sleep(seconds)
    mcdc.send_signal(SIGCONT)


def press_ctrl_c(mcdc, times, apart):
    for _ in range(times):
        mcdc.send_signal(SIGINT)
        time.sleep(apart)


def fill(lab, pipe):
    """Leaves no room in the pipe, as a paused pager would, and then tells the lab's drivers."""
    with open(f"/proc/self/fd/{pipe}", "wb", buffering=0) as file:
        os.set_blocking(file.fileno(), False)
        while file.write(b"\n"):
            pass
    lab.write("full", "")


def suspended(passed):
    lab = Lab()
    lab.write_driver(t="sleep 1; cat t")
    lab.write_trace("t", passed, evaluations=MANY)
    mcdc = lab.start("--timeout", "5s")
    lab.wait_for_run("t")
    suspend(mcdc, 6)
    return mcdc


@case
def suspension_loses_no_pass():
    suspended(passed=True).finish(0).expect_report(SHOWN)


@case
def suspension_loses_no_failure():
    report = suspended(passed=False).finish(1).report
    assert report.endswith("Tests\n  t: FAILED on r1\n  f: passed on r1\n"), report


@case
def unread_errors_lose_no_failure():
    # mcdc is held up as it tells of r2's fault.
    lab = lab_with_two_rigs()
    lab.write_driver(t=f"{UNTIL_FULL}; sleep 1; cat t", f=f"{UNTIL_FULL}; exit 1")
    lab.write_trace("t", passed=False, evaluations=MANY)
    reader, writer = os.pipe()
    mcdc = lab.start("--timeout", "5s", stderr=writer)
    lab.wait_for_run("t")
    lab.wait_for_run("f")
    fill(lab, writer)
    time.sleep(6)
    os.read(reader, 1 << 20)
    mcdc.finish(1).expect_in_report("t: FAILED on r1")
    assert "timed out" not in mcdc.report, mcdc.report


@case
def a_hang_is_still_stopped():
    lab = Lab()
    lab.write_driver(f="exec sleep 20")
    lab.write_trace("t", passed=False, evaluations=MANY)
    mcdc = lab.start("--timeout", "2s")
    lab.wait_for_run("f")
    suspend(mcdc, 3)
    mcdc.finish(1).expect_report("""\
Build B: 0 of 1 condition shown

Conditions lacking a pair
  d: a
    no passing test observed values at which it decides the outcome

Tests
  t: FAILED on r1
  f: has no result, as no rig could run it

Warnings
  f on r1: couldn't run: it timed out
""")


@case
def a_late_filter_has_its_second():
    # The driver has exited, and what it left is about to print its trace.
    lab = Lab()
    lab.write_driver(t="(sleep 0.1; touch left; until [ -e held ]; do sleep 0.01; done; cat t) &")
    lab.write_trace("t", passed=False, evaluations=MANY)
    mcdc = lab.start()
    lab.wait_for("left")
    mcdc.send_signal(SIGSTOP)
    lab.write("held", "")
    suspend(mcdc, 2)
    mcdc.finish(1).expect_in_report("t: FAILED on r1")


@case
def a_stopping_driver_has_its_time():
    lab = Lab()
    lab.write_driver(t="trap 'touch stopping; sleep 1; cat t; exit' TERM; sleep 60 & touch ready; wait")
    lab.write_trace("t", passed=False, evaluations=MANY)
    mcdc = lab.start()
    lab.wait_for("ready")
    mcdc.send_signal(SIGINT)
    lab.wait_for("stopping")
    suspend(mcdc, 11)
    mcdc.finish(-SIGINT).expect_in_report("t: FAILED on r1")


@case
def a_waiting_trace_is_read_before_its_driver_is_stopped():
    lab = Lab()
    lab.write_driver(t="sleep 1; cat t")
    lab.write_trace("t", passed=False, evaluations=MANY)
    mcdc = lab.start()
    lab.wait_for_run("t")
    mcdc.send_signal(SIGSTOP)
    time.sleep(2)
    mcdc.send_signal(SIGINT)
    mcdc.send_signal(SIGCONT)
    mcdc.finish(-SIGINT).expect_in_report("t: FAILED on r1")


def slow_to_stop(**how):
    """Returns once f has printed its failure. It then takes five seconds to end."""
    lab = Lab()
    lab.write_driver(f="trap '' TERM; cat f; touch printed; sleep 5; touch slept")
    lab.write_trace("f", passed=False)
    mcdc = lab.start("--results", "saved", **how)
    lab.wait_for("printed")
    return lab, mcdc


def expect_failure_kept(lab, mcdc):
    mcdc.finish(-SIGINT).expect_in_report("f: FAILED on r1")
    assert lab.has("slept")
    again = lab.run(1, "--results", "saved").expect_report(mcdc.report)
    assert again.errors == "mcdc: took in 2 saved results\n"


@case
def further_presses_change_nothing():
    def report_after(presses):
        lab, mcdc = slow_to_stop()
        press_ctrl_c(mcdc, presses, apart=1)
        assert os.read(mcdc.stderr.fileno(), 1000).decode().endswith("running f\n" + STOPPING)
        expect_failure_kept(lab, mcdc)
        return mcdc.report

    assert report_after(3) == report_after(1)


@case
def presses_during_a_hold_up_change_nothing():
    # mcdc is held up as it tells of r2's fault, and so can't act on any of them.
    lab = lab_with_two_rigs()
    lab.write_driver(t="cat t; touch printed; sleep 20", f=f"{UNTIL_FULL}; touch fault; exit 1")
    lab.write_trace("t", passed=False)
    reader, writer = os.pipe()
    mcdc = lab.start(stderr=writer)
    lab.wait_for("printed")
    lab.wait_for_run("f")
    fill(lab, writer)
    lab.wait_for("fault")
    time.sleep(1)
    press_ctrl_c(mcdc, 3, apart=0.5)
    os.read(reader, 1 << 20)
    mcdc.finish(-SIGINT).expect_in_report("t: FAILED on r1")


@case
def saying_so_holds_nothing_up():
    reader, writer = os.pipe()
    lab, mcdc = slow_to_stop(stderr=writer)
    fill(lab, writer)
    press_ctrl_c(mcdc, 3, apart=0.5)
    expect_failure_kept(lab, mcdc)


@case
def presses_do_not_cut_the_report_short():
    for presses_before in [1, 0]:
        lab = Lab(decisions=[{"name": f"d{n}", "expression": "a"} for n in range(30_000)])
        lab.write_driver(f="sleep 2; cat f")
        mcdc = lab.start()
        lab.wait_for_run("f")
        press_ctrl_c(mcdc, presses_before, apart=0)
        os.read(mcdc.stdout.fileno(), 1)
        press_ctrl_c(mcdc, 3, apart=0.5)
        mcdc.finish(-SIGINT).expect_in_report("Tests\n  t: passed on r1\n")


@case
def the_limit_holds_even_if_mcdc_is_stuck():
    lab = Lab()
    lab.write_driver(t=f"{UNTIL_FULL}; touch fault; exit 1")
    reader, writer = os.pipe()
    mcdc = lab.start(stderr=writer)
    lab.wait_for_run("t")
    fill(lab, writer)
    lab.wait_for("fault")
    time.sleep(1)
    pressed = time.monotonic()
    press_ctrl_c(mcdc, 2, apart=5)
    mcdc.finish(-SIGINT)
    assert 29.5 < time.monotonic() - pressed < 34


@case
def ctrl_c_stays_ignored_in_a_background_job():
    lab = Lab()
    lab.write_driver(t="sleep 1; cat t")
    mcdc = lab.start(launcher=["sh", "-c", 'trap "" INT; exec "$@"', "sh"])
    lab.wait_for_run("t")
    press_ctrl_c(mcdc, 2, apart=0.3)
    mcdc.finish(0).expect_report(SHOWN)
    assert STOPPING not in mcdc.errors


run_cases(at_once=True)  # They mostly wait.
