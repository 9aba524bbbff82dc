#!/usr/bin/env python3
"""Holds up or interrupts the built program while real drivers run."""
import json, os, signal, subprocess, time
from concurrent.futures import ThreadPoolExecutor
from pathlib import Path

SHOWN = """\
Build B: 1 of 1 condition shown

Evidence pairs
  d: a
    a=T -> T  (t on r1)
    a=F -> F  (f on r1)

Tests
  t: passed on r1
  f: passed on r1
"""


def trace(test, passed, evaluations=1):
    """The verdict comes last, so it's lost unless all of the trace is read."""
    seen = {"decision": "d", "values": {"a": test == "t"}, "outcome": test == "t"}
    return json.dumps({"test": test, "build": "B", "evaluations": [seen] * evaluations, "passed": passed})


class Lab:
    """The tests t and f pass at once, unless they're given a script. f needs the last rig."""

    def __init__(self, folder, rigs=("r1",), **scripts):
        self.folder = Path(folder)
        self.folder.mkdir()
        self.write("plan.json", json.dumps({
            "build": "B",
            "decisions": [{"name": "d", "expression": "a"}],
            "rigs": [{"name": rig, "setups": [rig]} for rig in rigs],
            "tests": [{"name": name, "setup": rig, "predicts": [{"decision": "d", "values": {"a": a}}]}
                      for name, rig, a in [("t", rigs[0], True), ("f", rigs[-1], False)]],
        }))
        self.write("configure", "")
        self.write("run", 'touch "$2.began"; . "./$2.sh"')
        for test in "tf":
            self.write(test, trace(test, True))
            self.write(f"{test}.sh", scripts.get(test, f"cat {test}"))

    def write(self, name, text):
        (self.folder / name).write_text(text + "\n")

    def has(self, name):
        return (self.folder / name).exists()

    def wait_for(self, name):
        deadline = time.monotonic() + 30
        while not self.has(name):
            assert time.monotonic() < deadline, f"{self.folder} has no {name}"
            time.sleep(0.01)

    def start(self, *options, stderr=subprocess.PIPE, launcher=()):
        command = [*launcher, os.environ["PROGRAM"], "plan.json", "--driver", "sh", *options]
        self.process = subprocess.Popen(
            command, cwd=self.folder, text=True, stdout=subprocess.PIPE, stderr=stderr)

    def suspend(self, seconds):
        self.process.send_signal(signal.SIGSTOP)
        time.sleep(seconds)
        self.process.send_signal(signal.SIGCONT)

    def press_ctrl_c(self, times, apart):
        for _ in range(times):
            self.process.send_signal(signal.SIGINT)
            time.sleep(apart)

    def finish(self, code):
        """Returns the report."""
        try:
            report, self.errors = self.process.communicate(timeout=60)
        finally:
            self.process.kill()
        assert self.process.returncode == code, (self.folder, self.process.returncode, report)
        return report


def fill(pipe):
    """Leaves no room in the pipe, as a paused pager would."""
    with open(f"/proc/self/fd/{pipe}", "wb", buffering=0) as file:
        os.set_blocking(file.fileno(), False)
        while file.write(b"\n"):
            pass


def suspended(passed):
    lab = Lab(f"suspended-{passed}", t="sleep 1; cat t")
    lab.write("t", trace("t", passed, 40_000))
    lab.start("--timeout", "5s")
    lab.wait_for("t.began")
    lab.suspend(6)
    return lab


def suspension_loses_no_pass():
    assert suspended(True).finish(0) == SHOWN


def suspension_loses_no_failure():
    assert suspended(False).finish(1).endswith("Tests\n  t: FAILED on r1\n  f: passed on r1\n")


def unread_errors_lose_no_failure():
    # mcdc is held up as it tells of r2's fault.
    lab = Lab("unread", ["r1", "r2"], t="until [ -e full ]; do sleep 0.05; done; sleep 1; cat t",
              f="until [ -e full ]; do sleep 0.05; done; exit 1")
    lab.write("t", trace("t", False, 40_000))
    reader, writer = os.pipe()
    lab.start("--timeout", "5s", stderr=writer)
    lab.wait_for("t.began")
    lab.wait_for("f.began")
    fill(writer)
    lab.write("full", "")
    time.sleep(6)
    os.read(reader, 1 << 20)
    report = lab.finish(1)
    assert "t: FAILED on r1" in report and "timed out" not in report, report


def a_hang_is_still_stopped():
    lab = Lab("hang", f="exec sleep 20")
    lab.write("t", trace("t", False, 40_000))
    lab.start("--timeout", "2s")
    lab.wait_for("f.began")
    lab.suspend(3)
    assert lab.finish(1) == """\
Build B: 0 of 1 condition shown

Conditions lacking a pair
  d: a
    no passing test observed values at which it decides the outcome

Tests
  t: FAILED on r1
  f: has no result, as no rig could run it

Warnings
  f on r1: couldn't run: it timed out
"""


def a_late_filter_has_its_second():
    # The driver has exited, and what it left is about to print its trace.
    lab = Lab("filter", t="(sleep 0.1; touch left; until [ -e held ]; do sleep 0.01; done; cat t) &")
    lab.write("t", trace("t", False, 40_000))
    lab.start()
    lab.wait_for("left")
    lab.process.send_signal(signal.SIGSTOP)
    lab.write("held", "")
    lab.suspend(2)
    assert "t: FAILED on r1" in lab.finish(1)


def a_stopping_driver_has_its_time():
    lab = Lab("grace", t="trap 'touch stopping; sleep 1; cat t; exit' TERM; sleep 60 & touch ready; wait")
    lab.write("t", trace("t", False, 40_000))
    lab.start()
    lab.wait_for("ready")
    lab.process.send_signal(signal.SIGINT)
    lab.wait_for("stopping")
    lab.suspend(11)
    assert "t: FAILED on r1" in lab.finish(-signal.SIGINT)


def a_waiting_trace_is_read_before_its_driver_is_stopped():
    lab = Lab("waiting", t="sleep 1; cat t")
    lab.write("t", trace("t", False, 40_000))
    lab.start()
    lab.wait_for("t.began")
    lab.process.send_signal(signal.SIGSTOP)
    time.sleep(2)
    lab.process.send_signal(signal.SIGINT)
    lab.process.send_signal(signal.SIGCONT)
    assert "t: FAILED on r1" in lab.finish(-signal.SIGINT)


STOPPING = "mcdc: stopping, and drivers have up to 10 seconds\n"


def slow_to_stop(folder, **options):
    """Returns once f has printed its failure. It then takes five seconds to end."""
    lab = Lab(folder, f="trap '' TERM; cat f; touch printed; sleep 5; touch slept")
    lab.write("f", trace("f", False))
    lab.start("--results", "saved", **options)
    lab.wait_for("printed")
    return lab


def expect_failure_kept(lab):
    report = lab.finish(-signal.SIGINT)
    assert lab.has("slept") and "f: FAILED on r1" in report, report
    lab.start("--results", "saved")
    assert lab.finish(1) == report and lab.errors == "mcdc: took in 2 saved results\n"
    return report


def further_presses_change_nothing():
    def report_after(presses):
        lab = slow_to_stop(f"presses-{presses}")
        lab.press_ctrl_c(presses, apart=1)
        assert os.read(lab.process.stderr.fileno(), 1000).decode().endswith("running f\n" + STOPPING)
        return expect_failure_kept(lab)

    assert report_after(3) == report_after(1)


def presses_during_a_hold_up_change_nothing():
    # mcdc is held up as it tells of r2's fault, and so can't act on any of them.
    lab = Lab("held-presses", ["r1", "r2"], t="cat t; touch printed; sleep 20",
              f="until [ -e full ]; do sleep 0.05; done; touch fault; exit 1")
    lab.write("t", trace("t", False))
    reader, writer = os.pipe()
    lab.start(stderr=writer)
    lab.wait_for("printed")
    lab.wait_for("f.began")
    fill(writer)
    lab.write("full", "")
    lab.wait_for("fault")
    time.sleep(1)
    lab.press_ctrl_c(3, apart=0.5)
    os.read(reader, 1 << 20)
    assert "t: FAILED on r1" in lab.finish(-signal.SIGINT)


def saying_so_holds_nothing_up():
    reader, writer = os.pipe()
    lab = slow_to_stop("unread-presses", stderr=writer)
    fill(writer)
    lab.press_ctrl_c(3, apart=0.5)
    expect_failure_kept(lab)


def presses_do_not_cut_the_report_short():
    for presses_before in [1, 0]:
        lab = Lab(f"report-{presses_before}", f="sleep 2; cat f")
        plan = json.loads((lab.folder / "plan.json").read_text())
        plan["decisions"] += [{"name": f"d{n}", "expression": "a"} for n in range(30_000)]
        lab.write("plan.json", json.dumps(plan))
        lab.start()
        lab.wait_for("f.began")
        lab.press_ctrl_c(presses_before, apart=0)
        os.read(lab.process.stdout.fileno(), 1)
        lab.press_ctrl_c(3, apart=0.5)
        assert "Tests\n  t: passed on r1\n" in lab.finish(-signal.SIGINT)


def the_limit_holds_even_if_mcdc_is_stuck():
    reader, writer = os.pipe()
    lab = Lab("limit", t="until [ -e full ]; do sleep 0.05; done; touch fault; exit 1")
    lab.start(stderr=writer)
    lab.wait_for("t.began")
    fill(writer)
    lab.write("full", "")
    lab.wait_for("fault")
    time.sleep(1)
    pressed = time.monotonic()
    lab.press_ctrl_c(2, apart=5)
    lab.finish(-signal.SIGINT)
    assert 29.5 < time.monotonic() - pressed < 34


def ctrl_c_stays_ignored_in_a_background_job():
    lab = Lab("ignored", t="sleep 1; cat t")
    lab.start(launcher=["sh", "-c", 'trap "" INT; exec "$@"', "sh"])
    lab.wait_for("t.began")
    lab.press_ctrl_c(2, apart=0.3)
    assert lab.finish(0) == SHOWN and STOPPING not in lab.errors


CASES = [
    suspension_loses_no_pass,
    suspension_loses_no_failure,
    unread_errors_lose_no_failure,
    a_hang_is_still_stopped,
    a_late_filter_has_its_second,
    a_stopping_driver_has_its_time,
    a_waiting_trace_is_read_before_its_driver_is_stopped,
    further_presses_change_nothing,
    presses_during_a_hold_up_change_nothing,
    saying_so_holds_nothing_up,
    presses_do_not_cut_the_report_short,
    the_limit_holds_even_if_mcdc_is_stuck,
    ctrl_c_stays_ignored_in_a_background_job,
]

# If this script began with Ctrl-C ignored, mcdc mustn't inherit that.
signal.signal(signal.SIGINT, signal.default_int_handler)

# The cases mostly wait, so they run at once.
with ThreadPoolExecutor(len(CASES)) as pool:
    errors = [(case.__name__, ended.exception())
              for case, ended in [(case, pool.submit(case)) for case in CASES]]
failed = [f"{name}: {error!r}" for name, error in errors if error]
assert not failed, "\n" + "\n".join(failed)
