"""What the scripts share: a lab to run the built program in, and a way to run their cases."""
import json, os, re, signal, subprocess, sys, tempfile, time, traceback
from concurrent.futures import ThreadPoolExecutor
from pathlib import Path

DEMO = Path(__file__).resolve().parent.parent / "demo"
CASES = []


def case(function):
    CASES.append(function)
    return function


def run_cases(at_once=False):
    # If the script began with Ctrl-C ignored, mcdc mustn't inherit that.
    signal.signal(signal.SIGINT, signal.default_int_handler)

    with ThreadPoolExecutor(len(CASES) if at_once else 1) as pool:
        endings = [(each.__name__, pool.submit(each)) for each in CASES]
    errors = [(name, ended.exception()) for name, ended in endings if ended.exception()]
    for name, error in errors:
        print(f"{name} failed:", file=sys.stderr)
        traceback.print_exception(type(error), error, error.__traceback__)
    sys.exit(1 if errors else 0)


def values(test):
    """A test's name begins with the values that it gives to a and any b, as in t, ft or tf2."""
    return {name: letter == "t" for name, letter in zip("ab", re.match("[tf]+", test)[0])}


def evaluation(test):
    return {"decision": "d", "values": values(test), "outcome": all(values(test).values())}


class Lab:
    """A new folder, with a plan, a trace for each test and a driver that prints it."""

    def __init__(self, tests=("t", "f"), **plan):
        self.folder = Path(tempfile.mkdtemp(prefix="lab-", dir="."))
        self.write("jobs", "")
        self.write_plan(tests, **plan)
        self.write_driver()

    def write(self, name, text):
        (self.folder / name).write_text(text)

    def read(self, name):
        return (self.folder / name).read_text()

    def has(self, name):
        return (self.folder / name).exists()

    def write_plan(self, tests, rigs={"r1": ["s"]}, build="B", setups={}, seconds={}, decisions=()):
        """Also gives each test a trace that passes as predicted.

        The decision d is `a` or `a and b`, as the tests' names have it, and `decisions` are others.
        A test needs the setup s and takes a minute, unless `setups` or `seconds` has its name.
        """
        self.write("plan.json", json.dumps({
            "build": build,
            "decisions": [{"name": "d", "expression": " and ".join(values(tests[0]))}, *decisions],
            "rigs": [{"name": rig, "setups": own} for rig, own in rigs.items()],
            "tests": [{"name": test, "setup": setups.get(test, "s"), "seconds": seconds.get(test, 60),
                       "predicts": [{"decision": "d", "values": values(test)}]} for test in tests],
        }))
        for test in tests:
            self.write_trace(test, build=build)

    def write_trace(self, name, passed=True, **fields):
        """The verdict comes last, so it's lost unless all of the trace is read."""
        trace = {"test": name, "build": "B", "evaluations": [evaluation(name)], **fields}
        self.write(name, json.dumps({**trace, "passed": passed}))

    def write_driver(self, configure="", run='cat "$2"', **scripts):
        """Each of these is a shell script, which gets the rig and then the setup or the test.

        A test that's named in `scripts` runs its own in place of `run`.
        """
        arms = "".join(f"{test}) {script}\n;;\n" for test, script in {**scripts, "*": run}.items())
        self.write("configure", f'echo configure "$@" >> jobs\n{configure}\n')
        self.write("run", f'echo run "$@" >> jobs\ncase $2 in\n{arms}esac\n')

    def runs_of(self, test):
        return len(re.findall(f"^run .* {test}$", self.read("jobs"), re.MULTILINE))

    def wait_for(self, name):
        wait_until(lambda: self.has(name), f"the file {name}")

    def wait_for_run(self, test):
        wait_until(lambda: self.runs_of(test), f"a run of {test}")

    def start(self, *options, plan="plan.json", driver="sh", launcher=(), stderr=subprocess.PIPE):
        command = [*launcher, os.environ["PROGRAM"], plan, "--driver", driver, *options]
        return Mcdc(command, cwd=self.folder, text=True, stdout=subprocess.PIPE, stderr=stderr)

    def run(self, code, *options, **how):
        return self.start(*options, **how).finish(code)


class Mcdc(subprocess.Popen):
    """One invocation. Once it has finished, it has its `report` and its `errors`."""

    def finish(self, code, timeout=60):
        """Waits for mcdc to exit with this code, which is negative for a signal."""
        try:
            self.report, self.errors = self.communicate(timeout=timeout)
        finally:
            self.kill()
        assert self.returncode == code, (self.returncode, self.report, self.errors)
        return self

    def expect_report(self, report):
        assert self.report == report, self.report
        return self

    def expect_in_report(self, *texts):
        for text in texts:
            assert text in self.report, f"expected {text!r} in:\n{self.report}"
        return self


def wait_until(is_ready, what):
    deadline = time.monotonic() + 30
    while not is_ready():
        assert time.monotonic() < deadline, f"gave up waiting for {what}"
        time.sleep(0.01)
