#!/usr/bin/env python3
"""Tries the built program on awkward models, with real terminals, signals and processes."""
import json
import os
import signal
import subprocess
import sys
import tempfile
import time
from pathlib import Path

MODEL = Path(__file__).resolve().parent / "awkward_model.py"
TOP = os.getcwd()


def start(habit, options, phase_count=3, **dialogue):
    os.chdir(tempfile.mkdtemp(dir=TOP))
    study = {
        "cycle": 25 * phase_count,
        "phases": [{"name": f"P{n}", "green": 20, "min_green": 5, "gap": 5} for n in range(phase_count)],
        "dialogue": {
            "prompt": "READY>",
            "set_green": [{"type": "SET {phase} {seconds}"}],
            "run": [{"type": "RUN"}],
            "refusals": [],
            "vehicle_delay": ["DELAY #"],
            "pedestrian_wait": ["WAIT #"],
            **dialogue,
        },
    }
    Path("study.json").write_text(json.dumps(study))
    model = [sys.executable, "-S", MODEL, habit, str(phase_count)]
    command = [os.environ["PROGRAM"], "-q", "-s", "study.json", *options.split(), *model]
    return subprocess.Popen(command, stdout=subprocess.PIPE, text=True)


def numbers_in(file):
    return [[int(word) for word in line.split()] for line in Path(file).read_text().splitlines()]


def is_running(pid):
    try:
        return Path(f"/proc/{pid}/stat").read_text().rpartition(")")[2].split()[0] != "Z"
    except (FileNotFoundError, ProcessLookupError):
        return False


def survivors():
    return [pid for [pid] in numbers_in("pids") if is_running(pid)]


def wait_for(condition):
    deadline = time.monotonic() + 20
    while not condition():
        assert time.monotonic() < deadline, "it didn't happen in time"
        time.sleep(0.02)


def finish(driver):
    """Checks the recommendations against the model's own log, and returns the output."""
    output = driver.communicate(timeout=100)[0]
    assert driver.returncode == 0, output
    assert not survivors()

    runs = numbers_in("runs")
    assert all(sum(greens) == 20 * len(greens) and min(greens) >= 5 for _, *greens in runs)
    rows = [line.split()[:-2] for line in output.splitlines()[6:]]
    assert rows
    for row in rows:
        [_, fresh] = [pid for pid, *greens in runs if greens == list(map(int, row))]
        assert [pid for pid, *_ in runs].count(fresh) == 1
    return output


# Raw mode, an echo of its own and a byte at a time make no difference.
assert finish(start("teletype", "-b 20")) == finish(start("plain", "-b 20"))

# The search carries on in a new session, and nothing of the old one is left.
for habit, options in [("crashes", "-b 20"), ("floods", "-b 5 --timeout 60s"), ("clings", "-b 5 --timeout 3s")]:
    assert " 0 unanswered" not in finish(start(habit, options)), habit

# Nor is anything left if the study doesn't fit the model's first prompt, or its first report.
for mistake in [{"prompt": "OK>"}, {"pedestrian_wait": ["PEDS #"]}]:
    assert start("clings", "--timeout 3s", **mistake).wait(timeout=100) == 3
    assert not survivors()

# Or if the driver is stopped while the model hangs, and then it recommends nothing.
for stop in [signal.SIGINT, signal.SIGHUP, signal.SIGTERM]:
    signal.signal(stop, signal.SIG_DFL)  # The driver would inherit a signal that's ignored here.
for stop in [signal.SIGINT, signal.SIGHUP, signal.SIGTERM, signal.SIGKILL]:
    driver = start("clings", "")
    wait_for(Path("hangs").exists)
    driver.send_signal(stop)
    assert driver.wait() == -stop
    wait_for(lambda: not survivors())
    assert driver.stdout.read() == ""

# A junction and a budget far larger than real ones.
finish(start("plain", "-b 5000", phase_count=16))
assert 4999 <= len(numbers_in("runs")) <= 5000
