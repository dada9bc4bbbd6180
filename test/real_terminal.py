#!/usr/bin/env python3
"""Tries the built program on awkward models, with real terminals, signals and processes."""
import signal
import sys
import time
from pathlib import Path

from harness import check, finish, phase, prepare, start, study

MODEL = Path(__file__).resolve().parent / "awkward_model.py"


def start_awkward(habit, options="", phase_count=3, prompt="READY>", **fields):
    """Returns the folder where the model keeps its logs, and the driver."""
    phases = [phase(f"P{n}", 20, min_green=5) for n in range(phase_count)]
    folder = prepare(study(phases, prompt=prompt, refusals=[], **fields))
    return folder, start(folder, f"-q {options}", [sys.executable, "-S", MODEL, habit, str(phase_count)])


def numbers_in(file):
    return [[int(word) for word in line.split()] for line in file.read_text().splitlines()]


def is_running(pid):
    try:
        return Path(f"/proc/{pid}/stat").read_text().rpartition(")")[2].split()[0] != "Z"
    except (FileNotFoundError, ProcessLookupError):
        return False


def survivors(folder):
    return [pid for [pid] in numbers_in(folder / "pids") if is_running(pid)]


def wait_for(condition):
    deadline = time.monotonic() + 20
    while not condition():
        assert time.monotonic() < deadline, "it didn't happen in time"
        time.sleep(0.02)


def sound_results(folder, driver):
    """Checks the recommendations against the model's own log, and returns the output."""
    run = finish(driver, timeout=100)
    assert run.returncode == 0, run
    assert not survivors(folder)

    runs = numbers_in(folder / "runs")
    assert all(sum(greens) == 20 * len(greens) and min(greens) >= 5 for _, *greens in runs)
    rows = [line.split()[:-2] for line in run.stdout.splitlines()[6:]]
    assert rows
    for row in rows:
        [_, fresh] = [pid for pid, *greens in runs if greens == list(map(int, row))]
        assert [pid for pid, *_ in runs].count(fresh) == 1
    return run.stdout


@check
def raw_mode_with_its_own_echo_and_a_byte_at_a_time_makes_no_difference():
    assert sound_results(*start_awkward("teletype", "-b 20")) == sound_results(*start_awkward("plain", "-b 20"))


@check
def the_search_carries_on_after_a_breakdown_and_nothing_of_the_old_session_is_left():
    for habit, options in [("crashes", "-b 20"), ("floods", "-b 5 --timeout 60s"), ("clings", "-b 5 --timeout 3s")]:
        assert " 0 unanswered" not in sound_results(*start_awkward(habit, options)), habit


@check
def nothing_is_left_if_the_study_does_not_fit_the_first_prompt_or_report():
    for mistake in [{"prompt": "OK>"}, {"pedestrian_wait": ["PEDS #"]}]:
        folder, driver = start_awkward("clings", "--timeout 3s", **mistake)
        assert driver.wait(timeout=100) == 3
        assert not survivors(folder)


@check
def nothing_is_left_or_recommended_if_the_driver_is_stopped_while_the_model_hangs():
    for stop in [signal.SIGINT, signal.SIGHUP, signal.SIGTERM]:
        signal.signal(stop, signal.SIG_DFL)  # The driver would inherit a signal that's ignored here.
    for stop in [signal.SIGINT, signal.SIGHUP, signal.SIGTERM, signal.SIGKILL]:
        folder, driver = start_awkward("clings")
        wait_for((folder / "hangs").exists)
        driver.send_signal(stop)
        assert driver.wait() == -stop
        wait_for(lambda: not survivors(folder))
        assert driver.stdout.read() == ""


@check
def a_junction_and_a_budget_may_be_far_larger_than_real_ones():
    folder, driver = start_awkward("plain", "-b 5000", phase_count=16)
    sound_results(folder, driver)
    assert 4999 <= len(numbers_in(folder / "runs")) <= 5000
