#!/usr/bin/env python3
"""Checks that each model which unlocks on SIGHUP, or when a real terminal closes, does so under dials."""
import itertools
import json
import os
import signal
import subprocess
import sys
import tempfile
import time
from concurrent.futures import ThreadPoolExecutor
from pathlib import Path

signal.signal(signal.SIGHUP, signal.SIG_DFL)  # The driver would inherit a signal that's ignored here.

STUDY = {
    "cycle": 30,
    "phases": [{"name": "Main", "green": 12, "min_green": 11, "gap": 5},
               {"name": "Walk", "green": 8, "min_green": 8, "gap": 5}],
    "dialogue": {
        "prompt": "OK>",
        "set_green": [{"type": "SET {phase} {seconds}"}],
        "run": [{"type": "RUN"}],
        "refusals": ["ERROR"],
        "after_refusal": ["RETRY?"],
        "vehicle_delay": ["DELAY #"],
        "pedestrian_wait": ["WAIT #"],
    },
}

# What a model does before its dialogue, and once its input has ended.
HABITS = [
    ("trap '' HUP", "rm lock"),
    ("trap '' HUP; stty -icanon", "seq 30000; sleep 0.1; rm lock"),
    ("trap 'seq 30000; rm lock; exit' HUP", "sleep 0.1"),
    # A second SIGHUP would end this one.
    ("trap 'trap - HUP; sleep 0.1 && rm lock; exit' HUP", "sleep 0.1"),
    # A helper in another session unlocks once the model has gone.
    ("rm -f pipe; mkfifo pipe; setsid sh -c 'cat pipe; sleep 0.1; rm lock' & exec 3> pipe", ""),
]

# These only unlock on SIGHUP, and exit at once if their input ends first.
TRAPS = [
    ("trap 'rm lock; exit' HUP", ""),
    ("trap 'seq 30000 && rm lock; exit' HUP", ""),
    ("trap 'trap - HUP; sleep 0.4 && rm lock; exit' HUP", ""),
    ("sleep 30 & trap 'trap - HUP; sleep 0.4 && echo BYE && rm lock; kill $!; exit' HUP", ""),
]

# So do these, in ways that a script can't.
PYTHON_HANDLERS = [
    "signal.signal(signal.SIGHUP, unlock)",
    "signal.pthread_sigmask(signal.SIG_BLOCK, [signal.SIGHUP]); "
    "threading.Thread(target=lambda: unlock(signal.sigwait([signal.SIGHUP])), daemon=True).start()",
    # A signal can go unnoticed between a prompt and its read. This one makes that moment longer.
    """
def input(prompt, read=input):
    signal.signal(signal.SIGHUP, lambda *_: None)
    print(prompt, end="", flush=True)
    sum(range(200_000))
    signal.signal(signal.SIGHUP, unlock)
    return read()""",
]

# It's run directly, by a script that the hang-up ends, or by one that waits for it.
LAUNCHERS = ["exec sh model.sh", "sh model.sh; exit", "trap 'kill -HUP $!; wait; exit' HUP; sh model.sh <&1 & wait"]

# A closed terminal's SIGHUP doesn't get past this one.
SHIELD = "trap : HUP; sh model.sh"

ALL_LAUNCHERS = [
    *LAUNCHERS,
    SHIELD,
    f"sh -c '{SHIELD}'; exit",
    "trap '' HUP; env --default-signal=HUP sh model.sh; exit",
    "setsid sh model.sh; exit",
]

# What it does with the second plan: answer it, or something that gets it restarted.
ANSWERS = "echo DELAY 56; echo WAIT 24"
SECOND_PLANS = [ANSWERS, "echo ERROR; printf 'RETRY? '; read a", "echo DELAY unknown"]


def for_each(*choices):
    """Runs the check with every combination of the choices, a few at a time, since most of it is waiting."""
    def run(check):
        with ThreadPoolExecutor(8) as pool:
            runs = [(case, pool.submit(check, *case)) for case in itertools.product(*choices)]
        failures = [f"{case}: {run.exception()!r}" for case, run in runs if run.exception()]
        assert not failures, "\n".join([*failures, f"{check.__name__}: {len(failures)} of {len(runs)} failed"])
        return check
    return run


def prepare(habit, second_plan=ANSWERS, **dialogue):
    """Returns a new folder that has the study and the model."""
    folder = Path(tempfile.mkdtemp(dir="."))
    (folder / "study.json").write_text(json.dumps({**STUDY, "dialogue": {**STUDY["dialogue"], **dialogue}}))
    (folder / "model.sh").write_text(f"""
[ -e lock ] && {{ echo LICENCE IN USE; exit 1; }}
touch lock
echo $$ >> pids
{habit[0]}
while printf 'OK> '; read cmd a b; do
  case $cmd in
    SET) eval "g$a=$b" ;;
    RUN) if [ $g1 = 12 ]; then echo DELAY 52; echo WAIT 28; else {second_plan}; fi ;;
  esac
done
{habit[1]}
""")
    return folder


def prepare_in_python(handler):
    folder = prepare(("", ""))
    (folder / "model.sh").write_text(f"echo $$ >> pids; exec '{sys.executable}' -S model.py")
    (folder / "model.py").write_text(f"""
import os, signal, threading, time
def unlock(*_):
    time.sleep(0.05)
    print("BYE", flush=True)
    os.remove("lock")
    os._exit(0)
{handler}
open("lock", "x").close()
while True:
    if input("OK> ") == "RUN":
        print("DELAY 52", "WAIT 28", sep=os.linesep)
""")
    return folder


def unlocks_when_a_terminal_closes(folder, launcher):
    terminal, other_end = os.openpty()
    command = ["setsid", "--ctty", "env", "--default-signal=HUP", "sh", "-c", launcher]
    model = subprocess.Popen(command, cwd=folder, stdin=other_end, stdout=other_end, stderr=other_end)
    os.close(other_end)
    while b">" not in os.read(terminal, 100):
        pass
    os.close(terminal)
    model.wait()
    deadline = time.monotonic() + 5
    while (folder / "lock").exists() and time.monotonic() < deadline:
        time.sleep(0.01)
    return not (folder / "lock").exists()


def start(folder, launcher, options=""):
    command = [os.environ["PROGRAM"], "-s", "study.json", *options.split(), "sh", "-c", launcher]
    return subprocess.Popen(command, cwd=folder, stdout=subprocess.PIPE, stderr=subprocess.PIPE, text=True)


def finish(folder, driver, exit_code=0, is_locked=False):
    """Checks how the run ends, and that no copy of the model is left. Returns what it printed."""
    printed = driver.communicate(timeout=60)
    assert (driver.returncode, (folder / "lock").exists()) == (exit_code, is_locked), (driver.returncode, printed)
    assert not any(Path(f"/proc/{pid}").exists() for pid in (folder / "pids").read_text().split()), printed
    return printed


def dials(folder, launcher, options="", **ending):
    finish(folder, start(folder, launcher, options), **ending)


def hang_up_once_waiting(folder, driver):
    while driver.poll() is None and not (folder / "waiting").exists():
        time.sleep(0.01)
    driver.send_signal(signal.SIGHUP)


@for_each(HABITS, LAUNCHERS)
def unlocks_as_on_a_real_terminal(habit, launcher):
    assert unlocks_when_a_terminal_closes(prepare(habit), launcher)
    for second_plan in SECOND_PLANS:
        dials(prepare(habit, second_plan), launcher)


# Here a process that does the unlocking would die of a SIGHUP, which a real terminal spares it.
@for_each([
    (("", "sleep 0.4 && rm lock"), SHIELD),
    *[(("rm -f pipe; mkfifo pipe; { cat pipe; rm lock; } & exec 3> pipe; trap 'exec 3>&-; wait; exit' HUP", "sleep 0.1"), launcher)
      for launcher in [LAUNCHERS[0], LAUNCHERS[2]]],
    *[((HABITS[4][0] + "; trap exit HUP", ""), launcher) for launcher in [*LAUNCHERS, SHIELD]],
])
def unlocks_if_left_unsignaled(case):
    unlocks_as_on_a_real_terminal(*case)


@for_each(TRAPS, ALL_LAUNCHERS, SECOND_PLANS)
def unlocks_on_sighup(habit, launcher, second_plan):
    dials(prepare(habit, second_plan), launcher)


@for_each(PYTHON_HANDLERS, ALL_LAUNCHERS)
def unlocks_in_a_handler(handler, launcher):
    dials(prepare_in_python(handler), launcher)


# The quickest of a few runs counts, since the machine may be busy. Each has three sessions.
@for_each([HABITS[0], *TRAPS[:2]], LAUNCHERS[:2])
def is_not_kept_waiting(habit, launcher):
    def seconds():
        began = time.monotonic()
        dials(prepare(habit), launcher)
        return time.monotonic() - began
    assert any(seconds() < 0.6 for _ in range(10))


@for_each([{"prompt": "READY>"}, {"pedestrian_wait": ["PEDS #"]}])
def unlocks_if_the_study_does_not_fit(mistake):
    dials(prepare(HABITS[0], **mistake), LAUNCHERS[0], "--timeout 2s", exit_code=3)


# A script can't run its trap until the program that it's stuck in has been signaled as well.
dials(prepare(("trap 'rm lock; exit' HUP", "rm lock"), "sleep 30"), LAUNCHERS[0], "--timeout 2s")


# It then has a second, of which this leaves some spare for a busy machine.
@for_each([*LAUNCHERS, SHIELD])
def has_time_to_unlock_after_being_stuck(launcher):
    habit = ("trap 'trap - HUP; sleep 0.6 && rm lock; exit' HUP", "sleep 0.1; rm lock")
    dials(prepare(habit, "sleep 30"), launcher, "--timeout 2s")

    folder = prepare(habit, "sh -c 'touch waiting; sleep 30'")
    driver = start(folder, launcher)
    hang_up_once_waiting(folder, driver)
    finish(folder, driver, -signal.SIGHUP)


@for_each(LAUNCHERS)
def is_killed_if_it_takes_too_long(launcher):
    dials(prepare(("trap '' HUP", "sleep 2.9; rm lock")), launcher, exit_code=1, is_locked=True)


@for_each([HABITS[0], *TRAPS], ALL_LAUNCHERS)
def unlocks_if_dials_gets_sighup(habit, launcher):
    folder = prepare(habit, ": > waiting; read a")
    driver = start(folder, launcher)
    hang_up_once_waiting(folder, driver)
    finish(folder, driver, -signal.SIGHUP)


# That may come at any moment, such as when a copy of the model is being started or ended.
@for_each([HABITS[0], TRAPS[0]], LAUNCHERS[:2], range(200))
def unlocks_whenever_dials_gets_sighup(habit, launcher, moment):
    folder = prepare(habit)
    model = folder / "model.sh"
    model.write_text(habit[0] + model.read_text())  # Its trap has to be set before it takes the lock.
    (folder / "pids").touch()
    driver = start(folder, launcher)
    time.sleep(moment / 10_000)
    driver.send_signal(signal.SIGHUP)
    had_finished = driver.wait(timeout=60) == 0
    finish(folder, driver, 0 if had_finished else -signal.SIGHUP)


# If dials' own terminal closes, so does the model's, and nothing is recommended. nohup prevents that.
for reaction, exit_code in [(signal.SIG_IGN, 0), (signal.SIG_DFL, -signal.SIGHUP)]:
    signal.signal(signal.SIGHUP, reaction)
    folder = prepare(HABITS[1], "touch waiting; read a")
    driver = start(folder, LAUNCHERS[0], "--timeout 3s")
    hang_up_once_waiting(folder, driver)
    printed = finish(folder, driver, exit_code)
    if exit_code != 0:
        assert printed == ("", "trial 1: 12/8 gave delay 52 and wait 28\n"), printed
        assert len((folder / "pids").read_text().split()) == 1
