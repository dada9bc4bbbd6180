#!/usr/bin/env python3
"""Checks that each model which unlocks on SIGHUP, or when a real terminal closes, does so under dials."""
import os
import signal
import subprocess
import sys
import time
from pathlib import Path
from typing import NamedTuple

from harness import (ALL_FOUR_RECOMMENDED, PRINT_DELAY, check, expect_results, finish, for_each, phase, prepare,
                     report, shell_model, start, study)

signal.signal(signal.SIGHUP, signal.SIG_DFL)  # The driver would inherit a signal that's ignored here.


class Habit(NamedTuple):
    """How a model unlocks."""
    before_dialogue: str = ""
    at_end_of_input: str = ""


# These unlock when a real terminal closes. A trap that's "fragile" would be ended by a second SIGHUP.
AT_END_OF_INPUT = Habit("trap '' HUP", "rm lock")
LOGS_AT_END_OF_RAW_INPUT = Habit("trap '' HUP; stty -icanon", "seq 30000; sleep 0.1; rm lock")
LINGERS_FOR_LOGGING_TRAP = Habit("trap 'seq 30000; rm lock; exit' HUP", "sleep 0.1")
LINGERS_FOR_FRAGILE_TRAP = Habit("trap 'trap - HUP; sleep 0.1 && rm lock; exit' HUP", "sleep 0.1")
# A helper in another session unlocks once the model has gone.
LEAVES_A_HELPER = Habit("rm -f pipe; mkfifo pipe; setsid sh -c 'cat pipe; sleep 0.1; rm lock' & exec 3> pipe")
CLOSING_HABITS = [
    AT_END_OF_INPUT, LOGS_AT_END_OF_RAW_INPUT, LINGERS_FOR_LOGGING_TRAP, LINGERS_FOR_FRAGILE_TRAP, LEAVES_A_HELPER,
]

# In these, the process that does the unlocking would die of a SIGHUP, which a real terminal spares it.
SLOW_WITH_NO_TRAP = Habit(at_end_of_input="sleep 0.4 && rm lock")
TRAP_WAITS_FOR_A_HELPER = Habit(
    "rm -f pipe; mkfifo pipe; { cat pipe; rm lock; } & exec 3> pipe; trap 'exec 3>&-; wait; exit' HUP", "sleep 0.1")
TRAP_LEAVES_A_HELPER = Habit(LEAVES_A_HELPER.before_dialogue + "; trap exit HUP")

# These only unlock on SIGHUP, and exit at once if their input ends first.
QUICK_TRAP = Habit("trap 'rm lock; exit' HUP")
TRAP_THAT_TRIES_TO_LOG = Habit("trap 'seq 30000; rm lock; exit' HUP")
TRAP_THAT_MUST_LOG = Habit("trap 'seq 30000 && rm lock; exit' HUP")
FRAGILE_TRAP = Habit("trap 'trap - HUP; sleep 0.4 && rm lock; exit' HUP")
FRAGILE_TRAP_BESIDE_A_HELPER = Habit(
    "sleep 30 & trap 'trap - HUP; sleep 0.4 && echo BYE && rm lock; kill $!; exit' HUP")
TRAPS = [QUICK_TRAP, TRAP_THAT_MUST_LOG, FRAGILE_TRAP, FRAGILE_TRAP_BESIDE_A_HELPER]

# So do these, in ways that a script can't.
PYTHON_HANDLERS = [
    "signal.signal(signal.SIGHUP, unlock)",
    "signal.pthread_sigmask(signal.SIG_BLOCK, [signal.SIGHUP]); "
    "threading.Thread(target=lambda: unlock(signal.sigwait([signal.SIGHUP])), daemon=True).start()",
    # A signal can go unnoticed between a prompt and its read. This one makes that moment longer.
    """
def input(prompt, read=input):
    signal.signal(signal.SIGHUP, lambda *_: None)
    print(prompt, end="", flush=True)
    sum(range(200_000))
    signal.signal(signal.SIGHUP, unlock)
    return read()""",
]

# A launcher is the shell command that starts the model. A closed terminal's SIGHUP gets past the first three.
DIRECTLY = "exec sh model.sh"
PLAIN_SCRIPT = "sh model.sh; exit"
RELAYING_SCRIPT = "trap 'kill -HUP $!; wait; exit' HUP; sh model.sh <&1 & wait"
SHIELDING_SCRIPT = "trap : HUP; sh model.sh"
NESTED_SCRIPTS = f"sh -c '{SHIELDING_SCRIPT}'; exit"
IGNORING_SCRIPT = "trap '' HUP; env --default-signal=HUP sh model.sh; exit"
IN_ANOTHER_SESSION = "setsid sh model.sh; exit"
USUAL_LAUNCHERS = [DIRECTLY, PLAIN_SCRIPT, RELAYING_SCRIPT]
ALL_LAUNCHERS = [*USUAL_LAUNCHERS, SHIELDING_SCRIPT, NESTED_SCRIPTS, IGNORING_SCRIPT, IN_ANOTHER_SESSION]

# What it does with the second plan: answer it, or something that gets it restarted.
ANSWERS = report()
ASKS_TO_RETRY = "echo ERROR; printf 'RETRY? '; read a"
GIVES_NO_FIGURE = "echo DELAY unknown"
GETS_STUCK = "sleep 30"
SECOND_PLANS = [ANSWERS, ASKS_TO_RETRY, GIVES_NO_FIGURE]

TAKE_LOCK = """
[ -e lock ] && { echo LICENCE IN USE; exit 1; }
touch lock
echo $$ >> pids
"""


def locking_model(habit, **commands):
    return shell_model(before=TAKE_LOCK + habit.before_dialogue, after=habit.at_end_of_input, **commands)


def two_plan_study(**fields):
    return study([phase("Main", 12, min_green=11), phase("Walk", 8, min_green=8)], after_refusal=["RETRY?"], **fields)


def prepare_two_plans(habit, second_plan=ANSWERS, **fields):
    model = locking_model(habit, RUN=f"if [ $g1 = 12 ]; then {ANSWERS}; else {second_plan}; fi")
    return prepare(two_plan_study(**fields), model)


def prepare_in_python(handler):
    folder = prepare(two_plan_study(), f"echo $$ >> pids; exec '{sys.executable}' -S model.py")
    (folder / "model.py").write_text(f"""
import os, signal, threading, time
def unlock(*_):
    time.sleep(0.05)
    print("BYE", flush=True)
    os.remove("lock")
    os._exit(0)
{handler}
open("lock", "x").close()
while True:
    if input("OK> ") == "RUN":
        print("DELAY 52", "WAIT 28", sep=os.linesep)
""")
    return folder


def unlocks_when_a_terminal_closes(folder, launcher):
    terminal, other_end = os.openpty()
    command = ["setsid", "--ctty", "env", "--default-signal=HUP", "sh", "-c", launcher]
    model = subprocess.Popen(command, cwd=folder, stdin=other_end, stdout=other_end, stderr=other_end)
    os.close(other_end)
    while b">" not in os.read(terminal, 100):
        pass
    os.close(terminal)
    model.wait()
    deadline = time.monotonic() + 5
    while (folder / "lock").exists() and time.monotonic() < deadline:
        time.sleep(0.01)
    return not (folder / "lock").exists()


def launch(folder, launcher, options=""):
    return start(folder, options, ["sh", "-c", launcher])


def expect_ending(folder, driver, exit_code=0, is_locked=False):
    """Checks the exit code and the lock, and that no copy of the model is left. Returns the run."""
    run = finish(driver)
    assert (run.returncode, (folder / "lock").exists()) == (exit_code, is_locked), run
    assert not any(Path(f"/proc/{pid}").exists() for pid in (folder / "pids").read_text().split()), run
    return run


def expect_unlocked(folder, launcher, options="", exit_code=0):
    return expect_ending(folder, launch(folder, launcher, options), exit_code)


def hang_up_once_waiting(folder, launcher, options=""):
    """Starts the driver, sends it SIGHUP once the model has made the file `waiting`, and returns it."""
    driver = launch(folder, launcher, options)
    while driver.poll() is None and not (folder / "waiting").exists():
        time.sleep(0.01)
    driver.send_signal(signal.SIGHUP)
    return driver


@for_each(CLOSING_HABITS, USUAL_LAUNCHERS)
def unlocks_as_on_a_real_terminal(habit, launcher):
    assert unlocks_when_a_terminal_closes(prepare_two_plans(habit), launcher)
    for second_plan in SECOND_PLANS:
        expect_unlocked(prepare_two_plans(habit, second_plan), launcher)


@for_each([
    (SLOW_WITH_NO_TRAP, SHIELDING_SCRIPT),
    *[(TRAP_WAITS_FOR_A_HELPER, launcher) for launcher in [DIRECTLY, RELAYING_SCRIPT]],
    *[(TRAP_LEAVES_A_HELPER, launcher) for launcher in [*USUAL_LAUNCHERS, SHIELDING_SCRIPT]],
])
def unlocks_if_left_unsignaled(case):
    unlocks_as_on_a_real_terminal(*case)


@for_each(TRAPS, ALL_LAUNCHERS, SECOND_PLANS)
def unlocks_on_sighup(habit, launcher, second_plan):
    expect_unlocked(prepare_two_plans(habit, second_plan), launcher)


@for_each(PYTHON_HANDLERS, ALL_LAUNCHERS)
def unlocks_in_a_handler(handler, launcher):
    expect_unlocked(prepare_in_python(handler), launcher)


def expect_full_results(habit, launcher, runs=1):
    folder = prepare(study(), locking_model(habit))
    for _ in range(runs):
        expect_results(expect_unlocked(folder, launcher), ALL_FOUR_RECOMMENDED)


@for_each([
    (AT_END_OF_INPUT, PLAIN_SCRIPT),
    (TRAP_THAT_TRIES_TO_LOG._replace(at_end_of_input="rm lock"), DIRECTLY),
])
def has_every_plan_confirmed(case):
    expect_full_results(*case)


# A trap may lose a race with the end of the input, so one good run shows little. Each gets 100, in ten batches.
@for_each([(QUICK_TRAP, DIRECTLY), (QUICK_TRAP, PLAIN_SCRIPT), (TRAP_THAT_TRIES_TO_LOG, DIRECTLY)], range(10))
def unlocks_run_after_run(case, _batch):
    expect_full_results(*case, runs=10)


@check
def unlocks_after_a_long_log_under_a_script():
    expect_full_results(TRAP_THAT_TRIES_TO_LOG, PLAIN_SCRIPT, runs=5)


@for_each([(AT_END_OF_INPUT, DIRECTLY), (AT_END_OF_INPUT, PLAIN_SCRIPT), (QUICK_TRAP, PLAIN_SCRIPT)])
def loses_no_plan_to_a_restart(case):
    habit, launcher = case
    delay = f"if [ $g1 = 10 ]; then echo 'ERROR OVER CAPACITY'; printf 'RETRY? '; read a; else {PRINT_DELAY}; fi"
    model = locking_model(habit, RUN=report(delay))
    folder = prepare(study(also_try=[[10, 10], [13, 7]], after_refusal=["RETRY?"]), model)
    expect_results(expect_unlocked(folder, launcher), """\
        Tried 4 plans (1 refused, 0 unanswered), and 3 again to confirm.
        The search stopped because it had no untried move left.
        The starting plan 12/8 gave delay 52 and wait 28.
        Your plan 10/10 was refused: ERROR OVER CAPACITY.
        Your plan 13/7 gave delay 48 and wait 32.

        Recommended greens in seconds, each confirmed in a fresh session:
        Main  Walk  Vehicle delay  Pedestrian wait
          13     7             48               32
          12     8             52               28
          11     9             56               24
        """)


# The quickest of a few runs counts, since the machine may be busy. Each has three sessions.
@for_each([AT_END_OF_INPUT, QUICK_TRAP, TRAP_THAT_MUST_LOG], [DIRECTLY, PLAIN_SCRIPT])
def is_not_kept_waiting(habit, launcher):
    def seconds():
        began = time.monotonic()
        expect_unlocked(prepare_two_plans(habit), launcher)
        return time.monotonic() - began
    assert any(seconds() < 0.6 for _ in range(10))


@for_each([{"prompt": "READY>"}, {"pedestrian_wait": ["PEDS #"]}])
def unlocks_if_the_study_does_not_fit(mistake):
    expect_unlocked(prepare_two_plans(AT_END_OF_INPUT, **mistake), DIRECTLY, "--timeout 2s", exit_code=3)


# A script can't run its trap until the program that it's stuck in has been signaled as well.
@check
def unlocks_after_being_stuck():
    habit = QUICK_TRAP._replace(at_end_of_input="rm lock")
    expect_unlocked(prepare_two_plans(habit, GETS_STUCK), DIRECTLY, "--timeout 2s")


# It then has a second, of which this leaves some spare for a busy machine.
@for_each([*USUAL_LAUNCHERS, SHIELDING_SCRIPT])
def has_time_to_unlock_after_being_stuck(launcher):
    habit = Habit("trap 'trap - HUP; sleep 0.6 && rm lock; exit' HUP", "sleep 0.1; rm lock")
    expect_unlocked(prepare_two_plans(habit, GETS_STUCK), launcher, "--timeout 2s")

    folder = prepare_two_plans(habit, f"sh -c 'touch waiting; {GETS_STUCK}'")
    expect_ending(folder, hang_up_once_waiting(folder, launcher), -signal.SIGHUP)


@check
def loses_only_the_plan_that_it_was_stuck_on():
    delay = f"if [ $g1 = 10 ]; then {GETS_STUCK}; else {PRINT_DELAY}; fi"
    model = locking_model(Habit("trap 'sleep 0.5; rm lock; exit' HUP"), RUN=report(delay))
    expect_results(expect_unlocked(prepare(study(), model), DIRECTLY, "--timeout 2s"), """\
        Tried 4 plans (0 refused, 1 unanswered), and 3 again to confirm.
        The search stopped because it had no untried move left.
        The starting plan 12/8 gave delay 52 and wait 28.

        Recommended greens in seconds, each confirmed in a fresh session:
        Main  Walk  Vehicle delay  Pedestrian wait
          13     7             48               32
          12     8             52               28
          11     9             56               24
        """)


@for_each(USUAL_LAUNCHERS)
def is_killed_if_it_takes_too_long(launcher):
    folder = prepare_two_plans(Habit("trap '' HUP", "sleep 2.9; rm lock"))
    expect_ending(folder, launch(folder, launcher), exit_code=1, is_locked=True)


@for_each([AT_END_OF_INPUT, *TRAPS], ALL_LAUNCHERS)
def unlocks_if_dials_gets_sighup(habit, launcher):
    folder = prepare_two_plans(habit, ": > waiting; read a")
    expect_ending(folder, hang_up_once_waiting(folder, launcher), -signal.SIGHUP)


# That may come at any moment, such as when a copy of the model is being started or ended.
@for_each([AT_END_OF_INPUT, QUICK_TRAP], [DIRECTLY, PLAIN_SCRIPT], range(200))
def unlocks_whenever_dials_gets_sighup(habit, launcher, moment):
    folder = prepare_two_plans(habit)
    model = folder / "model.sh"
    model.write_text(habit.before_dialogue + model.read_text())  # Its trap has to be set before it takes the lock.
    (folder / "pids").touch()
    driver = launch(folder, launcher)
    time.sleep(moment / 10_000)
    driver.send_signal(signal.SIGHUP)
    had_finished = driver.wait(timeout=60) == 0
    expect_ending(folder, driver, 0 if had_finished else -signal.SIGHUP)


@check
def recommends_nothing_if_dials_gets_sighup():
    folder = prepare_two_plans(LOGS_AT_END_OF_RAW_INPUT, "touch waiting; read a")
    run = expect_ending(folder, hang_up_once_waiting(folder, DIRECTLY, "--timeout 3s"), -signal.SIGHUP)
    assert (run.stdout, run.stderr) == ("", "trial 1: 12/8 gave delay 52 and wait 28\n"), run
    assert len((folder / "pids").read_text().split()) == 1


@check
def carries_on_under_nohup():
    signal.signal(signal.SIGHUP, signal.SIG_IGN)
    folder = prepare_two_plans(LOGS_AT_END_OF_RAW_INPUT, "touch waiting; read a")
    expect_ending(folder, hang_up_once_waiting(folder, DIRECTLY, "--timeout 3s"))
    signal.signal(signal.SIGHUP, signal.SIG_DFL)
