#!/usr/bin/env python3
"""Checks that each model which unlocks when a real terminal closes does so under dials too."""
import itertools
import json
import os
import pty
import signal
import subprocess
import tempfile
import time
from pathlib import Path

TOP = os.getcwd()
STUDY = {
    "cycle": 30,
    "phases": [{"name": "Main", "green": 12, "min_green": 11, "gap": 5},
               {"name": "Walk", "green": 8, "min_green": 8, "gap": 5}],
    "dialogue": {
        "prompt": "OK>",
        "set_green": [{"type": "SET {phase} {seconds}"}],
        "run": [{"type": "RUN"}],
        "refusals": ["ERROR"],
        "after_refusal": ["RETRY?"],
        "vehicle_delay": ["DELAY #"],
        "pedestrian_wait": ["WAIT #"],
    },
}

# What a model does before its dialogue, and once its input has ended.
HABITS = [
    ("trap '' HUP", "rm lock"),
    ("trap '' HUP; stty -icanon", "seq 30000; sleep 0.1; rm lock"),
    ("trap 'seq 30000; rm lock; exit' HUP", "sleep 0.1"),
    # A second SIGHUP would end this one.
    ("trap 'trap - HUP; sleep 0.1 && rm lock; exit' HUP", "sleep 0.1"),
    # A helper in another session unlocks once the model has gone.
    ("rm -f pipe; mkfifo pipe; setsid sh -c 'cat pipe; sleep 0.1; rm lock' & exec 3> pipe", ""),
]

# It's run directly, by a script that the hang-up ends, or by one that waits for it.
LAUNCHERS = ["exec sh model.sh", "sh model.sh; exit", "trap 'kill -HUP $!; wait; exit' HUP; sh model.sh <&1 & wait"]

# What it does with the second plan: answer it, or something that gets it restarted.
ANSWERS = "echo DELAY 56; echo WAIT 24"
SECOND_PLANS = [ANSWERS, "echo ERROR; printf 'RETRY? '; read a", "echo DELAY unknown"]


def prepare(habit, second_plan=ANSWERS, **dialogue):
    os.chdir(tempfile.mkdtemp(dir=TOP))
    Path("study.json").write_text(json.dumps({**STUDY, "dialogue": {**STUDY["dialogue"], **dialogue}}))
    Path("model.sh").write_text(f"""
[ -e lock ] && {{ echo LICENCE IN USE; exit 1; }}
touch lock
echo $$ >> pids
{habit[0]}
while printf 'OK> '; read cmd a b; do
  case $cmd in
    SET) eval "g$a=$b" ;;
    RUN) if [ $g1 = 12 ]; then echo DELAY 52; echo WAIT 28; else {second_plan}; fi ;;
  esac
done
{habit[1]}
""")


def unlocks_when_a_terminal_closes(launcher):
    pid, terminal = pty.fork()
    if pid == 0:
        os.execvp("env", ["env", "--default-signal=HUP", "sh", "-c", launcher])
    while b">" not in os.read(terminal, 100):
        pass
    os.close(terminal)
    os.waitpid(pid, 0)
    deadline = time.monotonic() + 5
    while Path("lock").exists() and time.monotonic() < deadline:
        time.sleep(0.01)
    return not Path("lock").exists()


def dials(launcher, options=""):
    """Returns the exit code, and whether the lock was left."""
    command = [os.environ["PROGRAM"], "-s", "study.json", *options.split(), "sh", "-c", launcher]
    run = subprocess.run(command, capture_output=True, timeout=60)
    assert not any(Path(f"/proc/{pid}").exists() for pid in Path("pids").read_text().split()), run
    return run.returncode, Path("lock").exists()


for habit, launcher in itertools.product(HABITS, LAUNCHERS):
    prepare(habit)
    assert unlocks_when_a_terminal_closes(launcher), (habit, launcher)
    for second_plan in SECOND_PLANS:
        prepare(habit, second_plan)
        assert dials(launcher) == (0, False), (habit, launcher, second_plan)

# It unlocks if the study doesn't fit its first prompt or its first report, too.
for mistake in [{"prompt": "READY>"}, {"pedestrian_wait": ["PEDS #"]}]:
    prepare(HABITS[0], **mistake)
    assert dials(LAUNCHERS[0], "--timeout 2s") == (3, False), mistake

# A script can't run its trap until the program that it's stuck in has been signaled as well.
prepare(("trap 'rm lock; exit' HUP", "rm lock"), "sleep 30")
assert dials(LAUNCHERS[0], "--timeout 2s") == (0, False)

# One that takes more than its second is killed.
for launcher in LAUNCHERS:
    prepare(("trap '' HUP", "sleep 1.9; rm lock"))
    assert dials(launcher) == (1, True), launcher

# If dials' own terminal closes, so does the model's, and nothing is recommended. nohup prevents that.
for reaction, exit_code in [(signal.SIG_DFL, -signal.SIGHUP), (signal.SIG_IGN, 0)]:
    signal.signal(signal.SIGHUP, reaction)
    prepare(HABITS[1], "touch waiting; read a")
    command = [os.environ["PROGRAM"], "-s", "study.json", "--timeout", "3s", "sh", "model.sh"]
    driver = subprocess.Popen(command, stdout=subprocess.PIPE, stderr=subprocess.PIPE, text=True)
    while driver.poll() is None and not Path("waiting").exists():
        time.sleep(0.01)
    driver.send_signal(signal.SIGHUP)
    printed = driver.communicate(timeout=60)
    assert (driver.returncode, Path("lock").exists()) == (exit_code, False), printed
    if exit_code != 0:
        assert printed == ("", "trial 1: 12/8 gave delay 52 and wait 28\n"), printed
        [pid] = Path("pids").read_text().split()
        assert not Path(f"/proc/{pid}").exists()
