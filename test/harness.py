"""What the scripts share: a small study, a small model, and the way to run the built program on them."""
import itertools
import json
import os
import subprocess
import tempfile
import textwrap
from concurrent.futures import ThreadPoolExecutor
from pathlib import Path


def check(test):
    """Runs the check where it's defined, so that a failure's traceback has its name."""
    test()


def for_each(*choices):
    """Runs the check with every combination of the choices, a few at a time, since most of it is waiting."""
    def run(test):
        with ThreadPoolExecutor(8) as pool:
            runs = [(case, pool.submit(test, *case)) for case in itertools.product(*choices)]
        failures = [f"{case}: {run.exception()!r}" for case, run in runs if run.exception()]
        assert not failures, "\n".join([*failures, f"{test.__name__}: {len(failures)} of {len(runs)} failed"])
        return test
    return run


def phase(name, green, min_green, **fields):
    return {"name": name, "green": green, "min_green": min_green, "gap": 5, **fields}


# These allow four plans, from 10/10 to 13/7.
MAIN = phase("Main", 12, min_green=10)
WALK = phase("Walk", 8, min_green=7)

DIALOGUE = {
    "prompt": "OK>",
    "set_green": [{"type": "SET {phase} {seconds}"}],
    "run": [{"type": "RUN"}],
    "refusals": ["ERROR"],
    "vehicle_delay": ["DELAY #"],
    "pedestrian_wait": ["WAIT #"],
}


def study(phases=(MAIN, WALK), **fields):
    """Returns a study whose cycle the phases fill. Each field goes beside them or in the dialogue, as it belongs."""
    beside = {name: fields.pop(name) for name in ["min_cycle", "max_cycle", "cycle_step", "also_try"] if name in fields}
    cycle = sum(entry["green"] + entry["gap"] for entry in phases)
    return {"cycle": cycle, "phases": phases, **beside, "dialogue": {**DIALOGUE, **fields}}


# Pieces of a model in sh. It keeps its greens in $g1, $g2 and so on, and a command's arguments are $a and $b.
SET_GREEN = 'eval "g$a=$b"'
PRINT_DELAY = 'echo "DELAY $d"'
PRINT_WAIT = 'echo "WAIT $w"'


def report(delay=PRINT_DELAY, wait=PRINT_WAIT):
    """Returns a RUN command that works out the figures $d and $w, and prints them in these ways."""
    return f"d=$((100 - 4 * g1)) w=$((60 - 4 * g2)); {delay}; {wait}"


def shell_model(before="", prompt="OK>", after="", **commands):
    """Returns a model that obeys the commands until its input ends. SET and RUN have defaults."""
    commands = {"SET": SET_GREEN, "RUN": report(), **commands}
    cases = "\n".join(f"    {name}) {action} ;;" for name, action in commands.items())
    return f"""
{before}
while printf '{prompt} '; read cmd a b; do
  case $cmd in
{cases}
  esac
done
{after}
"""


# The results for the plain study and the plain model.
ALL_FOUR_RECOMMENDED = """\
Tried 4 plans (0 refused, 0 unanswered), and 4 again to confirm.
The search stopped because it had no untried move left.
The starting plan 12/8 gave delay 52 and wait 28.

Recommended greens in seconds, each confirmed in a fresh session:
Main  Walk  Vehicle delay  Pedestrian wait
  13     7             48               32
  12     8             52               28
  11     9             56               24
  10    10             60               20
"""


def prepare(study, model=None):
    """Returns a new folder that has study.json, and model.sh if a model is given."""
    folder = Path(tempfile.mkdtemp(dir="."))
    (folder / "study.json").write_text(json.dumps(study))
    if model:
        (folder / "model.sh").write_text(model)
    return folder


def start(folder, options="", command=("sh", "model.sh")):
    arguments = [os.environ["PROGRAM"], "-s", "study.json", *options.split(), *command]
    return subprocess.Popen(arguments, cwd=folder, stdout=subprocess.PIPE, stderr=subprocess.PIPE, text=True)


def finish(driver, timeout=20):
    """Returns how the run ended. By default, there's no time for it to wait out the 30 s that a reply may take."""
    try:
        stdout, stderr = driver.communicate(timeout=timeout)
    finally:
        driver.kill()
    return subprocess.CompletedProcess(driver.args, driver.returncode, stdout, stderr)


def dials(study, model, options=""):
    return finish(start(prepare(study, model), options))


def expect_results(run, output, exit_code=0):
    assert (run.returncode, run.stdout) == (exit_code, textwrap.dedent(output)), run


def expect_error(run, exit_code, words):
    assert (run.returncode, run.stdout) == (exit_code, "") and words in run.stderr, run
