"""What the scripts share: a small study, and the way to run the built program on it."""
import json
import os
import subprocess
import tempfile
from pathlib import Path


def check(test):
    """Runs the check where it's defined, so that a failure's traceback has its name."""
    test()


def phase(name, green, min_green, **fields):
    return {"name": name, "green": green, "min_green": min_green, "gap": 5, **fields}


# These allow four plans, from 10/10 to 13/7.
MAIN = phase("Main", 12, min_green=10)
WALK = phase("Walk", 8, min_green=7)

DIALOGUE = {
    "prompt": "OK>",
    "set_green": [{"type": "SET {phase} {seconds}"}],
    "run": [{"type": "RUN"}],
    "refusals": ["ERROR"],
    "vehicle_delay": ["DELAY #"],
    "pedestrian_wait": ["WAIT #"],
}


def study(phases=(MAIN, WALK), **fields):
    """Returns a study whose cycle the phases fill. Each field goes beside them or in the dialogue, as it belongs."""
    beside = {name: fields.pop(name) for name in ["min_cycle", "max_cycle", "cycle_step", "also_try"] if name in fields}
    cycle = sum(entry["green"] + entry["gap"] for entry in phases)
    return {"cycle": cycle, "phases": phases, **beside, "dialogue": {**DIALOGUE, **fields}}


def prepare(study, model=None):
    """Returns a new folder that has study.json, and model.sh if a model is given."""
    folder = Path(tempfile.mkdtemp(dir="."))
    (folder / "study.json").write_text(json.dumps(study))
    if model:
        (folder / "model.sh").write_text(model)
    return folder


def start(folder, options="", command=("sh", "model.sh")):
    arguments = [os.environ["PROGRAM"], "-s", "study.json", *options.split(), *command]
    return subprocess.Popen(arguments, cwd=folder, stdout=subprocess.PIPE, stderr=subprocess.PIPE, text=True)


def finish(driver, timeout=20):
    """Returns how the run ended. By default, there's no time for it to wait out the 30 s that a reply may take."""
    try:
        stdout, stderr = driver.communicate(timeout=timeout)
    finally:
        driver.kill()
    return subprocess.CompletedProcess(driver.args, driver.returncode, stdout, stderr)
