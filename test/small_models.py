#!/usr/bin/env python3
"""Tries the built program on small shell models that users have sent in, on a real terminal."""
import json
import os
import subprocess
from pathlib import Path

TWO_PHASES = [("Main", 12, 10), ("Walk", 8, 7)]  # Each has a name, a green, a minimum and perhaps a maximum.


def dials(options, model, phases=TWO_PHASES, limits={}, also_try=None, **dialogue):
    study = {
        "cycle": sum(green + 5 for _, green, *_ in phases),
        **limits,
        "phases": [dict(zip(["name", "green", "min_green", "max_green"], phase), gap=5) for phase in phases],
        "dialogue": {
            "prompt": "OK>",
            "set_green": [{"type": "SET {phase} {seconds}"}],
            "run": [{"type": "RUN"}],
            "refusals": ["ERROR"],
            "vehicle_delay": ["DELAY #"],
            "pedestrian_wait": ["WAIT #"],
            **dialogue,
        },
    }
    if also_try is not None:
        study["also_try"] = also_try
    Path("study.json").write_text(json.dumps(study))
    Path("model.sh").write_text(model)
    command = [os.environ["PROGRAM"], "-s", "study.json", *options.split(), "sh", "model.sh"]
    return subprocess.run(command, capture_output=True, text=True, timeout=20)


def expect_results(run, output):
    assert (run.returncode, run.stdout) == (0, output), run


def expect_error(run, exit_code, words):
    assert (run.returncode, run.stdout) == (exit_code, "") and words in run.stderr, run


# It refuses a green that takes its total over the cycle, and reloads its greens if it refuses a run.
CHECKS_TOTAL = r"""
g1=12 g2=10 g3=8
while printf 'OK> '; read cmd p s; do
  case $cmd in
    SET) eval "old=\$g$p"
         if [ $((g1 + g2 + g3 - old + s)) -gt 30 ]; then echo "ERROR GREENS EXCEED CYCLE"; else eval "g$p=$s"; fi ;;
    RUN) if [ $((g1 + g2 + g3)) -ne 30 ]; then echo "ERROR GREENS DO NOT FILL CYCLE"
         elif [ $g2 -lt 10 ]; then echo "ERROR SIDE OVER CAPACITY"; g1=12 g2=10 g3=8
         else echo "DELAY $((70 - 2 * g1 - g2))"; echo "WAIT $((30 - g3))"; fi ;;
  esac
done
"""
for main, side, walk, tried, wait in [(11, 12, 7, 14, 23), (12, 10, 8, 12, 22)]:
    phases = [("Main", main, 10), ("Side", side, 9), ("Walk", walk, 7)]
    expect_results(dials("-b 40", CHECKS_TOTAL, phases, checks_total=True), f"""\
Tried {tried} plans (5 refused, 0 unanswered), and 4 again to confirm.
The search stopped because it had no untried move left.
The starting plan {main}/{side}/{walk} gave delay 36 and wait {wait}.

Recommended greens in seconds, each confirmed in a fresh session:
Main  Side  Walk  Vehicle delay  Pedestrian wait
  13    10     7             34               23
  12    10     8             36               22
  11    10     9             38               21
  10    10    10             40               20
""")


def cycle_model(set_cycle, loads="c=30 g1=12 g2=8", set_green='eval "g$a=$b"',
                before_run='if [ $((g1 + g2 + 10)) != $c ]; then echo "ERROR CYCLE NOT FILLED"; continue; fi'):
    return f"""
{loads}
while printf 'OK> '; read cmd a b; do
  case $cmd in
    SET) {set_green} ;;
    CYCLE) {set_cycle} ;;
    RUN) {before_run}
         echo "CYCLE TIME $c"; echo "DELAY $((70 + c - 4 * g1))"; echo "WAIT $((2 * c - 4 * g2))" ;;
  esac
done
"""


# Its cycle can't be changed, and the study's maximums leave just two plans.
FIXED_CYCLE = cycle_model('echo "ERROR UNKNOWN COMMAND"')
expect_results(dials("-b 40", FIXED_CYCLE, [("Main", 12, 10, 12), ("Walk", 8, 7, 9)]), """\
Tried 2 plans (0 refused, 0 unanswered), and 2 again to confirm.
The search stopped because it had no untried move left.
The starting plan 12/8 gave delay 52 and wait 28.

Recommended greens in seconds, each confirmed in a fresh session:
Main  Walk  Vehicle delay  Pedestrian wait
  12     8             52               28
  11     9             56               24
""")
expect_error(dials("-b 40", FIXED_CYCLE, [("Main", 9, 10), ("Walk", 11, 7)]), 2, "the green of Main is below its min_green")


def around_28(model, min_cycle=27, **fields):
    limits = {"min_cycle": min_cycle, "max_cycle": 29}
    return dials("-b 40", model, [("Main", 11, 10), ("Walk", 7, 7)], limits, **fields)


TYPES_CYCLE = {"set_cycle": [{"type": "CYCLE {seconds}"}], "cycle_used": "CYCLE TIME #"}
ALL_SIX_TRIED = """\
Tried 6 plans (0 refused, 0 unanswered), and 5 again to confirm.
The search stopped because it had no untried move left.
The starting plan 11/7 (cycle 28) gave delay 54 and wait 28.

Recommended greens in seconds, each confirmed in a fresh session:
Cycle  Main  Walk  Vehicle delay  Pedestrian wait
   29    12     7             51               30
   28    11     7             54               28
   29    11     8             55               26
   28    10     8             58               24
   29    10     9             59               22
"""
expect_error(around_28(cycle_model("c=$a"), cycle_used="CYCLE TIME #"), 2, "set_cycle")

# It adds up its own cycle, and the shortest cycles in the range can't be filled.
run = around_28(cycle_model('echo "ERROR UNKNOWN COMMAND"', before_run="c=$((g1 + g2 + 10))"), 20, set_cycle=[])
expect_results(run, ALL_SIX_TRIED)
assert run.stderr.endswith("dials: the study has no cycle_used, so the cycle that the model used wasn't checked\n"), run

# The cycle moves by two seconds, and the maximums can't fill the longest.
phases, limits = [("Main", 12, 10, 14), ("Walk", 8, 7, 8)], {"min_cycle": 27, "max_cycle": 40, "cycle_step": 2}
run = dials("-b 40", cycle_model("c=$a"), phases, limits, **TYPES_CYCLE)
expect_results(run, """\
Tried 5 plans (0 refused, 0 unanswered), and 3 again to confirm.
The search stopped because it had no untried move left.
The starting plan 12/8 (cycle 30) gave delay 52 and wait 28.

Recommended greens in seconds, each confirmed in a fresh session:
Cycle  Main  Walk  Vehicle delay  Pedestrian wait
   32    14     8             46               32
   30    12     8             52               28
   28    10     8             58               24
""")
assert "cycle_used" not in run.stderr, run


# It loads a longer cycle and checks its total at each value. A new cycle may alter its last green.
def checking_model(then):
    return cycle_model(
        f'if [ $((g1 + g2 + 10)) -gt $a ]; then echo "ERROR OVER CYCLE"; else c=$a; {then}; fi',
        loads="c=40 g1=18 g2=12",
        set_green=r"""eval "old=\$g$a"
         if [ $((g1 + g2 - old + b + 10)) -gt $c ]; then echo "ERROR OVER CYCLE"; else eval "g$a=$b"; fi""",
    )


for alters, then in [(False, ":"), (True, "g2=$((c - 10 - g1))")]:
    model = checking_model(then)
    expect_results(around_28(model, checks_total=True, cycle_alters_greens=alters, **TYPES_CYCLE), ALL_SIX_TRIED)

# It refuses a short cycle, and goes back to the plan that it loaded.
REFUSES_SHORT_CYCLE = cycle_model('if [ $a -lt 28 ]; then echo "ERROR CYCLE TOO SHORT"; c=30 g1=12 g2=8; else c=$a; fi')
run = around_28(REFUSES_SHORT_CYCLE, **TYPES_CYCLE)
expect_results(run, ALL_SIX_TRIED.replace("0 refused", "1 refused"))
assert "10/7 (cycle 27) was refused: ERROR CYCLE TOO SHORT" in run.stderr, run

# It shortens a long cycle without saying so.
SHORTENS_CYCLE = cycle_model("c=$a; if [ $c -gt 28 ]; then c=28; fi", before_run=":")
THREE_UNANSWERED = """\
Tried 6 plans (0 refused, 3 unanswered), and 3 again to confirm.
The search stopped because it had no untried move left.
The starting plan 11/7 (cycle 28) gave delay 54 and wait 28.

Recommended greens in seconds, each confirmed in a fresh session:
Cycle  Main  Walk  Vehicle delay  Pedestrian wait
   28    11     7             54               28
   27    10     7             57               26
   28    10     8             58               24
"""
expect_results(around_28(SHORTENS_CYCLE, **TYPES_CYCLE), THREE_UNANSWERED)


def with_own_plans(results, *answers):
    return results.replace("\n\n", "".join(f"\nYour plan {answer}." for answer in answers) + "\n\n", 1)


# The user's own plans are tried first, and each has a line in the results.
expect_error(dials("-b 40", FIXED_CYCLE, also_try=[[10, 10], [12, 9]]), 2, "also_try plan 2")
expect_results(around_28(cycle_model("c=$a"), also_try=[], **TYPES_CYCLE), ALL_SIX_TRIED)
run = dials("-b 40", FIXED_CYCLE, also_try=[[10, 10], [13, 7]])
expect_results(run, """\
Tried 4 plans (0 refused, 0 unanswered), and 4 again to confirm.
The search stopped because it had no untried move left.
The starting plan 12/8 gave delay 52 and wait 28.
Your plan 10/10 gave delay 60 and wait 20.
Your plan 13/7 gave delay 48 and wait 32.

Recommended greens in seconds, each confirmed in a fresh session:
Main  Walk  Vehicle delay  Pedestrian wait
  13     7             48               32
  12     8             52               28
  11     9             56               24
  10    10             60               20
""")
assert "trial 3: 13/7 gave delay 48 and wait 32" in run.stderr, run

# They may have other cycles, which the model may check, refuse or alter.
gave_59 = "10/9 (cycle 29) gave delay 59 and wait 22"
gave_57 = "10/7 (cycle 27) gave delay 57 and wait 26"
run = around_28(checking_model(":"), also_try=[[10, 9], [10, 7]], checks_total=True, **TYPES_CYCLE)
expect_results(run, with_own_plans(ALL_SIX_TRIED, gave_59, gave_57))
assert f"trial 3: {gave_57}" in run.stderr, run

refused = "10/7 (cycle 27) was refused: ERROR CYCLE TOO SHORT"
run = around_28(REFUSES_SHORT_CYCLE, also_try=[[10, 7], [10, 9]], **TYPES_CYCLE)
expect_results(run, with_own_plans(ALL_SIX_TRIED.replace("0 refused", "1 refused"), refused, gave_59))
assert f"trial 3: {gave_59}" in run.stderr, run

unanswered = "10/9 (cycle 29) got no answer: the model used a cycle of 28 s, and not 29 s"
run = around_28(SHORTENS_CYCLE, also_try=[[10, 9]], **TYPES_CYCLE)
expect_results(run, with_own_plans(THREE_UNANSWERED, unanswered))
assert f"trial 2: {unanswered}" in run.stderr, run

# The user's plan ties with one of the search's, and came first.
model = cycle_model("c=$a", before_run='if [ $g1 != 12 ]; then echo "DELAY 50"; echo "WAIT 20"; continue; fi')
run = dials("-b 40", model, [("Main", 12, 10, 12), ("Walk", 8, 7)], also_try=[[10, 10]])
expect_results(run, """\
Tried 3 plans (0 refused, 0 unanswered), and 1 again to confirm.
The search stopped because it had no untried move left.
The starting plan 12/8 gave delay 52 and wait 28.
Your plan 10/10 gave delay 50 and wait 20.

Recommended greens in seconds, each confirmed in a fresh session:
Main  Walk  Vehicle delay  Pedestrian wait
  10    10             50               20
""")
assert "trial 2: 10/10" in run.stderr, run

# It only starts once, and has to be restarted after the first of the user's plans.
model = 'if [ -e used ]; then echo "NO LICENSE"; exit 1; fi; : > used' + cycle_model(
    "c=$a", before_run='if [ $g1 != 12 ]; then echo "ERROR OVER CAPACITY"; printf "RETRY? "; read a; continue; fi')
run = dials("-b 40", model, also_try=[[10, 10], [13, 7]], after_refusal=["RETRY?"])
no_license = 'the model ended before the prompt "OK>", and last printed "NO LICENSE"'
assert (run.returncode, run.stdout) == (1, f"""\
Tried 2 plans (1 refused, 0 unanswered), and 1 again to confirm.
The search stopped because the model couldn't be restarted: {no_license}.
The starting plan 12/8 gave delay 52 and wait 28.
Your plan 10/10 was refused: ERROR OVER CAPACITY.
Your plan 13/7 wasn't tried.

No plan can be recommended.

Withheld:
12/8 gave delay 52 and wait 28, but in a fresh session it got no answer: {no_license}
"""), run
assert "trial 2: 10/10" in run.stderr, run
