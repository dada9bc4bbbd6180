#!/usr/bin/env python3
"""Checks which plans are tried, how they're typed and what's said of them, on small shell models from users."""
from harness import (PRINT_DELAY, SET_GREEN, WALK, check, dials, expect_error, expect_results, phase, report,
                     shell_model, study)

NEEDS_FULL_CYCLE = 'if [ $((g1 + g2 + 10)) != $c ]; then echo "ERROR CYCLE NOT FILLED"; continue; fi'
UNKNOWN_COMMAND = 'echo "ERROR UNKNOWN COMMAND"'


def cycle_model(loads="c=30 g1=12 g2=8", before_report=NEEDS_FULL_CYCLE, **commands):
    """Returns a model whose figures depend on its cycle, $c."""
    figures = 'echo "CYCLE TIME $c"; echo "DELAY $((70 + c - 4 * g1))"; echo "WAIT $((2 * c - 4 * g2))"'
    return shell_model(before=loads, RUN=f"{before_report}; {figures}", **commands)


def checking_model(after_cycle=":"):
    """Returns one that loads a longer cycle than any study's, and checks its total at each value."""
    return cycle_model(
        loads="c=40 g1=18 g2=12",
        CYCLE=f'if [ $((g1 + g2 + 10)) -gt $a ]; then echo "ERROR OVER CYCLE"; else c=$a; {after_cycle}; fi',
        SET=rf"""eval "old=\$g$a"
            if [ $((g1 + g2 - old + b + 10)) -gt $c ]; then echo "ERROR OVER CYCLE"; else {SET_GREEN}; fi""")


FIXED_CYCLE = cycle_model(CYCLE=UNKNOWN_COMMAND)
TAKES_ANY_CYCLE = cycle_model(CYCLE="c=$a")
REFUSES_SHORT_CYCLE_AND_RELOADS = cycle_model(
    CYCLE='if [ $a -lt 28 ]; then echo "ERROR CYCLE TOO SHORT"; c=30 g1=12 g2=8; else c=$a; fi')
SILENTLY_SHORTENS_CYCLE = cycle_model(CYCLE="c=$a; if [ $c -gt 28 ]; then c=28; fi", before_report=":")

TYPES_CYCLE = {"set_cycle": [{"type": "CYCLE {seconds}"}], "cycle_used": "CYCLE TIME #"}


def six_plan_study(min_cycle=27, **fields):
    phases = [phase("Main", 11, min_green=10), phase("Walk", 7, min_green=7)]
    return study(phases, min_cycle=min_cycle, max_cycle=29, **fields)


def six_plan_results(table, refused=0, unanswered=0, own_plans=()):
    own_lines = "".join(f"Your plan {answer}.\n" for answer in own_plans)
    return f"""\
Tried 6 plans ({refused} refused, {unanswered} unanswered), and {len(table.splitlines())} again to confirm.
The search stopped because it had no untried move left.
The starting plan 11/7 (cycle 28) gave delay 54 and wait 28.
{own_lines}
Recommended greens in seconds, each confirmed in a fresh session:
Cycle  Main  Walk  Vehicle delay  Pedestrian wait
{table}"""


BEST_OF_ALL_CYCLES = """\
   29    12     7             51               30
   28    11     7             54               28
   29    11     8             55               26
   28    10     8             58               24
   29    10     9             59               22
"""
BEST_UP_TO_28 = """\
   28    11     7             54               28
   27    10     7             57               26
   28    10     8             58               24
"""

LONG_PLAN_SCORED = "10/9 (cycle 29) gave delay 59 and wait 22"
SHORT_PLAN_REFUSED = "10/7 (cycle 27) was refused: ERROR CYCLE TOO SHORT"


# Greens

@check
def a_model_that_checks_its_total_and_reloads_after_a_refusal_can_start_from_any_plan():
    loads = "g1=12 g2=10 g3=8"
    model = shell_model(
        before=loads,
        SET=rf"""eval "old=\$g$a"
            if [ $((g1 + g2 + g3 - old + b)) -gt 30 ]; then echo "ERROR GREENS EXCEED CYCLE"; else {SET_GREEN}; fi""",
        RUN=f"""
            if [ $((g1 + g2 + g3)) -ne 30 ]; then echo "ERROR GREENS DO NOT FILL CYCLE"
            elif [ $g2 -lt 10 ]; then echo "ERROR SIDE OVER CAPACITY"; {loads}
            else echo "DELAY $((70 - 2 * g1 - g2))"; echo "WAIT $((30 - g3))"; fi""")
    for main, side, walk, tried, wait in [(11, 12, 7, 14, 23), (12, 10, 8, 12, 22)]:
        phases = [phase("Main", main, min_green=10), phase("Side", side, min_green=9), phase("Walk", walk, min_green=7)]
        expect_results(dials(study(phases, checks_total=True), model, "-b 40"), f"""\
            Tried {tried} plans (5 refused, 0 unanswered), and 4 again to confirm.
            The search stopped because it had no untried move left.
            The starting plan {main}/{side}/{walk} gave delay 36 and wait {wait}.

            Recommended greens in seconds, each confirmed in a fresh session:
            Main  Side  Walk  Vehicle delay  Pedestrian wait
              13    10     7             34               23
              12    10     8             36               22
              11    10     9             38               21
              10    10    10             40               20
            """)


@check
def maximums_may_leave_just_two_plans():
    phases = [phase("Main", 12, min_green=10, max_green=12), phase("Walk", 8, min_green=7, max_green=9)]
    expect_results(dials(study(phases), FIXED_CYCLE, "-b 40"), """\
        Tried 2 plans (0 refused, 0 unanswered), and 2 again to confirm.
        The search stopped because it had no untried move left.
        The starting plan 12/8 gave delay 52 and wait 28.

        Recommended greens in seconds, each confirmed in a fresh session:
        Main  Walk  Vehicle delay  Pedestrian wait
          12     8             52               28
          11     9             56               24
        """)


@check
def the_starting_plan_has_to_keep_its_minimums():
    phases = [phase("Main", 9, min_green=10), phase("Walk", 11, min_green=7)]
    expect_error(dials(study(phases), FIXED_CYCLE, "-b 40"), 2, "the green of Main is below its min_green")


# Refusals and confirmations

@check
def the_search_goes_on_from_a_refused_starting_plan():
    model = shell_model(RUN=report(delay=f"if [ $g1 = 12 ]; then echo 'ERROR OVER CAPACITY'; else {PRINT_DELAY}; fi"))
    expect_results(dials(study([phase("Main", 12, min_green=10, max_green=12), WALK]), model), """\
        Tried 3 plans (1 refused, 0 unanswered), and 2 again to confirm.
        The search stopped because it had no untried move left.
        The starting plan 12/8 was refused: ERROR OVER CAPACITY.

        Recommended greens in seconds, each confirmed in a fresh session:
        Main  Walk  Vehicle delay  Pedestrian wait
          11     9             56               24
          10    10             60               20
        """)


@check
def nothing_is_recommended_if_every_plan_is_refused():
    model = shell_model(RUN=report(delay="echo 'ERROR OVER CAPACITY'"))
    expect_results(dials(study(), model), """\
        Tried 4 plans (4 refused, 0 unanswered), and 0 again to confirm.
        The search stopped because it had no untried move left.
        The starting plan 12/8 was refused: ERROR OVER CAPACITY.

        No plan can be recommended.
        """, exit_code=1)


@check
def a_confirmation_that_comes_out_better_withholds_its_own_plan_and_one_that_it_beats():
    better_when_fresh = f'[ $g1 = 11 -a -z "$ran" ] && d=50; ran=1; {PRINT_DELAY}'
    expect_results(dials(study(), shell_model(RUN=report(delay=better_when_fresh))), """\
        Tried 4 plans (0 refused, 0 unanswered), and 4 again to confirm.
        The search stopped because it had no untried move left.
        The starting plan 12/8 gave delay 52 and wait 28.

        Recommended greens in seconds, each confirmed in a fresh session:
        Main  Walk  Vehicle delay  Pedestrian wait
          13     7             48               32
          10    10             60               20

        Withheld:
        12/8 gave delay 52 and wait 28, but in a fresh session 11/9 gave delay 50 and wait 24
        11/9 gave delay 56 and wait 24, but in a fresh session it gave delay 50 and wait 24
        """, exit_code=1)


# Cycles

@check
def a_range_needs_set_cycle():
    expect_error(dials(six_plan_study(cycle_used="CYCLE TIME #"), TAKES_ANY_CYCLE, "-b 40"), 2, "set_cycle")


@check
def a_model_may_add_up_its_own_cycle_and_cycles_too_short_to_fill_are_skipped():
    model = cycle_model(CYCLE=UNKNOWN_COMMAND, before_report="c=$((g1 + g2 + 10))")
    run = dials(six_plan_study(min_cycle=20, set_cycle=[]), model, "-b 40")
    expect_results(run, six_plan_results(BEST_OF_ALL_CYCLES))
    warning = "dials: the study has no cycle_used, so the cycle that the model used wasn't checked\n"
    assert run.stderr.endswith(warning), run


@check
def the_cycle_moves_by_its_step_as_far_as_the_maximums_can_fill():
    phases = [phase("Main", 12, min_green=10, max_green=14), phase("Walk", 8, min_green=7, max_green=8)]
    run = dials(study(phases, min_cycle=27, max_cycle=40, cycle_step=2, **TYPES_CYCLE), TAKES_ANY_CYCLE, "-b 40")
    expect_results(run, """\
        Tried 5 plans (0 refused, 0 unanswered), and 3 again to confirm.
        The search stopped because it had no untried move left.
        The starting plan 12/8 (cycle 30) gave delay 52 and wait 28.

        Recommended greens in seconds, each confirmed in a fresh session:
        Cycle  Main  Walk  Vehicle delay  Pedestrian wait
           32    14     8             46               32
           30    12     8             52               28
           28    10     8             58               24
        """)
    assert "cycle_used" not in run.stderr, run


@check
def a_model_that_checks_its_total_refuses_no_cycle_even_if_each_alters_a_green():
    for alters, model in [(False, checking_model()), (True, checking_model(after_cycle="g2=$((c - 10 - g1))"))]:
        run = dials(six_plan_study(checks_total=True, cycle_alters_greens=alters, **TYPES_CYCLE), model, "-b 40")
        expect_results(run, six_plan_results(BEST_OF_ALL_CYCLES))


@check
def a_refused_cycle_only_costs_its_own_plan():
    run = dials(six_plan_study(**TYPES_CYCLE), REFUSES_SHORT_CYCLE_AND_RELOADS, "-b 40")
    expect_results(run, six_plan_results(BEST_OF_ALL_CYCLES, refused=1))
    assert SHORT_PLAN_REFUSED in run.stderr, run


@check
def a_cycle_that_the_model_alters_leaves_its_plans_unanswered():
    run = dials(six_plan_study(**TYPES_CYCLE), SILENTLY_SHORTENS_CYCLE, "-b 40")
    expect_results(run, six_plan_results(BEST_UP_TO_28, unanswered=3))


# The user's own plans

@check
def a_wrong_own_plan_is_named_by_its_place():
    expect_error(dials(study(also_try=[[10, 10], [12, 9]]), FIXED_CYCLE, "-b 40"), 2, "also_try plan 2")


@check
def an_empty_list_of_own_plans_changes_nothing():
    run = dials(six_plan_study(also_try=[], **TYPES_CYCLE), TAKES_ANY_CYCLE, "-b 40")
    expect_results(run, six_plan_results(BEST_OF_ALL_CYCLES))


@check
def own_plans_are_tried_first_and_each_has_a_line():
    run = dials(study(also_try=[[10, 10], [13, 7]]), FIXED_CYCLE, "-b 40")
    expect_results(run, """\
        Tried 4 plans (0 refused, 0 unanswered), and 4 again to confirm.
        The search stopped because it had no untried move left.
        The starting plan 12/8 gave delay 52 and wait 28.
        Your plan 10/10 gave delay 60 and wait 20.
        Your plan 13/7 gave delay 48 and wait 32.

        Recommended greens in seconds, each confirmed in a fresh session:
        Main  Walk  Vehicle delay  Pedestrian wait
          13     7             48               32
          12     8             52               28
          11     9             56               24
          10    10             60               20
        """)
    assert "trial 3: 13/7 gave delay 48 and wait 32" in run.stderr, run


@check
def an_own_plan_that_repeats_another_or_the_start_is_not_tried_again():
    expect_results(dials(study(also_try=[[10, 10], [12, 8], [10, 10]]), shell_model()), """\
        Tried 4 plans (0 refused, 0 unanswered), and 4 again to confirm.
        The search stopped because it had no untried move left.
        The starting plan 12/8 gave delay 52 and wait 28.
        Your plan 10/10 gave delay 60 and wait 20.
        Your plan 12/8 gave delay 52 and wait 28.
        Your plan 10/10 gave delay 60 and wait 20.

        Recommended greens in seconds, each confirmed in a fresh session:
        Main  Walk  Vehicle delay  Pedestrian wait
          13     7             48               32
          12     8             52               28
          11     9             56               24
          10    10             60               20
        """)


@check
def a_repeat_has_its_answer_even_after_an_own_plan_that_is_beyond_the_budget():
    expect_results(dials(study(also_try=[[10, 10], [13, 7], [10, 10]]), shell_model(), "-b 4"), """\
        Tried 2 plans (0 refused, 0 unanswered), and 2 again to confirm.
        The search stopped because the budget was spent.
        The starting plan 12/8 gave delay 52 and wait 28.
        Your plan 10/10 gave delay 60 and wait 20.
        Your plan 13/7 wasn't tried.
        Your plan 10/10 gave delay 60 and wait 20.

        Recommended greens in seconds, each confirmed in a fresh session:
        Main  Walk  Vehicle delay  Pedestrian wait
          12     8             52               28
          10    10             60               20
        """)


@check
def own_plans_may_have_other_cycles_which_the_model_checks():
    scored = "10/7 (cycle 27) gave delay 57 and wait 26"
    with_own = six_plan_study(also_try=[[10, 9], [10, 7]], checks_total=True, **TYPES_CYCLE)
    run = dials(with_own, checking_model(), "-b 40")
    expect_results(run, six_plan_results(BEST_OF_ALL_CYCLES, own_plans=[LONG_PLAN_SCORED, scored]))
    assert f"trial 3: {scored}" in run.stderr, run


@check
def the_model_may_refuse_the_cycle_of_an_own_plan():
    run = dials(six_plan_study(also_try=[[10, 7], [10, 9]], **TYPES_CYCLE), REFUSES_SHORT_CYCLE_AND_RELOADS, "-b 40")
    own_plans = [SHORT_PLAN_REFUSED, LONG_PLAN_SCORED]
    expect_results(run, six_plan_results(BEST_OF_ALL_CYCLES, refused=1, own_plans=own_plans))
    assert f"trial 3: {LONG_PLAN_SCORED}" in run.stderr, run


@check
def the_model_may_alter_the_cycle_of_an_own_plan():
    unanswered = "10/9 (cycle 29) got no answer: the model used a cycle of 28 s, and not 29 s"
    run = dials(six_plan_study(also_try=[[10, 9]], **TYPES_CYCLE), SILENTLY_SHORTENS_CYCLE, "-b 40")
    expect_results(run, six_plan_results(BEST_UP_TO_28, unanswered=3, own_plans=[unanswered]))
    assert f"trial 2: {unanswered}" in run.stderr, run


@check
def an_own_plan_wins_a_tie_since_it_came_first():
    model = cycle_model(before_report='if [ $g1 != 12 ]; then echo "DELAY 50"; echo "WAIT 20"; continue; fi')
    phases = [phase("Main", 12, min_green=10, max_green=12), WALK]
    run = dials(study(phases, also_try=[[10, 10]]), model, "-b 40")
    expect_results(run, """\
        Tried 3 plans (0 refused, 0 unanswered), and 1 again to confirm.
        The search stopped because it had no untried move left.
        The starting plan 12/8 gave delay 52 and wait 28.
        Your plan 10/10 gave delay 50 and wait 20.

        Recommended greens in seconds, each confirmed in a fresh session:
        Main  Walk  Vehicle delay  Pedestrian wait
          10    10             50               20
        """)
    assert "trial 2: 10/10" in run.stderr, run


@check
def own_plans_are_left_untried_if_the_model_cannot_be_restarted():
    starts_once = 'if [ -e used ]; then echo "NO LICENSE"; exit 1; fi; : > used'
    model = starts_once + cycle_model(
        before_report='if [ $g1 != 12 ]; then echo "ERROR OVER CAPACITY"; printf "RETRY? "; read a; continue; fi')
    run = dials(study(also_try=[[10, 10], [13, 7]], after_refusal=["RETRY?"]), model, "-b 40")
    no_license = 'the model ended before the prompt "OK>", and last printed "NO LICENSE"'
    expect_results(run, f"""\
        Tried 2 plans (1 refused, 0 unanswered), and 1 again to confirm.
        The search stopped because the model couldn't be restarted: {no_license}.
        The starting plan 12/8 gave delay 52 and wait 28.
        Your plan 10/10 was refused: ERROR OVER CAPACITY.
        Your plan 13/7 wasn't tried.

        No plan can be recommended.

        Withheld:
        12/8 gave delay 52 and wait 28, but in a fresh session it got no answer: {no_license}
        """, exit_code=1)
    assert "trial 2: 10/10" in run.stderr, run
