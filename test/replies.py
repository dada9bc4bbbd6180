#!/usr/bin/env python3
"""Checks how prompts, refusals and figures are read, on small shell models that users have sent in."""
from harness import (ALL_FOUR_RECOMMENDED, MAIN, PRINT_DELAY, SET_GREEN, WALK, check, dials, expect_error,
                     expect_results, report, shell_model, study)


@check
def a_delay_that_runs_into_the_flow_before_it_is_not_misread():
    model = shell_model(RUN=r"""
        case $g1 in 10) d=12345.6 ;; 11) d=60.0 ;; 12) d=40.0 ;; 13) d=30.0 ;; esac
        printf 'EAST%6s%7s%5s\n' 380 $d 0.9
        echo "WAIT $((30 - g2))" """)
    run = dials(study(vehicle_delay=["EAST * #"]), model, "-b 20")
    expect_error(run, 3, '"EAST * #": add a * for each later column')
    expect_results(dials(study(vehicle_delay=["EAST * # *"]), model, "-b 20"), """\
        Tried 4 plans (0 refused, 1 unanswered), and 3 again to confirm.
        The search stopped because it had no untried move left.
        The starting plan 12/8 gave delay 40 and wait 22.

        Recommended greens in seconds, each confirmed in a fresh session:
        Main  Walk  Vehicle delay  Pedestrian wait
          13     7             30               23
          12     8             40               22
          11     9             60               21
        """)


@check
def a_pause_after_a_line_that_ends_like_an_exact_prompt_is_waited_out():
    model = shell_model(
        before="echo '*** JUNCTION MODEL ***'; sleep 0.2",
        prompt="*",
        RUN='echo "*** RESULTS ***"; sleep 0.2; echo "DELAY $((50 - g1))"; echo "WAIT $((30 - g2))"')
    expect_results(dials(study(prompt="*", exact_prompts=True), model, "-b 2"), """\
        Tried 1 plan (0 refused, 0 unanswered), and 1 again to confirm.
        The search stopped because the budget was spent.
        The starting plan 12/8 gave delay 38 and wait 22.

        Recommended greens in seconds, each confirmed in a fresh session:
        Main  Walk  Vehicle delay  Pedestrian wait
          12     8             38               22
        """)


@check
def a_listed_question_after_a_refusal_is_not_waited_out():
    model = shell_model(RUN="""
        if [ $g1 -lt 12 ]; then echo "ERROR MAIN OVER CAPACITY"; printf 'TRY AGAIN (Y/N)? '; read answer
        else echo "DELAY $((50 - g1))"; echo "WAIT $((30 - g2))"; fi""")
    expect_error(dials(study(after_refusal=[" "]), model, "-b 20"), 2, "blank")
    expect_results(dials(study(after_refusal=["TRY AGAIN (Y/N)?"]), model, "-b 20"), """\
        Tried 3 plans (1 refused, 0 unanswered), and 2 again to confirm.
        The search stopped because it had no untried move left.
        The starting plan 12/8 gave delay 38 and wait 22.

        Recommended greens in seconds, each confirmed in a fresh session:
        Main  Walk  Vehicle delay  Pedestrian wait
          13     7             37               23
          12     8             38               22
        """)


@check
def a_report_may_have_more_after_its_figures_and_one_without_greens_is_warned_of():
    model = shell_model(
        SET=f'if [ $b -lt 8 ]; then echo "ERROR GREEN TOO SHORT"; else {SET_GREEN}; fi',
        RUN='echo "EAST 380 $((50 - g1)).5 SECS"; echo "WAIT $((30 - g2)) LONGEST 55"')
    run = dials(study(vehicle_delay=["EAST * #"]), model, "-b 20 -q")
    expect_results(run, """\
        Tried 4 plans (1 refused, 0 unanswered), and 3 again to confirm.
        The search stopped because it had no untried move left.
        The starting plan 12/8 gave delay 38.5 and wait 22.

        Recommended greens in seconds, each confirmed in a fresh session:
        Main  Walk  Vehicle delay  Pedestrian wait
          12     8           38.5             22.0
          11     9           39.5             21.0
          10    10           40.5             20.0
        """)
    assert run.stderr == "dials: the study has no green_used, so the greens that the model used weren't checked\n", run


@check
def a_delay_may_be_padded_with_dots():
    model = shell_model(RUN=report(delay=r"printf 'DELAY%8d\n' $((175 - 6 * g1)) | tr ' ' ."))
    expect_results(dials(study(vehicle_delay=["DELAY.....#"]), model), """\
        Tried 4 plans (0 refused, 0 unanswered), and 4 again to confirm.
        The search stopped because it had no untried move left.
        The starting plan 12/8 gave delay 103 and wait 28.

        Recommended greens in seconds, each confirmed in a fresh session:
        Main  Walk  Vehicle delay  Pedestrian wait
          13     7             97               32
          12     8            103               28
          11     9            109               24
          10    10            115               20
        """)


@check
def a_warning_is_not_read_in_place_of_a_column_that_overflows():
    model = shell_model(RUN=report(delay="""case $g1 in
        10) echo 'EAST 380 ***** 1.9'; echo 'WARNING: EAST IS 1.9 SATURATED' ;;
        13) echo 'EAST 380***** 1.9'; echo 'WARNING: EAST IS 1.9 SATURATED' ;;
        *) echo "EAST 380 $d.0 0.9" ;;
        esac"""))
    expect_results(dials(study(also_try=[[10, 10], [13, 7]], vehicle_delay=["EAST * # *"]), model), """\
        Tried 4 plans (0 refused, 2 unanswered), and 2 again to confirm.
        The search stopped because it had no untried move left.
        The starting plan 12/8 gave delay 52 and wait 28.
        Your plan 10/10 got no answer: the reply has no figure that matches "EAST * # *".
        Your plan 13/7 got no answer: the reply has no figure that matches "EAST * # *".

        Recommended greens in seconds, each confirmed in a fresh session:
        Main  Walk  Vehicle delay  Pedestrian wait
          12     8             52               28
          11     9             56               24
        """)


@check
def a_heading_is_not_an_overflow_but_the_figure_under_it_may_be():
    model = shell_model(RUN=report(delay=f"""echo '*** VEHICLE DELAY ***'
        if [ $g1 = 10 ]; then echo 'OVERFLOW DELAY 2.5 HOURS'; echo 'DELAY *****'; else {PRINT_DELAY}; fi"""))
    expect_results(dials(study(), model), """\
        Tried 4 plans (0 refused, 1 unanswered), and 3 again to confirm.
        The search stopped because it had no untried move left.
        The starting plan 12/8 gave delay 52 and wait 28.

        Recommended greens in seconds, each confirmed in a fresh session:
        Main  Walk  Vehicle delay  Pedestrian wait
          13     7             48               32
          12     8             52               28
          11     9             56               24
        """)


@check
def a_refusal_may_have_a_colored_word():
    # After the refusal, SHOW gives the figures of the plan before.
    works_out = r"if [ $g1 = 13 ]; then printf '*** \033[31m\033[KERROR\033[m\033[K 31\n'; else D=$d W=$w; fi"
    model = shell_model(RUN=report(delay=works_out, wait=":"), SHOW='echo "DELAY $D"; echo "WAIT $W"')
    steps = [{"type": "RUN"}, {"type": "SHOW"}]
    expect_results(dials(study(also_try=[[10, 10], [13, 7]], run=steps, refusals=["*** ERROR"]), model), """\
        Tried 4 plans (1 refused, 0 unanswered), and 3 again to confirm.
        The search stopped because it had no untried move left.
        The starting plan 12/8 gave delay 52 and wait 28.
        Your plan 10/10 gave delay 60 and wait 20.
        Your plan 13/7 was refused: *** ERROR 31.

        Recommended greens in seconds, each confirmed in a fresh session:
        Main  Walk  Vehicle delay  Pedestrian wait
          12     8             52               28
          11     9             56               24
          10    10             60               20
        """)


@check
def a_figure_may_be_printed_over_a_first_value():
    moves_back = r"printf 'DELAY %5d\033[5D%5d\n' 0 $d"
    restores_cursor = r"printf 'WAIT \0337%d\0338%d\n' 99 $w"
    expect_results(dials(study(), shell_model(RUN=report(moves_back, restores_cursor))), ALL_FOUR_RECOMMENDED)


@check
def a_figure_may_have_a_fortran_exponent_or_end_at_a_form_feed():
    run = report(delay='echo "DELAY=0.${d}0D+02"', wait=r"printf 'WAIT %d\f08 JAN 2027  PAGE 2\n' $w")
    expect_results(dials(study(), shell_model(RUN=run)), ALL_FOUR_RECOMMENDED)


@check
def green_used_catches_a_green_that_is_silently_capped():
    model = shell_model(
        SET="[ $b -gt 12 ] && b=12; case $a in A) g1=$b ;; P) g2=$b ;; esac",
        RUN=f'{report()}; echo "GREEN A $g1"; echo "GREEN P $g2"')
    phases = [{**MAIN, "id": "A"}, {**WALK, "id": "P"}]
    expect_results(dials(study(phases, also_try=[[13, 7]], green_used="GREEN {phase} #"), model), """\
        Tried 4 plans (0 refused, 1 unanswered), and 3 again to confirm.
        The search stopped because it had no untried move left.
        The starting plan 12/8 gave delay 52 and wait 28.
        Your plan 13/7 got no answer: the model gave Main 12 s of green, and not 13 s.

        Recommended greens in seconds, each confirmed in a fresh session:
        Main  Walk  Vehicle delay  Pedestrian wait
          12     8             52               28
          11     9             56               24
          10    10             60               20
        """)


@check
def a_dialogue_may_have_an_opening_questions_a_report_in_two_parts_and_a_way_to_quit():
    model = shell_model(
        before="""
            [ -e lock ] && { echo LICENCE IN USE; exit 1; }
            touch lock
            printf 'SITE? '; read site
            [ "$site" = HIGHST ] || exit 1""",
        SET=f"printf 'GREEN FOR %s? ' $a; read b; {SET_GREEN}",
        RUN="""
            echo "EAST $((60 - 3 * g1))"; echo "WEST $((40 - g1))"; printf 'MORE? '; read b
            echo "WAIT $((60 - 4 * g2))" """,
        QUIT="rm lock; exit")
    talkative = study(
        first_prompt="SITE?",
        opening=[{"type": "HIGHST"}],
        set_green=[{"type": "SET {phase}", "until": "GREEN FOR {phase}?"}, {"type": "{seconds}"}],
        run=[{"type": "RUN", "until": "MORE?"}, {"type": "Y"}],
        quit=[{"type": "QUIT"}],
        vehicle_delay=["EAST #", "WEST #"])
    expect_results(dials(talkative, model), ALL_FOUR_RECOMMENDED)
