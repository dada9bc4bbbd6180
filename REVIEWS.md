# Reviews

## 2027-01-08, of d7cc44d

### What I tried
I ran the built program on real terminals. Apart from what's listed below, it did as described.
- 80 random starts on the two demo studies, with and without `also_try`, `checks_total` and `cycle_alters_greens`. Each listed answer and "Your plan" line matched a separate calculation, and the user's plans came first, in order.
- Wrong, repeated and oddly written `also_try` entries, budgets of 2 to 6, and study files that are empty, cut short or deeply nested, or have a byte order mark or a repeated field.
- Twenty odd ways to print a figure.
- Models that stop after refusing, hang, flood, close their terminal, have no echo, leave helpers running, run under a script or hold a lock.
- 2,000 restarts with 64 file descriptors, Ctrl-C, a suspended driver, and full or closed output. 20,000 trials that were all refused took 40 s, and 5,000 took 2 s.

The cases below start from this study.json, and run `tmp/main -s study.json sh model.sh`:

    {"cycle": 30,
     "phases": [{"name": "Main", "green": 12, "min_green": 10, "gap": 5},
                {"name": "Walk", "green": 8, "min_green": 7, "gap": 5}],
     "dialogue": {"prompt": "OK>", "set_green": [{"type": "SET {phase} {seconds}"}],
                  "run": [{"type": "RUN"}], "refusals": ["ERROR"],
                  "vehicle_delay": ["DELAY #"], "pedestrian_wait": ["WAIT #"]}}

### Bugs
**1. A dot that leads up to a whole number is read as its decimal point, and the wrong figure is recommended.** Set `vehicle_delay` to `["DELAY.....#"]`, as copied from the starting plan's `DELAY.....103`. The model pads its figure with dots:

    while printf 'OK> '; read cmd a b; do
      case $cmd in
        SET) eval "g$a=$b" ;;
        RUN) printf 'DELAY%8d\n' $((175 - 6 * g1)) | tr ' ' .; echo "WAIT $((60 - 4 * g2))" ;;
      esac
    done

- Right answer: for 13/7 it prints `DELAY......97`, so the delay is 97, or else the trial is unanswered. NOTES.md's rule 6 says that the figures beside a plan are the model's. This isn't among README.md's cases that "can still be misread", and the first trial reads correctly.
- What it did: it recommended 13/7 with a delay of **0.97**, beside 103, 109 and 115, as confirmed, and exited with 0. Nothing warned of the figure. A pattern with six dots fails on the first trial instead.

**2. The terminal doesn't hang up before the model is killed, so a model that tidies up at the end of its input never does, and all of the recommendations are lost.** This model ignores SIGHUP, and releases its lock when its terminal goes:

    trap '' HUP
    [ -e lock ] && { echo LICENCE IN USE; exit 1; }
    touch lock
    while printf 'OK> '; read cmd a b; do
      case $cmd in
        SET) eval "g$a=$b" ;;
        RUN) echo "DELAY $((100 - 4 * g1))"; echo "WAIT $((60 - 4 * g2))" ;;
      esac
    done
    rm lock

- Right answer: four recommended plans, exit 0, and no lock left. README.md says "its terminal hangs up", and NOTES.md gives the model a second to end after that. When I closed a real pseudo-terminal on this model, it removed its lock and ended in 2 ms.
- What it did: the model was killed after a second, and `lock` stayed. Every confirmation got "LICENCE IN USE", and the result was "No plan can be recommended", with exit 1. The lock blocks later runs too.
- `quit` steps only help until the first restart. With them, one refusal that was followed by an `after_refusal` question lost the model, and the next `also_try` plan "wasn't tried".
- A model that does catch SIGHUP is killed in the same way if it prints a long log before it unlocks: `trap 'seq 30000; rm lock; exit' HUP`.

### For the owner to decide
I saw each of these. README.md or NOTES.md allows most of them, but they could hurt a user. The worst come first.
1. **A "Your plan" line can have figures that an earlier trial spoiled.** A model carried its queues over from 10/10, with `"also_try": [[10, 10], [13, 7]]`. The results said that 13/7 "gave delay 78 and wait 62", with exit 0. In a fresh session it gives 48 and 32, the least delay of all. Spoiled figures keep a plan out of the best ones, so it's never confirmed. These lines go into reports: should each be confirmed too?
2. **A flag that only overloaded rows have defeats the check on columns.** `EAST * # *` reads `EAST 380   40.0 0.9` correctly, but reads 1.9 from `EAST 38012345.6 1.9 OVER`. That worst plan became the only recommendation, with exit 0. README.md's advice to cover the whole row can't be followed when the last word comes and goes.
3. **A figure with a space in it is read up to the space.** `DELAY #` reads 1 from `DELAY 1 234.5` and from `DELAY 1: 5`. The former beat plans with a delay of 950, and was the only recommendation. README.md doesn't list this.
4. **Nothing warns of an unchecked cycle unless the study has a range.** A model that held a cycle of 60 got four plans recommended for the study's 30, with `green_used` given and nothing on standard error.
5. **Without `green_used`, a green that the model silently caps gives a plan another's figures.** With a cap of 12, "Your plan 13/7" had the figures for 12/7. The general warning was printed, but only on standard error.
6. **With `checks_total`, a refusal beside a plan may be for a value that isn't in it.** If the model's least green is 8 and Walk's `min_green` is 7, the line is "Your plan 10/10 was refused: ERROR GREEN BELOW 8", although the model would accept 10/10. The ticket asks for the answer for that very plan.
7. **One unreadable figure ends the model without its `quit` steps, even though it's waiting at its prompt.** For a model that only unlocks on `QUIT`, one `DELAY ****` left the lock behind, and nothing was recommended.
8. **Figures that are counted per cycle favor the shortest cycle,** as README.md warns. The results themselves don't warn.
9. **Old Fortran's `0.520E 02`, with a blank for the plus, isn't read,** although NOTES.md says that Fortran's forms are accepted. The first trial fails, with exit 3.
10. **`quit` steps that leave the model at a question cost the whole timeout in every session, with no message.** "PRESS RETURN" after `QUIT` made four plans take 25 s with `--timeout 5s`, which would be 150 s by default.

## 2027-01-08, second review, of 25b7d57
The code is the same as in the first review, whose findings aren't repeated here.

### What I tried
I ran the built program, and checked in tmux what a person would see of each terminal code below. Apart from what's listed after this, it did as described.
- Reports with colors, cursor movements, backspaces, form feeds, Latin-1, and warnings that resemble a figure's line. A 15 MB report, and endless spinners, NULs and blank lines.
- `nohup`, an ignored SIGCHLD, closed standard input and error, a study through a link or a pipe, odd arguments for the model, and a model under a script that unlocks on SIGHUP.
- Four drivers at once, a restart that fails once, an extra prompt, and the model's data changed during a run.
- 60 random starts on the demo studies, with a `cycle_step` of up to 30. Each got recommendations. With the demo's figures rounded to whole seconds and a budget of 2,000, the search found 14 of the 15 best tradeoffs that exist.
- Ranges with 1 to 32 phases. 2,000 trials took at most 6 s. 20,000 took 49 s with 16 phases, and I stopped them at 100 s with 32.

The cases below use the first review's study.json, and run `tmp/main -s study.json sh model.sh`. Each replaces `delay` or `peds` in this model.sh. As it stands, it rightly gets four recommendations, from 13/7 (delay 48, wait 32) to 10/10 (60, 20).

    delay() { echo "DELAY $d"; }
    peds() { echo "WAIT $w"; }
    while printf 'OK> '; read cmd a b; do
      case $cmd in
        *SET) eval "g$a=$b" ;;
        RUN) d=$((100 - 4 * g1)) w=$((60 - 4 * g2)); delay; peds ;;
      esac
    done

### Bugs
**1. When a figure overflows, a number from a warning is read in its place, and the overloaded plan is the only one recommended.** Set `vehicle_delay` to `["EAST * # *"]`, which covers the whole row, as README.md advises.

    delay() {
      if [ $g1 = 10 ]; then echo 'EAST 380 ***** 1.9'; echo 'WARNING: EAST IS 1.9 SATURATED'
      else echo "EAST 380 $d.0 0.9"; fi
    }

- Right answer: 10/10 is unanswered, and the other three are recommended, as happens without the warning. The model gave it no delay, and NOTES.md's rule 6 says that a plan's figures are the model's. This isn't among README.md's cases that "can still be misread", and the first trial can't show it.
- What it did: it recommended just 10/10, with a delay of **1.9**, as confirmed, and exited with 0.
- The plain pattern `DELAY #` does the same. It reads 2.5 from `DELAY *****` followed by `OVERFLOW DELAY 2.5 HOURS`.

**2. A refusal with a colored word in it is missed, and the refused plan is recommended.** Set `refusals` to `["*** ERROR"]`, as in the demo. These are the codes that `grep --color` uses, and a terminal shows `*** ERROR 31`.

    delay() {
      if [ $g1 = 10 ]; then printf '*** \033[31m\033[KERROR\033[m\033[K 31\n'; d=0; fi
      echo "DELAY $d"
    }

- Right answer: 10/10 is refused, and the other three are recommended, as happens without the two `\033[K`, which change nothing on the screen.
- What it did: it said "0 refused", recommended just 10/10, with a delay of **0**, and exited with 0. `green_used` doesn't catch it.
- It breaks rule 10 too. With `run` steps of `RUN` and then `SHOW`, a refused "Your plan 13/7" was given 10/10's figures, which `SHOW` still held.

**3. A figure that's updated in place is read as its first value, or as both values joined.** This model prints 0, moves the cursor back, and prints the answer over it. A terminal shows `DELAY    52` for the starting plan.

    delay() { printf 'DELAY %5d\033[5D%5d\n' 0 $d; }

- Right answer: the usual four plans, as with five backspaces in place of `\033[5D`. Failing the first trial would do too, as it does when the line is rewritten after a carriage return.
- What it did: every plan had a delay of **0**. It recommended just 10/10, and exited with 0.
- With a saved and restored cursor, `printf 'DELAY \0337%d\0338%d\n' 99 $d`, a terminal shows 52, and the results say **9952**.

**4. A form feed joins a figure to the number that begins the next page.** A terminal shows `WAIT 28`, with the heading on the line below.

    peds() { printf 'WAIT %d\f08 JAN 2027  PAGE 2\n' $w; }

- Right answer: waits of 32, 28, 24 and 20.
- What it did: it recommended the plans with waits of **3208, 2808, 2408 and 2008**, and exited with 0. If a word follows the form feed, the first trial fails instead.

**5. A model with no echo can't be driven if a command begins with its prompt.** Begin model.sh with `stty -echo`, and print `*` in place of `OK> `. Set `prompt` to `*`, and type `*SET {phase} {seconds}`.

- Right answer: the usual four plans, as with the echo on.
- What it did: it waited out the timeout, said `the model ran out of time before the prompt "*"`, and exited with 3. The model had printed that prompt at once.

### For the owner to decide
I saw each of these. The worst come first.
1. **A change of unit isn't noticed unless the pattern has the unit.** `DELAY #` read 58 from `DELAY 58 S`, but 1 from `DELAY 1 MIN 2 S`. That worst plan was the only recommendation, with exit 0. The demo's patterns leave their unit out, and README.md doesn't warn of this.
2. **A refusal has to match byte for byte.** `UNGÜLTIG` misses a model that prints it in Latin-1. `*** ERROR` misses the same words with two spaces between them, although a figure's pattern allows any spacing. Both ended as bug 2 does.
3. **Zeros from a failed run beat every real plan.** A model printed `NOT CONVERGED`, which wasn't in `refusals`, and then a delay and a wait of 0. That plan was the only recommendation, with exit 0. Should two zeros get a warning?
4. **One bad figure that doesn't repeat loses every recommendation,** as NOTES.md allows. When those zeros came only once, their plan was withheld, the sound plans that it had beaten weren't confirmed, and nothing was recommended, with 196 of 200 trials unspent.
5. **If today's plan overflows the report, none of the user's plans is tried.** `DELAY *****` for the starting plan gives exit 3 and no "Your plan" lines, although `also_try` had a plan that the model could answer. An overloaded junction is a likely reason for a study.
6. **A start that fails once isn't retried.** One "LICENCE BUSY" ended the search after two trials, and left a user's plan untried. The very next start, for a confirmation, worked. The results do say so.
7. **A pattern that's listed twice doubles the figure.** `["DELAY #", "DELAY = #"]` gave 104 for `DELAY 52`, without a word. That's an easy slip in a list with a pattern for each arm.
8. **A model that discards early typing just after its prompt can't be driven.** With 10 ms between the prompt and its `tcflush`, the first trial ran out of time. A study has no way to ask for a pause.
