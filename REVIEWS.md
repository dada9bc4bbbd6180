# Reviews

## 2027-01-08, of d7cc44d

### What I tried
I ran the built program on real terminals. Apart from what's listed below, it did as described.
- 80 random starts on the two demo studies, with and without `also_try`, `checks_total` and `cycle_alters_greens`. Each listed answer and "Your plan" line matched a separate calculation, and the user's plans came first, in order.
- Wrong, repeated and oddly written `also_try` entries, budgets of 2 to 6, and study files that are empty, cut short or deeply nested, or have a byte order mark or a repeated field.
- Twenty odd ways to print a figure.
- Models that stop after refusing, hang, flood, close their terminal, have no echo, leave helpers running, run under a script or hold a lock.
- 2,000 restarts with 64 file descriptors, Ctrl-C, a suspended driver, and full or closed output. 20,000 trials that were all refused took 40 s, and 5,000 took 2 s.

The cases below start from this study.json, and run `tmp/main -s study.json sh model.sh`:

    {"cycle": 30,
     "phases": [{"name": "Main", "green": 12, "min_green": 10, "gap": 5},
                {"name": "Walk", "green": 8, "min_green": 7, "gap": 5}],
     "dialogue": {"prompt": "OK>", "set_green": [{"type": "SET {phase} {seconds}"}],
                  "run": [{"type": "RUN"}], "refusals": ["ERROR"],
                  "vehicle_delay": ["DELAY #"], "pedestrian_wait": ["WAIT #"]}}

### Bugs
**1. A dot that leads up to a whole number is read as its decimal point, and the wrong figure is recommended.** Set `vehicle_delay` to `["DELAY.....#"]`, as copied from the starting plan's `DELAY.....103`. The model pads its figure with dots:

    while printf 'OK> '; read cmd a b; do
      case $cmd in
        SET) eval "g$a=$b" ;;
        RUN) printf 'DELAY%8d\n' $((175 - 6 * g1)) | tr ' ' .; echo "WAIT $((60 - 4 * g2))" ;;
      esac
    done

- Right answer: for 13/7 it prints `DELAY......97`, so the delay is 97, or else the trial is unanswered. NOTES.md's rule 6 says that the figures beside a plan are the model's. This isn't among README.md's cases that "can still be misread", and the first trial reads correctly.
- What it did: it recommended 13/7 with a delay of **0.97**, beside 103, 109 and 115, as confirmed, and exited with 0. Nothing warned of the figure. A pattern with six dots fails on the first trial instead.

**2. The terminal doesn't hang up before the model is killed, so a model that tidies up at the end of its input never does, and all of the recommendations are lost.** This model ignores SIGHUP, and releases its lock when its terminal goes:

    trap '' HUP
    [ -e lock ] && { echo LICENCE IN USE; exit 1; }
    touch lock
    while printf 'OK> '; read cmd a b; do
      case $cmd in
        SET) eval "g$a=$b" ;;
        RUN) echo "DELAY $((100 - 4 * g1))"; echo "WAIT $((60 - 4 * g2))" ;;
      esac
    done
    rm lock

- Right answer: four recommended plans, exit 0, and no lock left. README.md says "its terminal hangs up", and NOTES.md gives the model a second to end after that. When I closed a real pseudo-terminal on this model, it removed its lock and ended in 2 ms.
- What it did: the model was killed after a second, and `lock` stayed. Every confirmation got "LICENCE IN USE", and the result was "No plan can be recommended", with exit 1. The lock blocks later runs too.
- `quit` steps only help until the first restart. With them, one refusal that was followed by an `after_refusal` question lost the model, and the next `also_try` plan "wasn't tried".
- A model that does catch SIGHUP is killed in the same way if it prints a long log before it unlocks: `trap 'seq 30000; rm lock; exit' HUP`.

### For the owner to decide
I saw each of these. README.md or NOTES.md allows most of them, but they could hurt a user. The worst come first.
1. **A "Your plan" line can have figures that an earlier trial spoiled.** A model carried its queues over from 10/10, with `"also_try": [[10, 10], [13, 7]]`. The results said that 13/7 "gave delay 78 and wait 62", with exit 0. In a fresh session it gives 48 and 32, the least delay of all. Spoiled figures keep a plan out of the best ones, so it's never confirmed. These lines go into reports: should each be confirmed too?
2. **A flag that only overloaded rows have defeats the check on columns.** `EAST * # *` reads `EAST 380   40.0 0.9` correctly, but reads 1.9 from `EAST 38012345.6 1.9 OVER`. That worst plan became the only recommendation, with exit 0. README.md's advice to cover the whole row can't be followed when the last word comes and goes.
3. **A figure with a space in it is read up to the space.** `DELAY #` reads 1 from `DELAY 1 234.5` and from `DELAY 1: 5`. The former beat plans with a delay of 950, and was the only recommendation. README.md doesn't list this.
4. **Nothing warns of an unchecked cycle unless the study has a range.** A model that held a cycle of 60 got four plans recommended for the study's 30, with `green_used` given and nothing on standard error.
5. **Without `green_used`, a green that the model silently caps gives a plan another's figures.** With a cap of 12, "Your plan 13/7" had the figures for 12/7. The general warning was printed, but only on standard error.
6. **With `checks_total`, a refusal beside a plan may be for a value that isn't in it.** If the model's least green is 8 and Walk's `min_green` is 7, the line is "Your plan 10/10 was refused: ERROR GREEN BELOW 8", although the model would accept 10/10. The ticket asks for the answer for that very plan.
7. **One unreadable figure ends the model without its `quit` steps, even though it's waiting at its prompt.** For a model that only unlocks on `QUIT`, one `DELAY ****` left the lock behind, and nothing was recommended.
8. **Figures that are counted per cycle favor the shortest cycle,** as README.md warns. The results themselves don't warn.
9. **Old Fortran's `0.520E 02`, with a blank for the plus, isn't read,** although NOTES.md says that Fortran's forms are accepted. The first trial fails, with exit 3.
10. **`quit` steps that leave the model at a question cost the whole timeout in every session, with no message.** "PRESS RETURN" after `QUIT` made four plans take 25 s with `--timeout 5s`, which would be 150 s by default.
