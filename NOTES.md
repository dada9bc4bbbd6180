# Notes

## Open questions
- **Should a pattern with a `*` before its `#` have to cover words that aren't figures too?** Here it needn't, as the owner asked. So `EAST * # *` fits `EAST 380 40.0 0.9 SECS`, and then reads 0.9 from `EAST 38012345.6 0.9 SECS` without warning.
- **With `checks_total`, does the real model always take the study's minimums?** They're typed in every new session, since nothing higher is safe whichever plan it holds. If it refuses one, every plan is refused, and the study's minimum has to be raised.

## Rules that must always hold
1. In every plan that's tried or recommended, the greens and the safety gaps add up exactly to the cycle, and no green is below its minimum.
2. No recommended plan is beaten by another plan that was tested.
3. A plan is only recommended if a fresh session of the model gave the same figures for it.
4. The model never runs more trials than my budget.
5. The search never tries a plan twice, so it never goes back to one that the model refused.
6. The figures beside a plan are the model's figures for that plan, although only the greens that change are retyped.
7. No copy of the model is left running afterward.
8. With `checks_total`, the order of typing never gets a plan refused.
9. Whichever of the dialogue's optional fields I give, the model is only run on the greens of the plan being tried.

## Other rules
- The model has to work a line at a time, be able to change one phase's green by itself, and keep its greens after a run that it accepts.
- A confirmation may not differ from its trial at all, so a model that draws random numbers needs a fixed seed.
- Refusals are only remembered for one run, since the model's data may be edited before the next.
- Of two plans with the same figures, only the one that was tried first is recommended.
- The search stops early once it has tried every move from each of its best plans. It may also leave one trial of the budget unused.
- If the starting plan is refused, the search spreads out from it until the model accepts one.
- Every green is typed in a new session, and again after any refusal, since the model may have gone back to the plan before or to the greens that it loaded.
- Greens that go down are typed before those that go up. In a new session or after a refusal, that's judged by the study's greens or those last typed, which is only a guess. With `checks_total`, every phase is then set to its minimum first, and those that the plan gives more are raised.
- A crash, a hang, an unreadable report or a wrong `green_used` makes a trial "unanswered". It counts against the budget and isn't repeated, and the model is restarted.
- A model that refuses is restarted too, without the `quit` steps, unless its last line is just the usual prompt, and isn't a question in `after_refusal`. If that prompt also appears partway through `set_green` or `run`, it could be a question, so the model is restarted after every refusal.
- What the model prints before its first prompt isn't a reply, so refusals and `after_refusal` mean nothing there. `{phase}` and `{seconds}` aren't filled in in `after_refusal`.
- A plan that fails its confirmation, or is beaten by another's, is listed as withheld. The plans that it had beaten don't take its place.
- A figure is a number from 0 to about nine billion, rounded to nine decimal places. Fortran's forms are accepted. A negative number or a row of asterisks isn't a figure.
- For a pattern with a `*` before its `#`, a figure that's left on the line is a word that's a figure by itself, or in the form that the pattern gives its own, as `0.9s` is for `#s`. Such a line doesn't count as a second match.
- Times in a study are whole seconds, of at most a day. A reply of over 16 MiB is given up on.
- The model gets a terminal of 1,000 rows and 250 columns, with TERM=dumb. It has a second to end after a hang-up, and is then killed, along with whatever it started.
- Ctrl-C ends the run with no recommendations, since none has been confirmed. The model isn't given its `quit` steps. It gets the same signal, and two seconds to end.
