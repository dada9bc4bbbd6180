# Notes

## Open questions
None.

## Rules that must always hold
1. Every plan that's tried or recommended has an allowed cycle, which its greens and the safety gaps fill exactly. No green is typed outside its minimum and maximum.
2. No recommended plan is beaten by a tested plan of any cycle.
3. A plan is only recommended if a fresh session of the model gave the same figures for it.
4. The model never runs more trials than my budget.
5. The search never tries a plan twice, so it never goes back to one that the model refused.
6. Within the limits that README.md gives, the figures or the refusal beside a plan are those that the model showed for it, although only the values that change are retyped.
7. Within the limits that README.md gives, a model that tidies up promptly on SIGHUP does so every time that a session ends, whether it's run directly or by a script. So does one that ignores SIGHUP and tidies up when its input ends, or that does so promptly when a real terminal closes. No copy of the model is left running.
8. With `checks_total`, the order of typing never gets a plan refused, whichever cycle the model loads or goes back to, and however it alters the greens, provided that they keep the minimums and fit its cycle.
9. Whichever of the dialogue's optional fields I give, the model is only run on the cycle and greens of the plan being tried.
10. Any answer beside one of my `also_try` plans is the model's answer for that very plan.

## Other rules
- The model has to work a line at a time, be able to change one phase's green by itself, and keep its cycle and greens after a run that it accepts. Without `set_cycle`, it has to hold the study's cycle already.
- A confirmation may not differ from its trial at all, so a model that draws random numbers needs a fixed seed.
- Refusals are only remembered for one run, since the model's data may be edited before the next.
- Of two plans with the same figures, only the one that was tried first is recommended.
- The search stops early once it has tried every move from each of its best plans. It may also leave one trial of the budget unused.
- A study has a range whenever `min_cycle` and `max_cycle` differ, even if the step or the greens' limits leave only one cycle to try.
- The cycle's first step is about half of the range that the greens can fill, and never more than the starting cycle.
- When phases share a change of cycle, they do so in proportion to their greens, and the others make up for any that reaches its limit.
- If the model accepts neither the starting plan nor any in `also_try`, the search spreads out from all of them until it accepts one.
- An `also_try` plan that repeats the starting plan or an earlier entry isn't tried again. Its line gives that trial's answer.
- `also_try` plans are trials like any other, so those that the budget can't pay for and confirm aren't tried. That doesn't change the exit code.
- An `also_try` plan's line gives its trial's answer, even if its confirmation differs.
- `also_try` plans are checked after the rest of the study. An entry that isn't a list of whole seconds is named by its place too.
- Every green is typed in a new session, and again after any refusal, since the model may have gone back to the plan before or to the greens that it loaded.
- Greens that go down are typed before those that go up. In a new session or after a refusal, that's judged by the study's greens or those last typed, which is only a guess. With `checks_total`, every phase is then set to its minimum first, and those that the plan gives more are raised. If the model refuses one of those minimums, every plan is refused until the study raises it.
- A longer cycle is typed before the greens, and a shorter one after them, by the same guess. With `checks_total`, in a new session or after a refusal, it's typed straight after the minimums.
- With `cycle_alters_greens`, the cycle is typed before the greens. If the study has `checks_total` too, the greens are first made to fit that cycle, and after it every phase is set to its minimum before any is raised.
- `cycle_alters_greens` means nothing if `set_cycle` is `[]` or left out. `{phase}` isn't filled in in `set_cycle` or `cycle_used`.
- A crash, a hang, an unreadable report or a wrong `green_used` or `cycle_used` makes a trial "unanswered". It counts against the budget and isn't repeated, and the model is restarted.
- A model that refuses is restarted too, without the `quit` steps, unless its last line is just the usual prompt, and isn't a question in `after_refusal`. If that prompt also appears partway through `set_green`, `set_cycle` or `run`, it could be a question, so the model is restarted after every refusal.
- What the model prints before its first prompt isn't a reply, so refusals and `after_refusal` mean nothing there. `{phase}` and `{seconds}` aren't filled in in `after_refusal`.
- A plan that fails its confirmation, or is beaten by another's, is listed as withheld. The plans that it had beaten don't take its place.
- A figure is a number from 0 to about nine billion, rounded to nine decimal places. Of Fortran's forms, `52.`, `.52`, `+52` and an exponent after `E`, `e` or `D` are accepted, as in `0.520E+02` or `0.520D02`. An exponent with a blank for its sign, as in `0.520E 02`, or with another letter or none, as in `0.520+002`, isn't. Nor is a negative number or a row of asterisks.
- For a pattern with a `*` before its `#`, a figure that's left on the line is a word that's a figure by itself, or in the form that the pattern gives its own, as `0.9s` is for `#s`. Such a line doesn't count as a second match.
- Times in a study are whole seconds, of at most a day. A reply of over 16 MiB is given up on.
- The model gets a terminal of 1,000 rows and 250 columns, with TERM=dumb.
- Ctrl-C ends the run with no recommendations, since none has been confirmed. The model isn't given its `quit` steps. It gets the same signal, and two seconds to end. SIGHUP ends the run too, but ends the model's session in the usual way.
