# Notes

## Open questions
None.

## Rules that must always hold
1. Every plan that's tried or recommended has an allowed cycle, which its greens and the safety gaps fill exactly. No green is typed outside its minimum and maximum.
2. No recommended plan is beaten by a tested plan of any cycle.
3. A plan is only recommended if a fresh session of the model gave the same figures for it.
4. The model never runs more trials than my budget.
5. The search never tries a plan twice, so it never goes back to one that the model refused.
6. Within the limits that README.md gives, the figures or the refusal beside a plan are those that the model showed for it, although only the values that change are retyped.
7. Within the limits that README.md gives, a model that tidies up promptly on SIGHUP does so every time that a session ends, whether it's run directly or by a script. So does one that ignores SIGHUP and tidies up when its input ends, or that does so promptly when a real terminal closes. No copy of the model is left running.
8. With `checks_total`, the order of typing never gets a plan refused, whichever cycle the model loads or goes back to, and however it alters the greens, provided that they keep the minimums and fit its cycle.
9. Whichever of the dialogue's optional fields I give, the model is only run on the cycle and greens of the plan being tried.
10. Any answer beside one of my `also_try` plans is the model's answer for that very plan.

## Other rules

### The study and the model
- The model has to work a line at a time, and be able to change one phase's green by itself. One that draws random numbers needs a fixed seed, or its plans can't be confirmed.
- The model gets a terminal of 1,000 rows and 250 columns, with TERM=dumb.
- Times in a study are whole seconds, of at most a day.
- `also_try` is checked after the rest of the study. An entry that isn't a list of whole seconds is named by its place, like any other that's wrong.
- `{phase}` isn't filled in in `set_cycle`, `cycle_used` or `after_refusal`, and nor is `{seconds}` in `after_refusal`.
- `cycle_alters_greens` means nothing if `set_cycle` is `[]` or left out.

### The search
- Refusals are only remembered for one run, since the model's data may be edited before the next.
- The search may leave one trial of the budget unused.
- The cycle's first step is about half of the range that the greens can fill, and never more than the starting cycle.
- When phases share a change of cycle, they do so in proportion to their greens, and the others make up for any that reaches its limit.
- If the model accepts neither the starting plan nor any in `also_try`, the search spreads out from all of them until it accepts one.

### The order of typing
- Greens that go down are typed before those that go up. A longer cycle is typed before the greens, and a shorter one after them. In a new session or after a refusal, all of that is judged by the study's greens or those last typed, which is only a guess, so with `checks_total` the cycle then comes straight after the minimums.
- With `cycle_alters_greens`, any cycle is typed before the greens. If the study has `checks_total` too, the greens are first made to fit it.

### Replies
- What the model prints before its first prompt isn't a reply, so refusals and `after_refusal` mean nothing there.
- A figure is a number from 0 to about nine billion, rounded to nine decimal places. Of Fortran's forms, `52.`, `.52`, `+52` and an exponent after `E`, `e` or `D` are accepted, as in `0.520E+02` or `0.520D02`. An exponent with a blank for its sign, as in `0.520E 02`, or with another letter or none, as in `0.520+002`, isn't. Nor is a negative number.
- For a pattern with a `*` before its `#`, a figure that's left on the line is a word that's a figure by itself, or in the form that the pattern gives its own, as `0.9s` is for `#s`. Such a line doesn't count as a second match.
- A crash, a hang, a reply of over 16 MiB, an unreadable report or a wrong `green_used` or `cycle_used` makes a trial "unanswered". It counts against the budget and isn't repeated, and the model is restarted.
- A model that refuses is restarted too, unless its last line is just the usual prompt. If that prompt also appears partway through `set_green`, `set_cycle` or `run`, it could be a question, so the model is restarted after every refusal.

### The results
- Of two plans with the same figures, only the one that was tried first is recommended.
- A plan that fails its confirmation, or is beaten by another's, is listed as withheld.
- An `also_try` line gives the answer from its plan's one trial in the search, even if the entry repeats the starting plan or an earlier entry, or the confirmation differs. One that the budget leaves untried doesn't change the exit code.
- Ctrl-C or SIGHUP ends the run with no recommendations. After Ctrl-C, the model isn't given its `quit` steps, and has two seconds to end.
