# Turn the Dials for Me

`dials` searches for better traffic signal timings by trying them on a console junction model, which it operates through a pseudo-terminal. It moves whole seconds of green between phases, and changes the cycle if the study allows that, in large steps and then in small ones. It retypes only the values that change, or all of them after a refusal. It recommends the best tradeoffs that it found between vehicle delay and pedestrian waiting, after repeating each in a fresh session. It runs on Linux.

## Try it
`stet build` writes the program to tmp/main. The demo's model needs Python 3.

    tmp/main --study demo/high_street.json --budget 60 demo/junction_model.py

Each trial is listed on standard error as it's run, and the results go to standard output:

    Tried 43 plans (12 refused, 0 unanswered), and 16 again to confirm.
    The search stopped because the budget was spent.
    The starting plan 38/12/20/8 gave delay 29.4 and wait 39.94.

    Recommended greens in seconds, each confirmed in a fresh session:
    High St  Right turn  Mill Lane  Walk  Vehicle delay  Pedestrian wait
         40          12         20     6          28.20            41.37
         38          12         22     6          28.73            41.00
    …
         30          12         14    22          42.13            31.93

The second study has the same start, and searches cycles of 50 to 120 s too:

    tmp/main --study demo/high_street_cycles.json demo/junction_model.py
    …
    The starting plan 38/12/20/8 (cycle 100) gave delay 29.4 and wait 39.94.

    Recommended greens in seconds, each confirmed in a fresh session:
    Cycle  High St  Right turn  Mill Lane  Walk  Vehicle delay  Pedestrian wait
       68       21           7         12     6          27.24            27.06
       67       21           7         11     6          27.36            26.76
    …

Options come before the model's program, and whatever follows that is passed to the model.

| Option | Meaning |
|-|-|
| `-s`, `--study FILE` | The junction and the model's dialogue |
| `-b`, `--budget N` | The most trials to run, counting confirmations. 200 by default |
| `--timeout TIME` | How long to wait for each reply. 30s by default |
| `-q`, `--quiet` | Don't list the trials |
| `--show-dialogue` | Show what's typed and the replies, which helps in writing a study |

| Exit code | Meaning |
|-|-|
| 0 | All of the best plans were confirmed |
| 1 | A plan was withheld, none could be recommended, or the model couldn't be restarted |
| 2 | An option or the study is wrong |
| 3 | The model didn't get through its first trial |
| 4 | The results couldn't be written |

## Writing a study
Start from [demo/high_street.json](demo/high_street.json). `cycle` is the starting plan's, in seconds. Each of the `phases` has a `name`, the `green` to start from, a `min_green`, and the safety `gap` that follows it. It may have a `max_green`. Give it an `id` if the model doesn't number its phases from 1. If the model checks its total as each green is typed, give `checks_total`, and you can start from any plan.

To search the cycle too, as [demo/high_street_cycles.json](demo/high_street_cycles.json) does, give `min_cycle`, `max_cycle` or both, and the dialogue's `set_cycle`. They default to `cycle`, and make a range if they differ. The allowed cycles lie between them, inclusive, and differ from `cycle` by a multiple of `cycle_step`, which is 1 by default. Gaps never change, and cycles that no allowed greens fill are skipped. The starting plan has to keep all of these limits. All cycles share one budget and one set of best plans.

**Figures that are counted per cycle can't be compared across cycles.** A short cycle has fewer arrivals, so its total delay or its count of people waiting would look better even if everyone waited longer. With a range, use figures per vehicle, per person or per hour. `dials` can't tell which kind it's given.

To see how plans of your own do, list them in `also_try`, beside `phases`. Each is a list of greens in the phases' order, and its cycle is those greens plus the gaps. If one has the wrong number of greens or breaks the study's limits, `dials` exits with 2 before starting the model, and names the first by its place, as `also_try plan 2`. They're tried straight after the starting plan, in your order, and count against the budget. They compete with the other plans, and the search goes on from any that's among the best. Each entry has a line in the results. With `"also_try": [[30, 10, 16, 6], [19, 6, 11, 6]]`, the demo's second study gives:

    The starting plan 38/12/20/8 (cycle 100) gave delay 29.4 and wait 39.94.
    Your plan 30/10/16/6 (cycle 84) gave delay 27.06 and wait 34.21.
    Your plan 19/6/11/6 (cycle 64) gave delay 27.99 and wait 25.28.

A line may instead say that the plan was refused or got no answer, which doesn't by itself change the exit code. It says `wasn't tried` if the budget ran out first, or the model couldn't be restarted. Like the starting plan's, these figures come from the search, and are only confirmed in a fresh session if the plan is among the best.

The `dialogue` has these fields, of which those in brackets may be left out:

| Field | Meaning |
|-|-|
| `prompt` | The text that the model's output ends with when it wants a command. Give its whole line, so that part of a report is less likely to be mistaken for it. If you give only its end, the model is restarted after every refusal |
| (`first_prompt`) | The prompt at the start, if that's different |
| (`exact_prompts`) | `true` if `prompt`, `first_prompt` and each `until` only count when they're the whole of the last line that isn't blank, ignoring spaces at either end. Give it if other lines can end as a prompt does, as `*** RESULTS ***` does for `*`. A pause partway through a line can still mislead, such as one after that heading's first `*` |
| (`opening`) | The steps that lead from there to `prompt`, such as loading the junction |
| `set_green` | The steps that change one green, with `{phase}` for its id and `{seconds}` |
| (`set_cycle`) | The steps that change the cycle, with `{seconds}`, or `[]` if the model adds up its own cycle. A range needs it. With or without one, it's typed in a new session, after a refusal, and when the cycle changes. A refusal of it only refuses that plan |
| (`cycle_alters_greens`) | `true` if typing a cycle disturbs the greens. They're then all typed after it |
| `run` | The steps that make the model report |
| (`quit`) | The steps that end it. After those, or without them at a restart, it gets SIGHUP and its terminal is closed, as [described below](#how-a-session-ends) |
| `refusals` | Phrases that only appear when the model refuses a value or a plan |
| (`after_refusal`) | Questions that it may ask after refusing, such as `TRY AGAIN (Y/N)?`. They follow the same rules as prompts, including `exact_prompts`. If a reply has a refusal and ends with one, the wait ends, nothing is typed in answer, and the model is restarted. A question that you leave out can cost the whole timeout, or if it's the same as `prompt`, be taken for that |
| `vehicle_delay`, `pedestrian_wait` | Patterns for figures in the report. If there are several, the figures are added |
| (`green_used`) | A pattern for the green that the report says it used for `{phase}`. Give it if you can, since it catches a value that the model ignored or altered. If a plan is recommended without it, a line on standard error says so, even with `--quiet` |
| (`cycle_used`) | A pattern for the cycle that the report says it used. A wrong one leaves the trial unanswered. If a study has a range, and a plan is recommended without it, a line on standard error says that too |
| (`checks_total`) | `true` if the model refuses a green that takes its total over the cycle, or a cycle that's shorter than the greens and gaps that it holds. In a new session or after a refusal, every green is then set to its `min_green` before the plan's cycle and greens are typed. With `cycle_alters_greens`, that's done after each cycle too. The model has to take those minimums, since a refusal of one counts as a refusal of the plan |

A step is a line to `type`, and the prompt to wait `until` if that isn't the usual one. The last step of `opening`, `set_green`, `set_cycle` and `run` has to lead back to the usual one. A model with no echo can't be driven if a command begins with its prompt, as `*SET` does with `*`: the prompt is taken for the echo, and the wait runs out of time.

A pattern is some words from one line, with `#` for the figure and `*` for any other word. It has to match exactly once. Words are separated by any amount of space, `=` or `:`. A time such as `1:30` is one word, unless the pattern has its first part, as `ARM 1: #` does. If a model only reports queues, add up the mean queue on each arm, which is the vehicle-hours of delay in an hour. For the demo, that would be:

    "vehicle_delay": ["EAST * * #", "WEST * * #", "RIGHT * * #", "NORTH * * #"]

Dots straight before the `#` stand for the report's whole run of dots there, of one or more, and none of those is a decimal point. So `DELAY.....#` reads 97 from `DELAY......97` and 1250 from `DELAY....1250`, while `DELAY #` reads 0.97 from `DELAY .97`.

Wide figures can run together, which would put the wrong column under `#`. A `*` doesn't match a word that has two decimal points or `**`, so such a trial goes unanswered. A whole number that touches its neighbor can't be spotted in that way, but it leaves the row a word short. So a pattern with a `*` before its `#` doesn't match where a figure is left on the line after the words that it covers, and you have to add a `*` for each later column. `EAST * #` matches `EAST 380 38.5 SECS`, but `EAST 380 40.0 0.9` needs `EAST * # *`.

If a line would match but for a row of two or more asterisks where the figure belongs, whether or not they touch a neighbor, the reply has no figure for that pattern, whatever its other lines say. So with `EAST * # *`, the row `EAST 380***** 1.9` leaves the trial unanswered, even if `WARNING: EAST IS 1.9 SATURATED` follows it. Columns that overflow side by side run together, so a long row of asterisks may stand for several, at four or more each. A line that begins with `**`, after any spaces, is a heading, as `*** VEHICLE DELAY ***` is, and never counts as an overflow.

These can still be misread without warning:
- **A row that has already run together, if the pattern is short by as many columns.** `EAST * #` reads 0.9 from `EAST 38012345.6 0.9`. The first trial catches such a pattern, unless the starting plan is refused, its row has run together too, or its later columns hold no figure. Check the pattern against the report's headings.
- **A row that ends with words that the pattern leaves out.** `EAST * # *` reads 0.9 from `EAST 38012345.6 0.9 SECS`. Cover the whole row, as in `EAST * # * SECS`.
- **A figure that touches a whole number, if the pattern has no `*` before its `#`.** `EAST #` reads `EAST 38012345.6` as one figure. `EAST # *` would notice.
- **A figure that begins with its decimal point, if it touches the dots before it.** `DELAY.....#` reads `.97` there as 97.
- **Another line that fits the pattern, if the true row is missing, or fails in some other way than by its figure overflowing.** `DELAY #` reads 2.5 from `OVERFLOW DELAY 2.5 HOURS` if the true row says `DELAY N/A`. Give enough words to tell the two apart, or list the warning in `refusals`.

## How a reply is read
Codes that neither move the cursor nor change the text on the screen, such as colors, make no difference to a prompt, a refusal or a figure.

A line is read as a terminal shows it once it's finished, so a figure that's updated in place has its last value, and a refusal that's erased isn't seen. `dials` follows backspaces, tabs, moves left, right and to a column, a cursor that's saved and restored on the same line, and codes that erase, insert or delete characters there. A gap that the cursor skips or erases is read as one space, and a form feed ends a line.

These ways of rewriting the screen aren't followed, so a figure that's updated by one can be misread without warning, usually as its first value. `--show-dialogue` shows what was read.
- **Moving up or down, to a numbered row, or to a cursor that was saved on another line.** That includes `ESC[5;20H`, even if the cursor is on row 5 already. The old text stays, and the new text is read as the next words.
- **Clearing, scrolling or switching the screen, or inserting or deleting lines.** The old text stays here too.
- **Printing straight after a carriage return.** That starts a new line, since some models end their lines that way. If the label is printed again, the pattern matches twice, and the trial is unanswered. A carriage return that's followed by a move or an erasure, such as `ESC[K`, does rewrite its line.
- **Going back over a line that has wrapped,** after 250 columns, or over characters that aren't one column wide.
- **Insert mode, invisible text, and the codes that repeat a character, or set or count tab stops.**

## How a session ends
A model may have to tidy up, as by releasing its license lock. So after any `quit` steps, at a restart, and if `dials` itself gets SIGHUP, it goes through these stages, and moves on as soon as the model and all that it started have ended. The *first process* is the one on your command line. A process *listens* if it catches or blocks SIGHUP, which `dials` reads in /proc. A model that's busy is first given up to 0.1 s to come to rest.

| Time | What happens |
|-|-|
| 0 | The first process gets SIGHUP. If that kills it, as it does a plain script, Linux signals the programs that it was running. The terminal stays open, and what's printed is discarded |
| 0.1 s | Any listener that this wouldn't reach gets SIGHUP. It has been paused until now, so that it only sees one, even if a script passes its own on |
| By 0.75 s | The terminal closes: the input ends, printing fails, and the first process gets another SIGHUP. That's at 0.01 s if nothing listens. It's at 0.25 s if a process that doesn't listen is still running, unless one has meanwhile started, or changed what it does with SIGHUP |
| 1 s | Everything that's left gets SIGHUP, including any program that the model is stuck waiting for. This begins at 0.9 s if a listener has to be paused again |
| 2 s | Everything that's left is killed |

So a helper that never ends adds up to two seconds to each session, and a trap that takes over 0.75 s may be run twice. These ways of unlocking can't be served along with the others:
- **One that's still under way when the terminal closes, and can't survive that,** because it fails if it can't print, exits as soon as its input ends, or is stopped by a second SIGHUP. A script that's stuck in another program may only run its trap after the terminal has closed, so the trap mustn't depend on printing, as it would under `set -e`.
- **One that's still under way at 1 s, and can't survive SIGHUP.** A model that only begins when its input ends may have as little as 0.15 s before that, if it or another of its processes listens.
- **One that needs a listener not to be signaled,** such as a model or a helper that catches SIGHUP just to exit, and only unlocks at the end of its input.
- **One that needs a process which SIGHUP kills,** if that's the first process or is run by a plain script, as when a real terminal closes.

If `dials` gets SIGHUP while a script that survives it is starting the model, a model that isn't listening within 0.1 s may see its input end before its own SIGHUP.

Ctrl-C and SIGTERM are just passed on, so a model that doesn't unlock on that signal stays locked.

## What's proved, and what's tested
A trial here is one plan put to the model, along with its answer as the driver read it.

Proved, about the plans:
- Every plan that's tried or recommended has a cycle that the study file allows, which without `set_cycle` is the starting one. Its greens and the file's gaps add up exactly to that cycle, and each green is within its minimum and maximum.
- A shift between phases changes two greens and nothing else.
- The search never tries the same greens twice, so it never goes back to a refused plan.
- The trials, counting confirmations, never exceed the budget, and each types the `run` steps at most once.
- The plans in `also_try` are tried straight after the starting plan, in your order, with repeats skipped. One is only left out if the budget can't pay for it and a confirmation, or the model can't be restarted.

Proved, about the results:
- A plan is only recommended if it gave exactly the same figures in a new session that ran no other trial.
- No trial of any cycle, in the search or among the confirmations, beats a recommended plan by doing better on one measure and no worse on the other.
- No trial of the search is lost or filed under another plan. Each one that gave figures is matched or beaten by one of the search's best plans. If those all repeat their figures, they're all recommended.
- The figures or the refusal beside a plan came from a trial of that very plan. This is proved for the recommendations, the "Your plan" lines and the list of trials, up to the point of printing them. The printing, the starting plan's line and the withheld plans' lines are only tested.

Proved, about operating the model:
- The `run` steps are only typed once the model has taken all of that plan's greens, and its cycle if `set_cycle` has steps, in this session and since its last refusal. With `cycle_alters_greens`, it has taken the greens since the cycle.
- After an accepted plan, only the values that change are retyped, except that with `cycle_alters_greens` every green follows a new cycle.
- No green is typed outside its minimum and maximum.
- With `checks_total`, a green above its minimum is only typed when the model's cycle and greens are all known, and will still fit. A cycle is only typed when the greens are known and fit it. If the study types no cycle, the greens are held to the longest that it allows.
- The driver stops each copy of the model before it starts the next, and before it exits normally.

Where the proofs stop:
- They rely on the driver's reading of each reply, which is only tested. If it misses a refusal, or takes a question or part of a report for the prompt, the model may run the wrong greens. If it misreads a figure, the confirmation will misread it in the same way.
- They assume that the model keeps each green and cycle that it takes, until that's retyped or the model refuses something or breaks down, except as `cycle_alters_greens` says. If no cycle is typed, they assume that it has the plan's. A model that silently alters a value, or resets them after a run, is only caught if the study has `green_used` and `cycle_used`, which are checked on every report. A confirmation catches the reset too, but only for a plan that would have been recommended.
- Only the best plans are confirmed. If the model carries something over from one run to the next, such as its queues, any other plan's figures can be wrong without warning, including those on a "Your plan" line.
- A trial includes all that's typed on the way to its plan. So a refusal may be of one of those values, such as a `min_green` with `checks_total`, and not of the plan itself.
- They don't promise that any plan is recommended. That a working model gets recommendations is tested.
- They take the study's word for what its steps do. If `opening`, `set_green` or `set_cycle` also runs the model, that isn't counted.

Only tested:
- Decoding the study, filling in and typing its steps, reading figures and refusals from replies, and printing the results. These are compared with a model's own log, on generated junctions of three to five phases. The models refuse a plan or a single green, and then keep, roll back, reload or scramble their greens, or ask a question that may look like their prompt. Others check their total at each green, starting from any plan, or pause after a line that has a prompt in it, or crash, hang, flood the terminal or remember earlier runs. With generated ranges, they also refuse cycles, load or go back to other ones, and alter their greens at each. Generated `also_try` lists, with repeats, check that each entry gets its own line. Figures are also read from generated rows of whole numbers and decimals whose columns run together.
- That a figure is read after any run of dots, and that one which overflows isn't replaced by another line's, on generated reports.
- That terminal codes are read as described above. Generated lines that are rewritten are compared with a terminal emulator's.
- That a model unlocks as described above, whether on SIGHUP or at the end of its input, and whether it's run directly or by six kinds of script. That includes restarts, stuck models, and a SIGHUP to the driver at 200 moments of a run. The models that would show a race get 100 runs each, and others are compared with a real terminal that closes.
- That a wrong `also_try` plan is named by its place, with the reason, that one which was tried is never shown as `wasn't tried`, and that the search goes on from a good one.
- That stopping a model leaves none of its processes running, and that none is left if the driver is interrupted or killed.
- That the search only stops for lack of moves once it has tried, from each best plan, every one-second shift and the next allowed cycle each way, with each phase bearing the difference or with several sharing it. This is compared with a list of all the plans of small generated junctions.
- How good the plans are. The search is a heuristic, and needn't find the best plans that exist. On a test junction of four phases it does with a budget of a few thousand, and covers nine tenths as much of the tradeoff with 150. The demo's second study gets a plan with delay below 28 and wait below 30.
