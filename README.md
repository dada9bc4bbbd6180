# Turn the Dials for Me

`dials` looks for better traffic signal timings, using a console junction model that you already trust. It types one set of green times into the model, reads the report, and chooses the next set from the replies so far. It then recommends the best tradeoffs that it found between vehicle delay and pedestrian waiting, after repeating each in a fresh session of the model. It runs on Linux.

Start with [the example](#an-example), and then see [how to run it on your own model](#running-it-on-your-own-model) and [what's proved](#whats-proved-and-whats-only-tested). The [reference](#reference) has every field of a study. Read [the limits](#limits) before you rely on a result, since a report that's misread can get a wrong plan recommended.

## An example
The demo has a stand-in for a junction model, which needs Python 3. By hand, you would talk to it like this:

    SITE CODE? HIGHST
    COMMAND? GREEN
    WHICH PHASE? 1
    SECONDS? 38
    COMMAND? RUN
    CYCLE TIME 100
    PHASE 1 GREEN  38
    …
    MEAN VEHICLE DELAY   =  29.40 S
    MEAN PEDESTRIAN WAIT =  39.94 S
    COMMAND? QUIT

A *study* is a file that describes the junction and that conversation. This is the whole of [demo/high_street.json](demo/high_street.json):

    {
      "cycle": 100,
      "phases": [
        {"name": "High St", "green": 38, "min_green": 10, "gap": 5},
        {"name": "Right turn", "green": 12, "min_green": 5, "gap": 5},
        {"name": "Mill Lane", "green": 20, "min_green": 7, "gap": 5},
        {"name": "Walk", "green": 8, "min_green": 6, "gap": 7}
      ],
      "dialogue": {
        "first_prompt": "SITE CODE?",
        "opening": [{"type": "HIGHST"}],
        "prompt": "COMMAND?",
        "set_green": [
          {"type": "GREEN", "until": "WHICH PHASE?"},
          {"type": "{phase}", "until": "SECONDS?"},
          {"type": "{seconds}"}
        ],
        "run": [{"type": "RUN"}],
        "quit": [{"type": "QUIT"}],
        "refusals": ["*** ERROR"],
        "vehicle_delay": ["MEAN VEHICLE DELAY = #"],
        "pedestrian_wait": ["MEAN PEDESTRIAN WAIT = #"],
        "green_used": "PHASE {phase} GREEN #"
      }
    }

Each phase has a green to start from, a minimum, and a safety gap that follows it, all in seconds. The greens and gaps add up to the cycle. The dialogue says what to type and which prompts to wait for, and `#` marks where a figure appears in the report.

Build the program, and let it run the model up to 20 times:

    stet build
    tmp/main --study demo/high_street.json --budget 20 demo/junction_model.py

A *plan* is one set of greens, and a *trial* puts one plan to the model. `dials` lists each trial on standard error as it goes, and then prints the results:

    Tried 14 plans (4 refused, 0 unanswered), and 5 again to confirm.
    The search stopped because the budget was spent.
    The starting plan 38/12/20/8 gave delay 29.4 and wait 39.94.

    Recommended greens in seconds, each confirmed in a fresh session:
    High St  Right turn  Mill Lane  Walk  Vehicle delay  Pedestrian wait
         38          12         22     6          28.73            41.00
         38          12         20     8          29.40            39.94
         36          12         22     8          30.05            39.57
         35          12         22     9          30.75            38.87
         26           8         38     6          41.78            38.42

Each row is a plan that no other tested plan beats. Going down the table, vehicles wait longer and pedestrians wait less, and the choice among them is yours. The search moves whole seconds between phases, first in large steps and then in small ones, so a larger budget usually finds better plans.

## Running it on your own model
Copy the demo's study, and change its phases and dialogue to match yours. Try it with `--budget 2 --show-dialogue`, and check that the figures in the results are those in the model's report. Then give it a real budget. Options come before the model's program, and whatever follows that is passed to the model.

| Option | Meaning |
|-|-|
| `-s`, `--study FILE` | The junction and the model's dialogue |
| `-b`, `--budget N` | The most trials to run, counting confirmations. 200 by default |
| `--timeout TIME` | How long to wait for each reply. 30s by default |
| `-q`, `--quiet` | Don't list the trials |
| `--show-dialogue` | Show what's typed and the replies, which helps in writing a study |

| Exit code | Meaning |
|-|-|
| 0 | All of the best plans were confirmed |
| 1 | A plan was withheld, none could be recommended, or the model couldn't be restarted |
| 2 | An option or the study is wrong |
| 3 | The model didn't get through its first trial |
| 4 | The results couldn't be written |

## What's proved, and what's only tested
The compiler proves the rules about plans, results and the order of typing. Reading the model's replies is only tested, and the proofs take each answer as `dials` read it.

### Proved
About the plans:
- Every plan that's tried or recommended has a cycle that the study file allows, which without `set_cycle` is the starting one. Its greens and the file's gaps add up exactly to that cycle, and each green is within its minimum and maximum.
- A shift between phases changes two greens and nothing else.
- The search never tries the same greens twice, so it never goes back to a refused plan.
- The trials, counting confirmations, never exceed the budget, and each types the `run` steps at most once.
- The plans in `also_try` are tried straight after the starting plan, in your order, with repeats skipped. One is only left out if the budget can't pay for it and a confirmation, or the model can't be restarted.

About the results:
- A plan is only recommended if it gave exactly the same figures in a new session that ran no other trial.
- No trial of any cycle, in the search or among the confirmations, beats a recommended plan by doing better on one measure and no worse on the other.
- No trial of the search is lost or filed under another plan. Each one that gave figures is matched or beaten by one of the search's best plans. If those all repeat their figures, they're all recommended.
- The figures or the refusal beside a plan came from a trial of that very plan. This is proved for the recommendations, the "Your plan" lines and the list of trials, up to the point of printing them. The printing, the starting plan's line and the withheld plans' lines are only tested.

About operating the model:
- The `run` steps are only typed once the model has taken all of that plan's greens, and its cycle if `set_cycle` has steps, in this session and since its last refusal. With `cycle_alters_greens`, it has taken the greens since the cycle.
- After an accepted plan, only the values that change are retyped, except that with `cycle_alters_greens` every green follows a new cycle.
- No green is typed outside its minimum and maximum.
- With `checks_total`, a green above its minimum is only typed when the model's cycle and greens are all known, and will still fit. A cycle is only typed when the greens are known and fit it. If the study types no cycle, the greens are held to the longest that it allows.
- `dials` stops each copy of the model before it starts the next, and before it exits normally.

### Where the proofs stop
- If `dials` misses a refusal, or takes a question or part of a report for the prompt, the model may run the wrong greens. If it misreads a figure, the confirmation will misread it in the same way.
- The proofs assume that the model keeps each green and cycle that it takes, until that's retyped or the model refuses something or breaks down, except as `cycle_alters_greens` says. If no cycle is typed, they assume that it has the plan's.
- They take the study's word for what its steps do. If `opening`, `set_green` or `set_cycle` also runs the model, that isn't counted.
- They don't promise that any plan is recommended. That a working model gets recommendations is tested.

### Only tested
- **Reading the study, typing its steps, reading replies and printing the results.** Whole runs on generated junctions, ranges and `also_try` lists are compared with a model's own log. The models refuse values, lose or alter their greens and cycles, ask questions, pause, crash, hang, flood the terminal or remember earlier runs.
- **Reading figures.** Generated reports have columns that run together, runs of dots and overflows. Lines that are rewritten by terminal codes are compared with a terminal emulator's.
- **What's said of your own plans.** Tests check that a wrong entry is named by its place, that each entry gets its own line, that one which was tried is never shown as `wasn't tried`, and that the search goes on from a good one.
- **Unlocking.** Models that release a lock on SIGHUP or at the end of their input are run directly and by six kinds of script. That includes restarts, stuck models, and a SIGHUP to `dials` at 200 moments of a run. Those that would show a race get 100 runs each, and others are compared with a real terminal that closes.
- **Leaving nothing running.** Tests check that none of the model's processes is left, even if `dials` is interrupted or killed.
- **When the search runs out of moves.** By then it has tried, from each best plan, every one-second shift and the next allowed cycle each way, with each phase bearing the difference or with several sharing it. This is compared with a list of all the plans of small generated junctions.
- **How good the plans are.** The search needn't find the best plans that exist. On a test junction of four phases it does with a budget of a few thousand, and covers nine tenths as much of the tradeoff with 150.

To check all of this, run `stet prove --thorough` and then `stet test --thorough --scripts`. [NOTES.md](NOTES.md) has the rules that a change has to keep.

## Reference

### Phases
`cycle` is the starting plan's cycle, in seconds. Each of the `phases` has a `name`, the `green` to start from, a `min_green`, and the safety `gap` that follows it. It may have a `max_green`. Give it an `id` if the model doesn't number its phases from 1. The starting plan has to keep all of the study's limits.

### Searching the cycle too
Give `min_cycle`, `max_cycle` or both, along with the dialogue's `set_cycle`. They default to `cycle`, and the study has a *range* if they differ. The allowed cycles lie between them, inclusive, and differ from `cycle` by a multiple of `cycle_step`, which is 1 by default. Gaps never change, and cycles that no allowed greens fill are skipped. All cycles share one budget and one set of best plans. Use figures per vehicle, per person or per hour, since [those per cycle can't be compared](#limits-of-the-results).

[demo/high_street_cycles.json](demo/high_street_cycles.json) has the same start as the example, and searches cycles of 50 to 120 s:

    tmp/main --study demo/high_street_cycles.json demo/junction_model.py
    …
    The starting plan 38/12/20/8 (cycle 100) gave delay 29.4 and wait 39.94.

    Recommended greens in seconds, each confirmed in a fresh session:
    Cycle  High St  Right turn  Mill Lane  Walk  Vehicle delay  Pedestrian wait
       68       21           7         12     6          27.24            27.06
       67       21           7         11     6          27.36            26.76
    …

### Trying your own plans
List them in `also_try`, beside `phases`. Each is a list of greens in the phases' order, and its cycle is those greens plus the gaps. If one has the wrong number of greens or breaks the study's limits, `dials` exits with 2 before starting the model, and names the first by its place, as `also_try plan 2`.

Your plans are tried straight after the starting plan, in your order, and count against the budget. They compete with the other plans, and the search goes on from any that's among the best. Each entry has a line in the results. With `"also_try": [[30, 10, 16, 6], [19, 6, 11, 6]]`, the demo's second study gives:

    The starting plan 38/12/20/8 (cycle 100) gave delay 29.4 and wait 39.94.
    Your plan 30/10/16/6 (cycle 84) gave delay 27.06 and wait 34.21.
    Your plan 19/6/11/6 (cycle 64) gave delay 27.99 and wait 25.28.

A line may instead say that the plan was refused or got no answer, which doesn't by itself change the exit code. It says `wasn't tried` if the budget ran out first, or the model couldn't be restarted. Like the starting plan's, these figures come from the search, and are only confirmed in a fresh session if the plan is among the best.

### The dialogue
A *step* is a line to `type`, and the prompt to wait `until` if that isn't the usual one. The last step of `opening`, `set_green`, `set_cycle` and `run` has to lead back to the usual prompt. `dials` only retypes the values that change, or all of them after a refusal.

Every dialogue has these fields:

| Field | Meaning |
|-|-|
| `prompt` | The text that the model's output ends with when it wants a command. Give its whole line, so that part of a report is less likely to be mistaken for it. If you give only its end, the model is restarted after every refusal |
| `set_green` | The steps that change one green, with `{phase}` for its id and `{seconds}` |
| `run` | The steps that make the model report |
| `refusals` | Phrases that only appear when the model refuses a value or a plan |
| `vehicle_delay`, `pedestrian_wait` | Patterns for figures in the report. If there are several, the figures are added |

It may have these too:

| Field | Meaning |
|-|-|
| `first_prompt` | The prompt at the start, if that's different |
| `exact_prompts` | `true` if `prompt`, `first_prompt` and each `until` only count when they're the whole of the last line that isn't blank, ignoring spaces at either end. Give it if other lines can end as a prompt does, as `*** RESULTS ***` does for `*` |
| `opening` | The steps that lead from `first_prompt` to `prompt`, such as loading the junction |
| `set_cycle` | The steps that change the cycle, with `{seconds}`, or `[]` if the model adds up its own cycle. A range needs it. With or without one, it's typed in a new session, after a refusal, and when the cycle changes. A refusal of it only refuses that plan |
| `cycle_alters_greens` | `true` if typing a cycle disturbs the greens. They're then all typed after it |
| `quit` | The steps that end the model. After those, or without them at a restart, it gets SIGHUP and its terminal is closed, as [described below](#how-a-session-ends) |
| `after_refusal` | Questions that the model may ask after refusing, such as `TRY AGAIN (Y/N)?`. They follow the same rules as prompts, including `exact_prompts`. If a reply has a refusal and ends with one, the wait ends, nothing is typed in answer, and the model is restarted |
| `green_used` | A pattern for the green that the report says it used for `{phase}`. Give it if you can, since it catches a value that the model ignored or altered. If a plan is recommended without it, a line on standard error says so, even with `--quiet` |
| `cycle_used` | A pattern for the cycle that the report says it used. A wrong one leaves the trial unanswered. If a study has a range, and a plan is recommended without it, a line on standard error says that too |
| `checks_total` | `true` if the model refuses a green that takes its total over the cycle, or a cycle that's shorter than the greens and gaps that it holds. In a new session or after a refusal, every green is then set to its `min_green` before the plan's cycle and greens are typed. With `cycle_alters_greens`, that's done after each cycle too. The model has to take those minimums, since a refusal of one counts as a refusal of the plan |

### Patterns
A pattern is some words from one line of the report, with `#` for the figure and `*` for any other word. It has to match exactly once, or the trial goes unanswered. Words are separated by any amount of space, `=` or `:`. A time such as `1:30` is one word, unless the pattern has its first part, as `ARM 1: #` does.

If a model only reports queues, add up the mean queue on each arm, which is the vehicle-hours of delay in an hour. For the demo, that would be:

    "vehicle_delay": ["EAST * * #", "WEST * * #", "RIGHT * * #", "NORTH * * #"]

**Dots.** Dots straight before the `#` stand for the report's whole run of dots there, of one or more, and none of those is a decimal point. So `DELAY.....#` reads 97 from `DELAY......97` and 1250 from `DELAY....1250`, while `DELAY #` reads 0.97 from `DELAY .97`.

**Columns.** Wide figures can run together, which would put the wrong column under `#`. A `*` doesn't match a word that has two decimal points or `**`, so such a trial goes unanswered. A whole number that touches its neighbor can't be spotted in that way, but it leaves the row a word short. So a pattern with a `*` before its `#` doesn't match where a figure is left on the line after the words that it covers, and you have to add a `*` for each later column. `EAST * #` matches `EAST 380 38.5 SECS`, but `EAST 380 40.0 0.9` needs `EAST * # *`.

**Overflows.** A model may print two or more asterisks in place of a figure that's too wide. If a line would match but for those, whether or not they touch a neighbor, the trial goes unanswered, whatever the other lines say. So `EAST * # *` reads nothing from a reply that has `EAST 380***** 1.9`, even if `WARNING: EAST IS 1.9 SATURATED` follows it. A long row of asterisks may stand for several columns, at four or more each. A line that begins with `**`, after any spaces, is a heading, as `*** VEHICLE DELAY ***` is, and never counts as an overflow.

### How a reply is read
Codes that neither move the cursor nor change the text on the screen, such as colors, make no difference to a prompt, a refusal or a figure.

A line is read as a terminal shows it once it's finished, so a figure that's updated in place has its last value, and a refusal that's erased isn't seen. `dials` follows backspaces, tabs, moves left, right and to a column, a cursor that's saved and restored on the same line, and codes that erase, insert or delete characters there. A gap that the cursor skips or erases is read as one space, and a form feed ends a line.

### How a session ends
A model may have to tidy up, as by releasing its license lock. So after any `quit` steps, at a restart, and if `dials` itself gets SIGHUP, `dials` goes through the stages below. It moves on as soon as the model and all that it started have ended.

The *first process* is the one on your command line. A process *listens* if it catches or blocks SIGHUP, which `dials` reads in /proc. A model that's busy is first given up to 0.1 s to come to rest.

| Stage | Time | What happens |
|-|-|-|
| 1 | 0 | The first process gets SIGHUP. If that kills it, as it does a plain script, Linux signals the programs that it was running. The terminal stays open, and what's printed is discarded |
| 2 | 0.1 s | Any listener that this wouldn't reach gets SIGHUP. It has been paused until now, so that it only sees one, even if a script passes its own on |
| 3 | By 0.75 s | The terminal closes: the input ends, printing fails, and the first process gets another SIGHUP. That's at 0.01 s if nothing listens. It's at 0.25 s if a process that doesn't listen is still running, unless one has meanwhile started, or changed what it does with SIGHUP |
| 4 | 1 s | Everything that's left gets SIGHUP, including any program that the model is stuck waiting for. This begins at 0.9 s if a listener has to be paused again |
| 5 | 2 s | Everything that's left is killed |

## Limits

### Reports that can be misread
Each of these can get a wrong plan recommended, with exit 0 and no warning. `--show-dialogue` shows what was read.
- **A flag that only overloaded rows have.** `EAST * # *` reads 1.9 from `EAST 38012345.6 1.9 OVER`, where two columns have run together. No pattern can cover a last word that comes and goes, so list the flag in `refusals` if nothing else prints it.
- **A space in a figure.** `DELAY #` reads 1 from `DELAY 1 234.5`, and from `DELAY 1: 5`.
- **A change of unit that the pattern leaves out.** `DELAY #` reads 1 from `DELAY 1 MIN 2 S`. `DELAY # S` would notice.
- **A refusal that's spaced or encoded differently from the study's phrase.** It has to match byte for byte. `*** ERROR` misses the same words with two spaces between them, and `UNGÜLTIG` misses a model that prints it in Latin-1.
- **Zeros from a failed run whose message isn't in `refusals`.** If `NOT CONVERGED` is followed by a delay and a wait of 0, that plan beats every real one.
- **A pattern that's listed twice.** `["DELAY #", "DELAY = #"]` counts the same figure twice.
- **A row that has already run together, if the pattern is short by as many columns.** `EAST * #` reads 0.9 from `EAST 38012345.6 0.9`. The first trial catches such a pattern, unless the starting plan is refused, its row has run together too, or its later columns hold no figure. Check the pattern against the report's headings.
- **A row that ends with words that the pattern leaves out.** `EAST * # *` reads 0.9 from `EAST 38012345.6 0.9 SECS`. Cover the whole row, as in `EAST * # * SECS`.
- **A figure that touches a whole number, if the pattern has no `*` before its `#`.** `EAST #` reads `EAST 38012345.6` as one figure. `EAST # *` would notice.
- **A figure that begins with its decimal point, if it touches the dots before it.** `DELAY.....#` reads `.97` there as 97.
- **Another line that fits the pattern, if the true row is missing, or fails in some other way than by its figure overflowing.** `DELAY #` reads 2.5 from `OVERFLOW DELAY 2.5 HOURS` if the true row says `DELAY N/A`. Give enough words to tell the two apart, or list the warning in `refusals`.

These ways of rewriting the screen aren't followed, so a figure that's updated by one can be misread too, usually as its first value:
- **Moving up or down, to a numbered row, or to a cursor that was saved on another line.** That includes `ESC[5;20H`, even if the cursor is on row 5 already. The old text stays, and the new text is read as the next words.
- **Clearing, scrolling or switching the screen, or inserting or deleting lines.** The old text stays here too.
- **Printing straight after a carriage return.** That starts a new line, since some models end their lines that way. If the label is printed again, the pattern matches twice, and the trial is unanswered. A carriage return that's followed by a move or an erasure, such as `ESC[K`, does rewrite its line.
- **Going back over a line that has wrapped,** after 250 columns, or over characters that aren't one column wide.
- **Insert mode, invisible text, and the codes that repeat a character, or set or count tab stops.**

### Limits of the results
- **Figures that are counted per cycle favor the shortest cycle.** It has fewer arrivals, so its total delay or its count of people waiting looks better even if everyone waits longer. `dials` can't tell which kind it's given, so the results don't warn of it.
- **A model that silently alters a value, or resets them after a run,** is only caught by `green_used` and `cycle_used`, which are checked on every report. A confirmation catches the reset too, but only for a plan that would have been recommended. Without `green_used`, a green that the model caps gives one plan another's figures, and the only warning is the general one on standard error.
- **Nothing warns of an unchecked cycle unless the study has a range.** Without `cycle_used`, a model that holds some other cycle still gets plans recommended.
- **Only the best plans are confirmed.** If the model carries something over from one run to the next, such as its queues, any other plan's figures can be wrong without warning, including those on a "Your plan" line.
- **A refusal may not be of the plan itself.** It may be of a value that was typed on the way, such as a `min_green` with `checks_total`.
- **One bad figure that doesn't repeat can lose every recommendation.** Its plan is withheld, and the plans that it had beaten don't take its place, even if there's budget left.

### Models that are hard to drive
- **If the starting plan's report can't be read,** as when its delay overflows, `dials` exits with 3, and tries none of the plans in `also_try`.
- **Old Fortran's `0.520E 02`,** with a blank for the exponent's sign, isn't read as a figure. `0.520E+02` and `0.520D+02` are.
- **A start that fails isn't retried.** One `LICENCE BUSY` at a restart ends the search, and the results say so.
- **A model that discards what's typed just after its prompt** can't be driven, since a study has no way to ask for a pause.
- **A model with no echo** can't be driven if a command begins with its prompt, as `*SET` does with `*`. The prompt is taken for the echo, and the wait runs out of time.
- **A pause partway through a line** can be taken for a prompt even with `exact_prompts`, as after the first `*` of `*** RESULTS ***` when the prompt is `*`.
- **A question after a refusal that isn't in `after_refusal`** can cost the whole timeout. If it's the same as `prompt`, it's taken for that.
- **`quit` steps that leave the model at a question,** such as `PRESS RETURN`, cost the whole timeout in every session, with no message.

### Limits on unlocking
A helper that never ends adds up to two seconds to each session, and a trap that takes over 0.75 s may be run twice.

These ways of unlocking can't be served along with the others, so they may leave a lock behind:
- **One that needs the `quit` steps.** A model that's restarted isn't given them, even if it's waiting at its prompt after one figure that couldn't be read.
- **One that's still under way when the terminal closes, and can't survive that,** because it fails if it can't print, exits as soon as its input ends, or is stopped by a second SIGHUP. A script that's stuck in another program may only run its trap after the terminal has closed, so the trap mustn't depend on printing, as it would under `set -e`.
- **One that's still under way at 1 s, and can't survive SIGHUP.** A model that only begins when its input ends may have as little as 0.15 s before that, if it or another of its processes listens.
- **One that needs a listener not to be signaled,** such as a model or a helper that catches SIGHUP just to exit, and only unlocks at the end of its input.
- **One that needs a process which SIGHUP kills,** if that's the first process or is run by a plain script, as when a real terminal closes.

If `dials` gets SIGHUP while a script that survives it is starting the model, a model that isn't listening within 0.1 s may see its input end before its own SIGHUP.

Ctrl-C and SIGTERM are just passed on, so a model that doesn't unlock on that signal stays locked.
