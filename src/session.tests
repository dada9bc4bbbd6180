import exec { FakeExec, FakeStreams, Script, ScriptStep, Scripts }
import system { FakeDisk }
import ./history { Score }
import ./plan { Direction }
import ./samples {
  Sample, SampleDialogue, SamplePhase, SampleStep, asking_for_seconds, fixed_plan, main_phase,
  range_sample, side_phase, step, walk_phase,
}

with Exec, Scripts = FakeExec.new(), Net = FakeStreams.new()
with Fs, Disk, FileInfo, FileControl = FakeDisk.new()

// Opens a session with a model that gives these replies to the lines after the opening.
fn opened_for(sample: Sample, replies: [Str]) -> Session {
  var steps: List<ScriptStep> = [:stdout("SITE? "), :read_until("\r"), :stdout("OK> ")]
  for reply in replies { steps += [:read_until("\r"), :stdout(reply)] }
  Exec.register("model", Script { steps })
  Session.open(sample.parsed(), Launch { command: exec.any_program("model"), timeout: 5s })
}

fn opened(replies: [Str], dialogue: SampleDialogue = SampleDialogue {}) -> Session {
  opened_for(Sample { dialogue }, replies)
}

// The replies to setting that many greens.
fn setting(count: Size) -> List<Str> {
  var replies = List<Str>()
  for _ in 0..count { replies += ["SECONDS? ", "OK> "] }
  replies
}

fn plan_of(greens: [Int]) -> Plan {
  fixed_plan(60, greens.map(green => green), [7, 7, 6], [5, 4, 6])
}

fn typed() -> Text { Exec.stdin_of(0).replace("\r", ",") }

const report = "DELAY 12.5\r\nWAIT 30\r\nOK> "
const scored: Outcome = :scored(Score { vehicle_delay: 12.5, pedestrian_wait: 30 })
const first_trial = "HIGHST,SET 1,20,SET 2,15,SET 3,10,RUN,"

test "every green is typed once, and then only those that change, lowered ones first" {
  var session = opened(setting(3) + [report] + setting(2) + [report, "BYE"])
  expect session.try_plan(plan_of([20, 15, 10])) == scored
  expect session.try_plan(plan_of([24, 15, 6])) == scored
  session.close()
  expect typed() == first_trial + "SET 3,6,SET 1,24,RUN,QUIT,"
}

test "every green is typed again after a refusal, and then only those that change" {
  refusal = setting(2) + ["*** TOO BUSY\r\nOK> "]
  var session =
    opened(setting(3) + [report] + refusal + setting(3) + [report] + setting(2) + [report])

  _ = session.try_plan(plan_of([20, 15, 10]))
  expect session.try_plan(plan_of([24, 11, 10])) == :refused("*** TOO BUSY")
  expect session.try_plan(plan_of([22, 13, 10])) == scored
  expect session.try_plan(plan_of([22, 15, 8])) == scored
  expect typed()
    == first_trial
      + "SET 2,11,SET 1,24,RUN,"
      + "SET 1,22,SET 2,13,SET 3,10,RUN,"
      + "SET 3,8,SET 2,15,RUN,"
}

const checking = SampleDialogue { checks_total: true }

test "with checks_total, the minimums come first in a new session and after a refusal" {
  refusal = setting(2) + ["*** TOO BUSY\r\nOK> "]
  var session = opened(setting(6) + [report] + refusal + setting(5) + [report], checking)
  expect session.try_plan(plan_of([20, 15, 10])) == scored
  expect session.try_plan(plan_of([24, 11, 10])) == :refused("*** TOO BUSY")
  expect session.try_plan(plan_of([24, 15, 6])) == scored
  expect typed()
    == "HIGHST,SET 3,6,SET 2,7,SET 1,7,SET 1,20,SET 2,15,SET 3,10,RUN,"
      + "SET 2,11,SET 1,24,RUN,"
      + "SET 3,6,SET 2,7,SET 1,7,SET 1,24,SET 2,15,RUN,"
}

test "a refusal of one of those minimums is a refusal of the plan" {
  var session = opened(setting(1) + ["SECONDS? ", "*** TOO SHORT\r\nOK> ", ""], checking)
  expect session.try_plan(plan_of([20, 15, 10])) == :refused("*** TOO SHORT")
  expect typed() == "HIGHST,SET 3,6,SET 2,7,"
}

test "a refusal only leaves the session ready if the usual prompt follows it" {
  (replies, is_ready) = each(
    (["*** NO\r\nOK> ", ""][..], true),
    (["SECONDS? ", "*** NO\r\nOK> ", ""][..], true),
    (["SECONDS? ", "*** NO\r\nSECONDS? ", ""][..], false),
    (["SECONDS? ", "*** NO\r\n"][..], false),
  )

  var session = opened(replies)
  expect session.try_plan(plan_of([20, 15, 10])) == :refused("*** NO")
  expect session.is_ready == is_ready
}

test "a model that's still asking for a green isn't told to quit, which it could take for one" {
  var session = opened(["SECONDS? ", "*** NO\r\nSECONDS? ", "", ""])
  _ = session.try_plan(plan_of([20, 15, 10]))
  session.close()
  expect typed() == "HIGHST,SET 1,20,"
}

test "a crash, a hang or a report without its figures gives no answer" {
  (replies, reason) = each(
    (
      ["DELAY 1\r\nOVERFLOW\r\n"][..],
      `the model ended before the prompt "OK>", and last printed "OVERFLOW"`,
    ),
    (["", ""][..], `the model ran out of time before the prompt "OK>"`),
    (["DELAY 1\r\nOK> "][..], `the reply has no figure that matches "WAIT #"`),
  )

  var session = opened(setting(3) + replies)
  expect session.try_plan(plan_of([20, 15, 10])) == :unanswered(reason)
  expect not session.is_ready
}

test "figures for greens other than those typed aren't accepted" {
  dialogue = SampleDialogue { green_used: `G{phase} #` }
  var session = opened(
    setting(3) + ["G1 20 G2 15 G3 10 {report}"] + setting(2) + ["G1 22 G2 15 G3 6 {report}"],
    dialogue,
  )

  expect session.try_plan(plan_of([20, 15, 10])) == scored
  expect session.try_plan(plan_of([24, 15, 6]))
    == :unanswered("the model gave Main 22 s of green, and not 24 s")
}

test "each phase's green is checked by its id, whether the model used more or less" {
  sample = Sample {
    phases: [main_phase, SamplePhase { ..side_phase, id: "B" }, walk_phase],
    dialogue: SampleDialogue { green_used: `G{phase} #` },
  }

  (used, outcome): (Str, Outcome) = each(
    ("G1 20 GB 15 G3 10", scored),
    ("G1 20 GB 16 G3 10", :unanswered("the model gave Side 16 s of green, and not 15 s")),
    ("G1 20 GB 15 G3 9.5", :unanswered("the model gave Walk 9.5 s of green, and not 10 s")),
    ("G1 20 GB 15", :unanswered(`the reply has no figure that matches "G3 #"`)),
  )

  var session = opened_for(sample, setting(3) + ["{used} {report}"])
  expect session.try_plan(plan_of([20, 15, 10])) == outcome
}

test "figures for another cycle aren't accepted, even if the study doesn't type one" {
  dialogue = SampleDialogue { cycle_used: "CYCLE #" }
  (used, outcome): (Str, Outcome) = each(
    ("CYCLE 60.0", scored),
    ("CYCLE 61", :unanswered("the model used a cycle of 61 s, and not 60 s")),
    ("CYCLE 59.5", :unanswered("the model used a cycle of 59.5 s, and not 60 s")),
    ("", :unanswered(`the reply has no figure that matches "CYCLE #"`)),
  )

  var session = opened(setting(3) + ["{used} {report}"], dialogue)
  expect session.try_plan(plan_of([20, 15, 10])) == outcome
}

test "a report may be spread over the replies to several steps" {
  dialogue = SampleDialogue { run: [step("RUN", until: "MORE?"), step("Y")] }
  var session = opened(setting(3) + ["DELAY 12.5\r\nMORE? ", "WAIT 30\r\nOK> "], dialogue)
  expect session.try_plan(plan_of([20, 15, 10])) == scored
}

test "figures that were printed while a green was set aren't taken for the plan's" {
  var session = opened(setting(2) + ["SECONDS? ", "DELAY 1\r\nWAIT 1\r\nOK> ", report])
  expect session.try_plan(plan_of([20, 15, 10])) == scored
}

test "any of the phrases is a refusal, even beside figures" {
  dialogue = SampleDialogue { refusals: ["***", "INVALID"] }
  words = each("*** NO", "RESULTS INVALID")
  var session = opened(setting(3) + ["{words}\r\n{report}"], dialogue)
  expect session.try_plan(plan_of([20, 15, 10])) == :refused(words)
}

test "a phrase that starts with a space is found on the first line of a reply with no echo" {
  dialogue = SampleDialogue { refusals: [" NO"] }
  var session = opened(["SECONDS? ", " NO\r\nOK> ", ""], dialogue)
  expect session.try_plan(plan_of([20, 15, 10])) == :refused("NO")
}

test "a question that ends like the usual prompt doesn't leave a refusing model ready" {
  dialogue = SampleDialogue {
    prompt: ">",
    set_green: asking_for_seconds(`SET {phase}`, "SECONDS>"),
  }

  var session = opened(["SECONDS> ", "*** NO\r\nSECONDS> ", ""], dialogue)
  expect session.try_plan(plan_of([20, 15, 10])) == :refused("*** NO")
  expect not session.is_ready
}

test "nor does a question that's just the same as the usual prompt" {
  dialogue = SampleDialogue { set_green: [step(`SET {phase}`), step(`{seconds}`)] }
  var session = opened(["OK> ", "*** NO\r\nOK> ", ""], dialogue)
  expect session.try_plan(plan_of([20, 15, 10])) == :refused("*** NO")
  expect not session.is_ready
}

test "nor does one that ends like it, but isn't among the steps that were refused" {
  dialogue = SampleDialogue { prompt: ">" }
  var session = opened(setting(3) + ["*** NO\r\nTRY AGAIN> ", ""], dialogue)
  expect session.try_plan(plan_of([20, 15, 10])) == :refused("*** NO")
  expect not session.is_ready
}

fn asking(question: Str, is_exact: Bool = false) -> SampleDialogue {
  SampleDialogue { after_refusal: [question], exact_prompts: is_exact }
}

test "a listed question after a refusal ends the wait and gets no answer, even if it's the prompt" {
  question = each("AGAIN?", "OK>")
  var session = opened(setting(3) + ["*** NO\r\n{question} ", "", ""], asking(question))
  started = Clock.monotonic()
  expect session.try_plan(plan_of([20, 15, 10])) == :refused("*** NO")
  expect Clock.monotonic() - started < 1s and not session.is_ready
  session.close()
  expect typed() == first_trial
}

test "with exact_prompts, such a question has to be the whole line too" {
  is_exact = each(false, true)
  var session = opened(setting(3) + ["*** NO\r\nOK> ", ""], asking(">", is_exact))
  expect session.try_plan(plan_of([20, 15, 10])) == :refused("*** NO")
  expect session.is_ready == is_exact
}

test "without a refusal, such a question means nothing" {
  var session = opened(setting(3) + [report, "AGAIN? ", ""], asking(each("AGAIN?", "OK>")))
  expect session.try_plan(plan_of([20, 15, 10])) == scored
  expect session.is_ready
  expect session.try_plan(plan_of([24, 15, 6])) == :unanswered(
    `the model ran out of time before the prompt "SECONDS?", and last printed "AGAIN?"`
  )
}

const typing_cycle = SampleDialogue { set_cycle: [step(`CYCLE {seconds}`)] }

test "the cycle is typed in a new session and after a refusal, but not after an accepted plan" {
  whole_plan = ["OK> "] + setting(3) + [report]
  var session = opened(whole_plan + setting(2) + ["*** NO\r\nOK> "] + whole_plan, typing_cycle)
  expect session.try_plan(plan_of([20, 15, 10])) == scored
  expect session.try_plan(plan_of([24, 11, 10])) == :refused("*** NO")
  expect session.try_plan(plan_of([22, 13, 10])) == scored
  expect typed()
    == "HIGHST,CYCLE 60,SET 1,20,SET 2,15,SET 3,10,RUN,"
      + "SET 2,11,SET 1,24,RUN,"
      + "CYCLE 60,SET 1,22,SET 2,13,SET 3,10,RUN,"
}

test "a refusal of the cycle refuses that plan alone" {
  var session = opened(["*** NO\r\nOK> ", "OK> "] + setting(3) + [report], typing_cycle)
  expect session.try_plan(plan_of([20, 15, 10])) == :refused("*** NO")
  expect session.try_plan(plan_of([19, 16, 10])) == scored
  expect typed() == "HIGHST,CYCLE 60,CYCLE 60,SET 1,19,SET 2,16,SET 3,10,RUN,"
}

test "a model that may still be asking for a cycle isn't left ready" {
  question = each("CYCLE?", "OK>")
  dialogue = SampleDialogue { set_cycle: asking_for_seconds("CYCLE", question) }
  var session = opened(["{question} ", "*** NO\r\n{question} ", ""], dialogue)
  started = Clock.monotonic()
  expect session.try_plan(plan_of([20, 15, 10])) == :refused("*** NO")
  expect Clock.monotonic() - started < 1s and not session.is_ready
}

test "with checks_total, the minimums come before the cycle, and after it if it alters them" {
  dialogue = SampleDialogue { ..typing_cycle, checks_total: true, cycle_alters_greens: true }
  var session = opened(setting(3) + ["OK> "] + setting(6) + [report], dialogue)
  expect session.try_plan(plan_of([20, 15, 10])) == scored
  expect typed()
    == "HIGHST,SET 3,6,SET 2,7,SET 1,7,CYCLE 60,"
      + "SET 1,7,SET 2,7,SET 3,6,SET 1,20,SET 2,15,SET 3,10,RUN,"
}

table Habit         | checks_total: Bool | cycle_alters_greens: Bool {
  plain             | false              | false
  checks            | true               | false
  alters            | false              | true
  checks_and_alters | true               | true
}

// Returns what's typed after the starting plan is accepted, for one whose Side differs by 4 s.
fn typed_to_resize(direction: Direction, habit: Habit, set_cycle: List<SampleStep>) -> Text {
  dialogue = SampleDialogue {
    set_green: [step(`SET {phase} {seconds}`)],
    set_cycle,
    checks_total: habit.checks_total,
    cycle_alters_greens: habit.cycle_alters_greens,
  }

  sample = Sample { ..range_sample, dialogue }
  var session = opened_for(sample, List.filled(30, report))
  start = sample.parsed().start
  expect session.try_plan(start) == scored
  before = typed()
  expect session.try_plan(start.resized(direction, 1, 4)) == scored
  typed().trim_prefix(before)
}

test "a longer cycle is typed before the greens, and a shorter one once they fit it" {
  minimums = "SET 3 6,SET 2 7,SET 1 7"
  (direction, habit, lines): (Direction, Habit, Text) = each(
    (:longer, :plain, "CYCLE 64,SET 2 19"),
    (:longer, :checks, "CYCLE 64,SET 2 19"),
    (:longer, :alters, "CYCLE 64,SET 1 20,SET 2 19,SET 3 10"),
    (:longer, :checks_and_alters, "CYCLE 64,{minimums},SET 1 20,SET 2 19,SET 3 10"),
    (:shorter, :plain, "SET 2 11,CYCLE 56"),
    (:shorter, :checks, "SET 2 11,CYCLE 56"),
    (:shorter, :alters, "CYCLE 56,SET 2 11,SET 1 20,SET 3 10"),
    (:shorter, :checks_and_alters, "SET 2 11,CYCLE 56,{minimums},SET 1 20,SET 2 11,SET 3 10"),
  )

  expect typed_to_resize(direction, habit, set_cycle: [step(`CYCLE {seconds}`)]) == "{lines},RUN,"
}

test "a model that adds up its own cycle is only given the greens that change" {
  expect typed_to_resize(:longer, each(Habit.all), set_cycle: []) == "SET 2 19,RUN,"
}
