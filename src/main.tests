// These tests run the real main on a simulated machine, against the model in fake_model.tests.
import server/scenarios { CommandResult, run_command, write_file }
import ./fake_model { CycleHabits, FakeLab, Heading, Lab, Objection, Prompts, Run, run_model }
import ./samples { Sample, SampleDialogue, SamplePhase, asking_for_seconds, range_sample }

with Lab = FakeLab {}

fn with_model(scene: fn()) {
  scenarios.run(
    main,
    autostart: false,
    files: [("study", Sample {}.json())],
    other_programs: _ => run_model(),
    scene,
  )
}

// The sample study has no green_used.
const unchecked =
  "dials: the study has no green_used, so the greens that the model used weren't checked\n"

const unchecked_cycle =
  "dials: the study has no cycle_used, so the cycle that the model used wasn't checked\n"

fn label(greens: [Int]) -> Text { greens.map(green => "{green}").join("/") }

fn is_lawful(run: Run) -> Bool {
  run.greens.sum() + 5 + 4 + 6 == 60
    and run.greens[0] >= 7
    and run.greens[1] >= 7
    and run.greens[2] >= 6
}

test "whatever the model does with a bad plan, it runs just the plans that are listed, once each"
    with scenarios {
  with_model(() => {
    Lab.on_bad_plan = each(Objection.all)
    var listed = run_command("--budget 40 -s study model").stderr.lines()
    searched = listed.find_where(line => line.starts_with("confirming")) else panic("it confirms")
    expect Lab.runs.any(run => run.figures is none)
    expect Set.of(Lab.runs[..searched].map(run => run.greens)).size == searched
    _ = listed.remove(searched)
    expect listed.pop() == unchecked.trim()
    expect listed.size == Lab.runs.size
    for index, run in Lab.runs {
      expect is_lawful(run)
      expect listed[index].starts_with("trial {index + 1}: {label(run.greens)} ")
      if run.figures is some((delay, wait)) {
        expect listed[index].ends_with("gave delay {delay} and wait {wait}")
      }
    }
  })
}

test "after an accepted plan, only the greens that change are retyped" with scenarios {
  with_model(() => {
    _ = run_command("--budget 40 -s study model")
    runs = Lab.runs.filter(run => run.session == 1)
    expect runs.size > 20
    for index in 1..runs.size {
      before = runs[index - 1]
      changed = [0, 1, 2].count(phase => runs[index].greens[phase] != before.greens[phase])
      if before.figures is not none { expect runs[index].retyped == changed }
    }
  })
}

test "each session is asked to quit" with scenarios {
  with_model(() => {
    _ = run_command("-b 10 -s study model")
    expect Lab.sessions == 4 and Lab.quits == [1, 2, 3, 4]
  })
}

// Returns the rows of the table of recommendations: the greens, the delay and the wait.
fn recommended(output: Str, phase_count: Int = 3) -> List<List<Int>> {
  rows = output.lines().map(line => line.words().filter_map(word => word.to_int()))
  rows.filter(row => row.size == phase_count + 2)
}

// Judges the recommendations by the model's own log.
fn expect_sound(rows: [List<Int>]) {
  for row in rows {
    greens = row[..row.size - 2]
    figures = (row[row.size - 2], row[row.size - 1])
    repeats = Lab.runs.filter(run => run.greens == greens)
    expect repeats.size == 2 and repeats.all(run => run.figures == figures)
    expect Lab.runs.count(run => run.session == repeats[1].session) == 1
    for run in Lab.runs {
      (delay, wait) = run.figures else continue
      expect delay > figures.0 or wait > figures.1 or (delay, wait) == figures
    }
  }
}

type SmallBudget = Int where 2 <= it <= 50

test "recommendations are confirmed, unbeaten and within the budget" (
  budget: SmallBudget,
  objection: Objection,
  drifts: Bool,
) with scenarios {
  with_model(() => {
    Lab.on_bad_plan = objection
    Lab.delay_per_run = if drifts { 1 } else { 0 }
    result = run_command("-q -b {budget} -s study model")
    rows = recommended(result.stdout)
    expect budget - 1 <= Lab.runs.size <= budget and Lab.runs.all(is_lawful)
    expect_sound(rows)
    if drifts { return }

    expect result.exit_code == 0 and result.stderr == unchecked
    for run in Lab.runs {
      (delay, wait) = run.figures else continue
      expect rows.any(row => row[3] <= delay and row[4] <= wait)
    }
  })
}

type Minimum = Int where 1 <= it <= 14
type Slack = Int where 0 <= it <= 12
type MaxGreen = Int where 14 <= it <= 40
data PhaseTimes { minimum: Minimum, spare: Slack, gap: Slack, loaded: Minimum }
type Junction = List<PhaseTimes> where 3 <= it.size <= 5

fn cycle_of(junction: Junction) -> Int {
  junction.sum(phase => phase.minimum + phase.spare + phase.gap)
}

// Gives the model its prompts and the junction's loaded greens, and returns a study that fits it.
fn set_up(junction: Junction, prompts: Prompts = :distinct_ones) -> Sample {
  Lab.prompts = prompts
  Lab.loads = junction.map(phase => phase.loaded)

  question: Str? = if prompts.seconds == prompts.usual { none } else { prompts.seconds }
  Sample {
    cycle: cycle_of(junction),
    phases: junction.map(phase => SamplePhase {
      name: "P",
      green: phase.minimum + phase.spare,
      min_green: phase.minimum,
      gap: phase.gap,
    }),
    dialogue: SampleDialogue {
      prompt: prompts.usual,
      set_green: asking_for_seconds(`SET {phase}`, question),
    },
  }
}

// One run of the driver: what it was given, and what came of it.
data Job { sample: Sample, budget: Int, result: CommandResult }

fn run_job(sample: Sample, budget: Int) -> Job {
  write_file("study", sample.json())
  Job { sample, budget, result: run_command("-b {budget} -s study model") }
}

fn Job.listed_trials(self) -> List<Str> {
  @result.stderr.lines().filter(line => line.starts_with("trial "))
}

// With a range, each row begins with its cycle.
fn Job.table_rows(self) -> List<List<Int>> {
  recommended(@result.stdout, @sample.phases.size + if @sample.has_range() { 1 } else { 0 })
}

// Reads the plan that's the third word of a line.
fn greens_in(line: Str) -> List<Int> {
  (line.words().get(2) else "").split('/').filter_map(word => word.to_int())
}

// Judges a run of the driver by the model's own log.
fn expect_faithful(job: Job) {
  expect_limits_kept(job)
  expect_warnings(job)
  if job.result.exit_code == 3 { return expect_first_trial_broke_down(job) }

  expect_listed_as_run(job)
  expect_sound_results(job)
  expect_own_plans_first(job)
}

fn expect_limits_kept(job: Job) {
  sample = job.sample
  expect Lab.runs.size <= job.budget and Lab.stray_lines == []
  expect Lab.typed_greens.all(((phase, green)) => green >= sample.phases[phase].min_green)
  for run in Lab.runs {
    cycle = sample.cycle_filled_by(run.greens)
    expect sample.allows_cycle(cycle)
    expect run.cycle is none or run.cycle == cycle
    for index, phase in sample.phases { expect run.greens[index] >= phase.min_green }
  }
}

// What the study leaves unchecked is warned of once, and only beside a recommendation.
fn expect_warnings(job: Job) {
  times = min(job.table_rows().size, 1)
  expect job.result.stderr.count(unchecked) == times
  expect job.result.stderr.count(unchecked_cycle) == if job.sample.has_range() { times } else { 0 }
}

fn expect_first_trial_broke_down(job: Job) {
  expect job.result.stdout == "" and Lab.objections is [:crashes | :hangs]
  expect Lab.sessions == 1 and Lab.runs.size <= 1 and Lab.runs.all(run => run.figures is none)
}

// The model runs each plan that's listed, unless it objects to a value as that's typed.
fn expect_listed_as_run(job: Job) {
  listed = job.listed_trials()
  expect listed.size <= job.budget
  var runs = Lab.runs.reversed()
  for line in listed {
    greens = greens_in(line)
    cycle = job.sample.cycle_filled_by(greens)
    is_too_long = Lab.with_cycle is some(habits) and cycle > habits.max_cycle
    if is_too_long or greens.any(green => green > Lab.max_green) {
      expect not line.contains("gave delay")
      continue
    }

    run = runs.pop() else panic("the model never ran {line}")
    expect run.greens == greens
    match run.figures {
      some((delay, wait)) => expect line.ends_with("gave delay {delay} and wait {wait}")
      none => expect not line.contains("gave delay")
    }
  }

  expect runs.is_empty()
}

fn expect_sound_results(job: Job) {
  expect job.result.exit_code == if Lab.runs.any(run => run.figures is not none) { 0 } else { 1 }
  var rows = job.table_rows()
  if job.sample.has_range() {
    for edit row in rows {
      cycle = row.remove(0)
      expect cycle == job.sample.cycle_filled_by(row[..job.sample.phases.size])
    }
  }

  expect_sound(rows)
}

fn expect_own_plans_first(job: Job) {
  sample = job.sample
  own: List<List<Int>> = sample.also_try else []

  // The search begins with the starting plan and then the user's, as far as the budget goes.
  searched = job.result.stderr.cut_text("confirming").0.lines()
  var due: List<List<Int>> = [sample.phases.map(phase => phase.green)]
  for greens in own { _ = due.push_unique(greens) }
  expect searched.first_items(due.size).map(greens_in) == due.first_items(searched.size)
  expect searched.size >= due.size or job.listed_trials().size >= job.budget - 1

  // Each entry's line repeats that plan's trial, which `expect_listed_as_run` checks.
  own_lines = own.map(greens => {
    trial = searched.first_where(line => greens_in(line) == greens)
    if trial?.cut_text(": ") is some((_, some(answer))) { return "Your plan {answer}." }
    cycle = if sample.has_range() { " (cycle {sample.cycle_filled_by(greens)})" } else { "" }
    "Your plan {label(greens)}{cycle} wasn't tried."
  })

  expect job.result.stdout.cut_text("\n\n").0.lines()[3..].join("\n") == own_lines.join("\n")
}

test "on any junction, the model runs the listed plans, whatever each refusal does to its greens" (
  junction: Junction,
  prompts: Prompts,
  at_first: List<Objection>,
  objection: Objection,
  max_green: MaxGreen,
  budget: SmallBudget,
) with scenarios {
  with_model(() => {
    sample = set_up(junction, prompts)
    Lab.at_first = at_first
    Lab.on_bad_plan = objection
    Lab.max_green = max_green
    expect_faithful(run_job(sample, budget))
  })
}

// Returns a plan for the junction, in which each phase gives its spare green to the one it picks.
fn some_plan(junction: Junction, picks: [u8]) -> List<Int> {
  var greens = junction.map(phase => Int(phase.minimum))
  for index, phase in junction { greens[Int(picks[index]) % junction.size] += phase.spare }
  greens
}

// Has the model check its total at each green, and only load or scramble to a plan.
fn check_total(junction: Junction, loaded: [u8], scrambled: [u8]) {
  Lab.loads = some_plan(junction, loaded)
  Lab.scrambles_to = some_plan(junction, scrambled)
  Lab.max_total = Lab.loads.sum()
}

test "with checks_total, the order of typing gets no plan refused, whichever plan the model holds" (
  junction: Junction,
  loaded: [u8; 5],
  scrambled: [u8; 5],
  at_first: List<Objection>,
  objection: Objection,
  max_green: MaxGreen,
  budget: SmallBudget,
) with scenarios {
  with_model(() => {
    var sample = set_up(junction)
    sample.dialogue.checks_total = true
    check_total(junction, loaded, scrambled)
    Lab.at_first = at_first
    Lab.on_bad_plan = objection
    Lab.max_green = max_green
    expect_faithful(run_job(sample, budget))
  })
}

type Picks = List<[u8; 5]> where it.size <= 6

test "the user's plans come first, once each, whatever the model makes of them" (
  junction: Junction,
  own: Picks,
  prompts: Prompts,
  at_first: List<Objection>,
  objection: Objection,
  max_green: MaxGreen,
  budget: SmallBudget,
) with scenarios {
  with_model(() => {
    var sample = set_up(junction, prompts)
    sample.also_try = own.map(picks => some_plan(junction, picks))
    Lab.at_first = at_first
    Lab.on_bad_plan = objection
    Lab.max_green = max_green
    expect_faithful(run_job(sample, budget))
  })
}

type Headings = List<Heading?> where it.size > 0

test "with exact_prompts, no line that only has a prompt in it is answered" (
  junction: Junction,
  prompts: Prompts,
  headings: Headings,
  at_first: List<Objection>,
  objection: Objection,
  max_green: MaxGreen,
  budget: SmallBudget,
) with scenarios {
  with_model(() => {
    var sample = set_up(junction, prompts)
    sample.dialogue.exact_prompts = true
    Lab.headings = headings
    Lab.at_first = at_first
    Lab.on_bad_plan = objection
    Lab.max_green = max_green
    expect_faithful(run_job(sample, budget))
  })
}

test "with after_refusal and any other fields, only a model that hangs is waited out" (
  junction: Junction,
  prompts: Prompts,
  goes_on_with_usual_prompt: Bool,
  checks_total: Bool,
  loaded: [u8; 5],
  exact_prompts: Bool,
  at_first: List<Objection>,
  objection: Objection,
  max_green: MaxGreen,
  budget: SmallBudget,
) with scenarios {
  with_model(() => {
    var sample = set_up(junction, prompts)
    Lab.goes_on_with_usual_prompt = goes_on_with_usual_prompt
    sample.dialogue.checks_total = checks_total
    sample.dialogue.exact_prompts = exact_prompts
    sample.dialogue.after_refusal = ["UNUSED?", Lab.go_on_question()]
    if checks_total { check_total(junction, loaded, loaded.reversed()) }
    Lab.at_first = at_first
    Lab.on_bad_plan = objection
    Lab.max_green = max_green

    started = Clock.monotonic()
    expect_faithful(run_job(sample, budget))
    hangs = Lab.objections.count(made => made is :hangs)
    expect Clock.monotonic() - started < 30s * (hangs + 1)
  })
}

type CycleStep = Int where 1 <= it <= 5
type CycleCommand = lacking | keeps_greens | alters_greens
data Limits { below: Slack, above: Minimum, step: CycleStep, headroom: Slack }

// Each green of a user's plan is so many cycle steps from the starting one, or else at its limit.
type StepsAway = Int where -2 <= it <= 2
type OwnPlans = List<[StepsAway; 5]> where it.size <= 6

test "with a range, the model runs the listed cycles, and the order of typing gets none refused" (
  junction: Junction,
  limits: Limits,
  own: OwnPlans,
  command: CycleCommand,
  checks_total: Bool,
  model_reach: Slack,
  scrambled: [u8; 5],
  prompts: Prompts,
  at_first: List<Objection>,
  objection: Objection,
  max_green: MaxGreen,
  budget: SmallBudget,
) with scenarios {
  with_model(() => {
    var sample = set_up(junction, prompts)
    sample.dialogue.checks_total = checks_total
    sample.dialogue.cycle_alters_greens = command is :alters_greens
    sample.dialogue.set_cycle = if command is :lacking {
      []
    } else {
      asking_for_seconds("CYCLE", prompts.seconds)
    }

    start = sample.cycle
    sample.min_cycle = max(start - 2 * limits.below, 0)
    sample.max_cycle = start + 2 * limits.above
    sample.cycle_step = limits.step
    maximum = (sample.phases.map(phase => phase.green).max() else 0) + limits.headroom
    for edit phase in sample.phases { phase.max_green = maximum }

    // What it loads or scrambles to may fill a longer or a shorter cycle than any in the range.
    minimums = junction.map(phase => Int(phase.minimum))
    Lab.loads = junction.map(phase => phase.minimum + phase.loaded - 1)
    Lab.scrambles_to =
      List.filled_by(junction.size, phase => minimums[phase] + scrambled[phase] % 20)
    if command is not :lacking {
      Lab.with_cycle = CycleHabits {
        lost_time: junction.sum(phase => phase.gap),
        max_cycle: start - 1 + 2 * model_reach,
        checks_total,
        resets_to: if command is :alters_greens { minimums } else { none },
      }
    }

    Lab.at_first = at_first
    Lab.on_bad_plan = objection
    Lab.max_green = max_green

    plans: List<List<Int>> = own.map(away => List.filled_by(junction.size, phase => {
      (sample.phases[phase].green + away[phase] * limits.step).clamp(minimums[phase], maximum)
    }))

    sample.also_try = plans.filter(greens => sample.allows_cycle(sample.cycle_filled_by(greens)))
    expect_faithful(run_job(sample, budget))
    expect Lab.typed_greens.all(((_, green)) => green <= maximum)
  })
}

test "a model that reloads its greens after refusing a plan never runs a mix of two"
    with scenarios {
  with_model(() => {
    junction: Junction = [
      PhaseTimes { minimum: 4, spare: 8, gap: 0, loaded: 1 },
      PhaseTimes { minimum: 1, spare: 1, gap: 0, loaded: 1 },
      PhaseTimes { minimum: 1, spare: 0, gap: 0, loaded: 2 },
    ]

    sample = set_up(junction)
    Lab.on_bad_plan = :refuses_and_reloads
    expect_faithful(run_job(sample, budget: 10))
  })
}

test "nor does one that reloads them after refusing a single green" with scenarios {
  with_model(() => {
    junction: Junction = [
      PhaseTimes { minimum: 7, spare: 7, gap: 5, loaded: 14 },
      PhaseTimes { minimum: 5, spare: 7, gap: 5, loaded: 12 },
      PhaseTimes { minimum: 6, spare: 8, gap: 5, loaded: 14 },
      PhaseTimes { minimum: 6, spare: 4, gap: 7, loaded: 10 },
    ]

    sample = set_up(junction)
    Lab.on_bad_plan = :refuses_and_reloads
    Lab.max_green = 17
    expect_faithful(run_job(sample, budget: 50))
  })
}

test "the results of a short run" with scenarios {
  with_model(() => {
    stdout = """
      Tried 6 plans (1 refused, 0 unanswered), and 3 again to confirm.
      The search stopped because the budget was spent.
      The starting plan 20/15/10 gave delay 433 and wait 50.

      Recommended greens in seconds, each confirmed in a fresh session:
      Main  Side  Walk  Vehicle delay  Pedestrian wait
        20    15    10            433               50
        16    15    14            508               46
        12    15    18            633               42

      """
    expect run_command("-q -b 10 -s study model") == CommandResult { stdout, stderr: unchecked }
  })
}

test "a model that remembers earlier runs has its plans withheld" with scenarios {
  with_model(() => {
    Lab.delay_per_run = 1
    stdout = """
      Tried 6 plans (1 refused, 0 unanswered), and 3 again to confirm.
      The search stopped because the budget was spent.
      The starting plan 20/15/10 gave delay 433 and wait 50.

      Recommended greens in seconds, each confirmed in a fresh session:
      Main  Side  Walk  Vehicle delay  Pedestrian wait
        20    15    10            433               50

      Withheld:
      16/15/14 gave delay 511 and wait 46, but in a fresh session it gave delay 508 and wait 46
      12/15/18 gave delay 637 and wait 42, but in a fresh session it gave delay 633 and wait 42

      """
    expect run_command("-q -b 10 -s study model")
      == CommandResult { exit_code: 1, stdout, stderr: unchecked }
  })
}

test "with a range, a recommendation without cycle_used comes with a second warning"
    with scenarios {
  with_model(() => {
    write_file("study", range_sample.json())
    expect run_command("-q -b 2 -s study model").stderr == unchecked + unchecked_cycle
  })
}

fn starting_from(greens: [Int]) -> Sample {
  var sample = Sample {}
  for phase, green in greens { sample.phases[phase].green = green }
  sample
}

test "a refused starting plan doesn't stop the search" with scenarios {
  with_model(() => {
    write_file("study", starting_from([7, 15, 23]).json())
    result = run_command("-b 30 -s study model")
    expect result.exit_code == 0
    expect result.stdout.contains("The starting plan 7/15/23 was refused: *** NO.")

    refused = run_command("-b 2 -s study model")
    expect refused.exit_code == 1 and refused.stdout.ends_with("No plan can be recommended.\n")
  })
}

test "each of the user's entries has a line, even if it's a repeat or beyond the budget"
    with scenarios {
  with_model(() => {
    sample = Sample {
      also_try: [[20, 15, 10], [7, 15, 23], [28, 7, 10], [16, 15, 14], [21, 14, 10], [7, 15, 23]],
    }

    write_file("study", sample.json())
    stdout = """
      Tried 4 plans (1 refused, 0 unanswered), and 2 again to confirm.
      The search stopped because the budget was spent.
      The starting plan 20/15/10 gave delay 433 and wait 50.
      Your plan 20/15/10 gave delay 433 and wait 50.
      Your plan 7/15/23 was refused: *** NO.
      Your plan 28/7/10 gave delay 499 and wait 50.
      Your plan 16/15/14 gave delay 508 and wait 46.
      Your plan 21/14/10 wasn't tried.
      Your plan 7/15/23 was refused: *** NO.

      Recommended greens in seconds, each confirmed in a fresh session:
      Main  Side  Walk  Vehicle delay  Pedestrian wait
        20    15    10            433               50
        16    15    14            508               46

      """
    expect run_command("-q -b 7 -s study model") == CommandResult { stdout, stderr: unchecked }
  })
}

test "a user's plan is withheld like any other, and its line keeps its trial's answer"
    with scenarios {
  with_model(() => {
    Lab.delay_per_run = 1
    write_file("study", Sample { also_try: [[16, 15, 14]] }.json())
    result = run_command("-b 4 -s study model")
    expect result.exit_code == 1
    expect result.stdout.contains("Your plan 16/15/14 gave delay 509 and wait 46.\n")
    expect result.stdout.contains("Withheld:\n16/15/14 gave delay 509 and wait 46, but")
  })
}

test "the search goes on from a user's plan that beats the starting one" with scenarios {
  with_model(() => {
    write_file("study", Sample { ..starting_from([28, 7, 10]), also_try: [[19, 12, 14]] }.json())
    expect run_command("-b 5 -s study model").exit_code == 0
    expect Lab.runs[..3].map(run => label(run.greens)) == ["28/7/10", "19/12/14", "11/20/14"]
  })
}

test "if the model can't be restarted, what was found is shown but not recommended" with scenarios {
  with_model(() => {
    Lab.on_bad_plan = :crashes
    Lab.licenses = 1
    result = run_command("-s study model")
    expect result.exit_code == 1
    expect result.stdout.contains("the model couldn't be restarted")
    expect result.stdout.contains("No plan can be recommended.\n\nWithheld:\n")
    expect result.stdout.contains(`last printed "NO LICENSE"`)
  })
}

test "a search that was cut short exits with 1, even if its plans are confirmed" with scenarios {
  with_model(() => {
    Lab.on_bad_plan = :crashes
    Lab.licenses = 1
    Lab.gets_more_licenses = true
    result = run_command("-s study model")
    expect result.exit_code == 1 and not result.stdout.contains("Withheld")
    expect not recommended(result.stdout).is_empty()
    expect_sound(recommended(result.stdout))
  })
}

test "bad options and studies exit with 2, and don't start the model" with scenarios {
  with_model(() => {
    write_file("long", Sample { cycle: 61 }.json())
    expect run_command("-s long model") == CommandResult {
      exit_code: 2,
      stderr: "dials: long: the greens and gaps add up to 60 s, but the cycle is 61 s\n",
    }

    write_file("own", Sample { also_try: [[21, 14, 10], [45]] }.json())
    expect run_command("-s own model") == CommandResult {
      exit_code: 2,
      stderr: "dials: own: also_try plan 2: it needs 3 greens, but has 1\n",
    }

    expect run_command("-s absent model").exit_code == 2
    expect run_command("-s study").exit_code == 2
    expect run_command("--budget 1 -s study model").exit_code == 2
    expect run_command("--timeout 0s -s study model").exit_code == 2
    expect Lab.sessions == 0
  })
}

test "a dialogue that doesn't fit the model exits with 3 at once" with scenarios {
  with_model(() => {
    write_file("prompt", Sample { dialogue: SampleDialogue { first_prompt: "NAME?" } }.json())
    expect run_command("-s prompt model") == CommandResult {
      exit_code: 3,
      stderr: `dials: the model ran out of time before the prompt "NAME?", and last printed "SITE?"`
        + "\n",
    }

    write_file(
      "pattern",
      Sample { dialogue: SampleDialogue { pedestrian_wait: ["PEDS #"] } }.json(),
    )
    expect run_command("-s pattern model") == CommandResult {
      exit_code: 3,
      stderr: "dials: the reply has no figure that matches \"PEDS #\"\n",
    }
  })
}
