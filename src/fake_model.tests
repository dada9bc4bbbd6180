// A model of three or more phases, which runs as a child process on the simulated machine. It keeps
// a log of what it was asked to run, so that tests needn't take the driver's word for that.
import io
import tasks

// What it does with a plan that has under 12 s for the main road or over 20 s for walking, or with
// a green or a cycle that's too long.
pub type Objection =
  | refuses
  | refuses_and_rolls_back  // to the plan before
  | refuses_and_reloads     // the greens that it started with
  | refuses_and_scrambles   // every green
  | refuses_and_asks_again  // for a green, or else whether to go on
  | refuses_and_stops
  | crashes
  | hangs

// Its usual prompt, its question for a green, and one that may follow a refusal.
pub table Prompts | usual: Str | seconds: Str | go_on: Str {
  distinct_ones   | "OK>"      | "SECONDS?"   | "GO ON?"
  short_usual     | "?"        | "SECONDS?"   | "GO ON?"
  short_questions | "COMMAND?" | "?"          | "?"
  all_alike       | "?"        | "?"          | "?"
}

// A line that it may print before any of those, and pause after. It has that prompt in it.
pub table Heading | before: Str | after: Str {
  ends_alike      | "== "       | "\r\n"
  touches         | "X"         | " \r\n"
  blank_follows   | "  - "      | "\r\n \r\n"
  starts_alike    | ""          | " ==\r\n"
}

// How it treats a cycle, if it has a command for one.
pub data CycleHabits {
  lost_time: Int,         // the total of the gaps
  max_cycle: Int,         // It objects to a longer one.
  checks_total: Bool,     // It objects to any value that would leave its total over its cycle.
  resets_to: List<Int>?,  // A new cycle sets these greens, and one phase gets what's left over.
}

// The cycle is none if it has no command for one, and the figures are none if it objected.
pub data Run { session: Int, cycle: Int?, greens: List<Int>, retyped: Int, figures: (Int, Int)? }

pub port Lab {
  start_session() -> Int?
  prompts_shown() -> Prompts
  go_on_question() -> Text
  next_heading() -> Heading?
  loaded_greens() -> List<Int>
  cycle_habits() -> CycleHabits?
  scrambled(greens: List<Int>) -> List<Int>
  allows_green(seconds: Int, total: Int) -> Bool
  objection() -> Objection
  drift() -> Int
  log(run: Run)
  log_green(phase: Int, seconds: Int)
  log_quit(session: Int)
  log_stray_line(line: Str)
}

pub shared type FakeLab {
  pub prompts: Prompts = :distinct_ones,
  pub goes_on_with_usual_prompt: Bool = false,  // in place of its question of whether to go on
  pub headings: List<Heading?> = [none],        // It goes round these, with one for each prompt.
  pub on_bad_plan: Objection = :refuses,
  pub at_first: List<Objection> = [],   // It uses these up before it settles on `on_bad_plan`.
  pub loads: List<Int> = [15, 15, 15],  // These aren't the sample study's greens.
  pub scrambles_to: List<Int>? = none,  // Otherwise it adds a second to each green.
  pub max_green: Int = 1_000,           // It objects to a longer one as soon as that's typed.
  pub max_total: Int = 1_000,           // It does the same if its greens would add up to more.
  pub with_cycle: CycleHabits? = none,
  pub delay_per_run: Int = 0,  // A model with a memory adds this for each earlier run of a session.
  pub licenses: Int = 1_000,
  pub gets_more_licenses: Bool = false,  // after it has once failed to start
  pub sessions: Int = 0,
  pub objections: List<Objection> = [],  // those that it has made
  pub runs: List<Run> = [],
  pub typed_greens: List<(Int, Int)> = [],  // each with its phase, counting from 0
  pub quits: List<Int> = [],  // the sessions that were asked to quit
  pub stray_lines: List<Text> = [],  // what was typed in a pause, or at a question after a refusal
}

pub FakeLab is Lab {
  fn start_session(edit self) -> Int? {
    if @sessions == @licenses {
      if @gets_more_licenses { @licenses += 1_000 }
      return none
    }

    @sessions += 1
    @sessions
  }

  fn prompts_shown(self) -> Prompts { @prompts }

  fn go_on_question(self) -> Text {
    if @goes_on_with_usual_prompt { @prompts.usual } else { @prompts.go_on }
  }

  fn next_heading(edit self) -> Heading? {
    heading = @headings.remove(0)
    @headings.push(heading)
    heading
  }

  fn loaded_greens(self) -> List<Int> { @loads }
  fn cycle_habits(self) -> CycleHabits? { @with_cycle }

  fn scrambled(self, greens: List<Int>) -> List<Int> {
    @scrambles_to else greens.map(green => green + 1)
  }

  fn allows_green(self, seconds: Int, total: Int) -> Bool {
    seconds <= @max_green and total <= @max_total
  }

  fn objection(edit self) -> Objection {
    objection = @at_first.pop() else @on_bad_plan
    @objections.push(objection)
    objection
  }

  fn drift(self) -> Int { @delay_per_run }
  fn log(edit self, run: Run) { @runs.push(run) }
  fn log_green(edit self, phase: Int, seconds: Int) { @typed_greens.push((phase, seconds)) }
  fn log_quit(edit self, session: Int) { @quits.push(session) }
  fn log_stray_line(edit self, line: Str) { @stray_lines.push(line) }
}

pub fn figures_for(greens: [Int]) -> (Int, Int)? {
  if greens[0] < 12 or greens[2] > 20 { return none }
  (6_000 / greens[0] + 2_000 / greens[1] + greens[3..].sum(green => 900 / green), 60 - greens[2])
}

// Returns an empty line once the terminal has hung up.
fn read_line(edit input: io.Reader) -> Text { (input.read_until('\r') else return "").utf8_lossy() }

fn ask(edit input: io.Reader, prompt: Str) -> Text {
  if Lab.next_heading() is some(heading) {
    io.write_stdout("{heading.before}{prompt}{heading.after}")
    early = tasks.limit_waits(1s, () => read_line(edit input)) catch _ { "" }
    if early != "" { Lab.log_stray_line(early) }
  }

  io.write_stdout("{prompt} ")
  read_line(edit input)
}

fn number_in(word: Str) -> Int { word.to_int() else panic("the driver typed {word}") }

fn cycle_filled_by(greens: [Int]) -> Int? { greens.sum() + (try Lab.cycle_habits()).lost_time }

fn passes_check(total_green: Int, cycle: Int?) -> Bool {
  (some(habits), some(seconds)) = (Lab.cycle_habits(), cycle) else return true
  not habits.checks_total or total_green + habits.lost_time <= seconds
}

pub fn run_model() -> u8 {
  converse() catch _ { return 1 }
  0
}

fn converse() {
  session = Lab.start_session() else return io.write_stdout("NO LICENSE\r\n")
  var input = io.stdin()
  if ask(edit input, "SITE?") != "HIGHST" { return }

  prompts = Lab.prompts_shown()
  var greens = Lab.loaded_greens(), accepted = greens, retyped = 0, drift = 0
  habits = Lab.cycle_habits()
  var cycle = cycle_filled_by(greens)
  loop {
    line = ask(edit input, prompts.usual)
    var refusal = "*** NO\r\n", question = Lab.go_on_question()
    if line.strip_prefix("SET ") is some(id) {
      phase = number_in(id) - 1
      seconds = number_in(ask(edit input, prompts.seconds))
      Lab.log_green(phase, seconds)
      total = greens.sum() - greens[phase] + seconds
      if Lab.allows_green(seconds, total) and passes_check(total, cycle) {
        greens[phase] = seconds
        retyped += 1
        continue
      }

      refusal = "*** TOO LONG\r\n"
      question = prompts.seconds
    } else if line == "CYCLE" and habits is some(own) {
      seconds = number_in(ask(edit input, prompts.seconds))
      if seconds <= own.max_cycle and passes_check(greens.sum(), seconds) {
        cycle = seconds
        if own.resets_to is some(reset) {
          greens = reset
          greens[seconds % greens.size] += seconds - own.lost_time - reset.sum()
        }

        continue
      }

      refusal = "*** BAD CYCLE\r\n"
      question = prompts.seconds
    } else {
      if line == "QUIT" { Lab.log_quit(session) }
      if line != "RUN" { return }
      figures = figures_for(greens).map(((delay, wait)) => (delay + drift, wait))
      Lab.log(Run { session, cycle, greens, retyped, figures })
      retyped = 0
      drift += Lab.drift()
      if figures is some((delay, wait)) {
        io.write_stdout("DELAY {delay}\r\nWAIT {wait}\r\n")
        accepted = greens
        continue
      }
    }

    objection = Lab.objection()
    match objection {
      :refuses => {}
      :refuses_and_rolls_back => greens = accepted
      :refuses_and_reloads => greens = Lab.loaded_greens()
      :refuses_and_scrambles => greens = Lab.scrambled(greens)
      :refuses_and_asks_again => {
        io.write_stdout(refusal)
        answer = ask(edit input, question)
        if answer != "" { Lab.log_stray_line(answer) }
        return
      }
      :refuses_and_stops => return io.write_stdout(refusal)
      :crashes => return
      :hangs => {
        _ = read_line(edit input)
        continue
      }
    }

    if objection is not :refuses { cycle = cycle_filled_by(greens) }
    io.write_stdout(refusal)
  }
}
