// Plans and a study that several modules' tests share.
import json { Json }
import ./plan { Cycles, Plan, Seconds, max_seconds }
import ./study { Study }

pub fn only_cycle(cycle: Seconds) -> Cycles {
  Cycles { start: cycle, shortest: cycle, longest: cycle, step: 1 }
}

// Returns a plan for a junction that has one cycle and no maximum greens.
pub fn fixed_plan(cycle: Seconds, greens: [Seconds], minimums: [Seconds], gaps: [Seconds]) -> Plan {
  Plan(only_cycle(cycle), greens, minimums, List.filled(greens.size, Seconds(max_seconds)), gaps)
}

// A study file as a user would write it, so that a test only has to name the fields that it
// changes. Fields that are none are left out. These types are kept apart from those that read the
// file, and have no limits, so a sample may be invalid.
pub data Sample {
  cycle: Int = 60,
  min_cycle: Int? = none,
  max_cycle: Int? = none,
  cycle_step: Int? = none,
  phases: List<SamplePhase> = [main_phase, side_phase, walk_phase],
  also_try: List<List<Int>>? = none,
  dialogue: SampleDialogue = SampleDialogue {},
}

pub data SamplePhase {
  name: Text,
  id: Text? = none,
  green: Int,
  min_green: Int,
  max_green: Int? = none,
  gap: Int,
}

pub const main_phase = SamplePhase { name: "Main", green: 20, min_green: 7, gap: 5 }
pub const side_phase = SamplePhase { name: "Side", green: 15, min_green: 7, gap: 4 }
pub const walk_phase = SamplePhase { name: "Walk", green: 10, min_green: 6, gap: 6 }

pub data SampleDialogue {
  first_prompt: Text = "SITE?",
  opening: List<SampleStep> = [step("HIGHST")],
  prompt: Text = "OK>",
  exact_prompts: Bool? = none,
  set_green: List<SampleStep> = asking_for_seconds(`SET {phase}`, "SECONDS?"),
  set_cycle: List<SampleStep>? = none,
  cycle_alters_greens: Bool? = none,
  run: List<SampleStep> = [step("RUN")],
  quit: List<SampleStep> = [step("QUIT")],
  refusals: List<Text> = ["***"],
  after_refusal: List<Text>? = none,
  vehicle_delay: List<Text> = ["DELAY #"],
  pedestrian_wait: List<Text> = ["WAIT #"],
  green_used: Text? = none,
  cycle_used: Text? = none,
  checks_total: Bool? = none,
}

pub data SampleStep { line: Text, until: Text? }

SampleStep is Json { line as "type" }
Sample is Json

pub fn step(line: Str, until: Str? = none) -> SampleStep { SampleStep { line, until } }

// Returns the steps that type a command, and then the seconds in answer to its question.
pub fn asking_for_seconds(command: Str, question: Str?) -> List<SampleStep> {
  [step(command, until: question), step(`{seconds}`)]
}

pub fn Sample.json(self) -> Text { json.encode(self) }

pub fn Sample.parsed(self) -> Study { Study.parse(@json()) }

pub fn Sample.has_range(self) -> Bool { (@min_cycle else @cycle) != (@max_cycle else @cycle) }

pub fn Sample.allows_cycle(self, cycle: Int) -> Bool {
  (@min_cycle else @cycle) <= cycle <= (@max_cycle else @cycle)
    and (cycle - @cycle) % (@cycle_step else 1) == 0
}

pub fn Sample.cycle_filled_by(self, greens: [Int]) -> Int {
  greens.sum() + @phases.sum(phase => phase.gap)
}

// The sample with a range of cycles, for a model that adds up its own.
pub const range_sample = Sample {
  min_cycle: 40,
  max_cycle: 80,
  dialogue: SampleDialogue { set_cycle: [] },
}
