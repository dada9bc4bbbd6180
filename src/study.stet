// The study file, which describes a junction and how to talk to its model.
import json { Json }
import ./figures { Pattern }
import ./plan { CycleStep, Cycles, Plan, PlanError, Seconds, is_same_junction, max_seconds }

// A terminal would act on a control character, and a newline would make one line into two.
pub type Line = Text
  where it.bytes.all(byte => byte >= ' ' and byte != 0x7f), "can't have control characters"

// Text to look for in the model's output. A blank one would be found everywhere.
pub type Phrase = Line where not it.is_blank(), "can't be blank"

type PhaseId = Phrase where not it.contains("#"), "can't have a #"
type Patterns = List<Pattern> where it.size > 0, "needs at least one pattern"
type Steps = List<Step> where it.size > 0, "needs at least one step"

type GreenSteps = List<Step>
  where it.any(step => step.line.contains(`{phase}`))
      and it.any(step => step.line.contains(`{seconds}`)),
    "has to type both \{phase} and \{seconds}"

// With no steps, the model adds up its own cycle.
type CycleSteps = List<Step>
  where it.is_empty() or it.any(step => step.line.contains(`{seconds}`)),
    "has to type \{seconds}, or be []"

// A line to type, and the prompt that ends its reply, if that isn't the usual one.
pub data Step { line: Line, until: Phrase? }

pub data Dialogue {
  prompt: Phrase,
  first_prompt: Phrase?,
  exact_prompts: Bool = false,  // A prompt only counts if it has a line to itself.
  opening: List<Step> = [],
  set_green: GreenSteps,
  set_cycle: CycleSteps?,
  cycle_alters_greens: Bool = false,
  run: Steps,
  quit: List<Step> = [],
  refusals: List<Phrase>,
  after_refusal: List<Phrase> = [],  // questions that the model may ask then, which get no answer
  vehicle_delay: Patterns,
  pedestrian_wait: Patterns,
  green_used: Pattern?,
  cycle_used: Pattern?,
  checks_total: Bool = false,  // The model refuses a value that leaves its total over the cycle.
}

data PhaseEntry {
  name: Phrase,
  id: PhaseId?,
  green: Seconds,
  min_green: Seconds,
  max_green: Seconds?,
  gap: Seconds,
}

data StudyFile {
  cycle: Seconds,
  min_cycle: Seconds?,
  max_cycle: Seconds?,
  cycle_step: CycleStep = 1,
  phases: List<PhaseEntry>,
  also_try: List<json.RawJson> = [],  // These are decoded in turn, to name the first that's wrong.
  dialogue: Dialogue,
}

Step is Json { line as "type" }
StudyFile is Json

// The name is for people, and the id is what the model calls the phase.
pub data Phase { name: Text, id: Text }
pub data Study { phases: List<Phase>, start: Plan, also_try: List<Plan>, dialogue: Dialogue }

pub data InvalidStudy { reason: Text }

pub fn Study.parse(source: [u8]) -> Study {
  claim if succeeds {
    any json.decode_strict<StudyFile> returned file { has_timings_of(result.start, file) }
  }

  claim if succeeds and result.dialogue.set_cycle is none {
    result.start.cycles.shortest == result.start.cycles.longest
  }

  claim if succeeds {
    every own in result.also_try { is_same_junction(own, result.start) }
  }

  // The user's plans are the file's entries, in the same order.
  claim if succeeds {
    any json.decode_strict<StudyFile> returned file {
      result.also_try.size == file.also_try.size and every index, own in result.also_try {
        file.also_try[index].decode<List<Seconds>>() returns own.greens
      }
    }
  }

  file = json.decode_strict<StudyFile>(source) catch e { fail InvalidStudy { reason: "{e}" } }
  if file.phases.is_empty() { fail InvalidStudy { reason: "there are no phases" } }

  var phases = List<Phase>()
  for index, entry in file.phases {
    id: Text = entry.id else "{index + 1}"
    if phases.any(earlier => earlier.id == id) {
      fail InvalidStudy { reason: "two phases have the id {id}" }
    }

    phases.push(Phase { name: entry.name, id })
  }

  start = starting_plan(file)
  if start.cycles.is_range() and file.dialogue.set_cycle is none {
    fail InvalidStudy {
      reason: "a range of cycles needs set_cycle, which is [] if the model adds up its own cycle",
    }
  }

  var also_try = List<Plan>()
  for index, entry in file.also_try {
    invariant also_try.size == index
    invariant every earlier, own in also_try {
      file.also_try[earlier].decode<List<Seconds>>() returns own.greens
    }

    also_try.push(own_plan(entry, index + 1, start, file.phases))
  }

  Study { phases, start, also_try, dialogue: file.dialogue }
}

spec fn has_timings_of(plan: Plan, file: StudyFile) -> Bool {
  plan.cycle == file.cycle
    and plan.cycles.start == file.cycle
    and plan.cycles.shortest == (file.min_cycle else file.cycle)
    and plan.cycles.longest == (file.max_cycle else file.cycle)
    and plan.cycles.step == file.cycle_step
    and plan.greens.size == file.phases.size
    and every index, phase in file.phases {
      plan.greens.get(index) == phase.green
        and plan.minimums.get(index) == phase.min_green
        and plan.maximums.get(index) == (phase.max_green else max_seconds)
        and plan.gaps.get(index) == phase.gap
    }
}

fn starting_plan(file: StudyFile) -> Plan {
  greens = file.phases.map(phase => phase.green)
  minimums = file.phases.map(phase => phase.min_green)
  maximums: List<Seconds> = file.phases.map(phase => phase.max_green else max_seconds)
  gaps = file.phases.map(phase => phase.gap)
  cycles = Cycles {
    start: file.cycle,
    shortest: file.min_cycle else file.cycle,
    longest: file.max_cycle else file.cycle,
    step: file.cycle_step,
  }

  Plan(cycles, greens, minimums, maximums, gaps) catch e {
    fail InvalidStudy { reason: describe(e, file.phases, cycles) }
  }
}

// Reads one entry of `also_try`. Its place counts from 1.
fn own_plan(entry: json.RawJson, place: Int, start: Plan, phases: [PhaseEntry]) -> Plan {
  claim if succeeds { entry.decode<List<Seconds>>() returns result.greens }
  claim if succeeds { is_same_junction(result, start) }

  name = "also_try plan {place}"
  greens = entry.decode<List<Seconds>>() catch _ {
    fail InvalidStudy {
      reason: "{name}: it has to be a list of whole seconds, from 0 to {max_seconds}",
    }
  }

  if greens.size != start.phase_count() {
    needed = start.phase_count().with_noun("green", "greens")
    fail InvalidStudy { reason: "{name}: it needs {needed}, but has {greens.size}" }
  }

  start.with_greens(greens) catch e {
    fail InvalidStudy { reason: "{name}: {describe(e, phases, start.cycles)}" }
  }
}

fn describe(fault: PlanError, phases: [PhaseEntry], cycles: Cycles) -> Text {
  match fault {
    :below_minimum(phase) => "the green of {phases[phase].name} is below its min_green"
    :above_maximum(phase) => "the green of {phases[phase].name} is above its max_green"
    :wrong_total(total) =>
      "the greens and gaps add up to {total} s, but the cycle is {cycles.start} s"
    :cycle_too_short(cycle) => "the cycle is {cycle} s, but min_cycle is {cycles.shortest} s"
    :cycle_too_long(cycle) => "the cycle is {cycle} s, but max_cycle is {cycles.longest} s"
    :cycle_off_step(cycle) =>
      "the cycle is {cycle} s, but has to differ from {cycles.start} s by a multiple of cycle_step"
  }
}

pub fn Dialogue.types_cycle(self) -> Bool { @set_cycle is some(steps) and not steps.is_empty() }

pub fn Study.steps_to_set_cycle(self, cycle: Seconds) -> List<Step> {
  filled_in(@dialogue.set_cycle else return [], `{seconds}`, "{cycle}")
}

pub fn Study.steps_to_set_green(self, phase: Size, green: Seconds) -> List<Step> {
  steps = filled_in(@dialogue.set_green, `{seconds}`, "{green}")
  filled_in(steps, `{phase}`, @phases[phase].id)
}

fn filled_in(steps: [Step], placeholder: Str, value: Str) -> List<Step> {
  // allow(slow-guard): Checking a line for control characters costs no more than filling it in.
  steps.map(step => Step {
    line: step.line.replace(placeholder, value),
    until: step.until.map(question => question.replace(placeholder, value)),
  })
}

// Returns the pattern of the green that a report says it used for this phase, if reports say that.
pub fn Study.green_used(self, phase: Size) -> Pattern? {
  (try @dialogue.green_used).replace(`{phase}`, @phases[phase].id)
}
