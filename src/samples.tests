// Plans and a study that several modules' tests share.
import ./plan { Cycles, Plan, Seconds, max_seconds }

pub fn only_cycle(cycle: Seconds) -> Cycles {
  Cycles { start: cycle, shortest: cycle, longest: cycle, step: 1 }
}

// Returns a plan for a junction that has one cycle and no maximum greens.
pub fn fixed_plan(cycle: Seconds, greens: [Seconds], minimums: [Seconds], gaps: [Seconds]) -> Plan {
  Plan(only_cycle(cycle), greens, minimums, List.filled(greens.size, Seconds(max_seconds)), gaps)
}

pub const study_json = `
  {
    "cycle": 60,
    "phases": [
      {"name": "Main", "green": 20, "min_green": 7, "gap": 5},
      {"name": "Side", "green": 15, "min_green": 7, "gap": 4},
      {"name": "Walk", "green": 10, "min_green": 6, "gap": 6}
    ],
    "dialogue": {
      "first_prompt": "SITE?",
      "opening": [{"type": "HIGHST"}],
      "prompt": "OK>",
      "set_green": [{"type": "SET {phase}", "until": "SECONDS?"}, {"type": "{seconds}"}],
      "run": [{"type": "RUN"}],
      "quit": [{"type": "QUIT"}],
      "refusals": ["***"],
      "vehicle_delay": ["DELAY #"],
      "pedestrian_wait": ["WAIT #"]
    }
  }
  `

// The same, for a model that adds up its own cycle.
pub const range_json = study_json
  .replace(`"phases"`, `"min_cycle": 40, "max_cycle": 80, "phases"`)
  .replace(`"run"`, `"set_cycle": [], "run"`)

// Returns the study with `also_try` set to this JSON.
pub fn also_trying(source: Str, plans: Str) -> Text {
  source.replace(`"phases"`, "\"also_try\": {plans}, \"phases\"")
}
