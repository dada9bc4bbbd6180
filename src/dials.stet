// What the driver knows of the cycle and greens that one session of the model holds, so that it
// only has to retype those that change.
import ./plan { Plan, Seconds }

// The greens can only be relied on once the model has taken a whole set of them. A refusal may
// leave it with what was typed, the plan before, the greens that it loaded, or anything else.
// Greens that are in doubt are only a best guess, which sets the order of typing.
pub type Dials {
  pub readonly greens: List<Seconds>,
  pub readonly is_in_doubt: Bool,
  // the last that it took, unless there's been a refusal since
  pub readonly cycle: Seconds? = none,
}

// A new session probably holds the study's starting plan, but it may not.
pub fn Dials.new(start: Plan) -> Dials { Dials { greens: start.greens, is_in_doubt: true } }

// Returns the phases to retype. Those that lose green come first, so that the total doesn't exceed
// the cycle on the way, which a model might refuse.
pub fn Dials.to_retype(self, greens: [Seconds]) -> List<Size> {
  require greens.size == @greens.size
  claim every phase in 0..@greens.size {
    result.has(phase) == (@is_in_doubt or @greens[phase] != greens[phase])
  }

  claim every at, later in result {
    if greens[later] < @greens[later] {
      every earlier in result[..at] { greens[earlier] < @greens[earlier] }
    }
  }

  var phases = List<Size>()
  for phase, green in greens {
    if green < @greens[phase] {
      phases.insert(0, phase)
    } else if green > @greens[phase] or @is_in_doubt {
      phases.push(phase)
    }
  }

  phases
}

pub fn Dials.note_green(edit self, phase: Size, green: Seconds) { @greens[phase] = green }

pub fn Dials.note_all_greens_typed(edit self) { @is_in_doubt = false }

pub fn Dials.note_cycle(edit self, cycle: Seconds, alters_greens: Bool) {
  @cycle = cycle
  if alters_greens { @is_in_doubt = true }
}

// The model has refused something or broken down.
pub fn Dials.note_setback(edit self) {
  @is_in_doubt = true
  @cycle = none
}
