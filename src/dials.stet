// What the driver knows of the greens that one session of the model holds, so that it only has to
// retype those that change.
import ./plan { Plan, Seconds }

// A green is in doubt until the model has accepted a plan with it. After a refusal, some models
// keep what was typed and others go back to the plan before. A green in doubt is only a best guess.
pub type Dials { pub readonly greens: List<Seconds>, pub readonly is_in_doubt: List<Bool> }
  claim @is_in_doubt.size == @greens.size

// A new session probably holds the study's starting plan, but it may not.
pub fn Dials.new(start: Plan) -> Dials {
  Dials { greens: start.greens, is_in_doubt: List.filled(start.phase_count(), true) }
}

// Returns the phases to retype. Those that lose green come first, so that the total doesn't exceed
// the cycle on the way, which a model might refuse.
pub fn Dials.to_retype(self, plan: Plan) -> List<Size> {
  require plan.greens.size == @greens.size
  claim every phase in 0..@greens.size {
    result.has(phase) == (@is_in_doubt[phase] or @greens[phase] != plan.greens[phase])
  }

  var phases = List<Size>()
  for phase, green in plan.greens {
    if green < @greens[phase] {
      phases.insert(0, phase)
    } else if green > @greens[phase] or @is_in_doubt[phase] {
      phases.push(phase)
    }
  }

  phases
}

pub fn Dials.note_typing(edit self, phase: Size) { @is_in_doubt[phase] = true }

pub fn Dials.note_typed(edit self, phase: Size, green: Seconds) { @greens[phase] = green }

pub fn Dials.note_accepted(edit self) { @is_in_doubt = List.filled(@greens.size, false) }
