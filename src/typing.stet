// Chooses which of a plan's values to type, and in what order.
import ./dials { Dials }
import ./model { Model, fits, holds_greens }
import ./plan { Plan, Seconds, is_same_junction }
import ./study { Study }

// For claims: the driver's record is right whenever it's relied on. Its greens fit its cycle,
// unless that has just altered them, and the minimums always do.
pub spec fn is_in_step(dials: Dials, model: Model) -> Bool {
  study = model.study
  dials.greens.size == model.held.size
    and (dials.is_in_doubt or holds_greens(model.held, dials.greens))
    and (dials.cycle is none or dials.cycle == model.held_cycle)
    and (may_fit(dials.greens.sum(), dials.cycle, study)
      or (dials.is_in_doubt and (dials.cycle is none or study.dialogue.cycle_alters_greens)))
    and may_fit(study.start.minimums.sum(), dials.cycle, study)
}

// The same as `fits`, unless the cycle is still to be typed.
spec fn may_fit(total_green: Int, typed_cycle: Seconds?, study: Study) -> Bool {
  fits(total_green, typed_cycle, study) or (study.dialogue.types_cycle() and typed_cycle is none)
}

// Makes the model hold the plan. If this fails, the caller has to note the setback in `dials`.
pub fn type_plan(edit model: Model, edit dials: Dials, plan: Plan) {
  proved require is_in_step(dials, model) and is_same_junction(plan, model.study.start)
  claim identical(model.study, old model.study)
  claim if succeeds { is_in_step(dials, model) }
  claim if succeeds { not dials.is_in_doubt and dials.greens == plan.greens }
  claim if succeeds and model.study.dialogue.types_cycle() { dials.cycle == plan.cycle }
  claim Model.set_cycle.calls.size <= 1

  if model.study.dialogue.types_cycle() and dials.cycle != plan.cycle {
    change_cycle(edit model, edit dials, plan)
  }

  // If the model's greens are in doubt, only a minimum is sure not to raise its total.
  if model.study.dialogue.checks_total and dials.is_in_doubt {
    change_greens(edit model, edit dials, plan.minimums)
  }

  change_greens(edit model, edit dials, plan.greens)
}

// A model might refuse a cycle that its greens don't fit, so they're made to fit first. If the
// cycle alters them, that means typing them twice, so it's only done for a model that's known to
// check.
fn change_cycle(edit model: Model, edit dials: Dials, plan: Plan) {
  proved require is_in_step(dials, model) and is_same_junction(plan, model.study.start)
  proved require model.study.dialogue.types_cycle()
  claim if succeeds { is_in_step(dials, model) }
  claim if succeeds { dials.cycle == plan.cycle and Model.set_cycle returned _ }
  claim Model.set_cycle.calls.size <= 1

  // Greens that were known only change to the plan's, and stay known unless the cycle alters them.
  claim if succeeds and not old dials.is_in_doubt and old dials.cycle is not none {
    (dials.greens == old dials.greens or dials.greens == plan.greens)
      and dials.is_in_doubt == model.study.dialogue.cycle_alters_greens
  }

  checks_total = model.study.dialogue.checks_total
  alters_greens = model.study.dialogue.cycle_alters_greens
  is_too_full = dials.greens.sum(green => Int(green)) > plan.greens.sum(green => Int(green))
  if checks_total and (dials.is_in_doubt or dials.cycle is none) {
    change_greens(edit model, edit dials, plan.minimums)
  } else if is_too_full and (checks_total or not alters_greens) {
    change_greens(edit model, edit dials, plan.greens)
  }

  model.set_cycle(plan.cycle)
  dials.note_cycle(plan.cycle, alters_greens)
}

fn change_greens(edit model: Model, edit dials: Dials, greens: [Seconds]) {
  proved require is_in_step(dials, model) and greens.size == model.study.start.minimums.size
  proved require every phase, minimum in model.study.start.minimums { greens[phase] >= minimum }
  proved require every phase, maximum in model.study.start.maximums { greens[phase] <= maximum }
  proved require may_fit(greens.sum(), dials.cycle, model.study)
  proved require if model.study.dialogue.checks_total {
    greens == model.study.start.minimums
      or (not dials.is_in_doubt and fits(greens.sum(), dials.cycle, model.study))
  }

  claim if succeeds { is_in_step(dials, model) }
  claim if succeeds { not dials.is_in_doubt and dials.greens == greens }
  claim dials.cycle == old dials.cycle
  claim before Model.set_green(_, phase, green) { greens.get(phase) == green }
  claim before Model.set_green(_, phase, green) {
    old dials.is_in_doubt or (old dials.greens).get(phase) != green
  }

  phases = dials.to_retype(greens)
  for done, phase in phases {
    // A phase is either still to be typed, or both the model and the record have its green.
    invariant every other in 0..greens.size {
      phases[done..].has(other)
        or (model.held[other] == greens[other] and dials.greens[other] == greens[other])
    }

    // If they were known, they still are, and the total has stayed within the cycle.
    invariant if not dials.is_in_doubt {
      holds_greens(model.held, dials.greens)
        and may_fit(dials.greens.sum(), dials.cycle, model.study)
    }

    invariant model.held_cycle == old model.held_cycle
    invariant every other in 0..greens.size {
      dials.greens[other] == greens[other] or dials.greens[other] == (old dials.greens)[other]
    }

    model.set_green(phase, greens[phase])
    dials.note_green(phase, greens[phase])
  }

  dials.note_all_greens_typed()
}
