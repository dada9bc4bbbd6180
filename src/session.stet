// A conversation with one copy of the model.
import ./dials { Dials }
import ./history { Outcome, Score }
import ./model { Model, fits, holds_greens }
import ./plan { Plan, Seconds, is_same_junction }
import ./pty { Launch }
import ./study { Study }

pub type Session {
  model: Model,
  dials: Dials,
  pub readonly is_ready: Bool = true,  // It's known to be waiting at its usual prompt.
}
  claim @model.held.size == @dials.greens.size
  // The driver's record is right whenever it's relied on.
  claim @dials.is_in_doubt or holds_greens(@model.held, @dials.greens)
  claim @dials.cycle is none or @dials.cycle == @model.held_cycle
  // Its greens fit its cycle, unless that has just altered them, and the minimums always do.
  claim may_fit(@dials.greens.sum(), @dials.cycle, @model.study)
    or (@dials.is_in_doubt and (@dials.cycle is none or @model.study.dialogue.cycle_alters_greens))
  claim may_fit(@model.study.start.minimums.sum(), @dials.cycle, @model.study)

// The same as `fits`, unless the cycle is still to be typed.
spec fn may_fit(total_green: Int, typed_cycle: Seconds?, study: Study) -> Bool {
  fits(total_green, typed_cycle, study) or (study.dialogue.types_cycle() and typed_cycle is none)
}

pub data OpenError { reason: Text }

pub fn Session.open(study: Study, launch: Launch) -> Session {
  model = Model.open(study, launch) catch setback {
    fail OpenError { reason: setback.reason_not_opened() }
  }

  Session { model, dials: Dials(study.start) }
}

pub fn Session.try_plan(edit self, plan: Plan) -> Outcome {
  require @is_ready
  proved require is_same_junction(plan, @model.study.start)

  // The model is run at most once, and the result has figures just if that run gave them.
  claim Model.run.calls.size <= 1
  claim before Model.run(_, meant) { meant == plan }
  claim if result is :scored(score) { Model.run returned score }
  claim every Model.run returned score { result == :scored(score) }

  // Once a plan has been accepted, the next trial only types the greens that differ from it,
  // unless it types a cycle that alters them.
  claim if result is :scored(_) { not @dials.is_in_doubt and @dials.greens == plan.greens }
  claim before Model.set_green(_, phase, green) {
    old @dials.is_in_doubt
      or ((old @model.study.dialogue).types_cycle() and old @dials.cycle is none)
      or (old @dials.greens).get(phase) != green
      or (old @model.study.dialogue.cycle_alters_greens and Model.set_cycle returned _)
  }

  // Nor does it type the cycle, unless that differs.
  claim if result is :scored(_) and @model.study.dialogue.types_cycle() {
    @dials.cycle == plan.cycle
  }

  claim before Model.set_cycle(_, cycle) { cycle == plan.cycle and old @dials.cycle != cycle }
  claim Model.set_cycle.calls.size <= 1

  score = @run_plan(plan) catch setback {
    @is_ready = setback is :refused(_, true)
    return setback.outcome_of_trial()
  }

  :scored(score)
}

fn Session.run_plan(edit self, plan: Plan) -> Score {
  proved require is_same_junction(plan, @model.study.start)
  claim if succeeds { not @dials.is_in_doubt and @dials.greens == plan.greens }
  claim if succeeds and @model.study.dialogue.types_cycle() { @dials.cycle == plan.cycle }

  // These repeat claims of `try_plan`, which take far longer to prove without them.
  claim Model.set_cycle.calls.size <= 1
  claim Model.run.calls.size <= 1
  claim before Model.run(_, meant) { meant == plan }
  claim if succeeds { Model.run returned result }
  claim every Model.run returned score { succeeds and result == score }

  if @model.study.dialogue.types_cycle() and @dials.cycle != plan.cycle { @change_cycle(plan) }

  // If the model's greens are in doubt, only a minimum is sure not to raise its total.
  if @model.study.dialogue.checks_total and @dials.is_in_doubt { @change_greens(plan.minimums) }
  @change_greens(plan.greens)

  cycle = @dials.cycle
  @dials.note_asking()
  score = @model.run(plan)
  @dials.note_cycle(cycle)
  @dials.note_accepted()
  score
}

// A model might refuse a cycle that its greens don't fit, so they're made to fit first. If the
// cycle alters them, that means typing them twice, so it's only done for a model that's known to
// check.
fn Session.change_cycle(edit self, plan: Plan) {
  proved require is_same_junction(plan, @model.study.start) and @model.study.dialogue.types_cycle()
  claim if succeeds { @dials.cycle == plan.cycle and Model.set_cycle returned _ }
  claim Model.set_cycle.calls.size <= 1

  checks_total = @model.study.dialogue.checks_total
  keeps_greens = not @model.study.dialogue.cycle_alters_greens
  is_too_full = @dials.greens.sum(green => Int(green)) > plan.greens.sum(green => Int(green))
  if checks_total and (@dials.is_in_doubt or @dials.cycle is none) {
    @change_greens(plan.minimums)
  } else if is_too_full and (checks_total or keeps_greens) {
    @change_greens(plan.greens)
  }

  were_known = not @dials.is_in_doubt
  @dials.note_asking()
  @model.set_cycle(plan.cycle)
  @dials.note_cycle(plan.cycle)
  if were_known and keeps_greens { @dials.note_accepted() }
}

fn Session.change_greens(edit self, greens: [Seconds]) {
  proved require greens.size == @model.study.start.minimums.size
  proved require every phase, minimum in @model.study.start.minimums { greens[phase] >= minimum }
  proved require every phase, maximum in @model.study.start.maximums { greens[phase] <= maximum }
  proved require may_fit(greens.sum(), @dials.cycle, @model.study)
  proved require if @model.study.dialogue.checks_total {
    greens == @model.study.start.minimums
      or (not @dials.is_in_doubt and fits(greens.sum(), @dials.cycle, @model.study))
  }

  claim if succeeds { not @dials.is_in_doubt and @dials.greens == greens }
  claim @dials.cycle == if succeeds { old @dials.cycle } else { none }
  claim before Model.set_green(_, phase, green) {
    old @dials.is_in_doubt or (old @dials.greens).get(phase) != green
  }

  phases = @dials.to_retype(greens)
  cycle = @dials.cycle
  @dials.note_asking()
  for done, phase in phases {
    // A phase is either still to be typed, or both the model and the record have its green.
    invariant every other in 0..greens.size {
      phases[done..].has(other)
        or (@model.held[other] == greens[other] and @dials.greens[other] == greens[other])
    }

    // If they were known, they still are, and the total has stayed within the cycle.
    invariant if not old @dials.is_in_doubt {
      holds_greens(@model.held, @dials.greens) and may_fit(@dials.greens.sum(), cycle, @model.study)
    }

    invariant @model.held_cycle == old @model.held_cycle and @dials.cycle is none
    invariant every other in 0..greens.size {
      @dials.greens[other] == greens[other] or @dials.greens[other] == (old @dials.greens)[other]
    }

    @model.set_green(phase, greens[phase])
    @dials.note_typed(phase, greens[phase])
  }

  @dials.note_cycle(cycle)
  @dials.note_accepted()
}

// A model that isn't ready could take the steps that quit for the answer to a question.
pub fn Session.close(take self) {
  if @is_ready { @model.quit() } else { @model.hang_up() }
}
