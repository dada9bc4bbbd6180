// A series of trials on one copy of the model.
import ./dials { Dials }
import ./history { Outcome }
import ./model { Model }
import ./plan { Plan, is_same_junction }
import ./pty { Launch }
import ./study { Study }
import ./typing { is_in_step, type_plan }

pub type Session {
  model: Model,
  dials: Dials,
  pub readonly is_ready: Bool = true,  // It's known to be waiting at its usual prompt.
}
  claim is_in_step(@dials, @model)

// For claims: the session was opened with this study.
pub spec fn Session.is_for(self, study: Study) -> Bool { identical(@model.study, study) }

pub data OpenError { reason: Text }

pub fn Session.open(study: Study, launch: Launch) -> Session {
  claim if succeeds { result.is_for(study) }

  model = Model.open(study, launch) catch setback {
    fail OpenError { reason: setback.reason_not_opened() }
  }

  Session { model, dials: Dials(study.start) }
}

pub fn Session.try_plan(edit self, plan: Plan) -> Outcome {
  require @is_ready
  proved require is_same_junction(plan, @model.study.start)
  claim @is_for(old @model.study)

  // The model is run at most once, and the result has figures just if that run gave them.
  claim Model.run.calls.size <= 1
  claim before Model.run(_, meant) { meant == plan }
  claim if result is :scored(score) { Model.run returned score }
  claim every Model.run returned score { result == :scored(score) }

  // Once a plan has been accepted, the next trial only types the greens that differ from it,
  // unless it types a cycle that alters them.
  claim if result is :scored(_) { not @dials.is_in_doubt and @dials.greens == plan.greens }
  claim before Model.set_green(_, phase, green) {
    old @dials.is_in_doubt
      or ((old @model.study.dialogue).types_cycle() and old @dials.cycle is none)
      or (old @dials.greens).get(phase) != green
      or (old @model.study.dialogue.cycle_alters_greens and Model.set_cycle returned _)
  }

  // Nor does it type the cycle, unless that differs.
  claim if result is :scored(_) and @model.study.dialogue.types_cycle() {
    @dials.cycle == plan.cycle
  }

  claim before Model.set_cycle(_, cycle) { cycle == plan.cycle and old @dials.cycle != cycle }
  claim Model.set_cycle.calls.size <= 1

  // After a setback, nothing is taken as known.
  claim if result is not :scored(_) { @dials.is_in_doubt and @dials.cycle is none }

  score = {
    type_plan(edit @model, edit @dials, plan)
    @model.run(plan)
  } catch setback {
    @dials.note_setback()
    @is_ready = setback is :refused(_, true)
    return setback.outcome_of_trial()
  }

  :scored(score)
}

// A model that isn't ready could take the steps that quit for the answer to a question.
pub fn Session.close(take self) {
  if @is_ready { @model.quit() } else { @model.hang_up() }
}
