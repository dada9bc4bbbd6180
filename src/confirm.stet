// Repeats each plan on the front in a session of its own, and decides which to recommend. A long
// session can go wrong unseen, as when a model carries queues over from one run to the next.
import ./history { History, Tradeoff, Trial, bears_out, beats }
import ./plan { Plan, is_same_junction }
import ./pty { Launch }
import ./session { Session }
import ./study { Study }

// Why a plan on the front isn't recommended. Each case holds the confirmation that's the cause.
pub type Doubt = not_repeated(Trial) | beaten_by(Trial)

pub data Withheld { tradeoff: Tradeoff, doubt: Doubt }
pub data Verdict { recommended: List<Tradeoff>, withheld: List<Withheld> }

// Returns one confirmation for each plan on the front, in the same order.
pub fn run_confirmations(
  study: Study,
  launch: Launch,
  history: History,
  on_trial: fn(Int, Trial),
) -> List<Trial> {
  proved require is_same_junction(history.start, study.start)
  claim result.size == history.front.size
  claim Session.try_plan.calls.size <= history.front.size
  claim before Session.try_plan(_, plan) { is_same_junction(plan, history.start) }

  // Each confirmation comes from a session of its own, and none of the model's answers is left out.
  claim every trial in result { try_afresh returned trial }
  claim every Session.try_plan(_, plan) returned outcome {
    any trial in result { trial.plan == plan and trial.outcome == outcome }
  }

  var confirmations = List<Trial>()
  for index, tradeoff in history.front {
    trial = try_afresh(study, launch, tradeoff.plan)
    on_trial(history.trials.size + index + 1, trial)
    confirmations.push(trial)
  }

  confirmations
}

fn try_afresh(study: Study, launch: Launch, plan: Plan) -> Trial {
  proved require is_same_junction(plan, study.start)
  claim before Session.try_plan { Session.open returned _ }
  claim Session.try_plan.calls.size <= 1
  claim result.plan == plan
  claim every Session.try_plan(_, tried) returned outcome {
    tried == plan and outcome == result.outcome
  }

  claim if result.outcome is :scored(_) {
    any Session.try_plan(_, tried) returned outcome { tried == plan and outcome == result.outcome }
  }

  var session = Session.open(study, launch) catch e {
    return Trial { plan, outcome: :unanswered(e.reason) }
  }

  outcome = session.try_plan(plan)
  session.close()
  Trial { plan, outcome }
}

// A confirmation is a test too, so one that comes out better than its trial may beat another plan.
pub fn verdict(history: History, confirmations: [Trial]) -> Verdict {
  require confirmations.size == history.front.size
  claim every best in result.recommended {
    any trial in history.trials { bears_out(trial, best) }
      and any trial in confirmations { bears_out(trial, best) }
  }

  claim every best in result.recommended {
    every trial in history.trials { not beats(trial, best.score) }
      and every trial in confirmations { not beats(trial, best.score) }
  }

  // If the model repeats itself, the whole front is recommended.
  claim if every index, best in history.front { bears_out(confirmations[index], best) } {
    result.recommended == history.front
  }

  var recommended = List<Tradeoff>(), withheld = List<Withheld>()
  for index, tradeoff in history.front {
    if doubt_about(tradeoff, confirmations[index], confirmations) is some(doubt) {
      withheld.push(Withheld { tradeoff, doubt })
    } else {
      recommended.push(tradeoff)
    }
  }

  Verdict { recommended, withheld }
}

fn doubt_about(tradeoff: Tradeoff, own: Trial, confirmations: [Trial]) -> Doubt? {
  if own.plan != tradeoff.plan or own.outcome != :scored(tradeoff.score) {
    return :not_repeated(own)
  }

  better = try confirmations.first_where(other => {
    other.outcome is :scored(score)
      and score != tradeoff.score
      and score.is_as_good_as(tradeoff.score)
  })

  :beaten_by(better)
}
