// Runs the search against the model, in one session for as long as that lasts.
import exec
import ./history { Budget, History, Trial }
import ./plan { Plan, is_same_junction }
import ./pty { Launch }
import ./search { Proposal, Search }
import ./session { Session }
import ./study { Study }

pub type Ending = budget_spent | nothing_left | model_lost(reason: Text)
pub data Exploration { history: History, ending: Ending }

// The model didn't get through its first trial, which usually means that the dialogue is wrong.
pub data FalseStart { reason: Text }

// Whose plan is tried next: the user's or the search's.
type Turn = own(Plan) | proposed(Proposal)

fn Turn.plan(self) -> Plan {
  match self {
    :own(plan) => plan
    :proposed(proposal) => proposal.plan
  }
}

// For claims: the model has been given these greens.
spec fn was_tried(plan: Plan) -> Bool {
  any Session.try_plan(_, tried) returned _ { tried.greens == plan.greens }
}

pub fn explore(
  study: Study,
  launch: Launch,
  budget: Budget,
  on_trial: fn(Int, Trial),
) -> Exploration {
  proved require every own in study.also_try { is_same_junction(own, study.start) }
  claim before Session.try_plan(_, plan) { is_same_junction(plan, study.start) }
  claim if succeeds { result.history.start == study.start }

  // Every trial that the model is given is charged to the budget.
  claim if succeeds {
    result.history.budget == budget and Session.try_plan.calls.size == result.history.trials.size
  }

  claim before Session.try_plan { Session.try_plan.calls.size < budget }

  // The history has all of the model's answers, each beside its own plan, and nothing else.
  claim if succeeds {
    every Session.try_plan(_, plan) returned outcome {
      any trial in result.history.trials { trial.plan == plan and trial.outcome == outcome }
    }
  }

  claim if succeeds {
    every trial in result.history.trials {
      any Session.try_plan(_, plan) returned outcome {
        trial.plan == plan and trial.outcome == outcome
      }
    }
  }

  // The model is never given the same greens twice.
  claim before Session.try_plan(_, plan) {
    every Session.try_plan(_, earlier) returned _ { earlier.greens != plan.greens }
  }

  // The starting plan comes first, then the user's in their order, and only then any other.
  claim before Session.try_plan(_, plan) { plan == study.start or was_tried(study.start) }
  claim before Session.try_plan(_, plan) {
    plan == study.start or every place, own in study.also_try {
      was_tried(own) or any earlier in 0..=place { study.also_try[earlier] == plan }
    }
  }

  // One of the user's plans is only left out for lack of budget or of a model.
  claim if succeeds and result.history.budget_left() >= 2 and result.ending is not :model_lost(_) {
    every own in study.also_try { was_tried(own) }
  }

  // main's claim that the model is stopped can't be proved without this one.
  claim after exec.start returned :started(_) { exec.stop returned _ }

  var session = Session.open(study, launch) catch e { fail FalseStart { reason: e.reason } }
  first = Trial { plan: study.start, outcome: session.try_plan(study.start) }
  if first.outcome is :unanswered(reason) {
    session.close()
    fail FalseStart { reason }
  }

  var history = History(study.start, budget), search = Search(study.start)
  on_trial(1, first)
  _ = history.record(first)

  var own_done: Size = 0
  while history.can_afford_trial() {
    invariant session.is_for(study)
    invariant own_done <= study.also_try.size
    invariant every place in 0..own_done { history.has_tried(study.also_try[place]) }

    // The user's own plans come before the search's. Their list may repeat one, or have the start.
    while study.also_try.get(own_done) is some(own) and history.has_tried(own) {
      invariant own_done <= study.also_try.size
      invariant every place in 0..own_done { history.has_tried(study.also_try[place]) }

      own_done += 1
    }

    turn: Turn = match study.also_try.get(own_done) {
      some(own) => :own(own)
      none => :proposed(search.propose(history) else break)
    }

    if not session.is_ready {
      // The old copy goes first, since a license or a lock may allow only one.
      session.close()
      session = Session.open(study, launch) catch e {
        return Exploration { history, ending: :model_lost(e.reason) }
      }
    }

    plan = turn.plan()
    trial = Trial { plan, outcome: session.try_plan(plan) }
    on_trial(history.trials.size + 1, trial)
    has_joined = history.record(trial)
    if turn is :proposed(proposal) { search.learn(proposal, has_joined) }
  }

  session.close()
  ending: Ending = if history.can_afford_trial() { :nothing_left } else { :budget_spent }
  Exploration { history, ending }
}
