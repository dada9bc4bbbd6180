// The record of a search: every trial so far, and the best tradeoffs among them.
import ./plan { Plan, Seconds, is_same_junction }

// A number that the model printed. Less is better.
pub type Figure = Decimal(9)

pub data Score { vehicle_delay: Figure, pedestrian_wait: Figure }

// The texts are the model's own words of refusal, and what went wrong in place of a reply.
pub type Outcome = scored(Score) | refused(Text) | unanswered(Text)

pub data Trial { plan: Plan, outcome: Outcome }
pub data Tradeoff { plan: Plan, score: Score }

// The smallest budget pays for one trial and its confirmation.
pub type Budget = Int where it >= 2, "has to be at least 2, for one trial and its confirmation"

pub fn Score.is_as_good_as(self, other: Score) -> Bool {
  @vehicle_delay <= other.vehicle_delay and @pedestrian_wait <= other.pedestrian_wait
}

// For claims: the trial did better than `score` on one measure, and no worse on the other.
pub spec fn beats(trial: Trial, score: Score) -> Bool {
  :scored(own) = trial.outcome else return false
  (own.vehicle_delay < score.vehicle_delay and own.pedestrian_wait <= score.pedestrian_wait)
    or (own.pedestrian_wait < score.pedestrian_wait and own.vehicle_delay <= score.vehicle_delay)
}

// For claims: the trial was of this tradeoff's plan, and gave exactly its figures.
pub spec fn bears_out(trial: Trial, tradeoff: Tradeoff) -> Bool {
  trial.plan == tradeoff.plan and trial.outcome is :scored(score) and score == tradeoff.score
}

pub type History {
  pub readonly start: Plan,
  pub readonly budget: Budget,
  pub readonly trials: List<Trial> = [],
  pub readonly front: List<Tradeoff> = [],  // in order of vehicle delay
  tried: Set<List<Seconds>> = Set(),
}
  // Every plan has the starting plan's limits and gaps, though its cycle may differ.
  claim every trial in @trials { is_same_junction(trial.plan, @start) }
  // There's always enough budget left to confirm the whole front.
  claim @trials.size + @front.size <= @budget
  // Each tradeoff comes from a trial, and no trial beats it.
  claim every best in @front {
    any trial in @trials { bears_out(trial, best) }
  }
  claim every best in @front {
    every trial in @trials { not beats(trial, best.score) }
  }
  // No good trial is left out.
  claim every trial in @trials {
    if trial.outcome is :scored(score) {
      any best in @front {
        best.score.vehicle_delay <= score.vehicle_delay
          and best.score.pedestrian_wait <= score.pedestrian_wait
      }
    }
  }
  // `tried` has just the trials' greens, and none are tried twice.
  claim every trial in @trials { @tried.has(trial.plan.greens) }
  claim every greens in @tried {
    any trial in @trials { trial.plan.greens == greens }
  }
  claim every i in 0..@trials.size {
    every j in 0..i { @trials[i].plan.greens != @trials[j].plan.greens }
  }

pub fn History.new(start: Plan, budget: Budget) -> History { History { start, budget } }

// Returns the budget that's neither spent nor set aside for a confirmation.
pub fn History.budget_left(self) -> Int { @budget - @trials.size - @front.size }

// A trial may join the front, and then it needs a confirmation too.
pub fn History.can_afford_trial(self) -> Bool { @budget_left() >= 2 }

pub fn History.has_tried(self, plan: Plan) -> Bool { @tried.has(plan.greens) }

// Returns none if the plan wasn't tried.
pub fn History.outcome_of(self, plan: Plan) -> Outcome? {
  claim (result is none) == every trial in @trials { trial.plan != plan }
  claim if result is some(outcome) {
    any trial in @trials { trial.plan == plan and trial.outcome == outcome }
  }

  @trials.first_where(trial => trial.plan == plan)?.outcome
}

// Returns whether the trial joined the front. Of two that tie, the earlier one stays.
pub fn History.record(edit self, trial: Trial) -> Bool {
  proved require @can_afford_trial() and not @has_tried(trial.plan)
  proved require is_same_junction(trial.plan, @start)
  claim @trials == old @trials + [trial] and @budget == old @budget and @start == old @start

  var has_joined = false
  if trial.outcome is :scored(score) and not @front.any(best => best.score.is_as_good_as(score)) {
    @front.retain(best => not score.is_as_good_as(best.score))
    place = @front.count(best => best.score.vehicle_delay < score.vehicle_delay)
    @front.insert(place, Tradeoff { plan: trial.plan, score })
    has_joined = true
  }

  @tried.add(trial.plan.greens)
  @trials.push(trial)
  has_joined
}
