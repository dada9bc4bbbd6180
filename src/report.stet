// Words the results for the user.
import ./history { Figure, Outcome, Score, Trial }

pub fn trial_line(number: Int, trial: Trial) -> Text {
  "trial {number}: {trial.plan.label()} {outcome_text(trial.outcome)}"
}

fn outcome_text(outcome: Outcome) -> Text {
  match outcome {
    :scored(score) => score_text(score)
    :refused(words) => "was refused: {words}"
    :unanswered(reason) => "got no answer: {reason}"
  }
}

fn score_text(score: Score) -> Text {
  "gave delay {figure_text(score.vehicle_delay)} and wait {figure_text(score.pedestrian_wait)}"
}

fn figure_text(figure: Figure) -> Text { figure.text().without_trailing_zeros() }
