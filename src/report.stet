// Words the results for the user.
import unicode
import ./confirm { Verdict, Withheld }
import ./explore { Exploration }
import ./history { Figure, Outcome, Score, Tradeoff, Trial }
import ./plan { Plan }
import ./study { Study }

pub fn results(study: Study, exploration: Exploration, verdict: Verdict) -> Text {
  history = exploration.history
  var text = "{summary(exploration)}\n"
  text.add("The starting plan {study.start.label()} {outcome_text(history.trials[0].outcome)}.\n")
  for own in study.also_try { text.add("{own_plan_line(own, history.outcome_of(own))}\n") }

  text.add("\n")
  if verdict.recommended.is_empty() {
    text.add("No plan can be recommended.\n")
  } else {
    text.add("Recommended greens in seconds, each confirmed in a fresh session:\n")
    text.add(table_of(study, verdict.recommended))
  }

  if not verdict.withheld.is_empty() { text.add("\nWithheld:\n") }
  for entry in verdict.withheld { text.add("{withheld_line(entry)}\n") }
  text
}

fn summary(exploration: Exploration) -> Text {
  history = exploration.history
  refused = history.trials.count(trial => trial.outcome is :refused(_))
  unanswered = history.trials.count(trial => trial.outcome is :unanswered(_))
  ending: Text = match exploration.ending {
    :budget_spent => "the budget was spent"
    :nothing_left => "it had no untried move left"
    :model_lost(reason) => "the model couldn't be restarted: {reason}"
  }

  """
    Tried {history.trials.size.with_noun("plan", "plans")} ({refused} refused, {unanswered} unanswered), and {history.front.size} again to confirm.
    The search stopped because {ending}.
    """
}

fn own_plan_line(plan: Plan, answer: Outcome?) -> Text {
  outcome = answer else return "Your plan {plan.label()} wasn't tried."
  "Your plan {plan.label()} {outcome_text(outcome)}."
}

fn table_of(study: Study, tradeoffs: [Tradeoff]) -> Text {
  places = max_places(tradeoffs)
  has_range = study.start.cycles.is_range()
  var heading = study.phases.map(phase => phase.name) + ["Vehicle delay", "Pedestrian wait"]
  if has_range { heading.insert(0, "Cycle") }
  var rows: List<List<Text>> = [heading]
  for tradeoff in tradeoffs {
    figures = [tradeoff.score.vehicle_delay, tradeoff.score.pedestrian_wait]
    var times = tradeoff.plan.greens.map(green => "{green}")
    if has_range { times.insert(0, "{tradeoff.plan.cycle}") }
    rows.push(times + figures.map(figure => with_places(figure, places)))
  }

  unicode.format_table(rows, List.filled(heading.size, unicode.Align.right))
}

// Returns the fewest decimal places that show all of the figures exactly.
fn max_places(tradeoffs: [Tradeoff]) -> Int {
  var places = 0
  for tradeoff in tradeoffs {
    for figure in [tradeoff.score.vehicle_delay, tradeoff.score.pedestrian_wait] {
      if figure_text(figure).cut('.').1 is some(fraction) { places = max(places, fraction.size) }
    }
  }

  places
}

fn with_places(figure: Figure, places: Int) -> Text {
  full = figure.text()
  full[..full.size - Figure.places + places].trim_suffix(".")
}

fn withheld_line(entry: Withheld) -> Text {
  found = "{entry.tradeoff.plan.label()} {score_text(entry.tradeoff.score)}"
  match entry.doubt {
    :not_repeated(again) => "{found}, but in a fresh session it {outcome_text(again.outcome)}"
    :beaten_by(other) =>
      "{found}, but in a fresh session {other.plan.label()} {outcome_text(other.outcome)}"
  }
}

pub fn trial_line(number: Int, trial: Trial) -> Text {
  "trial {number}: {trial.plan.label()} {outcome_text(trial.outcome)}"
}

fn outcome_text(outcome: Outcome) -> Text {
  match outcome {
    :scored(score) => score_text(score)
    :refused(words) => "was refused: {words}"
    :unanswered(reason) => "got no answer: {reason}"
  }
}

fn score_text(score: Score) -> Text {
  "gave delay {figure_text(score.vehicle_delay)} and wait {figure_text(score.pedestrian_wait)}"
}

fn figure_text(figure: Figure) -> Text { figure.text().without_trailing_zeros() }
