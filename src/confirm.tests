import ./history { Figure, Outcome, Score }
import ./samples { fixed_plan }

fn trial(number: Int, outcome: Outcome) -> Trial {
  Trial { plan: fixed_plan(10, [number, 10 - number], [0, 0], [0, 0]), outcome }
}

fn scored(vehicle_delay: Figure, pedestrian_wait: Figure) -> Outcome {
  :scored(Score { vehicle_delay, pedestrian_wait })
}

fn two_tradeoffs() -> History {
  var history = History(trial(0, :refused("")).plan, 10)
  _ = history.record(trial(1, scored(10, 40)))
  _ = history.record(trial(2, scored(20, 30)))
  history
}

test "a plan that's repeated exactly is recommended" {
  history = two_tradeoffs()
  expect verdict(history, history.trials) == Verdict { recommended: history.front, withheld: [] }
}

test "any other outcome withholds it, even a better one" {
  history = two_tradeoffs()
  again = trial(2, each(scored(20.001, 30), scored(20, 29), :refused("no"), :unanswered("ended")))
  expect verdict(history, [history.trials[0], again]) == Verdict {
    recommended: [history.front[0]],
    withheld: [Withheld { tradeoff: history.front[1], doubt: :not_repeated(again) }],
  }
}

test "a plan is withheld if another's confirmation beats it" {
  history = two_tradeoffs()
  again = trial(2, scored(9, 30))
  found = verdict(history, [history.trials[0], again])
  expect found.recommended.is_empty()
  expect found.withheld.map(entry => entry.doubt) == [:beaten_by(again), :not_repeated(again)]
}
