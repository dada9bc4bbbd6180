import ./samples { fixed_plan }

// Returns a different plan for each number.
fn numbered_plan(number: Int) -> Plan {
  fixed_plan(10_000, [number, 10_000 - number], [0, 0], [0, 0])
}

fn score_of(delay: Int, wait: Int) -> Score {
  Score { vehicle_delay: Figure.units(delay), pedestrian_wait: Figure.units(wait) }
}

fn History.add(edit self, outcome: Outcome) -> Bool {
  plan = numbered_plan(@trials.size)
  if not @can_afford_trial() or @has_tried(plan) or @start != numbered_plan(0) {
    panic("the test's history has no place for this trial")
  }

  @record(Trial { plan, outcome })
}

fn History.front_numbers(self) -> List<Int> { @front.map(best => Int(best.plan.greens[0])) }

test "the front keeps the unbeaten trials, in order of vehicle delay" {
  var history = History(numbered_plan(0), 100)
  expect history.add(:scored(score_of(30, 30)))
  expect history.add(:scored(score_of(10, 50)))
  expect not history.add(:scored(score_of(31, 31)))
  expect not history.add(:refused("no"))
  expect history.front_numbers() == [1, 0]

  expect not history.add(:scored(score_of(30, 30)))  // A tie doesn't replace the earlier trial.
  expect history.add(:scored(score_of(30, 29)))
  expect history.front_numbers() == [1, 5]
}

test "a refused plan is remembered" {
  var history = History(numbered_plan(0), 100)
  _ = history.add(:refused("no"))
  expect history.has_tried(numbered_plan(0)) and not history.has_tried(numbered_plan(1))
}

test "each plan on the front sets aside a trial for its confirmation" {
  var history = History(numbered_plan(0), 5)
  _ = history.add(:scored(score_of(1, 2)))
  expect history.can_afford_trial()
  _ = history.add(:scored(score_of(2, 1)))
  expect not history.can_afford_trial()
}

type Small = Int where 0 <= it <= 5

test "the front matches a comparison of every pair" (pairs: List<(Small, Small)>) {
  var history = History(numbered_plan(0), 10_000), expected = List<Int>()
  for index, (delay, wait) in pairs {
    _ = history.add(:scored(score_of(delay, wait)))
    is_beaten = pairs.any(other => other.0 <= delay and other.1 <= wait and other != (delay, wait))
    if not is_beaten and not pairs[..index].has((delay, wait)) { expected.push(index) }
  }

  expect history.front_numbers() == expected.sorted_by(index => pairs[index].0)
}
