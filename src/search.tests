import ./history { Budget, Outcome, Score, Trial }
import ./plan { Cycles }
import ./samples { fixed_plan }

// Cars use phases 0 to 2, and queue without end below 20, 8 and 12 seconds. People cross in
// phase 3.
fn busy_junction(greens: [Seconds]) -> Outcome {
  var delay = 0
  for phase, needed in [20, 8, 12] {
    if greens[phase] <= needed { return :refused("over capacity") }
    delay += 10_000 * needed / (greens[phase] - needed)
  }

  wait = (100 - greens[3]).pow(2)
  :scored(Score { vehicle_delay: Figure.units(delay), pedestrian_wait: Figure.units(wait) })
}

fn starting_at(greens: [Seconds]) -> Plan { fixed_plan(100, greens, [7, 7, 7, 7], [5, 5, 5, 5]) }

fn searched(start: Plan, budget: Budget, model: fn([Seconds]) -> Outcome) -> History {
  var history = History(start, budget), search = Search(start)
  _ = history.record(Trial { plan: start, outcome: model(start.greens) })
  while history.can_afford_trial() and search.propose(history) is some(proposal) {
    expect not history.trials.any(trial => trial.plan == proposal.plan)
    trial = Trial { plan: proposal.plan, outcome: model(proposal.plan.greens) }
    search.learn(proposal, history.record(trial))
  }

  history
}

// Tries all of the busy junction's plans. The wait depends on the last green alone.
fn true_front() -> List<Score> {
  var front = List<Score>()
  for walk in 7..=59 {
    var scores = List<Score>()
    for a in 7..=(66 - walk) {
      for b in 7..=(73 - walk - a) {
        if busy_junction([a, b, 80 - walk - a - b, walk]) is :scored(score) { scores.push(score) }
      }
    }

    if scores.min_by(score => score.vehicle_delay) is some(best) { front.push(best) }
  }

  front
}

// Returns the size of the move that leads to this trial from the nearest earlier one.
fn seconds_moved(trials: [Trial], index: Size) -> Int {
  greens = trials[index].plan.greens
  distances = trials[..index].map(earlier => {
    [0, 1, 2, 3].sum(phase => max(greens[phase] - earlier.plan.greens[phase], 0))
  })

  distances.min() else panic("the first trial isn't a move")
}

test "the first step suits the spare green" {
  expect step_sizes(starting_at([30, 15, 20, 15])) == [8, 4, 2, 1]
  expect step_sizes(fixed_plan(20, [5, 5], [5, 4], [5, 5])) == [1]
}

test "the search starts with large moves and ends with single seconds" {
  trials = searched(starting_at([30, 15, 20, 15]), 80, busy_junction).trials
  expect seconds_moved(trials, 1) == 8
  expect seconds_moved(trials, trials.size - 1) == 1
}

test "with budget to spare, it finds the true front and stops early" {
  start = starting_at(each([30, 15, 20, 15], [7, 7, 7, 59], [59, 7, 7, 7]))
  history = searched(start, 5_000, busy_junction)
  expect history.front.map(best => best.score) == true_front()
  expect history.trials.size < 1_500
}

// Returns the area that the scores dominate, up to a delay of 200,000 and a wait of 9,000.
fn area_covered(front: [Score]) -> Int {
  var area = 0, ceiling = 9_000
  for score in front {
    area += max(200_000 - score.vehicle_delay.units, 0) * (ceiling - score.pedestrian_wait.units)
    ceiling = score.pedestrian_wait.units
  }

  area
}

test "150 trials, out of 26,235 plans, cover nine tenths of what the true front does" {
  found = searched(starting_at([30, 15, 20, 15]), 150, busy_junction).front
  expect area_covered(found.map(best => best.score)) * 10 >= area_covered(true_front()) * 9
}

test "if the model refuses everything, each plan is tried once" {
  history = searched(fixed_plan(12, [2, 2, 5], [1, 1, 1], [1, 1, 1]), 1_000, _ => :refused("no"))
  expect history.trials.size == 28
}

test "with no spare green or only one phase, there's nothing to try" {
  start = each(fixed_plan(20, [5, 5], [5, 5], [5, 5]), fixed_plan(20, [15], [5], [5]))
  expect searched(start, 100, _ => :refused("no")).trials.size == 1
}

fn with_cycles_up_to(longest: Seconds) -> Plan {
  cycles = Cycles { start: 100, shortest: 0, longest, step: 1 }
  Plan(cycles, [30, 15, 20, 15], [7, 7, 7, 7], [900, 900, 900, 900], [5, 5, 5, 5])
}

test "the first step suits the cycles that can be filled, and the starting one" {
  expect step_sizes(with_cycles_up_to(100)) == [16, 8, 4, 2, 1]
  expect step_sizes(with_cycles_up_to(120))[0] == 32
  expect step_sizes(with_cycles_up_to(max_seconds))[0] == 64
}

fn outcome_of(delay: Int, wait: Int) -> Outcome {
  :scored(Score { vehicle_delay: Figure.units(delay), pedestrian_wait: Figure.units(wait) })
}

test "the cycle moves in large steps, and then closes in on the best to the second" {
  best = each(53, 77, 119)
  history = searched(with_cycles_up_to(120), 200, greens => {
    outcome_of((greens.sum() + 20 - best).abs(), 0)
  })

  expect history.trials[1].plan.cycle == 68
  expect history.front.map(tradeoff => Int(tradeoff.plan.cycle)) == [best]
}

type Few = Int where 0 <= it <= 4
data PhaseLimits { minimum: Few, spare: Few, headroom: Few, gap: Few }
type SmallPhases = List<PhaseLimits> where 1 <= it.size <= 3
data SmallJunction { phases: SmallPhases, below: Few, above: Few, step: Few }

fn SmallJunction.start(self) -> Plan {
  cycle = @phases.sum(phase => phase.minimum + phase.spare + phase.gap)
  shortest = max(cycle - 3 * @below, 0)
  Plan(
    Cycles { start: cycle, shortest, longest: cycle + 3 * @above, step: @step + 1 },
    @phases.map(phase => phase.minimum + phase.spare),
    @phases.map(phase => phase.minimum),
    @phases.map(phase => phase.minimum + phase.spare + phase.headroom),
    @phases.map(phase => phase.gap),
  )
}

// Returns the greens of every plan that the limits allow.
fn SmallJunction.all_greens(self) -> List<List<Int>> {
  var choices: List<List<Int>> = [[]]
  for phase in @phases {
    choices = choices.flat_map(earlier => {
      List.filled_by(phase.spare + phase.headroom + 1, extra => earlier + [phase.minimum + extra])
    })
  }

  choices.filter(greens => {
    change = greens.sum() - @phases.sum(phase => phase.minimum + phase.spare)
    -3 * @below <= change <= 3 * @above and change % (@step + 1) == 0
  })
}

test "it only stops once it has tried every small move from every best plan" (
  junction: SmallJunction,
  seed: u16,
) {
  // The answers follow no pattern that could lead the search to a plan by another way.
  history = searched(junction.start(), 10_000, greens => {
    var noise = Int(seed)
    for green in greens { noise = (noise + green + 1_000).pow(2) % 1_000_003 }
    if noise % 5 == 0 { :refused("no") } else { outcome_of(noise % 101, noise % 103) }
  })

  allowed = junction.all_greens()
  tried = history.trials.map(trial => trial.plan.greens.map(green => Int(green)))
  expect tried.all(greens => allowed.has(greens))
  for best in history.front {
    for greens in allowed {
      changes = List
        .filled_by(greens.size, phase => greens[phase] - best.plan.greens[phase])
        .filter(change => change != 0)
      if changes.sorted() == [-1, 1] { expect tried.has(greens) }
      if changes.sum().abs() != junction.step + 1 { continue }

      // The next cycle is reached even if no phase can bear the difference alone.
      expect tried.any(other => other.sum() == greens.sum())
      if changes.size == 1 { expect tried.has(greens) }
    }
  }
}
