// Chooses each trial from the replies so far. A trial is an earlier plan with some seconds moved
// from one phase to another, or added to or taken from its cycle. The step starts large and is
// halved down to one second, and each size gets an equal share of the budget that's left.
import ./history { Figure, History, Tradeoff }
import ./plan { Direction, Plan, Seconds, is_same_junction, max_seconds }

pub type Move = shift(from: Size, to: Size) | resize(direction: Direction, bearer: Size?)

// `plan` is what the move makes of the plan that has the greens `base`.
pub data Proposal { plan: Plan, base: List<Seconds>, move: Move }

// A success rate is a running average of how often something has led to a plan on the front.
// It starts at 1, so that whatever hasn't been tried looks promising.
pub type Search {
  moves: List<Move>,
  steps: List<Size>,  // largest first
  stage: Size = 0,    // the position of the current step
  stage_trials: Size = 0,
  move_success: Map<Move, F64> = Map(),
  giving_success: List<F64>,
  taking_success: List<F64>,
  direction_success: Map<Direction, F64> = Map(),
  moves_made_from: Map<List<Seconds>, Int> = Map(),
}

pub fn Search.new(start: Plan) -> Search {
  rates = List.filled(start.phase_count(), 1.0)
  Search {
    moves: all_moves(start),
    steps: step_sizes(start),
    giving_success: rates,
    taking_success: rates,
  }
}

// Of two moves that promise as much, the earlier is tried first. The cycle matters most.
fn all_moves(plan: Plan) -> List<Move> {
  has_range = plan.cycles.is_range()
  var moves = List<Move>()
  if has_range { moves += [:resize(:shorter, none), :resize(:longer, none)] }
  for phase in 0..plan.phase_count() {
    if has_range { moves += [:resize(:shorter, phase), :resize(:longer, phase)] }
    for other in 0..plan.phase_count() {
      if other != phase { moves.push(:shift(phase, other)) }
    }
  }

  moves
}

// Returns the powers of two down to 1, from the largest shift or about half the range of cycles.
// However wide that is, the first step does no more than double the cycle.
fn step_sizes(plan: Plan) -> List<Size> {
  shortest = plan.resized(:shorter, none, max_seconds).cycle
  longest = plan.resized(:longer, none, max_seconds).cycle
  largest = max(largest_shift(plan), min((longest - shortest) / 2, plan.cycle))
  var steps: List<Size> = [1]
  while steps[0] * 2 <= largest { steps.insert(0, steps[0] * 2) }
  steps
}

// Returns a power of two that's about one phase's share of the spare green.
fn largest_shift(plan: Plan) -> Size {
  var spare = 0, step: Size = 1
  for phase in 0..plan.phase_count() { spare += plan.spare(phase) }
  while 0 < step * 2 * plan.phase_count() <= spare { step *= 2 }
  step
}

// Returns none once every move of every size has been tried from every plan on the front.
pub fn Search.propose(edit self, history: History) -> Proposal? {
  claim if result is some(proposal) { not history.has_tried(proposal.plan) }
  claim if result is some(proposal) { is_same_junction(proposal.plan, history.start) }

  if @has_spent_share(history) { @start_next_stage() }
  while @stages_to_come() > 0 {
    if @best_move(history, @steps[@stage]) is some(proposal) { return proposal }
    @start_next_stage()
  }

  // The last stage goes back to larger steps when it runs out of small ones.
  for step in reverse @steps {
    if @best_move(history, step) is some(proposal) { return proposal }
  }

  none
}

// Takes note of whether a proposal's trial joined the front.
pub fn Search.learn(edit self, proposal: Proposal, has_joined: Bool) {
  success = if has_joined { 1.0 } else { 0.0 }
  blend(edit @move_success.get_or_insert(proposal.move, 1.0), success, 0.5)

  // A phase or a direction takes part in many moves, so one of them says less about it.
  (giver, taker) = proposal.move.phases()
  if giver is some(phase) { blend(edit @giving_success[phase], success, 0.25) }
  if taker is some(phase) { blend(edit @taking_success[phase], success, 0.25) }
  if proposal.move is :resize(direction, _) {
    blend(edit @direction_success.get_or_insert(direction, 1.0), success, 0.25)
  }

  @moves_made_from.increment(proposal.base)
  @stage_trials += 1
}

// Returns the one phase that gives green, and the one that takes it.
fn Move.phases(self) -> (Size?, Size?) {
  match self {
    :shift(from, to) => (from, to)
    :resize(:shorter, bearer) => (bearer, none)
    :resize(:longer, bearer) => (none, bearer)
  }
}

fn blend(edit average: F64, latest: F64, weight: F64) { average += (latest - average) * weight }

fn Search.stages_to_come(self) -> Int { @steps.size - 1 - @stage }

// The steps stay large until the model has accepted a plan, since there's nothing to refine.
fn Search.has_spent_share(self, history: History) -> Bool {
  not history.front.is_empty() and @stage_trials * @stages_to_come() >= history.budget_left() > 0
}

fn Search.start_next_stage(edit self) {
  @stage += 1
  @stage_trials = 0
}

// Returns the most promising move of this size that leads to an untried plan.
fn Search.best_move(self, history: History, step: Size) -> Proposal? {
  claim if result is some(proposal) { not history.has_tried(proposal.plan) }
  claim if result is some(proposal) { is_same_junction(proposal.plan, history.start) }

  moves = @moves_by_promise()
  var best: Proposal? = none, best_promise = -1.0
  for (base, room) in bases(history) {
    base_promise = room / F64(1 + (@moves_made_from.get(base.greens) else 0))
    shift = min(step, largest_shift(base))
    for (move, move_promise) in moves {
      promise = base_promise * move_promise
      if promise <= best_promise { break }
      plan = match move {
        :shift(from, to) => base.shifted(from, to, shift)
        :resize(direction, bearer) => base.resized(direction, bearer, step)
      }

      if history.has_tried(plan) { continue }
      best = Proposal { plan, base: base.greens, move }
      best_promise = promise
    }
  }

  best
}

// Returns every move with its promise, best first.
fn Search.moves_by_promise(self) -> List<(Move, F64)> {
  @moves.map(move => (move, @promise_of(move))).sorted_by(((_, promise)) => -promise)
}

fn Search.promise_of(self, move: Move) -> F64 {
  var promise = 1.0
  (giver, taker) = move.phases()
  if giver is some(phase) { promise *= @giving_success[phase] }
  if taker is some(phase) { promise *= @taking_success[phase] }
  if move is :resize(direction, _) { promise *= @direction_success.get(direction) else 1.0 }
  promise * (@move_success.get(move) else 1.0)
}

// Returns the plans to move from, each with the room that there is around it. Until the model has
// accepted a plan, the search spreads out from those that it didn't.
fn bases(history: History) -> List<(Plan, F64)> {
  claim every base in result { is_same_junction(base.0, history.start) }

  front = history.front
  if front.is_empty() { return history.trials.map(trial => (trial.plan, 1.0)) }
  List.filled_by(front.size, index => (front[index].plan, room_around(front, index)))
}

// Returns how far apart a tradeoff's neighbors are, as a share of the whole front. An end has just
// one neighbor, which counts twice.
fn room_around(front: [Tradeoff], index: Size) -> F64 {
  last = front.size - 1
  if last == 0 { return 1.0 }
  before = front[max(index - 1, 0)].score
  after = front[min(index + 1, last)].score
  delay_span = front[last].score.vehicle_delay - front[0].score.vehicle_delay
  wait_span = front[0].score.pedestrian_wait - front[last].score.pedestrian_wait
  room = share(after.vehicle_delay - before.vehicle_delay, delay_span)
    + share(before.pedestrian_wait - after.pedestrian_wait, wait_span)
  if index == 0 or index == last { room * 2.0 } else { room }
}

fn share(part: Figure, whole: Figure) -> F64 { F64(part.units) / F64(whole.units) }
