// A timing plan for one junction. Only this module can make one, so every plan in the program fills
// its cycle and respects its limits.

pub const max_seconds = 86_400

pub type Seconds = Int where 0 <= it <= max_seconds

pub type CycleStep = Seconds where it >= 1, "has to be at least 1"

// The cycles that a study allows. There may be some that no allowed greens fill.
pub data Cycles { start: Seconds, shortest: Seconds, longest: Seconds, step: CycleStep }

pub fn Cycles.is_range(self) -> Bool { @shortest != @longest }

pub spec fn is_allowed(cycle: Int, cycles: Cycles) -> Bool {
  cycles.shortest <= cycle <= cycles.longest and (cycle - cycles.start).floor_mod(cycles.step) == 0
}

// The four lists have an item for each phase. A gap is the safety time that follows a green.
pub type Plan {
  pub readonly cycle: Seconds,
  pub readonly greens: List<Seconds>,
  pub readonly minimums: List<Seconds>,
  pub readonly maximums: List<Seconds>,
  pub readonly gaps: List<Seconds>,
  pub readonly cycles: Cycles,
}
  claim is_allowed(@cycle, @cycles)
  claim @minimums.size == @greens.size and @gaps.size == @greens.size
  claim @maximums.size == @greens.size
  claim @greens.sum() + @gaps.sum() == @cycle
  claim every phase in 0..@greens.size { @greens[phase] >= @minimums[phase] }
  claim every phase in 0..@greens.size { @greens[phase] <= @maximums[phase] }

// For claims: the plans differ in nothing but their cycle and greens.
pub spec fn is_same_junction(plan: Plan, other: Plan) -> Bool {
  plan.cycles == other.cycles
    and plan.minimums == other.minimums
    and plan.maximums == other.maximums
    and plan.gaps == other.gaps
}

pub type PlanError =
  | below_minimum(phase: Size)
  | above_maximum(phase: Size)
  | wrong_total(total: Int)
  | cycle_too_short(cycle: Int)
  | cycle_too_long(cycle: Int)
  | cycle_off_step(cycle: Int)

// Makes a plan for the starting cycle.
pub fn Plan.new(
  cycles: Cycles,
  greens: [Seconds],
  minimums: [Seconds],
  maximums: [Seconds],
  gaps: [Seconds],
) -> Plan {
  require minimums.size == greens.size and maximums.size == greens.size and gaps.size == greens.size
  claim succeeds
    == (greens.sum() + gaps.sum() == cycles.start
      and cycles.shortest <= cycles.start <= cycles.longest
      and every phase in 0..greens.size { minimums[phase] <= greens[phase] <= maximums[phase] })
  claim if succeeds {
    result.cycle == cycles.start
      and result.cycles == cycles
      and result.greens == greens
      and result.minimums == minimums
      and result.maximums == maximums
      and result.gaps == gaps
  }

  // This cycle was given, so a fault in it is named before one in the greens that should fill it.
  cycle = cycles.start
  check_cycle(cycle, cycles)
  check_greens(greens, minimums, maximums)

  total = total_time(greens, gaps)
  if total != cycle { fail PlanError.wrong_total(total) }
  Plan { cycle, greens, minimums, maximums, gaps, cycles }
}

// Makes another plan for the same junction, with the cycle that these greens fill.
pub fn Plan.with_greens(self, greens: [Seconds]) -> Plan {
  require greens.size == @greens.size
  claim succeeds
    == (is_allowed(greens.sum() + @gaps.sum(), @cycles)
      and every phase in 0..greens.size { @minimums[phase] <= greens[phase] <= @maximums[phase] })
  claim if succeeds { result.greens == greens and is_same_junction(result, self) }

  // This cycle comes from the greens, so a fault in those is named first.
  check_greens(greens, @minimums, @maximums)
  cycle = total_time(greens, @gaps)
  if not @cycles.is_range() and cycle != @cycle { fail PlanError.wrong_total(cycle) }
  check_cycle(cycle, @cycles)
  Plan { ..self, greens, cycle }
}

fn check_cycle(cycle: Int, cycles: Cycles) {
  if cycle < cycles.shortest { fail PlanError.cycle_too_short(cycle) }
  if cycle > cycles.longest { fail PlanError.cycle_too_long(cycle) }
  if (cycle - cycles.start).floor_mod(cycles.step) != 0 { fail PlanError.cycle_off_step(cycle) }
}

fn check_greens(greens: [Seconds], minimums: [Seconds], maximums: [Seconds]) {
  for phase, green in greens {
    if green > maximums[phase] { fail PlanError.above_maximum(phase) }
    if green < minimums[phase] { fail PlanError.below_minimum(phase) }
  }
}

fn total_time(greens: [Seconds], gaps: [Seconds]) -> Int {
  greens.sum(green => Int(green)) + gaps.sum(gap => Int(gap))
}

pub fn Plan.phase_count(self) -> Size { @greens.size }

// Returns how much green a phase could give away.
pub fn Plan.spare(self, phase: Size) -> Int { @greens[phase] - @minimums[phase] }

// Returns how much more green a phase could take.
fn Plan.headroom(self, phase: Size) -> Int { @maximums[phase] - @greens[phase] }

// Moves `step` seconds of green from one phase to another, or as many as their limits allow.
pub fn Plan.shifted(self, from: Size, to: Size, step: Size) -> Plan {
  require from < @greens.size and to < @greens.size and from != to
  claim result.cycle == @cycle and is_same_junction(result, self)
  claim result.greens[to]
    == min(@greens[to] + min(step, @greens[from] - @minimums[from]), @maximums[to])
  claim every phase in 0..@greens.size {
    phase == from or phase == to or result.greens[phase] == @greens[phase]
  }

  seconds = min(step, min(@spare(from), @headroom(to)))
  var greens = @greens
  greens[from] -= seconds
  greens[to] += seconds
  Plan { ..self, greens }
}

pub type Direction = longer | shorter

// Moves to the allowed cycle that's furthest away within `step` seconds, or else to the next one.
// It stops short if the limits call for that. The bearer is the phase that gives or takes the whole
// difference. With none, they all share it.
pub fn Plan.resized(self, direction: Direction, bearer: Size?, step: Size) -> Plan {
  claim is_same_junction(result, self)
  claim if bearer is some(only) {
    every phase in 0..@greens.size { phase == only or result.greens[phase] == @greens[phase] }
  }

  is_longer = direction is :longer
  rooms: List<Seconds> = List.filled_by(@greens.size, phase => {
    if bearer is some(only) and phase != only { return 0 }
    if is_longer { @headroom(phase) } else { @spare(phase) }
  })

  cycle_room = if is_longer { @cycles.longest - @cycle } else { @cycle - @cycles.shortest }
  room = min(cycle_room, rooms.sum(seconds => Int(seconds)))
  seconds = min(max(step, @cycles.step), room) / @cycles.step * @cycles.step

  var greens = @greens
  for phase, part in shared_out(seconds, @greens, rooms) {
    greens[phase] += if is_longer { part } else { -part }
  }

  Plan { ..self, greens, cycle: if is_longer { @cycle + seconds } else { @cycle - seconds } }
}

// Divides the seconds in proportion to the greens, which keeps the junction's balance. What a phase
// has no room for is divided again among the rest.
fn shared_out(seconds: Seconds, greens: [Seconds], rooms: [Seconds]) -> List<Int> {
  proved require rooms.size == greens.size and seconds <= rooms.sum()
  claim result.size == rooms.size and result.sum() == seconds
  claim every phase, room in rooms { 0 <= result[phase] <= room }

  var parts = List.filled(rooms.size, 0), left = Int(seconds)
  while left > 0 {
    invariant left >= 0 and parts.size == rooms.size and parts.sum() + left == seconds

    weights = List.filled_by(rooms.size, phase => {
      if parts[phase] < rooms[phase] { max(greens[phase], 1) } else { 0 }
    })

    var unoffered = left, weight_left = weights.sum()
    for phase, weight in weights {
      invariant 0 <= unoffered <= left
        and parts.size == rooms.size
        and parts.sum() + left == seconds
      invariant weight_left == weights[phase..].sum()

      if weight == 0 { continue }
      offer = (unoffered * weight + weight_left / 2) / weight_left
      unoffered -= offer
      weight_left -= weight
      part = min(offer, rooms[phase] - parts[phase])
      parts[phase] += part
      left -= part
    }
  }

  parts
}

// Returns the greens as in "30/12/18", or with a range of cycles, "30/12/18 (cycle 75)".
pub fn Plan.label(self) -> Text {
  greens = @greens.map(green => "{green}").join("/")
  if @cycles.is_range() { "{greens} (cycle {@cycle})" } else { greens }
}
