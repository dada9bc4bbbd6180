import ./samples { fixed_plan, only_cycle }

fn three_phases() -> Plan { fixed_plan(75, [30, 12, 18], [10, 7, 18], [5, 4, 6]) }

test "a plan has to fill its cycle exactly" {
  expect three_phases().label() == "30/12/18"
  expect fixed_plan(76, [30, 12, 18], [10, 7, 18], [5, 4, 6]) fails :wrong_total(75)
  expect fixed_plan(74, [30, 12, 18], [10, 7, 18], [5, 4, 6]) fails :wrong_total(75)
}

test "a plan has to respect each minimum" {
  expect fixed_plan(75, [30, 13, 17], [10, 7, 18], [5, 4, 6]) fails :below_minimum(2)
}

test "a shift stops at the minimum of the phase that gives" {
  expect three_phases().shifted(0, 2, 8).greens == [22, 12, 26]
  expect three_phases().shifted(1, 0, 8).greens == [35, 7, 18]
  expect three_phases().shifted(2, 0, 8) == three_phases()
}

test "a shift stops at the maximum of the phase that takes" {
  plan = Plan(only_cycle(75), [30, 12, 18], [10, 7, 18], [30, 15, 40], [5, 4, 6])
  expect plan.shifted(0, 1, 2).greens == [28, 14, 18]
  expect plan.shifted(0, 1, 8).greens == [27, 15, 18]
  expect plan.shifted(1, 0, 8) == plan
}

fn ranged(step: CycleStep) -> Plan {
  cycles = Cycles { start: 75, shortest: 20, longest: 105, step }
  Plan(cycles, [30, 10, 20], [10, 7, 18], [60, 30, 26], [5, 4, 6])
}

test "one phase bears a change of cycle as far as it can, in whole cycle steps" {
  expect ranged(1).resized(:longer, 2, 8).label() == "30/10/26 (cycle 81)"
  expect ranged(5).resized(:longer, 2, 16).label() == "30/10/25 (cycle 80)"
  expect ranged(5).resized(:shorter, 0, 1).label() == "25/10/20 (cycle 70)"
  expect ranged(5).resized(:shorter, 1, 8) == ranged(5)
}

test "phases share a change in proportion, and make up for one that reaches its limit" {
  expect ranged(1).resized(:longer, none, 12).greens == [36, 12, 24]
  expect ranged(1).resized(:shorter, none, 6).greens == [27, 9, 18]
  expect ranged(1).resized(:shorter, none, 10).greens == [24, 8, 18]
  expect ranged(1).resized(:longer, none, 64).label() == "48/16/26 (cycle 105)"
  expect ranged(1).resized(:shorter, none, 64).label() == "10/7/18 (cycle 50)"
}

test "phases with no green can share a longer cycle" {
  cycles = Cycles { start: 0, shortest: 0, longest: max_seconds, step: max_seconds }
  plan = Plan(cycles, [0, 0], [0, 0], [max_seconds, max_seconds], [0, 0])
  expect plan.resized(:longer, none, 1).greens == [43_200, 43_200]
}
