import ./samples { fixed_plan, only_cycle }

fn three_phases() -> Plan { fixed_plan(75, [30, 12, 18], [10, 7, 18], [5, 4, 6]) }

test "a plan has to fill its cycle exactly" {
  expect three_phases().label() == "30/12/18"
  expect fixed_plan(76, [30, 12, 18], [10, 7, 18], [5, 4, 6]) fails :wrong_total(75)
  expect fixed_plan(74, [30, 12, 18], [10, 7, 18], [5, 4, 6]) fails :wrong_total(75)
}

test "a plan has to respect each minimum" {
  expect fixed_plan(75, [30, 13, 17], [10, 7, 18], [5, 4, 6]) fails :below_minimum(2)
}

test "a shift stops at the minimum of the phase that gives" {
  expect three_phases().shifted(0, 2, 8).greens == [22, 12, 26]
  expect three_phases().shifted(1, 0, 8).greens == [35, 7, 18]
  expect three_phases().shifted(2, 0, 8) == three_phases()
}

test "a shift stops at the maximum of the phase that takes" {
  plan = Plan(only_cycle(75), [30, 12, 18], [10, 7, 18], [30, 15, 40], [5, 4, 6])
  expect plan.shifted(0, 1, 2).greens == [28, 14, 18]
  expect plan.shifted(0, 1, 8).greens == [27, 15, 18]
  expect plan.shifted(1, 0, 8) == plan
}
