fn three_phases() -> Plan { Plan(75, [30, 12, 18], [10, 7, 18], [5, 4, 6]) }

test "a plan has to fill its cycle exactly" {
  expect three_phases().label() == "30/12/18"
  expect Plan(76, [30, 12, 18], [10, 7, 18], [5, 4, 6]) fails :wrong_total(75)
  expect Plan(74, [30, 12, 18], [10, 7, 18], [5, 4, 6]) fails :wrong_total(75)
}

test "a plan has to respect each minimum" {
  expect Plan(75, [30, 13, 17], [10, 7, 18], [5, 4, 6]) fails :below_minimum(2)
}

test "a shift stops at the minimum of the phase that gives" {
  expect three_phases().shifted(0, 2, 8).greens == [22, 12, 26]
  expect three_phases().shifted(1, 0, 8).greens == [35, 7, 18]
  expect three_phases().shifted(2, 0, 8) == three_phases()
}
