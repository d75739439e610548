test "a stretch with only passes or only failures costs nothing" {
  logs = LogTable(6)
  series = Failures("...FFF".bytes.map(c => c == 'F'), logs)
  expect series.cost(0, 3) == 0.0
  expect series.cost(3, 6) == 0.0
}

test "a split's improvement in failure rate is the G statistic of its 2 by 2 table" {
  // 1 failure in 10 and then 6 in 8. The cells' expected counts are 7/18 and 11/18 of each side.
  logs = LogTable(18)
  series = Failures("...F......FF.FFF.F".bytes.map(c => c == 'F'), logs)
  cells = [(1.0, 70.0), (9.0, 110.0), (6.0, 56.0), (2.0, 88.0)]
  var g = 0.0
  for (seen, eighteenths) in cells { g += 2.0 * seen * (seen * 18.0 / eighteenths).ln() }
  expect series.improvement(0, 10, 18).is_near(g, 1e-12)
}

test "a split between equal rates improves nothing" {
  logs = LogTable(300)
  series = Failures(List.filled_by(300, i => i % 3 == 0), logs)
  expect series.improvement(0, 3 * each(1..100), 300) == 0.0
}
