test "a stretch with only passes or only failures costs nothing" {
  model = Bernoulli(6)
  series = Series(model, [0, 0, 0, 1, 1, 1])
  expect series.cost(0, 3) == 0.0
  expect series.cost(3, 6) == 0.0
}

test "a split's improvement in failure rate is the G statistic of its 2 by 2 table" {
  // 1 failure in 10 and then 6 in 8. The cells' expected counts are 7/18 and 11/18 of each side.
  model = Bernoulli(18)
  series = Series(model, [0, 0, 0, 1, 0, 0, 0, 0, 0, 0, 1, 1, 0, 1, 1, 1, 0, 1])
  cells = [(1.0, 70.0), (9.0, 110.0), (6.0, 56.0), (2.0, 88.0)]
  var g = 0.0
  for (seen, eighteenths) in cells { g += 2.0 * seen * (seen * 18.0 / eighteenths).ln() }
  expect series.improvement(0, 10, 18).is_near(g, 1e-12)
}

test "a split between equal rates improves nothing" {
  model = Bernoulli(300)
  series = Series(model, List.filled_by(300, i => Int(i % 3 == 0)))
  expect series.improvement(0, 3 * each(1..100), 300) == 0.0
}
