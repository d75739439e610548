import ./failures { Failures, LogTable }

test "a split that only equals the penalty is dropped" {
  logs = LogTable(8)
  series = Failures("....FFFF".bytes.map(c => c == 'F'), logs)
  improvement = series.improvement(0, 4, 8)
  expect steady_bounds(series, 4, improvement) == [0, 8]
  expect keep_worthwhile(series, [4], improvement) == [0, 8]
  expect steady_bounds(series, 4, improvement - 1e-9) == [0, 4, 8]
}

test "a cut is judged again when the one after it is dropped" {
  // The cut at 2 improves 0..4 by 5.5, but the whole series by only 2.1.
  logs = LogTable(8)
  series = Failures("..FF.F..".bytes.map(c => c == 'F'), logs)
  expect keep_worthwhile(series, [2, 4], 5.0) == [0, 8]
}

test "with no penalty, a steady series still isn't split" {
  logs = LogTable(200)
  expect steady_bounds(Failures(List.filled(200, each(false, true)), logs), 1, 0.0) == [0, 200]
  expect steady_bounds(Failures(List.filled_by(8, i => i % 2 == 1), logs), 4, 0.0) == [0, 8]
}

expect allowed_shortfall(0.95).is_near(7.35, 0.01)

test "a range reaches a cut that's too near the end to be chosen" {
  logs = LogTable(50)
  series = Failures(List.filled_by(50, i => i >= 44), logs)
  expect steady_bounds(series, 10, 10.0) == [0, 40, 50]
  (first, last) = plausible_cuts(series, 0, 40, 50, 0.95)
  expect first <= 40 and last >= 44
}
