// Makes a test's blocks from their levels. It didn't run in a block whose level is NaN.
fn blocks(levels: [F64]) -> List<Estimate?> {
  levels.map(level => if level.is_nan() {
    none
  } else {
    Estimate { level, noise: 0.01, count: 16 }
  })
}

test "a step is shared only if most tests take it, though each has a step of its own" {
  tests = [
    blocks([0.0, 1.0, 1.0, 1.5, 1.5]),
    blocks([2.0, 2.0, 3.0, 3.5, 3.5]),
    blocks([4.0, 4.0, 4.0, 4.5, 5.5]),
  ]

  expect shared_levels(tests, 5) == [0.0, 0.0, 0.0, 0.5, 0.5]
}

test "spans are lined up across a gap, and left alone if they share no test" {
  absent = F64.nan()
  expect shared_levels([blocks([1.0, absent, absent, 3.0])], 4) == [0.0, 0.0, 2.0, 2.0]
  expect shared_levels([blocks([1.0, absent]), blocks([absent, 3.0])], 2) == [0.0, 0.0]
}
