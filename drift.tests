// Lines up tests that have these levels in each block. One didn't run where its level is NaN.
fn shared_levels(tests: [List<F64>]) -> List<F64> {
  places = List.filled_by(tests[0].size, block => block)
  voters = Voters { places, distance: 1, max_votes: tests.size }
  lined_up(List.filled(tests[0].size, 0.0), tests.size, voters, (test_index, block) => {
    level = tests[test_index][block]
    if level.is_nan() { none } else { Estimate { level, noise: 0.01, count: 16 } }
  })
}

test "a step is shared only if most tests take it, though each has a step of its own" {
  expect shared_levels([
    [0.0, 1.0, 1.0, 1.5, 1.5],
    [2.0, 2.0, 3.0, 3.5, 3.5],
    [4.0, 4.0, 4.0, 4.5, 5.5],
  ]) == [0.0, 0.0, 0.0, 0.5, 0.5]
}

test "spans are lined up across a gap, and left alone if they share no test" {
  absent = F64.nan()
  expect shared_levels([[1.0, absent, absent, 3.0]]) == [0.0, 0.0, 2.0, 2.0]
  expect shared_levels([[1.0, absent], [absent, 3.0]]) == [0.0, 0.0]
}
