// With `allow_for_pace`, a change in up to 30% of the tests is theirs, and so are changes that come
// one by one.

import ./answers { is_right, suite_shifts }
import ./flaky { Analysis }
import ./matrices { Draw, Matrix, cycle, step }
import ./trials { drawn_trials, expect_often_enough, expect_rule_12 }

// Returns whether the largest group's event range holds the run.
fn places_event(found: Analysis, run: Int) -> Bool {
  found.groups.max_by(group => group.tests.size) is some(largest)
    and largest.event_earliest <= run <= largest.event_latest
}

test "a change in 30% of the tests is theirs alone" {
  set_time_limit(120s)

  // Run 512 begins a block, and 520 is in the middle of one.
  (has_load, start, ratio) = each(
    (true, 500, 1.2),
    (false, 500, 1.2),
    (false, 500, 2.0),
    (false, 512, 0.8),
    (false, 520, 1.2),
    (false, 850, 1.05),
  )
  all = drawn_trials(20, has_load, draw => {
    draw.matrix((t, run) => if t < 30 { step(run, start, ratio) } else { 1.0 })
  })

  expect_rule_12(all, has_load, 30, start)
  expect_often_enough(all.count(found => places_event(found, start)), all.size)
}

test "beyond 30% of the tests, the pace goes with the majority" {
  (doubled, (first, end), in_suite) = each((45, (0, 45), []), (55, (55, 100), [500]))
  found = Matrix(100, 1000, (t, run) => {
    2.0 * cycle(run) * if t < doubled { step(run, 500, 2.0) } else { 1.0 }
  }).analyzed()

  expect suite_shifts(found) == in_suite
  for t, tables in found.tests {
    expect tables.is_adjusted
    expect tables.timing.shifts.map(shift => shift.run) == if first <= t < end { [500] } else { [] }
  }
}

test "tests that slow down one by one keep their shifts, and don't move the pace" {
  draw = Draw { seed: each(0..5), has_load: each(true, false) }
  found = draw.matrix((t, run) => step(run, 100 + 8 * t, 1.2)).analyzed()
  are_right = List.filled_by(100, t => is_right(found.tests[t].timing.shifts, 100 + 8 * t))
  expect_often_enough(are_right.count(it => it), 100)
  expect draw.has_load or suite_shifts(found) == []

  loads = draw.loads()
  errors = List.filled_by(1000, run => (found.paces[run] else panic("no pace")) / loads[run])
  expect (errors[900..].sum() / errors[..100].sum()).is_near(1.0, 0.005)
}

// Durations are taken to vary by 1%, so even with no noise, smaller errors are averaged and not
// rejected. They mustn't make a shift in the suite.
fn expect_paces_within_1_percent(matrix: Matrix, expected: fn(Int) -> F64) {
  found = matrix.analyzed()
  for run, pace in found.paces {
    expect pace is some(ratio) and (ratio / expected(run)).is_near(1.0, 0.01)
  }

  changes = List.filled_by(matrix.run_count - 1, run => Int(expected(run) != expected(run + 1)))
  expect suite_shifts(found).size == changes.sum()
}

test "the pace is kept while tests slow down one by one among outliers" {
  (ratio, outlier) = (each(1.2, 3.0), each(0.01, 600.0))
  matrix = Matrix(20, 400, (t, run) => {
    if (t + run) % 5 == 0 { return outlier }
    F64(t + 1) * step(run, 30 + 17 * t, ratio) * step(run, 250, 1.5)
  })

  expect_paces_within_1_percent(matrix, run => step(run, 250, 1.5))
}

test "the pace is kept while every test is replaced, twice over" {
  var matrix = Matrix(60, 400, (t, run) => F64(t + 1) * step(run, 130, 1.5) * step(run, 310, 2.0))
  matrix.mark(:skipped, (t, run) => not 10 * t - 200 <= run < 10 * t)
  expect_paces_within_1_percent(matrix, run => step(run, 130, 1.5) * step(run, 310, 2.0) / 1.5)
}
