// With `allow_for_pace`, which tests take part in a run doesn't move a change to other tests, to
// the suite or out of its range.

import ./flaky { Analysis }
import ./history { Outcome }
import ./matrices { Draw, Matrix, is_about, shifted, step, suite_shifts }

fn expect_paces(found: Analysis, expected: fn(Int) -> F64) {
  for run, pace in found.paces { expect is_about(pace, expected(run)) }
}

// Analyzes ten matrices of tests that take 2 s, times `change`.
fn drawn(
  has_load: Bool,
  change: fn(Int, Int) -> F64,
  is_out: fn(Int, Int) -> Bool,
) -> List<Analysis> {
  List.filled_by(10, seed => {
    draw = Draw { seed, has_load }
    loads = draw.loads()
    var matrix = draw.noisy((t, run) => 2.0 * loads[run] * change(t, run))
    matrix.mark(:skipped, is_out)
    matrix.analyzed()
  })
}

test "a slower machine is the suite's shift alone, though most tests then leave or fail" {
  outcome = each(Outcome.skipped, :failed)
  var matrix = Matrix(100, 1000, (_, run) => 2.0 * step(run, 400, 2.0))
  matrix.mark(outcome, (t, run) => t >= 40 and run >= 500)
  found = matrix.analyzed()
  expect shifted(found, 0, 100) == 0 and suite_shifts(found) == [400]
  expect_paces(found, run => 0.5 * step(run, 400, 2.0))
  expect found.groups.map(group => group.tests)
    == if outcome == :failed { [List.filled_by(60, i => 40 + i)] } else { [] }
}

test "a slower machine is the suite's shift alone, though most tests are then renamed" {
  var matrix = Matrix(100, 1000, (_, run) => 2.0 * step(run, 300, 1.5))
  matrix.mark(:skipped, (t, run) => t >= 10 and (t < 55) == (run >= 500))
  found = matrix.analyzed()
  expect shifted(found, 0, 100) == 0 and suite_shifts(found) == [300]
  expect_paces(found, run => step(run, 300, 1.5) / 1.5)
}

test "noisy tests seldom get a shift where most others leave" {
  set_time_limit(120s)
  (has_load, (ratio, staying)) = (each(false, true), each((2.0, 40), (1.2, 10)))
  all = drawn(has_load, (_, run) => step(run, 400, ratio), (t, run) => t >= staying and run >= 500)
  expect all.sum(found => shifted(found, 0, 100)) <= 30
  expect all.sum(found => shifted(found, 0, staying)) <= 3
}
