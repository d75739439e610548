// What runs that were served wholly from a cache do to the pace, and to the tests' tables.

import ./flaky { Analysis }
import ./matrices { Draw, Matrix, shifted, step }

test "quick tests aren't taken for sleepers where every tenth run is cached" {
  found = Matrix(100, 1000, (t, run) => {
    if run % 10 == 0 { return 0.05 }
    (if t < 20 { 0.1 } else { 2.0 }) * step(run, 505, 1.5)
  }).analyzed()

  expect found.tests.all(tables => tables.is_adjusted) and shifted(found, 0, 100) == 0
  expect found.suite is some(suite)
    and suite.shifts is [shift]
    and shift.earliest <= 505 <= shift.latest
}

// Analyzes ten matrices under load, with one run in `interval` cached. In the others, tests take 2
// s times the load, except that `special` gives the first 20 tests' durations from the load.
fn drawn(interval: Int, special: fn(F64) -> F64) -> List<Analysis> {
  List.filled_by(10, seed => {
    draw = Draw { seed, has_load: true }
    loads = draw.loads()
    matrix = draw.noisy((t, run) => {
      if run % interval == 0 { return 0.05 }
      if t < 20 { special(loads[run]) } else { 2.0 * loads[run] }
    })

    matrix.analyzed()
  })
}

test "under load, cached runs seldom give a shift to quick tests, to sleepers or to the rest" {
  set_time_limit(120s)
  (interval, sleeps) = (each(10, 5), each(false, true))
  all = drawn(interval, load => if sleeps { 2.0 } else { 0.1 * load })
  expect all.sum(found => shifted(found, 0, 20)) <= 6
  expect all.sum(found => shifted(found, 20, 100)) <= 24
}
