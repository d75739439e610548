// What runs that were served wholly from a cache do to the pace, and to the tests' tables.

import random
import ./answers { expect_paces, is_about, is_right_for_suite, shifted }
import ./matrices { Matrix, drawn_machine, paced, step }
import ./timeline { Settings }
import ./trials { drawn_trials, expect_few_shifted }

test "quick tests aren't taken for sleepers where every tenth run is cached" {
  found = Matrix(100, 1000, (t, run) => {
    if run % 10 == 0 { return 0.05 }
    (if t < 20 { 0.1 } else { 2.0 }) * step(run, 505, 1.5)
  }).analyzed()

  expect found.tests.all(tables => tables.is_adjusted) and shifted(found, 0, 100) == 0
  expect is_right_for_suite(found, 505)
}

test "under load, cached runs seldom give a shift to quick tests, to sleepers or to the rest" {
  set_time_limit(120s)
  (interval, sleeps) = (each(10, 5), each(false, true))
  all = drawn_trials(10, has_load: true, matrix: draw => {
    loads = draw.loads()
    draw.noisy((t, run) => {
      if run % interval == 0 { return 0.05 }
      if t >= 20 { 2.0 * loads[run] } else if sleeps { 2.0 } else { 0.1 * loads[run] }
    })
  })

  expect_few_shifted(all, 0, 20)
  expect_few_shifted(all, 20, 100)
}

test "cached runs have no say in which tests are adjusted or in the other paces, and make no shift" {
  var rng = random.new(each(0..100))
  machine = drawn_machine(edit rng)
  usual = List.filled_by(40, _ => [0.05, 0.1, 2.0, 2.0, 30.0][rng.below(5)])
  (sleeper_count, seconds) = (rng.below(10), [0.0, 0.01, 0.05][rng.below(3)])
  (interval, offset) = (rng.between(5, 20), rng.below(5))
  is_cached = List.filled_by(300, run => run % interval == offset)
  matrix = Matrix(40, 300, (t, run) => {
    if is_cached[run] {
      seconds
    } else {
      usual[t] * if t < sleeper_count { 1.0 } else { machine[run] }
    }
  })

  left_out_runs = List<Size>.filled_by(300, run => run).filter(run => is_cached[run])
  (found, without) = (matrix.analyzed(), matrix.analyzed(Settings { ..paced, left_out_runs }))
  expect found.tests.map(tables => tables.is_adjusted)
    == without.tests.map(tables => tables.is_adjusted)
  expect shifted(found, 0, 40) == shifted(without, 0, 40)

  // The median that the paces are scaled by does take in the cached runs.
  ratios = List
    .filled_by(300, run => run)
    .filter_map(run => (try found.paces[run]) / (try without.paces[run]))
  expect ratios.size == 300 - left_out_runs.size and ratios.all(ratio => is_about(ratio, ratios[0]))
}

test "a run has to be over three times as quick as usual to be taken for a cached one" {
  // Only the quick runs could show that test 0 sleeps.
  speedup = each(2.9, 3.1)
  found = Matrix(20, 200, (t, run) => {
    if t == 0 { 0.1 } else if run % 10 == 0 { 30.0 / speedup } else { 30.0 }
  }).analyzed()

  expect found.tests[0].is_adjusted == (speedup > 3.0)
  expect is_about(found.paces[10], 1.0 / speedup)
}

test "a test that only ever passed in cached runs is adjusted" {
  var matrix = Matrix(20, 200, (_, run) => if run % 10 == 9 { 0.05 } else { 2.0 })
  matrix.mark(:skipped, (t, run) => t == 0 and run % 10 != 9)
  found = matrix.analyzed()
  expect found.tests[0].is_adjusted and shifted(found, 0, 20) == 0
  expect_paces(found, run => if run % 10 == 9 { 0.025 } else { 1.0 })
}

test "a slower machine is seldom a test's shift among cached runs, though the slowest tests leave" {
  set_time_limit(120s)
  has_load = each(false, true)
  all = drawn_trials(5, has_load, draw => {
    loads = draw.loads()
    var matrix = draw.noisy((t, run) => {
      if run % 5 == 0 { 0.05 } else { (1.0 + F64(t) / 10.0) * loads[run] * step(run, 400, 2.0) }
    })

    matrix.mark(:skipped, (t, run) => t >= 40 and run >= 500)
    matrix
  })

  expect_few_shifted(all, 0, 100)
}
