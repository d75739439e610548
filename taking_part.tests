// With `allow_for_pace`, which tests take part in a run doesn't move a change to other tests, to
// the suite or out of its range.

import random
import ./answers { expect_machine, expect_paces, rightly_answered, shifted, suite_shifts }
import ./history { Outcome }
import ./matrices { Draw, Matrix, cycle, drawn_machine, step }
import ./trials { drawn_trials, expect_few_shifted, expect_mostly_right, expect_rule_12 }

// Tests take 2 s, times the load and `change`. They're skipped where they're out.
fn with_absences(draw: Draw, is_out: fn(Int, Int) -> Bool, change: fn(Int, Int) -> F64) -> Matrix {
  loads = draw.loads()
  var matrix = draw.noisy((t, run) => 2.0 * loads[run] * change(t, run))
  matrix.mark(:skipped, is_out)
  matrix
}

test "a slower machine is the suite's shift alone, though most tests then leave or fail" {
  outcome = each(Outcome.skipped, :failed)
  var matrix = Matrix(100, 1000, (_, run) => 2.0 * step(run, 400, 2.0))
  matrix.mark(outcome, (t, run) => t >= 40 and run >= 500)
  found = matrix.analyzed()
  expect shifted(found, 0, 100) == 0 and suite_shifts(found) == [400]
  expect_paces(found, run => 0.5 * step(run, 400, 2.0))
  expect found.groups.map(group => group.tests)
    == if outcome == :failed { [List.filled_by(60, i => 40 + i)] } else { [] }
}

test "a slower machine is the suite's shift alone, though most tests are then renamed" {
  var matrix = Matrix(100, 1000, (_, run) => 2.0 * step(run, 300, 1.5))
  matrix.mark(:skipped, (t, run) => t >= 10 and (t < 55) == (run >= 500))
  found = matrix.analyzed()
  expect shifted(found, 0, 100) == 0 and suite_shifts(found) == [300]
  expect_paces(found, run => step(run, 300, 1.5) / 1.5)
}

test "noisy tests seldom get a shift where most others leave" {
  set_time_limit(120s)
  (has_load, (ratio, staying)) = (each(false, true), each((2.0, 40), (1.2, 10)))
  all = drawn_trials(10, has_load, draw => {
    with_absences(draw, (t, run) => t >= staying and run >= 500, (_, run) => step(run, 400, ratio))
  })

  expect_few_shifted(all, 0, 100)

  // This is rule 12's rate for ten tests that stay, and stricter than that for 40.
  expect all.sum(found => shifted(found, 0, staying)) <= 3
}

fn is_out_of_smoke_run(t: Int, run: Int) -> Bool { t >= 20 and run % 10 != 0 }

test "a change in most of the smoke tests is theirs alone" {
  start = each(500, 503)
  var matrix = Matrix(
    100,
    1000,
    (t, run) => 2.0 * cycle(run) * if t < 12 { step(run, start, 2.0) } else { 1.0 },
  )
  matrix.mark(:skipped, is_out_of_smoke_run)
  found = matrix.analyzed()
  expect rightly_answered(found, 0, 12, start) == 12 and shifted(found, 12, 100) == 0
  expect found.groups.map(group => group.tests) == [List.filled_by(12, t => t)]
  expect suite_shifts(found) == []
}

test "a change in noisy smoke tests is nearly always theirs alone" {
  set_time_limit(120s)
  (has_load, (changed, start)) = (each(false, true), each((6, 500), (12, 500), (12, 503)))
  all = drawn_trials(10, has_load, draw => {
    with_absences(draw, is_out_of_smoke_run, (t, run) => if t < changed {
      step(run, start, 1.2)
    } else {
      1.0
    })
  })

  expect_rule_12(all, has_load, changed, start)
}

fn is_in_outage(t: Int, run: Int) -> Bool { t >= 20 and 480 <= run < 520 }

test "a change while most other tests are failing is at its own run" {
  start = each(500, 503)
  var matrix = Matrix(100, 1000, (t, run) => 2.0 * if t < 15 { step(run, start, 1.2) } else { 1.0 })
  matrix.mark(:failed, is_in_outage)
  found = matrix.analyzed()
  expect rightly_answered(found, 0, 15, start) == 15 and shifted(found, 15, 100) == 0
  expect found.tests.all(
    tables => tables.timing.shifts.all(shift => 480 <= shift.earliest and shift.latest <= 520)
  )
  expect suite_shifts(found) == []
}

test "a change in noisy tests during an outage is nearly always in its range" {
  set_time_limit(120s)
  start = each(500, 503)
  all = drawn_trials(10, has_load: each(false, true), matrix: draw => {
    with_absences(draw, is_in_outage, (t, run) => if t < 15 { step(run, start, 1.2) } else { 1.0 })
  })

  expect_mostly_right(all, 0, 15, start)
  expect_few_shifted(all, 15, 100)
}

test "the paces are the machine's, whichever tests join, leave or sit out some runs" {
  var rng = random.new(each(0..100))
  machine = drawn_machine(edit rng)
  var matrix = Matrix(40, 300, (t, run) => F64(t + 1) * machine[run])
  for _ in 0..rng.between(1, 3) {
    (first, last) = (rng.between(10, 19), rng.between(20, 49))
    (start, length, interval) = (rng.between(-100, 299), rng.between(1, 300), rng.between(2, 300))
    matrix.mark(:skipped, (t, run) => {
      first <= t <= last and start <= run < start + length and (run + 1) % interval != 0
    })
  }

  found = matrix.analyzed()
  expect shifted(found, 0, 40) == 0
  expect_machine(found, machine)
}

test "a change in up to 30% of the tests is theirs, whichever tests sit out the runs around it" {
  var rng = random.new(each(0..200))
  machine = drawn_machine(edit rng)
  (start, ratio) = (rng.between(60, 240), [0.5, 0.8, 1.2, 3.0][rng.below(4)])

  // Some of the tests that are in every run change, and at least two of them don't.
  changed = rng.between(1, 12)
  always_in = rng.between(max(changed + 2, 10), 20)
  var matrix = Matrix(40, 300, (t, run) => {
    F64(t + 1) * machine[run] * if t < changed { step(run, start, ratio) } else { 1.0 }
  })

  // The others are out for a while, or are in one run in so many, together or in turns.
  (before, after, interval) = (rng.below(50), rng.below(50), rng.between(2, 50))
  kind = rng.below(3)
  matrix.mark(
    :skipped,
    (t, run) => t >= always_in and match kind {
      0 => start - before <= run < start + after
      1 => run % interval != 0
      else => (run + t) % interval != 0
    },
  )

  found = matrix.analyzed()
  expect rightly_answered(found, 0, changed, start) == changed and shifted(found, changed, 40) == 0
  expect_machine(found, machine)
}

test "tests that come back slower after a long absence don't outvote those that stayed" {
  var matrix = Matrix(40, 400, (t, run) => if t >= 15 { step(run, 200, 2.0) } else { 1.0 })
  matrix.mark(:skipped, (t, run) => t >= 15 and 100 <= run < 303)
  found = matrix.analyzed()
  expect rightly_answered(found, 0, 40, 200) == 25 and shifted(found, 0, 15) == 0
  expect_paces(found, _ => 1.0)
}

test "a change in most of a large suite's smoke tests is theirs alone" {
  var matrix = Matrix(1000, 100, (t, run) => if t < 280 { step(run, 53, 2.0) } else { 1.0 })
  matrix.mark(:skipped, (t, run) => t >= 300 and run % 10 != 0)
  found = matrix.analyzed()
  expect rightly_answered(found, 0, 280, 53) == 280 and shifted(found, 280, 1000) == 0
  expect_paces(found, _ => 1.0)
}

test "a change in a minority of one shard's tests is theirs alone" {
  set_time_limit(120s)
  has_load = each(false, true)
  all = drawn_trials(10, has_load, draw => {
    with_absences(
      draw,
      (t, run) => t / 20 != run % 5,
      (t, run) => if t < 6 { step(run, 503, 1.2) } else { 1.0 },
    )
  })

  expect_rule_12(all, has_load, 6, 503)
}

// At one run in three, the cycle all but cancels a 20% slowdown. If all 20 tests change, only the
// pace's jump says where.
test "a change during an outage is at its own run, though the pace jumps at every run" {
  (start, (changed, ratio)) = (each(500..506), each((15, 1.2), (20, 2.0)))
  var matrix = Matrix(
    100,
    600,
    (t, run) => cycle(run) * if t < changed { step(run, start, ratio) } else { 1.0 },
  )
  matrix.mark(:failed, is_in_outage)
  found = matrix.analyzed()
  expect rightly_answered(found, 0, changed, start) == changed and shifted(found, changed, 100) == 0
  expect_paces(found, cycle)
}
