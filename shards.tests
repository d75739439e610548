// With `allow_for_pace`, a change in most of one shard's tests is theirs, if there's a full run now
// and then.

import random
import ./answers {
  expect_machine, expect_paces, is_right, place, rightly_answered, shifted, suite_shifts,
}
import ./flaky { Analysis }
import ./matrices { Matrix, cycle, drawn_machine, paced, step }
import ./timeline { Settings }
import ./trials { drawn_trials, expect_rule_12 }

// 100 tests are in `count` shards that take turns, but run 7 and each `interval`th after it is
// full, up to `last_full`.
type Shards { count: Int, interval: Int, last_full: Int = Int.max_value() }

fn Shards.is_full(self, run: Int) -> Bool { run % @interval == 7 and run <= @last_full }

// Skips each test in the runs that don't have its shard.
fn Shards.in_turns(self, take matrix: Matrix) -> Matrix {
  matrix.mark(:skipped, (t, run) => not @is_full(run) and t * @count / 100 != run % @count)
  matrix
}

fn Shards.analyzed(self, take matrix: Matrix, settings: Settings = paced) -> Analysis {
  @in_turns(matrix).analyzed(settings)
}

// The first `changed` tests take `ratio` times as long from run 503, and the others always take 2
// s.
fn seconds(t: Int, run: Int, changed: Int, ratio: F64) -> F64 {
  2.0 * if t < changed { step(run, 503, ratio) } else { 1.0 }
}

// Each of the first `changed` tests has just one shift, with this run and range, and they're the
// only group. Every test is adjusted.
fn expect_event(found: Analysis, changed: Int, run: Int, earliest: Int, latest: Int) {
  for t, tables in found.tests {
    expect tables.is_adjusted
    expect tables.timing.shifts.map(place)
      == if t < changed { [(earliest, run, latest)] } else { [] }
  }

  expect found.groups.map(group => (group.tests, group.event_earliest, group.event_latest))
    == [(List.filled_by(changed, t => t), earliest, latest)]
}

// Checks rule 12 over ten matrices in which the tests take those `seconds`, with noise.
fn expect_rates(shards: Shards, changed: Int, ratio: F64, has_load: Bool) {
  all = drawn_trials(10, has_load, draw => {
    loads = draw.loads()
    shards.in_turns(draw.noisy((t, run) => loads[run] * seconds(t, run, changed, ratio)))
  })

  expect_rule_12(all, has_load, changed, 503)
}

test "a change in most of a shard is at its own run, whether or not the machine has slowed down" {
  machine = each(1.0, 1.5)
  found = Shards { count: 5, interval: 20 }.analyzed(
    Matrix(100, 1000, (t, run) => seconds(t, run, 12, 2.0) * step(run, 300, machine))
  )

  expect_event(found, 12, 505, 501, 505)
  expect_paces(found, run => step(run, 300, machine) / machine)
  expect suite_shifts(found) == if machine == 1.0 { [] } else { [300] }
}

test "a small change in most of a shard is one shift, though the pace jumps at every run" {
  found = Shards { count: 5, interval: 25 }.analyzed(
    Matrix(100, 1000, (t, run) => seconds(t, run, 12, 1.2) * cycle(run))
  )

  expect rightly_answered(found, 0, 12, 503) == 12 and shifted(found, 12, 100) == 0
  expect found.groups.map(group => group.tests) == [List.filled_by(12, t => t)]
  expect suite_shifts(found) == []
}

test "a shard that moves to a slower machine has no shift" {
  shards = Shards { count: 5, interval: 20 }
  paces = List.filled_by(1000, run => if run % 5 == 0 { step(run, 505, 2.0) } else { 1.0 })
  found = shards.analyzed(Matrix(100, 1000, (_, run) => 2.0 * paces[run]))
  expect_paces(found, run => paces[run])
  expect shifted(found, 0, 100) == 0
}

test "a change in most of a noisy shard is nearly always in its range" {
  set_time_limit(120s)
  shards = Shards { count: 5, interval: each(20, 25) }
  expect_rates(shards, each(12, 16), each(1.2, 2.0), each(false, true))
}

test "a change in most of one of two shards doesn't reach the other tests, or the suite" {
  found = Shards { count: 2, interval: 25 }.analyzed(
    Matrix(100, 1000, (t, run) => seconds(t, run, 30, 2.0))
  )

  expect_event(found, 30, 504, 503, 504)
  expect_paces(found, _ => 1.0)
  expect suite_shifts(found) == []
}

test "a change in most of one of two noisy shards is nearly always theirs alone" {
  set_time_limit(120s)
  expect_rates(Shards { count: 2, interval: 25 }, 30, each(1.2, 2.0), each(false, true))
}

// Draws the shard of each of 60 tests. There are two to five, of any sizes from 10 tests up.
fn drawn_shards(edit rng: random.Rng, count: Int) -> List<Int> {
  largest = rng.below(count)
  var shard_of = List.filled_by(60, t => {
    if t < 10 * count { t % count } else if rng.chance(0.5) { largest } else { rng.below(count) }
  })

  rng.shuffle(edit shard_of)
  shard_of
}

test "a change in up to 30% of the tests is theirs, however shards take turns between full runs" {
  set_time_limit(120s)
  var rng = random.new(each(0..300))
  machine = drawn_machine(edit rng)
  (start, ratio) = (rng.between(90, 210), [0.5, 0.8, 1.2, 3.0][rng.below(4)])
  (count, interval, offset) = (rng.between(2, 5), rng.between(5, 25), rng.below(25))

  // The shards are redrawn once, if that run comes. They may have a test in common.
  (first, second) = (drawn_shards(edit rng, count), drawn_shards(edit rng, count))
  (redrawn, common) = (rng.below(600), rng.below(120))
  shard_of = if start < redrawn { first } else { second }

  // All but at least four of a shard's tests may change, and so may some of the next shard's.
  in_order = List.filled_by(60, t => t).sorted_by(t => shard_of[t])
  size = shard_of.count(shard => shard == 0)
  changed = (in_order[4..size] + in_order[size + 4..]).first_items(rng.between(1, 18))
  var matrix = Matrix(60, 300, (t, run) => {
    F64(t + 1) * machine[run] * if changed.has(t) { step(run, start, ratio) } else { 1.0 }
  })

  // Each round has every shard, for up to three runs, and the order may change.
  (streak, is_shuffled) = (rng.between(1, 3), rng.chance(0.5))
  var turns = List<Int>(), order = List.filled_by(count, shard => shard)
  while turns.size < 300 {
    if is_shuffled { rng.shuffle(edit order) }
    for shard in order { turns.grow_by(streak, shard) }
  }

  matrix.mark(:skipped, (t, run) => {
    shard = if run < redrawn { first[t] } else { second[t] }
    (run + offset) % interval != 0 and t != common and shard != turns[run]
  })

  found = matrix.analyzed()
  for t, tables in found.tests {
    shifts = tables.timing.shifts
    expect if changed.has(t) { is_right(shifts, start) } else { shifts == [] }
  }

  expect_machine(found, machine)
}

test "a slower machine is no test's shift, however rare the full runs are" {
  found = Shards { count: each(2, 5), interval: each(25, 200, 1000) }.analyzed(
    Matrix(100, 1000, (_, run) => 2.0 * step(run, 500, 1.5))
  )

  expect shifted(found, 0, 100) == 0 and suite_shifts(found) == [500]
}

test "two changes in 30% of the tests each are theirs, though few full runs are between them" {
  second = each(515, 553)
  found = Shards { count: 5, interval: 25 }.analyzed(Matrix(100, 1000, (t, run) => {
    if t % 10 < 3 { step(run, 490, 2.0) } else if t % 10 < 6 { step(run, second, 2.0) } else { 1.0 }
  }))

  for t in 0..100 {
    expect t % 10 >= 6
      or is_right(found.tests[t].timing.shifts, if t % 10 < 3 { 490 } else { second })
  }

  expect shifted(found, 0, 100) == 60
  expect_paces(found, _ => 1.0)
}

test "most of each shard coming back slower after a long absence doesn't outvote the rest" {
  var matrix = Matrix(100, 600, (t, run) => if t % 5 < 3 { step(run, 300, 2.0) } else { 1.0 })
  matrix.mark(:skipped, (t, run) => t % 5 < 3 and 200 <= run < 403)
  found = Shards { count: 2, interval: 25 }.analyzed(matrix)
  expect rightly_answered(found, 0, 100, 300) == 60 and shifted(found, 0, 100) == 60
  expect_paces(found, _ => 1.0)
}

test "a shard's runs aren't taken for cached ones while most of its tests are far quicker" {
  (start, ratio) = each((903, 0.1), (103, 10.0))
  found = Shards { count: 5, interval: 25 }.analyzed(Matrix(100, 1000, (t, run) => if t < 16 {
    step(run, start, ratio)
  } else {
    1.0
  }))

  expect rightly_answered(found, 0, 16, start) == 16 and shifted(found, 16, 100) == 0
  expect_paces(found, _ => 1.0)
}

test "a shard's run that is cached still has no say in which tests sleep" {
  found = Shards { count: 5, interval: 25 }.analyzed(Matrix(100, 1000, (t, run) => {
    if run % 7 == 0 { return 0.05 }
    (if t % 5 == 0 { 0.1 } else { 2.0 }) * step(run, 503, 1.5)
  }))

  expect found.tests.all(tables => tables.is_adjusted) and shifted(found, 0, 100) == 0
}

// With so few tests unchanged, one noisy pass in each full run often points to the wrong side.
test "a change in nearly all of a noisy shard is nearly always in its range" {
  set_time_limit(120s)
  (count, changed) = each((3, 30), (5, 19), (5, 20))
  expect_rates(Shards { count, interval: 25 }, changed, 1.2, each(false, true))
}

test "a change in all of a shard is put where the pace would otherwise jump" {
  start = each(485, 495, 503)
  found = Shards { count: 5, interval: 25 }.analyzed(
    Matrix(100, 1000, (t, run) => cycle(run) * if t < 20 { step(run, start, 2.0) } else { 1.0 })
  )

  expect rightly_answered(found, 0, 20, start) == 20 and shifted(found, 20, 100) == 0
  expect_paces(found, cycle)
}

test "a change in a shard's run that's left out is reported at the next full run" {
  found = Shards { count: 5, interval: 20 }.analyzed(
    Matrix(100, 1000, (t, run) => seconds(t, run, 12, 2.0)),
    Settings { ..paced, left_out_runs: [505] },
  )

  expect_event(found, 12, 507, 501, 507)
  expect_paces(found, run => if run == 505 { none } else { 1.0 })
  expect suite_shifts(found) == []
}

test "a change in most of a shard is theirs, though each shard has sleepers" {
  found = Shards { count: 5, interval: 20 }.analyzed(Matrix(100, 1000, (t, run) => {
    if t % 10 == 9 { 2.0 } else { seconds(t, run, 12, 2.0) * step(run, 300, 1.5) }
  }))

  changed: List<Size> = [0, 1, 2, 3, 4, 5, 6, 7, 8, 10, 11]
  for t, tables in found.tests {
    expect tables.is_adjusted == (t % 10 != 9)
    expect tables.timing.shifts.map(place) == if changed.has(t) { [(501, 505, 505)] } else { [] }
  }

  expect found.groups.map(group => group.tests) == [changed] and suite_shifts(found) == [300]
  expect_paces(found, run => step(run, 300, 1.5) / 1.5)
}

test "the minimum length, the penalty and the confidence don't change the paces" {
  shards = Shards { count: 5, interval: 20 }
  matrix = Matrix(100, 1000, (t, run) => seconds(t, run, 12, 2.0) * cycle(run))
  usual = shards.analyzed(matrix)
  expect_event(usual, 12, 505, 501, 505)
  expect_paces(usual, cycle)

  other =
    shards.analyzed(matrix, Settings { ..paced, min_length: 600, penalty: 0.0, confidence: 0.5 })
  expect other.paces == usual.paces and other.tests.all(tables => tables.is_adjusted)
  expect shifted(other, 0, 100) == 0 and suite_shifts(other) == []
}

test "after the last full run, a shard goes by its own majority" {
  found = Shards { count: 5, interval: 20, last_full: 387 }.analyzed(
    Matrix(100, 1000, (t, run) => seconds(t, run, 12, 2.0) * cycle(run))
  )

  expect_paces(found, run => cycle(run) * if run % 5 == 0 { step(run, 505, 2.0) } else { 1.0 })
  expect suite_shifts(found) == []
  for t, tables in found.tests {
    expect tables.timing.shifts.map(place) == if 12 <= t < 20 { [(501, 505, 505)] } else { [] }
  }
}
