// With `allow_for_pace`, a change in most of one shard's tests is theirs, if there's a full run now
// and then.

import ./flaky { Analysis }
import ./matrices { Draw, Matrix, expect_paces, rightly_answered, shifted, step, suite_shifts }

// 100 tests are in `count` shards that take turns, but run 7 and each `interval`th after it is
// full.
type Shards { count: Int, interval: Int }

fn Shards.is_full(self, run: Int) -> Bool { run % @interval == 7 }

fn Shards.analyzed(self, take matrix: Matrix) -> Analysis {
  matrix.mark(:skipped, (t, run) => not @is_full(run) and t * @count / 100 != run % @count)
  matrix.analyzed()
}

// The first `changed` tests take `ratio` times as long from run 503, and the others always take 2
// s.
fn seconds(t: Int, run: Int, changed: Int, ratio: F64) -> F64 {
  2.0 * if t < changed { step(run, 503, ratio) } else { 1.0 }
}

// Each of the first `changed` tests has just one shift, with this run and range, and they're the
// only group. Every test is adjusted.
fn expect_event(found: Analysis, changed: Int, run: Int, earliest: Int, latest: Int) {
  for t, tables in found.tests {
    expect tables.is_adjusted
    expect tables.timing.shifts.map(shift => (shift.run, shift.earliest, shift.latest))
      == if t < changed { [(run, earliest, latest)] } else { [] }
  }

  expect found.groups.map(group => (group.tests, group.event_earliest, group.event_latest))
    == [(List.filled_by(changed, t => t), earliest, latest)]
}

// Checks the rates of NOTES.md's rule 12 over ten drawn matrices.
fn expect_rates(shards: Shards, changed: Int, ratio: F64, has_load: Bool) {
  all = List.filled_by(10, seed => {
    draw = Draw { seed, has_load }
    loads = draw.loads()
    shards.analyzed(draw.noisy((t, run) => loads[run] * seconds(t, run, changed, ratio)))
  })

  expect all.sum(found => rightly_answered(found, changed, 503)) >= 9 * changed
  expect 10 * all.sum(found => shifted(found, changed, 100)) <= 3 * (100 - changed)
  expect has_load or all.count(found => suite_shifts(found) != []) <= 1
}

test "a change in most of a shard is at its own run, whether or not the machine has slowed down" {
  machine = each(1.0, 1.5)
  found = Shards { count: 5, interval: 20 }.analyzed(
    Matrix(100, 1000, (t, run) => seconds(t, run, 12, 2.0) * step(run, 300, machine))
  )

  expect_event(found, 12, 505, 501, 505)
  expect_paces(found, run => step(run, 300, machine) / machine)
  expect suite_shifts(found) == if machine == 1.0 { [] } else { [300] }
}

test "a small change in most of a shard is one shift, though the pace jumps at every run" {
  cycle = [1.0, 1.1, 0.9]
  found = Shards { count: 5, interval: 25 }.analyzed(
    Matrix(100, 1000, (t, run) => seconds(t, run, 12, 1.2) * cycle[run % 3])
  )

  expect rightly_answered(found, 12, 503) == 12 and shifted(found, 12, 100) == 0
  expect found.groups.map(group => group.tests) == [List.filled_by(12, t => t)]
  expect suite_shifts(found) == []
}

test "a shard that moves to a slower machine has no shift" {
  shards = Shards { count: 5, interval: 20 }
  paces = List.filled_by(1000, run => if run % 5 == 0 { step(run, 505, 2.0) } else { 1.0 })
  found = shards.analyzed(Matrix(100, 1000, (_, run) => 2.0 * paces[run]))
  expect_paces(found, run => paces[run])
  expect shifted(found, 0, 100) == 0
}

test "a change in most of a noisy shard is nearly always in its range" {
  set_time_limit(120s)
  shards = Shards { count: 5, interval: each(20, 25) }
  expect_rates(shards, each(12, 16), each(1.2, 2.0), each(false, true))
}

test "a change in most of one of two shards doesn't reach the other tests, or the suite" {
  found = Shards { count: 2, interval: 25 }.analyzed(
    Matrix(100, 1000, (t, run) => seconds(t, run, 30, 2.0))
  )

  expect_event(found, 30, 504, 503, 504)
  expect_paces(found, _ => 1.0)
  expect suite_shifts(found) == []
}

test "a change in most of one of two noisy shards is nearly always theirs alone" {
  set_time_limit(120s)
  expect_rates(Shards { count: 2, interval: 25 }, 30, each(1.2, 2.0), each(false, true))
}
