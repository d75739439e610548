// What `left_out_runs` does.

import random
import ./answers { counts, expect_paces, place, suite_of }
import ./flaky { Analysis, analyze }
import ./history { Segment }
import ./matrices { Draw, Matrix, paced, step }
import ./timeline { Settings }

fn leaving_out(left_out_runs: [Size]) -> Settings { Settings { left_out_runs } }

fn runs_between(start: Size, end: Size) -> List<Size> {
  List.filled_by(end - start, i => start + i)
}

fn try_analyze(matrix: Matrix, left_out_runs: [Size]) -> Analysis {
  analyze(matrix.outcomes, matrix.durations, matrix.run_count, leaving_out(left_out_runs))
}

// Test t takes t + 1 seconds, and three times that in runs 80 to 109.
fn slow_spell() -> Matrix {
  Matrix(20, 200, (t, run) => F64(t + 1) * if 80 <= run < 110 { 3.0 } else { 1.0 })
}

test "slow runs make shifts and groups if they aren't left out" {
  found = try_analyze(slow_spell(), [])
  expect found.groups.size == 2
  expect found.tests.all(tables => tables.timing.shifts.map(shift => shift.run) == [80, 110])
}

test "slow runs that are left out make no shift or group, and count as skips" {
  found = try_analyze(slow_spell(), runs_between(80, 110))
  expect found.groups == [] and found.tests.size == 20
  for t, tables in found.tests {
    for timeline in [tables.failure_rate, tables.timing] {
      [only] = timeline.segments else panic("expected one segment")
      expect (only.start, only.end) == (0, 200) and counts(only) == (170, 0, 30)
      expect only.median_duration == F64(t + 1)
      expect timeline.penalty == 3.0 * 170.0.ln()
    }
  }
}

test "a shift's range takes in the runs that are left out around it, which keep their numbers" {
  found = try_analyze(Matrix(2, 200, (_, run) => 2.0 * step(run, 100, 1.5)), runs_between(95, 105))
  for tables in found.tests {
    expect tables.timing.shifts.map(place) == [(95, 105, 105)]
    expect tables.timing.segments.map(counts) == [(95, 0, 10), (95, 0, 0)]
  }

  [group] = found.groups else panic("expected one group")
  expect group.tests == [0, 1]
  expect (group.earliest, group.latest) == (95, 105)
  expect (group.event_earliest, group.event_latest) == (95, 105)
}

test "runs that are left out don't count toward the minimum length, and a repeat is one run" {
  matrix = Matrix(1, 200, (_, run) => 2.0 * step(run, 188, 2.0))
  found = try_analyze(matrix, [199, 190, 190]).tests[0].timing
  expect found.shifts.map(shift => shift.run) == [188]
  expect counts(found.segments[1]) == (10, 0, 2)
  expect try_analyze(matrix, [199, 190, 195]).tests[0].timing.shifts == []
}

test "runs that are left out have no say in a failure rate" {
  var matrix = Matrix(1, 200, (_, _) => 2.0)
  matrix.mark(:failed, (_, run) => run >= 100 and run % 2 == 0)
  found = try_analyze(matrix, List.filled_by(25, i => 101 + 4 * i)).tests[0].failure_rate
  expect found.shifts.map(place) == [(97, 100, 100)]
  expect counts(found.segments[1]) == (25, 50, 25)
  expect found.segments[1].failure_rate == 2.0 / 3.0
}

test "failures in runs that are left out still count among a segment's failures" {
  var matrix = Matrix(1, 200, (_, _) => 2.0)
  matrix.mark(:failed, (_, run) => [20, 85, 90, 150].has(run))
  (listed, expected, rate) = each<(List<Size>, (Int, Int, Int), F64?)>(
    (runs_between(80, 110), (168, 4, 28), 2.0 / 170.0),
    (runs_between(0, 200), (0, 4, 196), none),
  )

  tables = try_analyze(matrix, listed).tests[0]
  for timeline in [tables.failure_rate, tables.timing] {
    [only] = timeline.segments else panic("expected one segment")
    expect counts(only) == expected
    expect only.left_out_failures == if listed.size == 200 { 4 } else { 2 }
    expect only.failure_rate == rate
  }
}

test "failures in runs that are left out have no say in a shift or a rate" {
  var matrix = Matrix(1, 200, (_, _) => 2.0)
  matrix.mark(:failed, (_, run) => 40 <= run < 50 or run >= 100)
  tables = try_analyze(matrix, runs_between(40, 50)).tests[0]
  found = tables.failure_rate
  expect found.shifts.map(place) == [(100, 100, 100)]
  expect found.shifts[0].improvement.is_near(262.87, 0.005) and found.penalty == 3.0 * 190.0.ln()
  expect found.segments.map(segment => segment.failure_rate) == [0.0, 1.0]
  expect found.segments.map(counts) == [(90, 10, 0), (0, 100, 0)]
  expect found.segments.map(segment => segment.left_out_failures) == [10, 0]
  expect tables.timing.segments.map(counts) == [(90, 110, 0)]
}

test "an impossible duration is refused, unless its run is left out" {
  (bad, test_count) = (each(-1.0, F64.infinity()), each(1, 3))
  matrix = Matrix(test_count, 200, (_, run) => if run == 7 { bad } else { 2.0 })
  expect try_analyze(matrix, []) fails :bad_duration(test_index: 0, run: 7)
  expect try_analyze(matrix, [8]) fails :bad_duration(test_index: 0, run: 7)
  for tables in try_analyze(matrix, [7]).tests {
    expect tables.failure_rate.segments.map(counts) == [(199, 0, 1)]
    expect tables.timing.segments.map(counts) == [(199, 0, 1)]
  }
}

test "the refusal names the first row's impossible duration, of those that aren't left out" {
  matrix = Matrix(2, 20, (t, run) => match (t, run) {
    (0, 15) => -1.0
    (1, 3) => F64.infinity()
    else => 2.0
  })

  expect try_analyze(matrix, []) fails :bad_duration(test_index: 0, run: 15)
  expect try_analyze(matrix, [15]) fails :bad_duration(test_index: 1, run: 3)
  expect try_analyze(matrix, [15, 3]).tests.size == 2
}

test "the first number in the list that's past the last run is refused" {
  expect try_analyze(slow_spell(), [5, 300, 200]) fails :no_such_run(300)
  expect try_analyze(slow_spell(), [200, 300]) fails :no_such_run(200)
  expect try_analyze(slow_spell(), [200]) fails :no_such_run(200)
  expect try_analyze(slow_spell(), [199]).tests.size == 20
}

test "the list is checked after the matrix's shape, and before its durations" {
  expect try_analyze(Matrix(1, 9, (_, _) => 1.0), [200]) fails :too_few_runs
  expect try_analyze(Matrix(1, 200, (_, _) => -1.0), [200]) fails :no_such_run(200)
}

test "a matrix with no tests has its list checked too, however many runs it has" {
  expect analyze([], [], 1_000_000_000_000, leaving_out([999_999_999_999])).tests.is_empty()
  expect analyze([], [], 200, leaving_out([200])) fails :no_such_run(200)
}

test "a run that's left out has no pace" {
  found = slow_spell().analyzed(Settings { ..paced, left_out_runs: runs_between(80, 110) })
  expect_paces(found, run => if 80 <= run < 110 { none } else { 1.0 })
  expect suite_of(found).segments.map(segment => segment.paced_runs) == [170]
}

test "every run may be left out" {
  found = slow_spell().analyzed(Settings { ..paced, left_out_runs: runs_between(0, 200) })
  expect found.paces.count(pace => pace is none) == 200
  for tables in found.tests {
    expect not tables.is_adjusted
    for timeline in [tables.failure_rate, tables.timing] {
      [only] = timeline.segments else panic("expected one segment")
      expect counts(only) == (0, 0, 200)
      expect only.failure_rate is none and only.median_duration is none
    }
  }
}

test "runs that are left out have no say in which tests count toward the pace" {
  (early, late) = each((1.0, 0.01), (0.01, 1.0))
  matrix = Matrix(11, 200, (t, run) => if t > 0 { 1.0 } else if run < 120 { early } else { late })
  found = matrix.analyzed(Settings { ..paced, left_out_runs: runs_between(0, 120) })
  expect matrix.analyzed().tests[0].is_adjusted == (early == 1.0)
  expect found.tests[0].is_adjusted == (late == 1.0)
}

test "runs that are left out have no say in which tests follow the pace" {
  // Test 0 sleeps through the only runs in which the pace moves.
  matrix = Matrix(20, 200, (t, run) => if t > 0 and run < 100 and run % 2 == 0 { 2.0 } else { 1.0 })
  found = matrix.analyzed(Settings { ..paced, left_out_runs: runs_between(0, 100) })
  expect not matrix.analyzed().tests[0].is_adjusted
  expect found.tests[0].is_adjusted
}

// Makes a suite under load, with tests that slow down, turn flaky, sleep, or are brief for a while.
fn varied_suite(seed: Int) -> Matrix {
  draw = Draw { seed, has_load: true, test_count: 16, run_count: 120 }
  var rng = random.new(1000 + seed)
  loads = draw.loads()
  var matrix = draw.matrix((t, run) => match t {
    0..=2 => step(run, 60, 2.0)
    3 => 1.0 / loads[run]
    4 => step(run, 60, 0.005)
    5 => if rng.chance(0.2) { F64.nan() } else { 1.0 }
    else => 1.0
  })

  matrix.mark(:failed, (t, run) => rng.chance(if t % 8 == 0 and run >= 40 { 0.5 } else { 0.03 }))
  matrix.mark(:skipped, (_, _) => rng.chance(0.1))
  matrix
}

// Picks a stretch of runs and a share of the others, in order.
fn drawn_runs(seed: Int, share: F64) -> List<Size> {
  var rng = random.new(2000 + seed)
  (start, length) = (rng.below(120), rng.below(50))
  runs_between(0, 120).filter(run => start <= run < start + length or rng.chance(share))
}

// Moves the failures in runs that are left out to each segment's skips.
fn as_if_skipped(take found: Analysis) -> Analysis {
  for edit tables in found.tests {
    for edit segment in tables.failure_rate.segments { skip_left_out(edit segment) }
    for edit segment in tables.timing.segments { skip_left_out(edit segment) }
  }

  found
}

fn skip_left_out(edit segment: Segment) {
  segment.failures -= segment.left_out_failures
  segment.skips += segment.left_out_failures
  segment.left_out_failures = 0
}

test "apart from their failures' counts, listed runs are like skipped ones, whatever they hold" {
  (seed, share, allow_for_pace) = (each(0..12), each(0.0, 0.1, 0.5, 0.9), each(false, true))
  left_out_runs = drawn_runs(seed, share)
  var skipped = varied_suite(seed), spoiled = varied_suite(seed), rng = random.new(seed)
  skipped.mark(:skipped, (_, run) => left_out_runs.has(run))
  expected = skipped.analyzed(Settings { allow_for_pace })
  expect as_if_skipped(spoiled.analyzed(Settings { allow_for_pace, left_out_runs })) == expected

  odd = [-1.0, 0.0, 600.0, F64.infinity(), -F64.infinity(), F64.nan()]
  spoiled.mark(:failed, (_, run) => left_out_runs.has(run) and rng.chance(0.3))
  for at in 0..spoiled.durations.size {
    if left_out_runs.has(at % 120) { spoiled.durations[at] = odd[rng.below(odd.size)] }
  }

  expect as_if_skipped(spoiled.analyzed(Settings { allow_for_pace, left_out_runs })) == expected
}

test "the list's order and repeats change nothing" {
  (seed, allow_for_pace) = (each(0..8), each(false, true))
  (matrix, in_order) = (varied_suite(seed), drawn_runs(seed, 0.1))
  var rng = random.new(seed)
  var jumbled = in_order.flat_map(run => List<Size>.filled(rng.between(1, 3), run))
  rng.shuffle(edit jumbled)
  expect matrix.analyzed(Settings { allow_for_pace, left_out_runs: jumbled })
    == matrix.analyzed(Settings { allow_for_pace, left_out_runs: in_order })
}
