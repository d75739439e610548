// What `allow_for_pace` does to each test's tables.

import random
import ./answers { is_about, shifted }
import ./flaky { Analysis }
import ./history { Segment }
import ./matrices { Draw, Matrix, eventful_suite, paced, slowed_machine, step }
import ./timeline { Settings }
import ./trials { drawn_trials, expect_few_shifted }

fn shift_runs(found: Analysis, test_index: Int) -> List<Int> {
  found.tests[test_index].timing.shifts.map(shift => shift.run)
}

fn has_medians(segment: Segment, measured: F64, at_pace_1: F64) -> Bool {
  is_about(segment.median_duration, measured) and is_about(segment.median_at_pace_1, at_pace_1)
}

test "a slower machine is no test's shift" {
  found = slowed_machine(20).analyzed()
  expect found.groups == []
  for t, tables in found.tests {
    expect tables.is_adjusted
    expect tables.timing.segments is [only] and has_medians(only, F64(t + 1), F64(t + 1))
  }
}

test "without the setting, a slower machine is every test's shift" {
  found = slowed_machine(20).analyzed(Settings {})
  expect found.groups.map(group => group.tests.size) == [20]
  for t, tables in found.tests {
    expect shift_runs(found, t) == [120] and not tables.is_adjusted
    expect tables.timing.segments.all(segment => segment.median_at_pace_1 is none)
  }
}

test "tests that double keep their shifts and their group, and their segments are as measured" {
  found = eventful_suite().analyzed()
  for t in 0..20 {
    expect shift_runs(found, t) == if t < 4 { [60] } else { [] }
  }

  expect found.groups.map(group => group.tests) == [[0, 1, 2, 3]]

  [before, after] = found.tests[0].timing.segments else panic("expected two segments")
  expect before.timed_passes == 60 and has_medians(before, 1.0, 1.0)
  expect after.timed_passes == 140 and has_medians(after, 3.0, 2.0)
}

test "failure-rate tables don't depend on the setting" {
  (on, off) = (eventful_suite().analyzed(), eventful_suite().analyzed(Settings {}))
  expect on.tests[5].failure_rate.shifts.map(shift => shift.run) == [150]
  expect on.tests.map(tables => tables.failure_rate) == off.tests.map(tables => tables.failure_rate)
}

test "with too few tests for a pace, the tables and groups are as without the setting" {
  (on, off) = (slowed_machine(9).analyzed(), slowed_machine(9).analyzed(Settings {}))
  expect on.tests == off.tests and on.groups == off.groups
}

test "a test that has no timed pass with a pace isn't adjusted" {
  var matrix = slowed_machine(11)
  matrix.mark(:skipped, (t, run) => (t == 0) != (100 <= run < 140))
  found = matrix.analyzed()
  expect found.tests[0] == matrix.analyzed(Settings {}).tests[0] and shift_runs(found, 0) == [120]
  expect found.tests[1..].all(tables => tables.is_adjusted)
}

test "runs with no pace don't count toward an adjusted test's minimum length" {
  var matrix = Matrix(10, 100, (t, run) => if t == 0 { step(run, 70, 2.0) } else { 1.0 })
  (paced_end, expected) = each((79, []), (80, [70]))
  matrix.mark(:skipped, (t, run) => t == 9 and run >= paced_end)
  expect shift_runs(matrix.analyzed(), 0) == expected
}

test "a duration that overflows at pace 1 is still a period's" {
  matrix = Matrix(10, 100, (t, run) => step(run, 70, if t == 0 { F64.max_value() } else { 0.5 }))
  found = matrix.analyzed(Settings { ..paced, penalty: 5.0 })
  expect found.tests[0].is_adjusted and shift_runs(found, 0) == [70]
  expect found.tests[0].timing.segments[1].median_at_pace_1 == F64.max_value()
}

fn steady(draw: Draw) -> Matrix { draw.matrix((_, _) => 1.0) }

test "load seldom makes a shift, though it does in every test without the setting" {
  expect shifted(steady(Draw { seed: 0, has_load: true }).analyzed(Settings {}), 0, 100) == 100
  expect_few_shifted(drawn_trials(10, has_load: true, matrix: steady), 0, 100)
}

test "load seldom makes a shift where one pass in five is cached" {
  all = drawn_trials(10, has_load: true, matrix: draw => {
    var matrix = steady(draw), rng = random.new(1000 + draw.seed)
    for edit duration in matrix.durations {
      if rng.chance(0.2) { duration = 0.01 }
    }

    matrix
  })

  expect_few_shifted(all, 0, 100)
}

test "load seldom makes a shift where tests join and leave" {
  all = drawn_trials(10, has_load: true, matrix: draw => {
    var matrix = steady(draw)
    matrix.mark(:skipped, (t, run) => (t >= 50 and run < 300) or (t < 25 and run >= 700))
    matrix
  })

  expect_few_shifted(all, 0, 100)
}

test "a slower machine that takes some runs for a while seldom makes a shift" {
  all = drawn_trials(10, has_load: false, matrix: draw => {
    var rng = random.new(1000 + draw.seed)
    is_slow = List.filled_by(1000, run => 300 <= run < 600 and rng.chance(0.4))
    draw.matrix((_, run) => if is_slow[run] { 2.0 } else { 1.0 })
  })

  expect_few_shifted(all, 0, 100)
}

test "a slowdown of every test is seldom any test's shift" {
  all = drawn_trials(10, has_load: false, matrix: draw => {
    draw.matrix((_, run) => step(run, 500, 1.2))
  })

  expect_few_shifted(all, 0, 100)
}
