import ./answers { is_about, is_right_for_suite, suite_of }
import ./flaky { analyze }
import ./matrices { Matrix, eventful_suite, paced, slowed_machine, step }
import ./trials { drawn_trials, expect_often_enough }

fn rows(found: Suite) -> List<(Int, Int, Int)> {
  found.segments.map(segment => (segment.start, segment.end, segment.paced_runs))
}

expect slowed_machine(20).analyzed(Settings {}).suite is none

test "the suite shifts where every test slows down" {
  (matrix, early_paces) = each((slowed_machine(20), 120), (eventful_suite(), 105))
  found = suite_of(matrix.analyzed())
  expect rows(found) == [(0, 120, early_paces), (120, 200, 80)]
  expect is_about(found.segments[0].median_pace, 1.0)
  expect is_about(found.segments[1].median_pace, 1.5)
  expect found.shifts.map(shift => (shift.earliest, shift.run, shift.latest)) == [(120, 120, 120)]
  expect found.penalty == 3.0 * F64(early_paces + 80).ln()
}

test "a suite with no pace has one segment, with no median" {
  found = suite_of(slowed_machine(each(0, 9)).analyzed())
  expect found == Suite {
    segments: [SuiteSegment { start: 0, end: 200, paced_runs: 0, median_pace: none }],
    shifts: [],
    penalty: 0.0,
  }
}

expect rows(suite_of(analyze([], [], 1 << 50, paced))) == [(0, 1 << 50, 0)]

test "runs with no pace are like skipped ones" {
  var matrix = slowed_machine(10)
  matrix.mark(:skipped, (t, run) => t == 0 and 115 <= run < 125)
  found = suite_of(matrix.analyzed())
  expect rows(found) == [(0, 125, 115), (125, 200, 75)]
  expect found.shifts.map(shift => (shift.earliest, shift.latest)) == [(115, 125)]
}

test "the suite is divided under the caller's settings" {
  matrix = slowed_machine(10)
  improvement = suite_of(matrix.analyzed()).shifts[0].improvement
  expect suite_of(matrix.analyzed(Settings { ..paced, penalty: improvement })).shifts == []
  expect suite_of(matrix.analyzed(Settings { ..paced, min_length: 90 })).shifts[0].run == 110
}

test "a pace isn't rounded to the clock's tick" {
  matrix = Matrix(10, 200, (_, run) => 1000.0 * step(run, 120, 1.1))
  found = suite_of(matrix.analyzed(Settings { ..paced, clock_tick: 15.0 }))
  expect found.shifts.map(shift => shift.run) == [120]
}

test "the suite's range holds the run where every noisy test slowed down" {
  all = drawn_trials(20, has_load: false, matrix: draw => {
    draw.matrix((_, run) => step(run, 500, 1.2))
  })

  expect_often_enough(all.count(found => is_right_for_suite(found, 500)), all.size)
}
