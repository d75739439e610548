import random
import ./answers { expect_paces, is_about }
import ./flaky { analyze }
import ./history { Outcome }
import ./matrices { Matrix, eventful_suite, paced, slowed_machine, step }
import ./timeline { Settings }

expect slowed_machine(20).analyzed(Settings {}).paces.is_empty()
expect analyze([], [], 1 << 50, paced).paces.is_empty()

test "a run's pace is how many times their usual duration its tests took" {
  expect_paces(slowed_machine(each(10, 20)).analyzed(), run => step(run, 120, 1.5))
}

test "tests that double, join or fail don't move the pace" {
  found = eventful_suite().analyzed()
  expect_paces(found, run => if 30 <= run < 45 { none } else { step(run, 120, 1.5) })
}

test "the median of an even number of paces is the mean of the middle two" {
  found = Matrix(10, 20, (_, run) => step(run, 10, 3.0)).analyzed()
  expect_paces(found, run => 0.5 * step(run, 10, 3.0))
}

test "nine tests give no run a pace" { expect_paces(slowed_machine(9).analyzed(), _ => none) }

test "only timed passes count toward a run's ten tests" {
  var matrix = Matrix(10, 20, (t, run) => if t == 0 and run == 3 { F64.nan() } else { 1.0 })
  matrix.mark(each(Outcome.failed, :skipped), (t, run) => t == 1 and run == 5)
  expect_paces(matrix.analyzed(), run => if run == 3 or run == 5 { none } else { 1.0 })
}

test "a test counts if its median duration is at least 20 clock ticks" {
  (clock_tick, ticks) = (each(1e-9, 0.001, 15.0), each(19.9, 20.0))
  matrix = Matrix(10, 21, (t, run) => {
    clock_tick * if t > 0 or run < 10 { 100.0 } else { ticks }
  })

  found = matrix.analyzed(Settings { ..paced, clock_tick }).paces
  expect found.all(pace => (pace is none) == (ticks < 20.0))
}

test "a pace is finite and above zero, however far apart the durations are" {
  (usual, odd) = each((1e-300, F64.max_value()), (F64.max_value(), 0.0))
  matrix = Matrix(10, 40, (_, run) => if run < 25 { usual } else { odd })
  found = matrix.analyzed(Settings { ..paced, clock_tick: 1e-320 }).paces
  expect found.all(pace => pace is some(ratio) and ratio.is_finite() and ratio > 0.0)
  expect is_about(found[0], 1.0)
}

test "outliers don't set a small suite's pace where they happen to be half of a run, or more" {
  (outlier, in_run_50) = (each(0.01, 600.0), each(5, 6, 7))
  matrix = Matrix(10, 200, (t, run) => {
    is_outlier = if run == 50 { t < in_run_50 } else { (t + run) % 5 == 0 }
    if is_outlier { outlier } else { F64(t + 1) * step(run, 120, 1.5) }
  })

  // The first round takes the outliers for that run's pace, which leaves a trace in the others.
  for run, pace in matrix.analyzed().paces {
    expect pace is some(ratio) and ratio.is_near(step(run, 120, 1.5), 1e-4)
  }
}

type Seconds = F64 where not it < 0.0 and it != F64.infinity()

test "any durations get paces and tables, under any settings" (
  seed: u32,
  durations: [Seconds],
  given: Settings,
) {
  // Each duration is kept for a while, by a test or by a whole run, so that there are periods.
  choices = durations + [0.0, 1.0, 1e-300, F64.max_value()]
  var rng = random.new(seed), duration = 1.0
  (test_count, run_count, is_by_run) = (rng.between(10, 16), rng.between(6, 70), rng.chance(0.5))
  cells = List.filled_by(test_count * run_count, _ => {
    if rng.chance(0.08) { duration = choices[rng.below(choices.size)] }
    duration
  })

  var matrix = Matrix(test_count, run_count, (t, run) => {
    cells[if is_by_run { run * test_count + t } else { t * run_count + run }]
  })

  matrix.mark(:skipped, (_, _) => rng.chance(0.05))
  clock_tick = each(1e-320, 0.001, given.clock_tick)
  min_length = (given.min_length - 1) % 6 + 1
  left_out_runs: List<Size> = given.left_out_runs.map(run => run % run_count)
  found = matrix.analyzed(Settings {
    ..given,
    min_length,
    clock_tick,
    allow_for_pace: true,
    left_out_runs,
  })

  expect found.paces.all(pace => (pace else 1.0) > 0.0 and (pace else 1.0).is_finite())
  for tables in found.tests {
    expect tables.timing.shifts.all(shift => shift.improvement.is_finite())
    for segment in tables.timing.segments {
      expect (segment.median_at_pace_1 is some(median) and median.is_finite()) == tables.is_adjusted
    }
  }
}
