// Measures each run's pace: how many times their usual duration its tests took.

import parallel
import ./checked_matrix { CheckedMatrix }
import ./history { History }
import ./rounds
import ./rows { Row }

// A test whose median duration is under this many clock ticks is too brief to count.
const min_ticks = 20.0

// A run with timed passes from fewer tests that count has no pace.
const min_tests = 10

pub type Pace = F64 where it.is_finite() and it > 0.0

pub data Pacing {
  // Each run's pace, if it has one.
  paces: List<Pace?>,
  // For each test, whether its durations follow the pace, and so should be divided by it.
  is_followed_by: List<Bool>,
}

// A run that's left out has no pace, and no say in which tests count or follow the pace.
pub fn measure(matrix: CheckedMatrix, tick: F64) -> Pacing {
  claim result.paces.size == matrix.row_size()
  claim result.is_followed_by.size == matrix.test_count()
  claim every run, pace in result.paces { pace is none or not matrix.is_left_out[run] }

  counted = parallel.filter(List.filled_by(matrix.test_count(), index => index), index => {
    is_long_enough(matrix.history(index), tick)
  })

  // From here on, only these runs are read.
  runs = paced_runs(counted.map(index => matrix.history(index)), matrix.is_left_out)
  var paces = List<Pace?>.filled(matrix.row_size(), none)
  var is_followed_by = List.filled(matrix.test_count(), false)
  if runs.is_empty() { return Pacing { paces, is_followed_by } }

  rows = parallel.map(counted, index => Row(matrix.history(index), runs, tick))
  var tests = List<read Row>(), indexes = List<Int>()
  for i, row in rows {
    if not row.has_passes() { continue }
    tests.push(row)
    indexes.push(counted[i])
  }

  (levels, follows) = rounds.measure(tests, runs.size, tick)
  for i, index in indexes { is_followed_by[index] = follows[i] }
  for at, level in centered(levels) {
    // Durations can be so far apart that no float holds their ratio.
    paces[runs[at]] = level.exp().clamp(F64.smallest_normal(), F64.max_value())
  }

  Pacing { paces, is_followed_by }
}

fn is_long_enough(history: History, tick: F64) -> Bool {
  history.segment(0, history.run_count()).median_duration is some(duration)
    and duration >= min_ticks * tick
}

// Returns the runs that aren't left out, and in which enough of the tests have a timed pass, in
// order.
fn paced_runs(tests: [History], is_left_out: [Bool]) -> List<Int> {
  claim every run in result { is_left_out.get(run) == false }

  // No test has a timed pass in a run that's left out, but this saves asking each one.
  kept = List.filled_by(is_left_out.size, run => run).filter(run => not is_left_out[run])
  parallel.filter(kept, run => {
    var passes = 0
    for history in tests {
      passes += Int(history.is_timed(run))
      if passes == min_tests { return true }
    }

    false
  })
}

// Moves the runs' levels so that their paces have a median of 1. Of an even number, that's the mean
// of the middle two paces, and not of their logarithms.
fn centered(levels: [F64]) -> List<F64> {
  ranked = levels.sorted()
  (low, high) = (ranked[(ranked.size - 1) / 2], ranked[ranked.size / 2])
  middle = high + (0.5 + 0.5 * (low - high).exp()).ln()
  levels.map(level => level - middle)
}
