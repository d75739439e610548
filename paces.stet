// Measures each run's pace: how many times their usual duration its tests took.
//
// The work is done in logarithms, where a duration is its test's level plus its run's. Runs with no
// pace are left out, so `at` is a position among the others.

import parallel
import sorted
import ./history { History }

// A test whose median duration is under this many clock ticks is too brief to count.
const min_ticks = 20.0

// A run with timed passes from fewer tests that count has no pace.
const min_tests = 10

// The matrix has a row for each test, so it's read this many runs at a time.
const strip_size = 64

pub data Pacing {
  // Each run's pace, if it has one.
  paces: List<F64?>,
  // For each test, whether its durations follow the pace, and so should be divided by it.
  is_followed_by: List<Bool>,
}

pub fn measure(histories: [History], tick: F64) -> Pacing {
  run_count = histories.first()?.outcomes.size else 0
  counts = parallel.map(histories, history => is_long_enough(history, tick))
  var tests = List<History>()
  for index, history in histories {
    if counts[index] { tests.push(history) }
  }

  panel = Panel { tests, runs: paced_runs(tests, run_count), tick }
  var paces = List<F64?>.filled(run_count, none)
  is_followed_by = List.filled_by(histories.size, index => {
    counts[index] and panel.runs.any(run => histories[index].is_timed(run))
  })

  if panel.runs.is_empty() { return Pacing { paces, is_followed_by } }
  for at, level in centered(panel.rough_levels()) {
    // Durations can be so far apart that no float holds their ratio.
    paces[panel.runs[at]] = level.exp().clamp(F64.smallest_normal(), F64.max_value())
  }

  Pacing { paces, is_followed_by }
}

fn is_long_enough(history: History, tick: F64) -> Bool {
  history.segment(0, history.outcomes.size).median_duration is some(duration)
    and duration >= min_ticks * tick
}

// Returns the runs in which enough of the tests have a timed pass, in order.
fn paced_runs(tests: [History], run_count: Size) -> List<Int> {
  var passes = List.filled(run_count, 0), runs = List<Int>()
  for history in tests {
    for run in 0..run_count { passes[run] += Int(history.is_timed(run)) }
  }

  for run, count in passes {
    if count >= min_tests { runs.push(run) }
  }

  runs
}

// Moves the runs' levels so that their paces have a median of 1. Of an even number, that's the mean
// of the middle two paces, and not of their logarithms.
fn centered(levels: [F64]) -> List<F64> {
  ranked = levels.sorted()
  (low, high) = (ranked[(ranked.size - 1) / 2], ranked[ranked.size / 2])
  middle = high + (0.5 + 0.5 * (low - high).exp()).ln()
  levels.map(level => level - middle)
}

// The tests that count, and the runs that have a pace.
type Panel { tests: [History], runs: List<Int>, tick: F64 }

// Returns the logarithm of a timed pass's duration.
fn Panel.level(self, test_index: Int, at: Int) -> F64? {
  (history, run) = (@tests[test_index], @runs[at])
  if history.is_timed(run) { max(history.durations[run], @tick).ln() } else { none }
}

// Returns the runs' levels, as if no test had ever changed.
fn Panel.rough_levels(self) -> List<F64> {
  usual = parallel.filled_by(@tests.size, test_index => {
    median(List.filled_by(@runs.size, at => @level(test_index, at)).filter_map(level => level))
  })

  strips = parallel.filled_by(@runs.size.ceil_div(strip_size), strip => {
    (start, end) = (strip * strip_size, min((strip + 1) * strip_size, @runs.size))
    var excesses = List.filled(end - start, List<F64>())
    for test_index, own in usual {
      for at in start..end {
        if @level(test_index, at) is some(level) and own is some(expected) {
          excesses[at - start].push(level - expected)
        }
      }
    }

    excesses.map(levels => median(levels) else panic("a run with a pace has timed passes"))
  })

  strips.flat_map(levels => levels)
}

fn median(values: [F64]) -> F64? { sorted.quantiles(values, [0.5]).map(medians => medians[0]) }
