// Splits durations into each test's own level and each run's, which add up to their logarithms.
//
// Each part is measured with the other taken out. Runs with no pace are left out, so `at` is a
// position among the others.

import parallel
import sorted
import ./consensus { Estimate, Poll, consensus }
import ./history { History }
import ./splits
import ./timeline { Settings, default_penalty }
import ./timings { Timings, min_noise }

// The matrix has a row for each test, so it's read this many runs at a time.
const strip_size = 64

// The caller's minimum length and penalty say which shifts to report, and mustn't change the pace.
const min_length = Settings {}.min_length

// The tests that count, and the runs that have a pace. Each has a timed pass with one of the other.
pub data Panel { tests: [History], runs: [Int], tick: F64 }

// Returns the level of each run.
pub fn Panel.run_levels(self) -> List<F64> { @refined(@rough()) }

// Returns the logarithm of a timed pass's duration.
fn Panel.level(self, test_index: Int, at: Int) -> F64? {
  (history, run) = (@tests[test_index], @runs[at])
  if history.is_timed(run) { max(history.durations[run], @tick).ln() } else { none }
}

// Measures the runs as if no test had ever changed.
fn Panel.rough(self) -> List<F64> {
  usual = parallel.filled_by(@tests.size, test_index => {
    levels = List.filled_by(@runs.size, at => @level(test_index, at)).filter_map(level => level)
    medians = sorted.quantiles(levels, [0.5]) else panic("a test has a timed pass")
    Estimate { level: medians[0], noise: min_noise, count: levels.size }
  })

  @beyond((test_index, _) => usual[test_index])
}

// Measures the runs again, against each test's own steady periods.
fn Panel.refined(self, run_levels: [F64]) -> List<F64> {
  periods = parallel.filled_by(@tests.size, test_index => @own(test_index, run_levels).periods())
  @beyond((test_index, at) => {
    own = periods[test_index]
    own[own.partition_point(period => period.start <= at) - 1].usual
  })
}

// Returns how far each run's passes are beyond what's `usual` for their tests at that position.
fn Panel.beyond(self, usual: pure fn(Int, Int) -> Estimate) -> List<F64> {
  strips = parallel.filled_by(@runs.size.ceil_div(strip_size), strip => {
    (start, end) = (strip * strip_size, min((strip + 1) * strip_size, @runs.size))
    var polls = List.filled(end - start, Poll {})
    for test_index in 0..@tests.size {
      for at in start..end {
        level = @level(test_index, at) else continue
        expected = usual(test_index, at)
        polls[at - start].add(level - expected.level, 1.0 / (expected.noise * expected.noise))
      }
    }

    polls.map(poll => consensus(poll.levels, poll.weight).level)
  })

  strips.flat_map(levels => levels)
}

// One test's timed passes, with the runs' levels taken out. The series says how noisy they are.
type Own { positions: List<Int>, levels: List<F64>, series: Timings }

fn Panel.own(self, test_index: Int, run_levels: [F64]) -> Own {
  tick_level = @tick.ln()
  var positions = List<Int>(), levels = List<F64>()
  for at, run_level in run_levels {
    level = @level(test_index, at) else continue
    positions.push(at)
    levels.push(max(level - run_level, tick_level))
  }

  Own { positions, levels, series: Timings.of_levels(levels, tick_level, min_length) }
}

fn Own.usual(self, start: Int, end: Int) -> Estimate {
  consensus(@levels[start..end], @series.weight(start, end))
}

// What's usual for a test from one position on.
type Period { start: Int, usual: Estimate }

fn Own.periods(self) -> List<Period> {
  bounds = splits.steady_bounds(@series, min_length, default_penalty(@levels.size))
  List.filled_by(bounds.size - 1, i => Period {
    start: @positions[bounds[i]],
    usual: @usual(bounds[i], bounds[i + 1]),
  })
}
