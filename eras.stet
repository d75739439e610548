// Finds where a test's durations became more or less noisy, with the search that finds its shifts.
//
// Each pair of runs is a trial, which "fails" if the two differ by much. The pairs don't overlap,
// so those trials are independent, and steady noise of any shape gives them a steady failure rate.

import ./failures { Failures, LogTable }
import ./series { Series }
import ./splits

// An era needs no exact edge, so it's made of whole spans, which makes this search a short one.
const pairs_per_span = 8
const min_spans = 3

// Returns the bounds of the eras: 0, each place where pairs that differ by more than `noise` become
// more or less common, and the number of levels.
pub fn era_bounds(levels: [F64], noise: F64) -> List<Int> {
  require not levels.is_empty()

  differ = List.filled_by(levels.size / 2, i => not levels[2 * i].is_near(levels[2 * i + 1], noise))
  bounds = rough_bounds(differ, pairs_per_span, 3.0 * F64(levels.size).ln())

  // The last era also takes a run that's in no pair.
  bounds[..bounds.size - 1].map(pair => 2 * pair) + [levels.size]
}

// Returns 0, each place where trials come to fail at another rate, and the number of trials.
// They're divided only between spans, and the last stretch takes those that are left over.
pub fn rough_bounds(failed: [Bool], span_size: Size, penalty: F64) -> List<Int> {
  require span_size >= 1

  logs = LogTable(failed.size)
  spans = Spans { trials: Failures(failed, logs), span_size }
  bounds = splits.steady_bounds(spans, min_spans, penalty)
  bounds[..bounds.size - 1].map(span => span * span_size) + [failed.size]
}

// The trials, with a cut only between one span and the next.
type Spans { trials: Failures, span_size: Size } where span_size >= 1

Spans is Series {
  fn size(self) -> Size { @trials.size() / @span_size }

  fn weight(self, start: Int, end: Int) -> F64 {
    @trials.weight(start * @span_size, end * @span_size)
  }

  fn mean(self, start: Int, end: Int) -> F64 { @trials.mean(start * @span_size, end * @span_size) }
  fn cost(self, start: Int, end: Int) -> F64 { @trials.cost(start * @span_size, end * @span_size) }
  fn log_partition(self, theta: F64) -> F64 { @trials.log_partition(theta) }
  fn mean_at(self, theta: F64) -> F64 { @trials.mean_at(theta) }
}
