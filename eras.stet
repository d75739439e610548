// Finds where a test's durations became more or less noisy, with the search that finds its shifts.
//
// Each pair of runs is a trial, which "fails" if the two differ by much. The pairs don't overlap,
// so those trials are independent, and steady noise of any shape gives them a steady failure rate.

import ./failures { Failures, LogTable }
import ./series { Series }
import ./splits

// An era needs no exact edge, so it's made of whole spans, which makes this search a short one.
const pairs_per_span = 8
const span_size = 2 * pairs_per_span
const min_spans = 3

// Returns the bounds of the eras: 0, each place where pairs that differ by more than `noise` become
// more or less common, and the number of levels.
pub fn era_bounds(levels: [F64], noise: F64) -> List<Int> {
  require not levels.is_empty()

  differ = List.filled_by(levels.size / 2, i => not levels[2 * i].is_near(levels[2 * i + 1], noise))
  logs = LogTable(differ.size)
  spans = Spans { pairs: Failures(differ, logs) }
  bounds = splits.steady_bounds(spans, min_spans, 3.0 * F64(levels.size).ln())

  // The last era also takes the runs that are left over.
  bounds[..bounds.size - 1].map(span => span * span_size) + [levels.size]
}

// The trials, with a cut only between one span and the next.
type Spans { pairs: Failures }

Spans is Series {
  fn size(self) -> Size { @pairs.size() / pairs_per_span }

  fn weight(self, start: Int, end: Int) -> F64 {
    @pairs.weight(start * pairs_per_span, end * pairs_per_span)
  }

  fn mean(self, start: Int, end: Int) -> F64 {
    @pairs.mean(start * pairs_per_span, end * pairs_per_span)
  }

  fn cost(self, start: Int, end: Int) -> F64 {
    @pairs.cost(start * pairs_per_span, end * pairs_per_span)
  }

  fn log_partition(self, theta: F64) -> F64 { @pairs.log_partition(theta) }
  fn mean_at(self, theta: F64) -> F64 { @pairs.mean_at(theta) }
}
