// Judges each split of a series against the two periods that it separates.

import ./search
import ./series { Model, Series }

// Returns the bounds of a series' steady periods: 0, each cut that's kept, and the series' size.
pub fn steady_bounds<M: Model>(series: Series<M>, min_length: Size, penalty: F64) -> List<Int> {
  require min_length >= 1

  keep_worthwhile(series, search.cheapest_cuts(series, min_length, penalty), penalty)
}

// Drops each cut whose improvement doesn't exceed the penalty, and adds the series' two ends. The
// search only proposes such a cut on a tie, or by rounding.
fn keep_worthwhile<M: Model>(series: Series<M>, cuts: [Int], penalty: F64) -> List<Int> {
  var bounds: List<Int> = [0]
  for cut in cuts { end_period(edit bounds, cut, series, penalty) }
  end_period(edit bounds, series.size(), series, penalty)
  bounds
}

// Dropping a cut lengthens the period after the cut before it, so that one is judged again.
fn end_period<M: Model>(edit bounds: List<Int>, end: Int, series: Series<M>, penalty: F64) {
  while bounds.size >= 2 {
    if series.improvement(bounds[bounds.size - 2], bounds[bounds.size - 1], end) > penalty { break }
    bounds.truncate(bounds.size - 1)
  }

  bounds.push(end)
}
