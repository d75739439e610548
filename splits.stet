// Judges each split of a series against the two periods that it separates.

import ./search
import ./series { Series }

// Returns the bounds of a series' steady periods: 0, each cut that's kept, and the series' size.
pub fn steady_bounds<S: Series>(series: S, min_length: Size, penalty: F64) -> List<Int> {
  require min_length >= 1

  keep_worthwhile(series, search.cheapest_cuts(series, min_length, penalty), penalty)
}

// Drops each cut whose improvement doesn't exceed the penalty, and adds the series' two ends. The
// search only proposes such a cut on a tie, or by rounding.
fn keep_worthwhile<S: Series>(series: S, cuts: [Int], penalty: F64) -> List<Int> {
  var bounds: List<Int> = [0]
  for cut in cuts { end_period(edit bounds, cut, series, penalty) }
  end_period(edit bounds, series.size(), series, penalty)
  bounds
}

// Dropping a cut lengthens the period after the cut before it, so that one is judged again.
fn end_period<S: Series>(edit bounds: List<Int>, end: Int, series: S, penalty: F64) {
  while bounds.size >= 2 {
    if series.improvement(bounds[bounds.size - 2], bounds[bounds.size - 1], end) > penalty { break }
    bounds.truncate(bounds.size - 1)
  }

  bounds.push(end)
}

// Returns the first and last cuts of `start..end` that fit nearly as well as `cut` does. They may
// be closer to an end than the minimum length, since that limits the tables and not the truth.
pub fn plausible_cuts<S: Series>(
  series: S,
  start: Int,
  cut: Int,
  end: Int,
  confidence: F64,
) -> (Int, Int) {
  require start < cut < end

  enough = series.improvement(start, cut, end) - allowed_shortfall(confidence)
  var first = start + 1, last = end - 1
  while first < cut and series.improvement(start, first, end) < enough { first += 1 }
  while last > cut and series.improvement(start, last, end) < enough { last -= 1 }
  (first, last)
}

// The true cut's improvement is within d of the best with a probability of about (1 - e^(-d/2))^2
// (Siegmund, 1988). The usual chi-squared limit of 3.84 would make a 95% range too narrow.
fn allowed_shortfall(confidence: F64) -> F64 { -2.0 * (-confidence.sqrt()).log1p() }
