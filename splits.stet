// Judges each split of a series against the two periods that it separates.

import ./search
import ./series { Series }

// Returns the penalty for a history with so many usable runs. BIC would charge 2 ln n, for a
// split's place and its new level. Across thousands of tests, that lets through too many false
// shifts.
//
// The caller's penalty replaces this only in the tables. The searches for eras, for outliers and
// for the pace always use it, since a false split there can make a false shift too. No rule needs
// them to agree with the tables, so any of them could be given a penalty of its own.
pub fn default_penalty(usable_runs: Size) -> F64 {
  if usable_runs == 0 { 0.0 } else { 3.0 * F64(usable_runs).ln() }
}

// Returns the bounds of a series' steady periods: 0, each cut that's kept, and the series' size.
pub fn steady_bounds<S: Series>(series: S, min_length: Size, penalty: F64) -> List<Int> {
  require min_length >= 1
  claim result.size >= 2 and result[0] == 0 and result[result.size - 1] == series.size()
  claim result.size == 2 or are_apart(result, min_length)
  claim are_worthwhile(result, series, penalty)

  keep_worthwhile(series, search.cheapest_cuts(series, min_length, penalty), penalty)
}

pub spec fn are_apart(bounds: [Int], min_length: Int) -> Bool {
  every i in 1..bounds.size { bounds[i - 1] + min_length <= bounds[i] }
}

pub spec fn are_worthwhile<S: Series>(bounds: [Int], series: S, penalty: F64) -> Bool {
  every i in 2..bounds.size {
    series.improvement(bounds[i - 2], bounds[i - 1], bounds[i]) > penalty
  }
}

// Drops each cut whose improvement doesn't exceed the penalty, and adds the series' two ends. The
// search only proposes such a cut on a tie, or by rounding.
fn keep_worthwhile<S: Series>(series: S, cuts: [Int], penalty: F64) -> List<Int> {
  claim result.size >= 2 and result[0] == 0 and result[result.size - 1] == series.size()
  claim are_worthwhile(result, series, penalty)
  claim result.size <= cuts.size + 2

  // Dropping a cut never shortens a period.
  claim every length: Size {
    if are_apart([0] + cuts + [series.size()], length) { are_apart(result, length) }
  }

  var bounds: List<Int> = [0]
  for i, cut in cuts {
    invariant bounds.size <= i + 1
    invariant bounds.last() == if i == 0 { 0 } else { cuts[i - 1] }

    // Every cut that's been kept so far is worthwhile between its present neighbors.
    invariant bounds.size >= 1 and bounds[0] == 0 and are_worthwhile(bounds, series, penalty)

    end_period(edit bounds, cut, series, penalty)
  }

  end_period(edit bounds, series.size(), series, penalty)
  bounds
}

// Dropping a cut lengthens the period after the cut before it, so that one is judged again.
fn end_period<S: Series>(edit bounds: List<Int>, end: Int, series: S, penalty: F64) {
  proved require bounds.size >= 1 and are_worthwhile(bounds, series, penalty)
  claim 2 <= bounds.size <= (old bounds).size + 1
  claim bounds == (old bounds)[..bounds.size - 1] + [end]
  claim are_worthwhile(bounds, series, penalty)

  while bounds.size >= 2 {
    if series.improvement(bounds[bounds.size - 2], bounds[bounds.size - 1], end) > penalty { break }
    bounds.truncate(bounds.size - 1)
  }

  bounds.push(end)
}

// Returns the first and last cuts of `start..end` that fit nearly as well as `cut` does. They may
// be closer to an end than the minimum length, since that limits the tables and not the truth.
pub fn plausible_cuts<S: Series>(
  series: S,
  start: Int,
  cut: Int,
  end: Int,
  confidence: F64,
) -> (Int, Int) {
  require start < cut < end
  claim start < result.0 <= cut <= result.1 < end

  // The range leaves out no plausible cut, and is no wider than it has to be.
  spec best = series.improvement(start, cut, end)
  claim every other in start + 1..end {
    result.0 <= other <= result.1
      or falls_short(series.improvement(start, other, end), best, confidence)
  }

  claim result.0 == cut
    or not falls_short(series.improvement(start, result.0, end), best, confidence)
  claim result.1 == cut
    or not falls_short(series.improvement(start, result.1, end), best, confidence)

  enough = series.improvement(start, cut, end) - allowed_shortfall(confidence)
  var first = start + 1, last = end - 1
  while first < cut and series.improvement(start, first, end) < enough { first += 1 }
  while last > cut and series.improvement(start, last, end) < enough { last -= 1 }
  (first, last)
}

// The improvement is more than -2 ln(1 - sqrt(confidence)) below the best.
spec fn falls_short(improvement: F64, best: F64, confidence: F64) -> Bool {
  improvement < best - -2.0 * (-confidence.sqrt()).log1p()
}

// The true cut's improvement is within d of the best with a probability of about (1 - e^(-d/2))^2
// (Siegmund, 1988). The usual chi-squared limit of 3.84 would make a 95% range too narrow.
fn allowed_shortfall(confidence: F64) -> F64 { -2.0 * (-confidence.sqrt()).log1p() }
