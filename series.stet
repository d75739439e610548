// A series of observations, and what it costs to treat a stretch of them as one steady period.
//
// A cost is a deviance: -2 times the log-likelihood at the best level for that stretch, less any
// terms that no split changes. A *cut* is a position between observations, from 0 to the size.

// Weighted observations from an exponential family with one parameter. At the natural parameter
// `theta`, a stretch loses `weight * (log_partition(theta) - mean * theta)`.
pub trait Series {
  size(self) -> Size
  weight(self, start: Int, end: Int) -> F64
  mean(self, start: Int, end: Int) -> F64

  // The stretch's least loss at any theta.
  cost(self, start: Int, end: Int) -> F64

  // A convex function, scaled so that a loss is a deviance.
  log_partition(self, theta: F64) -> F64

  // The slope of `log_partition`, which is the mean that theta stands for.
  mean_at(self, theta: F64) -> F64

  // The first and last cuts that a split's range has to take in, whatever they cost.
  doubtful_cuts(self, _start: Int, cut: Int, _end: Int, _confidence: F64) -> (Int, Int) {
    (cut, cut)
  }
}

// Returns how much less `start..end` costs when it's split at `cut`.
pub fn Series.improvement(self, start: Int, cut: Int, end: Int) -> F64 {
  // Rounding could otherwise make a split between equal halves beat a penalty of zero.
  if @mean(start, cut) == @mean(cut, end) { return 0.0 }
  @cost(start, end) - @cost(start, cut) - @cost(cut, end)
}
