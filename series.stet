// A series of observations, and what it costs to treat a stretch of them as one steady period.
//
// A cost is a deviance: -2 times the log-likelihood at the best level for that stretch, less any
// terms that no split changes. A *cut* is a position between observations, from 0 to the size.

// An exponential family with one parameter. At the natural parameter `theta`, a stretch loses
// `count * log_partition(theta) - sum * theta`.
pub trait Model {
  // The least loss at any theta.
  cost(self, count: Int, sum: Int) -> F64

  // A convex function, scaled so that a loss is a deviance.
  log_partition(self, theta: F64) -> F64

  // The slope of `log_partition`, which is the mean that theta stands for.
  mean_at(self, theta: F64) -> F64
}

// Observations that are 1 for a failure and 0 for a pass.
pub type Bernoulli { x_ln_x: List<F64> }

// Makes a model for series of up to `max_size` observations. Its table spares the search three
// logarithms for each cost.
pub fn Bernoulli.new(max_size: Size) -> Bernoulli {
  Bernoulli {
    x_ln_x: List.filled_by(max_size + 1, x => if x == 0 { 0.0 } else { F64(x) * F64(x).ln() }),
  }
}

pub Bernoulli is Model {
  fn cost(self, count: Int, sum: Int) -> F64 {
    2.0 * (@x_ln_x[count] - @x_ln_x[sum] - @x_ln_x[count - sum])
  }

  // This is 2 ln(1 + e^(theta / 2)), written so that it can't overflow.
  fn log_partition(self, theta: F64) -> F64 {
    max(theta, 0.0) + 2.0 * (-0.5 * theta.abs()).exp().log1p()
  }

  fn mean_at(self, theta: F64) -> F64 { 1.0 / (1.0 + (-0.5 * theta).exp()) }
}

// `totals[cut]` is the sum of the observations before that cut.
pub type Series<M: Model> { pub readonly model: read M, pub readonly totals: List<Int> }
  where totals.size >= 1

pub fn Series.new(model: M, values: [Int]) -> Series<M> {
  var totals: List<Int> = [0], total = 0
  totals.reserve(values.size)
  for value in values {
    total += value
    totals.push(total)
  }

  Series { model, totals }
}

pub fn Series.size(self) -> Size { @totals.size - 1 }

pub fn Series.mean(self, start: Int, end: Int) -> F64 {
  F64(@totals[end] - @totals[start]) / F64(end - start)
}

pub fn Series.cost(self, start: Int, end: Int) -> F64 {
  @model.cost(end - start, @totals[end] - @totals[start])
}

// Returns how much less `start..end` costs when it's split at `cut`.
pub fn Series.improvement(self, start: Int, cut: Int, end: Int) -> F64 {
  // Rounding could otherwise make a split between equal halves beat a penalty of zero.
  if @mean(start, cut) == @mean(cut, end) { return 0.0 }
  @cost(start, end) - @cost(start, cut) - @cost(cut, end)
}
