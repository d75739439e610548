// Passes and failures, as independent trials with a steady failure rate in each period.

import ./history { Segment }
import ./rules
import ./series { Series }

// Holds x ln x for each count, which spares the search three logarithms for each cost.
pub type LogTable { x_ln_x: List<F64> }
  claim every x, value in @x_ln_x { identical(value, rules.x_ln_x(x)) }

// Makes a table for series of up to `max_size` observations.
pub fn LogTable.new(max_size: Size) -> LogTable {
  LogTable {
    x_ln_x: List.filled_by(max_size + 1, x => if x == 0 { 0.0 } else { F64(x) * F64(x).ln() }),
  }
}

// `totals[cut]` is the number of failures before that cut.
pub type Failures { x_ln_x: [F64], totals: List<Int> } where totals.size >= 1
  claim every x, value in @x_ln_x { identical(value, rules.x_ln_x(x)) }

pub fn Failures.new(failed: [Bool], logs: LogTable) -> Failures {
  claim result.totals.size == failed.size + 1
  claim every cut in 0..failed.size + 1 {
    result.failures_before(cut) == failed[..cut].count(it => it)
  }

  var totals = List.filled(failed.size + 1, 0)
  for i, has_failed in failed { totals[i + 1] = totals[i] + Int(has_failed) }

  Failures { x_ln_x: logs.x_ln_x, totals }
}

pub spec fn Failures.failures_before(self, cut: Int) -> Int { @totals.get(cut) else 0 }

// The observations `start..end` are the segment's passes and usable failures.
pub spec fn Failures.holds(self, start: Int, end: Int, segment: Segment) -> Bool {
  end - start == segment.passes + rules.usable_failures(segment)
    and @failures_before(end) - @failures_before(start) == rules.usable_failures(segment)
}

pub proof fn Failures.improves_by_counts(
  self,
  start: Int,
  cut: Int,
  end: Int,
  before: Segment,
  after: Segment,
) {
  require @holds(start, cut, before) and @holds(cut, end, after)
  claim if @improvement(start, cut, end) returns gain {
    identical(gain, rules.gain_from_counts(before, after))
  }
}

pub Failures is Series {
  fn size(self) -> Size { @totals.size - 1 }
  fn weight(self, start: Int, end: Int) -> F64 { F64(end - start) }

  fn mean(self, start: Int, end: Int) -> F64 {
    F64(@totals[end] - @totals[start]) / F64(end - start)
  }

  fn cost(self, start: Int, end: Int) -> F64 {
    count = end - start
    failures = @totals[end] - @totals[start]
    2.0 * (@x_ln_x[count] - @x_ln_x[failures] - @x_ln_x[count - failures])
  }

  // This is 2 ln(1 + e^(theta / 2)), written so that it can't overflow.
  fn log_partition(self, theta: F64) -> F64 {
    max(theta, 0.0) + 2.0 * (-0.5 * theta.abs()).exp().log1p()
  }

  fn mean_at(self, theta: F64) -> F64 { 1.0 / (1.0 + (-0.5 * theta).exp()) }
}
