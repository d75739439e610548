// One test's timed passes in the runs that have a pace. `at` is a position among those runs.
//
// Measuring the pace goes through them a dozen times, and a test may be absent from most runs. So
// each has a bit, and the rest aren't visited.

import ./history { History }

// The number of runs whose bits are in one word.
pub const strip_size = 64

pub type Row { durations: [F64], runs: [Int], tick: F64, timed: List<u64> }

pub fn Row.new(history: History, runs: [Int], tick: F64) -> Row {
  var timed = List.filled(runs.size.ceil_div(strip_size), u64(0))
  for at, run in runs {
    if history.is_timed(run) { timed[at / strip_size] |= u64(1) << (at % strip_size) }
  }

  Row { durations: history.durations, runs, tick, timed }
}

pub fn Row.has_passes(self) -> Bool { @timed.any(bits => bits != 0) }

pub fn Row.has_pass(self, at: Int) -> Bool {
  (@timed[at / strip_size] >> (at % strip_size)) & 1 == 1
}

// Visits the position of each timed pass, in order.
pub fn Row.each_pass(self, visit: fn(Int)) {
  for strip in 0..@timed.size { @each_pass_in(strip, visit) }
}

pub inline fn Row.each_pass_in(self, strip: Int, visit: fn(Int)) {
  var bits = @timed[strip]
  while bits != 0 {
    visit(strip * strip_size + bits.trailing_zeros())
    bits &= bits - 1
  }
}

// Returns a timed pass's duration, which counts as at least a tick.
pub fn Row.duration(self, at: Int) -> F64 { max(@durations[@runs[at]], @tick) }

// Returns the logarithm of that.
pub fn Row.level(self, at: Int) -> F64 { @duration(at).ln() }
