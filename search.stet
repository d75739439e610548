// Finds the cheapest way to divide a series, by dynamic programming over where its last period
// starts.
//
// PELT's rule alone drops a start only after a real change, so it takes quadratic time on a steady
// test, which is the usual kind. This search also drops a start if, at every level that the last
// period might have, one of two rivals is as cheap. That's the DUST rule of Runge, Truong and
// Querné. It leaves a few dozen starts, and never changes the least cost.

import ./series { Series }

// A place where the last period might start. `paid` is the least cost of all that's before it,
// with the penalty for splitting there.
type Start { cut: Int, paid: F64 }

// Trying to drop a start takes much longer than pricing it, so that's done only this often.
const steps_per_pruning = 16

// Returns the cuts, in order, that minimize the periods' costs plus `penalty` for each cut, among
// those that leave at least `min_length` observations in each period.
pub fn cheapest_cuts<S: Series>(series: S, min_length: Size, penalty: F64) -> List<Int> {
  require min_length >= 1
  claim every cut in result { min_length <= cut <= series.size() - min_length }
  claim every i in 1..result.size { result[i - 1] + min_length <= result[i] }

  size = series.size()
  if size < 2 * min_length { return [] }

  // For each end, the least cost of all that's before it, and where the last period then starts.
  var least = List.filled(size + 1, 0.0), last_start = List.filled(size + 1, 0)
  var starts: List<Start> = [Start { cut: 0, paid: 0.0 }]
  for end in min_length..size + 1 {
    invariant every start in starts { can_start(start.cut, end, min_length) }

    // A start can't stand in for another until its own period is long enough, so it joins late.
    cut = end - min_length
    if cut >= min_length {
      newest = Start { cut, paid: least[cut] + penalty }
      if cut % steps_per_pruning == 0 { prune(edit starts, newest, series) }
      starts.push(newest)
    }

    (least[end], last_start[end]) = cheapest_start(starts, end, series)
  }

  trace_back(last_start, min_length)
}

// A period that starts at a cut has to be long enough, and so does what's before it.
spec fn can_start(cut: Int, end: Int, min_length: Int) -> Bool {
  cut == 0 or min_length <= cut <= end - min_length
}

// Returns the least cost up to `end`, and the earliest start that has it.
fn cheapest_start<S: Series>(starts: [Start], end: Int, series: S) -> (F64, Int) {
  claim result.1 == 0 or any start in starts { start.cut == result.1 }

  var least = F64.infinity(), best = 0
  for start in starts {
    cost = start.paid + series.cost(start.cut, end)
    if cost < least { (least, best) = (cost, start.cut) }
  }

  (least, best)
}

fn trace_back(last_start: [Int], min_length: Size) -> List<Int> {
  proved require every at, start in last_start { can_start(start, at, min_length) }
  claim every cut in result { min_length <= cut <= last_start.size - 1 - min_length }
  claim every i in 1..result.size { result[i - 1] + min_length <= result[i] }

  var cuts = List<Int>(), cut = last_start[last_start.size - 1]
  while cut > 0 {
    invariant 0 <= cut and can_start(cut, last_start.size - 1, min_length)
    invariant cuts.is_empty() or can_start(cut, cuts[cuts.size - 1], min_length)

    cuts.push(cut)
    cut = last_start[cut]
  }

  cuts.reverse()
  cuts
}

// Drops starts that can never again be the only cheapest, whatever is observed later.
fn prune<S: Series>(edit starts: List<Start>, newest: Start, series: S) {
  claim every start in starts {
    any was in old starts { was.cut == start.cut }
  }

  var kept = 0
  for i in 0..starts.size {
    start = starts[i]
    if start.paid + series.cost(start.cut, newest.cut) >= newest.paid { continue }  // PELT's rule
    if kept > 0 and not beats_both(starts[kept - 1], start, newest, series) { continue }
    starts[kept] = start
    kept += 1
  }

  starts.truncate(kept)
}

// Returns whether there's a theta at which `start` is cheaper than both rivals, given that there's
// one at which it's cheaper than `newer`. Later observations add the same loss to all three.
//
// With A as the log partition, `start` is cheaper
//   than `newer` where A(theta) < mean_after * theta + rate_after, and
//   than `older` where A(theta) > mean_before * theta + rate_before.
// So A has to pass between two lines. There's only room for that on one side of their crossing, and
// it does so if it dips below the first line on that side.
fn beats_both<S: Series>(older: Start, start: Start, newer: Start, series: S) -> Bool {
  mean_before = series.mean(older.cut, start.cut)
  mean_after = series.mean(start.cut, newer.cut)
  rate_before = (start.paid - older.paid) / series.weight(older.cut, start.cut)
  rate_after = (newer.paid - start.paid) / series.weight(start.cut, newer.cut)
  rise = mean_after - mean_before
  if rise == 0.0 { return rate_before < rate_after }

  // A is convex, so the best theta on that side is the best of all, or else the crossing itself.
  crossing = (rate_before - rate_after) / rise
  if (mean_after - series.mean_at(crossing)) * rise > 0.0 { return true }
  series.log_partition(crossing) - mean_after * crossing < rate_after
}
