// Says when the event behind a group of shifts might have come.
//
// Each member's range misses now and then, so in a large group some nearly always do, and their
// overlap misses with them. The event's range allows for as many misses as chance would bring.

import sorted/numbers
import ./timeline { Confidence, Shift }

pub spec fn ranges_holding(run: Int, shifts: [Shift]) -> Int {
  shifts.count(shift => shift.earliest <= run <= shift.latest)
}

// The runs from `first` to `last` are just those in the ranges of all but `misses` of the members.
pub spec fn allows_misses(first: Int, last: Int, members: [Shift], misses: Int) -> Bool {
  every run: Int {
    (first <= run <= last) == (ranges_holding(run, members) >= members.size - misses)
  }
}

// Returns the first and last runs that are in the ranges of all but `misses` of the members. The
// ranges share a run.
pub fn event_range(members: [Shift], misses: Size) -> (Size, Size) {
  require misses < members.size
  proved require every a in members {
    every b in members { a.earliest <= b.latest }
  }

  claim allows_misses(result.0, result.1, members, misses)

  // No range ends before the last has begun, so the two ends can be found apart.
  first = ranked(members.map(shift => Int(shift.earliest)), members.size - 1 - misses)
  last = ranked(members.map(shift => Int(shift.latest)), misses)
  prove every run: Int {
    ranges_holding(run, members) == min(
      members.count(shift => shift.earliest <= run),
      members.count(shift => run <= shift.latest),
    )
  }

  (first, last)
}

// Returns the run that would be at `rank` if they were sorted.
fn ranked(take runs: List<Int>, rank: Size) -> Int {
  require rank < runs.size
  claim every run: Int {
    (result <= run) == ((old runs).count(it => it <= run) > rank)
  }

  claim every run: Int {
    (run <= result) == ((old runs).count(it => run <= it) >= (old runs).size - rank)
  }

  numbers.sort_ints(edit runs)
  prove every run: Int { (runs[rank] <= run) == (runs.count(it => it <= run) > rank) } by {
    counts_around(runs, rank, run)
  }

  runs[rank]
}

proof fn counts_around(runs: [Int], rank: Int, run: Int) {
  require 0 <= rank < runs.size
  require every i in 1..runs.size { runs[i - 1] <= runs[i] }
  claim (runs[rank] <= run) == (runs.count(it => it <= run) > rank)
  claim (run <= runs[rank]) == (runs.count(it => run <= it) >= runs.size - rank)

  // The runs up to `rank` are at most the one there, and the rest are at least that.
  prove every i in 0..rank + 1 { runs[i] <= runs[rank] }

  if run > runs[rank] { prove runs[..rank + 1].count(it => run <= it) == 0 }
}

// Returns the least k such that, with a chance of `confidence` or more, at most k of `count` ranges
// miss. Each holds its run with that same chance.
pub fn likely_misses(count: Size, confidence: Confidence) -> Size {
  require count >= 1
  claim result < count

  // The chances of so many hits or more, and of fewer, are each summed from their own end. Taking
  // one from 1 would lose it when the confidence is near 0 or 1.
  chances = relative_chances(count, confidence)
  var fewer = List.filled(count + 1, 0.0), or_more = 0.0
  for hits in 0..count { fewer[hits + 1] = fewer[hits] + chances[hits] }
  for misses in 0..count - 1 {
    or_more += chances[count - misses]
    if or_more * (1.0 - confidence) >= fewer[count - misses] * confidence { return misses }
  }

  // One range alone holds the run often enough.
  count - 1
}

// Returns the chance of each number of hits, as a share of the likeliest number's. The chances
// themselves are too small for a float in a large group.
fn relative_chances(count: Size, confidence: Confidence) -> List<F64> {
  odds = confidence / (1.0 - confidence)
  likeliest = (F64(count + 1) * confidence).floor().to_int_clamped(0, count)
  var chances = List.filled(count + 1, 1.0)
  for hits in likeliest..count {
    chances[hits + 1] = chances[hits] * F64(count - hits) / F64(hits + 1) * odds
  }

  for hits in reverse 0..likeliest {
    chances[hits] = chances[hits + 1] * F64(hits + 1) / F64(count - hits) / odds
  }

  chances
}
