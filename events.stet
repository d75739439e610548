// Says when the event behind a group of shifts might have come.
//
// Each member's range misses now and then, so in a large group some nearly always do, and their
// overlap misses with them. The event's range allows for as many misses as chance would bring.

import ./timeline { Confidence, Shift }

// Returns the first and last runs that are in the ranges of all but `misses` of the members.
pub fn event_range(members: [Shift], misses: Size) -> (Size, Size) {
  require misses < members.size

  // The ranges share a run, so none ends before the last has begun.
  starts = members.map(shift => shift.earliest).sorted()
  ends = members.map(shift => shift.latest).sorted()
  (starts[members.size - 1 - misses], ends[misses])
}

// Returns the least k such that, with a chance of `confidence` or more, at most k of `count` ranges
// miss. Each holds its run with that same chance.
pub fn likely_misses(count: Size, confidence: Confidence) -> Size {
  require count >= 1
  claim result < count

  // The chances of so many hits or more, and of fewer, are each summed from their own end. Taking
  // one from 1 would lose it when the confidence is near 0 or 1.
  chances = relative_chances(count, confidence)
  var fewer = List.filled(count + 1, 0.0), or_more = 0.0
  for hits in 0..count { fewer[hits + 1] = fewer[hits] + chances[hits] }
  for misses in 0..count - 1 {
    or_more += chances[count - misses]
    if or_more * (1.0 - confidence) >= fewer[count - misses] * confidence { return misses }
  }

  // One range alone holds the run often enough.
  count - 1
}

// Returns the chance of each number of hits, as a share of the likeliest number's. The chances
// themselves are too small for a float in a large group.
fn relative_chances(count: Size, confidence: Confidence) -> List<F64> {
  odds = confidence / (1.0 - confidence)
  likeliest = (F64(count + 1) * confidence).floor().to_int_clamped(0, count)
  var chances = List.filled(count + 1, 1.0)
  for hits in likeliest..count {
    chances[hits + 1] = chances[hits] * F64(count - hits) / F64(hits + 1) * odds
  }

  for hits in reverse 0..likeliest {
    chances[hits] = chances[hits + 1] * F64(hits + 1) / F64(count - hits) / odds
  }

  chances
}
