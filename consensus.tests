import random

test "a minority doesn't move the consensus, however many agree with it" {
  (odd, odd_count) = (each(-600.0, 0.9, 1.1), each(1, 30, 49))
  found = consensus(List.filled(odd_count, odd) + List.filled(100 - odd_count, 1.0), 100.0 / 1e-4)
  expect (found.level, found.count) == (1.0, 100 - odd_count)
  expect found.noise.is_near(0.01, 1e-12)
}

test "two levels that are within the stated noise are averaged" {
  expect consensus([0.0, 0.0, 0.0, 1.0], 4.0).level == 0.25
}

test "noise that wasn't stated is measured, and a far 30% still doesn't count" {
  var rng = random.new(1)
  levels = List.filled_by(10_000, i => 0.05 * rng.normal() + if i < 3000 { 0.5 } else { 0.0 })
  found = consensus(levels, F64.infinity())
  expect found.level.is_near(0.0, 0.002) and found.count == 7000
}

test "a consensus is among its levels" (first: i16, rest: List<i16>, weight: u8) {
  levels = [F64(first)] + rest.map(level => F64(level))
  found = consensus(levels, F64(weight) + 1.0)
  expect levels.any(level => level <= found.level) and levels.any(level => level >= found.level)
  expect found.count >= 1
}
