import random

test "an era begins at the batch nearest to where the noise changed" {
  var rng = random.new(each(0..5))
  levels = List.filled_by(1007, i => rng.normal() * if 320 <= i < 640 { 0.01 } else { 1.0 })
  expect era_bounds(levels, 0.1) == [0, 320, 640, 1007]
}

// Spikes are kept in one era and set aside in another, so a false era could make a false shift.
test "steady noise is seldom divided, however many spikes it has" {
  spike_rate = each(0.0, 0.11, 0.3)
  var rng = random.new(1), divided = 0
  for _ in 0..4000 {
    levels = List.filled_by(400, _ => rng.normal() + if rng.chance(spike_rate) { 9.0 } else { 0.0 })
    if era_bounds(levels, 2.0).size > 2 { divided += 1 }
  }

  expect divided <= 4  // About 1 in 2,500 is.
}
