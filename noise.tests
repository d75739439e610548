import random

test "noise is measured well, even across a shift" {
  var rng = random.new(1)
  levels = List.filled_by(4000, i => F64(i / 1000) + 0.1 * rng.normal())
  expect noise_of(levels).is_near(0.1, 0.005)
}
