test "the likely misses are those that exact arithmetic gives" {
  (count, confidence, misses) = each(
    (2, 0.95, 1),
    (3, 0.95, 1),
    (100, 0.95, 9),
    (100, 0.8, 23),
    (20_000, 0.95, 1051),
    (20_000, 0.25, 14_959),
    (20_000, 0.5.powi(20), 19_997),
    (20_000, 1.0 - 0.5.powi(20), 3),
    (20_000, 1.0 - 0.5.powi(53), 1),
    (2, 1.0 - 0.5.powi(53), 1),
    (20_000, 1e-300, 19_999),
    (2, 5e-324, 1),
  )
  expect likely_misses(count, confidence) == misses
}

// Returns the chance of each number of misses, by adding one range at a time.
fn chances_of_misses(count: Size, confidence: F64) -> List<F64> {
  var chances: List<F64> = [1.0]
  for _ in 0..count {
    (if_it_holds, if_it_misses) = (chances + [0.0], [0.0] + chances)
    chances = List.filled_by(if_it_holds.size, misses => {
      confidence * if_it_holds[misses] + (1.0 - confidence) * if_it_misses[misses]
    })
  }

  chances
}

type Count = Size where 1 <= it <= 300
type PerMille = Int where 1 <= it <= 999

test "the likely misses are the fewest that are as likely as the confidence" (
  count: Count,
  per_mille: PerMille,
) {
  confidence = F64(per_mille) / 1000.0
  (misses, chances) = (likely_misses(count, confidence), chances_of_misses(count, confidence))

  // An exact tie may round either way.
  expect chances[..misses].sum() < confidence + 1e-12
  expect chances[..misses + 1].sum() >= confidence - 1e-12
}
