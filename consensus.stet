// Finds the level that most of a set of noisy measurements agree on.
//
// A median would lean toward the rest. If 30% of the tests slow down, it moves by over half their
// noise, which is a plain shift in a long history.

import sorted/numbers
import ./timings { max_deviations }

// The mean of `count` measurements, each with a standard deviation of `noise`.
pub data Estimate { level: F64, noise: F64, count: Size }

// Returns the inverse of the level's variance.
pub fn Estimate.weight(self) -> F64 { F64(@count) / (@noise * @noise) }

pub fn Estimate.moved(self, by: F64) -> Estimate { Estimate { ..self, level: @level + by } }

// Returns the mean of the levels that are near the closest majority of them. `weight` is the sum of
// their inverse variances. If that majority is more spread out, its spread is taken as the noise.
pub fn consensus(take levels: List<F64>, weight: F64) -> Estimate {
  require not levels.is_empty()

  numbers.sort_floats(edit levels)
  half = levels.size / 2
  var first = 0
  for i in 1..levels.size - half {
    if levels[i + half] - levels[i] < levels[first + half] - levels[first] { first = i }
  }

  // Half of normal noise lies in a band of 1.349 standard deviations.
  noise = max((levels[first + half] - levels[first]) / 1.349, (F64(levels.size) / weight).sqrt())
  center = levels[first + half / 2]
  start = levels.partition_point(level => level < center - max_deviations * noise)
  end = levels.partition_point(level => level <= center + max_deviations * noise)
  Estimate { level: levels[start..end].sum() / F64(end - start), noise, count: end - start }
}

// Measurements of one level, gathered for a consensus.
pub data Poll { levels: List<F64> = [], weight: F64 = 0.0 }

pub fn Poll.add(edit self, level: F64, weight: F64) {
  @levels.push(level)
  @weight += weight
}

pub fn Poll.outcome(self) -> Estimate? {
  if @levels.is_empty() { none } else { consensus(@levels, @weight) }
}
