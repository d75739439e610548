// Finds the level that most of a set of noisy measurements agree on.
//
// A median would lean toward the rest. If 30% of the tests slow down, it moves by over half their
// noise, which is a plain shift in a long history.

import sorted/numbers
import ./noise { far_deviations, max_deviations }

// The mean of `count` measurements, each with a standard deviation of `noise`.
pub data Estimate { level: F64, noise: F64, count: Size }

// Returns the inverse of the level's variance.
pub fn Estimate.weight(self) -> F64 { F64(@count) / (@noise * @noise) }

pub fn Estimate.moved(self, by: F64) -> Estimate { Estimate { ..self, level: @level + by } }

// Returns the mean of the levels that are near the closest majority of them. `weight` is the sum of
// their inverse variances. If that majority is more spread out, its spread is taken as the noise.
pub fn consensus(take levels: List<F64>, weight: F64) -> Estimate {
  require not levels.is_empty()

  numbers.sort_floats(edit levels)
  half = levels.size / 2
  var first = 0
  for i in 1..levels.size - half {
    if levels[i + half] - levels[i] < levels[first + half] - levels[first] { first = i }
  }

  // Half of normal noise lies in a band of 1.349 standard deviations.
  noise = max((levels[first + half] - levels[first]) / 1.349, (F64(levels.size) / weight).sqrt())
  center = levels[first + half / 2]
  start = levels.partition_point(level => level < center - max_deviations * noise)
  end = levels.partition_point(level => level <= center + max_deviations * noise)
  Estimate { level: levels[start..end].sum() / F64(end - start), noise, count: end - start }
}

// Measurements of one level, gathered for a consensus.
pub data Poll { levels: List<F64> = [], weight: F64 = 0.0 }

pub fn Poll.add(edit self, level: F64, weight: F64) {
  @levels.push(level)
  @weight += weight
}

pub fn Poll.outcome(self) -> Estimate? {
  if @levels.is_empty() { none } else { consensus(@levels, @weight) }
}

// Among fewer levels than this, outliers at one in five are sometimes the majority.
const small_poll = 30

// Like `outcome`, but if a small poll's majority doesn't agree, and the half that's nearest to 0
// agrees on something far from it, then the rest were outliers.
pub fn Poll.outcome_despite_outliers(self) -> Estimate? {
  found = try @outcome()
  stated = (F64(@levels.size) / @weight).sqrt()
  if @levels.size >= small_poll or found.noise <= 2.0 * stated { return found }

  half = @levels.size.ceil_div(2)
  nearest = @levels.sorted_by(level => level.abs())
  usual = consensus(nearest[..half], @weight * F64(half) / F64(@levels.size))
  is_plain =
    usual.noise <= 2.0 * stated and not usual.level.is_near(found.level, far_deviations * stated)
  if is_plain { usual } else { found }
}
