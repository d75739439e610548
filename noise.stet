// Measures how much levels vary, and says how far apart two have to be to differ.
//
// A level is the logarithm of a duration, so a noise of 0.05 is a standard deviation of about 5%.

import sorted

// Durations are taken to vary by at least 1%, so that constant ones aren't infinitely precise.
pub const min_noise = 0.01

// A duration that's more standard deviations than this from the median around it is a spike. If it
// were only clipped, a burst of spikes would still add up to a shift.
pub const max_deviations = 3.0

// Two levels are far apart if they differ by more standard deviations than this.
pub const far_deviations = 5.0

// A duration that's rounded up one time and down the next varies by up to half a tick.
pub fn tick_noise(level: F64, tick_level: F64) -> F64 { 0.5 * (tick_level - level).exp() }

// Measures noise by the steps from one level to the next, which a shift barely affects. In normal
// noise, four steps in five are under 1.812 standard deviations. The median step would overlook a
// second, slower mode that a third of the runs fall into.
pub fn noise_of(levels: [F64]) -> F64 { ranked_step(levels, 4, 5) / 1.812 }

// Measures noise by the smallest steps, which outliers don't reach. In normal noise, one step in
// three is under 0.609 standard deviations.
pub fn core_noise(levels: [F64]) -> F64 { max(ranked_step(levels, 1, 3) / 0.609, min_noise) }

// Returns the size that `part` in `whole` of the steps from one level to the next are under.
pub fn ranked_step(levels: [F64], part: Size, whole: Size) -> F64 {
  if levels.size < 2 { return 0.0 }
  var steps = List.filled_by(levels.size - 1, i => (levels[i + 1] - levels[i]).abs())
  rank = (steps.size - 1) * part / whole
  sorted.select_nth(edit steps, rank, (a, b) => a < b)
  steps[rank]
}
