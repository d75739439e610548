// Durations, as normal noise around a steady logarithm in each period.
//
// Real durations have spikes, are rounded by a clock, and are noisier in some years than in others.
// None of those is a shift, so each duration is judged against the ones around it.

import ./eras { noises_by_era }
import ./lookalikes
import ./medians { running_medians }
import ./noise { far_deviations, max_deviations, min_noise, noise_of, tick_noise }
import ./outliers { frequent_outliers }
import ./series { Series }

// A longer burst is never a spike, whatever the minimum length.
const max_spike_length = 15

// Noise is measured in blocks of this many runs.
const noise_block_size = 48

// A stretch that's too short for a block to notice is measured in a patch of this many.
const patch_size = 12

// Logarithms and weights are rounded to whole numbers of these units, which keeps their running
// totals exact, so that stretches with equal durations have equal means.
const level_unit = 1.0 / 1024.0
const weight_unit = 1.0 / 1024.0

// The sums of the weights, and of the weighted logarithms, of the durations before a cut.
type Totals { weight: F64, level: F64 }

pub type Timings {
  totals: List<Totals>,
  // Each duration's own logarithm, whatever it counts as.
  levels: List<F64>,
  // Whether each was set aside, or is far from the median around it.
  is_far: List<Bool>,
} where totals.size >= 1

// `durations` are finite and not negative. One that's shorter than the clock's `tick` counts as a
// tick. A burst of fewer than `min_length` durations can't be a period, so it's treated as a spike.
pub fn Timings.new(durations: [F64], tick: F64, min_length: Size) -> Timings {
  require min_length >= 1
  claim result.totals.size == durations.size + 1

  Timings.of_levels(durations.map(duration => max(duration, tick).ln()), tick.ln(), min_length)
}

// The same, from the durations' logarithms. None is under the tick's.
pub fn Timings.of_levels(take levels: List<F64>, tick_level: F64, min_length: Size) -> Timings {
  require min_length >= 1
  claim result.totals.size == (old levels).size + 1

  longest_spike = min(min_length - 1, max_spike_length)
  is_outlier = frequent_outliers(levels, tick_level, longest_spike)
  var rest = List<F64>()
  for i, level in levels {
    if not is_outlier[i] { rest.push(level) }
  }

  readings = weigh(rest, tick_level, longest_spike)
  var totals = List.filled(levels.size + 1, Totals { weight: 0.0, level: 0.0 }), used = 0
  var is_far = List.filled(levels.size, false)
  for i in 0..levels.size {
    // An outlier repeats the reading before it with the least weight, which only breaks ties.
    used += Int(not is_outlier[i])
    reading = readings[max(used - 1, 0)]
    weight = if is_outlier[i] { weight_unit } else { reading.weight }
    is_far[i] = is_outlier[i] or reading.is_far
    totals[i + 1] = Totals {
      weight: totals[i].weight + weight,
      level: totals[i].level + weight * reading.level,
    }
  }

  Timings { totals, levels, is_far }
}

// What a duration counts as, how much, and whether it's far from the median around it.
type Reading { level: F64, weight: F64, is_far: Bool }

// Judges each level against the median around it, in a window where a spike is always a minority.
fn weigh(levels: [F64], tick_level: F64, longest_spike: Size) -> List<Reading> {
  medians = running_medians(levels, radius: longest_spike)
  usual = usual_noises(levels)
  noises = local_noises(levels)
  List.filled_by(levels.size, i => {
    level = levels[i]
    usual_noise = max(usual[i], tick_noise(medians[i], tick_level))
    noise = max(usual_noise, max(noises[i], patch_noise(levels, i, usual_noise)))

    deviation = (level - medians[i]).abs()
    full_weight = (1.0 / (noise * noise * weight_unit)).ceil() * weight_unit
    (counted, weight) = if deviation <= max_deviations * usual_noise {
      (level, full_weight)
    } else if deviation <= max_deviations * noise {
      // Local noise doesn't excuse a spike. They would then be kept where they happen to be many,
      // and dropped elsewhere, and the difference would look like a shift. But here the median has
      // to speak for them, or a shift in a noisy stretch would be missed.
      (medians[i], full_weight)
    } else {
      // Spikes drag the median too, so it can't stand in for them. The least weight only breaks
      // ties.
      (before, after) =
        (medians[max(i - longest_spike, 0)], medians[min(i + longest_spike, levels.size - 1)])
      (tie_breaker(level, before, after, max_deviations * noise), weight_unit)
    }

    // Measuring from the first median keeps the totals small, and changes no improvement.
    Reading {
      level: ((counted - medians[0]) / level_unit).round() * level_unit,
      weight,
      is_far: deviation > far_deviations * usual_noise,
    }
  })
}

// Returns the level that a spike counts as, given the medians on either side of it. Beside a shift,
// real spikes can make an ordinary duration look like one, and it should stay on its own side.
fn tie_breaker(level: F64, before: F64, after: F64, limit: F64) -> F64 {
  is_ordinary = level.is_near(before, limit) or level.is_near(after, limit)
  if is_ordinary { level } else { 0.5 * (before + after) }
}

pub Timings is Series {
  fn size(self) -> Size { @totals.size - 1 }
  fn weight(self, start: Int, end: Int) -> F64 { @totals[end].weight - @totals[start].weight }

  fn mean(self, start: Int, end: Int) -> F64 {
    (@totals[end].level - @totals[start].level) / @weight(start, end)
  }

  fn cost(self, start: Int, end: Int) -> F64 {
    sum = @totals[end].level - @totals[start].level
    -sum * sum / @weight(start, end)
  }

  fn log_partition(self, theta: F64) -> F64 { 0.25 * theta * theta }
  fn mean_at(self, theta: F64) -> F64 { 0.5 * theta }

  fn doubtful_cuts(self, start: Int, cut: Int, end: Int, confidence: F64) -> (Int, Int) {
    lookalikes.doubtful_cuts(@levels, @is_far, start, cut, end, confidence)
  }
}

// Returns the noise that each level is taken to have at least. That's the whole history's, unless
// the level's own era is quieter, since a noisy year mustn't hide the shifts in a quiet one. A few
// blocks wouldn't do in place of an era, as they can be quiet by luck.
fn usual_noises(levels: [F64]) -> List<F64> {
  noises_by_era(levels, era => max(noise_of(era), min_noise), :capped)
}

// Estimates each level's standard deviation. Noise may set in anywhere in a block, so a block takes
// the greatest of its own and its neighbors'.
fn local_noises(levels: [F64]) -> List<F64> {
  // The last block overlaps the one before it, since a longer one would dilute the latest runs.
  last = levels.size.ceil_div(noise_block_size) - 1
  measured = List.filled_by(last + 1, block => {
    noise_of(levels.first_items((block + 1) * noise_block_size).last_items(noise_block_size))
  })

  List.filled_by(levels.size, i => {
    block = i / noise_block_size
    max(measured[block], max(measured[max(block - 1, 0)], measured[min(block + 1, last)]))
  })
}

// Returns the noise in the patch around `at` if most of its steps are large, and otherwise 0. The
// few large steps of a shift or a spike mustn't count as noise.
fn patch_noise(levels: [F64], at: Size, usual_noise: F64) -> F64 {
  patch = levels.first_items(max(at + patch_size / 2, patch_size)).last_items(patch_size)
  var large_steps = 0
  for i in 1..patch.size {
    large_steps += Int((patch[i] - patch[i - 1]).abs() > 1.5 * usual_noise)
  }

  if large_steps >= patch_size / 2 { noise_of(patch) } else { 0.0 }
}
