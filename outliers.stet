// Finds the far outliers of a test that has many, such as passes that were served from a cache.
//
// A few spikes are easy to tell from the durations around them. Many would be measured as noise,
// and here and there would outnumber the rest by chance. So they're found first, by a noise and a
// median that they can't sway much.

import sorted
import ./eras { noises_by_era, rough_bounds }
import ./failures { Failures, LogTable }
import ./medians { running_medians }
import ./noise { core_noise, far_deviations, max_deviations, tick_noise }
import ./splits

// Spikes are frequent where a window has one for every 25 of its runs.
const rate_window = 128
const runs_per_spike = 25

// At one in five, outliers are the majority of fewer than one in ten million windows of this
// radius.
const wide_radius = 31

// Outliers make so wide a median change well before or after a shift. Taking it of short medians
// brings that down to a few runs.
const short_radius = 4

// A level is compared with the wide medians this many runs away. The outer two amply cover that
// lag, and the inner two are for a short period. The run's own median is left out, because at a
// shift it passes through any outlier that's between the two levels.
const median_offsets = [-15, -5, 5, 15]

// A second speed is measured from a median that's narrow enough to follow brief periods.
const speed_radius = 9

// It's sought in batches of runs so long that a brief noisy stretch doesn't pass for one.
const speed_batch_size = 32

// Outliers are at most this much of a history. That leaves room for chance under the 30% at which
// they're a second speed.
const max_outlier_percent = 28

// Returns whether each level is an outlier to set aside. Some level isn't, if there are any. A
// spike lasts for at most `longest_spike` levels.
pub fn frequent_outliers(levels: [F64], tick_level: F64, longest_spike: Size) -> List<Bool> {
  if levels.is_empty() { return [] }
  var is_outlier = List.filled(levels.size, false)
  core = Scale { noises: core_noises(levels), tick_level }
  if spells(spike_ends(levels, core, longest_spike), levels.size).is_empty() { return is_outlier }

  // Those spikes may be a second speed, so they're sought again by a noise that allows for one.
  penalty = splits.default_penalty(levels.size)
  noises = mixed_noises(levels, core, penalty)
  spikes = spike_ends(levels, Scale { noises, tick_level }, longest_spike)
  for spell in spells(spikes, levels.size) {
    Spell { start, end } = spell
    scale = Scale { noises: noises[start..end], tick_level }
    for i, is_set_aside in scattered(levels[start..end], scale, penalty) {
      is_outlier[start + i] = is_set_aside
    }
  }

  is_outlier
}

// The standard deviation of the ordinary levels at each run.
type Scale { noises: [F64], tick_level: F64 }

fn Scale.exceeds(self, deviations: F64, at: Int, level: F64, center: F64) -> Bool {
  distance = (level - center).abs()
  distance > deviations * @noises[at] and distance > deviations * tick_noise(center, @tick_level)
}

// Returns where each far spike ends. A far step begins one, and another within `longest_spike` ends
// it, so the two edges of a period aren't counted.
fn spike_ends(levels: [F64], scale: Scale, longest_spike: Size) -> List<Int> {
  var ends = List<Int>(), began: Int? = none
  for i in 1..levels.size {
    (low, high) = (min(levels[i - 1], levels[i]), max(levels[i - 1], levels[i]))
    if not scale.exceeds(far_deviations, i, low, high) { continue }
    if began is some(start) and i - start <= longest_spike {
      ends.push(i)
      began = none
    } else {
      began = i
    }
  }

  ends
}

// A part of a history in which spikes are frequent, with half a window on each side.
type Spell { start: Int, end: Int }

fn spells(spikes: [Int], size: Size) -> List<Spell> {
  enough = min(rate_window, size).ceil_div(runs_per_spike)
  var found = List<Spell>()
  for i in enough..=spikes.size {
    (first, last) = (spikes[i - enough], spikes[i - 1])
    if last - first >= rate_window { continue }
    (start, end) = (max(first - rate_window / 2, 0), min(last + rate_window / 2, size))
    if edit found.last() is some(latest) and start <= latest.end {
      latest.end = end
    } else {
      found.push(Spell { start, end })
    }
  }

  found
}

// Returns whether each level is far from those around it, and isn't part of a brief period or of a
// noisy stretch. Those have to stand out from chance by `penalty`.
fn scattered(levels: [F64], scale: Scale, penalty: F64) -> List<Bool> {
  // Beside a shift, an ordinary level is near the median on its own side.
  medians = running_medians(running_medians(levels, short_radius), wide_radius)
  var is_outlier = List.filled_by(levels.size, i => {
    median_offsets.all(offset => {
      scale.exceeds(far_deviations, i, levels[i], medians[(i + offset).clamp(0, levels.size - 1)])
    })
  })

  // A brief period strays from so wide a median too, but its runs come thicker than chance would
  // have them. The limit here is nearer, or a period that's barely far would pass for scatter.
  strays = List.filled_by(levels.size, i => scale.exceeds(max_deviations, i, levels[i], medians[i]))
  logs = LogTable(levels.size)
  bounds = splits.steady_bounds(Failures(strays, logs), 1, penalty)
  for next in 1..bounds.size {
    (start, end) = (bounds[next - 1], bounds[next])
    if are_few(strays[start..end]) { continue }

    // The stretch may have a level of its own, with outliers from that. If not, it's just noisy.
    own = levels[start..end].sorted()[(end - start) / 2]
    is_far = List.filled_by(end - start, i => {
      scale.exceeds(far_deviations, start + i, levels[start + i], own)
    })

    has_level = are_few(is_far)
    for i in start..end {
      is_outlier[i] = is_outlier[i] and has_level and is_far[i - start]
    }
  }

  is_outlier
}

fn are_few(flags: [Bool]) -> Bool { flags.count(it => it) <= few_of(flags.size) }

// The limit is a quarter, and room for chance, so that one in five is safely under it.
fn few_of(size: Size) -> Size { size / 4 + size.isqrt() }

// Returns the core noises, raised wherever more than a few levels are at a second speed. That's
// settled over long stretches, since a spell alone may have few of them by chance.
fn mixed_noises(levels: [F64], core: Scale, penalty: F64) -> List<F64> {
  medians = running_medians(levels, speed_radius)
  strays = List.filled_by(levels.size, i => core.exceeds(max_deviations, i, levels[i], medians[i]))
  bounds = rough_bounds(strays, speed_batch_size, penalty)
  var noises = List<F64>()
  for next in 1..bounds.size {
    (start, end) = (bounds[next - 1], bounds[next])
    few = min(few_of(end - start), levels.size * max_outlier_percent / 100)
    if strays[start..end].count(it => it) <= few {
      noises.extend(core.noises[start..end])
      continue
    }

    // Only a few are farther out than the second speed, and it takes twice that distance to be far.
    var distances = List.filled_by(end - start, i => (levels[start + i] - medians[start + i]).abs())
    sorted.select_nth(edit distances, few, (a, b) => a > b)
    least = 2.0 * distances[few] / far_deviations
    for i in start..end { noises.push(max(core.noises[i], least)) }
  }

  noises
}

// Returns the noise of each level's era. If it varied by block, the same outliers could be set
// aside in one block and kept in the next, and the difference would look like a shift.
fn core_noises(levels: [F64]) -> List<F64> { noises_by_era(levels, core_noise, :uncapped) }
