// Checks the tables that `analyze` returns against a slow, plain model of NOTES.md. The model calls
// none of the library's code, so that one slip can't change both.

import random
import ./flaky { analyze }
import ./history { Outcome }
import ./timeline { Settings, Signal, Timeline }

// What one usable run says about a signal.
type Observation { run: Int, value: F64, weight: F64 }

fn failure_observations(outcomes: [Outcome]) -> List<Observation> {
  var observed = List<Observation>()
  for run, outcome in outcomes {
    if outcome == :skipped { continue }
    observed.push(Observation {
      run,
      value: if outcome == :failed { 1.0 } else { 0.0 },
      weight: 1.0,
    })
  }

  observed
}

fn timing_observations(
  outcomes: [Outcome],
  durations: [F64],
  settings: Settings,
) -> List<Observation> {
  runs = List
    .filled_by(outcomes.size, run => run)
    .filter(run => outcomes[run] == :passed and not durations[run].is_nan())
  levels = runs.map(run => max(durations[run], settings.clock_tick).ln())
  reach = min(settings.min_length, 16) - 1
  usual = usual_noises_in(levels)
  List.filled_by(runs.size, i => {
    median = median_around(levels, i, reach)
    usual_noise = max(usual[i], 0.5 * (settings.clock_tick.ln() - median).exp())
    noise = max(usual_noise, noise_around(levels, i, usual_noise))
    var level = levels[i], weight = 1.0 / (noise * noise)
    if not level.is_near(median, 3.0 * noise) {
      sides = [median_around(levels, i - reach, reach), median_around(levels, i + reach, reach)]
      if not sides.any(side => level.is_near(side, 3.0 * noise)) { level = sides.sum() / 2.0 }
      weight = 1.0 / 1024.0
    } else if not level.is_near(median, 3.0 * usual_noise) {
      level = median
    }

    // The library rounds in the same way, which lets the two be compared closely.
    Observation {
      run: runs[i],
      value: ((level - median_around(levels, 0, reach)) * 1024.0).round() / 1024.0,
      weight: (weight * 1024.0).ceil() / 1024.0,
    }
  })
}

// A window that would pass an end is moved back inside.
fn window(levels: [F64], start: Int, width: Int) -> List<F64> {
  size = min(width, levels.size)
  moved = start.clamp(0, levels.size - size)
  copy levels[moved..moved + size]
}

fn median_around(levels: [F64], at: Int, reach: Int) -> F64 {
  ranked = window(levels, at - reach, 2 * reach + 1).sorted()
  ranked[ranked.size / 2]
}

fn steps_in(levels: [F64]) -> List<F64> {
  List.filled_by(levels.size - 1, i => (levels[i + 1] - levels[i]).abs())
}

fn noise_in(levels: [F64]) -> F64 {
  if levels.size < 2 { return 0.0 }
  steps = steps_in(levels)
  steps.sorted()[(steps.size - 1) * 4 / 5] / 1.812
}

fn usual_noises_in(levels: [F64]) -> List<F64> {
  overall = max(noise_in(levels), 0.01)
  eras = eras_in(levels, overall)
  eras.flat_map(((start, end)) => {
    own = noise_in(levels[start..end])
    if eras.size > 1 and own < overall / 2.0 { return usual_noises_in(levels[start..end]) }
    List.filled(end - start, max(min(own, overall), 0.01))
  })
}

// Tries every start for every end, at each 16th level, for the rate at which pairs differ.
fn eras_in(levels: [F64], noise: F64) -> List<(Int, Int)> {
  pairs = List.filled_by(levels.size / 2, i => {
    differ = (levels[2 * i] - levels[2 * i + 1]).abs() > noise
    Observation { run: 2 * i, value: if differ { 1.0 } else { 0.0 }, weight: 1.0 }
  })

  // For each end, the least cost and the starts of the eras that have it.
  var best = List<(F64, List<Int>)>()
  for end in 0..=levels.size / 16 {
    best.push((deviance(:failure_rate, pairs[..8 * end]), [0]))
    for start in 3..=end - 3 {
      last = deviance(:failure_rate, pairs[8 * start..8 * end])
      cost = best[start].0 + 3.0 * F64(levels.size).ln() + last
      if cost < best[end].0 - rounding { best[end] = (cost, best[start].1 + [16 * start]) }
    }
  }

  starts = best[best.size - 1].1
  List.filled_by(starts.size, i => (starts[i], starts.get(i + 1) else levels.size))
}

// Returns the most noise in this block of 48 levels, the ones beside it, or the nearest 12 levels
// if they have 6 large steps.
fn noise_around(levels: [F64], at: Int, usual_noise: F64) -> F64 {
  var most = 0.0
  for start in 0..levels.size by 48 {
    if (start / 48 - at / 48).abs() > 1 { continue }
    most = max(most, noise_in(window(levels, start, 48)))
  }

  nearest = window(levels, at - 6, 12)
  large_steps = steps_in(nearest).count(step => step > 1.5 * usual_noise)
  if large_steps >= 6 { max(most, noise_in(nearest)) } else { most }
}

// Returns -2 times the log-likelihood of one steady period, an observation at a time.
fn deviance(signal: Signal, period: [Observation]) -> F64 {
  var sum = 0.0, weight = 0.0, total = 0.0
  for one in period {
    (sum, weight) = (sum + one.weight * one.value, weight + one.weight)
  }

  mean = sum / weight
  for one in period {
    total += match signal {
      :failure_rate => -2.0 * (if one.value == 1.0 { mean } else { 1.0 - mean }).ln()
      :timing => one.weight * (one.value - mean) * (one.value - mean)
    }
  }

  total
}

fn gain(signal: Signal, both: [Observation], cut: Int) -> F64 {
  deviance(signal, both) - deviance(signal, both[..cut]) - deviance(signal, both[cut..])
}

// Tries every start for every end.
fn least_cost(signal: Signal, observed: [Observation], min_length: Size, penalty: F64) -> F64 {
  var least = List.filled_by(observed.size + 1, end => deviance(signal, observed[..end]))
  for end in 0..=observed.size {
    for start in min_length..=end - min_length {
      least[end] = min(least[end], least[start] + penalty + deviance(signal, observed[start..end]))
    }
  }

  least[observed.size]
}

const rounding = 1e-6

fn expect_modeled(found: Timeline, signal: Signal, observed: [Observation], settings: Settings) {
  penalty = settings.penalty else (3.0 * F64(max(observed.size, 1)).ln())
  expect found.penalty == penalty

  periods =
    found.segments.map(segment => observed.filter(one => segment.start <= one.run < segment.end))
  var cost = penalty * F64(found.shifts.size)
  for period in periods { cost += deviance(signal, period) }
  expect cost.is_near(least_cost(signal, observed, settings.min_length, penalty), rounding)

  for i, shift in found.shifts {
    (before, after) = (periods[i], periods[i + 1])
    expect min(before.size, after.size) >= settings.min_length
    expect shift.run == after[0].run

    both = before + after
    improvement = gain(signal, both, before.size)
    expect shift.improvement.is_near(improvement, rounding)

    // A cut is plausible if its shortfall d has (1 - e^(-d/2))^2 within the confidence.
    plausible = List.filled_by(both.size - 1, at => at + 1).filter(cut => {
      shortfall = max(improvement - gain(signal, both, cut), 0.0)
      (1.0 - (-0.5 * shortfall).exp()).powi(2) <= settings.confidence
    })

    expect shift.earliest == both[plausible[0] - 1].run + 1
    expect shift.latest == both[plausible[plausible.size - 1]].run
  }
}

fn expect_medians(found: Timeline, durations: [F64], timed: [Observation]) {
  for segment in found.segments {
    inside = timed.filter(one => segment.start <= one.run < segment.end)
    ranked = inside.map(one => durations[one.run]).sorted()
    expect segment.timed_passes == ranked.size
    expect (segment.median_duration is none) == ranked.is_empty()
    if segment.median_duration is some(median) {
      expect median.is_near((ranked[(ranked.size - 1) / 2] + ranked[ranked.size / 2]) / 2.0, 1e-9)
    }
  }
}

fn pick(edit rng: random.Rng, choices: [F64]) -> F64 { choices[rng.below(choices.size)] }

// Makes up a history whose failures, skips, durations, noise and spikes change now and then.
fn expect_history_modeled(seed: Int, size: Size) {
  var rng = random.new(seed), outcomes = List<Outcome>(), durations = List<F64>()
  settings = Settings {
    min_length: rng.between(1, min(size, 20)),
    penalty: if rng.chance(0.3) { none } else { F64(rng.below(13)) },
    confidence: pick(edit rng, [0.3, 0.8, 0.95, 0.999]),
    clock_tick: pick(edit rng, [1e-6, 0.001, 0.1, 1.0]),
  }

  while outcomes.size < size {
    failure_rate = pick(edit rng, [0.0, 0.0, 0.05, 0.2, 0.5, 1.0])
    skip_rate = pick(edit rng, [0.0, 0.0, 0.0, 0.1, 0.5, 1.0])
    seconds = pick(edit rng, [0.0, 2.0, 2.0, 2.05, 2.2, 3.0, 9.0])
    noise = pick(edit rng, [0.0, 0.03, 0.03, 0.03, 0.3])
    odd_rate = pick(edit rng, [0.0, 0.03, 0.2])
    for _ in 0..min(rng.between(1, size / 3 + 1), size - outcomes.size) {
      outcomes.push(
        if rng.chance(skip_rate) {
          :skipped
        } else if rng.chance(failure_rate) {
          :failed
        } else {
          :passed
        }
      )
      usual = seconds * (noise * rng.normal()).exp()
      durations.push(
        if rng.chance(odd_rate) { pick(edit rng, [0.0, 600.0, F64.nan()]) } else { usual }
      )
    }
  }

  tables = analyze(outcomes, durations, size, settings).tests[0]
  timed = timing_observations(outcomes, durations, settings)
  expect_modeled(tables.failure_rate, :failure_rate, failure_observations(outcomes), settings)
  expect_modeled(tables.timing, :timing, timed, settings)
  expect_medians(tables.failure_rate, durations, timed)
  expect_medians(tables.timing, durations, timed)
}

type ShortSize = Size where 1 <= it <= 80

test "the tables of any short history match the model" (seed: u32, size: ShortSize) {
  expect_history_modeled(seed, size)
}

// It takes this many to notice a search whose penalty is a few percent too low.
test "the tables of histories of 100 runs match the model" {
  expect_history_modeled(each(0..400), 100)
}

test "the tables of histories with several blocks of noise match the model" {
  expect_history_modeled(each(0..20), 360)
}
