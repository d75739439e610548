// Checks the tables that `analyze` returns against a slow, plain model of the rules in README.md
// and NOTES.md. The model calls none of the library's code, so that one slip can't change both.

import random
import ./flaky { analyze }
import ./history { Outcome, Segment }
import ./suite { Suite }
import ./timeline { Settings, Shift, Signal, Timeline }

// What one usable run says about a signal. For timing, `level` is its duration's own logarithm.
type Observation { run: Int, value: F64, weight: F64, level: F64 = 0.0, is_far: Bool = false }

fn failure_observations(outcomes: [Outcome]) -> List<Observation> {
  var observed = List<Observation>()
  for run, outcome in outcomes {
    if outcome == :skipped { continue }
    observed.push(Observation {
      run,
      value: if outcome == :failed { 1.0 } else { 0.0 },
      weight: 1.0,
    })
  }

  observed
}

fn timed_runs(outcomes: [Outcome], durations: [F64]) -> List<Int> {
  indexes(0, outcomes.size).filter(run => outcomes[run] == :passed and not durations[run].is_nan())
}

// Where several divisions cost the same, the rules allow any. `way` numbers the combinations of
// such choices, and `count` is how many combinations the choices so far have.
type Ties { way: Int, count: Int = 1 }

fn Ties.choose(edit self, divisions: [Division]) -> Division {
  chosen = @way / @count % divisions.size
  @count *= divisions.size
  divisions[chosen]
}

// Returns the observations for each way of telling the outliers apart.
fn timing_ways(
  outcomes: [Outcome],
  durations: [F64],
  settings: Settings,
) -> List<List<Observation>> {
  var ways = List<List<Observation>>(), count = 1
  while ways.size < count {
    var ties = Ties { way: ways.size }
    ways.push(timing_observations(outcomes, durations, settings, edit ties))
    count = max(count, ties.count)
  }

  ways
}

fn timing_observations(
  outcomes: [Outcome],
  durations: [F64],
  settings: Settings,
  edit ties: Ties,
) -> List<Observation> {
  runs = timed_runs(outcomes, durations)
  all = runs.map(run => max(durations[run], settings.clock_tick).ln())
  reach = min(settings.min_length, 16) - 1
  is_outlier = outliers_in(all, settings.clock_tick, reach, edit ties)
  kept = indexes(0, runs.size).filter(i => not is_outlier[i])
  rest = weighed(kept.map(i => runs[i]), kept.map(i => all[i]), settings.clock_tick, reach)
  List.filled_by(runs.size, i => {
    run = runs[i]
    like = rest.last_where(one => one.run <= run) else rest[0]
    Observation {
      run,
      value: like.value,
      weight: if like.run == run { like.weight } else { 1.0 / 1024.0 },
      level: all[i],
      is_far: is_outlier[i] or like.is_far,
    }
  })
}

fn indexes(start: Int, end: Int) -> List<Int> { List.filled_by(end - start, i => start + i) }

fn weighed(runs: [Int], levels: [F64], tick: F64, reach: Int) -> List<Observation> {
  usual = usual_noises_in(levels)
  List.filled_by(runs.size, i => {
    median = median_around(levels, i, reach)
    usual_noise = max(usual[i], 0.5 * (tick.ln() - median).exp())
    noise = max(usual_noise, noise_around(levels, i, usual_noise))
    var level = levels[i], weight = 1.0 / (noise * noise)
    if not level.is_near(median, 3.0 * noise) {
      sides = [median_around(levels, i - reach, reach), median_around(levels, i + reach, reach)]
      if not sides.any(side => level.is_near(side, 3.0 * noise)) { level = sides.sum() / 2.0 }
      weight = 1.0 / 1024.0
    } else if not level.is_near(median, 3.0 * usual_noise) {
      level = median
    }

    // The library rounds in the same way, which lets the two be compared closely.
    Observation {
      run: runs[i],
      value: ((level - median_around(levels, 0, reach)) * 1024.0).round() / 1024.0,
      weight: (weight * 1024.0).ceil() / 1024.0,
      is_far: not levels[i].is_near(median, 5.0 * usual_noise),
    }
  })
}

// Returns whether each level is one of the scattered outliers of a test that has many.
fn outliers_in(levels: [F64], tick: F64, reach: Int, edit ties: Ties) -> List<Bool> {
  if levels.is_empty() { return [] }
  core = core_noises_in(levels)
  if not spells_in(levels, core, tick, reach).has(true) { return List.filled(levels.size, false) }
  penalty = 3.0 * F64(levels.size).ln()
  noises = mixed_noises_in(levels, core, tick, penalty, edit ties)
  in_spell = spells_in(levels, noises, tick, reach)
  var found = List<Bool>()
  while found.size < levels.size {
    start = found.size
    end = indexes(start, levels.size).first_where(i => in_spell[i] != in_spell[start])
      else levels.size
    found += if in_spell[start] {
      outliers_in_spell(levels[start..end], noises[start..end], tick, penalty, edit ties)
    } else {
      List.filled(end - start, false)
    }
  }

  found
}

// Where more than a few levels stray, far is at least twice the distance that only a few exceed.
fn mixed_noises_in(
  levels: [F64],
  core: [F64],
  tick: F64,
  penalty: F64,
  edit ties: Ties,
) -> List<F64> {
  medians = List.filled_by(levels.size, i => median_around(levels, i, 9))
  strays = List.filled_by(levels.size, i => is_beyond(3.0, levels[i], medians[i], core[i], tick))
  ties.choose(cheapest_divisions(strays, 32, 3, penalty)).flat_map(((start, end)) => {
    stretch = indexes(start, end)
    few = min(stretch.size / 4 + stretch.size.isqrt(), 28 * levels.size / 100)
    farthest_first = stretch.map(i => (levels[i] - medians[i]).abs()).sorted().reversed()
    is_mixed = stretch.count(i => strays[i]) > few
    stretch.map(i => if is_mixed { max(core[i], 2.0 * farthest_first[few] / 5.0) } else { core[i] })
  })
}

// Returns whether each level is in a spell of frequent spikes.
fn spells_in(levels: [F64], noises: [F64], tick: F64, reach: Int) -> List<Bool> {
  // The far steps are paired off from the first, and each pair that's close enough is a spike.
  far_steps = indexes(1, levels.size).filter(i => {
    (a, b) = (levels[i - 1], levels[i])
    is_beyond(5.0, min(a, b), max(a, b), noises[i], tick)
  })

  var ends = List<Int>()
  for k in 1..far_steps.size {
    (before, step) = (far_steps[k - 1], far_steps[k])
    if step - before <= reach and not ends.has(before) { ends.push(step) }
  }

  // Wherever 128 runs have enough spikes, a spell goes from 64 before them to 64 after.
  var in_spell = List.filled(levels.size, false)
  for first in ends {
    nearby = ends.filter(end => first <= end < first + 128)
    if 25 * nearby.size < min(levels.size, 128) { continue }
    for i in max(first - 64, 0)..min(nearby[nearby.size - 1] + 64, levels.size) {
      in_spell[i] = true
    }
  }

  in_spell
}

fn outliers_in_spell(
  levels: [F64],
  noises: [F64],
  tick: F64,
  penalty: F64,
  edit ties: Ties,
) -> List<Bool> {
  short_medians = List.filled_by(levels.size, i => median_around(levels, i, 4))
  strays = List.filled_by(levels.size, i => {
    is_beyond(3.0, levels[i], median_around(short_medians, i, 31), noises[i], tick)
  })

  ties.choose(cheapest_divisions(strays, 1, 1, penalty)).flat_map(((start, end)) => {
    stretch = indexes(start, end)
    few = stretch.size / 4 + stretch.size.isqrt()
    own = median_around(levels[start..end], 0, stretch.size)
    far_from_own = stretch.filter(i => is_beyond(5.0, levels[i], own, noises[i], tick))
    is_scatter = stretch.count(i => strays[i]) <= few
    stretch.map(i => {
      (is_scatter or (far_from_own.size <= few and far_from_own.has(i)))
        and [i - 15, i - 5, i + 5, i + 15].all(at => {
          is_beyond(5.0, levels[i], median_around(short_medians, at, 31), noises[i], tick)
        })
    })
  })
}

fn is_beyond(deviations: F64, level: F64, center: F64, noise: F64, tick: F64) -> Bool {
  (level - center).abs() > deviations * max(noise, 0.5 * (tick.ln() - center).exp())
}

fn core_noise_in(levels: [F64]) -> F64 {
  if levels.size < 2 { return 0.01 }
  steps = steps_in(levels)
  max(steps.sorted()[(steps.size - 1) / 3] / 0.609, 0.01)
}

fn core_noises_in(levels: [F64]) -> List<F64> {
  overall = core_noise_in(levels)
  eras_in(levels, overall).flat_map(((start, end)) => {
    own = core_noise_in(levels[start..end])
    if own < overall / 2.0 or own > overall * 2.0 { return core_noises_in(levels[start..end]) }
    List.filled(end - start, own)
  })
}

// A window that would pass an end is moved back inside.
fn window(levels: [F64], start: Int, width: Int) -> List<F64> {
  size = min(width, levels.size)
  moved = start.clamp(0, levels.size - size)
  copy levels[moved..moved + size]
}

fn median_around(levels: [F64], at: Int, reach: Int) -> F64 {
  ranked = window(levels, at - reach, 2 * reach + 1).sorted()
  ranked[ranked.size / 2]
}

fn steps_in(levels: [F64]) -> List<F64> {
  List.filled_by(levels.size - 1, i => (levels[i + 1] - levels[i]).abs())
}

fn noise_in(levels: [F64]) -> F64 {
  if levels.size < 2 { return 0.0 }
  steps = steps_in(levels)
  steps.sorted()[(steps.size - 1) * 4 / 5] / 1.812
}

fn usual_noises_in(levels: [F64]) -> List<F64> {
  overall = max(noise_in(levels), 0.01)
  eras = eras_in(levels, overall)
  eras.flat_map(((start, end)) => {
    own = noise_in(levels[start..end])
    if eras.size > 1 and own < overall / 2.0 { return usual_noises_in(levels[start..end]) }
    List.filled(end - start, max(min(own, overall), 0.01))
  })
}

// An era begins at a 16th level where pairs come to differ at another rate.
fn eras_in(levels: [F64], noise: F64) -> List<(Int, Int)> {
  differ = List.filled_by(levels.size / 2, i => (levels[2 * i] - levels[2 * i + 1]).abs() > noise)
  cheapest_divisions(differ, 8, 3, 3.0 * F64(levels.size).ln())[0].map(((start, end)) => {
    (2 * start, if end == differ.size { levels.size } else { 2 * end })
  })
}

// The start and end of each stretch.
type Division = List<(Int, Int)>

// Returns each cheapest way to divide flags by their rate, those with earlier starts first. It
// tries every start for every end, in whole spans.
fn cheapest_divisions(flags: [Bool], span: Int, min_spans: Int, penalty: F64) -> List<Division> {
  trials =
    List.filled_by(flags.size, i => Observation { run: i, value: F64(Int(flags[i])), weight: 1.0 })

  // For each end, the least cost, and the stretches' starts in each way that has it.
  var least = List<F64>(), ways = List<List<List<Int>>>()
  for end in 0..=flags.size / span {
    least.push(deviance(:failure_rate, trials[..span * end]))
    ways.push([[0]])
    for start in min_spans..=end - min_spans {
      cost = least[start] + penalty + deviance(:failure_rate, trials[span * start..span * end])
      if cost < least[end] - rounding { (least[end], ways[end]) = (cost, []) }
      if cost < least[end] + rounding {
        ways[end] += ways[start].map(starts => starts + [span * start])
      }
    }
  }

  ways[ways.size - 1].map(starts => {
    List.filled_by(starts.size, i => (starts[i], starts.get(i + 1) else flags.size))
  })
}

// Returns the most noise in this block of 48 levels, the ones beside it, or the nearest 12 levels
// if they have 6 large steps.
fn noise_around(levels: [F64], at: Int, usual_noise: F64) -> F64 {
  var most = 0.0
  for start in 0..levels.size by 48 {
    if (start / 48 - at / 48).abs() > 1 { continue }
    most = max(most, noise_in(window(levels, start, 48)))
  }

  nearest = window(levels, at - 6, 12)
  large_steps = steps_in(nearest).count(step => step > 1.5 * usual_noise)
  if large_steps >= 6 { max(most, noise_in(nearest)) } else { most }
}

// Returns -2 times the log-likelihood of one steady period, an observation at a time.
fn deviance(signal: Signal, period: [Observation]) -> F64 {
  var sum = 0.0, weight = 0.0, total = 0.0
  for one in period {
    (sum, weight) = (sum + one.weight * one.value, weight + one.weight)
  }

  mean = sum / weight
  for one in period {
    total += match signal {
      :failure_rate => -2.0 * (if one.value == 1.0 { mean } else { 1.0 - mean }).ln()
      :timing => one.weight * (one.value - mean) * (one.value - mean)
    }
  }

  total
}

fn gain(signal: Signal, both: [Observation], cut: Int) -> F64 {
  deviance(signal, both) - deviance(signal, both[..cut]) - deviance(signal, both[cut..])
}

// Tries every start for every end.
fn least_cost(signal: Signal, observed: [Observation], min_length: Size, penalty: F64) -> F64 {
  var least = List.filled_by(observed.size + 1, end => deviance(signal, observed[..end]))
  for end in 0..=observed.size {
    for start in min_length..=end - min_length {
      least[end] = min(least[end], least[start] + penalty + deviance(signal, observed[start..end]))
    }
  }

  least[observed.size]
}

const rounding = 1e-6

// A cut is plausible if its shortfall d has (1 - e^(-d/2))^2 within the confidence.
fn plausible_in(signal: Signal, both: [Observation], best: F64, confidence: F64) -> List<Int> {
  indexes(1, both.size).filter(cut => {
    shortfall = max(best - gain(signal, both, cut), 0.0)
    (1.0 - (-0.5 * shortfall).exp()).powi(2) <= confidence
  })
}

// If a far outlier within 64 runs of a shift is like the other side, returns the cuts that are
// plausible by which side each of those runs is like.
fn doubtful_in(before: [Observation], after: [Observation], confidence: F64) -> List<Int> {
  (left, right) = (before.last_items(64), after.first_items(64))
  was = median_around(left.map(one => one.level), 0, 64)
  became = median_around(right.map(one => one.level), 0, 64)
  halfway = (became - was).abs() / 2.0
  if not left.any(one => one.is_far and (one.level - became).abs() <= halfway)
      and not right.any(one => one.is_far and (one.level - was).abs() <= halfway) {
    return []
  }

  trials = (left + right).map(one => {
    is_like_later = (one.level - became).abs() < (one.level - was).abs()
    Observation { run: one.run, value: F64(Int(is_like_later)), weight: 1.0 }
  })

  best = indexes(1, trials.size).map(cut => gain(:failure_rate, trials, cut)).max()
    else panic("each side has a run")
  plausible_in(:failure_rate, trials, best, confidence).map(cut => before.size - left.size + cut)
}

// How a table compares with the model. A wrong shift is given by its run.
type Verdict =
  | right
  | wrong_penalty
  | not_cheapest
  | wrong_periods(Int)
  | wrong_improvement(Int)
  | wrong_range(Int)

fn judge(found: Timeline, signal: Signal, observed: [Observation], settings: Settings) -> Verdict {
  penalty = settings.penalty else (3.0 * F64(max(observed.size, 1)).ln())
  if found.penalty != penalty { return :wrong_penalty }

  periods =
    found.segments.map(segment => observed.filter(one => segment.start <= one.run < segment.end))
  var cost = penalty * F64(found.shifts.size)
  for period in periods { cost += deviance(signal, period) }
  if not cost.is_near(least_cost(signal, observed, settings.min_length, penalty), rounding) {
    return :not_cheapest
  }

  for i, shift in found.shifts {
    (before, after) = (periods[i], periods[i + 1])
    if min(before.size, after.size) < settings.min_length or shift.run != after[0].run {
      return :wrong_periods(shift.run)
    }

    both = before + after
    improvement = gain(signal, both, before.size)
    if not shift.improvement.is_near(improvement, rounding) { return :wrong_improvement(shift.run) }

    cuts = plausible_in(signal, both, improvement, settings.confidence)
      + doubtful_in(before, after, settings.confidence)
    (first, last) = (cuts.sorted()[0], cuts.sorted()[cuts.size - 1])
    if shift.earliest != both[first - 1].run + 1 or shift.latest != both[last].run {
      return :wrong_range(shift.run)
    }
  }

  :right
}

fn expect_medians(found: Timeline, durations: [F64], timed: [Int]) {
  for segment in found.segments {
    inside = timed.filter(run => segment.start <= run < segment.end)
    ranked = inside.map(run => durations[run]).sorted()
    expect segment.timed_passes == ranked.size
    expect (segment.median_duration is none) == ranked.is_empty()
    if segment.median_duration is some(median) {
      expect median.is_near((ranked[(ranked.size - 1) / 2] + ranked[ranked.size / 2]) / 2.0, 1e-9)
    }
  }
}

fn expect_counts(found: Timeline, outcomes: [Outcome], left_out_runs: [Size]) {
  for segment in found.segments {
    runs = indexes(segment.start, segment.end)
    passes = runs.count(run => outcomes[run] == :passed and not left_out_runs.has(run))
    failed = runs.filter(run => outcomes[run] == :failed)
    expect (segment.passes, segment.failures) == (passes, failed.size)
    expect segment.left_out_failures == failed.count(run => left_out_runs.has(run))
    expect segment.skips == runs.size - passes - failed.size

    unlisted = failed.count(run => not left_out_runs.has(run))
    expect segment.failure_rate
      == if passes + unlisted == 0 { none } else { F64(unlisted) / F64(passes + unlisted) }
  }
}

fn pick(edit rng: random.Rng, choices: [F64]) -> F64 { choices[rng.below(choices.size)] }

type Sample { outcomes: List<Outcome>, durations: List<F64>, settings: Settings }

// Makes up a history whose failures, skips, durations, noise and spikes change now and then.
fn drawn_sample(seed: Int, size: Size) -> Sample {
  var rng = random.new(seed), outcomes = List<Outcome>(), durations = List<F64>()
  settings = Settings {
    min_length: rng.between(1, min(size, 20)),
    penalty: if rng.chance(0.3) { none } else { F64(rng.below(13)) },
    confidence: pick(edit rng, [0.3, 0.8, 0.95, 0.999]),
    clock_tick: pick(edit rng, [1e-6, 0.001, 0.1, 1.0]),
  }

  while outcomes.size < size {
    failure_rate = pick(edit rng, [0.0, 0.0, 0.05, 0.2, 0.5, 1.0])
    skip_rate = pick(edit rng, [0.0, 0.0, 0.0, 0.1, 0.5, 1.0])
    seconds = pick(edit rng, [0.0, 2.0, 2.0, 2.05, 2.2, 3.0, 9.0])
    noise = pick(edit rng, [0.0, 0.03, 0.03, 0.03, 0.3])
    odd_rate = pick(edit rng, [0.0, 0.03, 0.2])
    for _ in 0..min(rng.between(1, size / 3 + 1), size - outcomes.size) {
      outcomes.push(
        if rng.chance(skip_rate) {
          :skipped
        } else if rng.chance(failure_rate) {
          :failed
        } else {
          :passed
        }
      )
      usual = seconds * (noise * rng.normal()).exp()
      durations.push(
        if rng.chance(odd_rate) { pick(edit rng, [0.0, 600.0, F64.nan()]) } else { usual }
      )
    }
  }

  Sample { outcomes, durations, settings }
}

fn expect_modeled(sample: Sample) {
  Sample { durations, settings, .. } = sample
  tables = analyze(sample.outcomes, durations, durations.size, settings).tests[0]
  expect_counts(tables.failure_rate, sample.outcomes, settings.left_out_runs)
  expect_counts(tables.timing, sample.outcomes, settings.left_out_runs)

  var outcomes = copy sample.outcomes
  for run in settings.left_out_runs { outcomes[run] = :skipped }
  expect judge(tables.failure_rate, :failure_rate, failure_observations(outcomes), settings)
    == :right
  expect_medians(tables.failure_rate, durations, timed_runs(outcomes, durations))
  expect_medians(tables.timing, durations, timed_runs(outcomes, durations))
  ways = timing_ways(outcomes, durations, settings)
  expect ways.map(observed => judge(tables.timing, :timing, observed, settings)).has(:right)
}

type ShortSize = Size where 1 <= it <= 80

test "the tables of any short history match the model" (seed: u32, size: ShortSize) {
  expect_modeled(drawn_sample(seed, size))
}

// It takes this many to notice a search whose penalty is a few percent too low.
test "the tables of histories of 100 runs match the model" {
  expect_modeled(drawn_sample(each(0..400), 100))
}

test "the tables of histories with several blocks of noise match the model" {
  expect_modeled(drawn_sample(each(0..20), 360))
}

test "the tables of any short history match the model, with any runs left out" (
  seed: u32,
  size: ShortSize,
  listed: [u8],
) {
  var sample = drawn_sample(seed, size)
  sample.settings.left_out_runs = listed.map(run => Int(run) % size)
  expect_modeled(sample)
}

// Ties are too rare for the tests above. The library takes the first way in two of these histories,
// and the second way in the others.
test "the tables of histories whose outliers can be told apart in two ways match the model" {
  sample = drawn_sample(each(18999, 47299, 242223, 596547), 80)
  ways = timing_ways(sample.outcomes, sample.durations, sample.settings)
  expect ways.size == 2 and ways[0] != ways[1]
  expect_modeled(sample)
}

// Returns the mean of the middle one or two values.
fn middle_of(values: [F64]) -> F64? {
  ranked = values.sorted()
  if ranked.is_empty() { return none }
  (ranked[(ranked.size - 1) / 2] + ranked[ranked.size / 2]) / 2.0
}

fn is_about(found: F64?, expected: F64?) -> Bool {
  if found is some(a) and expected is some(b) { a.is_near(b, 1e-9 * b) } else { found == expected }
}

// The suite's table, as if its paces were the durations of a test that always passed.
fn as_timeline(found: Suite) -> Timeline {
  Timeline {
    segments: found.segments.map(segment => Segment {
      start: segment.start,
      end: segment.end,
      passes: segment.end - segment.start,
      failures: 0,
      left_out_failures: 0,
      skips: 0,
      failure_rate: 0.0,
      timed_passes: segment.paced_runs,
      median_duration: segment.median_pace,
    }),
    shifts: found.shifts.map(shift => Shift {
      test_index: 0,
      signal: :timing,
      run: shift.run,
      earliest: shift.earliest,
      latest: shift.latest,
      improvement: shift.improvement,
    }),
    penalty: found.penalty,
  }
}

fn expect_modeled_timing(
  found: Timeline,
  outcomes: [Outcome],
  durations: [F64],
  settings: Settings,
) {
  ways = timing_ways(outcomes, durations, settings)
  expect ways.map(observed => judge(found, :timing, observed, settings)).has(:right)
}

// The model doesn't say what the paces are. It checks which runs have one, their median, and all
// that's worked out from them.
test "the adjusted tables and the suite's table match the model, given the paces" {
  (seed, size) = (each(0..40), 60)
  var rng = random.new(seed), load = 1.0
  loads = List.filled_by(size, _ => {
    if rng.chance(0.1) { load = pick(edit rng, [0.5, 1.0, 1.1, 3.0]) }
    load
  })

  rows = List.filled_by(28, t => {
    row = drawn_sample(100 * seed + t, size)
    Sample { ..row, durations: List.filled_by(size, run => row.durations[run] * loads[run]) }
  })

  settings = Settings { ..rows[0].settings, allow_for_pace: true }
  (outcomes, durations) = (rows.flat_map(row => row.outcomes), rows.flat_map(row => row.durations))
  found = analyze(outcomes, durations, size, settings)
  plain = analyze(outcomes, durations, size, Settings { ..settings, allow_for_pace: false })

  timed = rows.map(row => timed_runs(row.outcomes, row.durations))
  counting = indexes(0, rows.size).filter(t => {
    middle_of(timed[t].map(run => rows[t].durations[run])) is some(median)
      and median >= 20.0 * settings.clock_tick
  })

  for run, pace in found.paces {
    expect (pace is not none) == (counting.count(t => timed[t].has(run)) >= 10)
  }

  paces = found.paces.map(pace => pace else F64.nan())
  expect is_about(middle_of(paces.filter(pace => not pace.is_nan())) else 1.0, 1.0)

  (whole, passes) =
    (as_timeline(found.suite else panic("no suite")), List.filled(size, Outcome.passed))
  expect_modeled_timing(whole, passes, paces, Settings { ..settings, clock_tick: 1e-300 })
  expect_medians(whole, paces, timed_runs(passes, paces))

  for t, tables in found.tests {
    expect tables.failure_rate == plain.tests[t].failure_rate
    if not tables.is_adjusted {
      expect tables.timing == plain.tests[t].timing
      continue
    }

    adjusted = List.filled_by(size, run => rows[t].durations[run] / paces[run])
    usable = timed_runs(rows[t].outcomes, adjusted)
    expect counting.has(t) and not usable.is_empty()
    expect_modeled_timing(tables.timing, rows[t].outcomes, adjusted, settings)
    expect_medians(tables.timing, rows[t].durations, timed[t])
    for segment in tables.timing.segments {
      inside = usable.filter(run => segment.start <= run < segment.end)
      expect is_about(segment.median_at_pace_1, middle_of(inside.map(run => adjusted[run])))
    }
  }
}
