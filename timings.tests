import random
import ./splits

// Returns the cuts that the default settings find.
fn cuts_of(durations: [F64]) -> List<Int> {
  bounds = splits.steady_bounds(Timings(durations, 0.001, 10), 10, 3.0 * F64(durations.size).ln())
  bounds[1..bounds.size - 1]
}

test "a quieter era has a usual noise of its own, and a noisier one doesn't" {
  var rng = random.new(1)
  quiet = each(0.02, 0.3, 0.6)
  levels = List.filled_by(4000, i => rng.normal() * if i < 3000 { 1.0 } else { quiet })
  noises = usual_noises(levels)
  expect noises[1000] == noise_of(levels)
  expect noises[3500].is_near(quiet, 0.1 * quiet)
}

test "a split's improvement in timing is its squared z score" {
  // These have the least noise, 1%, and the logarithms differ by 1/8.
  series = Timings(List.filled(20, 2.0) + List.filled(30, 2.0 * 0.125.exp()), 0.001, 10)
  z = 0.125 / (0.01 * (1.0 / 20.0 + 1.0 / 30.0).sqrt())
  expect series.improvement(0, 20, 50).is_near(z * z, 0.001)
}

test "a slowdown of the minimum length is found, and a shorter one is a spike" {
  start = each(0, 40, 90)
  slow_for = each(9, 10)
  cuts = cuts_of(List.filled_by(100, i => if start <= i < start + slow_for { 5.0 } else { 1.0 }))
  if slow_for == 10 {
    expect cuts == [start, start + 10].filter(cut => 0 < cut < 100)
  } else {
    expect cuts == []
  }
}

// Makes durations of about `seconds(run)`, which vary by 5%.
fn noisy(size: Size, edit rng: random.Rng, seconds: fn(Int) -> F64) -> List<F64> {
  List.filled_by(size, run => seconds(run) * (0.05 * rng.normal()).exp())
}

// A burst pushes the median around it to the edge of the ordinary durations.
test "a burst among noisy durations seldom makes a shift" {
  (start, factor) = (each(0, 40, 91), each(0.2, 5.0, 1e300))
  var rng = random.new(1), split = 0
  for _ in 0..100 {
    durations = noisy(100, edit rng, run => if start <= run < start + 9 { factor } else { 1.0 })
    if not cuts_of(durations).is_empty() { split += 1 }
  }

  expect split <= 3  // With no burst, about 1 in 100 is split.
}

// Spikes on one side of a shift tip the median over to the other side's level.
test "spikes near a shift don't move it" {
  (length, gap) = (each(1, 4, 8), each(1, 3, 8))
  start = each(100 - gap - length, 100 + gap)
  (spike, after) = (each(0.01, 600.0), each(0.5, 2.0))
  var rng = random.new(1)
  durations = noisy(200, edit rng, run => {
    if start <= run < start + length { spike } else if run < 100 { 1.0 } else { after }
  })

  expect cuts_of(durations) == [100]
}

test "a shift's range takes in the spikes that hide it" {
  durations = List.filled(50, 1.0) + List.filled(3, 600.0) + List.filled(50, 2.0)
  [cut] = cuts_of(durations) else panic("expected one cut")
  (first, last) = splits.plausible_cuts(Timings(durations, 0.001, 10), 0, cut, 103, 0.95)
  expect first <= 50 <= cut <= 53 <= last
}

type Nuisance = timeouts | many_timeouts | two_modes | noise_sets_in | rounded_to_ticks | all_zero

test "untidy durations with no shift aren't split" {
  nuisance = each(Nuisance.all)
  var rng = random.new(each(0..5))
  durations = List.filled_by(3000, i => {
    usual = (0.05 * rng.normal()).exp()
    match nuisance {
      :timeouts => if rng.chance(0.03) { 600.0 } else { usual }
      :many_timeouts => if rng.chance(0.11) { 600.0 } else { usual }
      :two_modes => if rng.chance(0.3) { 20.0 * usual } else { usual }
      :noise_sets_in => if i < 2200 { usual } else { (0.5 * rng.normal()).exp() }
      :rounded_to_ticks => (2.3 * usual).round() * 0.001
      :all_zero => 0.0
    }
  })

  expect cuts_of(durations) == []
}

test "a 10% slowdown is found among timeouts" {
  var rng = random.new(each(0..5))
  durations = List.filled_by(2000, i => {
    if rng.chance(0.03) { return 600.0 }
    (0.05 * rng.normal()).exp() * if i < 700 { 1.0 } else { 1.1 }
  })

  [cut] = cuts_of(durations) else panic("expected one cut")
  expect (cut - 700).abs() <= 10
}

test "a slowdown is found in a stretch that's ten times as noisy as the rest" {
  var rng = random.new(each(0..5))
  durations = List.filled_by(2000, i => {
    (rng.normal() * if i < 1700 { 0.05 } else { 0.5 }).exp() * if i < 1850 { 1.0 } else { 1.5 }
  })

  [cut] = cuts_of(durations) else panic("expected one cut")
  expect (cut - 1850).abs() <= 50
}

test "the least and greatest durations can be told apart" {
  expect cuts_of(List.filled(20, 0.0) + List.filled(20, F64.max_value())) == [20]
}

type Elsewhere = nothing | noisier | far_noisier | often_cached | a_few_ticks

fn durations_elsewhere(kind: Elsewhere, size: Size, edit rng: random.Rng) -> List<F64> {
  List.filled_by(if kind == :nothing { 0 } else { size }, _ => match kind {
    :nothing | :noisier => (0.15 * rng.normal()).exp()
    :far_noisier => rng.normal().exp()
    :often_cached => if rng.chance(0.3) { 0.0 } else { 1.0 }
    :a_few_ticks => 0.001 * F64(rng.between(1, 3))
  })
}

test "a plain shift is found and placed closely, whatever the rest of the history is like" {
  (earlier, later) = (each(Elsewhere.all), each(Elsewhere.all))
  (spike_rate, seed) = (each(0.0, 0.02), each(0..4))
  var rng = random.new(seed)
  before = durations_elsewhere(earlier, rng.between(200, 3000), edit rng)
  after = durations_elsewhere(later, rng.between(200, 3000), edit rng)
  quiet = List.filled_by(400, i => {
    if rng.chance(spike_rate) { 1.5 } else { (0.02 * rng.normal() + 0.1 * F64(i / 200)).exp() }
  })

  series = Timings(before + quiet + after, 0.001, 10)
  bounds = splits.steady_bounds(series, 10, 3.0 * F64(series.size()).ln())
  truth = before.size + 200
  i = bounds.find_where(cut => (cut - truth).abs() <= 3) else panic("the shift was missed")
  (first, last) = splits.plausible_cuts(series, bounds[i - 1], bounds[i], bounds[i + 1], 0.95)
  expect truth - 5 <= first <= truth <= last <= truth + 5
}

// Noise is measured in blocks, so this tries every way for a stretch to lie across them.
test "a noisy stretch seldom makes a shift, wherever it is and however long the history" {
  (length, noise) = (each(12, 20, 30), each(0.2, 0.5))
  place = each(Place.all)
  var rng = random.new(1), split = 0
  for size in 100..100 + 5 * noise_block_size {
    start = match place {
      :first => 0
      :middle => (size - length) / 2
      :last => size - length
    }

    durations = List.filled_by(size, run => {
      (rng.normal() * if start <= run < start + length { noise } else { 0.05 }).exp()
    })

    if not cuts_of(durations).is_empty() { split += 1 }
  }

  expect split <= 7  // That's 3%.
}

type Place = first | middle | last
