import random
import ./failures { Failures, LogTable }
import ./timings { Timings }

// The deviance of a stretch of passes and failures, straight from its likelihood.
fn failure_cost(values: [Bool]) -> F64 {
  failures = F64(values.count(failed => failed))
  passes = F64(values.size) - failures
  var log_likelihood = 0.0
  if failures > 0.0 {
    log_likelihood += failures * (failures / F64(values.size)).ln()
  }

  if passes > 0.0 { log_likelihood += passes * (passes / F64(values.size)).ln() }
  -2.0 * log_likelihood
}

// Tries every start for every end, with no pruning.
fn least_cost(size: Size, min_length: Size, penalty: F64, cost: fn(Int, Int) -> F64) -> F64 {
  var least = List.filled(size + 1, F64.infinity())
  for end in min_length..=size {
    least[end] = cost(0, end)
    for start in min_length..=end - min_length {
      least[end] = min(least[end], least[start] + penalty + cost(start, end))
    }
  }

  least[size]
}

fn expect_cheapest(
  cuts: [Int],
  size: Size,
  min_length: Size,
  penalty: F64,
  cost: fn(Int, Int) -> F64,
) {
  if size < min_length {
    expect cuts.is_empty()
    return
  }

  var total = penalty * F64(cuts.size), start = 0
  for end in cuts + [size] {
    expect end - start >= min_length
    total += cost(start, end)
    start = end
  }

  expect total.is_near(least_cost(size, min_length, penalty, cost), 1e-7)
}

type MinLength = Int where 1 <= it <= 12
type Penalty = Int where 0 <= it <= 15
type Period { length: Int, eighths: Int } where 1 <= length <= 60 and 0 <= eighths <= 8

test "one clear change is found where it is" {
  logs = LogTable(100)
  series = Failures(List.filled_by(100, i => i >= 37), logs)
  expect cheapest_cuts(series, 5, 10.0) == [37]
  expect cheapest_cuts(series, 40, 10.0) == [40]
  expect cheapest_cuts(series, 51, 10.0) == []
}

test "pruning keeps the least cost of failures" (
  periods: [Period; 4],
  min_length: MinLength,
  penalty: Penalty,
  seed: u8,
) {
  var rng = random.new(seed), values = List<Bool>()
  for period in periods {
    for _ in 0..period.length { values.push(rng.below(8) < period.eighths) }
  }

  logs = LogTable(values.size)
  cuts = cheapest_cuts(Failures(values, logs), min_length, F64(penalty))
  expect_cheapest(cuts, values.size, min_length, F64(penalty), (start, end) => {
    failure_cost(values[start..end])
  })
}

// These are long and faint enough that the best start is often an old one that barely survived.
test "pruning keeps the least cost of long series of failures" {
  var rng = random.new(each(0..12))
  rates = List.filled_by(6, _ => 0.25 * rng.float())
  values = List.filled_by(900, i => rng.chance(rates[i / 150]))
  logs = LogTable(values.size)
  series = Failures(values, logs)
  (min_length, penalty) = (rng.between(1, 30), F64(rng.between(3, 12)))
  expect_cheapest(cheapest_cuts(series, min_length, penalty), 900, min_length, penalty, (a, b) => {
    series.cost(a, b)
  })
}

test "pruning keeps the least cost of durations" (
  periods: [Period; 4],
  min_length: MinLength,
  penalty: Penalty,
  seed: u8,
) {
  // Whole seconds make for many ties.
  var rng = random.new(seed), durations = List<F64>()
  for period in periods {
    for _ in 0..period.length {
      durations.push(F64(10 + period.eighths + rng.below(seed % 5 + 1)))
    }
  }

  series = Timings(durations, 0.001, min_length)
  cuts = cheapest_cuts(series, min_length, F64(penalty))
  expect_cheapest(cuts, durations.size, min_length, F64(penalty), (a, b) => series.cost(a, b))
}

test "pruning keeps the least cost of long series that drift and grow noisier" {
  var rng = random.new(each(0..12))
  drift = 0.001 * rng.float()
  durations =
    List.filled_by(900, i => (drift * F64(i) + F64(100 + i) / 2000.0 * rng.normal()).exp())
  (min_length, penalty) = (rng.between(1, 30), F64(rng.between(3, 20)))
  series = Timings(durations, 0.001, min_length)
  expect_cheapest(cheapest_cuts(series, min_length, penalty), 900, min_length, penalty, (a, b) => {
    series.cost(a, b)
  })
}

// Returns the least cost of the whole series over these starts, if its last period is at `theta`.
fn least_at<S: Series>(theta: F64, starts: [Start], series: S) -> F64 {
  var least = F64.infinity()
  for start in starts {
    loss = series.log_partition(theta) - series.mean(start.cut, series.size()) * theta
    least = min(least, start.paid + series.weight(start.cut, series.size()) * loss)
  }

  least
}

fn expect_no_level_lost<S: Series>(series: S, theta_step: F64) {
  all = List.filled_by(40, i => {
    Start { cut: 3 * i, paid: if i == 0 { 0.0 } else { series.cost(0, 3 * i) + 8.0 } }
  })

  var kept = copy all[..39]
  prune(edit kept, all[39], series)
  kept.push(all[39])
  expect kept.size < 30
  for step in -400..=400 {
    theta = F64(step) * theta_step
    expect least_at(theta, kept, series).is_near(least_at(theta, all, series), 1e-7)
  }
}

// A start that's wrongly dropped is seldom on the final path, so this tries the rule by itself.
test "pruning keeps the cheapest start at every level" {
  var rng = random.new(each(0..20))
  logs = LogTable(120)
  expect_no_level_lost(Failures(List.filled_by(120, _ => rng.chance(0.3)), logs), 0.02)
  expect_no_level_lost(Timings(List.filled_by(120, _ => rng.normal().exp()), 0.001, 1), 0.02)
}
