// Far outliers in up to one pass in five neither hide a plain shift in timing nor make one, and
// nor does a second speed that's too common to be outliers.

import random
import ./answers { is_right }
import ./flaky { analyze }
import ./timeline { Settings, Shift }

type Kind = cached | very_slow | either | of_any_length

// A kind of history. Its ordinary passes take 2 s, and `slowdown` times that from halfway on.
data Plan {
  kind: Kind,
  rate: F64,
  slowdown: F64 = 1.0,
  size: Size = 1000,
  noise: F64 = 0.05,
  // Outliers come only in this part of the history, given in percent.
  extent: (Int, Int) = (0, 100),
}

fn Plan.duration(self, run: Int, edit rng: random.Rng) -> F64 {
  jitter = (@noise * rng.normal()).exp()
  if not (@extent.0 <= 100 * run / @size < @extent.1 and rng.chance(@rate)) {
    return jitter * if run < @size / 2 { 2.0 } else { 2.0 * @slowdown }
  }

  jitter * match @kind {
    :cached => 0.01
    :very_slow => 600.0
    :either => if rng.chance(0.5) { 0.01 } else { 600.0 }
    :of_any_length => 20.0 * (4.0 * rng.float()).exp()
  }
}

// Returns the shifts in timing of 100 histories of `size` passes.
fn drawn_shifts(
  size: Size,
  settings: Settings,
  duration: fn(Int, edit random.Rng) -> F64,
) -> List<List<Shift>> {
  var rng = random.new(1)
  durations = List.filled_by(100 * size, at => duration(at % size, edit rng))
  found = analyze(List.filled(durations.size, :passed), durations, size, settings) catch _ {
    panic("the matrix is valid")
  }

  found.tests.map(tables => tables.timing.shifts)
}

// Returns how many of 100 histories get just the right shifts. A range has to be narrow too.
fn Plan.percent_right(self, settings: Settings = Settings {}) -> Int {
  drawn_shifts(@size, settings, (run, edit rng) => @duration(run, edit rng)).count(shifts => {
    if @slowdown == 1.0 { return shifts.is_empty() }
    is_right(shifts, @size / 2) and shifts[0].latest - shifts[0].earliest <= 20
  })
}

test "far outliers hide no plain shift" {
  (kind, rate, slowdown) = (each(Kind.all), each(0.06, 0.12, 0.2), each(1.2, 2.0))
  expect Plan { kind, rate, slowdown }.percent_right() >= 90
}

test "far outliers make no shift, even where they begin or stop" {
  (kind, rate) = (each(Kind.all), each(0.12, 0.2))
  extent = each((0, 100), (0, 50), (50, 100), (47, 53), (95, 100))
  expect Plan { kind, rate, extent }.percent_right() >= 97
}

test "far outliers hide no shift that comes where they begin or stop, or in a spell of them" {
  (kind, slowdown) = (each(Kind.all), each(0.8, 2.0))
  extent = each((0, 50), (50, 100), (45, 55))
  expect Plan { kind, rate: 0.2, slowdown, extent }.percent_right() >= 90
}

test "far outliers neither hide nor make a shift, whatever the history's length and noise" {
  (size, noise) = each((100, 0.05), (250, 0.05), (10_000, 0.05), (1000, 0.0), (1000, 0.2))
  plan = Plan { kind: each(Kind.cached, Kind.either), rate: 0.2, size, noise }
  expect Plan { ..plan, slowdown: 3.0 }.percent_right() >= 90
  expect plan.percent_right() >= 97
}

test "far outliers neither hide nor make a shift, with a minimum length that they often reach" {
  settings = Settings { min_length: each(3, 5) }
  plan = Plan { kind: :very_slow, rate: each(0.12, 0.2) }
  expect Plan { ..plan, slowdown: 1.2 }.percent_right(settings) >= 90
  expect plan.percent_right(settings) >= 97
}

// Returns a pass of about `seconds`, or with a chance of `rate`, one of about `outlier`.
fn pass_or(outlier: F64, rate: F64, seconds: F64, edit rng: random.Rng) -> F64 {
  (0.05 * rng.normal()).exp() * if rng.chance(rate) { outlier } else { seconds }
}

test "far outliers hide none of a series of shifts" {
  (outlier, length) = (each(0.01, 600.0), each(40, 100))
  found = drawn_shifts(1000, Settings {}, (run, edit rng) => {
    pass_or(outlier, 0.2, if run / length % 2 == 0 { 2.0 } else { 4.0 }, edit rng)
  })

  expect found.count(shifts => shifts.size == 1000 / length - 1) >= 90
}

test "a period of twice the minimum length is found among far outliers, even if it's like them" {
  (rate, seconds) = (each(0.12, 0.2), each(0.01, 2.4, 2.8, 4.0, 600.0))
  found = drawn_shifts(1000, Settings {}, (run, edit rng) => {
    pass_or(0.01, rate, if 500 <= run < 520 { seconds } else { 2.0 }, edit rng)
  })

  expect found.count(shifts => shifts.size == 2 and shifts.all(shift => 490 <= shift.run <= 530))
    >= 90
}

test "a period of the minimum length is found where outliers are rare, though not elsewhere" {
  min_length = each(2, 10)
  found = drawn_shifts(1000, Settings { min_length }, (run, edit rng) => {
    if run < 400 and run % 5 == 2 or run % 100 == 50 { return 0.01 }
    pass_or(0.01, 0.0, if 800 <= run < 800 + min_length { 4.0 } else { 2.0 }, edit rng)
  })

  expect found.count(shifts => shifts.map(shift => shift.run) == [800, 800 + min_length]) >= 90
}

test "a shift to the outliers' own level is found, within a few runs" {
  outlier = each(0.01, 4.0)
  found = drawn_shifts(1000, Settings {}, (run, edit rng) => {
    pass_or(outlier, 0.2, if run < 500 { 2.0 } else { outlier }, edit rng)
  })

  expect found.count(shifts => shifts is [shift] and (shift.run - 500).abs() <= 10) >= 90
}

// Setting aside only some of them would leave a difference that looks like a shift.
test "steady outliers make no shift when they're too many, or too near, to be set aside" {
  (outlier, rate) = (each(0.01, 2.4, 2.6, 2.8, 3.0), each(0.12, 0.2, 0.28, 0.35, 0.5))
  found = drawn_shifts(1000, Settings {}, (_, edit rng) => pass_or(outlier, rate, 2.0, edit rng))
  expect found.count(shifts => shifts.is_empty()) >= 97
}

// A kind of history whose passes land at random on two machines. They take 2 s on the fast one, and
// `slowdown` times as long on both from halfway on.
data Machines {
  slow_share: F64,
  ratio: F64,
  slowdown: F64,
  noise: F64 = 0.05,
  size: Size = 1000,
  // This share of the passes takes `outlier` seconds instead.
  outlier_rate: F64 = 0.0,
  outlier: F64 = 0.01,
}

fn Machines.duration(self, run: Int, edit rng: random.Rng) -> F64 {
  usual = if run < @size / 2 { 2.0 } else { 2.0 * @slowdown }
  seconds = if rng.chance(@outlier_rate) {
    @outlier
  } else if rng.chance(@slow_share) {
    usual * @ratio
  } else {
    usual
  }

  (1000.0 * seconds * (@noise * rng.normal()).exp()).round() / 1000.0
}

fn Machines.shifts(self) -> List<List<Shift>> {
  drawn_shifts(@size, Settings {}, (run, edit rng) => @duration(run, edit rng))
}

fn Machines.percent_right(self) -> Int {
  @shifts().count(shifts => {
    if @slowdown == 1.0 { shifts.is_empty() } else { is_right(shifts, @size / 2) }
  })
}

test "two speeds neither hide a shift nor make one" {
  (slow_share, ratio) = (each(0.3, 0.4, 0.5, 0.6, 0.7), each(1.3, 1.5, 1.8, 2.0))
  machines = Machines { slow_share, ratio, noise: each(0.02, 0.03, 0.05), slowdown: 1.0 }
  expect Machines { ..machines, slowdown: 1.2 }.percent_right() >= 90
  expect Machines { ..machines, slowdown: 1.5 }.percent_right() >= 90
  expect machines.percent_right() >= 97
}

test "two speeds neither hide a shift nor make one, whatever the history's length" {
  (size, slow_share, ratio) = (each(100, 250, 500, 4000), each(0.3, 0.5, 0.7), each(1.5, 2.0))
  machines = Machines { slow_share, ratio, noise: 0.03, size, slowdown: 1.0 }
  expect Machines { ..machines, slowdown: 2.0 }.percent_right() >= 90
  expect machines.percent_right() >= 97
}

test "two speeds and far outliers together neither hide a shift nor make one" {
  (outlier, outlier_rate) = (each(0.01, 600.0), each(0.05, 0.2))
  (slow_share, ratio) = (each(0.4, 0.5, 0.6), each(1.5, 2.0))
  machines = Machines { slow_share, ratio, outlier, outlier_rate, slowdown: 1.0 }
  expect Machines { ..machines, slowdown: 1.2 }.percent_right() >= 90
  expect machines.percent_right() >= 97
}

test "two speeds in one part of a history don't keep the outliers of another from being set aside" {
  has_two_speeds_first = each(false, true)
  var rng = random.new(each(0..5))
  levels = List.filled_by(2000, run => {
    rate = if (run < 1000) == has_two_speeds_first { 0.45 } else { 0.15 }
    pass_or(5.0, rate, 2.0, edit rng).ln()
  })

  is_outlier = frequent_outliers(levels, -7.0, 9)
  (mixed, rest) = if has_two_speeds_first { (0, 1100) } else { (1100, 0) }
  expect not is_outlier[mixed..mixed + 900].has(true)
  expect is_outlier[rest..rest + 900] == levels[rest..rest + 900].map(level => level > 3.0.ln())
}

// Retries are like a slow machine that takes few of the passes.
test "a range holds a shift to or from the level of retries, and is narrow" {
  (slow_share, ratio) = (each(0.03, 0.06, 0.12, 0.2), each(0.5, 1.4, 1.5, 2.0, 10.0))
  (slowdown, noise) = (each(ratio, 1.0 / ratio), each(0.0, 0.02, 0.05))
  found = Machines { slow_share, ratio, slowdown, noise }.shifts()
  expect found.count(shifts => is_right(shifts, 500)) >= 90

  widths = found.flat_map(shifts => shifts.map(shift => shift.latest - shift.earliest + 1))
  expect widths.sorted()[widths.size / 2] <= 20
}

test "a range holds a shift to a level that's only near the retries' own" {
  slowdown = each(0.4, 0.6, 1.5, 1.8, 2.5)
  expect Machines { slow_share: each(0.12, 0.2), ratio: 2.0, slowdown }.percent_right() >= 90
}

test "a range holds a shift to or from the outliers' level, wherever they begin and stop" {
  (kind, slowdown) = each((Kind.cached, 0.005), (Kind.very_slow, 300.0), (Kind.either, 300.0))
  (extent, is_reversed) = (each((0, 100), (0, 50), (47, 53)), each(false, true))
  plan = Plan { kind, rate: 0.2, slowdown, extent }
  found = drawn_shifts(1000, Settings {}, (run, edit rng) => {
    plan.duration(if is_reversed { 999 - run } else { run }, edit rng)
  })

  expect found.count(shifts => is_right(shifts, 500)) >= 90
}

test "outliers between the two levels of a shift make no other shift" {
  (slow_share, noise) = (each(0.12, 0.2), each(0.02, 0.05))
  (ratio, slowdown) =
    each((2.0, 3.0), (2.0, 4.0), (2.0, 0.25), (0.5, 4.0), (0.5, 0.25), (10.0, 100.0))
  expect Machines { slow_share, ratio, slowdown, noise }.percent_right() >= 90
}

test "some level is always left" (numbers: List<u8>, size: u8) {
  levels = numbers.map(n => F64(n % (size % 7 + 1)))
  expect levels.is_empty() or frequent_outliers(levels, -7.0, size % 16).has(false)
}
