// Far outliers in up to one pass in five neither hide a plain shift in timing nor make one.

import random
import ./flaky { analyze }
import ./timeline { Settings, Shift }

type Kind = cached | very_slow | either | of_any_length

// A kind of history. Its ordinary passes take 2 s, and `slowdown` times that from halfway on.
data Plan {
  kind: Kind,
  rate: F64,
  slowdown: F64 = 1.0,
  size: Size = 1000,
  noise: F64 = 0.05,
  // Outliers come only in this part of the history, given in percent.
  extent: (Int, Int) = (0, 100),
}

fn Plan.duration(self, run: Int, edit rng: random.Rng) -> F64 {
  jitter = (@noise * rng.normal()).exp()
  if not (@extent.0 <= 100 * run / @size < @extent.1 and rng.chance(@rate)) {
    return jitter * if run < @size / 2 { 2.0 } else { 2.0 * @slowdown }
  }

  jitter * match @kind {
    :cached => 0.01
    :very_slow => 600.0
    :either => if rng.chance(0.5) { 0.01 } else { 600.0 }
    :of_any_length => 20.0 * (4.0 * rng.float()).exp()
  }
}

// Returns the shifts in timing of 100 histories of `size` passes.
fn drawn_shifts(
  size: Size,
  settings: Settings,
  duration: fn(Int, edit random.Rng) -> F64,
) -> List<List<Shift>> {
  var rng = random.new(1)
  durations = List.filled_by(100 * size, at => duration(at % size, edit rng))
  found = analyze(List.filled(durations.size, :passed), durations, size, settings) catch _ {
    panic("the matrix is valid")
  }

  found.tests.map(tables => tables.timing.shifts)
}

fn holds(shift: Shift, run: Int) -> Bool { shift.earliest <= run <= shift.latest }

// Returns how many of 100 histories get just the right shifts. A range has to be narrow too.
fn Plan.percent_right(self, settings: Settings = Settings {}) -> Int {
  drawn_shifts(@size, settings, (run, edit rng) => @duration(run, edit rng)).count(shifts => {
    if @slowdown == 1.0 { return shifts.is_empty() }
    shifts is [shift] and holds(shift, @size / 2) and shift.latest - shift.earliest <= 20
  })
}

test "far outliers hide no plain shift" {
  (kind, rate, slowdown) = (each(Kind.all), each(0.06, 0.12, 0.2), each(1.2, 2.0))
  expect Plan { kind, rate, slowdown }.percent_right() >= 90
}

test "far outliers make no shift, even where they begin or stop" {
  (kind, rate) = (each(Kind.all), each(0.12, 0.2))
  extent = each((0, 100), (0, 50), (50, 100), (47, 53), (95, 100))
  expect Plan { kind, rate, extent }.percent_right() >= 97
}

test "far outliers hide no shift that comes where they begin or stop, or in a spell of them" {
  (kind, slowdown) = (each(Kind.all), each(0.8, 2.0))
  extent = each((0, 50), (50, 100), (45, 55))
  expect Plan { kind, rate: 0.2, slowdown, extent }.percent_right() >= 90
}

test "far outliers neither hide nor make a shift, whatever the history's length and noise" {
  (size, noise) = each((100, 0.05), (250, 0.05), (10_000, 0.05), (1000, 0.0), (1000, 0.2))
  plan = Plan { kind: each(Kind.cached, Kind.either), rate: 0.2, size, noise }
  expect Plan { ..plan, slowdown: 3.0 }.percent_right() >= 90
  expect plan.percent_right() >= 97
}

test "far outliers neither hide nor make a shift, with a minimum length that they often reach" {
  settings = Settings { min_length: each(3, 5) }
  plan = Plan { kind: :very_slow, rate: each(0.12, 0.2) }
  expect Plan { ..plan, slowdown: 1.2 }.percent_right(settings) >= 90
  expect plan.percent_right(settings) >= 97
}
