import random
import ./answers { expect_paces, is_right, shifted }
import ./flaky { Analysis }
import ./matrices { Draw, Matrix, step }
import ./timeline { Settings }
import ./trials { expect_few_shifted, expect_mostly_right }

fn adjusted(found: Analysis, first: Int, end: Int) -> Int {
  found.tests[first..end].count(tables => tables.is_adjusted)
}

// Tests 0 to 19 take that `share` of the load, and the others all of it.
fn with_sleepers(draw: Draw, share: F64, change: fn(Int, Int) -> F64) -> Matrix {
  loads = draw.loads()
  draw.matrix((t, run) => change(t, run) * if t < 20 { loads[run].pow(share - 1.0) } else { 1.0 })
}

test "tests that sleep or are too brief aren't adjusted, and keep their tables" {
  seed = each(0..5)
  var matrix = with_sleepers(Draw { seed, has_load: true }, 0.0, (_, _) => 1.0)
  var rng = random.new(1000 + seed)
  brief = Matrix(200, 1000, (_, _) => if rng.chance(0.5) { 0.001 } else { 0.0 })
  matrix.outcomes += brief.outcomes
  matrix.durations += brief.durations

  (on, off) = (matrix.analyzed(), matrix.analyzed(Settings {}))
  expect adjusted(on, 100, 300) == 0 and adjusted(on, 0, 20) <= 2 and adjusted(on, 20, 100) == 80
  expect_few_shifted([on], 20, 100)
  for t, tables in on.tests { expect tables.is_adjusted or tables == off.tests[t] }
}

test "a test is adjusted if it follows over half of the pace" {
  share = each(0.3, 0.7)
  found = with_sleepers(Draw { seed: 1, has_load: true }, share, (_, _) => 1.0).analyzed()
  expect adjusted(found, 0, 20) == if share < 0.5 { 0 } else { 20 }
}

test "one change of machine is enough to tell a sleeper" {
  (test_count, sleeper_count) = each((10, 3), (20, 4))
  found = Matrix(test_count, 200, (t, run) => {
    F64(t + 1) * if t < sleeper_count { 1.0 } else { step(run, 120, 1.5) }
  }).analyzed()

  for t, tables in found.tests { expect tables.is_adjusted == (t >= sleeper_count) }
  expect_paces(found, run => step(run, 120, 1.5))
  expect shifted(found, 0, test_count) == 0
}

test "a test that sped up before the machine slowed down isn't taken for a sleeper" {
  found = Matrix(20, 200, (t, run) => {
    step(run, 120, 1.5) * if t < 4 { step(run, 90, 1.0 / 1.5) } else { 1.0 }
  }).analyzed()

  expect adjusted(found, 0, 20) == 20 and is_right(found.tests[0].timing.shifts, 90)
}

test "with a steady pace, every test is adjusted" {
  draw = Draw { seed: each(0..3), has_load: false, test_count: each(10, 100) }
  expect adjusted(draw.matrix((_, _) => 1.0).analyzed(), 0, draw.test_count) == draw.test_count
}

test "a change in 30% of the tests is theirs, though 20% more are sleepers" {
  draw = Draw { seed: each(0..10), has_load: true }
  found =
    with_sleepers(draw, 0.0, (t, run) => if t >= 70 { step(run, 520, 1.2) } else { 1.0 }).analyzed()
  expect_mostly_right([found], 70, 100, 520)
  expect_few_shifted([found], 0, 70)
}

test "a run of ten sleepers still has a pace" {
  var matrix = Matrix(40, 200, (t, run) => if t < 10 { 1.0 } else { step(run, 120, 1.5) })
  matrix.mark(:skipped, (t, run) => t >= 10 and run == 50)
  found = matrix.analyzed()
  expect adjusted(found, 0, 10) == 0

  // It's from the first round, which the sleepers' missing step blurs a little.
  expect found.paces[50] is some(pace) and pace.is_near(1.0, 1e-4)
}

test "sleepers are told in a large suite, though they're its first rows and some runs are small" {
  var matrix = Matrix(1000, 60, (t, run) => if t < 300 { 1.0 } else { step(run, 40, 1.5) })
  matrix.mark(:skipped, (t, run) => t < 990 and run >= 55)
  found = matrix.analyzed()
  expect adjusted(found, 0, 300) == 0 and adjusted(found, 300, 1000) == 700
  expect_paces(found, run => step(run, 40, 1.5))
}
