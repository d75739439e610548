// Makes up the matrices for the tests of `allow_for_pace` and `left_out_runs`.

import random
import ./flaky { Analysis, analyze }
import ./history { Outcome }
import ./timeline { Settings }

pub const paced = Settings { allow_for_pace: true }

pub data Matrix { outcomes: List<Outcome>, durations: List<F64>, run_count: Size }

// Makes a matrix of passes. `duration` is given the test and the run.
pub fn Matrix.new(test_count: Size, run_count: Size, duration: fn(Int, Int) -> F64) -> Matrix {
  Matrix {
    outcomes: List.filled(test_count * run_count, :passed),
    durations: List.filled_by(
      test_count * run_count,
      at => duration(at / run_count, at % run_count),
    ),
    run_count,
  }
}

// Gives the outcome to each test and run that `applies` to.
pub fn Matrix.mark(edit self, outcome: Outcome, applies: fn(Int, Int) -> Bool) {
  for at in 0..@outcomes.size {
    if applies(at / @run_count, at % @run_count) { @outcomes[at] = outcome }
  }
}

pub fn Matrix.analyzed(self, settings: Settings = paced) -> Analysis {
  analyze(@outcomes, @durations, @run_count, settings) catch _ { panic("the matrix is valid") }
}

// This is `ratio` from the run `start` on, and 1 before it.
pub fn step(run: Int, start: Int, ratio: F64) -> F64 {
  if run < start { 1.0 } else { ratio }
}

// The pace of a machine that jumps at every run.
pub fn cycle(run: Int) -> F64 { [1.0, 1.1, 0.9][run % 3] }

// Test t takes t + 1 seconds, until the machine slows down at run 120.
pub fn slowed_machine(test_count: Size) -> Matrix {
  Matrix(test_count, 200, (t, run) => F64(t + 1) * step(run, 120, 1.5))
}

// The same, but four tests also double, four join late, one breaks, and 15 runs have few tests.
pub fn eventful_suite() -> Matrix {
  var matrix = Matrix(20, 200, (t, run) => {
    doubling = if t < 4 { step(run, 60, 2.0) } else { 1.0 }
    F64(t + 1) * step(run, 120, 1.5) * doubling * if 30 <= run < 45 { 3.0 } else { 1.0 }
  })

  matrix.mark(:skipped, (t, run) => (t >= 16 and run < 20) or (t >= 9 and 30 <= run < 45))
  matrix.mark(:failed, (t, run) => t == 5 and run >= 150)
  matrix
}

// How to draw a matrix, in which test t usually takes 1 + t / 10 seconds, with 5% noise.
pub data Draw { seed: Int, has_load: Bool, test_count: Size = 100, run_count: Size = 1000 }

// Returns what the load multiplies each run's durations by.
pub fn Draw.loads(self) -> List<F64> {
  var rng = random.new(-1 - @seed), x = 0.0
  List.filled_by(@run_count, _ => {
    if @has_load { x = 0.9 * x + 0.04 * rng.normal() }
    x.exp()
  })
}

// `change` gives what else a test's duration in a run is multiplied by.
pub fn Draw.matrix(self, change: fn(Int, Int) -> F64) -> Matrix {
  loads = @loads()
  @noisy((t, run) => (1.0 + F64(t) / 10.0) * loads[run] * change(t, run))
}

// Adds just the noise to these durations, and rounds them to the millisecond.
pub fn Draw.noisy(self, seconds: fn(Int, Int) -> F64) -> Matrix {
  var rng = random.new(@seed)
  Matrix(@test_count, @run_count, (t, run) => {
    (1000.0 * (seconds(t, run) * (0.05 * rng.normal()).exp())).round() / 1000.0
  })
}

// Draws 300 runs of a machine whose speed changes now and then, and may also vary from each run to
// the next.
pub fn drawn_machine(edit rng: random.Rng) -> List<F64> {
  (rate, wobble) = (0.02 * rng.float(), if rng.chance(0.5) { 0.1 } else { 0.0 })
  var speed = 1.0
  List.filled_by(300, _ => {
    if rng.chance(rate) { speed = 1.0 + rng.float() }
    speed * (1.0 + wobble * rng.float())
  })
}
