// Finds where a test's durations became more or less noisy, with the search that finds its shifts.
//
// Each pair of runs is a trial, which "fails" if the two differ by much. The pairs don't overlap,
// so those trials are independent, and steady noise of any shape gives them a steady failure rate.

import ./failures { Failures, LogTable }
import ./noise { min_noise }
import ./series { Series }
import ./splits

// An era needs no exact edge, so it's made of whole batches, which makes this search a short one.
const pairs_per_batch = 8
const min_batches = 3

// Whether an era that's noisier than the whole history gets just the whole history's noise.
pub type Cap = capped | uncapped

// Returns the noise of each level's era. `measure` never gives less than `min_noise`.
pub fn noises_by_era(levels: [F64], measure: fn([F64]) -> F64, cap: Cap) -> List<F64> {
  overall = measure(levels)
  most = if cap == :capped { overall } else { F64.infinity() }

  // If every era would get the same noise, there's no need to find them.
  if most == min_noise { return List.filled(levels.size, overall) }
  bounds = era_bounds(levels, overall)
  if bounds.size == 2 { return List.filled(levels.size, overall) }

  var noises = List<F64>()
  for i in 1..bounds.size {
    era = levels[bounds[i - 1]..bounds[i]]
    own = min(measure(era), most)

    // Eras that are far from the whole history's noise all look alike by it, so they're divided
    // again by their own. The noise halves or doubles each time, which keeps this shallow.
    if 0.5 * overall <= own <= 2.0 * overall {
      noises.grow_by(era.size, own)
    } else {
      // allow(may-not-terminate): there are several eras, so each is shorter than the whole.
      noises.append(noises_by_era(era, measure, cap))
    }
  }

  noises
}

// Returns the bounds of the eras: 0, each place where pairs that differ by more than `noise` become
// more or less common, and the number of levels.
fn era_bounds(levels: [F64], noise: F64) -> List<Int> {
  require not levels.is_empty()

  differ = List.filled_by(levels.size / 2, i => not levels[2 * i].is_near(levels[2 * i + 1], noise))
  bounds = rough_bounds(differ, pairs_per_batch, splits.default_penalty(levels.size))

  // The last era also takes a run that's in no pair.
  bounds[..bounds.size - 1].map(pair => 2 * pair) + [levels.size]
}

// Returns 0, each place where trials come to fail at another rate, and the number of trials.
// They're divided only between batches, and the last stretch takes those that are left over.
pub fn rough_bounds(failed: [Bool], batch_size: Size, penalty: F64) -> List<Int> {
  require batch_size >= 1

  logs = LogTable(failed.size)
  batches = Batches { trials: Failures(failed, logs), batch_size }
  bounds = splits.steady_bounds(batches, min_batches, penalty)
  bounds[..bounds.size - 1].map(batch => batch * batch_size) + [failed.size]
}

// The trials, with a cut only between one batch and the next.
type Batches { trials: Failures, batch_size: Size } where batch_size >= 1

Batches is Series {
  fn size(self) -> Size { @trials.size() / @batch_size }

  fn weight(self, start: Int, end: Int) -> F64 {
    @trials.weight(start * @batch_size, end * @batch_size)
  }

  fn mean(self, start: Int, end: Int) -> F64 {
    @trials.mean(start * @batch_size, end * @batch_size)
  }

  fn cost(self, start: Int, end: Int) -> F64 {
    @trials.cost(start * @batch_size, end * @batch_size)
  }

  fn log_partition(self, theta: F64) -> F64 { @trials.log_partition(theta) }
  fn mean_at(self, theta: F64) -> F64 { @trials.mean_at(theta) }
}
