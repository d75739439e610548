// Finds how far a shift in timing is in doubt when outliers are at the level of its other side.
//
// If a test doubles and its retries took twice as long, then a retry just before the shift looks
// like its start. Normal noise makes that seem certain, so here a run says only which level it's
// nearer to. That's a trial, and how much it counts depends on how common such outliers are.

import ./failures { Failures, LogTable }
import ./series { Series }
import ./splits

// Outliers come and go, so only this many runs on each side of a shift say how common they are.
const runs_per_side = 64

// Returns the first and last cuts of `start..end` that lookalikes leave plausible, or just `cut` if
// there are none. `is_far` says which levels are far outliers.
pub fn doubtful_cuts(
  levels: [F64],
  is_far: [Bool],
  start: Int,
  cut: Int,
  end: Int,
  confidence: F64,
) -> (Int, Int) {
  require start < cut < end
  claim start < result.0 <= result.1 < end

  (low, high) = (max(cut - runs_per_side, start), min(cut + runs_per_side, end))
  if not is_far[low..high].has(true) { return (cut, cut) }
  (before, after) = (median(levels[low..cut]), median(levels[cut..high]))
  var has_lookalike = false
  for i in low..high {
    other_side = if i < cut { after } else { before }
    if is_far[i] and levels[i].is_near(other_side, 0.5 * (after - before).abs()) {
      has_lookalike = true
    }
  }

  if not has_lookalike { return (cut, cut) }
  looks_later = levels[low..high].map(level => (level - after).abs() < (level - before).abs())
  (first, last) = plausible_changes(looks_later, confidence)
  (low + first, low + last)
}

fn median(levels: [F64]) -> F64 { levels.sorted()[levels.size / 2] }

// Returns the first and last cuts at which the flags' rate may have changed.
fn plausible_changes(flags: [Bool], confidence: F64) -> (Int, Int) {
  require flags.size >= 2
  claim 0 < result.0 <= result.1 < flags.size

  logs = LogTable(flags.size)
  trials = Failures(flags, logs)
  var best = 1
  for cut in 2..flags.size {
    if trials.improvement(0, cut, flags.size) > trials.improvement(0, best, flags.size) {
      best = cut
    }
  }

  splits.plausible_cuts(trials, 0, best, flags.size, confidence)
}
