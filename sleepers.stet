// Tells a test that follows the pace from one that mostly sleeps.
//
// Wherever the pace moves, a follower is steadier at pace 1, and a sleeper is steadier as measured.
// The pace may jump from run to run, or move once in years, so this looks at every scale.

import parallel
import ./consensus { Estimate }
import ./noise { core_noise, min_noise }
import ./panel { Panel }

// A smaller move of the pace, in standard deviations of its error, may be just that error.
const min_deviations = 4.0

// How far the log-likelihood has to favor sleeping. If the pace never moves, nothing does.
const min_evidence = 5.0

// Among few tests, outliers can make a wrong pace, which a follower then misses about half the
// time. So one step says no more than this for sleeping, and up to twice as much against it.
const max_step_evidence = 2.0

// The median of three has this much of their noise.
const median_noise = 0.67

// The logarithms of a pass's duration, as measured and at pace 1, and of its run's pace.
type Sample { measured: F64, adjusted: F64, pace: F64, pace_error: F64 }

// Returns whether each of the panel's tests follows the runs' estimated levels.
pub fn which_follow(panel: Panel, estimates: [Estimate]) -> List<Bool> {
  errors = estimates.map(run => 1.0 / run.weight().sqrt())
  parallel.map(panel.tests, row => {
    var samples = List<Sample>()
    panel.each_real_pass(row, at => {
      (measured, pace) = (row.level(at), estimates[at].level)
      samples.push(Sample { measured, adjusted: measured - pace, pace, pace_error: errors[at] })
    })

    follows_pace(samples)
  })
}

// Returns false if the test's passes clearly follow less than half of the pace's moves.
fn follows_pace(take samples: List<Sample>) -> Bool {
  var noise = min(
    core_noise(samples.map(sample => sample.measured)),
    core_noise(samples.map(sample => sample.adjusted)),
  )

  var evidence = 0.0
  while samples.size >= 2 {
    for i in 1..samples.size {
      evidence += evidence_of_sleep(samples[i - 1], samples[i], noise)
    }

    samples = List.filled_by(samples.size / 3, i => median_sample(samples.chunk(i, 3)))
    noise *= median_noise
  }

  evidence <= min_evidence
}

// Returns how much likelier the step is for a sleeper, as a logarithm. Steps are taken to have a t
// distribution with 3 degrees of freedom, so an outlier or the test's own shift says little.
fn evidence_of_sleep(from: Sample, to: Sample, noise: F64) -> F64 {
  error = (from.pace_error.powi(2) + to.pace_error.powi(2)).sqrt()
  if to.pace.is_near(from.pace, max(min_deviations * error, min_noise)) { return 0.0 }
  scale = 3.0 * 2.0 * noise * noise
  (adjusted, measured) = (to.adjusted - from.adjusted, to.measured - from.measured)
  evidence = 2.0 * ((scale + adjusted * adjusted) / (scale + measured * measured)).ln()
  evidence.clamp(-2.0 * max_step_evidence, max_step_evidence)
}

fn median_sample(three: [Sample]) -> Sample {
  Sample {
    measured: median(three, sample => sample.measured),
    adjusted: median(three, sample => sample.adjusted),
    pace: median(three, sample => sample.pace),
    pace_error: median_noise * median(three, sample => sample.pace_error),
  }
}

fn median(three: [Sample], field: fn(Sample) -> F64) -> F64 {
  (a, b, c) = (field(three[0]), field(three[1]), field(three[2]))
  c.clamp(min(a, b), max(a, b))
}
