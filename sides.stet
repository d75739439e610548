// Decides again which side of a change each shard's run is on, where much of the shard may have
// changed.
//
// One noisy pass in each full run may have tied a shard's run to the wrong one. The tests' periods
// then end in the wrong place too, but their levels are good, so the run is tried against those on
// each side.

import parallel
import ./consensus { Estimate }
import ./likeness { most_like }
import ./noise { min_noise, ranked_step }
import ./panel { Panel }
import ./periods { Periods }

// Noise or an outlier can put the end of a test's period this many runs from its change.
const period_slack = 16

// Returns the estimates, with each shard's run measured by the side that its tests agree with best.
// If no test dissents, the pace's jump decides.
pub fn reconsidered(panel: Panel, periods: Periods, estimates: [Estimate]) -> List<Estimate> {
  usual_jump = max(ranked_step(estimates.map(run => run.level), 4, 5), min_noise)
  changes = periods.changes()
  parallel.filled_by(panel.run_count(), at => {
    :shard(full_runs) = panel.kinds[at] else return estimates[at]
    sides = full_runs.map(full => full + (full - at).sign() * period_slack)
    (start, end) = (min(sides.min() else at, at), max(sides.max() else at, at))
    nearby =
      changes.partition_point(run => run <= end) - changes.partition_point(run => run <= start)
    if not could_sway(nearby, estimates[at]) { return estimates[at] }

    (before, after) = (estimates[max(at - 1, 0)], estimates[min(at + 1, panel.run_count() - 1)])
    likely = Estimate { level: 0.5 * (before.level + after.level), noise: usual_jump, count: 1 }
    best = most_like(panel.tests, at, [at] + sides, likely, (test_index, run) => {
      periods.usual_at(test_index, run)
    })

    if best is some(like) and like.other != at { like.step } else { estimates[at] }
  })
}

// A consensus stands up to a change in 30% of its tests. So it's only in doubt if there are more
// changes than about that, which is taken as a third of the tests that agreed on it.
fn could_sway(change_count: Int, run: Estimate) -> Bool { 3 * change_count > run.count }
