// Tells which runs were served wholly from a cache, and which had just one shard of the suite.

import parallel
import ./full_runs
import ./medians { running_medians }
import ./rows { Row }
import ./seams { voter_distance }

pub type RunKind =
  // Its own tests say what its pace is. A full run is like this, and so is a shard's run that has
  // no full run to go by.
  | ordinary
  // It had just one shard, so it's measured against one of the full runs around it. There's at most
  // one on each side, and the nearer comes first.
  | shard(FullRuns)
  // Every test is quick in such a run, whatever it usually takes and whether or not it sleeps. So
  // the run says nothing about any test's level, or about which tests follow the pace.
  | cached

pub type FullRuns = List<Int> where not it.is_empty()

// A faster machine is seldom this many times as quick.
const min_speedup = 3.0

// At one in five, cached runs are almost never the majority of a window of this radius.
const usual_radius = 31

// Shards take turns only if they run within this many runs of each other. The tests of one that's
// away for longer have no say at a seam, like any that have left.
const shard_distance = voter_distance

// A run is cached if it's far quicker than usual. A shard's run is also that quick if most of its
// tests were quicker for a while, so it has to be far quicker than the full runs around it too.
pub fn kinds_of_runs(tests: [read Row], run_count: Size) -> List<RunKind> {
  is_quick = quick_runs(tests, run_count)
  around = full_runs.around_shards(tests, is_quick, shard_distance)
  parallel.filled_by(run_count, at => {
    if is_quick[at] and around[at].all(full => is_far_quicker(tests, at, full)) {
      return RunKind.cached
    }

    if around[at].is_empty() { :ordinary } else { :shard(around[at]) }
  })
}

// Returns whether each run's passes took far less time in all than they usually do around it. Each
// test is compared with itself, so it doesn't matter which tests a run has.
fn quick_runs(tests: [read Row], run_count: Size) -> List<Bool> {
  medians = parallel.map(tests, row => {
    var durations = List<F64>()
    row.each_pass(at => durations.push(row.duration(at)))
    running_medians(durations, usual_radius)
  })

  var taken = List.filled(run_count, 0.0), usual = List.filled(run_count, 0.0)
  for test_index, row in tests {
    var passes = 0
    row.each_pass(at => {
      taken[at] += row.duration(at)
      usual[at] += medians[test_index][passes]
      passes += 1
    })
  }

  List.filled_by(run_count, at => min_speedup * taken[at] < usual[at])
}

// Returns whether the passes at `at` took far less time in all than the same tests' did at `other`.
fn is_far_quicker(tests: [read Row], at: Int, other: Int) -> Bool {
  var taken = 0.0, usual = 0.0
  for row in tests {
    if not row.has_pass(at) or not row.has_pass(other) { continue }
    taken += row.duration(at)
    usual += row.duration(other)
  }

  min_speedup * taken < usual
}
