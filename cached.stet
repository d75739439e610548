// Finds the runs that were served wholly from a cache.
//
// Every test is quick in such a run, whatever it usually takes and whether or not it sleeps. So the
// run says nothing about any test's level, or about which tests follow the pace.

import parallel
import ./medians { running_medians }
import ./rows { Row }

// A faster machine is seldom this many times as quick.
const min_speedup = 3.0

// At one in five, cached runs are almost never the majority of a window of this radius.
const usual_radius = 31

// Returns whether each run's passes took far less time in all than they usually do around it. Each
// test is compared with itself, so it doesn't matter which tests a run has.
pub fn cached_runs(tests: [read Row], run_count: Size) -> List<Bool> {
  medians = parallel.map(tests, row => {
    var durations = List<F64>()
    row.each_pass(at => durations.push(row.duration(at)))
    running_medians(durations, usual_radius)
  })

  var taken = List.filled(run_count, 0.0), usual = List.filled(run_count, 0.0)
  for test_index, row in tests {
    var passes = 0
    row.each_pass(at => {
      taken[at] += row.duration(at)
      usual[at] += medians[test_index][passes]
      passes += 1
    })
  }

  List.filled_by(run_count, at => min_speedup * taken[at] < usual[at])
}

// Returns whether the passes at `at` took far less time in all than the same tests' did at `other`.
pub fn is_far_quicker(tests: [read Row], at: Int, other: Int) -> Bool {
  var taken = 0.0, usual = 0.0
  for row in tests {
    if not row.has_pass(at) or not row.has_pass(other) { continue }
    taken += row.duration(at)
    usual += row.duration(other)
  }

  min_speedup * taken < usual
}
