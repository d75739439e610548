// Splits durations into each test's own level and each run's, which add up to their logarithms.
//
// Each part is measured with the other taken out, in two rounds. Tests that sleep damp the pace, so
// the first round is for telling which those are, and the second measures the pace without them.
// Each round lines up the runs, finds the tests' periods by them, and measures the runs again by
// those.

import parallel
import sorted
import ./consensus { Estimate }
import ./lineup
import ./noise { min_noise }
import ./panel { Panel }
import ./periods { Periods }
import ./remeasure
import ./rows { Row }
import ./run_kinds { kinds_of_runs }
import ./scouts { enough_scouts, scouts_among }
import ./sides
import ./sleepers

// Returns each run's level, and whether each test follows the runs' levels. Each test has a timed
// pass in one of the `run_count` runs that have a pace.
pub fn measure(tests: [read Row], run_count: Size, tick: F64) -> (List<F64>, List<Bool>) {
  picked = scouts_among(tests, run_count)
  kinds = kinds_of_runs(picked, run_count)
  first = first_round(Panel { tests: picked, kinds, tick })

  follows = sleepers.which_follow(Panel { tests, kinds, tick }, first)
  var followers = List<read Row>()
  for test_index, row in tests {
    if follows[test_index] { followers.push(row) }
  }

  second =
    second_round(Panel { tests: followers, kinds, tick }, first, had_sleepers: follows.has(false))
  (second.map(run => run.level), follows)
}

// Measures the runs by the scouts alone, sleepers and all. This takes as much care as the second
// round, since a test that follows the pace doesn't follow its errors, and would look like a
// sleeper.
fn first_round(panel: Panel) -> List<Estimate> {
  lined_up = lineup.by_runs(panel, rough(panel), max_votes: enough_scouts)
  periods = Periods(panel, lined_up, max_votes: enough_scouts)

  // Sleepers agree on a level near 0, so that can't yet show that a run's other passes are
  // outliers.
  measured = remeasure.by_periods(panel, periods, lined_up, poll => poll.outcome())
  sides.reconsidered(panel, periods, measured)
}

// Measures the runs again, by all the tests that follow the pace.
fn second_round(panel: Panel, first: [Estimate], had_sleepers: Bool) -> List<Estimate> {
  // If no test sleeps, the same scouts would be picked, and they've already lined up the runs.
  var lined_up = copy first
  if had_sleepers {
    picked = scouts_among(panel.tests, panel.run_count())
    lined_up = lineup.by_runs(Panel { ..panel, tests: picked }, lined_up, max_votes: enough_scouts)
  }

  periods = Periods(panel, lined_up, max_votes: panel.tests.size)
  measured = remeasure.by_periods(panel, periods, lined_up, poll => poll.outcome_despite_outliers())
  sides.reconsidered(panel, periods, measured)
}

// Measures the runs as if no test had ever changed.
fn rough(panel: Panel) -> List<Estimate> {
  usual = parallel.map(panel.tests, row => {
    var levels = List<F64>()
    row.each_pass(at => levels.push(row.level(at)))
    medians = sorted.quantiles(levels, [0.5]) else panic("a test has a timed pass")
    Estimate { level: medians[0], noise: min_noise, count: levels.size }
  })

  found = panel.beyond((test_index, _) => usual[test_index], poll => poll.outcome())
  found.map(run => run else panic("a run has timed passes"))
}
