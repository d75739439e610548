// Picks the scouts: a fair sample of a large suite's tests, which stands in for all of them
// wherever that's exact enough.

import ./rows { Row }

// This many tests measure a run well enough to line it up and to tell the sleepers, which saves
// time in a large suite.
pub const enough_scouts = 100

// Picks tests until each run has enough, or all of its own. Rows that are near each other are often
// alike, so they're tried in the order of a hash. The later picks favor the tests of small runs, so
// they only vote where too few earlier ones can.
pub fn scouts_among(tests: [read Row], run_count: Size) -> List<read Row> {
  var picked = List<read Row>(), passes = List.filled(run_count, 0)
  for test_index in List.filled_by(tests.size, i => i).sorted_by(i => u32.wrap(i) *% 0x9e3779b9) {
    row = tests[test_index]
    var is_needed = false
    row.each_pass(at => {
      if passes[at] < enough_scouts { is_needed = true }
    })

    if is_needed {
      picked.push(row)
      row.each_pass(at => { passes[at] += 1 })
    }
  }

  picked
}
