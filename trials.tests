// Analyzes drawn matrices, and holds the answers to the rates of rule 12 in NOTES.md.

import ./answers { rightly_answered, shifted, suite_shifts }
import ./flaky { Analysis }
import ./matrices { Draw, Matrix }

const min_percent_right = 90
const max_percent_of_steady_tests = 3
const max_percent_of_steady_suites = 10

// Analyzes `count` matrices, each made from a draw with a seed of its own.
pub fn drawn_trials(count: Size, has_load: Bool, matrix: fn(Draw) -> Matrix) -> List<Analysis> {
  List.filled_by(count, seed => matrix(Draw { seed, has_load }).analyzed())
}

// The answer was right in `right` cases of `total`.
pub fn expect_often_enough(right: Int, total: Int) {
  expect 100 * right >= min_percent_right * total
}

// The tests from `first` up to `end` changed at `run`.
pub fn expect_mostly_right(all: [Analysis], first: Int, end: Int, run: Int) {
  expect_often_enough(
    all.sum(found => rightly_answered(found, first, end, run)),
    all.size * (end - first),
  )
}

// The tests from `first` up to `end` never changed.
pub fn expect_few_shifted(all: [Analysis], first: Int, end: Int) {
  count = all.sum(found => shifted(found, first, end))
  expect 100 * count <= max_percent_of_steady_tests * all.size * (end - first)
}

// Of 100 tests, the first `changed` did so at `run`, and the rest never did. The suite is steady
// unless it's under load.
pub fn expect_rule_12(all: [Analysis], has_load: Bool, changed: Int, run: Int) {
  expect_mostly_right(all, 0, changed, run)
  expect_few_shifted(all, changed, 100)
  suites_shifted = all.count(found => suite_shifts(found) != [])
  expect has_load or 100 * suites_shifted <= max_percent_of_steady_suites * all.size
}
