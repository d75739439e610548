// Reads the library's answers, for the other tests. model.tests keeps its own helpers.

import ./flaky { Analysis }
import ./history { Segment }
import ./suite { Suite }
import ./timeline { Shift }

// Returns whether both are missing, or they're equal up to rounding.
pub fn is_about(found: F64?, expected: F64?) -> Bool {
  match (found, expected) {
    (some(a), some(b)) => a.is_near(b, 1e-9 * b)
    else => found == expected
  }
}

pub fn counts(segment: Segment) -> (Int, Int, Int) {
  (segment.passes, segment.failures, segment.skips)
}

pub fn place(shift: Shift) -> (Int, Int, Int) { (shift.earliest, shift.run, shift.latest) }

// A change at `run` is answered rightly if there's just one shift, and its range holds that run.
pub fn is_right(shifts: [Shift], run: Int) -> Bool {
  shifts is [shift] and shift.earliest <= run <= shift.latest
}

// The same for the suite, whose shifts are of another type.
pub fn is_right_for_suite(found: Analysis, run: Int) -> Bool {
  suite_of(found).shifts is [shift] and shift.earliest <= run <= shift.latest
}

// Returns how many of the tests from `first` up to `end` are answered rightly in timing.
pub fn rightly_answered(found: Analysis, first: Int, end: Int, run: Int) -> Int {
  found.tests[first..end].count(tables => is_right(tables.timing.shifts, run))
}

// Returns how many of the tests from `first` up to `end` have a shift in timing.
pub fn shifted(found: Analysis, first: Int, end: Int) -> Int {
  found.tests[first..end].count(tables => not tables.timing.shifts.is_empty())
}

pub fn suite_of(found: Analysis) -> Suite { found.suite else panic("the setting is on") }

pub fn suite_shifts(found: Analysis) -> List<Int> { suite_of(found).shifts.map(shift => shift.run) }

// Every run has the expected pace, up to rounding, or has none where that's expected.
pub fn expect_paces(found: Analysis, expected: fn(Int) -> F64?) {
  expect found.paces.size == found.tests[0].timing.segments.last()?.end
  for run, pace in found.paces { expect is_about(pace, expected(run)) }
}

// The paces have to be the machine's, apart from their scale.
pub fn expect_machine(found: Analysis, machine: [F64]) {
  scale = (found.paces[0] else panic("every run has ten tests")) / machine[0]
  expect_paces(found, run => scale * machine[run])
}
