// Some tests' timed passes in the runs that have a pace. `at` is a position among those runs.

import parallel
import ./consensus { Estimate, Poll }
import ./rows { Row, strip_size }
import ./run_kinds { RunKind }

// Each test has a timed pass in one of the runs, and `kinds` has an item for each of those.
pub data Panel { tests: [read Row], kinds: [RunKind], tick: F64 }

pub fn Panel.run_count(self) -> Size { @kinds.size }

// Visits the position of each of a test's passes that isn't in a cached run, in order.
pub fn Panel.each_real_pass(self, row: Row, visit: fn(Int)) {
  row.each_pass(at => {
    if @kinds[at] is not :cached { visit(at) }
  })
}

// Returns how far each run's passes are beyond what's `usual` for their tests at that position,
// where that's known. `settle` makes one level of a run's passes.
pub fn Panel.beyond(
  self,
  usual: pure fn(Int, Int) -> Estimate?,
  settle: pure fn(Poll) -> Estimate?,
) -> List<Estimate?> {
  // The matrix has a row for each test, so it's read a strip of runs at a time.
  strips = parallel.filled_by(@run_count().ceil_div(strip_size), strip => {
    (start, end) = (strip * strip_size, min((strip + 1) * strip_size, @run_count()))
    var polls = List.filled(end - start, Poll {})
    for test_index, row in @tests {
      row.each_pass_in(strip, at => {
        expected = usual(test_index, at) else return
        polls[at - start].add(
          row.level(at) - expected.level,
          1.0 / (expected.noise * expected.noise),
        )
      })
    }

    polls.map(poll => settle(poll))
  })

  strips.flat_map(estimates => estimates)
}
