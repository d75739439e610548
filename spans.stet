// What's known of each test at the two ends of a span of runs, once those runs are lined up.

import ./consensus { Estimate }

// Fewer passes than this may be outliers.
pub const min_passes = 4

// Passes in which a test's level doesn't change. The weight is the inverse of the level's variance.
pub data Stretch { level: F64, weight: F64, passes: Int }

fn Stretch.moved(self, by: F64) -> Stretch { Stretch { ..self, level: @level + by } }

fn Stretch.joined(self, next: Stretch) -> Stretch {
  weight = @weight + next.weight
  level = @level + (next.level - @level) * next.weight / weight
  Stretch { level, weight, passes: @passes + next.passes }
}

// Returns the inverse of the variance of the step between two stretches.
pub fn step_weight(before: Stretch, after: Stretch) -> F64 {
  before.weight * after.weight / (before.weight + after.weight)
}

// A test's first and last stretches in a span. If it's steady, they're the same one. It ran from
// the column `start` to just before `end`.
pub data Ends {
  test_index: Int,
  first: Stretch,
  last: Stretch,
  is_steady: Bool,
  start: Int,
  end: Int,
}

fn Ends.moved(self, by: F64) -> Ends {
  Ends { ..self, first: @first.moved(by), last: @last.moved(by) }
}

// The stretches that meet become one, unless the step between them is over `limit` standard
// deviations. Then a side that may be just outliers is forgotten.
fn Ends.joined(self, next: Ends, limit: F64) -> Ends? {
  if (next.first.level - @last.level).powi(2) * step_weight(@last, next.first) > limit * limit {
    if min(@last.passes, next.first.passes) >= min_passes {
      return Ends { ..self, last: next.last, is_steady: false, end: next.end }
    }

    if @last.passes == next.first.passes { return none }
    return if @last.passes > next.first.passes { self } else { next }
  }

  middle = @last.joined(next.first)
  Ends {
    ..self,
    first: if @is_steady { middle } else { @first },
    last: if next.is_steady { middle } else { next.last },
    is_steady: @is_steady and next.is_steady,
    end: next.end,
  }
}

// The columns from `start` to just before `end`, and the tests that ran there, in order.
pub data Span { start: Int, end: Int, tests: List<Ends> }

// Makes a span of each of `count` columns from `start`. `level_at` gives a test's level in a
// column, if it has one. A test's columns are read together, since they're near each other in
// memory.
pub fn of_columns(
  start: Int,
  count: Size,
  test_count: Size,
  level_at: fn(Int, Int) -> Estimate?,
) -> List<Span> {
  var columns = List.filled_by(count, i => Span { start: start + i, end: start + i + 1, tests: [] })
  for test_index in 0..test_count {
    for i in 0..count {
      usual = level_at(test_index, start + i) else continue
      whole = Stretch { level: usual.level, weight: usual.weight(), passes: usual.count }
      columns[i].tests.push(Ends {
        test_index,
        first: whole,
        last: whole,
        is_steady: true,
        start: start + i,
        end: start + i + 1,
      })
    }
  }

  columns
}

// Visits each test that's in either span, in order, with its ends in this one and in the later one.
pub inline fn Span.each_test(self, later: Span, visit: fn(read Ends?, read Ends?)) {
  var next = 0
  for before in @tests {
    while next < later.tests.size and later.tests[next].test_index < before.test_index {
      visit(none, later.tests[next])
      next += 1
    }

    if next < later.tests.size and later.tests[next].test_index == before.test_index {
      visit(before, later.tests[next])
      next += 1
    } else {
      visit(before, none)
    }
  }

  for after in later.tests[next..] { visit(none, after) }
}

// `step` is taken out of the later span's levels first.
pub fn Span.joined(self, later: Span, step: F64, limit: F64) -> Span {
  var tests = List<Ends>()
  tests.reserve(max(@tests.size, later.tests.size))
  @each_test(later, (before, after) => {
    next = after else {
      if before is some(only) { tests.push(only) }
      return
    }

    moved = next.moved(-step)
    first = before else return tests.push(moved)
    if first.joined(moved, limit) is some(both) { tests.push(both) }
  })

  Span { start: @start, end: later.end, tests }
}
