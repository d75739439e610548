// Finds how far the runs' levels have drifted, by taking in changes that belong to some tests.
//
// Once the runs have taken in part of a change, every other test seems to shift the opposite way,
// and measuring each part against the other never undoes that. So neighboring spans of runs are
// lined up by the step that most tests agree on. Short spans go first and are joined into longer
// ones, since lining up one after another would add up all their errors.

import parallel
import ./consensus { Estimate }
import ./seams
import ./spans { Span }
import ./timings { max_deviations }

// Returns `levels`, each with the part of the tests' levels that they share added to it. Each is
// for a column, which is a run or a block of runs. `level_at` gives a test's level in one, if it
// has any.
pub fn lined_up(
  take levels: List<F64>,
  test_count: Size,
  level_at: pure fn(Int, Int) -> Estimate?,
) -> List<F64> {
  require not levels.is_empty()

  // Steps that are large by chance would cut a long history into stretches whose errors add up.
  limit = max(max_deviations, (2.0 * F64(levels.size).ln()).sqrt())
  _ = line_up(
    edit levels,
    0,
    limit,
    column => Span(column, test_count, test_index => level_at(test_index, column)),
  )
  levels
}

// Lines up the columns that begin at `start`.
fn line_up(edit levels: [F64], start: Int, limit: F64, span_at: pure fn(Int) -> Span) -> Span {
  if levels.size == 1 { return span_at(start) }

  half = levels.size / 2
  halves = parallel.map_parts(edit levels, [0, half, levels.size], (part, edit columns) => {
    // allow(may-not-terminate): each part is half as long, down to one column.
    line_up(edit columns, start + part * half, limit, span_at)
  })

  step = seams.step_between(halves[0], halves[1])
  for edit level in levels[half..] { level += step }
  halves[0].joined(halves[1], step, limit)
}
