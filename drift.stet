// Finds how far the runs' levels have drifted, by taking in changes that belong to some tests.
//
// Once the runs have taken in part of a change, every other test seems to shift the opposite way,
// and measuring each part against the other never undoes that. So neighboring spans of runs are
// lined up by the step that most tests agree on. Short spans go first and are joined into longer
// ones, since lining up one after another would add up all their errors.

import parallel
import ./consensus { Estimate, Poll }
import ./timings { max_deviations }

// A test's level in each block of runs, if it ran there.
pub type Blocks = List<Estimate?>

// Returns the part of each block's levels that the tests share, measured from the first block's.
pub fn shared_levels(tests: [Blocks], block_count: Size) -> List<F64> {
  require block_count >= 1

  var levels = List.filled(block_count, 0.0)

  // Steps that are large by chance would cut a long history into stretches whose errors add up.
  limit = max(max_deviations, (2.0 * F64(block_count).ln()).sqrt())
  _ = line_up(edit levels, 0, tests, limit)
  levels
}

// Blocks in which a test's level doesn't change. The weight is the inverse of the level's variance.
type Stretch { level: F64, weight: F64 }

fn Stretch.moved(self, by: F64) -> Stretch { Stretch { level: @level + by, weight: @weight } }

fn Stretch.joined(self, next: Stretch) -> Stretch {
  weight = @weight + next.weight
  Stretch { level: @level + (next.level - @level) * next.weight / weight, weight }
}

// Returns the inverse of the variance of the step between two stretches.
fn step_weight(before: Stretch, after: Stretch) -> F64 {
  1.0 / (1.0 / before.weight + 1.0 / after.weight)
}

// A test's first and last stretches in a span of blocks. If it's steady, they're the same one.
type Ends { first: Stretch, last: Stretch, is_steady: Bool }

fn Ends.steady(whole: Stretch) -> Ends { Ends { first: whole, last: whole, is_steady: true } }

fn Ends.moved(self, by: F64) -> Ends {
  Ends { ..self, first: @first.moved(by), last: @last.moved(by) }
}

// The stretches that meet become one, unless the step between them is over `limit` standard
// deviations.
fn Ends.joined(self, next: Ends, limit: F64) -> Ends {
  deviations = (next.first.level - @last.level).abs() * step_weight(@last, next.first).sqrt()
  if deviations > limit {
    return Ends { first: @first, last: next.last, is_steady: false }
  }

  middle = @last.joined(next.first)
  Ends {
    first: if @is_steady { middle } else { @first },
    last: if next.is_steady { middle } else { next.last },
    is_steady: @is_steady and next.is_steady,
  }
}

// Fills in the shared levels of the span that begins at the block `start`. Returns each test's ends
// there, with those levels taken out.
fn line_up(edit levels: [F64], start: Int, tests: [Blocks], limit: F64) -> List<Ends?> {
  if levels.size == 1 {
    return tests.map(blocks => {
      blocks[start].map(usual => Ends.steady(Stretch {
        level: usual.level,
        weight: usual.weight(),
      }))
    })
  }

  half = levels.size / 2
  halves = parallel.map_parts(edit levels, [0, half, levels.size], (part, edit span) => {
    // allow(may-not-terminate): each span is half as long, down to one block.
    line_up(edit span, start + part * half, tests, limit)
  })

  (earlier, later) = (halves[0], halves[1])
  step = shared_step(earlier, later)
  for edit level in levels[half..] { level += step }
  List.filled_by(tests.size, i => {
    after = later[i].map(ends => ends.moved(-step)) else return earlier[i]
    if earlier[i] is some(before) { before.joined(after, limit) } else { after }
  })
}

// If no test ran in both spans, nothing says that they're out of line.
fn shared_step(earlier: [Ends?], later: [Ends?]) -> F64 {
  var poll = Poll {}
  for i, ends in earlier {
    if ends is some(before) and later[i] is some(after) {
      poll.add(after.first.level - before.last.level, step_weight(before.last, after.first))
    }
  }

  poll.outcome()?.level else 0.0
}
