// Finds how far the runs' levels have drifted, by taking in changes that belong to some tests.
//
// Once the runs have taken in part of a change, every other test seems to shift the opposite way,
// and measuring each part against the other never undoes that. So neighboring spans of runs are
// lined up by the step that most tests agree on. Short spans go first and are joined into longer
// ones, since lining up one after another would add up all their errors.
//
// The tests that changed may be most of those in the runs beside their change. So the most doubtful
// seams are left for last, when the spans have grown to take in the tests that sat those runs out.

import parallel
import ./consensus { Estimate }
import ./noise { max_deviations, ranked_step }
import ./seams { Seam, Voters }
import ./spans { Span }

// Each part of the history is joined into this many spans, and their seams wait for the next part.
const open_spans = 8

// Returns `levels`, each with the part of the tests' levels that they share added to it. Each is
// for a column, which is a run or a block of runs. `level_at` gives a test's level in one, if it
// has any.
pub fn lined_up(
  take levels: List<F64>,
  test_count: Size,
  voters: Voters,
  level_at: pure fn(Int, Int) -> Estimate?,
) -> List<F64> {
  require not levels.is_empty()

  // Steps that are large by chance would cut a long history into stretches whose errors add up.
  limit = max(max_deviations, (2.0 * F64(levels.size).ln()).sqrt())
  rules = Rules { voters, limit, usual_jump: ranked_step(levels, 4, 5) }
  links = line_up(
    edit levels,
    0,
    rules,
    (start, count) => spans.of_columns(start, count, test_count, level_at),
  )

  _ = joined(links, 1, edit levels, rules)
  levels
}

// A test's own step is a change if it's over `limit` standard deviations. From one column to the
// next, the level mostly moves by less than `usual_jump`.
type Rules { voters: Voters, limit: F64, usual_jump: F64 }

// A span, and its seam with the one before it, unless that has yet to be polled.
type Link { span: Span, seam: Seam? }

// Lines up the columns that begin at `start`, except at their most doubtful seams.
fn line_up(
  edit levels: [F64],
  start: Int,
  rules: Rules,
  spans_at: pure fn(Int, Size) -> List<Span>,
) -> List<Link> {
  var links = List<Link>()
  if levels.size <= 2 * open_spans {
    for span in take spans_at(start, levels.size) { links.push(Link { span, seam: none }) }
    return joined(links, open_spans, edit levels, rules)
  }

  half = levels.size / 2
  halves = parallel.map_parts(edit levels, [0, half, levels.size], (part, edit columns) => {
    // allow(may-not-terminate): each part is half as long, down to a few columns.
    line_up(edit columns, start + part * half, rules, spans_at)
  })

  for part in take halves { links.append(part) }
  joined(links, open_spans, edit levels, rules)
}

// Joins spans at their least doubtful seams until `count` are left. `levels` are their columns'.
fn joined(take links: List<Link>, count: Size, edit levels: [F64], rules: Rules) -> List<Link> {
  start = links[0].span.start
  while links.size > count {
    var best = 0, step = 0.0, least = (F64.infinity(), Int.max_value())
    for i in 1..links.size {
      at = links[i].span.start - start
      jump = levels[at] - levels[at - 1]
      seam = links[i].seam
        else Seam(links[i - 1].span, links[i].span, jump, rules.usual_jump, rules.voters)
      links[i].seam = seam

      // On a tie, short spans go first.
      rank = (seam.doubt, links[i].span.end - links[i - 1].span.start)
      if rank < least { (best, step, least) = (i, seam.step, rank) }
    }

    later = links.remove(best).span
    for edit level in levels[later.start - start..later.end - start] { level += step }
    links[best - 1] = Link {
      span: links[best - 1].span.joined(later, step, rules.limit),
      seam: none,
    }

    if best < links.size { links[best].seam = none }
  }

  links
}
