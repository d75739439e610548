// Polls the tests on the step between two neighboring spans of runs.

import ./consensus { consensus }
import ./spans { Span, min_passes, step_weight }
import ./timings { max_deviations }

// Among fewer tests than this, nothing shows an outlier.
const min_votes = 3

// One test's step. The weight is the inverse of its variance, and `passes` is for its shorter side.
type Vote { step: F64, weight: F64, passes: Int }

// Returns how far the later span's levels are above the earlier one's. If the tests can't say,
// nothing says that the spans are out of line.
pub fn step_between(earlier: Span, later: Span) -> F64 {
  agreed_step(cast(earlier, later)) else 0.0
}

fn cast(earlier: Span, later: Span) -> List<Vote> {
  var votes = List<Vote>()
  votes.reserve(earlier.tests.size)
  earlier.each_test(later, (before, after) => {
    if before is some(a) and after is some(b) {
      votes.push(Vote {
        step: b.first.level - a.last.level,
        weight: step_weight(a.last, b.first),
        passes: min(a.last.passes, b.first.passes),
      })
    }
  })

  votes
}

// Returns the weighted mean of the votes that are near their consensus. Votes that may all be
// outliers settle nothing unless there are several, and most are as close as their noise allows.
fn agreed_step(votes: [Vote]) -> F64? {
  if votes.is_empty() { return none }
  total = votes.sum(vote => vote.weight)
  found = consensus(votes.map(vote => vote.step), total)
  is_plain = votes.size >= min_votes and found.noise <= 2.0 * (F64(votes.size) / total).sqrt()
  if not is_plain and votes.all(vote => vote.passes < min_passes) { return none }

  var sum = 0.0, weight = 0.0
  for vote in votes {
    if not vote.step.is_near(found.level, max_deviations * found.noise) { continue }
    sum += vote.weight * vote.step
    weight += vote.weight
  }

  sum / weight
}
