// Polls the tests on the step between two neighboring spans of runs, and says how far to trust
// them.

import ./consensus { consensus }
import ./noise { max_deviations }
import ./spans { Span, min_passes, step_weight }

// A test has a say in whose a change is if it ran within this many runs on each side. That's the 50
// of rule 12 in NOTES.md, in whole blocks of drift. It also limits how shards can take turns,
// through `shard_distance`.
pub const voter_distance = 64

// Among fewer tests than this, nothing shows an outlier.
const min_votes = 3

// A vote's squared deviations count for up to this much for each pass behind it, so that outliers
// in single runs don't look like a lasting change.
const dissent_per_pass = 4.0
const max_dissent = 40.0

// Where every test in some runs changes, none dissents, and only a jump in the pace shows it. Its
// squared deviations count for less than the tests' do, since the machine makes jumps too.
const jump_share = 0.3
const max_jump = 6.0

// A step is less exact if few of the spans' tests are in both, which may change as the spans grow.
const absent_share = 0.5

// Who votes: the first `max_votes` tests that ran within `distance` runs on each side of a seam.
// `places` says at which run each column is.
pub data Voters { places: [Int], max_votes: Size, distance: Size = voter_distance }

fn Voters.are_near(self, column: Int, later_column: Int) -> Bool {
  @places[later_column] - @places[column] < @distance
}

// How far the later span's levels are above the earlier one's. `doubt` is about 1 if the same tests
// ran in both, and they agree that nothing happened.
pub data Seam { step: F64, doubt: F64 }

// One test's step. The weight is the inverse of its variance, and `passes` is for its shorter side.
type Vote { step: F64, weight: F64, passes: Int }

// `jump` is how much the pace would move at the seam if the step were 0. That says nothing
// unless it stands out from both a test's noise and the `usual_jump`.
pub fn Seam.new(earlier: Span, later: Span, jump: F64, usual_jump: F64, voters: Voters) -> Seam {
  var votes = cast(earlier, later, voters)
  if votes.size < min_votes {
    votes = cast(earlier, later, Voters { ..voters, distance: voters.places[later.end - 1] + 1 })
  }

  // If the tests can't say, nothing says that the spans are out of line.
  step = agreed_step(votes) else return Seam { step: 0.0, doubt: F64.infinity() }

  var dissent = 0.0, precision = 0.0
  for vote in votes {
    most = min(dissent_per_pass * F64(vote.passes), max_dissent)
    dissent += min((vote.step - step).powi(2) * vote.weight, most)
    precision += vote.weight / F64(vote.passes)
  }

  count = F64(votes.size)
  absent = 1.0 - count / F64(min(max(earlier.tests.size, later.tests.size), voters.max_votes))
  jumped = min((jump + step).powi(2) / max(count / precision, usual_jump.powi(2)), max_jump)
  Seam { step, doubt: dissent / count + jump_share * jumped + absent_share * absent }
}

fn cast(earlier: Span, later: Span, voters: Voters) -> List<Vote> {
  var votes = List<Vote>()
  votes.reserve(min(earlier.tests.size, voters.max_votes))
  earlier.each_test(later, (before, after) => {
    if before is some(a)
        and after is some(b)
        and votes.size < voters.max_votes
        and voters.are_near(a.end - 1, earlier.end - 1)
        and voters.are_near(later.start, b.start) {
      votes.push(Vote {
        step: b.first.level - a.last.level,
        weight: step_weight(a.last, b.first),
        passes: min(a.last.passes, b.first.passes),
      })
    }
  })

  votes
}

// Returns the weighted mean of the votes that are near their consensus. Votes that may all be
// outliers settle nothing unless there are several, and most are as close as their noise allows.
fn agreed_step(votes: [Vote]) -> F64? {
  if votes.is_empty() { return none }
  total = votes.sum(vote => vote.weight)
  found = consensus(votes.map(vote => vote.step), total)
  is_plain = votes.size >= min_votes and found.noise <= 2.0 * (F64(votes.size) / total).sqrt()
  if not is_plain and votes.all(vote => vote.passes < min_passes) { return none }

  var sum = 0.0, weight = 0.0
  for vote in votes {
    if not vote.step.is_near(found.level, max_deviations * found.noise) { continue }
    sum += vote.weight * vote.step
    weight += vote.weight
  }

  sum / weight
}
