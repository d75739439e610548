// Tells which of some other runs a run is most like.
//
// Most of a shard's tests may have changed between it and another run. Their majority then agrees
// on the wrong step, but the rest dissent. Against a run on the same side of the change, none do.

import ./consensus { Estimate, Poll }
import ./noise { max_deviations }
import ./rows { Row }

// How far a run's passes are above those of the `other` run.
pub data Likeness { other: Int, step: Estimate, dissent: F64 }

// Returns the one of `others` against which the tests at `at` agree best, or the first on a tie.
// `usual` gives a test's level in one of them, if that's known. `likely` is what else is known of
// the step, and has the say of one more test.
pub fn most_like(
  tests: [read Row],
  at: Int,
  others: [Int],
  likely: Estimate?,
  usual: fn(Int, Int) -> Estimate?,
) -> Likeness? {
  found = others.filter_map(other => {
    var poll = Poll {}, votes = List<Estimate>()
    for test_index, row in tests {
      if not row.has_pass(at) { continue }
      expected = usual(test_index, other) else continue
      vote = Estimate { level: row.level(at) - expected.level, noise: expected.noise, count: 1 }
      poll.add(vote.level, vote.weight())
      votes.push(vote)
    }

    step = try poll.outcome()
    if likely is some(vote) { votes.push(vote) }
    Likeness { other, step, dissent: votes.sum(vote => dissent(vote, step)) / F64(votes.size) }
  })

  found.min_by(one => one.dissent)
}

// An outlier counts for no more than a test that has plainly changed.
fn dissent(vote: Estimate, step: Estimate) -> F64 {
  min((vote.level - step.level).abs() / vote.noise, max_deviations).powi(2)
}
