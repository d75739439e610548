// Lines the runs up with each other. Only the same test's passes are compared, so it doesn't matter
// which tests a run has.

import graph { UnionFind }
import parallel
import ./consensus { Estimate, Poll }
import ./drift
import ./likeness { most_like }
import ./noise { core_noise }
import ./panel { Panel }
import ./rows { Row }
import ./seams { Voters }

// Returns the runs' estimates with their drift taken out. Only the first `max_votes` tests that can
// vote on a step do.
pub fn by_runs(panel: Panel, take estimates: List<Estimate>, max_votes: Size) -> List<Estimate> {
  noises = parallel.map(panel.tests, row => {
    var levels = List<F64>()
    panel.each_real_pass(row, at => levels.push(row.level(at) - estimates[at].level))
    core_noise(levels)
  })

  // Shards that take turns can't be lined up with each other, so they move with their full runs.
  ties = ties_to_full_runs(panel, noises)
  for linked in linked_runs(panel) {
    places = List.filled_by(linked.size, i => i).filter(i => panel.kinds[linked[i]] is :ordinary)
    if places.is_empty() { continue }
    runs = places.map(i => linked[i])
    levels = drift.lined_up(
      runs.map(at => estimates[at].level),
      panel.tests.size,
      Voters { places, max_votes },
      (test_index, i) => {
        at = runs[i]
        level_with(panel.tests[test_index], noises[test_index], at, ties[at])
          ?.moved(-estimates[at].level)
      },
    )

    for i, at in runs {
      estimates[at].level = levels[i]
      for tie in ties[at] { estimates[tie.at].level = levels[i] + tie.step }
    }
  }

  estimates
}

// A shard's run, and how far its level is above that of a full run.
type Tie { at: Int, step: F64 }

// Returns, for each full run, the shards' runs that are more like it than the one on their other
// side.
fn ties_to_full_runs(panel: Panel, noises: [F64]) -> List<List<Tie>> {
  found = parallel.filled_by(panel.run_count(), at => {
    :shard(full_runs) = panel.kinds[at] else return none
    most_like(panel.tests, at, full_runs, none, (test_index, full) => {
      row = panel.tests[test_index]
      if not row.has_pass(full) { return none }
      Estimate { level: row.level(full), noise: 2.0.sqrt() * noises[test_index], count: 1 }
    })
  })

  var ties = List.filled(panel.run_count(), List<Tie>())
  for at, best in found {
    if best is some(like) { ties[like.other].push(Tie { at, step: like.step.level }) }
  }

  ties
}

// Returns a test's level in a run, going by the runs that are tied to it too. Without those, a
// change that had lasted for several full runs could still pass for outliers.
fn level_with(row: Row, noise: F64, at: Int, ties: [Tie]) -> Estimate? {
  if ties.is_empty() {
    return if row.has_pass(at) { Estimate { level: row.level(at), noise, count: 1 } } else { none }
  }

  var poll = Poll {}
  weight = 1.0 / (noise * noise)
  if row.has_pass(at) { poll.add(row.level(at), weight) }
  for tie in ties {
    if row.has_pass(tie.at) { poll.add(row.level(tie.at) - tie.step, weight) }
  }

  poll.outcome()
}

// Divides the runs into sets that share no test, each in order. There's usually just one. Cached
// runs are in none.
fn linked_runs(panel: Panel) -> List<List<Int>> {
  var linked = UnionFind()
  for row in panel.tests {
    var first: Int? = none
    panel.each_real_pass(row, at => {
      if first is some(other) { _ = linked.union(other, at) } else { first = at }
    })
  }

  runs = List.filled_by(panel.run_count(), at => at).filter(at => panel.kinds[at] is not :cached)
  runs.group_by(at => linked.find(at)).values()
}
