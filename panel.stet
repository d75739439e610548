// Some tests' timed passes in the runs that have a pace. `at` is a position among those runs.

import parallel
import ./consensus { Estimate, Poll, consensus }
import ./drift
import ./likeness { most_like }
import ./noise { min_noise, ranked_step }
import ./rows { Row, strip_size }
import ./run_kinds { RunKind }
import ./seams { Voters }
import ./splits { default_penalty }
import ./timeline { Settings }
import ./timings { Timings }

// Drift is measured in blocks of this many runs, which tell a test's own change from its noise.
const drift_block_size = 16

// Noise or an outlier can put the end of a test's period this many runs from its change.
const period_slack = 16

// The caller's minimum length and penalty say which shifts to report, and mustn't change the pace.
const min_length = Settings {}.min_length

// Each test has a timed pass in one of the runs, and `kinds` has an item for each of those.
pub data Panel { tests: [read Row], kinds: [RunKind], tick: F64 }

pub fn Panel.run_count(self) -> Size { @kinds.size }

// Visits the position of each of a test's passes that isn't in a cached run, in order.
pub fn Panel.each_real_pass(self, row: Row, visit: fn(Int)) {
  row.each_pass(at => {
    if @kinds[at] is not :cached { visit(at) }
  })
}

// Measures the runs again, against each test's steady periods. Those can only be told once most of
// the drift is gone, and knowing where they end then shows the rest of it. A run that has none of
// these tests keeps its estimate, apart from the drift.
pub fn Panel.by_periods(
  self,
  estimates: [Estimate],
  max_votes: Size,
  settle: pure fn(Poll) -> Estimate?,
) -> List<Estimate> {
  fits = parallel.filled_by(@tests.size, test_index => {
    own = @own(test_index, estimates)
    bounds = splits.steady_bounds(own.series, min_length, default_penalty(own.levels.size))
    (own.periods(bounds), own.blocks(@block_count(), bounds))
  })

  var periods = List<List<Period>>(), blocks = List<List<Estimate?>>()
  for (own_periods, own_blocks) in take fits {
    periods.push(own_periods)
    blocks.push(own_blocks)
  }

  places = List.filled_by(@block_count(), block => block * drift_block_size)
  shared = drift.lined_up(
    List.filled(@block_count(), 0.0),
    @tests.size,
    Voters { places, max_votes },
    (test_index, block) => blocks[test_index][block],
  )

  for edit own in periods {
    for edit period in own {
      inside = shared[period.first / drift_block_size..period.last / drift_block_size + 1]
      period.usual.level -= inside.sum() / F64(inside.size)
    }
  }

  found = @beyond((test_index, at) => usual_at(periods[test_index], at), settle)
  alike = @cached_alike(periods, settle)
  measured = List.filled_by(found.size, at => {
    direct = found[at] else return estimates[at].moved(shared[at / drift_block_size])
    if alike[at] is some(run) and 2.0 * run.noise < direct.noise { run } else { direct }
  })

  @by_sides(measured, periods)
}

// Decides again which side of a change each shard's run is on, where much of the shard may have
// changed. One noisy pass in each full run may have misled `ties`, and then the periods end in the
// wrong place too, but their levels are good. If no test dissents, the pace's jump decides.
fn Panel.by_sides(self, estimates: [Estimate], periods: [List<Period>]) -> List<Estimate> {
  usual_jump = max(ranked_step(estimates.map(run => run.level), 4, 5), min_noise)
  changes = periods
    .flat_map(own => own.last_items(max(own.size - 1, 0)).map(period => period.first))
    .sorted()

  parallel.filled_by(@run_count(), at => {
    :shard(full_runs) = @kinds[at] else return estimates[at]
    sides = full_runs.map(full => full + (full - at).sign() * period_slack)
    (start, end) = (min(sides.min() else at, at), max(sides.max() else at, at))
    nearby =
      changes.partition_point(run => run <= end) - changes.partition_point(run => run <= start)
    if 3 * nearby <= estimates[at].count { return estimates[at] }

    (before, after) = (estimates[max(at - 1, 0)], estimates[min(at + 1, @run_count() - 1)])
    likely = Estimate { level: 0.5 * (before.level + after.level), noise: usual_jump, count: 1 }
    best = most_like(@tests, at, [at] + sides, likely, (test_index, run) => {
      usual_at(periods[test_index], run)
    })

    if best is some(like) and like.other != at { like.step } else { estimates[at] }
  })
}

// Measures each cached run against one typical level for all the tests. That fits better if they
// all take the same time there, and then keeps its pace from depending on which tests it has.
fn Panel.cached_alike(
  self,
  periods: [List<Period>],
  settle: pure fn(Poll) -> Estimate?,
) -> List<Estimate?> {
  if not @kinds.has(:cached) { return List.filled(@run_count(), none) }
  usual = periods.flat_map(own => own.map(period => period.usual)).sorted_by(one => one.level)
  typical = usual.get(usual.size / 2).map(one => Estimate { ..one, noise: min_noise })
  @beyond((_, at) => if @kinds[at] is :cached { typical } else { none }, settle)
}

fn Panel.block_count(self) -> Size { @run_count().ceil_div(drift_block_size) }

// Returns how far each run's passes are beyond what's `usual` for their tests at that position,
// where that's known. `settle` makes one level of a run's passes.
pub fn Panel.beyond(
  self,
  usual: pure fn(Int, Int) -> Estimate?,
  settle: pure fn(Poll) -> Estimate?,
) -> List<Estimate?> {
  // The matrix has a row for each test, so it's read a strip of runs at a time.
  strips = parallel.filled_by(@run_count().ceil_div(strip_size), strip => {
    (start, end) = (strip * strip_size, min((strip + 1) * strip_size, @run_count()))
    var polls = List.filled(end - start, Poll {})
    for test_index, row in @tests {
      row.each_pass_in(strip, at => {
        expected = usual(test_index, at) else return
        polls[at - start].add(
          row.level(at) - expected.level,
          1.0 / (expected.noise * expected.noise),
        )
      })
    }

    polls.map(poll => settle(poll))
  })

  strips.flat_map(estimates => estimates)
}

// One test's real passes, with the runs' levels taken out. The series says how noisy they are.
type Own { positions: List<Int>, levels: List<F64>, series: Timings }

fn Panel.own(self, test_index: Int, estimates: [Estimate]) -> Own {
  tick_level = @tick.ln()
  var positions = List<Int>(), levels = List<F64>()
  row = @tests[test_index]
  @each_real_pass(row, at => {
    positions.push(at)
    levels.push(max(row.level(at) - estimates[at].level, tick_level))
  })

  Own { positions, levels, series: Timings.of_levels(levels, tick_level, min_length) }
}

fn Own.usual(self, start: Int, end: Int) -> Estimate {
  consensus(@levels[start..end], @series.weight(start, end))
}

// Returns the test's level in each block. Where one of `bounds` divides a block, only the longer
// side counts, since a level between the two could pass for noise.
fn Own.blocks(self, block_count: Size, bounds: [Int]) -> List<Estimate?> {
  var end = 0
  List.filled_by(block_count, block => {
    start = end
    while end < @positions.size and @positions[end] / drift_block_size == block { end += 1 }
    if start == end { return none }
    next = bounds.partition_point(bound => bound <= (start + end) / 2)
    @usual(max(start, bounds[next - 1]), min(end, bounds[next]))
  })
}

// What's usual for a test between two of its passes, which are both included.
type Period { first: Int, last: Int, usual: Estimate }

// Returns what's usual in the first period that doesn't end before `at`, or else in the last.
fn usual_at(periods: [Period], at: Int) -> Estimate? {
  (periods.get(periods.partition_point(period => period.last < at)) else periods.last())?.usual
}

fn Own.periods(self, bounds: [Int]) -> List<Period> {
  if @levels.is_empty() { return [] }
  List.filled_by(bounds.size - 1, i => Period {
    first: @positions[bounds[i]],
    last: @positions[bounds[i + 1] - 1],
    usual: @usual(bounds[i], bounds[i + 1]),
  })
}
