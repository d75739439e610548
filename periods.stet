// Divides each test's passes into steady periods, with the runs' levels taken out.
//
// The periods can only be told once most of the drift is gone, and knowing where they end then
// shows the rest of it.

import parallel
import ./consensus { Estimate, consensus }
import ./drift
import ./panel { Panel }
import ./rows { Row }
import ./seams { Voters }
import ./splits { default_penalty }
import ./timeline { Settings }
import ./timings { Timings }

// Drift is measured in blocks of this many runs, which tell a test's own change from its noise.
const drift_block_size = 16

// The caller's minimum length and penalty say which shifts to report, and mustn't change the pace.
const min_length = Settings {}.min_length

// What's usual for a test between two of its passes, which are both included.
type Period { first: Int, last: Int, usual: Estimate }

pub type Periods {
  // Each test's periods, in order. A test that only passed in cached runs has none.
  by_test: List<List<Period>>,
  // What the tests' levels still shared in each block. It's been taken out of the periods.
  drifts: List<F64>,
}

// `estimates` are the runs' levels so far. Only the first `max_votes` tests that can vote on a step
// in the drift do.
pub fn Periods.new(panel: Panel, estimates: [Estimate], max_votes: Size) -> Periods {
  block_count = panel.run_count().ceil_div(drift_block_size)
  fits = parallel.map(panel.tests, row => {
    own = Own(panel, row, estimates)
    bounds = splits.steady_bounds(own.series, min_length, default_penalty(own.levels.size))
    (own.periods(bounds), own.blocks(block_count, bounds))
  })

  var by_test = List<List<Period>>(), blocks = List<List<Estimate?>>()
  for (own_periods, own_blocks) in take fits {
    by_test.push(own_periods)
    blocks.push(own_blocks)
  }

  places = List.filled_by(block_count, block => block * drift_block_size)
  drifts = drift.lined_up(
    List.filled(block_count, 0.0),
    panel.tests.size,
    Voters { places, max_votes },
    (test_index, block) => blocks[test_index][block],
  )

  for edit own in by_test {
    for edit period in own {
      inside = drifts[period.first / drift_block_size..period.last / drift_block_size + 1]
      period.usual.level -= inside.sum() / F64(inside.size)
    }
  }

  Periods { by_test, drifts }
}

// Returns what's usual in the test's first period that doesn't end before `at`, or else in its
// last.
pub fn Periods.usual_at(self, test_index: Int, at: Int) -> Estimate? {
  own = @by_test[test_index]
  (own.get(own.partition_point(period => period.last < at)) else own.last())?.usual
}

pub fn Periods.drift_at(self, at: Int) -> F64 { @drifts[at / drift_block_size] }

// Returns the median of all the periods' levels, if there are any.
pub fn Periods.typical_level(self) -> F64? {
  levels = @by_test.flat_map(own => own.map(period => period.usual.level)).sorted()
  levels.get(levels.size / 2)
}

// Returns where each period begins that follows another of its test's, in order.
pub fn Periods.changes(self) -> List<Int> {
  @by_test
    .flat_map(own => own.last_items(max(own.size - 1, 0)).map(period => period.first))
    .sorted()
}

// One test's real passes, with the runs' levels taken out. The series says how noisy they are.
type Own { positions: List<Int>, levels: List<F64>, series: Timings }

fn Own.new(panel: Panel, row: Row, estimates: [Estimate]) -> Own {
  tick_level = panel.tick.ln()
  var positions = List<Int>(), levels = List<F64>()
  panel.each_real_pass(row, at => {
    positions.push(at)
    levels.push(max(row.level(at) - estimates[at].level, tick_level))
  })

  Own { positions, levels, series: Timings.of_levels(levels, tick_level, min_length) }
}

fn Own.usual(self, start: Int, end: Int) -> Estimate {
  consensus(@levels[start..end], @series.weight(start, end))
}

// Returns the test's level in each block. Where one of `bounds` divides a block, only the longer
// side counts, since a level between the two could pass for noise.
fn Own.blocks(self, block_count: Size, bounds: [Int]) -> List<Estimate?> {
  var end = 0
  List.filled_by(block_count, block => {
    start = end
    while end < @positions.size and @positions[end] / drift_block_size == block { end += 1 }
    if start == end { return none }
    next = bounds.partition_point(bound => bound <= (start + end) / 2)
    @usual(max(start, bounds[next - 1]), min(end, bounds[next]))
  })
}

fn Own.periods(self, bounds: [Int]) -> List<Period> {
  if @levels.is_empty() { return [] }
  List.filled_by(bounds.size - 1, i => Period {
    first: @positions[bounds[i]],
    last: @positions[bounds[i + 1] - 1],
    usual: @usual(bounds[i], bounds[i + 1]),
  })
}
