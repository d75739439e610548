// Finds the runs that had just one shard of the suite, and the full runs around each.
//
// Nobody says which those are, and the shards may be redrawn at any time. So a run is a shard's if
// it shares hardly any tests with some run near it, and a full run is one that has the tests of
// both.

import parallel
import ./rows { Row }

const word_size = 64

// A search for a full run, or for the shard beside one, gives up after this many on each side.
const max_tries = 4

// For each run of a shard, returns the nearest full run on each side that has its tests, with the
// nearer first. Other runs have none. Shards take turns within `shard_distance` runs. A quick run
// may be a cached one, so it doesn't count as full.
pub fn around_shards(tests: [read Row], is_quick: [Bool], shard_distance: Size) -> List<List<Int>> {
  rosters = Rosters(tests, is_quick.size)
  runs = List.filled_by(is_quick.size, at => at)
  other_shards = parallel.map(runs, at => {
    nearest(runs, at, shard_distance, run => rosters.are_apart(at, run)).first()
  })

  full_runs = parallel.filter(runs, at => {
    shards = nearest(runs, at, max_tries, run => {
      other_shards[run] is some(other) and rosters.covers(at, run) and rosters.covers(at, other)
    })

    not shards.is_empty() and not is_quick[at]
  })

  parallel.map(runs, at => {
    is_full = full_runs.get(full_runs.partition_point(run => run < at)) == at
    if is_full or other_shards[at] is none { return [] }
    nearest(full_runs, at, max_tries, run => rosters.covers(run, at))
  })
}

// Of the `count` runs on each side of `at`, returns the nearest on each that matches, with the
// nearer first. `runs` are in order.
fn nearest(runs: [Int], at: Int, count: Size, matches: fn(Int) -> Bool) -> List<Int> {
  before = runs[..runs.partition_point(run => run < at)].last_items(count)
  after = runs[runs.partition_point(run => run <= at)..].first_items(count)
  var found = List<Int>()
  if before.last_where(matches) is some(run) { found.push(run) }
  if after.first_where(matches) is some(run) { found.push(run) }
  found.sorted_by(run => (run - at).abs())
}

// Which tests have a timed pass in each run, as `words` words of bits, and how many do.
type Rosters { bits: List<u64>, words: Size, sizes: List<Int> }

fn Rosters.new(tests: [read Row], run_count: Size) -> Rosters {
  words = tests.size.ceil_div(word_size)
  var bits = List.filled(run_count * words, u64(0)), sizes = List.filled(run_count, 0)
  for test_index, row in tests {
    row.each_pass(at => {
      bits[at * words + test_index / word_size] |= u64(1) << (test_index % word_size)
      sizes[at] += 1
    })
  }

  Rosters { bits, words, sizes }
}

fn Rosters.in_both(self, a: Int, b: Int) -> Int {
  var count = 0
  for i in 0..@words {
    count += (@bits[a * @words + i] & @bits[b * @words + i]).count_ones()
  }

  count
}

// Shards may have a few tests in common.
fn Rosters.are_apart(self, a: Int, b: Int) -> Bool {
  4 * @in_both(a, b) < min(@sizes[a], @sizes[b])
}

// Some tests may fail in a full run.
fn Rosters.covers(self, full: Int, part: Int) -> Bool {
  @sizes[full] > @sizes[part] and 3 * @in_both(full, part) >= 2 * @sizes[part]
}
