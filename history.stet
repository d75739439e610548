// One test's results, and the rows of its segment tables.

import sorted
import ./rules

// What happened to one test in one run. Use `skipped` too where the test didn't exist.
pub type Outcome = passed | failed | skipped

// A steady period of one test's history.
pub data Segment {
  // The segment's first run.
  start: Size,
  // The run just after its last.
  end: Size,
  passes: Size,
  // All of its failures, including those in runs that are left out.
  failures: Size,
  // How many of those failures are in runs that are left out.
  left_out_failures: Size,
  // Its other runs, including the passes that are left out.
  skips: Size,
  // The share of its passes and failures that are failures, in the runs that aren't left out,
  // unless those have neither.
  failure_rate: F64?,
  // How many of its passes have a duration.
  timed_passes: Size,
  // The median of those durations, if there are any.
  median_duration: F64?,
  // In the timing table of a test that was adjusted, the median of those durations that have a
  // pace, each divided by it.
  median_at_pace_1: F64? = none,
}

// One test's row, as the caller gave it. A duration is NaN if it wasn't measured. Every method
// takes a run that's left out as skipped, except that `segment` still counts its failure.
pub data History { recorded: [Outcome], durations: [F64], is_left_out: [Bool] }
  where durations.size == recorded.size and is_left_out.size == recorded.size

pub fn History.run_count(self) -> Size { @recorded.size }

// The row as it counts. A run that's left out was skipped, whatever was recorded.
pub spec fn History.outcomes(self) -> [Outcome] { without_left_out(@recorded, @is_left_out) }

spec fn without_left_out(recorded: [Outcome], is_left_out: [Bool]) -> [Outcome] {
  range_list(0, recorded.size).map(run => {
    if is_left_out.get(run) == true { Outcome.skipped } else { recorded.get(run) else :skipped }
  })
}

// These are different runs before `end`, in order. So runs that are n places apart in the list are
// at least n apart in the history.
pub spec fn are_in_order(runs: [Int], end: Int) -> Bool {
  (every i, run in runs { i <= run and run + (runs.size - i) <= end }) and every i in 0..runs.size {
    every j in i..runs.size { runs[j] - runs[i] >= j - i }
  }
}

// A failure may stop early or time out, so only a pass's duration says how long the test takes.
pub fn History.is_timed(self, run: Int) -> Bool {
  @recorded[run] == :passed and not @is_left_out[run] and not @durations[run].is_nan()
}

pub spec fn History.timed_before(self, end: Int) -> Int {
  rules.timed_before(end, @outcomes(), @durations)
}

pub spec fn History.count_before(self, end: Int, outcome: Outcome) -> Int {
  @outcomes()[..end.clamp(0, @run_count())].count(it => it == outcome)
}

pub spec fn History.decided_before(self, end: Int) -> Int {
  @count_before(end, :passed) + @count_before(end, :failed)
}

// As many of `runs` as were decided before `end` hold all the failures that came before it.
pub spec fn History.has_failures_before(self, end: Int, runs: [Int]) -> Bool {
  decided = @decided_before(end)
  0 <= decided <= runs.size
    and runs[..decided].count(run => @outcomes().get(run) == :failed) == @count_before(end, :failed)
}

// Returns how many of the runs in `start..end` passed, or failed, and aren't left out.
fn History.count(self, start: Size, end: Size, outcome: Outcome) -> Int {
  require start <= end <= @run_count() and outcome != :skipped
  claim result == @outcomes()[start..end].count(it => it == outcome)

  // This has no branch, so that it can take many runs at once.
  (recorded, is_left_out) = (@recorded[start..end], @is_left_out[start..end])
  var count = 0
  for i, one in recorded { count += Int(one == outcome) & Int(not is_left_out[i]) }
  count
}

// Returns the passes in `start..end` that have a duration, in order.
pub fn History.timed_runs(self, start: Size, end: Size) -> List<Int> {
  require end <= @run_count()
  claim are_in_order(result, end)
  claim if start <= end { result.size == @timed_before(end) - @timed_before(start) }
  claim every i, run in result { @timed_before(run) == @timed_before(start) + i }

  var runs = List<Int>()
  runs.reserve(max(end - start, 0))
  for run in start..end {
    if @is_timed(run) { runs.push(run) }
  }

  runs
}

// Returns the runs that passed or failed and aren't left out, in order.
pub fn History.decided_runs(self) -> List<Int> {
  claim are_in_order(result, @run_count())
  claim result.size == @decided_before(@run_count())
  claim every i, run in result { @decided_before(run) == i }
  claim every run in result { @outcomes().get(run) == @recorded[run] }
  claim every end in 0..@run_count() + 1 { @has_failures_before(end, result) }

  var runs = List<Int>()
  runs.reserve(@run_count())
  for run, outcome in @recorded {
    invariant runs.size == @decided_before(run)
    invariant every end in 0..run + 1 { @has_failures_before(end, runs) }

    if outcome != :skipped and not @is_left_out[run] { runs.push(run) }
  }

  runs
}

pub fn History.segment(self, start: Size, end: Size) -> Segment {
  require start <= end <= @run_count()
  claim result.passes == @count_before(end, :passed) - @count_before(start, :passed)
  claim result.failures - result.left_out_failures
    == @count_before(end, :failed) - @count_before(start, :failed)
  claim result.timed_passes == @timed_before(end) - @timed_before(start)
  claim result.failures - result.left_out_failures
    == @outcomes()[start..end].count(it => it == :failed)
  claim result.skips + result.left_out_failures
    == @outcomes()[start..end].count(it => it == :skipped)

  passes = @count(start, end, :passed)
  failures = @recorded[start..end].count(outcome => outcome == :failed)
  usable_failures = @count(start, end, :failed)
  left_out_failures = failures - usable_failures
  skips = end - start - passes - failures
  decided = passes + usable_failures
  failure_rate = if decided > 0 { F64(usable_failures) / F64(decided) } else { none }
  durations = @timed_runs(start, end).map(run => @durations[run])
  Segment {
    start,
    end,
    passes,
    failures,
    left_out_failures,
    skips,
    failure_rate,
    timed_passes: durations.size,
    median_duration: sorted.quantiles(durations, [0.5]).map(medians => medians[0]),
  }
}
