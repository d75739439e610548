// One test's results, and the rows of its segment tables.

// What happened to one test in one run. Use `skipped` too where the test didn't exist.
pub type Outcome = passed | failed | skipped

// A steady period of one test's history.
pub data Segment {
  // The segment's first run.
  start: Size,
  // The run just after its last.
  end: Size,
  passes: Size,
  failures: Size,
  skips: Size,
  // The share of its passes and failures that are failures, unless it has neither.
  failure_rate: F64?,
}

pub data History { outcomes: [Outcome] }

// Returns the runs that passed or failed, in order.
pub fn History.decided_runs(self) -> List<Int> {
  var runs = List<Int>()
  for run, outcome in @outcomes {
    if outcome != :skipped { runs.push(run) }
  }

  runs
}

pub fn History.segment(self, start: Size, end: Size) -> Segment {
  require start <= end <= @outcomes.size

  outcomes = @outcomes[start..end]
  passes = outcomes.count(outcome => outcome == :passed)
  failures = outcomes.count(outcome => outcome == :failed)
  skips = outcomes.count(outcome => outcome == :skipped)
  failure_rate = if passes + failures > 0 { F64(failures) / F64(passes + failures) } else { none }
  Segment { start, end, passes, failures, skips, failure_rate }
}
