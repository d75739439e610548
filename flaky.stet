// Finds when each test's failure rate shifted.

import parallel
import ./failures { LogTable }
import ./history { History, Outcome }
import ./timeline { Settings, Timeline }

// One test's tables.
pub data TestTables { failure_rate: Timeline }

pub data Analysis {
  // The tables for each row of the matrix.
  tests: List<TestTables>,
}

// Why a matrix was refused.
pub type BadMatrix = too_few_runs | partial_row

BadMatrix is Shown {
  fn text(self) -> Text {
    match self {
      :too_few_runs => "there are fewer runs than a segment's minimum length"
      :partial_row => "the number of outcomes isn't a multiple of the number of runs"
    }
  }
}

// Divides each test's history into steady periods. The matrix has a row of `run_count` runs for
// each test, oldest first, so a test's run is at `test_index * run_count + run`.
export fn analyze(outcomes: [Outcome], run_count: Size, settings: Settings) -> Analysis
    fails BadMatrix {
  if run_count < settings.min_length { fail :too_few_runs }
  if outcomes.size % run_count != 0 { fail :partial_row }

  // With no rows, nothing bounds `run_count`, so it mustn't size the table.
  logs = LogTable(min(run_count, outcomes.size))
  tests = parallel.filled_by(outcomes.size / run_count, index => {
    history = History { outcomes: outcomes.chunk(index, run_count) }
    TestTables { failure_rate: timeline.by_failure_rate(index, history, logs, settings) }
  })

  Analysis { tests }
}
