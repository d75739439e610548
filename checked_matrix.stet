// Checks the caller's matrix, and lends out its rows with the listed runs left out. It's never
// copied.

import ./history { History, Outcome }
import ./timeline { Settings }

// Why a matrix was refused.
pub type BadMatrix =
  | too_few_runs
  | partial_row
  | sizes_differ
  | bad_duration(test_index: Size, run: Size)
  | no_such_run(run: Size)

BadMatrix is Shown {
  fn text(self) -> Text {
    match self {
      :too_few_runs => "there are fewer runs than a segment's minimum length"
      :partial_row => "the number of outcomes isn't a multiple of the number of runs"
      :sizes_differ => "there aren't as many durations as outcomes"
      :bad_duration(test_index, run) => {
        "test {test_index} passed run {run} with a negative or infinite duration"
      }
      :no_such_run(run) => "run {run} can't be left out, since it's past the last run"
    }
  }
}

pub type CheckedMatrix {
  outcomes: [Outcome],
  durations: [F64],
  run_count: Size,
  // Whether each of a row's runs is left out.
  pub readonly is_left_out: List<Bool>,
}
  where run_count >= 1
    and durations.size == outcomes.size
    and is_left_out.size == min(run_count, outcomes.size)

// Takes the arguments of `analyze`. Of several faults, it reports the first that's checked here.
pub fn CheckedMatrix.new(
  outcomes: [Outcome],
  durations: [F64],
  run_count: Size,
  settings: Settings,
) -> CheckedMatrix fails BadMatrix {
  if run_count < settings.min_length { fail :too_few_runs }
  if outcomes.size % run_count != 0 { fail :partial_row }
  if durations.size != outcomes.size { fail :sizes_differ }
  if settings.left_out_runs.first_where(run => run >= run_count) is some(run) {
    fail :no_such_run(run)
  }

  // With no rows, nothing bounds `run_count`, so it mustn't size a list.
  is_left_out = flags(settings.left_out_runs, min(run_count, outcomes.size))
  for at, duration in durations {
    is_bad = outcomes[at] == :passed and (duration < 0.0 or duration == F64.infinity())
    if is_bad and not is_left_out[at % run_count] {
      fail :bad_duration(test_index: at / run_count, run: at % run_count)
    }
  }

  CheckedMatrix { outcomes, durations, run_count, is_left_out }
}

pub fn CheckedMatrix.test_count(self) -> Size { @outcomes.size / @run_count }

// Returns the number of runs, or 0 if there are no rows.
pub fn CheckedMatrix.row_size(self) -> Size { @is_left_out.size }

pub fn CheckedMatrix.history(self, test_index: Int) -> History {
  History {
    recorded: @outcomes.chunk(test_index, @run_count),
    durations: @durations.chunk(test_index, @run_count),
    is_left_out: @is_left_out,
  }
}

// Returns whether each of the first `size` runs is one of `runs`.
fn flags(runs: [Size], size: Size) -> List<Bool> {
  claim result.size == size and every run, is_listed in result { is_listed == runs.has(run) }

  var is_listed = List.filled(size, false)
  for run in runs {
    if run < size { is_listed[run] = true }
  }

  is_listed
}
