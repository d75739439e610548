// Divides the runs' paces into steady periods, as if they were the durations of one more test.

import ./history { History, Outcome }
import ./pace_rules
import ./paces { Pace }
import ./rules
import ./timeline { Settings }

// A steady period of the pace.
pub data SuiteSegment {
  // The segment's first run.
  start: Size,
  // The run just after its last.
  end: Size,
  // How many of its runs have a pace.
  paced_runs: Size,
  // The median of those paces, if there are any.
  median_pace: F64?,
}

// A change in the pace. It's like a test's `Shift`, but belongs to no test.
pub data SuiteShift { run: Size, earliest: Size, latest: Size, improvement: F64 }

// The suite's history, divided by its pace.
pub data Suite {
  // The steady periods, in order.
  segments: List<SuiteSegment>,
  // `shifts[i]` is between `segments[i]` and `segments[i + 1]`.
  shifts: List<SuiteShift>,
  // The penalty that the shifts had to exceed.
  penalty: F64,
}

// `paces` has an item for each run, or is empty if no test was given.
pub fn by_pace(paces: [Pace?], run_count: Size, settings: Settings) -> Suite {
  require run_count >= settings.min_length and (paces.is_empty() or paces.size == run_count)
  claim pace_rules.suite_keeps_them(result, paces, run_count, settings)

  if paces.is_empty() {
    whole = SuiteSegment { start: 0, end: run_count, paced_runs: 0, median_pace: none }
    return Suite { segments: [whole], shifts: [], penalty: settings.penalty else 0.0 }
  }

  recorded = List.filled(paces.size, Outcome.passed)
  durations = paces.map(pace => pace else F64.nan())
  is_left_out = List.filled(paces.size, false)
  history = History { recorded, durations, is_left_out }

  // A pace is a ratio, which no clock has rounded.
  found = timeline.by_timing(0, history, Settings { ..settings, clock_tick: F64.smallest_normal() })

  prove every segment in found.segments {
    segment.timed_passes == pace_rules.paced_runs(segment.start, segment.end, paces)
  } by {
    paced_runs_are_timed(segment.start, segment.end, history.outcomes(), durations, paces)
  }

  Suite {
    segments: found.segments.map(segment => SuiteSegment {
      start: segment.start,
      end: segment.end,
      paced_runs: segment.timed_passes,
      median_pace: segment.median_duration,
    }),
    shifts: found.shifts.map(shift => SuiteShift {
      run: shift.run,
      earliest: shift.earliest,
      latest: shift.latest,
      improvement: shift.improvement,
    }),
    penalty: found.penalty,
  }
}

proof fn paced_runs_are_timed(
  start: Int,
  end: Int,
  outcomes: [Outcome],
  durations: [F64],
  paces: [Pace?],
) {
  require 0 <= start <= end <= paces.size
    and outcomes.size == paces.size
    and durations.size == paces.size
  require every run, pace in paces {
    outcomes[run] == :passed and durations[run].is_nan() == (pace is none)
  }

  claim pace_rules.paced_runs(start, end, paces)
    == rules.timed_before(end, outcomes, durations) - rules.timed_before(start, outcomes, durations)

  if start < end {
    paced_runs_are_timed(start, end - 1, outcomes, durations, paces)
  }
}
