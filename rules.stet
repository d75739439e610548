// What `analyze` promises of each table, in terms of only the caller's results and settings.

import ./history { Outcome, Segment }
import ./timeline { Settings, Signal, Timeline }

// The row that a test's shifts are found from. A run that's left out was skipped, whatever it says.
pub spec fn as_skipped(outcomes: [Outcome], left_out_runs: [Size]) -> [Outcome] {
  range_list(0, outcomes.size).map(run => {
    if left_out_runs.has(run) { Outcome.skipped } else { outcomes.get(run) else :skipped }
  })
}

// `recorded` is the caller's row, and `outcomes` is that row `as_skipped`.
pub spec fn are_kept(
  found: Timeline,
  test_index: Int,
  signal: Signal,
  recorded: [Outcome],
  outcomes: [Outcome],
  durations: [F64],
  settings: Settings,
) -> Bool {
  cover_once(found.segments, outcomes.size)
    and are_long_enough(found.segments, settings.min_length)
    and have_enough_usable_runs(found.segments, signal, settings.min_length)
    and count_their_runs(found.segments, recorded, outcomes)
    and count_their_timed_passes(found.segments, outcomes, durations)
    and keep_every_failure(found.segments, recorded)
    and shifts_divide_segments(found)
    and shifts_exceed_penalty(found, settings)
    and every shift in found.shifts { shift.test_index == test_index and shift.signal == signal }
}

// The segments go from the first run to the last, with no gap or overlap.
pub spec fn cover_once(segments: [Segment], run_count: Int) -> Bool {
  segments.size >= 1
    and segments[0].start == 0
    and segments[segments.size - 1].end == run_count
    and every i in 1..segments.size { segments[i - 1].end == segments[i].start }
}

pub spec fn are_long_enough(segments: [Segment], min_length: Int) -> Bool {
  every segment in segments { segment.end - segment.start >= min_length }
}

// Only a history that isn't split may have too few.
pub spec fn have_enough_usable_runs(segments: [Segment], signal: Signal, min_length: Int) -> Bool {
  segments.size == 1 or every segment in segments { usable_runs(segment, signal) >= min_length }
}

pub spec fn usable_runs(segment: Segment, signal: Signal) -> Int {
  match signal {
    :failure_rate => segment.passes + usable_failures(segment)
    :timing => segment.timed_passes
  }
}

pub spec fn usable_failures(segment: Segment) -> Int {
  segment.failures - segment.left_out_failures
}

// Each run is counted once, as what it was, except that a pass that's left out is a skip.
pub spec fn count_their_runs(
  segments: [Segment],
  recorded: [Outcome],
  outcomes: [Outcome],
) -> Bool {
  recorded.size == outcomes.size and every segment in segments {
    segment.start <= segment.end <= outcomes.size
      and segment.passes == outcomes[segment.start..segment.end].count(it => it == :passed)
      and segment.failures == recorded[segment.start..segment.end].count(it => it == :failed)
      and usable_failures(segment)
        == outcomes[segment.start..segment.end].count(it => it == :failed)
      and segment.skips + segment.left_out_failures
        == outcomes[segment.start..segment.end].count(it => it == :skipped)
  }
}

pub spec fn count_their_timed_passes(
  segments: [Segment],
  outcomes: [Outcome],
  durations: [F64],
) -> Bool {
  every segment in segments {
    segment.timed_passes
      == timed_before(segment.end, outcomes, durations)
        - timed_before(segment.start, outcomes, durations)
  }
}

// The number of passes before the run `end` that have a duration.
pub spec fn timed_before(end: Int, outcomes: [Outcome], durations: [F64]) -> Int {
  if end <= 0 { return 0 }
  is_timed = outcomes.get(end - 1) == :passed
    and durations.get(end - 1) is some(duration)
    and not duration.is_nan()
  timed_before(end - 1, outcomes, durations) + if is_timed { 1 } else { 0 }
}

pub spec fn keep_every_failure(segments: [Segment], outcomes: [Outcome]) -> Bool {
  segments.sum(segment => segment.failures) == outcomes.count(it => it == :failed)
}

// There's a shift where each segment after the first starts, and it's inside its own range.
pub spec fn shifts_divide_segments(found: Timeline) -> Bool {
  found.shifts.size == found.segments.size - 1 and every i, shift in found.shifts {
    shift.run == found.segments[i + 1].start and shift.earliest <= shift.run <= shift.latest
  }
}

pub spec fn shifts_exceed_penalty(found: Timeline, settings: Settings) -> Bool {
  (if settings.penalty is some(penalty) { found.penalty == penalty } else { true })
    and every shift in found.shifts { shift.improvement > found.penalty }
}

// Each split is worth more than the penalty by the counts in the table itself, and not only by the
// number that's reported. This is for failure rate, since a table doesn't hold the durations.
pub spec fn counts_justify_shifts(found: Timeline) -> Bool {
  found.shifts.size == found.segments.size - 1 and every i, shift in found.shifts {
    gain = gain_from_counts(found.segments[i], found.segments[i + 1])
    shift.improvement == gain and gain > found.penalty
  }
}

pub spec fn gain_from_counts(before: Segment, after: Segment) -> F64 {
  if failure_share(before) == failure_share(after) { return 0.0 }
  deviance(before.passes + after.passes, usable_failures(before) + usable_failures(after))
    - deviance(before.passes, usable_failures(before))
    - deviance(after.passes, usable_failures(after))
}

pub spec fn failure_share(segment: Segment) -> F64 {
  F64(usable_failures(segment)) / F64(segment.passes + usable_failures(segment))
}

// This is -2 times the log-likelihood of so many passes and failures, at their own failure rate.
pub spec fn deviance(passes: Int, failures: Int) -> F64 {
  2.0 * (x_ln_x(passes + failures) - x_ln_x(failures) - x_ln_x(passes))
}

pub spec fn x_ln_x(x: Int) -> F64 {
  if x == 0 { 0.0 } else { F64(x) * F64(x).ln() }
}
