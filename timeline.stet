// Turns the splits of a series back into runs, and fills one test's tables.

import ./failures { Failures, LogTable }
import ./history { History, Segment, are_in_order }
import ./pace_rules
import ./paces { Pace }
import ./rules
import ./series { Series }
import ./splits
import ./timings { Timings }

pub type MinLength = Size where it >= 1
pub type Penalty = F64 where it.is_finite() and it >= 0.0
pub type Confidence = F64 where 0.0 < it < 1.0
pub type Tick = F64 where it.is_finite() and it > 0.0

pub data Settings {
  // The fewest usable runs on each side of a split.
  min_length: MinLength = 10,
  // What a split's improvement has to exceed. If it's none, a history with n usable runs gets
  // 3 ln n.
  penalty: Penalty? = none,
  // About how often a plausible range should hold the true shift.
  confidence: Confidence = 0.95,
  // The step that durations were rounded to, in their own unit. The default suits seconds that
  // were measured to the millisecond.
  clock_tick: Tick = 0.001,
  // Whether to measure each run's pace, and to tell a change in it from a change in a test.
  allow_for_pace: Bool = false,
  // The runs to treat as skipped in every test, by their numbers from 0, though their failures are
  // still counted. They may be in any order, and may repeat.
  left_out_runs: List<Size> = [],
}

// What shifted.
pub type Signal = failure_rate | timing

// The change from one segment to the next.
pub data Shift {
  // The test's row in the matrix.
  test_index: Size,
  signal: Signal,
  // The first run of the new segment.
  run: Size,
  // The first run at which the new period might plausibly have begun.
  earliest: Size,
  // The last such run.
  latest: Size,
  // Twice the log-likelihood that's gained by splitting the two segments here, over joining them.
  improvement: F64,
}

// One test's history, divided by one signal.
pub data Timeline {
  // The steady periods, in order.
  segments: List<Segment>,
  // `shifts[i]` is between `segments[i]` and `segments[i + 1]`.
  shifts: List<Shift>,
  // The penalty that the shifts had to exceed.
  penalty: F64,
}

// The runs that say something about a signal, and what they say: `series` has an observation for
// each of `runs`.
type Evidence<S: Series> { signal: Signal, runs: List<Int>, series: S }

spec fn usable_before(end: Int, signal: Signal, history: History) -> Int {
  match signal {
    :failure_rate => history.decided_before(end)
    :timing => history.timed_before(end)
  }
}

pub fn by_failure_rate(
  test_index: Size,
  history: History,
  logs: LogTable,
  settings: Settings,
) -> Timeline {
  require history.run_count() >= settings.min_length
  claim rules.are_kept(
    result,
    test_index,
    :failure_rate,
    history.recorded,
    history.outcomes(),
    history.durations,
    settings,
  )
  claim rules.counts_justify_shifts(result)

  runs = history.decided_runs()
  series = Failures(runs.map(run => history.recorded[run] == :failed), logs)
  prove every cut in 0..runs.size + 1 {
    series.failures_before(cut) == runs[..cut].count(run => history.outcomes().get(run) == :failed)
  }

  evidence = Evidence { signal: :failure_rate, runs, series }
  found = divide(test_index, history, evidence, settings)
  prove every i, shift in found.shifts {
    shift.improvement == rules.gain_from_counts(found.segments[i], found.segments[i + 1])
  } by {
    (a, b) = (found.segments[i], found.segments[i + 1])
    (start, cut, end) = (
      history.decided_before(a.start),
      history.decided_before(shift.run),
      history.decided_before(b.end),
    )
    counts_between(found.segments, i, :failure_rate, history)
    counts_between(found.segments, i + 1, :failure_rate, history)
    evidence.series.improves_by_counts(start, cut, end, a, b)
  }

  found
}

pub fn by_timing(test_index: Size, history: History, settings: Settings) -> Timeline {
  require history.run_count() >= settings.min_length
  claim rules.are_kept(
    result,
    test_index,
    :timing,
    history.recorded,
    history.outcomes(),
    history.durations,
    settings,
  )

  runs = history.timed_runs(0, history.run_count())
  series =
    Timings(runs.map(run => history.durations[run]), settings.clock_tick, settings.min_length)
  divide(test_index, history, Evidence { signal: :timing, runs, series }, settings)
}

// Finds the shifts in the durations divided by the pace. The segments are still as measured.
pub fn by_adjusted_timing(
  test_index: Size,
  history: History,
  paces: [Pace?],
  settings: Settings,
) -> Timeline {
  require history.run_count() >= settings.min_length and paces.size == history.run_count()
  claim rules.are_kept(
    result,
    test_index,
    :timing,
    history.recorded,
    history.outcomes(),
    history.durations,
    settings,
  )
  claim pace_rules.have_enough_paced_passes(
    result.segments,
    history.outcomes(),
    history.durations,
    paces,
    settings.min_length,
  )

  durations = List.filled_by(paces.size, run => at_pace_1(history.durations[run], paces[run]))

  found = by_timing(test_index, History { ..history, durations }, settings)
  measured = segments_between(found.shifts, history)
  segments = List.filled_by(measured.size, i => Segment {
    ..measured[i],
    median_at_pace_1: found.segments[i].median_duration,
  })

  prove every i, segment in segments {
    segment.start == found.segments[i].start and segment.end == found.segments[i].end
  }

  prove every i, segment in segments {
    paced = pace_rules.paced_passes(
      segment.start,
      segment.end,
      history.outcomes(),
      history.durations,
      paces,
    )
    found.segments[i].timed_passes <= paced <= segment.timed_passes
  } by {
    paced_passes_are_timed(segment.start, segment.end, history, durations, paces)
  }

  Timeline { ..found, segments }
}

// A pass that's timed at pace 1 has a pace, and is timed as measured.
proof fn paced_passes_are_timed(
  start: Int,
  end: Int,
  history: History,
  adjusted: [F64],
  paces: [Pace?],
) {
  require 0 <= start <= end <= paces.size
    and paces.size == history.run_count()
    and adjusted.size == paces.size
  require every run, duration in adjusted {
    duration.is_nan() or (paces[run] is not none and not history.durations[run].is_nan())
  }

  claim rules.timed_before(end, history.outcomes(), adjusted)
      - rules.timed_before(start, history.outcomes(), adjusted)
    <= pace_rules.paced_passes(start, end, history.outcomes(), history.durations, paces)
    <= history.timed_before(end) - history.timed_before(start)

  if start < end {
    paced_passes_are_timed(start, end - 1, history, adjusted, paces)
  }
}

// With no pace, a duration is like one that wasn't measured. A quotient that overflows counts as
// the largest float, since a series can't hold an infinite one.
fn at_pace_1(duration: F64, pace: Pace?) -> F64 {
  claim if pace is none or duration.is_nan() { result.is_nan() }

  if pace is some(ratio) { min(duration / ratio, F64.max_value()) } else { F64.nan() }
}

fn divide<S: Series>(
  test_index: Size,
  history: History,
  evidence: Evidence<S>,
  settings: Settings,
) -> Timeline {
  require history.run_count() >= settings.min_length
  proved require evidence.series.size() == evidence.runs.size
  proved require are_in_order(evidence.runs, history.run_count())
  proved require evidence.runs.size == usable_before(history.run_count(), evidence.signal, history)
  proved require every i, run in evidence.runs { usable_before(run, evidence.signal, history) == i }
  claim rules.are_kept(
    result,
    test_index,
    evidence.signal,
    history.recorded,
    history.outcomes(),
    history.durations,
    settings,
  )
  claim every i, shift in result.shifts {
    start = usable_before(result.segments[i].start, evidence.signal, history)
    cut = usable_before(shift.run, evidence.signal, history)
    end = usable_before(result.segments[i + 1].end, evidence.signal, history)
    evidence.series.improvement(start, cut, end) returns _
      and shift.improvement == evidence.series.improvement(start, cut, end)
  }

  penalty = settings.penalty else splits.default_penalty(evidence.runs.size)
  bounds = splits.steady_bounds(evidence.series, settings.min_length, penalty)
  shifts = List.filled_by(bounds.size - 2, i => {
    evidence.shift(test_index, bounds[i], bounds[i + 1], bounds[i + 2], settings.confidence)
  })

  segments = segments_between(shifts, history)
  prove every i, segment in segments {
    usable_before(segment.start, evidence.signal, history) == bounds[i]
  }

  prove every i, segment in segments {
    usable_before(segment.end, evidence.signal, history) == bounds[i + 1]
  }

  prove every i, segment in segments {
    rules.usable_runs(segment, evidence.signal) == bounds[i + 1] - bounds[i]
  } by {
    counts_between(segments, i, evidence.signal, history)
  }

  prove every i, segment in segments { segment.end - segment.start >= bounds[i + 1] - bounds[i] }
  prove rules.are_long_enough(segments, settings.min_length)
  prove rules.have_enough_usable_runs(segments, evidence.signal, settings.min_length)

  Timeline { segments, shifts, penalty }
}

proof fn counts_between(segments: [Segment], i: Int, signal: Signal, history: History) {
  require 0 <= i < segments.size
  require rules.count_their_runs(segments, history.recorded, history.outcomes())
  require rules.count_their_timed_passes(segments, history.outcomes(), history.durations)
  claim rules.usable_runs(segments[i], signal)
    == usable_before(segments[i].end, signal, history)
      - usable_before(segments[i].start, signal, history)
  claim rules.usable_failures(segments[i])
    == history.count_before(segments[i].end, :failed)
      - history.count_before(segments[i].start, :failed)
  claim segments[i].start <= segments[i].end <= history.run_count()
}

// Describes the split of the observations `start..end` at `cut`.
fn Evidence.shift(
  self,
  test_index: Size,
  start: Int,
  cut: Int,
  end: Int,
  confidence: F64,
) -> Shift {
  plausible = splits.plausible_cuts(@series, start, cut, end, confidence)
  doubtful = @series.doubtful_cuts(start, cut, end, confidence)
  (first, last) = (min(plausible.0, doubtful.0), max(plausible.1, doubtful.1))

  // The change may have come during the unusable runs just before an observation.
  Shift {
    test_index,
    signal: @signal,
    run: @runs[cut],
    earliest: @runs[first - 1] + 1,
    latest: @runs[last],
    improvement: @series.improvement(start, cut, end),
  }
}

fn segments_between(shifts: [Shift], history: History) -> List<Segment> {
  claim result.size == shifts.size + 1
  claim every i, shift in shifts {
    result[i].end == shift.run and result[i + 1].start == shift.run
  }

  claim rules.cover_once(result, history.run_count())
  claim rules.count_their_runs(result, history.recorded, history.outcomes())
  claim rules.count_their_timed_passes(result, history.outcomes(), history.durations)
  claim rules.keep_every_failure(result, history.recorded)

  var segments = List<Segment>(), start = 0
  for i, shift in shifts {
    invariant segments.size == i and start == if i == 0 { 0 } else { shifts[i - 1].run }
    invariant every k, segment in segments {
      segment.end == shifts[k].run and segment.start == if k == 0 { 0 } else { shifts[k - 1].run }
    }

    invariant rules.count_their_runs(segments, history.recorded, history.outcomes())
    invariant rules.count_their_timed_passes(segments, history.outcomes(), history.durations)
    invariant start <= history.run_count()
    invariant rules.keep_every_failure(segments, history.recorded[..start])

    segments.push(history.segment(start, shift.run))
    start = shift.run
  }

  segments.push(history.segment(start, history.run_count()))
  segments
}
