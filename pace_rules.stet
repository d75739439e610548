// What `analyze` promises with `allow_for_pace`, beyond the rules that it keeps for every table.

import ./history { Outcome, Segment }
import ./paces { Pace }
import ./suite { Suite }
import ./timeline { Settings }

// A run with no pace doesn't help an adjusted test's period to reach the minimum length.
pub spec fn have_enough_paced_passes(
  segments: [Segment],
  outcomes: [Outcome],
  durations: [F64],
  paces: [Pace?],
  min_length: Int,
) -> Bool {
  segments.size == 1 or every segment in segments {
    paced_passes(segment.start, segment.end, outcomes, durations, paces) >= min_length
  }
}

// The number of passes in `start..end` that have both a duration and a pace.
pub spec fn paced_passes(
  start: Int,
  end: Int,
  outcomes: [Outcome],
  durations: [F64],
  paces: [Pace?],
) -> Int {
  decreases end - start

  if end <= start { return 0 }
  is_paced = outcomes.get(end - 1) == :passed
    and durations.get(end - 1) is some(duration)
    and not duration.is_nan()
    and has_pace(end - 1, paces)
  paced_passes(start, end - 1, outcomes, durations, paces) + if is_paced { 1 } else { 0 }
}

pub spec fn has_pace(run: Int, paces: [Pace?]) -> Bool {
  0 <= run < paces.size and paces[run] is not none
}

pub spec fn paced_runs(start: Int, end: Int, paces: [Pace?]) -> Int {
  decreases end - start
  claim if paces.is_empty() { result == 0 }

  if end <= start { return 0 }
  paced_runs(start, end - 1, paces) + if has_pace(end - 1, paces) { 1 } else { 0 }
}

pub spec fn suite_keeps_them(
  found: Suite,
  paces: [Pace?],
  run_count: Int,
  settings: Settings,
) -> Bool {
  covers_once(found, run_count)
    and has_long_segments(found, paces, settings.min_length)
    and has_worthwhile_shifts(found, settings)
}

// The segments go from the first run to the last, with no gap or overlap.
pub spec fn covers_once(found: Suite, run_count: Int) -> Bool {
  found.segments.size >= 1
    and found.segments[0].start == 0
    and found.segments[found.segments.size - 1].end == run_count
    and every i in 1..found.segments.size { found.segments[i - 1].end == found.segments[i].start }
}

// Each segment counts its paces. Only a history that isn't split may have too few.
pub spec fn has_long_segments(found: Suite, paces: [Pace?], min_length: Int) -> Bool {
  every segment in found.segments {
    segment.end - segment.start >= min_length
      and segment.paced_runs == paced_runs(segment.start, segment.end, paces)
      and (found.segments.size == 1 or segment.paced_runs >= min_length)
  }
}

// There's a shift where each segment after the first starts. It's inside its own range, and its
// improvement exceeds the penalty.
pub spec fn has_worthwhile_shifts(found: Suite, settings: Settings) -> Bool {
  found.shifts.size == found.segments.size - 1
    and (if settings.penalty is some(penalty) { found.penalty == penalty } else { true })
    and every i, shift in found.shifts {
      shift.run == found.segments[i + 1].start
        and shift.earliest <= shift.run <= shift.latest
        and shift.improvement > found.penalty
    }
}
