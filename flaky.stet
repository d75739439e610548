// Finds when each test's failure rate or timing shifted, and which tests shifted together.

import parallel
import ./checked_matrix { BadMatrix, CheckedMatrix }
import ./events
import ./failures { LogTable }
import ./groups { Group, group_shifts }
import ./history { Outcome }
import ./pace_rules
import ./paces { Pace, Pacing }
import ./rules
import ./suite { Suite, by_pace }
import ./timeline { Settings, Shift, Timeline }

// One test's history, divided once by each signal.
pub data TestTables {
  failure_rate: Timeline,
  timing: Timeline,
  // Whether the shifts in timing were found from the durations divided by the pace.
  is_adjusted: Bool,
}

pub data Analysis {
  // The tables for each row of the matrix.
  tests: List<TestTables>,
  // The shifts that coincide, of either signal, in order of time.
  groups: List<Group>,
  // For each run that has a pace, how many times their usual duration its tests took. The list is
  // empty without `allow_for_pace`, or if the matrix has no rows.
  paces: List<Pace?>,
  // The steady periods of those paces, with `allow_for_pace`.
  suite: Suite?,
}

// Every shift in every table.
spec fn shifts_in(tests: [TestTables]) -> [Shift] {
  tests.flat_map(tables => tables.failure_rate.shifts + tables.timing.shifts)
}

// Divides each test's history into steady periods. Both slices have a row of `run_count` runs for
// each test, oldest first, so a test's run is at `test_index * run_count + run`. Only a pass's
// duration is read, and not in a run that's left out. It's NaN if it wasn't measured.
export fn analyze(
  outcomes: [Outcome],
  durations: [F64],
  run_count: Size,
  settings: Settings,
) -> Analysis fails BadMatrix {
  claim succeeds
    == (run_count >= settings.min_length
      and outcomes.size % run_count == 0
      and durations.size == outcomes.size
      and (every run in settings.left_out_runs { run < run_count })
      and every at, duration in durations {
        outcomes[at] != :passed
          or settings.left_out_runs.has(at % run_count)
          or duration.is_nan()
          or (duration.is_finite() and duration >= 0.0)
      })

  claim if succeeds {
    result.tests.size * run_count == outcomes.size and every index, tables in result.tests {
      recorded = outcomes.chunk(index, run_count)
      row = rules.as_skipped(recorded, settings.left_out_runs)
      times = durations.chunk(index, run_count)
      rules.are_kept(tables.failure_rate, index, :failure_rate, recorded, row, times, settings)
        and rules.counts_justify_shifts(tables.failure_rate)
        and rules.are_kept(tables.timing, index, :timing, recorded, row, times, settings)
    }
  }

  // No setting loses a failure, or makes one up.
  claim if succeeds {
    every index, tables in result.tests {
      rules.keep_every_failure(tables.failure_rate.segments, outcomes.chunk(index, run_count))
        and rules.keep_every_failure(tables.timing.segments, outcomes.chunk(index, run_count))
    }
  }

  claim if succeeds {
    groups.are_sound(result.groups, shifts_in(result.tests))
      and groups.are_complete(result.groups, shifts_in(result.tests))
      and every group in result.groups {
        groups.places_its_event(group, events.likely_misses(group.shifts.size, settings.confidence))
      }
  }

  claim if succeeds and not settings.allow_for_pace {
    result.paces.is_empty()
      and result.suite is none
      and every tables in result.tests { not tables.is_adjusted }
  }

  claim if succeeds and settings.allow_for_pace {
    result.paces.size == min(run_count, outcomes.size)
      and (every pace in result.paces {
        if pace is some(ratio) { ratio.is_finite() and ratio > 0.0 }
      })
      and result.suite is some(found)
      and pace_rules.suite_keeps_them(found, result.paces, run_count, settings)
  }

  claim if succeeds {
    every run, pace in result.paces { pace is none or not settings.left_out_runs.has(run) }
  }

  claim if succeeds {
    every index, tables in result.tests {
      row = rules.as_skipped(outcomes.chunk(index, run_count), settings.left_out_runs)
      times = durations.chunk(index, run_count)
      if tables.is_adjusted {
        pace_rules.have_enough_paced_passes(
          tables.timing.segments, row, times, result.paces, settings.min_length,
        )
      }
    }
  }

  matrix = CheckedMatrix(outcomes, durations, run_count, settings)
  pacing = if settings.allow_for_pace {
    paces.measure(matrix, settings.clock_tick)
  } else {
    Pacing { paces: [], is_followed_by: List.filled(matrix.test_count(), false) }
  }

  logs = LogTable(matrix.row_size())
  tests = parallel.filled_by(matrix.test_count(), index => {
    history = matrix.history(index)
    is_adjusted = pacing.is_followed_by[index]

    // Each table's claims are about this history, and the claims above are about the caller's row.
    prove history.recorded == outcomes.chunk(index, run_count)
    prove history.outcomes() == rules.as_skipped(history.recorded, settings.left_out_runs)

    TestTables {
      failure_rate: timeline.by_failure_rate(index, history, logs, settings),
      timing: if is_adjusted {
        timeline.by_adjusted_timing(index, history, pacing.paces, settings)
      } else {
        timeline.by_timing(index, history, settings)
      },
      is_adjusted,
    }
  })

  shifts = tests.flat_map(tables => tables.failure_rate.shifts + tables.timing.shifts)
  Analysis {
    tests,
    groups: group_shifts(shifts, settings.confidence),
    paces: pacing.paces,
    suite: if settings.allow_for_pace { by_pace(pacing.paces, run_count, settings) } else { none },
  }
}
