import random
import ./answers { counts, is_right }
import ./history { Segment }
import ./timeline { Shift, Signal }

// Reads a row such as "..F-", which has two passes, a failure and a skipped run.
fn row(text: Str) -> List<Outcome> {
  text.bytes.map(c => match c {
    '.' => Outcome.passed
    'F' => Outcome.failed
    else => Outcome.skipped
  })
}

fn analyze_untimed(outcomes: [Outcome], run_count: Size, settings: Settings) -> Analysis {
  analyze(outcomes, List.filled(outcomes.size, F64.nan()), run_count, settings)
}

fn failure_timeline(text: Str, settings: Settings) -> Timeline {
  analyze_untimed(row(text), text.size, settings).tests[0].failure_rate
}

fn spans(found: Timeline) -> List<(Int, Int)> {
  found.segments.map(segment => (segment.start, segment.end))
}

const eager = Settings { min_length: 3, penalty: 4.0 }

test "a test that turns flaky gets two segments" {
  found = failure_timeline("..-.......FF.FF-FF", eager)
  expect spans(found) == [(0, 10), (10, 18)]
  expect found.segments.map(counts) == [(9, 0, 1), (1, 6, 1)]
  expect found.segments.map(segment => segment.failure_rate) == [0.0, 6.0 / 7.0]
  expect found.shifts.map(shift => shift.run) == [10]
  expect found.shifts[0].improvement.is_near(15.428, 0.001)
}

test "each row is a test of its own" {
  found = analyze_untimed(row("........" + "....FFFF" + "FFF....."), 8, eager)
  shifts = found.tests.flat_map(tables => tables.failure_rate.shifts)
  expect shifts.map(shift => (shift.test_index, shift.run)) == [(1, 4), (2, 3)]
}

test "a stretch of skipped runs isn't a change" {
  expect spans(failure_timeline("FFFFFF----------FFFFFF", eager)) == [(0, 22)]
  expect spans(failure_timeline("......----------......", eager)) == [(0, 22)]
}

test "skipped runs don't count toward the minimum length" {
  expect spans(failure_timeline("...F------F", eager)) == [(0, 11)]
  expect spans(failure_timeline("...F--F---F", eager)) == [(0, 3), (3, 11)]
}

test "a test that never ran has one segment, with no rate" {
  found = failure_timeline("----", Settings { min_length: 3 })
  expect found.segments == [
    Segment {
      start: 0,
      end: 4,
      passes: 0,
      failures: 0,
      left_out_failures: 0,
      skips: 4,
      failure_rate: none,
      timed_passes: 0,
      median_duration: none,
    },
  ]
}

test "the default penalty counts only usable runs" {
  expect failure_timeline("....----....", Settings {}).penalty == 3.0 * 8.0.ln()
}

test "a matrix of the wrong shape is refused" {
  expect analyze_untimed(row(".."), 2, eager) fails :too_few_runs
  expect analyze_untimed([], 0, eager) fails :too_few_runs
  expect analyze_untimed(row("......."), 3, eager) fails :partial_row
  expect analyze(row("..."), [1.0, 1.0], 3, eager) fails :sizes_differ
}

test "a matrix with several faults in its shape is refused for the first" {
  durations = List.filled(6, 2.0)
  expect analyze(List.filled(7, :passed), durations, 5, Settings {}) fails :too_few_runs
  expect analyze(List.filled(25, :passed), durations, 10, Settings {}) fails :partial_row
  expect analyze(List.filled(20, :passed), durations, 10, Settings {}) fails :sizes_differ
}

expect analyze_untimed([], 1 << 50, eager).tests.is_empty()

test "a shift's range takes in the skipped runs that hide it" {
  text = ".".repeat(40) + "-----" + "F".repeat(40)
  [shift] = failure_timeline(text, Settings {}).shifts else panic("expected one shift")
  expect (shift.earliest, shift.run, shift.latest) == (40, 45, 45)
}

test "more confidence takes a wider range" {
  text = ".".repeat(60) + "F..".repeat(30)
  narrow = failure_timeline(text, Settings { confidence: 0.5 }).shifts[0]
  wide = failure_timeline(text, Settings { confidence: 0.99 }).shifts[0]
  expect wide.earliest < narrow.earliest <= 60 <= narrow.latest < wide.latest
}

test "95% ranges hold a true shift in failure rate at least that often, and are narrow" {
  var rng = random.new(7)
  outcomes = List.filled_by(200 * 600, i => {
    if rng.chance(if i % 600 < 250 { 0.02 } else { 0.25 }) { Outcome.failed } else { :passed }
  })

  shifts =
    analyze_untimed(outcomes, 600, Settings {}).tests.flat_map(tables => tables.failure_rate.shifts)
  expect shifts.count(shift => shift.earliest <= 250 <= shift.latest) >= 190
  expect shifts.size <= 205
  expect shifts.sum(shift => shift.latest - shift.earliest) < 60 * shifts.size
}

test "a slowdown divides only the timing table" {
  outcomes = row(".....F.." + "-.......")
  durations = List.filled_by(16, i => if i < 8 { 2.0 } else { 3.0 })
  tables = analyze(outcomes, durations, 16, eager).tests[0]
  expect spans(tables.failure_rate) == [(0, 16)]
  expect spans(tables.timing) == [(0, 9), (9, 16)]
  expect tables.timing.segments.map(counts) == [(7, 1, 1), (7, 0, 0)]
  expect tables.timing.segments.map(segment => segment.median_duration) == [2.0, 3.0]
  expect tables.timing.shifts.map(shift => (shift.signal, shift.earliest, shift.latest))
    == [(Signal.timing, 8, 9)]
}

test "failures that time out aren't a shift in timing" {
  durations = List.filled_by(16, i => if i < 8 { 2.0 } else { 600.0 })
  tables = analyze(row("........FFFF----"), durations, 16, eager).tests[0]
  expect spans(tables.failure_rate) == [(0, 8), (8, 16)]
  expect spans(tables.timing) == [(0, 16)]
  expect tables.timing.segments[0].median_duration == 2.0
}

test "a pass with no duration still counts as a pass" {
  [segment] = analyze(row("..."), [1.0, F64.nan(), 2.0], 3, eager).tests[0].timing.segments
    else panic("expected one segment")
  expect (segment.passes, segment.timed_passes) == (3, 2)
  expect segment.median_duration == 1.5
}

test "an impossible duration is refused, unless it's never read" {
  bad = each(-1.0, F64.infinity(), -F64.infinity())
  durations = [1.0, 1.0, 1.0, 1.0, 1.0, bad]
  expect analyze(row("......"), durations, 3, eager) fails :bad_duration(test_index: 1, run: 2)
  expect analyze(row(each(".....-", ".....F")), durations, 3, eager).tests.size == 2
}

fn timing_shifts(durations: [F64], settings: Settings) -> List<Shift> {
  outcomes = List.filled(durations.size, Outcome.passed)
  analyze(outcomes, durations, durations.size, settings).tests[0].timing.shifts
}

// Makes 200 durations of a second, apart from a burst in the middle.
fn with_burst(length: Size, seconds: F64) -> List<F64> {
  List.filled_by(200, run => if 90 <= run < 90 + length { seconds } else { 1.0 })
}

test "a burst is a spike if it's shorter than the minimum length, and than 16 runs" {
  (min_length, longest_spike) = each((1, 0), (2, 1), (10, 9), (16, 15), (17, 15), (40, 15))
  settings = Settings { min_length }
  expect timing_shifts(with_burst(longest_spike, 5.0), settings) == []
  expect timing_shifts(with_burst(longest_spike + 1, 5.0), settings).size == 2
}

test "a spike is more than three standard deviations from the durations around it" {
  // Constant durations are taken to vary by 1%.
  sign = each(-1.0, 1.0)
  expect timing_shifts(with_burst(9, (sign * 0.0301).exp()), Settings {}) == []
  expect timing_shifts(with_burst(9, (sign * 0.0299).exp()), Settings {}).size == 2
}

test "a duration under one clock tick counts as a tick" {
  clock_tick = each(1e-9, 0.001, 15.0)
  ticks = List.filled(50, 0.0) + List.filled(50, 0.1) + List.filled(50, 1.0) + List.filled(50, 4.0)
  shifts = timing_shifts(ticks.map(count => count * clock_tick), Settings { clock_tick })
  expect shifts.map(shift => shift.run) == [150]
}

test "durations vary by at least half a clock tick" {
  clock_tick = each(1e-9, 0.001, 15.0)
  durations = List.filled(40, 5.0 * clock_tick) + List.filled(60, 10.0 * clock_tick)
  [shift] = timing_shifts(durations, Settings { clock_tick }) else panic("expected one shift")

  // Half a tick is 10% of the first level, and 5% of the second.
  z = 2.0.ln() / (0.1 * 0.1 / 40.0 + 0.05 * 0.05 / 60.0).sqrt()
  expect shift.improvement.is_near(z * z, 0.002 * z * z)
}

test "on noisy durations, an improvement is about the squared z score of the true noise" {
  (noise, ratio) = (each(0.03, 0.3), each(0.7, 1.2, 3.0))
  var rng = random.new(5)
  levels =
    List.filled_by(4000, run => noise * rng.normal() + if run < 1500 { 0.0 } else { ratio.ln() })
  [shift] =
    timing_shifts(levels.map(level => level.exp()), Settings {}) else panic("expected one shift")
  z = (mean(levels[shift.run..]) - mean(levels[..shift.run]))
    / (noise * (1.0 / F64(shift.run) + 1.0 / F64(4000 - shift.run)).sqrt())

  // Noise is the greatest of several estimates, so it errs on the side of fewer shifts.
  expect 0.7 * z * z < shift.improvement < z * z
}

test "a slowdown is found in a test that used to be noisy" {
  var rng = random.new(1)
  durations = List.filled_by(1000, run => {
    (rng.normal() * if run < 500 { 0.5 } else { 0.02 }).exp() * if run < 900 { 1.0 } else { 1.1 }
  })

  expect timing_shifts(durations, Settings {}).map(shift => shift.run) == [900]
}

test "a test whose latest runs turn noisy is seldom said to have shifted" {
  var rng = random.new(1), split = 0
  for _ in 0..200 {
    durations = List.filled_by(95, run => (rng.normal() * if run < 75 { 0.05 } else { 0.5 }).exp())
    if not timing_shifts(durations, Settings {}).is_empty() { split += 1 }
  }

  expect split <= 6  // With steady noise, about 1 in 100 is split.
}

test "a slowdown is found where every fifth pass is cached, or very slow" {
  (outlier, slowed) = each((0.01, 4.0), (600.0, 2.4))
  durations = List.filled_by(1000, run => if run % 5 == 2 {
    outlier
  } else if run < 500 {
    2.0
  } else {
    slowed
  })

  found = analyze(List.filled(1000, :passed), durations, 1000, Settings {}).tests[0].timing
  expect spans(found) == [(0, 500), (500, 1000)]
  expect found.segments.map(segment => segment.median_duration) == [2.0, slowed]
  expect found.shifts[0].earliest <= 500 <= found.shifts[0].latest
}

test "a 20% slowdown is found where two runs in five are on a slower machine" {
  steady = List.filled_by(1000, run => {
    F64(92 + 7 * run % 17) / 100.0 * if run % 5 < 2 { 4.0 } else { 2.0 }
  })

  slowed = List.filled_by(1000, run => steady[run] * if run < 500 { 1.0 } else { 1.2 })
  expect timing_shifts(steady, Settings {}) == []
  expect is_right(timing_shifts(slowed, Settings {}), 500)
}

test "a range holds the run where a test doubled or halved, though its retries take twice as long" {
  (before, after, retried) = each((2.0, 4.0, 3), (4.0, 2.0, 1))
  durations = List.filled_by(1000, run => {
    (if run < 500 { before } else { after }) * if run % 5 == retried { 2.0 } else { 1.0 }
  })

  expect is_right(timing_shifts(durations, Settings {}), 500)
}

test "a retry between the two levels of a shift makes no period of its own" {
  retried = each(0..5)
  durations = List.filled_by(1000, run => {
    (if run < 500 { 2.0 } else { 8.0 }) * if run % 5 == retried { 2.0 } else { 1.0 }
  })

  expect is_right(timing_shifts(durations, Settings {}), 500)
}

fn mean(values: [F64]) -> F64 { values.sum() / F64(values.size) }

test "a test that turns flaky is grouped with one that slows down at the same run" {
  outcomes = row("......FFFFFF" + "............" + "............")
  durations = List.filled(30, 1.0) + List.filled(6, 2.0)
  [group] = analyze(outcomes, durations, 12, eager).groups else panic("expected one group")
  expect (group.earliest, group.latest) == (6, 6)
  expect group.shifts.map(shift => (shift.test_index, shift.signal))
    == [(0, Signal.failure_rate), (2, Signal.timing)]
}

// Makes 30 tests of 600 runs, whose changes range from plain to so faint that they're hard to
// place.
fn changing_suite(seed: Int) -> (List<Outcome>, List<F64>) {
  var rng = random.new(seed), outcomes = List<Outcome>(), durations = List<F64>()
  for _ in 0..30 {
    (turns_flaky, slows_down) = (150 * rng.between(1, 3), 150 * rng.between(1, 3))
    (rate, slowdown) = (0.3 * rng.float(), 0.1 * rng.float())
    for run in 0..600 {
      outcomes.push(if run >= turns_flaky and rng.chance(rate) { :failed } else { :passed })
      durations.push((0.05 * rng.normal() + if run < slows_down { 0.0 } else { slowdown }).exp())
    }
  }

  (outcomes, durations)
}

test "a matrix's groups are those of all the shifts in its tables, however vague" {
  (outcomes, durations) = changing_suite(each(0..5))
  confidence = each(0.95, 0.99)
  found = analyze(outcomes, durations, 600, Settings { confidence })
  shifts = found.tests.flat_map(tables => tables.timing.shifts + tables.failure_rate.shifts)
  expect found.groups == group_shifts(shifts, confidence)
  expect found.groups.any(group => group.shifts.any(shift => shift.latest - shift.earliest > 100))
}

test "the event range of 100 tests that turned flakier together holds the true run" {
  var rng = random.new(1), held = 0
  for _ in 0..100 {
    outcomes = List.filled_by(100 * 1000, i => {
      if rng.chance(if i % 1000 < 500 { 0.05 } else { 0.2 }) { Outcome.failed } else { :passed }
    })

    groups = analyze_untimed(outcomes, 1000, Settings {}).groups
    largest = groups.max_by(group => group.tests.size) else panic("expected a group")
    if largest.event_earliest <= 500 <= largest.event_latest { held += 1 }
  }

  expect held >= 95
}

// The rows are analyzed at the same time, and share a table of logarithms.
test "a test gets the same tables in a matrix as it does alone" {
  (outcomes, durations) = changing_suite(0)
  for index, tables in analyze(outcomes, durations, 600, Settings {}).tests {
    alone =
      analyze(outcomes.chunk(index, 600), durations.chunk(index, 600), 600, Settings {}).tests[0]
    expect tables.failure_rate == moved_to(index, alone.failure_rate)
    expect tables.timing == moved_to(index, alone.timing)
  }
}

fn moved_to(test_index: Size, found: Timeline) -> Timeline {
  Timeline { ..found, shifts: found.shifts.map(shift => Shift { ..shift, test_index }) }
}

type Run { outcome: Outcome, duration: F64 } where not duration < 0.0 and duration != F64.infinity()

fn tables_of(runs: [Run], settings: Settings) -> TestTables {
  analyze(runs.map(run => run.outcome), runs.map(run => run.duration), runs.size, settings).tests[0]
}

// Repeats each run, so that there are periods to find.
fn stretched(runs: [(Run, u8)]) -> List<Run> {
  runs.flat_map(((run, times)) => List.filled(times % 8 + 1, run))
}

fn log_likelihood(passes: Int, failures: Int) -> F64 {
  var total = 0.0
  for count in [passes, failures] {
    if count > 0 {
      total += F64(count) * (F64(count) / F64(passes + failures)).ln()
    }
  }

  total
}

test "each shift has enough usable runs on each side, and the improvement that its table shows" (
  drawn: [(Run, u8)],
  given: Settings,
) {
  runs = stretched(drawn)
  if runs.is_empty() { return }
  settings = Settings {
    ..given,
    min_length: (given.min_length - 1) % min(runs.size, 6) + 1,
    left_out_runs: given.left_out_runs.map(run => run % runs.size),
  }

  tables = tables_of(runs, settings)
  for i, shift in tables.failure_rate.shifts {
    (a, b) = (tables.failure_rate.segments[i], tables.failure_rate.segments[i + 1])
    (a_failures, b_failures) = (a.failures - a.left_out_failures, b.failures - b.left_out_failures)
    expect min(a.passes + a_failures, b.passes + b_failures) >= settings.min_length
    apart = log_likelihood(a.passes, a_failures) + log_likelihood(b.passes, b_failures)
    joined = log_likelihood(a.passes + b.passes, a_failures + b_failures)
    expect shift.improvement.is_near(2.0 * (apart - joined), 1e-8)
    expect a.start < shift.earliest and shift.latest < b.end
  }

  for i, shift in tables.timing.shifts {
    (a, b) = (tables.timing.segments[i], tables.timing.segments[i + 1])
    expect min(a.timed_passes, b.timed_passes) >= settings.min_length
    expect shift.improvement.is_finite()
    expect a.median_duration is some(median) and median.is_finite()
    expect a.start < shift.earliest and shift.latest < b.end
  }
}

test "adding skipped runs only moves the shifts along" (drawn: [(Run, u8)]) {
  runs = stretched(drawn)
  if runs.size < eager.min_length { return }
  padded = runs.flat_map(run => [Run { outcome: :skipped, duration: 9.0 }, run].list())
  (plain, moved) = (tables_of(runs, eager), tables_of(padded, eager))
  expect (moved.failure_rate.shifts + moved.timing.shifts).map(shift => {
    (Int(shift.earliest), Int(shift.run), Int(shift.latest), shift.improvement)
  })
    == (plain.failure_rate.shifts + plain.timing.shifts).map(shift => {
      (2 * shift.earliest, 2 * shift.run + 1, 2 * shift.latest + 1, shift.improvement)
    })
}

test "tests that are steadily flaky are seldom split" {
  rate = each(0.005, 0.05, 0.5)
  var rng = random.new(3)
  outcomes =
    List.filled_by(100 * 1000, _ => if rng.chance(rate) { Outcome.failed } else { :passed })
  tests = analyze_untimed(outcomes, 1000, Settings {}).tests
  expect tests.count(tables => not tables.failure_rate.shifts.is_empty()) <= 1
}

test "95% ranges hold a true shift in timing at least that often" {
  var rng = random.new(7)
  durations = List.filled_by(200 * 400, i => {
    (0.1 * rng.normal()).exp() * if i % 400 < 150 { 3.0 } else { 3.3 }
  })

  tests = analyze(List.filled(durations.size, :passed), durations, 400, Settings {}).tests
  shifts = tests.flat_map(tables => tables.timing.shifts)
  expect shifts.count(shift => shift.earliest <= 150 <= shift.latest) >= 190
  expect shifts.size <= 205
  expect shifts.sum(shift => shift.latest - shift.earliest) < 40 * shifts.size
}
