fn shift_of(test_index: Size, earliest: Size, latest: Size) -> Shift {
  Shift { test_index, signal: :failure_rate, run: earliest, earliest, latest, improvement: 1.0 }
}

// Groups one range for each test.
fn tests_grouped(ranges: [(Size, Size)]) -> List<List<Size>> {
  shifts = List.filled_by(ranges.size, i => shift_of(i, ranges[i].0, ranges[i].1))
  group_shifts(shifts, 0.95).map(group => group.tests)
}

test "a group's overlap is what its members share, and its event range lets one of three miss" {
  shifts = [shift_of(7, 10, 30), shift_of(3, 18, 22), shift_of(5, 20, 40), shift_of(1, 50, 60)]
  expect group_shifts(shifts, 0.95) == [
    Group {
      earliest: 20,
      latest: 22,
      event_earliest: 18,
      event_latest: 30,
      tests: [3, 5, 7],
      shifts: [shifts[1], shifts[2], shifts[0]],
    },
  ]
}

// Returns the overlap and the event range of shifts that form one group.
fn ranges_of(shifts: [Shift], confidence: Confidence) -> ((Int, Int), (Int, Int)) {
  [group] = group_shifts(shifts, confidence) else panic("expected one group")
  ((group.earliest, group.latest), (group.event_earliest, group.event_latest))
}

test "the event range of two tests takes in both of their ranges" {
  expect ranges_of([shift_of(0, 0, 5), shift_of(1, 5, 9)], 0.95) == ((5, 5), (0, 9))
}

test "a larger group, or a lower confidence, lets more ranges miss" {
  (count, run, confidence, event) = each(
    (100, 500, 0.95, (491, 509)),
    (100, 500, 0.8, (477, 523)),
    (20_000, 30_000, 0.95, (28_949, 31_051)),
  )
  shifts = List.filled_by(count, i => shift_of(i, run - i, run + i))
  expect ranges_of(shifts, confidence) == ((run, run), event)
}

test "an event range counts shifts, and not tests" {
  // One of 7 ranges may miss, and two of 8.
  shifts = List.filled_by(8, i => shift_of(i % 2, 10 - i, 10 + i))
  expect ranges_of(shifts[..7], 0.95) == ((10, 10), (9, 11))
  expect ranges_of(shifts, 0.95) == ((10, 10), (8, 12))
}

test "ranges coincide if they share a run, and not if they only touch" {
  expect tests_grouped([(0, 5), (5, 9)]) == [[0, 1]]
  expect tests_grouped([(0, 4), (5, 9)]) == []
}

test "a vague shift joins the larger event, and doesn't link it to another" {
  expect tests_grouped([(0, 99), (10, 10), (10, 11), (80, 80), (80, 81), (79, 80)])
    == [[1, 2], [0, 3, 4, 5]]
}

test "between equal events, a vague shift joins the latest" {
  expect tests_grouped([(0, 99), (10, 10), (50, 50), (80, 80)]) == [[0, 3]]
}

test "an event that loses a vague shift waits its turn for the next" {
  // Run 50 starts with four tests. Run 10 takes two of them, which leaves run 80 the larger.
  early: List<(Size, Size)> = [(10, 10), (10, 10), (10, 10), (10, 50), (10, 50)]
  expect tests_grouped(early + [(50, 50), (50, 80), (80, 80), (80, 80)])
    == [[0, 1, 2, 3, 4], [6, 7, 8]]
}

test "a test doesn't form a group with itself" {
  slowdown = Shift { ..shift_of(0, 5, 9), signal: :timing }
  expect group_shifts([shift_of(0, 5, 9), slowdown], 0.95) == []
  expect group_shifts([shift_of(0, 5, 9), slowdown, shift_of(1, 9, 9)], 0.95)
      .map(group => { (group.tests, group.shifts.size) })
    == [([0, 1], 3)]
}

type Drawn { test_index: Size, earliest: Size, width: Size }
  where test_index < 5 and earliest < 30 and width < 8

fn most_tests_at_one_run(shifts: [Shift]) -> Int {
  var most = 0
  for run in 0..40 {
    there = shifts.filter(shift => shift.earliest <= run <= shift.latest)
    most = max(most, Set.of(there.map(shift => shift.test_index)).size)
  }

  most
}

// Each shift's improvement tells it from the others.
fn shifts_of(drawn: [Drawn]) -> List<Shift> {
  List.filled_by(drawn.size, i => {
    Drawn { test_index, earliest, width } = drawn[i]
    Shift { ..shift_of(test_index, earliest, earliest + width), improvement: F64(i) }
  })
}

test "groups coincide, share no shift, and leave out no coincidence" (drawn: [Drawn]) {
  shifts = shifts_of(drawn)
  groups = group_shifts(shifts, 0.95)
  var left = copy shifts
  for group in groups {
    expect group.tests.size >= 2
    expect group.tests == Set.of(group.shifts.map(shift => shift.test_index)).keys().sorted()
    for shift in group.shifts {
      expect shift.earliest <= group.earliest <= group.latest <= shift.latest
      _ = left.remove(left.find(shift) else panic("a shift is in two groups, or was made up"))
    }
  }

  expect most_tests_at_one_run(left) <= 1
  for i in 1..groups.size { expect groups[i - 1].latest < groups[i].earliest }
  if most_tests_at_one_run(shifts) >= 2 {
    expect groups.map(group => group.tests.size).max() == most_tests_at_one_run(shifts)
  }

  expect group_shifts(shifts.reversed(), 0.95)
      .map(group => (group.earliest, group.latest, group.tests))
    == groups.map(group => (group.earliest, group.latest, group.tests))
}

test "each group has the most tests that the larger groups left at any run" (drawn: [Drawn]) {
  shifts = shifts_of(drawn)
  groups = group_shifts(shifts, 0.95)
  for group in groups {
    larger = groups.filter(other => other.tests.size > group.tests.size)
    left = shifts.filter(shift => not larger.any(other => other.shifts.has(shift)))
    expect group.tests.size == most_tests_at_one_run(left)
    expect group.earliest == group.shifts.map(shift => shift.earliest).max()
    expect group.latest == group.shifts.map(shift => shift.latest).min()
    expect group.shifts.map(shift => shift.test_index).is_sorted()
  }
}

test "the confidence changes only the event ranges" (drawn: [Drawn], confidence: Confidence) {
  shifts = shifts_of(drawn)
  expect group_shifts(shifts, confidence).map(group => (group.earliest, group.latest, group.shifts))
    == group_shifts(shifts, 0.95).map(group => (group.earliest, group.latest, group.shifts))
}
