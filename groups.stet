// Groups the shifts of different tests that could have come at the same run.
//
// Every range in a group holds one common run. Linking any two ranges that overlap would instead
// let one vague shift join events that are months apart.

import ./timeline { Shift }

// Tests that changed together. Its range is only where their ranges overlap, so in a large group
// it's narrow, and may just miss the true run.
pub data Group {
  // The first run that's in every member's plausible range.
  earliest: Size,
  // The last such run.
  latest: Size,
  // The tests' rows, in order. There are at least two.
  tests: List<Size>,
  // The members, in order of test.
  shifts: List<Shift>,
}

// The group has a run, and each of its runs is plausible for every member.
pub spec fn coincides(group: Group) -> Bool {
  every shift in group.shifts {
    shift.earliest <= group.earliest <= group.latest <= shift.latest
  }
}

// Groups the shifts at the run that the most tests' ranges hold, and then does the same with the
// rest. Returns the groups in order of time. `analyze` does this for all its shifts, so call it to
// group just some of them, or those of several matrices with the same runs.
export fn group_shifts(shifts: [Shift]) -> List<Group> {
  require shifts.all(shift => shift.earliest <= shift.latest), "a shift's range is backward"
  claim every group in result { coincides(group) }

  var groups = List<Group>()
  var pending: List<List<Shift>> = [shifts.sorted_by(shift => shift.earliest)]
  while pending.pop() is some(part) {
    run = busiest_run(part) else continue
    groups.push(group_at(run, part))

    // A shift before this run can't overlap one after it, so the two sides are independent.
    pending.push(part.filter(shift => shift.latest < run))
    pending.push(part.filter(shift => shift.earliest > run))
  }

  groups.sort_by(group => group.earliest)
  groups
}

// Returns the run that's in the ranges of the most tests, and then of the most shifts, unless no
// two tests share a run. `shifts` are in order of `earliest`.
fn busiest_run(shifts: [Shift]) -> Size? {
  by_latest = shifts.sorted_by(shift => shift.latest)
  var open_by_test = Map<Int, Int>(), closed = 0
  var most = (2, 0), tied = List<Size>()
  for i, shift in shifts {
    while by_latest[closed].latest < shift.earliest {
      test_index = by_latest[closed].test_index
      edit open = open_by_test.get(test_index) else panic("a range closed before it opened")
      open -= 1
      if open == 0 { _ = open_by_test.swap_remove(test_index) }
      closed += 1
    }

    open_by_test.increment(shift.test_index)
    crowd = (open_by_test.size, i + 1 - closed)
    if crowd > most { (most, tied) = (crowd, []) }
    if crowd == most { tied.push(shift.earliest) }
  }

  // Taking the middle one halves the work, where many equal groups would take quadratic time.
  tied.get(tied.size / 2)
}

fn group_at(run: Size, shifts: [Shift]) -> Group {
  claim coincides(result)

  var members = shifts.filter(shift => shift.earliest <= run <= shift.latest)
  members.sort_by(shift => (shift.test_index, shift.run, Int(shift.signal)))
  var tests = members.map(shift => shift.test_index)
  tests.dedup()
  Group {
    earliest: members.map(shift => shift.earliest).max() else panic("a group has members"),
    latest: members.map(shift => shift.latest).min() else panic("a group has members"),
    tests,
    shifts: members,
  }
}
