// Groups the shifts of different tests that could have come at the same run.
//
// Every range in a group holds one common run. Linking any two ranges that overlap would instead
// let one vague shift join events that are months apart.

import ./timeline { Shift }

part proofs/groups

// Tests that changed together. Its range is only where their ranges overlap, so in a large group
// it's narrow, and may just miss the true run.
pub data Group {
  // The first run that's in every member's plausible range.
  earliest: Size,
  // The last such run.
  latest: Size,
  // The tests' rows, in order. There are at least two.
  tests: List<Size>,
  // The members, in order of test.
  shifts: List<Shift>,
}

// The group has a run, and each of its runs is plausible for every member.
pub spec fn coincides(group: Group) -> Bool {
  every shift in group.shifts {
    shift.earliest <= group.earliest <= group.latest <= shift.latest
  }
}

// The group has two tests or more, and `tests` names each member's once, in order, and no other.
pub spec fn names_its_tests(group: Group) -> Bool {
  group.tests.size >= 2
    and (every shift in group.shifts { group.tests.has(shift.test_index) })
    and (every test_index in group.tests {
      any shift in group.shifts { shift.test_index == test_index }
    })
    and every i in 1..group.tests.size { group.tests[i - 1] < group.tests[i] }
}

pub spec fn is_among(shift: Shift, shifts: [Shift]) -> Bool {
  any other in shifts { identical(other, shift) }
}

pub spec fn groups_holding(shift: Shift, groups: [Group]) -> Int {
  groups.count(group => is_among(shift, group.shifts))
}

// Each group's members coincide and were among `shifts`, and no shift is in two groups.
pub spec fn are_sound(groups: [Group], shifts: [Shift]) -> Bool {
  (every group in groups { coincides(group) and names_its_tests(group) })
    and (every group in groups {
      every member in group.shifts { is_among(member, shifts) }
    })
    and every shift in shifts { groups_holding(shift, groups) <= 1 }
}

// They're of different tests, and could have come at the same run.
pub spec fn could_group(a: Shift, b: Shift) -> Bool {
  a.test_index != b.test_index and a.earliest <= b.latest and b.earliest <= a.latest
}

// No two of the shifts that are in no group could have formed one.
pub spec fn are_complete(groups: [Group], shifts: [Shift]) -> Bool {
  every a in shifts {
    every b in shifts {
      if could_group(a, b) { groups_holding(a, groups) + groups_holding(b, groups) >= 1 }
    }
  }
}

// Groups the shifts at the run that the most tests' ranges hold, and then does the same with the
// rest. Returns the groups in order of time. `analyze` does this for all its shifts, so call it to
// group just some of them, or those of several matrices with the same runs. Tests are told apart
// only by `test_index`, so give each matrix's tests numbers of their own.
export fn group_shifts(shifts: [Shift]) -> List<Group> {
  require shifts.all(shift => shift.earliest <= shift.latest), "a shift's range is backward"
  claim are_sound(result, shifts)
  claim are_complete(result, shifts)

  var groups = List<Group>()
  var pending: List<List<Shift>> = [shifts.sorted_by(shift => shift.earliest)]
  while pending.pop() is some(part) {
    invariant every group in groups { coincides(group) and names_its_tests(group) }
    invariant every group in groups {
      every member in group.shifts { is_among(member, shifts) }
    }

    invariant every waiting in pending {
      every member in waiting { is_among(member, shifts) }
    }

    invariant every shift in shifts {
      groups_holding(shift, groups) + pending.count(waiting => is_among(shift, waiting)) <= 1
    }

    invariant every waiting in pending { are_ready(waiting) }
    invariant every a in shifts {
      every b in shifts {
        if could_group(a, b) {
          groups_holding(a, groups)
              + groups_holding(b, groups)
              + pending.count(waiting => is_among(a, waiting) and is_among(b, waiting))
            >= 1
        }
      }
    }

    run = busiest_run(part) else continue
    groups.push(group_at(run, part))

    // A shift before this run can't overlap one after it, so the two sides are independent.
    pending.push(part.filter(shift => shift.latest < run))
    pending.push(part.filter(shift => shift.earliest > run))
  }

  groups.sort_by(group => group.earliest)
  groups
}

// Returns the run that's in the ranges of the most tests, and then of the most shifts, unless no
// two tests share a run. `shifts` are in order of `earliest`.
fn busiest_run(shifts: [Shift]) -> Size? {
  proved require are_ready(shifts)
  claim if result is some(run) { has_two_tests(run, shifts) }
  claim if result is none {
    every a in shifts {
      every b in shifts { not could_group(a, b) }
    }
  }

  by_latest = shifts.sorted_by(shift => shift.latest)
  var open_by_test = Map<Int, Int>(), closed = 0
  var most = (2, 0), tied = List<Size>()
  for i, shift in shifts {
    invariant 0 <= closed <= i
    invariant i == 0 or every k in 0..closed { by_latest[k].latest < shifts[i - 1].earliest }
    invariant counts_open(open_by_test, shifts[..i], by_latest[..closed])
    invariant most.0 >= 2
    invariant every run in tied { has_two_tests(run, shifts) }
    invariant if tied.is_empty() {
      most == (2, 0) and every k in 0..i {
        every j in 0..k { not could_group(shifts[j], shifts[k]) }
      }
    }

    while by_latest[closed].latest < shift.earliest {
      // Only ranges that end before this run have closed.
      invariant every k in 0..closed { by_latest[k].latest < shift.earliest }
      invariant counts_open(open_by_test, shifts[..i], by_latest[..closed])

      test_index = by_latest[closed].test_index
      edit open = open_by_test.get(test_index) else panic("a range closed before it opened")
      open -= 1
      if open == 0 { _ = open_by_test.swap_remove(test_index) }
      closed += 1
    }

    open_by_test.increment(shift.test_index)

    // This shift's own range is open, so its test's count can't have come to zero.
    proof left_open(shift.test_index, shifts, i, by_latest, closed)
    prove count_for(shift.test_index, shifts[..i + 1])
      != count_for(shift.test_index, by_latest[..closed])
    prove counts_open(open_by_test, shifts[..i + 1], by_latest[..closed])
    proof sweep_finds_crowds(open_by_test, shifts, i, by_latest, closed)
    crowd = (open_by_test.size, i + 1 - closed)
    if crowd > most { (most, tied) = (crowd, []) }
    if crowd == most { tied.push(shift.earliest) }
  }

  // Taking the middle one halves the work, where many equal groups would take quadratic time.
  tied.get(tied.size / 2)
}

fn group_at(run: Size, shifts: [Shift]) -> Group {
  proved require has_two_tests(run, shifts)
  claim coincides(result) and names_its_tests(result)
  claim every shift: Shift {
    is_among(shift, result.shifts)
      == (is_among(shift, shifts) and shift.earliest <= run <= shift.latest)
  }

  var members = shifts.filter(shift => shift.earliest <= run <= shift.latest)
  members.sort_by(shift => (shift.test_index, shift.run, Int(shift.signal)))
  var tests = members.map(shift => shift.test_index)
  tests.dedup()
  Group {
    earliest: members.map(shift => shift.earliest).max() else panic("a group has members"),
    latest: members.map(shift => shift.latest).min() else panic("a group has members"),
    tests,
    shifts: members,
  }
}
