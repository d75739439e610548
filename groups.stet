// Groups the shifts of different tests that could have come at the same run.
//
// Every range in a group holds one common run. Linking any two ranges that overlap would instead
// let one vague shift join events that are months apart.

import ./events { allows_misses, event_range, likely_misses }
import ./timeline { Confidence, Shift }
import ./ungrouped { Ungrouped }

part proofs/groups

// Tests that changed together. Search the event's range for the cause. The overlap of the members'
// ranges is narrow in a large group, and often misses the true run.
pub data Group {
  // The first run that's in every member's plausible range.
  earliest: Size,
  // The last such run.
  latest: Size,
  // The first run at which the event might plausibly have come, given that some ranges miss.
  event_earliest: Size,
  // The last such run.
  event_latest: Size,
  // The tests' rows, in order. There are at least two.
  tests: List<Size>,
  // The members, in order of test.
  shifts: List<Shift>,
}

// The group has a run, and each of its runs is plausible for every member.
pub spec fn coincides(group: Group) -> Bool {
  every shift in group.shifts {
    shift.earliest <= group.earliest <= group.latest <= shift.latest
  }
}

// The event's range holds the overlap, and has just the runs that enough members' ranges hold.
pub spec fn places_its_event(group: Group, misses: Int) -> Bool {
  group.event_earliest <= group.earliest
    and group.latest <= group.event_latest
    and allows_misses(group.event_earliest, group.event_latest, group.shifts, misses)
}

// The group has two tests or more, and `tests` names each member's once, in order, and no other.
pub spec fn names_its_tests(group: Group) -> Bool {
  group.tests.size >= 2
    and (every shift in group.shifts { group.tests.has(shift.test_index) })
    and (every test_index in group.tests {
      any shift in group.shifts { shift.test_index == test_index }
    })
    and every i in 1..group.tests.size { group.tests[i - 1] < group.tests[i] }
}

pub spec fn is_among(shift: Shift, shifts: [Shift]) -> Bool {
  any other in shifts { identical(other, shift) }
}

pub spec fn groups_holding(shift: Shift, groups: [Group]) -> Int {
  groups.count(group => is_among(shift, group.shifts))
}

// Each group's members coincide and were among `shifts`, and no shift is in two groups.
pub spec fn are_sound(groups: [Group], shifts: [Shift]) -> Bool {
  (every group in groups { coincides(group) and names_its_tests(group) })
    and (every group in groups {
      every member in group.shifts { is_among(member, shifts) }
    })
    and every shift in shifts { groups_holding(shift, groups) <= 1 }
}

// They're of different tests, and could have come at the same run.
pub spec fn could_group(a: Shift, b: Shift) -> Bool {
  a.test_index != b.test_index and a.earliest <= b.latest and b.earliest <= a.latest
}

// No two of the shifts that are in no group could have formed one.
pub spec fn are_complete(groups: [Group], shifts: [Shift]) -> Bool {
  every a in shifts {
    every b in shifts {
      if could_group(a, b) { groups_holding(a, groups) + groups_holding(b, groups) >= 1 }
    }
  }
}

// Groups the shifts at the run that the most tests' ranges hold, and then does the same with the
// rest. Returns the groups in order of time. `analyze` does this for all its shifts, so call it to
// group just some of them, or those of several matrices with the same runs. Tests are told apart
// only by `test_index`, so give each matrix's tests numbers of their own. `confidence` is the
// one that the shifts were found with.
export fn group_shifts(shifts: [Shift], confidence: Confidence) -> List<Group> {
  require shifts.all(shift => shift.earliest <= shift.latest), "a shift's range is backward"
  claim are_sound(result, shifts)
  claim are_complete(result, shifts)
  claim every group in result {
    places_its_event(group, likely_misses(group.shifts.size, confidence))
  }

  var groups = List<Group>(), ungrouped = Ungrouped(shifts)
  var crowds = Heap.of(crowds_in(shifts.sorted_by(shift => shift.earliest)), is_busier)
  while crowds.pop(is_busier) is some(counted) {
    invariant every group in groups { coincides(group) and names_its_tests(group) }
    invariant every group in groups {
      places_its_event(group, likely_misses(group.shifts.size, confidence))
    }

    invariant every shift: Shift {
      if ungrouped.has(shift) { is_among(shift, shifts) }
    }

    invariant every shift in shifts {
      groups_holding(shift, groups) == if ungrouped.has(shift) { 0 } else { 1 }
    }

    invariant every a in shifts {
      every b in shifts {
        if could_group(a, b) and ungrouped.has(a) and ungrouped.has(b) {
          meet_in(a, b, crowds.items())
        }
      }
    }

    // Groups may have taken shifts from this crowd since it was counted. Crowds only shrink, so if
    // it's whole, it's the busiest.
    members = ungrouped.at(counted.run)
    tests = tests_of(members)
    if tests.size < 2 { continue }
    crowd = Crowd { run: counted.run, tests: tests.size, shifts: members.size }
    if crowd == counted {
      ungrouped.remove_at(crowd.run)
      groups.push(group_of(members, confidence))
    } else {
      crowds.push(crowd, is_busier)
    }
  }

  groups.sort_by(group => group.earliest)
  groups
}

// How many tests, and how many shifts, have ranges that hold a run.
type Crowd { run: Size, tests: Size, shifts: Size }

fn is_busier(a: Crowd, b: Crowd) -> Bool { (a.tests, a.shifts, a.run) > (b.tests, b.shifts, b.run) }

// Returns the crowd at each run where a range begins, if it has two tests or more. `shifts` are in
// order of `earliest`.
fn crowds_in(shifts: [Shift]) -> List<Crowd> {
  proved require are_ready(shifts)
  claim every a in shifts {
    every b in shifts {
      if could_group(a, b) { meet_in(a, b, result) }
    }
  }

  by_latest = shifts.sorted_by(shift => shift.latest)
  var open_by_test = Map<Int, Int>(), closed = 0
  var crowds = List<Crowd>()
  for i, shift in shifts {
    invariant 0 <= closed <= i
    invariant i == 0 or every k in 0..closed { by_latest[k].latest < shifts[i - 1].earliest }
    invariant counts_open(open_by_test, shifts[..i], by_latest[..closed])
    invariant every k in 0..i {
      every j in 0..k {
        if could_group(shifts[j], shifts[k]) { meet_in(shifts[j], shifts[k], crowds) }
      }
    }

    while by_latest[closed].latest < shift.earliest {
      // Only ranges that end before this run have closed.
      invariant every k in 0..closed { by_latest[k].latest < shift.earliest }
      invariant counts_open(open_by_test, shifts[..i], by_latest[..closed])

      test_index = by_latest[closed].test_index
      edit open = open_by_test.get(test_index) else panic("a range closed before it opened")
      open -= 1
      if open == 0 { _ = open_by_test.swap_remove(test_index) }
      closed += 1
    }

    open_by_test.increment(shift.test_index)

    // This shift's own range is open, so its test's count can't have come to zero.
    proof left_open(shift.test_index, shifts, i, by_latest, closed)
    prove count_for(shift.test_index, shifts[..i + 1])
      != count_for(shift.test_index, by_latest[..closed])
    proof sweep_finds_crowds(open_by_test, shifts, i, by_latest, closed)
    if open_by_test.size >= 2 {
      // Where several ranges begin at one run, the last count has them all.
      if crowds.last()?.run == shift.earliest { _ = crowds.pop() }
      crowds.push(Crowd { run: shift.earliest, tests: open_by_test.size, shifts: i + 1 - closed })
    }
  }

  crowds
}

// Returns each member's test once, in order.
fn tests_of(members: [Shift]) -> List<Size> {
  claim every shift in members { result.has(shift.test_index) }
  claim every test_index in result {
    any shift in members { shift.test_index == test_index }
  }

  claim every i in 1..result.size { result[i - 1] < result[i] }
  claim (result.size >= 2) == any a in members {
    any b in members { a.test_index != b.test_index }
  }

  var tests = members.map(shift => shift.test_index).sorted()
  tests.dedup()
  tests
}

// Makes a group of shifts whose ranges share a run. They're of two tests or more.
fn group_of(take members: List<Shift>, confidence: Confidence) -> Group {
  proved require every a in members {
    every b in members { a.earliest <= b.latest }
  }

  proved require any a in members {
    any b in members { a.test_index != b.test_index }
  }

  claim coincides(result) and names_its_tests(result) and is_permutation(result.shifts, old members)
  claim places_its_event(result, likely_misses(result.shifts.size, confidence))

  members.sort_by(shift => (shift.test_index, shift.run, Int(shift.signal)))
  tests = tests_of(members)
  earliest = members.map(shift => shift.earliest).max() else panic("a group has members")
  latest = members.map(shift => shift.latest).min() else panic("a group has members")
  (event_earliest, event_latest) = event_range(members, likely_misses(members.size, confidence))
  prove events.ranges_holding(earliest, members) == members.size
  prove events.ranges_holding(latest, members) == members.size
  Group { earliest, latest, event_earliest, event_latest, tests, shifts: members }
}
