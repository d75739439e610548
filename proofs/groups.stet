// Why the sweep in `crowds_in` finds a crowd wherever two tests share a run.

part of groups

// The shifts are in order of `earliest`, and no range is backward.
spec fn are_ready(shifts: [Shift]) -> Bool {
  (every shift in shifts { shift.earliest <= shift.latest }) and every k in 0..shifts.size {
    every j in 0..k { shifts[j].earliest <= shifts[k].earliest }
  }
}

// One of the crowds is at a run that both ranges hold.
spec fn meet_in(a: Shift, b: Shift, crowds: [Crowd]) -> Bool {
  any crowd in crowds {
    a.earliest <= crowd.run <= a.latest and b.earliest <= crowd.run <= b.latest
  }
}

spec fn count_for(test_index: Int, shifts: [Shift]) -> Int {
  shifts.count(shift => shift.test_index == test_index)
}

// The map has each test that has opened more ranges than it has closed, and says how many more.
spec fn counts_open(open: Map<Int, Int>, opened: [Shift], closed: [Shift]) -> Bool {
  every test_index: Int {
    left = count_for(test_index, opened) - count_for(test_index, closed)
    (open.get(test_index) else 0) == left and open.has(test_index) == (left != 0)
  }
}

// The sweep has reached `shifts[i]`, and has closed just the ranges that end before it.
spec fn is_swept(shifts: [Shift], i: Int, by_latest: [Shift], closed: Int) -> Bool {
  are_ready(shifts)
    and is_permutation(by_latest, shifts)
    and 0 <= i < shifts.size
    and 0 <= closed <= by_latest.size
    and (every k in 0..closed { by_latest[k].latest < shifts[i].earliest })
    and every k in closed..by_latest.size { by_latest[k].latest >= shifts[i].earliest }
}

// A range that has closed had opened, so those that are left are the ones that hold this run.
proof fn left_open(test_index: Int, shifts: [Shift], i: Int, by_latest: [Shift], closed: Int) {
  require is_swept(shifts, i, by_latest, closed)
  claim (count_for(test_index, shifts[..i + 1]) != count_for(test_index, by_latest[..closed]))
    == any shift in shifts[..i + 1] {
      shift.test_index == test_index and shift.latest >= shifts[i].earliest
    }

  run = shifts[i].earliest
  count_same(
    by_latest[..closed],
    it => it.test_index == test_index,
    it => it.test_index == test_index and it.latest < run,
  )
  prove count_for(test_index, by_latest[..closed])
    == shifts.count(it => it.test_index == test_index and it.latest < run)
  prove shifts[i + 1..].count(it => it.test_index == test_index and it.latest < run) == 0
}

proof fn few_closed(shifts: [Shift], i: Int, by_latest: [Shift], closed: Int) {
  require is_swept(shifts, i, by_latest, closed)
  claim closed <= i

  run = shifts[i].earliest
  prove by_latest[..closed].count(it => it.latest < run) == closed
  prove shifts[i..].count(it => it.latest < run) == 0
}

proof fn sweep_finds_crowds(
  open: Map<Int, Int>,
  shifts: [Shift],
  i: Int,
  by_latest: [Shift],
  closed: Int,
) {
  require is_swept(shifts, i, by_latest, closed)
  require counts_open(open, shifts[..i + 1], by_latest[..closed])
  claim closed <= i
  claim if open.size < 2 {
    every j in 0..i { not could_group(shifts[j], shifts[i]) }
  }

  few_closed(shifts, i, by_latest, closed)
  left_open(shifts[i].test_index, shifts, i, by_latest, closed)
  prove every j in 0..i {
    if could_group(shifts[j], shifts[i]) { open.has(shifts[j].test_index) }
  }
}
