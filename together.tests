// With `allow_for_pace`, a change in up to 30% of the tests is theirs, and so are changes that come
// one by one.

import ./matrices { Draw, is_right, shifted, step }

// How many of 20 matrices, and what percentage of their tests, get each answer.
type Answers { right: F64, others_shifted: F64, events_placed: Int, suites_shifted: Int }

// Has tests 0 to 29 take `ratio` times as long from the run `start` on.
fn answers(has_load: Bool, start: Int, ratio: F64) -> Answers {
  all = List.filled_by(20, seed => {
    Draw { seed, has_load }
      .matrix((t, run) => if t < 30 { step(run, start, ratio) } else { 1.0 })
      .analyzed()
  })

  right = all.sum(found => List.filled_by(30, t => Int(is_right(found, t, start))).sum())
  Answers {
    right: 100.0 * F64(right) / (20.0 * 30.0),
    others_shifted: 100.0 * F64(all.sum(found => shifted(found, 30, 100))) / (20.0 * 70.0),
    events_placed: all.count(found => {
      found.groups.max_by(group => group.tests.size) is some(largest)
        and largest.event_earliest <= start <= largest.event_latest
    }),
    suites_shifted: all.count(found => found.suite?.shifts.size != 0),
  }
}

test "a change in 30% of the tests is theirs alone" {
  has_load = each(false, true)
  found = answers(has_load, 500, 2.0)
  expect found.right >= 90.0 and found.others_shifted <= 3.0 and found.events_placed >= 18
  expect has_load or found.suites_shifted <= 2
}
