import ./checked_matrix { CheckedMatrix }
import ./matrices { Matrix, paced }

// Returns the full runs around each of 40 runs of 100 tests.
fn around(is_in: fn(Int, Int) -> Bool, cached_run: Int? = none) -> List<List<Int>> {
  var matrix = Matrix(100, 40, (_, _) => 1.0)
  matrix.mark(:skipped, (t, run) => not is_in(t, run))
  runs = List.filled_by(40, run => run)
  checked = CheckedMatrix(matrix.outcomes, matrix.durations, 40, paced)
  rows = List.filled_by(100, t => Row(checked.history(t), runs, 0.001))
  var tests = List<read Row>()
  for row in rows { tests.push(row) }
  around_shards(tests, runs.map(run => run == cached_run), 8)
}

fn is_in_turn(t: Int, run: Int) -> Bool { t / 20 == run % 5 }

test "a shard's run has a full run on each side, if there is one, and the nearer comes first" {
  found = around((t, run) => is_in_turn(t, run) or run % 10 == 7)
  expect [0, 7, 8, 16, 39].map(run => found[run]) == [[7], [], [7, 17], [17, 7], [37]]
}

test "a full run is passed over if it's cached, or lacks much of the shard" {
  (cached_run, missing, expected) = each((17, 0, 27), (0, 6, 17), (0, 7, 27))
  found = around(
    (t, run) => if run == 17 { t >= missing } else { is_in_turn(t, run) or run % 10 == 7 },
    cached_run,
  )
  expect found[10] == [7, expected]
}

test "no run has full runs around it, unless there are both shards and full runs" {
  expect around((_, _) => true).all(runs => runs == [])
  expect around((t, run) => t < 20 or run % 10 == 7).all(runs => runs == [])
  expect around((t, run) => (t < 50) == (run < 20)).all(runs => runs == [])
  expect around(is_in_turn).all(runs => runs == [])
}
