import ./history { Step }
import ./replicas { Subject }
import ./tests/helpers { loose }
import ./tests/histories
import ./tests/samples

fn bulk_of(subject: Subject<Int, Int, Int, Int>, steps: [Step<Int>]) -> Bulk {
  histories.played(subject.behavior, loose, History { replicas: 3, steps }).bulk()
}

test "smaller means fewer edits, then fewer replicas, and then fewer steps" {
  register = samples.last_to_arrive()
  one_edit =
    bulk_of(samples.counter(), [:makes(0, 1), :receives(1, 0), :receives(2, 0), :receives(2, 0)])
  short = bulk_of(register, [:makes(1, 1), :makes(2, 2), :receives(2, 0), :receives(1, 1)])
  long = bulk_of(register, [
    :makes(0, 1),
    :receives(1, 0),
    :receives(1, 0),
    :makes(1, 2),
    :receives(0, 3),
    :receives(1, 0),
  ])
  wide = bulk_of(register, [
    :makes(0, 1),
    :makes(1, 2),
    :receives(1, 0),
    :receives(2, 0),
    :receives(2, 1),
  ])

  expect one_edit < short and short < long and long < wide
}
