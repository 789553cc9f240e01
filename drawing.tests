import ./replicas { Delivery, History, Step, Subject }
import ./tests/samples

fn report(subject: Subject<Int, Int, Int, Int>, count: Int, steps: [Step<Int>]) -> Text {
  loose = Delivery { order: :any_order, repeats: :any_time }
  subject.replay(loose, History { replicas: count, steps }) catch problem { return "{problem}" }
  "agreed"
}

test "concurrent edits are drawn on their lanes, and named" {
  steps: List<Step<Int>> = [:makes(0, 1), :makes(1, 2), :receives(1, 0), :receives(0, 1)]
  expect report(samples.last_to_arrive(), 2, steps) == """
    A and B have the same updates (A1, B1), but disagree.
      A shows 2
      B shows 1

    step  A   B                 then shows
       0  *   |  A makes A1: 1  1
       1  |   *  B makes B1: 2  2
       2  +-->o  B receives A1  1
       3  o<--+  A receives B1  2

    A1 (1) is concurrent with B1 (2).
    """
}

test "an idle replica has no lane, and an update that the two lack isn't named" {
  steps: List<Step<Int>> = [:makes(3, 1), :makes(2, 2), :receives(0, 0), :receives(0, 0)]
  expect report(samples.counter(), 5, steps) == """
    A and D have the same updates (D1), but disagree.
      A shows 2
      D shows 1

    step  A   C   D                       then shows
       0  |   |   *  D makes D1: 1        1
       1  |   *   |  C makes C1: 2        2
       2  o<------+  A receives D1        1
       3  o<------+  A receives D1 again  2

    No concurrent updates are involved.
    """
}

test "a merge says which state it takes" {
  steps: List<Step<Int>> = [:makes(0, 1), :receives(1, 0), :receives(0, 1)]
  expect report(samples.summed_totals(), 2, steps).lines()[5..8] == [
    "   0  *   |  A makes A1: 1                   1",
    "   1  +-->o  B merges A's state from step 0  1",
    "   2  o<--+  A merges B's state from step 1  2",
  ]
}

test "a disagreement at the start has no steps to draw" {
  expect report(samples.uneven_start(), 2, [])
    == "A and B have no updates yet, but disagree.\n  A shows 0\n  B shows 1"
}

test "the other problems say what went wrong" {
  expect report(samples.counter(), 2, []).starts_with("Nothing was compared")
  expect report(samples.counter(), 2, [:receives(1, 0)])
    == "Step 0 can't happen: no earlier step sent that message."
}

test replica_name {
  0   => "A"
  25  => "Z"
  26  => "AA"
  701 => "ZZ"
  702 => "AAA"
}

test one_line {
  "thé vert" => "thé vert"
  ""         => `""`
  "tea "     => `"tea "`
  "a\nb"     => `"a\nb"`
}
