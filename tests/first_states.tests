// A replica's first state is a message like any other, for a type that merges.

import replicas { Agreement, Delivery, History, Replica }
import ./counts
import ./helpers { any_delivery, size, strict }
import ./samples

test "a merge that loses everything to a new device is found under all conditions" {
  expect counts.cleared_by_empty().check(any_delivery()) fails :diverged(found)
    and size(found.history) == (1, 2, 3)
    and [found.left_view, found.right_view].sorted() == [0, 1]
}

test "the same merge without its flaw agrees under all conditions" {
  expect counts.sound().check(any_delivery()) succeeds
}

test "first states alone don't make a type that offers no edits pass" {
  expect counts.sound_with_no_edits().check(any_delivery()) fails :nothing_compared
}

test "a merge that counts a starting balance again is found with no edits" {
  expect samples.wallet().check(strict) fails :diverged(found) and "{found}" == """
    A and B have no updates yet, but disagree.
      A shows 20
      B shows 10

    step  A   B                            then shows
       0  o<--+  A merges B's first state  20

    No concurrent updates are involved.
    """
}

test "a replica that only sends its first state has a lane, and an arrow from it" {
  steps = History<Int> {
    replicas: 3,
    steps: [:makes(0, 1), :receives(1, 0), :receives_first_state(1, 2)],
  }

  expect counts.cleared_by_empty().replay(strict, steps) fails :diverged(found) and "{found}" == """
    A and B have the same updates (A1), but disagree.
      A shows 1
      B shows 0

    step  A   B   C                                  then shows
       0  *   |   |  A makes A1: 1                   1
       1  +-->o   |  B merges A's state from step 0  1
       2  |   o<--+  B merges C's first state        0

    No concurrent updates are involved.
    """
}

test "a first state that arrives again is drawn as a repeat, and is as empty as it was" {
  steps = History<Int> {
    replicas: 2,
    steps: [
      :receives_first_state(0, 1),
      :makes(1, 1),
      :receives(0, 1),
      :receives_first_state(0, 1),
    ],
  }

  repeating = Delivery { ..strict, repeats: :any_time }
  expect counts.cleared_by_empty().replay(repeating, steps) fails :diverged(found)
    and "{found}".lines()[5..9] == [
      "   0  o<--+  A merges B's first state        0",
      "   1  |   *  B makes B1: 1                   1",
      "   2  o<--+  A merges B's state from step 1  1",
      "   3  o<--+  A merges B's first state again  0",
    ]
}

test "a first state only arrives after a later one of its sender's if any order is allowed" {
  late = History<Int> {
    replicas: 2,
    steps: [:makes(1, 1), :receives(0, 0), :receives_first_state(0, 1)],
  }

  ordered = Delivery { ..strict, order: each(:causal, :per_sender) }
  expect counts.sound().replay(ordered, late) fails :impossible_step(2, :out_of_order)
  expect counts.sound().replay(Delivery { ..strict, order: :any_order }, late) succeeds
}

test "only causal order stops a first state once its sender has been heard of" {
  late = History<Int> {
    replicas: 3,
    steps: [:makes(1, 1), :receives(2, 0), :receives(0, 1), :receives_first_state(0, 1)],
  }

  looser = Delivery { ..strict, order: each(:per_sender, :any_order) }
  expect counts.sound().replay(strict, late) fails :impossible_step(3, :out_of_order)
  expect counts.sound().replay(looser, late) succeeds
}

test "a first state only comes again when the conditions allow it" {
  twice = History<Int> {
    replicas: 2,
    steps: [
      :receives_first_state(0, 1),
      :makes(0, 1),
      :receives_first_state(0, 1),
      :receives(1, 2),
    ],
  }

  limited = Delivery { ..strict, repeats: each(:no_repeats, :back_to_back) }
  expect counts.sound().replay(limited, twice) fails :impossible_step(2, :repeated)
  expect counts.sound().replay(Delivery { ..strict, repeats: :any_time }, twice)
    == Agreement { histories: 1, comparisons: 1 }
}

// A history in which A merges the first state of `sender`, and nothing else happens.
fn only_from(sender: Replica) -> History<Int> {
  History { replicas: 2, steps: [:receives_first_state(0, sender)] }
}

test "a first state only comes from another replica, of a type that merges" {
  expect counts.sound().replay(strict, only_from(0)) fails :impossible_step(0, :own_message)
  expect counts.sound().replay(strict, only_from(2)) fails :impossible_step(0, :no_such_replica)
  expect samples.counter().replay(strict, only_from(1)) fails :impossible_step(0, :not_sent)
}

test "replicas with no updates can disagree, but their agreement isn't counted" {
  expect counts.sound().replay(strict, only_from(1)) fails :nothing_compared
  expect samples.wallet().replay(strict, only_from(1)) fails :diverged(found)
    and (found.left_view, found.right_view) == (20, 10)
}

fn own_number(replica: Replica) -> (Replica, Int) { (replica, 0) }
fn no_edits(_state: (Replica, Int)) -> List<Int> { [] }
fn ignore(edit _state: (Replica, Int), _change: Int) {}
fn note_sender(edit state: (Replica, Int), other: (Replica, Int)) { state.1 = other.0 }
fn last_sender(state: (Replica, Int)) -> Int { state.1 }

test "a first state is its own sender's" {
  sender = each(1..4)
  subject = replicas.merging(own_number, no_edits, ignore, note_sender, last_sender)
  expect subject.replay(strict, History { ..only_from(sender), replicas: 4 }) fails :diverged(found)
    and found.shown == [sender]
}
