// A report names the concurrent pairs among the updates that its replica has, and all that led to
// them.

import replicas { Delivery, History, Step, Subject }
import ./expecting { at_most }
import ./helpers { size }
import ./samples

const unordered = Delivery { order: :any_order, repeats: :no_repeats }

fn stock() -> Subject<Int, Int, Int, Int> {
  samples.refunding_stock().with_rule("at most 1", at_most(_, 1))
}

test "the sales that led to a refund are named, and one that led to nothing isn't" {
  steps: List<Step<Int>> = [
    :makes(3, -1),
    :makes(0, -1),
    :makes(1, -1),
    :receives(0, 2),
    :makes(0, 1),
    :receives(2, 4),
  ]

  expect stock().replay(unordered, History { replicas: 4, steps }) fails :broken_rule(found, _)
    and (found.replica, found.view) == (2, 2)
    and found.updates() == [4]
    and found.concurrent() == [(1, 2)]
    and "{found}".ends_with("\n\nA1 (-1) is concurrent with B1 (-1).")
}

test "a check names the two sales as the one pair" {
  delivery = Delivery { ..unordered, order: each(:any_order, :per_sender) }
  expect stock().check(delivery) fails :broken_rule(found, _)
    and size(found.history).0 == 3
    and found.concurrent() is [(a, b)]
    and found.history.steps[a] is :makes(_, -1)
    and found.history.steps[b] is :makes(_, -1)
}

test "an update that led to another through a third isn't concurrent with it" {
  steps: List<Step<Int>> = [
    :makes(0, 1),
    :makes(0, 1),
    :receives(1, 1),
    :makes(1, 2),
    :receives(1, 0),
    :receives(0, 3),
  ]

  register = samples.last_to_arrive()
  expect register.replay(unordered, History { replicas: 2, steps }) fails :diverged(found)
    and (found.left_view, found.right_view) == (2, 1)
    and found.concurrent().is_empty()
}

test "a disagreement names a pair that only led to its one update" {
  steps: List<Step<Int>> = [
    :makes(0, 1),
    :makes(1, 1),
    :receives(0, 1),
    :makes(0, 1),
    :receives(2, 3),
    :receives(3, 3),
    :receives(3, 3),
  ]

  repeating = Delivery { ..unordered, repeats: :back_to_back }
  expect samples.up_and_down().replay(repeating, History { replicas: 4, steps }) fails :diverged(
    found
  )
    and (found.left, found.left_view, found.right, found.right_view) == (2, 1, 3, 2)
    and found.updates() == [3]
    and found.concurrent() == [(0, 1)]
    and "{found}".ends_with("\n\nA1 (1) is concurrent with B1 (1).")
}
