import ../replicas { Agreement, Delivery, History, Replica, Step }
import ./helpers { loose, strict }
import ./playing
import ./samples

const crossed = History<Int> {
  replicas: 2,
  steps: [:makes(0, 1), :makes(1, 2), :receives(1, 0), :receives(0, 1)],
}

test "replicas that differ along the way are only compared once they have the same updates" {
  expect samples.counter().replay(strict, crossed) == Agreement { histories: 1, comparisons: 1 }
  expect samples.larger_total().replay(strict, crossed).comparisons == 1
}

test "a divergence says who showed what" {
  samples.last_to_arrive().replay(strict, crossed) catch :diverged(found) {
    expect (found.left, found.left_view, found.right, found.right_view) == (0, 2, 1, 1)
    expect found.history == crossed and found.updates() == [0, 1] and found.shown == [1, 2, 1, 2]
    expect found.concurrent() == [(0, 1)]
    return
  }

  expect false
}

test "a disagreement counts even if later steps would hide it" {
  hidden = History { replicas: 2, steps: crossed.steps + [:makes(0, 1), :receives(1, 4)] }
  expect samples.last_to_arrive().replay(strict, hidden) fails :diverged(found)
    and found.history == crossed
}

test "a merge takes the state as it was at its step, and not as it is now" {
  stale = History<Int> {
    replicas: 3,
    steps: [:makes(0, 1), :receives(1, 0), :makes(0, 2), :receives(2, 0)],
  }

  expect samples.summed_totals().replay(strict, stale).comparisons == 2
}

test "replicas that differ before any edit have diverged" {
  expect samples.uneven_start().replay(strict, crossed) fails :diverged(found)
    and found.history.steps.is_empty()
}

test "a repeat is refused, or else played, as the conditions say" {
  twice = History<Int> { replicas: 2, steps: [:makes(0, 1), :receives(1, 0), :receives(1, 0)] }
  expect samples.counter().replay(strict, twice) fails :impossible_step(2, :repeated)
  expect samples.counter().replay(loose, twice) fails :diverged(_)
}

fn repeated_after_an_edit_by(replica: Replica) -> History<Int> {
  History {
    replicas: 2,
    steps: [:makes(0, 1), :receives(1, 0), :makes(replica, 1), :receives(1, 0), :receives(1, 2)],
  }
}

test "only its receiver's own step stops a back-to-back repeat" {
  counter = samples.up_and_down()
  repeating = Delivery { ..strict, repeats: :back_to_back }
  expect counter.replay(repeating, repeated_after_an_edit_by(0)) fails :diverged(found)
    and (found.left, found.left_view, found.right, found.right_view) == (0, 2, 1, 3)
  expect counter.replay(repeating, repeated_after_an_edit_by(1)) fails problem
    and "{problem}"
      == "Step 3 can't happen: the conditions don't allow that message to arrive again."
}

fn refusal_of(steps: [Step<Int>]) -> Text {
  samples.up_and_down().replay(strict, History { replicas: 2, steps }) catch problem {
    return "{problem}"
  }

  "agreed"
}

test "a refusal says why, and a missing replica comes before its edit" {
  expect refusal_of([:makes(0, 1), :makes(0, 1), :receives(1, 1)])
    == "Step 2 can't happen: the conditions don't allow that message to arrive in this order."
  expect refusal_of([:makes(0, 3)]) == "Step 0 can't happen: the replica doesn't offer that edit."
  expect refusal_of([:makes(2, 3)]) == "Step 0 can't happen: the history has no such replica."
}

fn only(step: Step<Int>) -> History<Int> { History { replicas: 2, steps: [step] } }

test "an edit that isn't on offer, or a replica that doesn't exist, is refused" {
  counter = samples.counter()
  expect counter.replay(loose, only(:makes(0, 3))) fails :impossible_step(0, :not_offered)
  expect counter.replay(loose, only(:makes(2, 1))) fails :impossible_step(0, :no_such_replica)
}

// This wouldn't compile if `Problem` were an alias, which needs its type arguments.
test "a problem can be caught by its type's name alone" {
  samples.counter().replay(loose, only(:makes(0, 3))) catch replicas.Problem(problem) {
    expect problem is :impossible_step(0, _)
    return
  }

  expect false
}

test "a history in which nothing is compared doesn't pass" {
  expect samples.counter().replay(loose, only(:makes(0, 1))) fails :nothing_compared
}

test "it stops at the first disagreement of any pair, or else counts every comparison" (
  delivery: Delivery,
  seed: Int,
) {
  subjects = [
    samples.counter(),
    samples.larger_total(),
    samples.summed_totals(),
    samples.last_to_arrive(),
  ]

  for subject in subjects {
    payload = subject.behavior.payload
    given = playing.random_history(payload, delivery, 12, seed)
    comparisons = playing.comparisons(payload, given)
    if playing.steps_to_disagree(subject.behavior, given) is some(count) {
      expect subject.replay(delivery, given) fails :diverged(found)
        and found.history == History { ..given, steps: given.steps[..count] }
    } else if comparisons == 0 {
      expect subject.replay(delivery, given) fails :nothing_compared
    } else {
      expect subject.replay(delivery, given) == Agreement { histories: 1, comparisons }
    }
  }
}
