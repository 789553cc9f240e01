// One replica can be wrong with no help from another.

import replicas { Agreement, Delivery, History, Options }
import ./expecting { at_most, other_than, sum }
import ./helpers { size, strict }
import ./jam
import ./samples
import ./tallies

test "a set that can't take an item back is reported in one lane" {
  subject = jam.two_phase().with_expected_view(jam.additions_win)
  expect subject.check(strict) fails :wrong_view(found, [:jam])
    and size(found.history) == (3, 1, 3)
    and "{found}" == """
      A has these updates (A1, A2, A3), and shows the wrong thing.
        A shows []
        A should show [jam]

      step  A                           then shows
         0  *  A makes A1: add(jam)     [jam]
         1  *  A makes A2: remove(jam)  []
         2  *  A makes A3: add(jam)     []

      No concurrent updates are involved.
      """
}

test "a history of one replica can be replayed" {
  alone = History<Int> { replicas: 1, steps: [:makes(0, 1)] }
  expect samples.ones().with_expected_view(sum).replay(strict, alone)
    == Agreement { histories: 1, comparisons: 0, judgments: 1 }
  expect samples.ones().replay(strict, alone) fails :nothing_compared
}

test "a replica that's only wrong by its number keeps it, and the others have no lane" {
  subject = tallies.tally(tallies.one, tallies.wrong_on_replica(_, 2)).with_expected_view(sum)
  expect subject.check(strict) fails :wrong_view(found, 1)
    and found.history == History<Int> { replicas: 3, steps: [:makes(2, 1)] }
    and "{found}".lines()[4..6]
      == ["step  C                 then shows", "   0  *  C makes C1: 1  -1"]
}

test "the smallest problem is reported, whichever kind is met first" {
  repeating = Delivery { ..strict, repeats: :any_time }
  options = Options { histories: 200, seed: each(0..10) }

  // Counting an edit twice takes one edit and two replicas. Showing 2 takes just one replica, and
  // going past 2 takes another step.
  expect samples.counter()
      .with_rule("never 2", other_than(_, 2))
      .check(repeating, options) fails :broken_rule(found, _)
    and size(found.history) == (1, 1, 1)
  expect samples.ones()
      .with_rule("at most 2", at_most(_, 2))
      .check(repeating, options) fails :diverged(found)
    and size(found.history) == (1, 2, 3)
}
