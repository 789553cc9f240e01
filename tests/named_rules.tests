import replicas { Agreement, Delivery, History, Options, Subject }
import ./counts
import ./expecting { at_least, at_most, other_than }
import ./helpers { any_delivery, size, strict }
import ./samples

const repeating = Delivery { ..strict, repeats: :any_time }
const one_edit = History<Int> { replicas: 2, steps: [:makes(0, 1)] }
const twice = History<Int> { replicas: 2, steps: [:makes(0, 1), :receives(1, 0), :receives(1, 0)] }

fn stock() -> Subject<Int, Int, Int, Int> {
  samples.stock().with_rule("never negative", at_least(_, 0))
}

test "a stock that's sold below zero is reported in as few steps as the order allows" {
  (delivery, least) = each(
    (strict, (3, 2, 5)),
    (Delivery { ..strict, order: :per_sender }, (2, 3, 4)),
    (Delivery { ..strict, order: :any_order }, (2, 2, 3)),
  )

  expect stock().check(delivery) fails :broken_rule(found, "never negative")
    and found.view == -1
    and size(found.history) == least
}

test "a broken rule is drawn with its replica's updates, and its steps" {
  expect stock().check(Delivery { ..strict, order: :any_order }) fails problem
    and "{problem}" == """
      B has these updates (A2), and breaks the rule "never negative".
        B shows -1

      step  A   B                  then shows
         0  *   |  A makes A1: 1   1
         1  *   |  A makes A2: -1  0
         2  +-->o  B receives A2   -1

      No concurrent updates are involved.
      """
}

test "a broken rule says who showed what, and counts even if a later update would mend it" {
  oversold = History<Int> {
    replicas: 2,
    steps: [:makes(0, 1), :receives(1, 0), :makes(0, -1), :makes(1, -1), :receives(1, 2)],
  }

  restocked = History { ..oversold, steps: oversold.steps + [:makes(1, 1)] }
  expect stock().replay(strict, restocked) fails :broken_rule(found, "never negative")
    and (found.history, found.replica, found.view) == (oversold, 1, -1)
    and found.shown == [1, 1, 0, 0, -1]
    and found.updates() == [0, 2, 3]
    and found.concurrent() == [(2, 3)]
}

test "the first broken rule comes before the others, and before a disagreement" {
  counter = samples.ones()
  ruled = counter.with_rule("never 2", other_than(_, 2)).with_rule("at most 1", at_most(_, 1))
  expect ruled.replay(repeating, twice) fails :broken_rule(found, "never 2") and found.replica == 1

  swapped = counter.with_rule("at most 1", at_most(_, 1)).with_rule("never 2", other_than(_, 2))
  expect swapped.replay(repeating, twice) fails :broken_rule(_, "at most 1")
  expect counter.replay(repeating, twice) fails :diverged(found)
    and (found.left, found.right) == (0, 1)
}

test "replicas that keep every rule are still compared" {
  subject = samples.ones().with_rule("never negative", at_least(_, 0))
  expect subject.replay(repeating, twice) fails :diverged(_)
  expect subject.check(repeating) fails :diverged(found) and size(found.history) == (1, 2, 3)
}

test "a rule that's broken at the start has no steps to draw" {
  subject = samples.wallet().with_rule("at most 5", at_most(_, 5))
  expect subject.check(strict) fails :broken_rule(found, _)
    and found.history.steps.is_empty()
    and "{found}" == """
      A has no updates yet, and breaks the rule "at most 5".
        A shows 10
      """
}

test "at the start, the lowest replica that breaks the first broken rule is reported" {
  idle = History<Int> { replicas: 4, steps: [] }
  subject = samples.uneven_start()
    .with_rule("at most 1", at_most(_, 1))
    .with_rule("never 0", other_than(_, 0))
  expect subject.replay(strict, idle) fails :broken_rule(found, "at most 1") and found.replica == 2
}

test "with a rule, a pass needs a judgment and no comparison" {
  subject = counts.sound().with_rule("never negative", at_least(_, 0))
  expect subject.replay(strict, one_edit)
    == Agreement { histories: 1, comparisons: 0, judgments: 1 }
}

test "a rule that only meets replicas with no updates has judged nothing" {
  subject = counts.sound_with_no_edits().with_rule("never negative", at_least(_, 0))
  expect subject.check(any_delivery(), Options { histories: 20 }) fails :nothing_judged

  merged = History<Int> { replicas: 2, steps: [:receives_first_state(0, 1)] }
  expect subject.replay(strict, merged) fails problem
    and "{problem}".starts_with("Nothing was judged")
}

test "a rule's name can't break a line, or hide a character" {
  (name, drawn) =
    each(("a\nb", `"a\nb"`), ("a\u{200e}", `"a\u200e"`), (`"a"`, `"\"a\""`), ("", `""`))
  expect samples.wallet().with_rule(name, at_most(_, 5)).check(strict) fails :broken_rule(
    found, given,
  )
    and given == name
    and "{found}" == "A has no updates yet, and breaks the rule {drawn}.\n  A shows 10"
}

test "two rules may share a name, and each is applied" {
  subject =
    samples.up_and_down().with_rule("in range", at_least(_, 0)).with_rule("in range", at_most(_, 1))
  below = History<Int> { replicas: 1, steps: [:makes(0, -1)] }
  above = History<Int> { replicas: 1, steps: [:makes(0, 1), :makes(0, 1)] }
  expect subject.replay(strict, below) fails :broken_rule(found, "in range") and found.view == -1
  expect subject.replay(strict, above) fails :broken_rule(found, "in range") and found.view == 2
}

test "an echo that both breaks a rule and disagrees is reported as the broken rule, in one lane" {
  subject = samples.wallet().with_rule("at most 10", at_most(_, 10))
  echoing = Delivery { ..strict, echoes: true }
  drawn = """
    A has no updates yet, and breaks the rule "at most 10".
      A shows 20

    step  A                                then shows
       0  o  A merges its own first state  20

    No concurrent updates are involved.
    """

  echoed = History<Int> { replicas: 2, steps: [:receives_first_state(0, 0)] }
  expect subject.replay(echoing, echoed) fails :broken_rule(found, _) and "{found}" == drawn
  expect subject.check(echoing, Options { seed: each(0..5) }) fails :broken_rule(found, _)
    and "{found}" == drawn
}
