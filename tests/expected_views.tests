import replicas { Agreement, Delivery, History, Replica, Update }
import sim
import tasks
import ./counts
import ./expecting { at_least, at_most, no_opinion, other_than, sum }
import ./helpers { any_delivery, size, strict }
import ./samples

const one_edit = History<Int> { replicas: 2, steps: [:makes(0, 1)] }

test "a counter that keeps the larger total agrees, but on the wrong thing" {
  delivery = any_delivery()
  subject = samples.larger_total_of_ones()
  expect subject.check(delivery) succeeds
  expect subject.with_expected_view(sum).check(delivery) fails :wrong_view(found, 2)
    and found.view == 1
    and size(found.history) == (2, 2, 3)
    and "{found}".lines()[0].ends_with(" has these updates (A1, B1), and shows the wrong thing.")
    and "{found}".lines().last() == "A1 (1) is concurrent with B1 (1)."
}

test "a wrong view is drawn with what was expected" {
  met = History<Int> { replicas: 2, steps: [:makes(0, 1), :makes(1, 1), :receives(0, 1)] }
  subject = samples.larger_total_of_ones().with_expected_view(sum)
  expect subject.replay(strict, met) fails problem and "{problem}" == """
    A has these updates (A1, B1), and shows the wrong thing.
      A shows 1
      A should show 2

    step  A   B                                  then shows
       0  *   |  A makes A1: 1                   1
       1  |   *  B makes B1: 1                   1
       2  o<--+  A merges B's state from step 1  1

    A1 (1) is concurrent with B1 (1).
    """
}

test "a wrong view comes before a broken rule, and before a disagreement" {
  twice = History<Int> { replicas: 2, steps: [:makes(0, 1), :receives(1, 0), :receives(1, 0)] }
  ruled =
    samples.ones().with_rule("never 2", other_than(_, 2)).with_rule("at most 1", at_most(_, 1))
  expect ruled.with_expected_view(sum)
      .replay(Delivery { ..strict, repeats: :any_time }, twice) fails :wrong_view(found, 1)
    and (found.replica, found.view) == (1, 2)
}

test "at the start, a wrong view comes before a rule that a lower replica breaks" {
  subject = samples.uneven_start().with_rule("never 0", other_than(_, 0)).with_expected_view(sum)
  expect subject.replay(strict, History { replicas: 3, steps: [] }) fails problem
    and "{problem}"
      == "B has no updates yet, and shows the wrong thing.\n  B shows 1\n  B should show 0"
}

test "a counter that's right passes, with the same histories and comparisons as without the sum" {
  delivery = any_delivery()
  plain = counts.sound().check(delivery)
  judged = counts.sound().with_expected_view(sum).check(delivery)
  expect plain == Agreement { ..judged, judgments: 0 } and judged.judgments > 0
}

test "with an expected view, a pass needs a judgment and no comparison" {
  expect counts.sound().with_expected_view(sum).replay(strict, one_edit)
    == Agreement { histories: 1, comparisons: 0, judgments: 1 }
  expect counts.sound().replay(strict, one_edit) fails :nothing_compared
}

fn only_with_no_updates(updates: [Update<Int>]) -> Int? {
  if updates.is_empty() { 0 } else { none }
}

test "an expected view with no opinion of any update has judged nothing, even beside a rule" {
  silent = each(
    counts.sound().with_expected_view(no_opinion),
    counts.sound().with_expected_view(only_with_no_updates),
  )
  subject = each(silent, silent.with_rule("never negative", at_least(_, 0)))
  expect subject.check(strict) fails :nothing_judged
  expect subject.replay(strict, one_edit) fails :nothing_judged
}

test "a merge that loses everything to a new device is wrong as soon as it happens" {
  expect counts.cleared_by_empty().with_expected_view(sum).check(strict) fails :wrong_view(found, 1)
    and found.history
      == History<Int> { replicas: 2, steps: [:makes(0, 1), :receives_first_state(0, 1)] }
    and (found.replica, found.view) == (0, 0)
    and found.updates() == [0]
}

test "a second expected view is a panic, and doesn't replace the first" {
  subject = samples.larger_total().with_expected_view(sum)
  sim.allow_panics(1)
  expect tasks.isolated(
    () => subject.with_expected_view(no_opinion).replay(strict, one_edit)
  ) fails tasks.StopReport { .. }
}

fn no_text(_replica: Replica) -> Text { "" }
fn tea(_text: Text) -> List<Text> { ["tea"] }
fn write(edit text: Text, written: Text) { text = written }
fn same_text(text: Text) -> Text { text }
fn always(_updates: [Update<Text>], text: Text) -> Text? { text }

test "an expected view can't break a line, or hide a character" {
  (text, drawn) = each(("a\nb", `"a\nb"`), ("a\u{200e}", `"a\u200e"`), ("a ", `"a "`), ("a", "a"))
  subject = replicas.merging(no_text, tea, write, write, same_text)
  expect subject.with_expected_view(always(_, text)).check(strict) fails :wrong_view(
    found, expected,
  )
    and expected == text
    and "{found}".lines()[1..] == [`  A shows ""`, "  A should show {drawn}"]
}
