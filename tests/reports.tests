// Checks whatever the search reports against the model, and by playing it with no help from the
// package's own bookkeeping.

import ../replicas { Delivery, Options, Subject }
import ./counts
import ./expecting { at_least, random_subject, sum }
import ./jam
import ./judging
import ./judgments { mistake_in }
import ./lists
import ./model
import ./playing
import ./registers
import ./samples
import ./sets

// The check may pass, but if it fails, it has to be with a report that the models bear out.
fn expect_a_true_report<State: Copy + Owned, Edit: Copy + Owned + Equal + Shown, Message: Copy + Owned, View: Copy + Owned + Equal + Shown>(
  subject: Subject<State, Edit, Message, View>,
  delivery: Delivery,
  seed: Int,
  replicas: Int = 5,
  edits: Int = 14,
) {
  options = Options { histories: 20, edits, replicas, seed }
  subject.check(delivery, options) catch problem {
    (history, shown, updates, pairs, replica) = match problem {
      :diverged(found) =>
        (found.history, found.shown, found.updates(), found.concurrent(), found.left)
      :wrong_view(found, _) | :broken_rule(found, _) =>
        (found.history, found.shown, found.updates(), found.concurrent(), found.replica)
      else => panic("it's neither a mistake nor a disagreement")
    }

    expect subject.check(delivery, options) fails again and "{again}" == "{problem}"
    expect subject.replay(delivery, history) fails again and "{again}" == "{problem}"

    payload = subject.behavior.payload
    events = playing.events(history.steps)
    expect every at, event in events { model.allows(payload, delivery, events[..at], event) }
    expect updates == model.updates(payload, events, replica)
    expect pairs == model.concurrent(payload, events, replica)

    views = playing.views(subject.behavior, history)
    expect shown == List.filled_by(events.size, at => views[at + 1][events[at].replica])

    // For a disagreement, both of these are none.
    expect judging.first_rejected(subject.behavior, history) == mistake_in(problem)?.1
    if problem is :diverged(found) {
      expect found.left != found.right and updates == model.updates(payload, events, found.right)
      last = views[events.size]
      expect last[found.left] == found.left_view and last[found.right] == found.right_view
      expect found.left_view != found.right_view
    }
  }
}

test "a report on counters is true" (delivery: Delivery, seed: Int) {
  expect_a_true_report(samples.counter(), delivery, seed)
  expect_a_true_report(samples.summed_totals(), delivery, seed)
}

test "a report on a flaw that a first state shows is true" (delivery: Delivery, seed: Int) {
  expect_a_true_report(counts.cleared_by_empty(), delivery, seed, replicas: 4)
  expect_a_true_report(samples.wallet(), delivery, seed)
}

test "a report on sets is true" (delivery: Delivery, seed: Int) {
  expect_a_true_report(sets.observed_remove(), delivery, seed)
  expect_a_true_report(sets.untagged(), delivery, seed)
}

test "a report on lists is true" (ranking: lists.Ranking, delivery: Delivery, seed: Int) {
  expect_a_true_report(lists.growable_array(ranking), delivery, seed)
}

test "a report on registers is true" (delivery: Delivery, seed: Int) {
  expect_a_true_report(registers.times_as_text(), delivery, seed)
  expect_a_true_report(registers.trusts_the_sender(), delivery, seed)
}

test "a report on any expectations of a counter is true" (delivery: Delivery, seed: Int) {
  expect_a_true_report(random_subject(seed), delivery, seed, replicas: 4, edits: 10)
}

test "a report on the sample mistakes is true" (delivery: Delivery, seed: Int) {
  stock = samples.stock().with_rule("never negative", at_least(_, 0))
  pantry = jam.two_phase().with_expected_view(jam.additions_win)
  counter = counts.cleared_by_empty().with_expected_view(sum)
  expect_a_true_report(stock, delivery, seed, replicas: 4, edits: 10)
  expect_a_true_report(pantry, delivery, seed, replicas: 4, edits: 10)
  expect_a_true_report(counter, delivery, seed, replicas: 4, edits: 10)
}
