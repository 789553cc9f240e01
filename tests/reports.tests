// Checks whatever the search reports against the model, and by playing it with no help from the
// package's own bookkeeping.

import ../replicas { Delivery, Options, Subject }
import ./counts
import ./lists
import ./model
import ./playing
import ./registers
import ./samples
import ./sets

fn expect_a_true_report<State: Copy + Owned, Edit: Copy + Owned + Equal + Shown, Message: Copy + Owned, View: Copy + Owned + Equal + Shown>(
  subject: Subject<State, Edit, Message, View>,
  delivery: Delivery,
  seed: Int,
  replicas: Int = 5,
) {
  options = Options { histories: 20, edits: 14, replicas, seed }
  subject.check(delivery, options) catch :diverged(found) {
    payload = subject.behavior.payload
    events = playing.events(found.history.steps)
    expect every at, event in events { model.allows(payload, delivery, events[..at], event) }

    updates = model.updates(payload, events, found.left)
    expect found.left != found.right and updates == model.updates(payload, events, found.right)
    expect found.updates() == updates

    shown = playing.views(subject.behavior, found.history)
    expect found.shown == List.filled_by(events.size, at => shown[at + 1][events[at].replica])
    views = shown[events.size]
    expect views[found.left] == found.left_view and views[found.right] == found.right_view
    expect found.left_view != found.right_view

    expect found.concurrent() == model.concurrent(payload, events, found.left)

    expect subject.replay(delivery, found.history) fails :diverged(again) and "{again}" == "{found}"
    expect subject.check(delivery, options) fails :diverged(again) and "{again}" == "{found}"
  }
}

test "a report on counters is true" (delivery: Delivery, seed: Int) {
  expect_a_true_report(samples.counter(), delivery, seed)
  expect_a_true_report(samples.summed_totals(), delivery, seed)
}

test "a report on a flaw that a first state shows is true" (delivery: Delivery, seed: Int) {
  expect_a_true_report(counts.cleared_by_empty(), delivery, seed, replicas: 4)
  expect_a_true_report(samples.wallet(), delivery, seed)
}

test "a report on sets is true" (delivery: Delivery, seed: Int) {
  expect_a_true_report(sets.observed_remove(), delivery, seed)
  expect_a_true_report(sets.untagged(), delivery, seed)
}

test "a report on lists is true" (ranking: lists.Ranking, delivery: Delivery, seed: Int) {
  expect_a_true_report(lists.growable_array(ranking), delivery, seed)
}

test "a report on registers is true" (delivery: Delivery, seed: Int) {
  expect_a_true_report(registers.times_as_text(), delivery, seed)
  expect_a_true_report(registers.trusts_the_sender(), delivery, seed)
}
