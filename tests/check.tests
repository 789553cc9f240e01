import replicas { Delivery, History, Options, Replica, Update }
import sim
import tasks
import ./helpers { any_delivery, size, strict }
import ./lists
import ./registers
import ./samples
import ./sets
import ./tallies

const quick = Options { histories: 100, edits: 8 }

test "a sound merge agrees under all conditions" {
  agreement = samples.larger_total().check(any_delivery(), quick)
  expect agreement.histories == 100 and agreement.comparisons >= 300
}

test "a counter that sends amounts diverges exactly when they may be repeated" {
  delivery = any_delivery()
  expect (samples.counter().check(delivery, quick) fails :diverged(_))
    == (delivery.repeats is not :no_repeats)
}

test "types that depend on the order of concurrent edits, or start apart, always diverge" {
  subject = each(samples.last_to_arrive(), samples.summed_totals(), samples.uneven_start())
  expect subject.check(any_delivery(), quick) fails :diverged(_)
}

test "even the smallest search compares something" {
  least = Options { histories: 1, replicas: 2, edits: 1, orders: 1, seed: each(0..10) }
  expect samples.larger_total().check(any_delivery(), least).comparisons >= 1
}

fn own_number(replica: Replica) -> Int { replica }
fn no_edits(_state: Int) -> List<Int> { [] }

fn only_the_second_edits(state: Int) -> List<Int> {
  if state == 1 { [7] } else { [] }
}

fn ignore(edit _state: Int, _other: Int) {}
fn blank(_state: Int) -> Int { 0 }

test "a type that offers no edits doesn't pass" {
  subject = replicas.merging(own_number, no_edits, ignore, ignore, blank)
  expect subject.check(any_delivery(), quick) fails :nothing_compared
}

test "an edit is found even if only one replica offers any" {
  subject = replicas.merging(own_number, only_the_second_edits, ignore, ignore, blank)
  expect subject.check(any_delivery(), Options {
    histories: 1,
    edits: 1,
    seed: each(0..5),
  }) succeeds
}

test "a seed decides the whole search" (delivery: Delivery, seed: Int) {
  options = Options { histories: 5, edits: 8, seed }
  expect samples.larger_total().check(delivery, options)
    == samples.larger_total().check(delivery, options)
}

// A copy that comes back to back can't follow a removal, so the set can bear those.
test "an observed-remove set diverges exactly when its assumptions aren't met" {
  delivery = any_delivery()
  is_met = delivery.order is :causal and delivery.repeats is not :any_time
  expect (sets.observed_remove().check(delivery, quick) fails :diverged(_)) == not is_met
}

test "a growable array diverges exactly when its assumptions aren't met" {
  delivery = any_delivery()
  subject = lists.growable_array(:by_number)
  expect (subject.check(delivery, quick) fails :diverged(_)) == (delivery != strict)
}

test "the default search finds flaws that need a tie, a conflict or ten edits" {
  expect lists.growable_array(:by_time_alone).check(strict) fails :diverged(_)
  expect sets.untagged().check(strict) fails :diverged(_)
  expect registers.times_as_text().check(strict) fails :diverged(_)
}

test "a register that merges soundly agrees under all conditions" {
  expect registers.last_writer_wins().check(any_delivery(), quick) succeeds
}

test "a merge that's only wrong for a stale state diverges exactly when one may arrive" {
  delivery = any_delivery()

  // In per-sender order, a newer state can still get there first by way of a third replica.
  may_be_stale = delivery.order is not :causal or delivery.repeats is :any_time
  outcome = registers.trusts_the_sender().check(delivery, quick) fails :diverged(_)
  expect outcome == may_be_stale
}

fn blank_start(_replica: Replica) -> Int { 0 }
fn zero_or_one(_total: Int) -> List<Int> { [0, 1] }
fn add(edit total: Int, amount: Int) { total += amount }
fn itself(total: Int) -> Int { total }

fn keep_larger_unless_empty(edit total: Int, other: Int) {
  total = if other == 0 { 0 } else { max(total, other) }
}

test "a report needs no edit that changes nothing just to get a state sent" {
  subject = replicas.merging(blank_start, zero_or_one, add, keep_larger_unless_empty, itself)
  expect subject.check(any_delivery(), quick) fails :diverged(found)
    and found.history.steps.filter(step => step is :makes(_, _)) == [:makes(0, 1)]
}

// With so many replicas, the second edit comes before they all have the first. By the time that
// they all have the same updates, they agree.
test "two of several replicas that only disagree along the way are reported" {
  subject = tallies.tally(tallies.one, tallies.wrong_at_total(_, 1))
  options = Options { histories: 1, replicas: 30, edits: 2, orders: 1, seed: each(0..10) }
  expect subject.check(strict, options) fails :diverged(found) and found.updates().size == 1
}

fn zero(_replica: Replica) -> F64 { 0.0 }
fn offer(_state: F64, amount: F64) -> List<F64> { [amount] }
fn keep(edit state: F64, other: F64) { state = other }
fn same(state: F64) -> F64 { state }
fn over_itself(state: F64) -> F64 { state / state }

test "a view that holds a NaN is a disagreement" {
  subject = replicas.merging(zero, offer(_, 1.0), keep, keep, over_itself)
  expect subject.check(strict, quick) fails :diverged(found) and found.left_view.is_nan()
}

fn over_itself_as_text(state: F64) -> Text { "{state / state}" }

test "views that show a NaN as text agree" {
  subject = replicas.merging(zero, offer(_, 0.0), keep, keep, over_itself_as_text)
  expect subject.check(strict, quick) succeeds
}

test "an edit that holds a NaN is a panic, and isn't passed over" {
  subject = replicas.merging(zero, offer(_, 0.0 / 0.0), keep, keep, same)
  sim.allow_panics(1)
  expect tasks.isolated(() => subject.check(strict, quick)) fails tasks.StopReport { .. }
}

test "an edit that holds a NaN isn't on offer in a replay" {
  nan = 0.0 / 0.0
  subject = replicas.merging(zero, offer(_, nan), keep, keep, same)
  expect subject.replay(strict, History<F64> {
    replicas: 1,
    steps: [:makes(0, nan)],
  }) fails :impossible_step(0, :not_offered)
}

fn expect_nan(_updates: [Update<F64>]) -> F64? { 0.0 / 0.0 }

test "a view that holds a NaN is never the expected view" {
  subject =
    replicas.merging(zero, offer(_, 1.0), keep, keep, over_itself).with_expected_view(expect_nan)
  expect subject.replay(strict, History { replicas: 1, steps: [] }) fails :wrong_view(found, _)
    and "{found}".lines()[1..] == ["  A shows NaN", "  A should show NaN"]
}

data Page { title: Text? = none }

fn untitled(_replica: Replica) -> Page { Page {} }
fn titles(_page: Page) -> List<Text> { ["tea", ""] }
fn whole_page(page: Page) -> Page { page }

fn retitle(edit page: Page, title: Text) {
  page.title = if title.is_empty() { none } else { title }
}

fn retitle_and_send(edit page: Page, title: Text) -> Text {
  retitle(edit page, title)
  title
}

test "a record that holds an optional can be a view" {
  subject = replicas.applying(untitled, titles, retitle_and_send, retitle, whole_page)
  expect subject.check(strict) fails :diverged(found)
    and size(found.history) == (2, 2, 4)
    and ["{found.left_view}", "{found.right_view}"].sorted()
      == [`Page { title: none }`, `Page { title: some("tea") }`]
}
