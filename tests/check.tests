import replicas { Delivery, Options, Order, Repeats, Replica }
import ./samples

const quick = Options { histories: 100, edits: 8 }

fn any_delivery() -> Delivery {
  Delivery { order: each(Order.all), repeats: each(Repeats.all) }
}

test "a sound merge agrees under all conditions" {
  agreement = samples.larger_total().check(any_delivery(), quick)
  expect agreement.histories == 100 and agreement.comparisons >= 300
}

test "a counter that sends amounts diverges exactly when they may be repeated" {
  delivery = any_delivery()
  expect (samples.counter().check(delivery, quick) fails :diverged(_))
    == (delivery.repeats is not :no_repeats)
}

test "types that depend on the order of concurrent edits, or start apart, always diverge" {
  subject = each(samples.last_to_arrive(), samples.summed_totals(), samples.uneven_start())
  expect subject.check(any_delivery(), quick) fails :diverged(_)
}

test "even the smallest search compares something" {
  least = Options { histories: 1, replicas: 2, edits: 1, orders: 1, seed: each(0..10) }
  expect samples.larger_total().check(any_delivery(), least).comparisons >= 1
}

fn own_number(replica: Replica) -> Int { replica }
fn no_edits(_state: Int) -> List<Int> { [] }

fn only_the_second_edits(state: Int) -> List<Int> {
  if state == 1 { [7] } else { [] }
}

fn ignore(edit _state: Int, _other: Int) {}
fn blank(_state: Int) -> Int { 0 }

test "a type that offers no edits doesn't pass" {
  subject = replicas.merging(own_number, no_edits, ignore, ignore, blank)
  expect subject.check(any_delivery(), quick) fails :nothing_compared
}

test "an edit is found even if only one replica offers any" {
  subject = replicas.merging(own_number, only_the_second_edits, ignore, ignore, blank)
  expect subject.check(any_delivery(), Options {
    histories: 1,
    edits: 1,
    seed: each(0..5),
  }) succeeds
}

test "a seed decides the whole search" (delivery: Delivery, seed: Int) {
  options = Options { histories: 5, edits: 8, seed }
  expect samples.larger_total().check(delivery, options)
    == samples.larger_total().check(delivery, options)
}
