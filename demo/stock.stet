// A stock count that two shops edit offline. Its replicas always agree, but that isn't enough.

import replicas { Delivery, Replica, Subject, Update }

const strict = Delivery { order: :causal, repeats: :no_repeats }

fn empty(_replica: Replica) -> Int { 0 }
fn buy(_count: Int) -> List<Int> { [1] }

fn buy_or_sell(count: Int) -> List<Int> {
  if count > 0 { [1, -1] } else { [1] }
}

fn add(edit count: Int, amount: Int) { count += amount }
fn keep_larger(edit count: Int, other: Int) { count = max(count, other) }
fn itself(count: Int) -> Int { count }

fn add_and_send(edit count: Int, amount: Int) -> Int {
  count += amount
  amount
}

// What's right: the count is the sum of the edits, and is never negative.
fn sum(updates: [Update<Int>]) -> Int? { updates.sum(update => update.change) }
fn is_in_stock(count: Int) -> Bool { count >= 0 }

fn report(subject: Subject<Int, Int, Int, Int>) -> Text {
  judged = subject.with_expected_view(sum).with_rule("never negative", is_in_stock)
  agreement = judged.check(strict) catch problem { return "{problem}" }
  "The replicas were right in all {agreement.judgments} judgments."
}

fn keeping_the_larger() -> Text {
  report(replicas.merging(empty, buy, add, keep_larger, itself))
}

fn only_buying() -> Text {
  report(replicas.applying(empty, buy, add_and_send, add, itself))
}

fn selling_too() -> Text {
  report(replicas.applying(empty, buy_or_sell, add_and_send, add, itself))
}

fn main() {
  Console.print("If shops merge by keeping the larger count:\n\n{keeping_the_larger()}\n")
  Console.print("If they send each other the amounts:\n\n{only_buying()}\n")
  Console.print("If they can also sell:\n\n{selling_too()}")
}
