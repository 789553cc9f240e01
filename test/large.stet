// Runs the package on histories far larger than the default, as a built program.

import replicas { Delivery, Options, Replica, Subject, Update }

const loose = Delivery { order: :any_order, repeats: :any_time }
const strict = Delivery { order: :causal, repeats: :no_repeats }

fn zero(_replica: Replica) -> Int { 0 }
fn one(_total: Int) -> List<Int> { [1] }
fn add(edit total: Int, amount: Int) { total += amount }
fn keep_larger(edit total: Int, other: Int) { total = max(total, other) }
fn itself(total: Int) -> Int { total }

fn add_and_send(edit total: Int, amount: Int) -> Int {
  total += amount
  amount
}

fn raise_and_send(edit total: Int, amount: Int) -> Int {
  total += amount
  total
}

fn sum(updates: [Update<Int>]) -> Int? { updates.sum(update => update.change) }
fn at_most(total: Int, most: Int) -> Bool { total <= most }

// This goes wrong on the 101st update.
fn add_up_to_100(edit total: Int, amount: Int) { total = min(total + amount, 100) }

// Whether a rule that the 101st edit breaks is reported with one replica making just those edits.
fn finds_the_101st(subject: Subject<Int, Int, Int, Int>) -> Bool {
  subject.with_expected_view(sum)
      .check(strict, Options { histories: 100, edits: 300 }) catch problem {
    if problem is :broken_rule(found, _)
        and found.history.replicas == 1
        and found.history.steps.size == 101 {
      return true
    }

    Console.print("This isn't the smallest broken rule:\n{problem}")
    return false
  }

  Console.print("The rule that the 101st edit breaks passed.")
  false
}

fn main() -> u8 {
  merged = replicas.merging(zero, one, add, keep_larger, itself)
  applied = replicas.applying(zero, one, add_and_send, add, itself)
  judged = applied.with_expected_view(sum).with_rule("at most 500", at_most(_, 500))
  idempotent = replicas.applying(zero, one, raise_and_send, keep_larger, itself)
  long = Options { histories: 2, replicas: 10, edits: 500 }
  wide = Options { histories: 10, replicas: 100 }
  many = Options { histories: 10_000 }
  for options in [long, wide, many] {
    merged.check(loose, options)
    applied.check(strict, options)
    judged.check(strict, options)
    merged.check(Delivery { ..loose, echoes: true }, options)
    idempotent.check(Delivery { ..strict, echoes: true }, options)
  }

  if not finds_the_101st(applied.with_rule("at most 100", at_most(_, 100))) { return 1 }

  capped = replicas.applying(zero, one, add_and_send, add_up_to_100, itself)
  capped.check(strict, Options { histories: 100, edits: 300 }) catch :diverged(found) {
    if found.updates().size == 101 and found.history.replicas == 2 { return 0 }
    Console.print("This isn't the smallest history:\n{found}")
    return 1
  }

  Console.print("The flaw in the 101st update wasn't found.")
  1
}
