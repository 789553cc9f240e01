// Runs the package on histories far larger than the default, as a built program.

import replicas { Delivery, Options, Replica }

const loose = Delivery { order: :any_order, repeats: :any_time }
const strict = Delivery { order: :causal, repeats: :no_repeats }

fn zero(_replica: Replica) -> Int { 0 }
fn one(_total: Int) -> List<Int> { [1] }
fn add(edit total: Int, amount: Int) { total += amount }
fn keep_larger(edit total: Int, other: Int) { total = max(total, other) }
fn itself(total: Int) -> Int { total }

fn add_and_send(edit total: Int, amount: Int) -> Int {
  total += amount
  amount
}

// This goes wrong on the 101st update.
fn add_up_to_100(edit total: Int, amount: Int) { total = min(total + amount, 100) }

fn main() -> u8 {
  merged = replicas.merging(zero, one, add, keep_larger, itself)
  applied = replicas.applying(zero, one, add_and_send, add, itself)
  long = Options { histories: 2, replicas: 10, edits: 500 }
  wide = Options { histories: 10, replicas: 100 }
  many = Options { histories: 10_000 }
  for options in [long, wide, many] {
    merged.check(loose, options)
    applied.check(strict, options)
  }

  capped = replicas.applying(zero, one, add_and_send, add_up_to_100, itself)
  capped.check(strict, Options { histories: 100, edits: 300 }) catch :diverged(found) {
    if found.updates().size == 101 and found.history.replicas == 2 { return 0 }
    Console.print("This isn't the smallest history:\n{found}")
    return 1
  }

  Console.print("The flaw in the 101st update wasn't found.")
  1
}
