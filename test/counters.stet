// The counters that the scripts check. Each offers only +1.

import replicas { Delivery, Replica, Subject, Update }

pub const strict = Delivery { order: :causal, repeats: :no_repeats }

pub fn sum(updates: [Update<Int>]) -> Int? { updates.sum(update => update.change) }

// It sends amounts.
pub fn sending_amounts() -> Subject<Int, Int, Int, Int> {
  replicas.applying(zero, one, add_and_send, add, itself)
}

// It sends its new total, and keeps the larger one. It loses counts, but can bear an echo.
pub fn sending_totals() -> Subject<Int, Int, Int, Int> {
  replicas.applying(zero, one, add_and_send_total, keep_larger, itself)
}

// The same, but it merges.
pub fn merging_totals() -> Subject<Int, Int, Int, Int> {
  replicas.merging(zero, one, add, keep_larger, itself)
}

// The rest go wrong with the first edit past their limit.

// It merges a count for each replica, and has a rule that their total keeps to the limit.
pub fn merged(limit: Int) -> Subject<Counts, Int, Counts, Int> {
  replicas.merging(no_counts, one, count, keep_larger_counts, total)
    .with_rule("at most {limit}", at_most(_, limit))
}

// It sends amounts, and has the same rule.
pub fn applied(limit: Int) -> Subject<Int, Int, Int, Int> {
  sending_amounts().with_rule("at most {limit}", at_most(_, limit))
}

// It sends amounts, and caps its total when one arrives.
pub fn capped(limit: Int) -> Subject<Int, Int, Int, Int> {
  replicas.applying(zero, one, add_and_send, add_up_to(_, _, limit), itself)
}

pub fn merged_with_sum(limit: Int) -> Subject<Counts, Int, Counts, Int> {
  merged(limit).with_expected_view(sum)
}

pub fn applied_with_sum(limit: Int) -> Subject<Int, Int, Int, Int> {
  applied(limit).with_expected_view(sum)
}

pub fn capped_with_sum(limit: Int) -> Subject<Int, Int, Int, Int> {
  capped(limit).with_expected_view(sum)
}

fn one<State>(_state: State) -> List<Int> { [1] }
fn at_most(shown: Int, most: Int) -> Bool { shown <= most }

fn zero(_replica: Replica) -> Int { 0 }
fn itself(value: Int) -> Int { value }
fn add(edit value: Int, amount: Int) { value += amount }
fn add_up_to(edit value: Int, amount: Int, cap: Int) { value = min(value + amount, cap) }
fn keep_larger(edit value: Int, other: Int) { value = max(value, other) }

fn add_and_send(edit value: Int, amount: Int) -> Int {
  value += amount
  amount
}

fn add_and_send_total(edit value: Int, amount: Int) -> Int {
  value += amount
  value
}

pub data Counts { replica: Replica, made: Map<Replica, Int> = Map() }

fn no_counts(replica: Replica) -> Counts { Counts { replica } }
fn total(counts: Counts) -> Int { counts.made.values().sum() }

fn count(edit counts: Counts, amount: Int) {
  counts.made.get_or_insert(counts.replica, 0) += amount
}

fn keep_larger_counts(edit counts: Counts, other: Counts) {
  for replica, made in other.made {
    counts.made[replica] = max(made, counts.made.get(replica) else 0)
  }
}
