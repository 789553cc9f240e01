// Small data types, some sound and some with a well-known flaw.

import replicas { Replica, Subject }

// A counter that sends amounts. It's sound unless one arrives twice.
pub fn counter() -> Subject<Int, Int, Int, Int> {
  replicas.applying(zero, one_or_two, add_and_send, add, itself)
}

// A counter that merges by keeping the larger total. It loses counts, but its replicas agree.
pub fn larger_total() -> Subject<Int, Int, Int, Int> {
  replicas.merging(zero, one_or_two, add, keep_larger, itself)
}

// The same, but it only ever adds 1.
pub fn larger_total_of_ones() -> Subject<Int, Int, Int, Int> {
  replicas.merging(zero, one, add, keep_larger, itself)
}

// A counter that merges by adding totals, and so counts an update again when it comes back.
pub fn summed_totals() -> Subject<Int, Int, Int, Int> {
  replicas.merging(zero, one_or_two, add, add, itself)
}

// The same, but it only ever adds 1.
pub fn summed_totals_of_ones() -> Subject<Int, Int, Int, Int> {
  replicas.merging(zero, one, add, add, itself)
}

// The same mistake, in a wallet that starts with a balance, and so can count that again too.
pub fn wallet() -> Subject<Int, Int, Int, Int> { replicas.merging(ten, one, add, add, itself) }

// A counter that sends amounts, and only ever adds 1.
pub fn ones() -> Subject<Int, Int, Int, Int> {
  replicas.applying(zero, one, add_and_send, add, itself)
}

// A counter that sends amounts, and adds 1 or -1.
pub fn up_and_down() -> Subject<Int, Int, Int, Int> {
  replicas.applying(zero, one_either_way, add_and_send, add, itself)
}

// A stock count. A replica only sells what it has, but two may sell the same thing.
pub fn stock() -> Subject<Int, Int, Int, Int> {
  replicas.applying(zero, buy_or_sell, add_and_send, add, itself)
}

// A stock of one thing, which offers a refund once two replicas have both sold it.
pub fn refunding_stock() -> Subject<Int, Int, Int, Int> {
  replicas.applying(one_in_stock, sell_or_refund, add_and_send, add, itself)
}

// A register in which the latest write to arrive wins.
pub fn last_to_arrive() -> Subject<Int, Int, Int, Int> {
  replicas.applying(zero, one_or_two, set_and_send, set, itself)
}

// A counter that starts at its replica's number.
pub fn uneven_start() -> Subject<Int, Int, Int, Int> {
  replicas.applying(own_number, one_or_two, add_and_send, add, itself)
}

fn zero(_replica: Replica) -> Int { 0 }
fn one_in_stock(_replica: Replica) -> Int { 1 }
fn ten(_replica: Replica) -> Int { 10 }
fn own_number(replica: Replica) -> Int { replica }
fn one(_value: Int) -> List<Int> { [1] }
fn one_or_two(_value: Int) -> List<Int> { [1, 2] }
fn one_either_way(_value: Int) -> List<Int> { [1, -1] }
fn itself(value: Int) -> Int { value }
fn add(edit total: Int, amount: Int) { total += amount }
fn set(edit value: Int, written: Int) { value = written }
fn keep_larger(edit total: Int, other: Int) { total = max(total, other) }

fn buy_or_sell(count: Int) -> List<Int> {
  if count > 0 { [1, -1] } else { [1] }
}

fn sell_or_refund(count: Int) -> List<Int> {
  if count > 0 { [-1] } else if count < 0 { [1] } else { [] }
}

fn add_and_send(edit total: Int, amount: Int) -> Int {
  total += amount
  amount
}

fn set_and_send(edit value: Int, written: Int) -> Int {
  value = written
  written
}
