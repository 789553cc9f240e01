// What each option does, as a user can see it. A type's functions can't keep a log, so these types
// give away what the search did by diverging, or by how many comparisons they allow.

import replicas { Agreement, Delivery, Options, Replica, Subject }
import ./samples

const strict = Delivery { order: :causal, repeats: :no_repeats }

data Tally { replica: Replica, total: Int = 0 }

// A counter that sends amounts. Its replicas agree, unless `view` gives away which one is which.
fn tally(
  take edits: fn(Tally) -> List<Int>,
  take view: fn(Tally) -> Int,
) -> Subject<Tally, Int, Int, Int> {
  replicas.applying(start, edits, add_and_send, add, view)
}

fn start(replica: Replica) -> Tally { Tally { replica } }
fn add(edit state: Tally, amount: Int) { state.total += amount }
fn one(_state: Tally) -> List<Int> { [1] }
fn up_to(_state: Tally, most: Size) -> List<Int> { List.filled_by(most, at => at + 1) }

fn add_and_send(edit state: Tally, amount: Int) -> Int {
  state.total += amount
  amount
}

fn wrong_at_total(state: Tally, total: Int) -> Int {
  if state.total == total { state.replica } else { state.total }
}

fn wrong_on_replica(state: Tally, replica: Replica) -> Int {
  if state.replica == replica { -state.total } else { state.total }
}

test "the longest history has exactly as many edits as the options allow" {
  edits = each(1, 2, 7, 25)
  options = Options { histories: each(1, 3, 40), edits, seed: each(0..2) }
  expect tally(one, wrong_at_total(_, edits)).check(strict, options) fails :diverged(_)
  expect tally(one, wrong_at_total(_, edits + 1)).check(strict, options) succeeds
}

test "the widest history has exactly as many replicas as the options allow" {
  most = each(2, 3, 9)
  options = Options { histories: each(1, 3, 40), replicas: most, edits: 2, seed: each(0..2) }
  expect tally(one, wrong_on_replica(_, most - 1)).check(strict, options) fails :diverged(_)
  expect tally(one, wrong_on_replica(_, most)).check(strict, options) succeeds
}

// One edit on two replicas is compared once each time that it's delivered.
test "every history is grown, and is delivered as many times as the options say" {
  histories = each(1, 2, 7, 50)
  orders = each(1, 2, 5)
  options = Options { histories, replicas: 2, edits: 1, orders }
  expect samples.counter().check(strict, options)
    == Agreement { histories, comparisons: histories * orders }
}

test "the default options are those in README.md" {
  expect Options {} == Options { histories: 1000, replicas: 4, edits: 20, orders: 3, seed: 0 }
}

test "other seeds grow other histories" {
  counts = List.filled_by(10, seed => {
    samples.counter().check(strict, Options { histories: 10, seed }).comparisons
  })

  expect Set.of(counts).size >= 8
}

// With one edit in each, this also takes histories that differ from each other.
test "any edit on offer may be chosen, however far down the list it is" {
  subject = tally(up_to(_, 40), wrong_at_total(_, each(1..=40)))
  expect subject.check(strict, Options {
    histories: 400,
    replicas: 2,
    edits: 1,
    orders: 1,
  }) fails :diverged(_)
}

fn own_amount(state: Tally) -> List<Int> { [state.replica + 1] }

test "any replica may be the one that edits" {
  subject = tally(own_amount, wrong_at_total(_, each(1..=6)))
  expect subject.check(strict, Options {
    histories: 200,
    replicas: 6,
    edits: 1,
    orders: 1,
  }) fails :diverged(_)
}
