// What each option does, as a user can see it. A type's functions can't keep a log, so these types
// give away what the search did by diverging, or by how many comparisons they allow.

import replicas { Agreement, Options }
import ./helpers { strict }
import ./samples
import ./tallies { one, own_amount, tally, up_to, wrong_at_total, wrong_on_replica }

test "the longest history has exactly as many edits as the options allow" {
  edits = each(1, 2, 7, 25)
  options = Options { histories: each(1, 3, 40), edits, seed: each(0..2) }
  expect tally(one, wrong_at_total(_, edits)).check(strict, options) fails :diverged(_)
  expect tally(one, wrong_at_total(_, edits + 1)).check(strict, options) succeeds
}

test "the widest history has exactly as many replicas as the options allow" {
  most = each(2, 3, 9)
  options = Options { histories: each(1, 3, 40), replicas: most, edits: 2, seed: each(0..2) }
  expect tally(one, wrong_on_replica(_, most - 1)).check(strict, options) fails :diverged(_)
  expect tally(one, wrong_on_replica(_, most)).check(strict, options) succeeds
}

// One edit on two replicas is compared once each time that it's delivered.
test "every history is grown, and is delivered as many times as the options say" {
  histories = each(1, 2, 7, 50)
  orders = each(1, 2, 5)
  options = Options { histories, replicas: 2, edits: 1, orders }
  expect samples.counter().check(strict, options)
    == Agreement { histories, comparisons: histories * orders }
}

test "the default options are those in README.md" {
  expect Options {} == Options { histories: 1000, replicas: 4, edits: 20, orders: 3, seed: 0 }
}

test "other seeds grow other histories" {
  counts = List.filled_by(10, seed => {
    samples.counter().check(strict, Options { histories: 10, seed }).comparisons
  })

  expect Set.of(counts).size >= 8
}

// With one edit in each, this also takes histories that differ from each other.
test "any edit on offer may be chosen, however far down the list it is" {
  subject = tally(up_to(_, 40), wrong_at_total(_, each(1..=40)))
  expect subject.check(strict, Options {
    histories: 400,
    replicas: 2,
    edits: 1,
    orders: 1,
  }) fails :diverged(_)
}

test "any replica may be the one that edits" {
  subject = tally(own_amount, wrong_at_total(_, each(1..=6)))
  expect subject.check(strict, Options {
    histories: 200,
    replicas: 6,
    edits: 1,
    orders: 1,
  }) fails :diverged(_)
}
