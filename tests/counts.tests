// Counters that keep a count for each replica, and whose merge goes wrong where a test asks it to.
// They have room for four replicas.

import random
import replicas { Replica, Subject }

pub data Counts { replica: Replica, made: [Int; 4] = [0; 4], is_marked: Bool = false }

// Its replicas agree, unless `gives_up` is true of a state and the one that it's asked to merge.
pub fn counter(take gives_up: fn(Counts, Counts) -> Bool) -> Subject<Counts, Int, Counts, Int> {
  replicas.merging(start, one, add, merge(_, _, gives_up), total)
}

pub fn sound() -> Subject<Counts, Int, Counts, Int> {
  replicas.merging(start, one, add, take_larger, total)
}

pub fn sound_with_no_edits() -> Subject<Counts, Int, Counts, Int> {
  replicas.merging(start, no_edits, add, take_larger, total)
}

// When it's given a state with no counts, it clears its own.
pub fn cleared_by_empty() -> Subject<Counts, Int, Counts, Int> {
  replicas.merging(start, one, add, take_larger_or_clear, total)
}

// The same, but it also offers an edit that changes nothing.
pub fn cleared_by_empty_with_idle_edit() -> Subject<Counts, Int, Counts, Int> {
  replicas.merging(start, zero_or_one, add, take_larger_or_clear, total)
}

// Its replicas agree, unless a state with the total `ours` merges one with the total `theirs`. That
// leaves a mark that no merge passes on.
pub fn wrong_for_totals(ours: Int, theirs: Int) -> Subject<Counts, Int, Counts, (Int, Bool)> {
  replicas.merging(start, one, add, take_larger_and_mark(_, _, ours, theirs), total_and_mark)
}

// Whether each has at least `limit` edits that the other lacks.
pub fn are_far_apart(a: Counts, b: Counts, limit: Int) -> Bool {
  total(joined(a, b)) - max(total(a), total(b)) >= limit
}

// Is true of about one pair of states in ten. The seed decides which.
pub fn are_unlucky(a: Counts, b: Counts, seed: Int) -> Bool {
  var situation = 0
  for made in a.made.list() + b.made.list() { situation = situation * 16 + made }
  var rng = random.stream(seed, situation)
  rng.below(10) == 0
}

fn start(replica: Replica) -> Counts { Counts { replica } }
fn one(_counts: Counts) -> List<Int> { [1] }
fn no_edits(_counts: Counts) -> List<Int> { [] }
fn zero_or_one(_counts: Counts) -> List<Int> { [0, 1] }
fn add(edit counts: Counts, amount: Int) { counts.made[counts.replica] += amount }
pub fn total(counts: Counts) -> Int { counts.made.sum() }

fn joined(ours: Counts, theirs: Counts) -> Counts {
  var both = ours
  for replica, made in theirs.made { both.made[replica] = max(ours.made[replica], made) }
  both
}

fn merge(edit counts: Counts, other: Counts, gives_up: fn(Counts, Counts) -> Bool) {
  if not gives_up(counts, other) { counts = joined(counts, other) }
}

fn take_larger(edit counts: Counts, other: Counts) { counts = joined(counts, other) }

fn take_larger_or_clear(edit counts: Counts, other: Counts) {
  counts = if total(other) == 0 { start(counts.replica) } else { joined(counts, other) }
}

fn take_larger_and_mark(edit counts: Counts, other: Counts, ours: Int, theirs: Int) {
  if total(counts) == ours and total(other) == theirs { counts.is_marked = true }
  take_larger(edit counts, other)
}

fn total_and_mark(counts: Counts) -> (Int, Bool) { (total(counts), counts.is_marked) }
