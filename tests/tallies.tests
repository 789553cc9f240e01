// Counters that know their replica, and that go wrong only where a test asks them to.

import replicas { Replica, Subject }

pub data Tally { replica: Replica, total: Int = 0 }

// Its replicas agree, unless `view` gives away which one is which.
pub fn tally(
  take edits: fn(Tally) -> List<Int>,
  take view: fn(Tally) -> Int,
) -> Subject<Tally, Int, Int, Int> {
  replicas.applying(start, edits, add_and_send, add, view)
}

// This one merges, and shows how many of its own states it has been given.
pub fn counting_own_states() -> Subject<Tally, Int, Tally, Int> {
  replicas.merging(start, one, ignore, count_if_own, total)
}

pub fn one(_state: Tally) -> List<Int> { [1] }
pub fn up_to(_state: Tally, most: Size) -> List<Int> { List.filled_by(most, at => at + 1) }
pub fn own_amount(state: Tally) -> List<Int> { [state.replica + 1] }

pub fn wrong_at_total(state: Tally, total: Int) -> Int {
  if state.total == total { state.replica } else { state.total }
}

pub fn wrong_on_replica(state: Tally, replica: Replica) -> Int {
  if state.replica == replica { -state.total } else { state.total }
}

fn start(replica: Replica) -> Tally { Tally { replica } }
fn total(state: Tally) -> Int { state.total }
fn ignore(edit _state: Tally, _amount: Int) {}
fn add(edit state: Tally, amount: Int) { state.total += amount }

fn count_if_own(edit state: Tally, other: Tally) {
  if other.replica == state.replica { state.total += 1 }
}

fn add_and_send(edit state: Tally, amount: Int) -> Int {
  state.total += amount
  amount
}
