// Each size here was worked out by hand as the least that can show the flaw.

import replicas { Delivery, Options, Subject }
import ./helpers { size, strict }
import ./lists
import ./registers
import ./samples
import ./sets

// Returns how many edits, replicas and steps are reported.
fn reported_size<State: Copy + Owned, Edit: Copy + Owned + Equal + Shown, Message: Copy + Owned, View: Copy + Owned + Equal + Shown>(
  subject: Subject<State, Edit, Message, View>,
  delivery: Delivery,
  options: Options = Options { histories: 200 },
) -> (Int, Int, Int) {
  subject.check(delivery, Options { ..options, seed: each(0..3) }) catch :diverged(found) {
    return size(found.history)
  }

  panic("no divergence was found")
}

test "counting twice takes one edit" {
  expect reported_size(samples.counter(), Delivery { ..strict, repeats: :back_to_back })
    == (1, 2, 3)
  expect reported_size(samples.summed_totals(), strict) == (1, 2, 3)
}

test "a conflict with a removal takes an earlier addition too" {
  expect reported_size(sets.untagged(), strict) == (3, 2, 6)
}

test "a removal that overtakes another's addition takes three replicas" {
  expect reported_size(sets.observed_remove(), Delivery { ..strict, order: :per_sender })
    == (2, 3, 5)
}

test "edits that name ids are still brought down to two replicas" {
  unordered = Delivery { ..strict, order: :any_order }
  options = Options { histories: 200, replicas: 6 }
  expect reported_size(lists.growable_array(:by_number), unordered, options) == (2, 2, 4)
}

test "a flaw in the tenth write takes ten edits, and two merges" {
  expect reported_size(registers.times_as_text(), strict, Options {}) == (10, 2, 12)
}

test "replicas that start apart take no steps" {
  expect reported_size(samples.uneven_start(), strict) == (0, 2, 0)
}
