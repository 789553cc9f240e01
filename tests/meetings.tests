// Two devices can meet in any states that they're ever in, from the day that they're installed.
// Wherever a merge goes wrong, the search has to get there.

import replicas { Delivery, Options, Order }
import ./counts
import ./helpers { any_delivery, size }

test "a merge that's wrong for any one pair of totals is found, with no more edits than they take" {
  set_time_limit(120s)
  delivery = any_delivery()
  ours = each(0, 1, 2, 4)
  theirs = each(0, 1, 2, 4)
  expect counts.wrong_for_totals(ours, theirs).check(delivery) fails :diverged(found)
    and size(found.history).0 <= ours + theirs
}

test "a device with much data meets one with little or none, in either direction" {
  delivery = Delivery { order: each(Order.all), repeats: :no_repeats }
  little = each(0, 1)
  (ours, theirs) = each((15, little), (little, 15))
  options = Options { edits: 30, seed: each(0..3) }
  expect counts.wrong_for_totals(ours, theirs).check(delivery, options) fails :diverged(_)
}
