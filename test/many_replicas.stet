// A flaw that needs few replicas is soon reported, however many the search used.

import replicas { Delivery, Options, Order }
import ./counters { strict }
import ./timed { Times }

// A report runs the search twice. With ten histories that's most of its time, which was measured at
// about 2 passes.
const most_passes = 10

// With just one history, reducing it counts for more, which made that 4 to 5.
const most_passes_for_one_history = 20

fn reports_a_full_byte() -> Bool {
  var times = Times {}
  for (histories, count, seed) in [(1, 20, 0), (10, 50, 1), (10, 50, 2), (10, 50, 3)] {
    options = Options { histories, replicas: count, edits: 300, seed }
    is_smallest = times.report(counters.merged, 255, strict, options) is :broken_rule(found, _)
      and found.history.replicas == 1
      and found.history.steps.size == 256
    if not is_smallest { panic("one replica can break the rule with its edits alone") }
  }

  times.are_within(most_passes, "A count past 255")
}

// This has both kinds of type and of expectation, in every order. The seeds grow quiet histories
// and busy ones.
fn reports_any_flaw() -> Bool {
  var merged = Times {}, applied = Times {}
  for seed in 0..6 {
    delivery = Delivery { order: Order.all[seed % 3], repeats: :no_repeats }
    options = Options { histories: 1, replicas: 30, edits: 150, seed }
    merged.report(counters.merged, 120, delivery, options)
    applied.report(counters.applied, 120, delivery, options)
    applied.report(counters.capped_with_sum, 120, delivery, options)
  }

  merged.are_within(most_passes_for_one_history, "Whole states")
    & applied.are_within(most_passes_for_one_history, "Single updates")
}

fn main() -> u8 {
  if reports_any_flaw() & reports_a_full_byte() { 0 } else { 1 }
}
