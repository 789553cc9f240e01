// A flaw that needs thousands of edits is reported in seconds.

import replicas { Delivery, Options, Order }
import ./counters { strict }
import ./timed { Times }

// A disagreement or a broken rule was measured at about 5 passes.
const most_passes = 15

// An expected view reads its whole list at each step of each attempt, which made that 25 to 30.
const most_passes_with_sum = 80

fn reports_a_cap() -> Bool {
  var times = Times {}
  problem = times.report(counters.capped, 2048, strict, Options { histories: 10, edits: 2500 })
  is_smallest =
    problem is :diverged(found) and found.history.replicas == 2 and found.history.steps.size == 4098
  if not is_smallest { panic("two replicas disagree once each edit has arrived") }
  times.are_within(most_passes, "A cap of 2,048")
}

fn reports_a_wrong_sum() -> Bool {
  var times = Times {}
  options = Options { histories: 10, edits: 1250 }
  is_smallest = times.report(counters.capped_with_sum, 1024, strict, options)
      is :wrong_view(found, 1025)
    and found.history.replicas == 2
    and found.view == 1024
  if not is_smallest { panic("one of two replicas shows the cap") }
  times.are_within(most_passes_with_sum, "A cap of 1,024, with the sum")
}

// This has both kinds of type and of expectation, in every order.
fn reports_any_flaw() -> Bool {
  var ruled = Times {}, summed = Times {}
  for seed, order in Order.all {
    delivery = Delivery { ..strict, order }
    options = Options { histories: 4, edits: 640, seed }
    ruled.report(counters.merged, 512, delivery, options)
    ruled.report(counters.applied, 512, delivery, options)
    summed.report(counters.merged_with_sum, 512, delivery, options)
    summed.report(counters.capped_with_sum, 512, delivery, options)
  }

  ruled.are_within(most_passes, "Rules") & summed.are_within(most_passes_with_sum, "Expected views")
}

fn main() -> u8 {
  if reports_any_flaw() & reports_a_cap() & reports_a_wrong_sum() { 0 } else { 1 }
}
