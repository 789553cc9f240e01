// A flaw that needs few replicas is soon reported, however many the search used.

import replicas { Delivery, Options }
import ./timed { Times }

fn reports_a_full_byte() -> Bool {
  strict = Delivery { order: :causal, repeats: :no_repeats }
  var times = Times {}
  for (histories, count, seed) in [(1, 20, 0), (10, 50, 1), (10, 50, 2), (10, 50, 3)] {
    options = Options { histories, replicas: count, edits: 300, seed }
    is_smallest = times.report(timed.merged, 255, strict, options) is :broken_rule(found, _)
      and found.history.replicas == 1
      and found.history.steps.size == 256
    if not is_smallest { panic("one replica can break the rule with its edits alone") }
  }

  times.are_within(10, "A count past 255")
}

fn main() -> u8 {
  if reports_a_full_byte() { 0 } else { 1 }
}
