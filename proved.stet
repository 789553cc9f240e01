// The harm that the conditions are there to prevent. These are stated without `rules.allows`, so a
// slip in that rule would show up here. This file is only here for its proofs.

import ./lemmas
import ./rules { has_heard, has_received, has_update, is_edit }
import ./timeline { Delivery, Event, Payload, Timeline }

// Without repeats, no message reaches a replica twice.
pub proof fn nothing_comes_twice(timeline: Timeline, first: Int, second: Int) {
  require timeline.delivery.repeats is :no_repeats
  require 0 <= first < second < timeline.events.size and timeline.events[second].source is not none
  claim timeline.events[first] != timeline.events[second]
}

// Unless any order is allowed, a replica never has an update without its author's earlier ones.
pub proof fn no_update_is_skipped(timeline: Timeline, replica: Int, first: Int, second: Int) {
  require timeline.payload is :updates and timeline.delivery.order is not :any_order
  require is_edit(timeline.events, first) and first < second
  require has_update(:updates, timeline.events, replica, second)
  require timeline.events[first].replica == timeline.events[second].replica
  claim has_update(:updates, timeline.events, replica, first)

  no_gap(timeline.delivery, timeline.events, replica, first, second)
}

// In causal order, a replica never has an effect without its cause, however indirect.
pub proof fn no_cause_is_missing(timeline: Timeline, replica: Int, update: Int) {
  require timeline.delivery.order is :causal
  require is_edit(timeline.events, update) and has_heard(timeline.events, replica, update)
  claim has_update(timeline.payload, timeline.events, replica, update)

  if timeline.payload is :updates {
    has_causes(timeline.delivery, timeline.events, replica, update)
  }
}

spec fn is_allowed(delivery: Delivery, events: [Event]) -> Bool {
  every at, event in events { rules.allows(:updates, delivery, events[..at], event) }
}

proof fn no_gap(delivery: Delivery, events: [Event], replica: Int, first: Int, second: Int) {
  require is_allowed(delivery, events) and delivery.order is not :any_order
  require is_edit(events, first)
    and first < second < events.size
    and events[first].replica == events[second].replica
  claim if has_update(:updates, events, replica, second) {
    has_update(:updates, events, replica, first)
  }

  decreases events.size

  at = events.size - 1
  before = events[..at]
  if second < at { no_gap(delivery, before, replica, first, second) }
}

proof fn has_causes(delivery: Delivery, events: [Event], replica: Int, update: Int) {
  require is_allowed(delivery, events) and delivery.order is :causal
  require is_edit(events, update)
  claim if has_heard(events, replica, update) { has_update(:updates, events, replica, update) }
  decreases events.size

  at = events.size - 1
  before = events[..at]
  prove events == before + [events[at]]
  prove rules.allows(:updates, delivery, before, events[at])
  lemmas.received_after(before, events[at])
  lemmas.heard_after(before, events[at])
  if update < at { has_causes(delivery, before, replica, update) }
}
