// The harm that the conditions are there to prevent. These are stated without `rules.allows`, so a
// slip in that rule would show up here. This file is only here for its proofs.

import ./lemmas
import ./rules {
  has_heard, has_heard_from, has_received, has_received_first_state, has_update, is_edit,
  is_message, leads_to,
}
import ./timeline { Delivery, Event, Timeline }

// Without repeats, no message reaches a replica twice, whether it's a first state or a step sent
// it.
pub proof fn nothing_comes_twice(timeline: Timeline, first: Int, second: Int) {
  require timeline.delivery.repeats is :no_repeats
  require 0 <= first < second < timeline.events.size and timeline.events[second].source is not none
  claim timeline.events[first] != timeline.events[second]
}

// Unless any order is allowed, a replica never has an update without its author's earlier ones.
pub proof fn no_update_is_skipped(timeline: Timeline, replica: Int, first: Int, second: Int) {
  require timeline.payload is :updates and timeline.delivery.order is not :any_order
  require is_edit(timeline.events, first) and first < second
  require has_update(:updates, timeline.events, replica, second)
  require timeline.events[first].replica == timeline.events[second].replica
  claim has_update(:updates, timeline.events, replica, first)

  no_gap(timeline.delivery, timeline.events, replica, first, second)
}

// In causal order, a replica never has an effect without its cause, however indirect.
pub proof fn no_cause_is_missing(timeline: Timeline, replica: Int, update: Int) {
  require timeline.delivery.order is :causal
  require is_edit(timeline.events, update) and has_heard(timeline.events, replica, update)
  claim has_update(timeline.payload, timeline.events, replica, update)

  if timeline.payload is :updates {
    has_causes(timeline.delivery, timeline.events, replica, update)
  }
}

// Unless any order is allowed, a first state never first arrives after another of its sender's.
pub proof fn no_first_state_is_late(timeline: Timeline, at: Int, sender: Int, step: Int) {
  require timeline.delivery.order is not :any_order
  require brings_first_state(timeline.events, at, sender)
  require 0 <= step < at and timeline.events[step].replica == sender
  claim not has_received(timeline.events[..at], timeline.events[at].replica, step)
}

// In causal order, it never first arrives at another replica once that has heard, however
// indirectly, of any step that its sender took, or in which it was merged.
pub proof fn no_first_state_is_stale(timeline: Timeline, at: Int, sender: Int, step: Int) {
  require timeline.delivery.order is :causal
  require brings_first_state(timeline.events, at, sender) and timeline.events[at].replica != sender
  require 0 <= step < at and comes_of(timeline.events[step], sender)
  claim not has_heard(timeline.events[..at], timeline.events[at].replica, step)

  hears_of_the_start(timeline.events[..at], timeline.events[at].replica, sender, step)
  was_told(timeline.events[..at], timeline.events[at].replica, sender)
}

// Its sender knows of its own steps. There, it never first arrives after a state that came of one.
pub proof fn no_own_first_state_is_stale(
  timeline: Timeline,
  at: Int,
  sender: Int,
  step: Int,
  sent: Int,
) {
  require timeline.delivery.order is :causal
  require brings_first_state(timeline.events, at, sender) and timeline.events[at].replica == sender
  require 0 <= step <= sent < at and comes_of(timeline.events[step], sender)
  require step == sent or leads_to(timeline.events, step, sent)
  claim not has_received(timeline.events[..at], sender, sent)

  hears_of_the_start(timeline.events[..sent + 1], timeline.events[sent].replica, sender, step)
}

// Merging a first state changes no replica's updates, so it doesn't change who is compared.
pub proof fn a_first_state_brings_nothing(timeline: Timeline, at: Int, replica: Int, update: Int) {
  require 0 <= at < timeline.events.size and timeline.events[at].source is some(:first_state(_))
  claim has_update(timeline.payload, timeline.events[..at + 1], replica, update)
    == has_update(timeline.payload, timeline.events[..at], replica, update)
}

// Unless echoes are asked for, no replica is sent its own message.
pub proof fn no_echo_unless_asked(timeline: Timeline, at: Int) {
  require not timeline.delivery.echoes and 0 <= at < timeline.events.size
  claim not brings_own_message(timeline.events, at)
}

// An echo changes no replica's updates.
pub proof fn an_echo_brings_nothing(timeline: Timeline, at: Int, replica: Int, update: Int) {
  require 0 <= at < timeline.events.size and brings_own_message(timeline.events, at)
  claim has_update(timeline.payload, timeline.events[..at + 1], replica, update)
    == has_update(timeline.payload, timeline.events[..at], replica, update)

  if timeline.events[at].source is some(:step(source)) {
    still_has_heard(timeline.events[..at], source + 1, replica, update)
  }
}

// With echoes, what a step sent may come back at once, or after any number of its replica's edits.
// Only a single update that has to keep its order needs the earlier ones to have come back.
pub proof fn an_echo_may_come(timeline: Timeline, sent: Size) {
  require timeline.delivery.echoes and is_message(timeline.payload, timeline.events, sent)

  spec replica = timeline.events[sent].replica

  require every at in sent + 1..timeline.events.size {
    if timeline.events[at].replica == replica { timeline.events[at].source is none }
  }

  require if timeline.payload is :updates and timeline.delivery.order is not :any_order {
    every at in 0..sent {
      if is_edit(timeline.events, at) and timeline.events[at].replica == replica {
        has_received(timeline.events, replica, at)
      }
    }
  }

  claim timeline.refusal(Event { replica, source: :step(sent) }) is none
}

// Unless any order is allowed, an echo never first arrives after a later one. In causal order, nor
// does it after any message that it led to.
pub proof fn no_echo_is_late(timeline: Timeline, at: Int, first: Size, second: Int) {
  require timeline.delivery.order is not :any_order
  require first < second < at < timeline.events.size and brings_own_message(timeline.events, at)
  require timeline.events[at].source == :step(first)
  require not timeline.events[..at].has(timeline.events[at])
  require timeline.events[second].replica == timeline.events[at].replica
    or (timeline.delivery.order is :causal and leads_to(timeline.events, first, second))
  claim not has_received(timeline.events[..at], timeline.events[at].replica, second)
}

// Unless any order is allowed, a single update never comes back to its author ahead of that
// author's earlier ones.
pub proof fn no_echo_is_skipped(timeline: Timeline, at: Int, first: Int, second: Size) {
  require timeline.payload is :updates and timeline.delivery.order is not :any_order
  require is_edit(timeline.events, first) and first < second < at < timeline.events.size
  require timeline.events[at].source == :step(second) and brings_own_message(timeline.events, at)
  require not timeline.events[..at].has(timeline.events[at])
  require timeline.events[first].replica == timeline.events[at].replica
  claim has_received(timeline.events[..at], timeline.events[at].replica, first)
}

spec fn brings_own_message(events: [Event], at: Int) -> Bool {
  event = events[at]
  (event.source is some(:step(source)) and events[source].replica == event.replica)
    or event.source == :first_state(event.replica)
}

proof fn still_has_heard(events: [Event], count: Int, replica: Int, step: Int) {
  require 0 <= count <= events.size
  claim if has_heard(events[..count], replica, step) { has_heard(events, replica, step) }
  decreases events.size

  if count < events.size {
    still_has_heard(events[..events.size - 1], count, replica, step)
  }
}

// Whether the step `at` merges the first state of `sender`, and its replica hadn't done so before.
spec fn brings_first_state(events: [Event], at: Int, sender: Int) -> Bool {
  0 <= at < events.size
    and events[at].source is some(:first_state(other))
    and other == sender
    and not events[..at].has(events[at])
}

spec fn comes_of(event: Event, sender: Int) -> Bool {
  event.replica == sender or (event.source is some(:first_state(other)) and other == sender)
}

proof fn hears_of_the_start(events: [Event], replica: Int, sender: Int, step: Int) {
  require 0 <= step < events.size and comes_of(events[step], sender)
  claim if has_heard(events, replica, step) { has_heard_from(events, replica, sender) }
  decreases events.size

  at = events.size - 1
  if step < at { hears_of_the_start(events[..at], replica, sender, step) }
  if events[at].source is some(:step(source)) and step <= source < at {
    hears_of_the_start(events[..source + 1], events[source].replica, sender, step)
  }
}

// A replica only hears from another by its first state, or by a message that comes after that.
proof fn was_told(events: [Event], replica: Int, sender: Int) {
  claim if has_heard_from(events, replica, sender) {
    replica == sender
      or has_received_first_state(events, replica, sender)
      or any other in 0..events.size {
        rules.first_state_comes_before(:states, :causal, events, sender, other)
          and has_received(events, replica, other)
      }
  }

  decreases events.size

  if events.size > 0 { was_told(events[..events.size - 1], replica, sender) }
}

spec fn is_allowed(delivery: Delivery, events: [Event]) -> Bool {
  every at, event in events { rules.allows(:updates, delivery, events[..at], event) }
}

proof fn no_gap(delivery: Delivery, events: [Event], replica: Int, first: Int, second: Int) {
  require is_allowed(delivery, events) and delivery.order is not :any_order
  require is_edit(events, first)
    and first < second < events.size
    and events[first].replica == events[second].replica
  claim if has_update(:updates, events, replica, second) {
    has_update(:updates, events, replica, first)
  }

  decreases events.size

  at = events.size - 1
  before = events[..at]
  if second < at { no_gap(delivery, before, replica, first, second) }
}

proof fn has_causes(delivery: Delivery, events: [Event], replica: Int, update: Int) {
  require is_allowed(delivery, events) and delivery.order is :causal
  require is_edit(events, update)
  claim if has_heard(events, replica, update) { has_update(:updates, events, replica, update) }
  decreases events.size

  at = events.size - 1
  before = events[..at]
  prove events == before + [events[at]]
  prove rules.allows(:updates, delivery, before, events[at])
  lemmas.received_after(before, events[at])
  lemmas.heard_after(before, events[at])
  if update < at { has_causes(delivery, before, replica, update) }
}
