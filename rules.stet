// What the claims mean by receiving, order and permission. These look only at a list of events, and
// are never compiled.

import ./timeline { Delivery, Event, Order, Payload, Source }

// Whether a chain of steps and messages leads from the step `step` to this replica.
internal spec fn has_heard(events: [Event], replica: Int, step: Int) -> Bool {
  claim if result { 0 <= step < events.size }
  claim if 0 <= step < events.size and events[step].replica == replica { result }

  last = events.last() else return false
  at = events.size - 1
  if has_heard(events[..at], replica, step) { return true }
  if last.replica != replica { return false }
  step == at
    or (last.source is some(:step(source))
      and source < at
      and has_heard(events[..source + 1], events[source].replica, step))
}

// Whether a chain of steps and messages leads from the start of `sender` to this replica.
internal spec fn has_heard_from(events: [Event], replica: Int, sender: Int) -> Bool {
  claim if replica == sender { result }

  last = events.last() else return replica == sender
  at = events.size - 1
  if has_heard_from(events[..at], replica, sender) { return true }
  if last.replica != replica { return false }
  message = last.source else return false
  match message {
    :step(source) =>
      source < at and has_heard_from(events[..source + 1], events[source].replica, sender)
    :first_state(other) => other == sender
  }
}

// Whether a chain of steps and messages leads from step a to a later step b.
internal spec fn leads_to(events: [Event], a: Int, b: Int) -> Bool {
  0 <= a < b < events.size and has_heard(events[..b + 1], events[b].replica, a)
}

internal spec fn is_edit(events: [Event], step: Int) -> Bool {
  0 <= step < events.size and events[step].source is none
}

internal spec fn is_message(payload: Payload, events: [Event], step: Int) -> Bool {
  0 <= step < events.size and (payload is :states or events[step].source is none)
}

internal spec fn has_received(events: [Event], replica: Int, message: Int) -> Bool {
  any event in events {
    event.replica == replica and event.source is some(:step(source)) and source == message
  }
}

internal spec fn has_received_first_state(events: [Event], replica: Int, sender: Int) -> Bool {
  any event in events {
    event.replica == replica and event.source is some(:first_state(other)) and other == sender
  }
}

// Whether a replica has made or received an update. A state passes on all that its sender had.
internal spec fn has_update(payload: Payload, events: [Event], replica: Int, update: Int) -> Bool {
  is_edit(events, update) and match payload {
    :updates => events[update].replica == replica or has_received(events, replica, update)
    :states => has_heard(events, replica, update)
  }
}

// Whether this is an update that the replica has, or that led to one that it has.
internal spec fn is_involved(payload: Payload, events: [Event], replica: Int, update: Int) -> Bool {
  is_edit(events, update) and any held in 0..events.size {
    has_update(payload, events, replica, held)
      and (update == held or leads_to(events, update, held))
  }
}

internal spec fn have_same_updates(payload: Payload, events: [Event], a: Int, b: Int) -> Bool {
  every update: Int {
    has_update(payload, events, a, update) == has_update(payload, events, b, update)
  }
}

// Whether an order puts message a before message b.
internal spec fn comes_before(
  payload: Payload,
  order: Order,
  events: [Event],
  a: Int,
  b: Int,
) -> Bool {
  is_message(payload, events, a) and a < b < events.size and match order {
    :causal => leads_to(events, a, b)
    :per_sender => events[a].replica == events[b].replica
    :any_order => false
  }
}

// Whether an order puts the first state of `sender` before message b. Nothing comes before it.
internal spec fn first_state_comes_before(
  payload: Payload,
  order: Order,
  events: [Event],
  sender: Int,
  b: Int,
) -> Bool {
  payload is :states and 0 <= b < events.size and match order {
    :causal => has_heard_from(events[..b + 1], events[b].replica, sender)
    :per_sender => events[b].replica == sender
    :any_order => false
  }
}

// Whether every replica that an event names is one of the first `replicas`.
internal spec fn names_only(replicas: Int, event: Event) -> Bool {
  event.replica < replicas and if event.source is some(:first_state(sender)) { sender < replicas }
}

// Whether a replica's latest step was to receive this message.
internal spec fn has_just_received(events: [Event], replica: Int, message: Source) -> Bool {
  last = events.last() else return false
  if last.replica != replica {
    return has_just_received(events[..events.size - 1], replica, message)
  }

  last.source == message
}

// Whether an event brings a replica a message that it sent itself.
internal spec fn is_echo(events: [Event], event: Event) -> Bool {
  message = event.source else return false
  match message {
    :step(source) => source < events.size and events[source].replica == event.replica
    :first_state(sender) => sender == event.replica
  }
}

// Whether the conditions let `next` follow these events.
internal spec fn allows(
  payload: Payload,
  delivery: Delivery,
  events: [Event],
  next: Event,
) -> Bool {
  message = next.source else return true
  is_sent = match message {
    :step(source) => is_message(payload, events, source)
    :first_state(_) => payload is :states
  }

  if not is_sent or (is_echo(events, next) and not delivery.echoes) { return false }

  is_repeat = match message {
    :step(source) => has_received(events, next.replica, source)
    :first_state(sender) => has_received_first_state(events, next.replica, sender)
  }

  if is_repeat {
    return delivery.repeats is :any_time
      or (delivery.repeats is :back_to_back and has_just_received(events, next.replica, message))
  }

  skips_an_echo = payload is :updates
    and is_echo(events, next)
    and message is :step(echoed)
    and any other in 0..events.size {
      comes_before(payload, delivery.order, events, other, echoed)
        and events[other].replica == next.replica
        and not has_received(events, next.replica, other)
    }

  if skips_an_echo { return false }

  match message {
    :step(source)
      if payload is :updates and not is_echo(events, next) => every other in 0..events.size {
        if comes_before(payload, delivery.order, events, other, source) {
          has_update(payload, events, next.replica, other)
        }
      }
    :step(source) => every other in 0..events.size {
      if comes_before(payload, delivery.order, events, source, other) {
        not has_received(events, next.replica, other)
      }
    }
    :first_state(sender) => every other in 0..events.size {
      if first_state_comes_before(payload, delivery.order, events, sender, other) {
        not has_received(events, next.replica, other)
      }
    }
  }
}
