// The delivery rules, written slowly and plainly from README.md. It keeps no state beside the list
// of events, and calls nothing of the package's.

import ../timeline { Delivery, Event, Payload, Source }

// Whether a chain of steps on one replica, and of messages between replicas, leads from a to b.
pub fn leads_to(events: [Event], a: Size, b: Size) -> Bool {
  var reached: List<Size> = [a]
  for at in a + 1..=b {
    event = events[at]
    if reached.any(step => events[step].replica == event.replica or event.source == :step(step)) {
      reached.push(at)
    }
  }

  a != b and reached.has(b)
}

// The updates that a replica holds after these events, oldest first.
pub fn updates(payload: Payload, events: [Event], replica: Size) -> List<Size> {
  var held = List<Size>()
  for made, edit_event in events {
    is_held = any at, event in events {
      event.replica == replica
        and (at == made
          or event.source == :step(made)
          or (payload is :states and leads_to(events, made, at)))
    }

    if edit_event.source is none and is_held { held.push(made) }
  }

  held
}

// The concurrent pairs among the updates that a replica holds, and all that led to them.
pub fn concurrent(payload: Payload, events: [Event], replica: Size) -> List<(Size, Size)> {
  held = updates(payload, events, replica)
  involved = List.filled_by(events.size, at => Size(at)).filter(at => {
    events[at].source is none and held.any(update => at == update or leads_to(events, at, update))
  })

  pairs = involved.flat_map(a => involved.map(b => (a, b)))
  pairs.filter(((a, b)) => a < b and not leads_to(events, a, b))
}

pub fn sender(events: [Event], source: Source) -> Size {
  match source {
    :step(at) => events[at].replica
    :first_state(replica) => replica
  }
}

pub fn is_echo(events: [Event], event: Event) -> Bool {
  event.source is some(source) and sender(events, source) == event.replica
}

pub fn allows(payload: Payload, delivery: Delivery, events: [Event], next: Event) -> Bool {
  message = next.source else return true
  is_sent = match message {
    :step(at) => at < events.size and (payload is :states or events[at].source is none)
    :first_state(_) => payload is :states
  }

  if not is_sent or (is_echo(events, next) and not delivery.echoes) { return false }

  own = events.filter(event => event.replica == next.replica)
  if own.has(next) {
    return delivery.repeats is :any_time
      or (delivery.repeats is :back_to_back and own[own.size - 1] == next)
  }

  // No message of any kind first arrives after one that the order puts behind it.
  is_late = own.any(step => {
    step.source is some(:step(other)) and precedes(delivery, events, message, other)
  })

  // An update waits for those before it. Its author has them all, but there it waits for its own to
  // have come back.
  is_early = payload is :updates and any other, event in events {
    event.source is none
      and message is :step(source)
      and precedes(delivery, events, :step(other), source)
      and if is_echo(events, next) and event.replica == next.replica {
        not own.any(step => step.source == :step(other))
      } else {
        not updates(payload, events, next.replica).has(other)
      }
  }

  not is_late and not is_early
}

// Whether the order puts a message before the one that step b sent.
fn precedes(delivery: Delivery, events: [Event], message: Source, b: Size) -> Bool {
  match (delivery.order, message) {
    (:causal, :step(a)) => leads_to(events, a, b)
    (:causal, :first_state(replica)) => any at, event in events {
      (event.replica == replica or event.source == message) and (at == b or leads_to(events, at, b))
    }
    (:per_sender, :step(a)) => a < b and events[a].replica == events[b].replica
    (:per_sender, :first_state(replica)) => events[b].replica == replica
    (:any_order, _) => false
  }
}
