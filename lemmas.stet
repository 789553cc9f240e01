// What one more event does to each of the terms in rules.stet.

import ./rules {
  comes_before, first_state_comes_before, has_heard, has_just_received, has_received,
  has_received_first_state, has_update, is_message, leads_to,
}
import ./timeline { Event, Order, Payload, Source }

internal proof fn received_after(events: [Event], next: Event) {
  claim every replica: Int, message: Int {
    has_received(events + [next], replica, message)
      == (has_received(events, replica, message)
        or (next.replica == replica and next.source is some(:step(source)) and source == message))
  }

  claim every replica: Int, sender: Int {
    has_received_first_state(events + [next], replica, sender)
      == (has_received_first_state(events, replica, sender)
        or (next.replica == replica
          and next.source is some(:first_state(other))
          and other == sender))
  }

  claim every replica: Int, message: Source {
    has_just_received(events + [next], replica, message)
      == if next.replica == replica {
        next.source == message
      } else {
        has_just_received(events, replica, message)
      }
  }
}

internal proof fn heard_after(events: [Event], next: Event) {
  require if next.source is some(:step(source)) { source < events.size }
  claim every replica: Int, step: Int {
    has_heard(events + [next], replica, step)
      == (has_heard(events, replica, step)
        or (next.replica == replica
          and (step == events.size
            or (next.source is some(:step(source))
              and (step == source or leads_to(events, step, source))))))
  }
}

internal proof fn others_keep_their_updates(payload: Payload, events: [Event], next: Event) {
  require if next.source is some(:step(source)) { source < events.size }
  require every event in events {
    if event.source is some(:step(source)) { source < events.size }
  }

  claim every replica: Int, update: Int {
    if replica != next.replica {
      has_update(payload, events + [next], replica, update)
        == has_update(payload, events, replica, update)
    }
  }
}

internal proof fn order_is_settled(payload: Payload, order: Order, events: [Event], count: Int) {
  require 0 <= count <= events.size
  claim every a: Int, b: Int {
    if b < count {
      comes_before(payload, order, events[..count], a, b)
        == comes_before(payload, order, events, a, b)
    }
  }

  claim every sender: Int, b: Int {
    if b < count {
      first_state_comes_before(payload, order, events[..count], sender, b)
        == first_state_comes_before(payload, order, events, sender, b)
    }
  }
}

// A replica hears nothing between its steps.
internal proof fn heard_at_latest_step(events: [Event], replica: Int) {
  claim every step: Int {
    has_heard(events, replica, step)
      == (events.find_last_where(event => event.replica == replica) is some(at)
        and has_heard(events[..at + 1], replica, step))
  }
}
