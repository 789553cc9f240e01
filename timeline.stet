// Who has received what, and what the declared conditions let them receive next. Nothing here
// knows the user's type.
//
// A step, the update that it makes and the message that it sends all go by the step's position.
// A first state is sent before any step, so it goes by its replica.

import bitset { BitSet }
import ./lemmas
import ./rules

// Replicas are numbered from 0.
pub type Replica = Size

// What replicas send each other. With `updates`, each edit sends itself and nothing else. With
// `states`, each step sends the replica's whole state, which carries every update that it holds,
// and each replica also sends the state that it starts with.
pub type Payload = updates | states

// The order in which messages first reach a replica.
pub type Order =
  // No message overtakes one that its sender had sent or heard of.
  | causal
  // No message overtakes an earlier one from the same sender.
  | per_sender
  | any_order

// Whether a message can reach a replica that has already received it.
pub type Repeats =
  | no_repeats
  // Only before that replica has done anything else.
  | back_to_back
  | any_time

// The conditions that a type assumes of its network. The first two have no default, since a wrong
// guess would either hide a bug or report one that can't happen.
pub data Delivery {
  order: Order,
  repeats: Repeats,
  // Whether a message may also come back to the replica that sent it.
  echoes: Bool = false,
}

// Where a message comes from.
pub type Source =
  // The step at this position sent it.
  | step(Size)
  // It's the state that this replica started with: its earliest message, which holds no updates.
  | first_state(Replica)

// A step, without its edit. The replica receives the message from `source`, or makes an edit if
// there's no source.
pub data Event { replica: Replica, source: Source? }

// Why a step can't come next.
pub table Refusal | explanation: Str {
  no_such_replica | "the history has no such replica"
  not_offered     | "the replica doesn't offer that edit"
  not_sent        | "no earlier step sent that message"
  own_message     | "a replica doesn't receive its own messages"
  repeated        | "the conditions don't allow that message to arrive again"
  out_of_order    | "the conditions don't allow that message to arrive in this order"
}

// A set of messages.
type Sources { steps: BitSet = BitSet.new(), first_states: BitSet = BitSet.new() }

fn Sources.has(self, source: Source) -> Bool {
  match source {
    :step(at) => @steps.has(at)
    :first_state(sender) => @first_states.has(sender)
  }
}

fn Sources.add(edit self, source: Source) {
  match source {
    :step(at) => @steps.add(at)
    :first_state(sender) => @first_states.add(sender)
  }
}

fn Sources.add_all(edit self, other: Sources) {
  @steps.add_all(other.steps)
  @first_states.add_all(other.first_states)
}

// What's known of a step's message without opening it. It's empty if the step sent nothing.
type Envelope {
  // The updates that a state brings. An update only brings itself, which needs no set.
  carries: BitSet = BitSet.new(),
  // The messages that the declared order puts before it.
  follows: Sources = Sources {},
}

type Lane {
  updates: BitSet = BitSet.new(),
  received: Sources = Sources {},
  // The messages that the declared order puts before the next one that this replica sends.
  earlier: Sources = Sources {},
  // The messages that the declared order puts before one that this replica has received.
  overtaken: Sources = Sources {},
  // With echoes of single updates, this replica's own that haven't come back.
  unechoed: BitSet = BitSet.new(),
  // The source of this replica's latest step.
  last_source: Source? = none,
}

// A history that the conditions allow.
pub type Timeline {
  pub readonly payload: Payload,
  pub readonly delivery: Delivery,
  pub readonly events: List<Event>,
  envelopes: List<Envelope>,
  lanes: List<Lane>,
}
  // Every event was allowed when it happened.
  claim every at, event in @events { rules.allows(@payload, @delivery, @events[..at], event) }

  // Nothing is received that hasn't been sent, and only replicas that exist take part.
  claim every at, event in @events {
    rules.names_only(@lanes.size, event)
      and if event.source is some(:step(source)) {
        source < at and rules.is_message(@payload, @events, source)
      }
  }

  // The sets say what the events do.
  claim @envelopes.size == @events.size
  claim every at, envelope in @envelopes {
    if rules.is_message(@payload, @events, at) {
      describes_envelope(envelope, @payload, @delivery.order, @events[..at + 1])
    }
  }
  claim every replica, lane in @lanes {
    describes_lane(lane, @payload, @delivery, @events, replica)
  }

pub fn Timeline.new(payload: Payload, delivery: Delivery, replicas: Size) -> Timeline {
  lanes = List.filled_by(replicas, replica => {
    var lane = Lane {}
    if payload is :states and delivery.order is not :any_order {
      lane.earlier.add(:first_state(replica))
    }

    lane
  })

  Timeline { payload, delivery, events: [], envelopes: [], lanes }
}

pub fn Timeline.replicas(self) -> Size { @lanes.size }

pub fn Timeline.sender(self, source: Source) -> Replica {
  match source {
    :step(at) => @events[at].replica
    :first_state(replica) => replica
  }
}

// Whether an event brings a replica a message that it sent itself.
pub inline fn Timeline.is_echo(self, event: Event) -> Bool {
  event.source is some(source) and @sender(source) == event.replica
}

// Returns the replicas that take part, in the order that they first act or are heard from, and then
// any of the `reported` ones that do neither.
pub fn Timeline.taking_part(self, reported: [Replica]) -> List<Replica> {
  var replicas = List<Replica>()
  for event in @events {
    _ = replicas.push_unique(event.replica)
    if event.source is some(:first_state(sender)) { _ = replicas.push_unique(sender) }
  }

  for replica in reported { _ = replicas.push_unique(replica) }
  replicas
}

// Returns the updates that a replica has made or received, oldest first.
pub fn Timeline.updates(self, replica: Replica) -> List<Size> {
  claim every update: Size {
    result.has(update) == rules.has_update(@payload, @events, replica, update)
  }

  claim every i in 1..result.size { result[i - 1] < result[i] }

  @lanes[replica].updates.list()
}

pub fn Timeline.has_updates(self, replica: Replica) -> Bool {
  not @lanes[replica].updates.is_empty()
}

pub fn Timeline.have_same_updates(self, a: Replica, b: Replica) -> Bool {
  claim result == every update: Int {
    rules.has_update(@payload, @events, a, update) == rules.has_update(@payload, @events, b, update)
  }

  @lanes[a].updates.has_all(@lanes[b].updates) and @lanes[b].updates.has_all(@lanes[a].updates)
}

// Whether `other` is another replica that has exactly the updates that this one has.
pub fn Timeline.is_peer(self, replica: Replica, other: Replica) -> Bool {
  claim result == (other != replica and rules.have_same_updates(@payload, @events, replica, other))

  other != replica and @have_same_updates(replica, other)
}

pub fn Timeline.count_peers(self, replica: Replica) -> Size {
  var count = 0
  for other in 0..@lanes.size {
    if @is_peer(replica, other) { count += 1 }
  }

  count
}

// Returns why this event can't come next, or none if it can.
pub fn Timeline.refusal(self, event: Event) -> Refusal? {
  claim (result is none)
    == (rules.names_only(@lanes.size, event) and rules.allows(@payload, @delivery, @events, event))

  lane = @lanes.get(event.replica) else return :no_such_replica
  source = try event.source
  if source is :first_state(sender) and sender >= @lanes.size { return :no_such_replica }
  if not @was_sent(source) { return :not_sent }
  is_echo = @is_echo(event)
  if is_echo and not @delivery.echoes { return :own_message }

  // The order only governs a message's first arrival.
  if lane.received.has(source) {
    return if lane.may_repeat(source, @delivery.repeats) { none } else { :repeated }
  }

  if @is_in_order(lane, source, is_echo) { none } else { :out_of_order }
}

fn Lane.may_repeat(self, source: Source, repeats: Repeats) -> Bool {
  match repeats {
    :no_repeats => false
    :back_to_back => @last_source == source
    :any_time => true
  }
}

// Whether the order lets a message first arrive in this lane now.
fn Timeline.is_in_order(self, lane: Lane, source: Source, is_echo: Bool) -> Bool {
  match (@payload, source) {
    // A state includes those before it, so it needn't wait, but they can't arrive after it.
    (:states, _) | (_, :first_state(_)) => not lane.overtaken.has(source)
    // An update's echo waits for its author's earlier echoes. It can be overtaken too, since no
    // other replica's update waits for it.
    (:updates, :step(at)) if is_echo =>
      not lane.overtaken.has(source) and not lane.unechoed.has_any(@envelopes[at].follows.steps)
    // Any other update waits for those before it.
    (:updates, :step(at)) => lane.updates.has_all(@envelopes[at].follows.steps)
  }
}

fn Timeline.was_sent(self, source: Source) -> Bool {
  match source {
    :step(at) => at < @events.size and sends(@payload, @events[at])
    :first_state(_) => @payload is :states
  }
}

// Returns the messages that may reach a replica next and would bring it an update, oldest first.
// There's always one if the replica lacks any update.
pub fn Timeline.news(self, replica: Replica) -> List<Source> {
  @arrivals(replica, wants_news: true)
}

// Returns the messages that may reach a replica next and would bring it nothing, oldest first.
pub fn Timeline.old_news(self, replica: Replica) -> List<Source> {
  @arrivals(replica, wants_news: false)
}

fn Timeline.arrivals(self, replica: Replica, wants_news: Bool) -> List<Source> {
  var sources = List<Source>()
  if @payload is :states and not wants_news {
    for sender in 0..@lanes.size {
      source = Source.first_state(sender)
      if @refusal(Event { replica, source }) is none { sources.push(source) }
    }
  }

  held = @lanes[replica].updates
  for at, event in @events {
    if not sends(@payload, event) or @carries_only(at, held) == wants_news { continue }

    source = Source.step(at)
    if @refusal(Event { replica, source }) is none { sources.push(source) }
  }

  sources
}

// Whether the step `at` sent a message that carries an update which a replica lacks. The conditions
// may not allow it yet, though they always allow the oldest such message.
pub fn Timeline.would_add_updates(self, replica: Replica, at: Size) -> Bool {
  sends(@payload, @events[at]) and not @carries_only(at, @lanes[replica].updates)
}

inline fn Timeline.carries_only(self, at: Size, updates: BitSet) -> Bool {
  if @payload is :updates { updates.has(at) } else { updates.has_all(@envelopes[at].carries) }
}

// Adds an event, or fails and changes nothing.
pub fn Timeline.record(edit self, event: Event) fails Refusal {
  claim succeeds == ((old self).refusal(event) is none)
  claim @events == if succeeds { old @events + [event] } else { old @events }

  if @refusal(event) is some(refusal) { fail refusal }

  spec before = self
  at = @events.size
  edit lane = @lanes[event.replica]
  lane.last_source = event.source
  if event.source is some(source) {
    lane.received.add(source)
    if @delivery.order is :causal { lane.earlier.add(source) }

    // A first state carries no update, and follows no message.
    if source is :step(sent) {
      envelope = @envelopes[sent]
      match @payload {
        :updates => lane.updates.add(sent)
        :states => lane.updates.add_all(envelope.carries)
      }

      lane.overtaken.add_all(envelope.follows)
      lane.unechoed.remove(sent)
      if @delivery.order is :causal { lane.earlier.add_all(envelope.follows) }
    }
  } else {
    lane.updates.add(at)
    if @payload is :updates and @delivery.echoes { lane.unechoed.add(at) }
  }

  @envelopes.push(match @payload {
    :states => Envelope { carries: lane.updates, follows: lane.earlier }
    :updates if event.source is none => Envelope { follows: lane.earlier }
    :updates => Envelope {}
  })

  if sends(@payload, event) and @delivery.order is not :any_order { lane.earlier.add(:step(at)) }
  @events.push(event)

  proof lemmas.received_after(before.events, event)
  proof lemmas.heard_after(before.events, event)
  proof lemmas.order_is_settled(@payload, @delivery.order, @events, at)

  // A message follows the same ones now as when it was sent.
  prove if event.source is some(:step(source)) {
    every step: Int {
      before.envelopes[source].follows.steps.has(step)
        == rules.comes_before(@payload, @delivery.order, before.events, step, source)
    }
  }

  // The parts of `describes_lane`, which is too large to prove in one piece.
  prove every r in 0..@lanes.size {
    every step: Int {
      @lanes[r].updates.has(step) == rules.has_update(@payload, @events, r, step)
    }
  }

  prove every r in 0..@lanes.size {
    every step: Int {
      @lanes[r].received.steps.has(step) == rules.has_received(@events, r, step)
    }
  }

  prove every r in 0..@lanes.size {
    every step: Int {
      @lanes[r].earlier.steps.has(step) == is_earlier(@payload, @delivery.order, @events, r, step)
    }
  }

  prove every r in 0..@lanes.size {
    every step: Int {
      @lanes[r].overtaken.steps.has(step)
        == is_overtaken(@payload, @delivery.order, @events, r, step)
    }
  }

  prove every r in 0..@lanes.size {
    every sender: Int {
      @lanes[r].received.first_states.has(sender)
        == rules.has_received_first_state(@events, r, sender)
    }
  }

  prove every r in 0..@lanes.size {
    every sender: Int {
      @lanes[r].earlier.first_states.has(sender)
        == first_state_is_earlier(@payload, @delivery.order, @events, r, sender)
    }
  }

  prove every r in 0..@lanes.size {
    every sender: Int {
      @lanes[r].overtaken.first_states.has(sender)
        == first_state_is_overtaken(@payload, @delivery.order, @events, r, sender)
    }
  }
}

fn sends(payload: Payload, event: Event) -> Bool { payload is :states or event.source is none }

// Whether this is the envelope of the last of these events.
spec fn describes_envelope(
  envelope: Envelope,
  payload: Payload,
  order: Order,
  events: [Event],
) -> Bool {
  at = events.size - 1
  at >= 0
    and (every sender: Int {
      envelope.follows.first_states.has(sender)
        == rules.first_state_comes_before(payload, order, events, sender, at)
    })
    and every step: Int {
      envelope.follows.steps.has(step) == rules.comes_before(payload, order, events, step, at)
        and if payload is :states {
          envelope.carries.has(step) == rules.has_update(payload, events, events[at].replica, step)
        }
    }
}

spec fn describes_lane(
  lane: Lane,
  payload: Payload,
  delivery: Delivery,
  events: [Event],
  replica: Int,
) -> Bool {
  order = delivery.order
  (every step: Int {
    lane.updates.has(step) == rules.has_update(payload, events, replica, step)
  })
    and (every step: Int {
      lane.received.steps.has(step) == rules.has_received(events, replica, step)
    })
    and (every source: Source {
      (lane.last_source == source) == rules.has_just_received(events, replica, source)
    })
    and (every step: Int {
      lane.earlier.steps.has(step) == is_earlier(payload, order, events, replica, step)
    })
    and (every step: Int {
      lane.overtaken.steps.has(step) == is_overtaken(payload, order, events, replica, step)
    })
    and (every step: Int {
      lane.unechoed.has(step) == is_unechoed(payload, delivery, events, replica, step)
    })
    and (every sender: Int {
      lane.received.first_states.has(sender)
        == rules.has_received_first_state(events, replica, sender)
    })
    and (every sender: Int {
      lane.earlier.first_states.has(sender)
        == first_state_is_earlier(payload, order, events, replica, sender)
    })
    and (every sender: Int {
      lane.overtaken.first_states.has(sender)
        == first_state_is_overtaken(payload, order, events, replica, sender)
    })
}

spec fn is_earlier(
  payload: Payload,
  order: Order,
  events: [Event],
  replica: Int,
  step: Int,
) -> Bool {
  rules.is_message(payload, events, step) and match order {
    :causal => rules.has_heard(events, replica, step)
    :per_sender => events[step].replica == replica
    :any_order => false
  }
}

spec fn is_overtaken(
  payload: Payload,
  order: Order,
  events: [Event],
  replica: Int,
  step: Int,
) -> Bool {
  any other in 0..events.size {
    rules.comes_before(payload, order, events, step, other)
      and rules.has_received(events, replica, other)
  }
}

spec fn is_unechoed(
  payload: Payload,
  delivery: Delivery,
  events: [Event],
  replica: Int,
  step: Int,
) -> Bool {
  payload is :updates
    and delivery.echoes
    and rules.is_edit(events, step)
    and events[step].replica == replica
    and not rules.has_received(events, replica, step)
}

spec fn first_state_is_earlier(
  payload: Payload,
  order: Order,
  events: [Event],
  replica: Int,
  sender: Int,
) -> Bool {
  payload is :states and match order {
    :causal => rules.has_heard_from(events, replica, sender)
    :per_sender => sender == replica
    :any_order => false
  }
}

spec fn first_state_is_overtaken(
  payload: Payload,
  order: Order,
  events: [Event],
  replica: Int,
  sender: Int,
) -> Bool {
  any other in 0..events.size {
    rules.first_state_comes_before(payload, order, events, sender, other)
      and rules.has_received(events, replica, other)
  }
}
