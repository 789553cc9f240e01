// Plays steps on replicas of the user's type, and compares what they show.

import ./history { Step }
import ./lemmas
import ./rules
import ./timeline { Delivery, Payload, Refusal, Replica, Timeline }

// The user's functions, in one form for both kinds of type. A stored function can't use a clock or
// random numbers, so the same steps always have the same outcome.
internal data Behavior<State, Edit, Message, View> {
  payload: Payload,
  start: fn(Replica) -> State,
  edits: fn(State) -> List<Edit>,
  // These two return what their step sends.
  perform: fn(edit State, Edit) -> Message,
  receive: fn(edit State, Message) -> Message?,
  view: fn(State) -> View,
}

internal type Run<State: Copy + Owned, Edit: Copy + Owned + Equal, Message: Copy + Owned, View: Copy + Owned + Equal> {
  behavior: Behavior<State, Edit, Message, View>,
  pub readonly timeline: Timeline,
  // These have an item for each replica.
  states: List<State>,
  pub readonly views: List<View>,
  // These have an item for each step: the step, what it sent, and what its replica then showed.
  pub readonly steps: List<Step<Edit>> = [],
  sent: List<Message?> = [],
  pub readonly shown: List<View> = [],
}
  // The timeline has vouched for every step.
  claim @steps.size == @timeline.events.size
  claim every at, step in @steps { step.event() == @timeline.events[at] }

  claim @states.size == @timeline.replicas() and @views.size == @states.size

  // Once there are steps, any disagreement involves the latest one's replica.
  claim if @timeline.events.last() is some(last) {
    every a in 0..@views.size {
      every b in 0..@views.size {
        a == last.replica or b == last.replica or pair_agrees(@timeline, @views, a, b)
      }
    }
  }

spec fn pair_agrees<View: Equal>(timeline: Timeline, views: [View], a: Int, b: Int) -> Bool {
  if a != b and rules.have_same_updates(timeline.payload, timeline.events, a, b) {
    views[a] == views[b]
  } else {
    true
  }
}

// Whether every two replicas that have the same updates show the same thing.
internal spec fn Run.agrees(self) -> Bool {
  every a in 0..@views.size {
    every b in 0..@views.size { pair_agrees(@timeline, @views, a, b) }
  }
}

spec fn Run.has_current_views(self) -> Bool {
  every replica, state in @states { identical(@views[replica], @behavior.view(state)) }
}

internal fn Run.new(
  behavior: Behavior<State, Edit, Message, View>,
  delivery: Delivery,
  replicas: Size,
) -> Run<State, Edit, Message, View> {
  claim result.has_current_views()

  states = List.filled_by(replicas, replica => behavior.start(replica))
  views = states.map(state => behavior.view(state))
  Run { behavior, timeline: Timeline(behavior.payload, delivery, replicas), states, views }
}

// Returns the edits that a replica could make now.
internal fn Run.offered(self, replica: Replica) -> List<Edit> { @behavior.edits(@states[replica]) }

// Takes a step, or fails and changes nothing. Every step of every history comes through here.
internal fn Run.play(edit self, step: Step<Edit>) fails Refusal {
  // No history goes on past a disagreement, which a later step might hide.
  proved require @agrees()

  claim if succeeds and step is :makes(replica, change) { (old self).offered(replica).has(change) }
  claim if fails { identical(self, old self) }
  claim if (old self).has_current_views() { @has_current_views() }

  event = step.event()
  if @timeline.refusal(event) is some(refusal) { fail refusal }
  if step is :makes(replica, change) and not @offered(replica).has(change) { fail :not_offered }
  @timeline.record(event)

  edit state = @states[event.replica]
  sent: Message? = match step {
    :makes(_, change) => @behavior.perform(edit state, change)
    :receives(_, source) => {
      message = @sent[source] else panic("the timeline only allows messages that were sent")
      @behavior.receive(edit state, message)
    }
  }

  view = @behavior.view(state)
  @views[event.replica] = view
  @steps.push(step)
  @sent.push(sent)
  @shown.push(view)

  proof lemmas.others_keep_their_updates(@timeline.payload, (old self).timeline.events, event)
}

// Returns the replica of the latest step. Only its view can have changed since the step before.
fn Run.latest(self) -> Replica { @timeline.events.last()?.replica else 0 }

// Returns the replicas that the latest step's can be compared with.
internal fn Run.peers(self) -> List<Replica> { @timeline.peers(@latest()) }

// Returns two replicas that have the same updates and show different things, the lower first. It
// only has to look at what the latest step changed, since they all agreed before that.
internal fn Run.disagreement(self) -> (Replica, Replica)? {
  claim if result is some((a, b)) {
    a < b and @timeline.have_same_updates(a, b) and @views[a] != @views[b]
  }

  claim (result is none) == @agrees()
  claim if result is none {
    every other in @peers() { @views[other] == @views[@latest()] }
  }

  latest = @latest()
  peer = try @peers().first_where(other => @views[other] != @views[latest])
  (min(peer, latest), max(peer, latest))
}
