// Plays steps on replicas of the user's type, and judges and compares what they show.

import ./expectations { Expectations, Rejection, Update }
import ./history { Count, Step }
import ./holdings { Holdings }
import ./lemmas
import ./rules
import ./timeline { Delivery, Payload, Refusal, Replica, Timeline }

// The user's functions, in one form for both kinds of type. A stored function can't use a clock or
// random numbers, so the same steps always have the same outcome.
internal data Behavior<State, Edit, Message, View> {
  payload: Payload,
  start: fn(Replica) -> State,
  // What a replica sends before any step, given its first state.
  announce: fn(State) -> Message?,
  edits: fn(State) -> List<Edit>,
  // These two return what their step sends.
  perform: fn(edit State, Edit) -> Message,
  receive: fn(edit State, Message) -> Message?,
  view: fn(State) -> View,
  expectations: Expectations<Edit, View> = Expectations {},
}

// How much has been tested. Nothing is counted for a replica that has no updates.
internal data Coverage {
  comparisons: Size = 0,
  judgments: Size = 0,
  // The judgments in which the expected view had an opinion.
  opinions: Size = 0,
}

internal fn Coverage.add(edit self, more: Coverage) {
  @comparisons += more.comparisons
  @judgments += more.judgments
  @opinions += more.opinions
}

// The user's expected view, and the list of updates that it's given for each replica.
type ExpectedView<Edit: Copy + Owned, View> {
  answer: fn([Update<Edit>]) -> View?,
  held: Holdings<Edit>,
}

internal type Run<State: Copy + Owned, Edit: Copy + Owned + Equal, Message: Copy + Owned, View: Copy + Owned + Equal> {
  behavior: Behavior<State, Edit, Message, View>,
  pub readonly timeline: Timeline,
  // These have an item for each replica.
  states: List<State>,
  pub readonly views: List<View>,
  // These have an item for each step: the step, what it sent, and what its replica then showed.
  pub readonly steps: List<Step<Edit>> = [],
  sent: List<Message?> = [],
  pub readonly shown: List<View> = [],
  // This is none if the type has no expected view, and then no lists are kept.
  expected_view: ExpectedView<Edit, View>?,
  // All replicas are judged at the start, and from then on it's the latest step's.
  pub readonly rejection: Rejection<View>? = none,
  // Whether the expected view answered in that judgment.
  has_opinion: Bool = false,
}
  // The timeline has vouched for every step.
  claim @steps.size == @timeline.events.size
  claim every at, step in @steps { step.event() == @timeline.events[at] }

  // Each replica has a state and a view.
  claim @states.size == @timeline.replicas() and @views.size == @states.size

  // The expected view is the user's. Each edit has its update there, and each replica's list has an
  // item for each update that it has, and no other.
  claim identical(@expected_view?.answer, @behavior.expectations.view)
  claim if @expected_view?.held is some(held) {
    held.made.size == @steps.size
      and held.replicas.size == @states.size
      and held.describe(@timeline.payload, @timeline.events)
      and every at, made in held.made { is_made_by(made, @steps[at]) }
  }

  claim if @behavior.expectations.is_empty() { @rejection is none }
  claim if @rejection is some(found) and found.reason is :should_show(expected) {
    found.view != expected
  }

spec fn is_made_by<Edit>(made: Update<Edit>?, step: Step<Edit>) -> Bool {
  :makes(author, change) = step else return made is none
  made is some(update) and update.author == author and identical(update.change, change)
}

spec fn pair_agrees<View: Equal>(timeline: Timeline, views: [View], a: Int, b: Int) -> Bool {
  if a != b and rules.have_same_updates(timeline.payload, timeline.events, a, b) {
    views[a] == views[b]
  } else {
    true
  }
}

// Whether every two replicas that have the same updates show the same thing.
internal spec fn Run.agrees(self) -> Bool {
  opaque
  every a in 0..@views.size {
    every b in 0..@views.size { pair_agrees(@timeline, @views, a, b) }
  }
}

// Whether that's so of the pairs that the latest step left alone. At the start, there's no such
// step.
internal spec fn Run.others_agree(self) -> Bool {
  opaque
  last = @timeline.events.last() else return true
  every a in 0..@views.size {
    every b in 0..@views.size {
      a == last.replica or b == last.replica or pair_agrees(@timeline, @views, a, b)
    }
  }
}

spec fn Run.has_current_views(self) -> Bool {
  every replica, state in @states { identical(@views[replica], @behavior.view(state)) }
}

// Whether `rejection` is the true verdict on the replicas from `first` to `last`.
spec fn Run.has_judged(self, first: Int, last: Int, expected: View?) -> Bool {
  match @rejection {
    none => every view in @views[first..=last] { @behavior.expectations.accept(expected, view) }
    some(found) => first <= found.replica <= last
      and identical(found.view, @views[found.replica])
      and @behavior.expectations.reject(expected, found.view, found.reason)
  }
}

internal spec fn Run.is_sound(self) -> Bool { @agrees() and @rejection is none }

// Does nothing. It marks each point that a history reaches, at its start and after each step, so
// that a claim can speak of them all, whether or not the code checks the replicas there.
internal fn reach(_is_sound: ProofOnly<Bool>) {}

// Whether all pairs agreed, and no view was rejected, at every point that any history has reached.
internal spec fn always_sound() -> Bool {
  every reach(is_sound) returned _ { is_sound }
}

internal fn Run.new(
  behavior: Behavior<State, Edit, Message, View>,
  delivery: Delivery,
  replicas: Count,
) -> Run<State, Edit, Message, View> {
  claim result.steps.is_empty() and result.views.size == replicas and result.has_current_views()
  claim always_sound() == result.is_sound()
  claim identical(result.behavior, behavior)
  claim match behavior.expectations.view {
    some(expected_view) => result.has_judged(0, replicas - 1, expected_view([]))
    none => result.has_judged(0, replicas - 1, none)
  }

  claim result.timeline.delivery == delivery and result.timeline.payload == behavior.payload

  states = List.filled_by(replicas, replica => behavior.start(replica))
  views = states.map(state => behavior.view(state))
  timeline = Timeline(behavior.payload, delivery, replicas)
  expected_view = behavior.expectations.view.map(answer => ExpectedView {
    answer,
    held: Holdings<Edit>.new(replicas),
  })

  var run = Run { behavior, timeline, states, views, expected_view }
  run.judge(0, replicas - 1)
  reach(proof_only(run.is_sound()))
  run
}

// Returns the edits that a replica could make now.
internal fn Run.offered(self, replica: Replica) -> List<Edit> { @behavior.edits(@states[replica]) }

// Takes a step, or fails and changes nothing. Every step of every history comes through here.
internal fn Run.play(edit self, step: Step<Edit>) fails Refusal {
  claim if succeeds and step is :makes(replica, change) {
    @behavior.edits((old @states)[replica]).has(change)
  }

  claim fails
    == ((old @timeline).refusal(step.event()) is not none
      or (step is :makes(replica, change)
        and not @behavior.edits((old @states)[replica]).has(change)))
  claim if fails { identical(self, old self) }

  // The step is recorded, with what its replica then showed, and no other replica is touched.
  claim if succeeds {
    identical(@steps, old @steps + [step])
      and identical(@shown, old @shown + [@views[step.event().replica]])
  }

  claim every other, state in @states {
    other == step.event().replica or identical(state, (old @states)[other])
  }

  claim @timeline.delivery == old @timeline.delivery and identical(@behavior, old @behavior)

  // Its replica is judged by what it now shows, and the updates that it now has.
  spec actor = step.event().replica
  claim if succeeds { @has_judged(actor, actor, @expected(actor)) }

  // This is a condition and not a `proved require`, which importers would have to prove again.
  claim if (old self).agrees() { @others_agree() }
  claim if succeeds { always_sound() == @is_sound() }
  claim if (old self).has_current_views() { @has_current_views() }

  @check_offer(step)
  @record(step)
  @perform(step)
  replica = step.event().replica
  @judge(replica, replica)

  spec before = (old self).timeline.events
  proof lemmas.others_keep_their_updates(@timeline.payload, before, step.event())
  reach(proof_only(@is_sound()))
}

// Fails if the step is an edit that its replica can't make. The timeline knows nothing of edits.
fn Run.check_offer(self, step: Step<Edit>) fails Refusal {
  :makes(replica, change) = step else return
  if replica >= @states.size { fail :no_such_replica }
  if not @offered(replica).has(change) { fail :not_offered }
}

// Adds a step to the history, or fails and changes nothing if the conditions don't allow it.
fn Run.record(edit self, step: Step<Edit>) fails Refusal {
  @timeline.record(step.event())
  @steps.push(step)
  if edit @expected_view is some(expected_view) { expected_view.held.follow(step, @timeline) }
}

// Calls the user's functions for the step that has just been recorded.
fn Run.perform(edit self, step: Step<Edit>) {
  replica = step.event().replica
  edit state = @states[replica]
  sent: Message? = match step {
    :makes(_, change) => @behavior.perform(edit state, change)
    :receives(_, source) => {
      message = @sent[source] else panic("the timeline only allows messages that were sent")
      @behavior.receive(edit state, message)
    }
    :receives_first_state(_, sender) => {
      message = @behavior.announce(@behavior.start(sender))
        else panic("the timeline only allows messages that were sent")
      @behavior.receive(edit state, message)
    }
  }

  view = @behavior.view(state)
  @views[replica] = view
  @sent.push(sent)
  @shown.push(view)
}

// Judges the replicas from `first` to `last`, which all have the same updates.
fn Run.judge(edit self, first: Replica, last: Replica) {
  if @behavior.expectations.is_empty() { return }
  expected = @expected(first)
  @has_opinion = expected is not none
  @rejection = @behavior.expectations.judge(expected, @views[first..=last], first)
}

// Returns what a replica should show now, if there's an expected view and it has an opinion.
fn Run.expected(self, replica: Replica) -> View? {
  claim match @behavior.expectations.view {
    some(answer) => @expected_view?.held is some(held)
      and identical(result, answer(held.replicas[replica].updates))
    none => result is none
  }

  expected_view = try @expected_view
  expected_view.answer(expected_view.held.replicas[replica].updates)
}

// Returns the replica of the latest step. Only its view can have changed since the step before.
// Before any step, replica 0 will do: no replica has an update yet, so it's compared with them all,
// and if any two differ, one of them differs from it.
fn Run.latest(self) -> Replica { @timeline.events.last()?.replica else 0 }

// Returns what the latest step counts for.
internal fn Run.coverage(self) -> Coverage {
  if not @timeline.has_updates(@latest()) { return Coverage {} }
  opinions: Size = if @has_opinion { 1 } else { 0 }
  Coverage {
    comparisons: @timeline.count_peers(@latest()),
    judgments: if @behavior.expectations.rules.is_empty() { opinions } else { 1 },
    opinions,
  }
}

// Returns two replicas that have the same updates and show different things, the lower first. Call
// it at the start and after each step, since it only looks at what the latest step changed.
internal fn Run.disagreement(self) -> (Replica, Replica)? {
  claim if result is some((a, b)) {
    a < b and @timeline.have_same_updates(a, b) and @views[a] != @views[b]
  }

  claim if @others_agree() { (result is none) == @agrees() }
  claim if result is none {
    every other, view in @views {
      if @timeline.is_peer(@latest(), other) { view == @views[@latest()] }
    }
  }

  latest = @latest()
  for other, view in @views {
    if @timeline.is_peer(latest, other) and view != @views[latest] {
      return (min(other, latest), max(other, latest))
    }
  }

  none
}
