// Makes a history smaller, for as long as it goes on showing a problem of any kind.
//
// A smaller history is never cut out of the larger one's results. It's played from the start, so
// its updates are made afresh, and a step that has lost what it depends on is left out.

import ./finding { Finding }
import ./flaw { Flaw }
import ./history { Step }
import ./run { Behavior, Run }
import ./timeline { Replica, Source }

internal type Reduction<State: Copy + Owned, Edit: Copy + Owned + Equal, Message: Copy + Owned, View: Copy + Owned + Equal> {
  behavior: Behavior<State, Edit, Message, View>,
  // The smallest so far.
  pub readonly best: Finding<Edit, View>,
  // What each attempt tries in turn. An older state may keep a flaw in view, or hide it.
  fallbacks: List<Fallback> = [],
  // What has failed to make `best` smaller, and would only fail again.
  tried: Set<(Cut, Fallback)> = Set(),
  // The first steps of `best`, already played. Cuts work along it, and leave those alone.
  opening: Run<State, Edit, Message, View>? = none,
}
  // A smaller history is never found by loosening the conditions.
  claim every method { @best.timeline.delivery == old @best.timeline.delivery }
  claim if @opening is some(run) { run.timeline.delivery == @best.timeline.delivery }

// A way in which a history might be made smaller.
type Cut =
  // Every cut sheds the replicas that never act. This one does nothing else.
  | idle_replicas
  // Those from the first of these positions to the second.
  | edits(Size, Size)
  | deliveries(Size, Size)
  // All of its steps, and the merges of its first state.
  | replica(Replica)
  // The second replica takes over those of the first.
  | hand_over(Replica, Replica)
  | swap(Replica, Replica)

fn Cut.removes<Edit>(self, at: Size, step: Step<Edit>) -> Bool {
  match self {
    :edits(first, last) => first <= at <= last and step is :makes(_, _)
    :deliveries(first, last) => first <= at <= last and step is not :makes(_, _)
    :replica(replica) => step.names(replica)
    :idle_replicas | :hand_over(_, _) | :swap(_, _) => false
  }
}

fn Cut.rename(self, replica: Replica) -> Replica {
  match self {
    :hand_over(a, b) | :swap(a, b) if replica == a => b
    :swap(a, b) if replica == b => a
    else => replica
  }
}

// What a step receives when the message that it had received is no longer sent.
type Fallback =
  // The sender's state after its step before that one, if it has such a step.
  | older_state
  // Nothing, so the step is lost too.
  | nothing
  // As for `older_state`, but a sender with no such step sends its first state.
  | older_or_first_state

internal fn Reduction.new(
  behavior: Behavior<State, Edit, Message, View>,
  take found: Finding<Edit, View>,
) -> Reduction<State, Edit, Message, View> {
  Reduction { behavior, best: found }
}

// Reduces `best` until no single removal makes it smaller.
internal fn Reduction.run(edit self) {
  match @behavior.payload {
    :updates => @run_with([:nothing])
    :states => {
      // First states come last, since one that's brought in too soon can be hard to remove.
      @run_with([:older_state, :nothing])
      @run_with(Fallback.all)
    }
  }
}

// A full round plays the history about twice for each of its steps. So it waits until a quick one
// can do no more, which often leaves far fewer replicas and steps.
fn Reduction.run_with(edit self, fallbacks: [Fallback]) {
  @fallbacks = fallbacks
  while @round(is_quick: true) or @round(is_quick: false) {}
}

// Tries each kind of cut, and returns true if any gave a new best.
fn Reduction.round(edit self, is_quick: Bool) -> Bool {
  before = @best.bulk()
  _ = @attempt(:idle_replicas)
  @remove_steps(is_quick, edits: true)
  @remove_replicas()
  @remove_steps(is_quick, edits: false)
  @rename_replicas()
  @best.bulk() != before
}

// Whether so many attempts would take long enough to put them off for a full round. That isn't done
// lightly, since edits matter most, and one can get harder to remove once a replica has gone.
fn Reduction.would_be_slow(self, attempts: Int) -> Bool {
  whole = @best.history
  attempts > 32 and attempts * whole.steps.size * whole.replicas > 400_000
}

// Removes edits, or else deliveries: first in long runs, and finally one at a time.
fn Reduction.remove_steps(edit self, is_quick: Bool, edits: Bool) {
  var positions = @positions(edits)
  var length = positions.size
  while length >= 1 {
    var start = 0
    while start < positions.size {
      first = positions[start]
      last = positions[min(start + length, positions.size) - 1]
      if @attempt(if edits { :edits(first, last) } else { :deliveries(first, last) }) {
        positions = @positions(edits)
      } else if is_quick and @would_be_slow(positions.size / length) {
        break
      } else {
        start += length
      }
    }

    length /= 2
  }
}

fn Reduction.positions(self, edits: Bool) -> List<Size> {
  var found = List<Size>()
  for at, step in @best.history.steps {
    if (step is :makes(_, _)) == edits { found.push(at) }
  }

  found
}

// Removes each replica, or else has another take over its steps.
fn Reduction.remove_replicas(edit self) {
  for replica in @best.lanes() {
    if @attempt(:replica(replica)) { continue }
    for heir in @best.lanes() {
      if heir != replica and @attempt(:hand_over(replica, heir)) { break }
    }
  }
}

// Calls the replicas A, B and so on, in the order that they act. This too has to be tried, since a
// type may break ties by a replica's number.
fn Reduction.rename_replicas(edit self) {
  for a in 0..@best.lanes().size {
    for b in @best.lanes() {
      if a < b { _ = @attempt(:swap(a, b)) }
    }
  }
}

// Returns true if the cut gave a new best.
fn Reduction.attempt(edit self, cut: Cut) -> Bool {
  for fallback in copy @fallbacks {
    if not @tried.add((cut, fallback)) { continue }
    @best = @play(cut, fallback) else continue
    @tried.clear()
    @opening = none
    return true
  }

  false
}

// Plays the steps that are kept, as far as they're still possible, until they show a problem.
// Returns it if it's smaller than the best.
fn Reduction.play(edit self, cut: Cut, fallback: Fallback) -> Finding<Edit, View>? {
  claim if result is some(found) { found.timeline.delivery == @best.timeline.delivery }

  steps = @best.history.steps.map(step => match step {
    :makes(replica, change) => Step<Edit>.makes(cut.rename(replica), change)
    :receives(replica, source) => Step<Edit>.receives(cut.rename(replica), source)
    :receives_first_state(replica, sender) =>
      Step<Edit>.receives_first_state(cut.rename(replica), cut.rename(sender))
  })

  var lanes = List<Replica>()
  for at, step in steps {
    if cut.removes(at, step) { continue }
    _ = lanes.push_unique(step.event().replica)

    // It takes no step to send a first state.
    if step is :receives_first_state(_, sender) { _ = lanes.push_unique(sender) }
    if fallback is :older_or_first_state and step is :receives(_, source) {
      _ = lanes.push_unique(steps[source].event().replica)
    }
  }

  // With no steps, all that's left to find is a problem at the start. With echoes, a replica can
  // come to disagree with one that takes no part, so a disagreement keeps a second one.
  fewest = if @best.timeline.delivery.echoes and @best.flaw is :disagreement(_) { 2 } else { 1 }

  replicas = max(fewest, 1 + (lanes.max() else @best.flaw.replica()))
  unchanged = if cut is :edits(first, _) | :deliveries(first, _) { first } else { 0 }
  var run = @played_up_to(unchanged, replicas)
  if flaw.of(run) is some(found) { return @if_smaller(run, found) }

  // For each of the old steps, the message that takes the place of its own, if any.
  var stand_ins = List<Source?>()
  var latest = List.filled_by(replicas, replica => {
    if fallback is :older_or_first_state { some(Source.first_state(replica)) } else { none }
  })

  for at, step in steps {
    replica = step.event().replica
    if at < unchanged {
      latest[replica] = :step(at)
      stand_ins.push(latest[replica])
      continue
    }

    is_played = not cut.removes(at, step) and play_if_possible(edit run, step, stand_ins)
    if is_played {
      if flaw.of(run) is some(found) { return @if_smaller(run, found) }
      latest[replica] = :step(run.steps.size - 1)
    }

    has_stand_in = is_played or (fallback is not :nothing and replica < replicas)
    stand_ins.push(if has_stand_in { latest[replica] } else { none })
  }

  // A removal may have left the replicas with different updates, so let them catch up.
  for replica in lanes {
    for at in 0..run.steps.size {
      if not run.timeline.is_news(replica, at) { continue }
      run.play(:receives(replica, at)) catch _ { panic("the oldest news is allowed to arrive") }
      if flaw.of(run) is some(found) { return @if_smaller(run, found) }
    }
  }

  none
}

// Returns a run of the best history's first `count` steps.
fn Reduction.played_up_to(
  edit self,
  count: Size,
  replicas: Size,
) -> Run<State, Edit, Message, View> {
  claim result.timeline.delivery == @best.timeline.delivery

  var run = match @opening.take() {
    some(kept) if kept.timeline.replicas() == replicas and kept.steps.size <= count => kept
    else => Run.new(@behavior, @best.timeline.delivery, replicas)
  }

  for step in @best.history.steps[run.steps.size..count] {
    run.play(step) catch _ { panic("the best history is allowed") }
  }

  if count > 0 { @opening = run }
  run
}

// A finding copies its whole run, and most attempts are no smaller, so they're measured first.
fn Reduction.if_smaller(
  self,
  run: Run<State, Edit, Message, View>,
  found: Flaw<View>,
) -> Finding<Edit, View>? {
  if finding.measure(run.timeline, found) < @best.bulk() { finding.of(run) } else { none }
}

fn play_if_possible<State: Copy + Owned, Edit: Copy + Owned + Equal, Message: Copy + Owned, View: Copy + Owned + Equal>(
  edit run: Run<State, Edit, Message, View>,
  step: Step<Edit>,
  stand_ins: [Source?],
) -> Bool {
  moved: Step<Edit> = match step {
    :makes(_, _) | :receives_first_state(_, _) => step
    :receives(replica, source) => history.receiving(replica, stand_ins[source] else return false)
  }

  run.play(moved) catch _ { return false }
  true
}
