// One attempt to make a history smaller: what it cuts, and how it plays the steps that are left.

import ./flaw { Flaw }
import ./history { Step }
import ./run { Run }
import ./timeline { Replica, Source }

internal type StepKind = edits | deliveries

internal fn kind_of<Edit>(step: Step<Edit>) -> StepKind {
  if step is :makes(_, _) { :edits } else { :deliveries }
}

// A way in which a history might be made smaller.
internal type Cut =
  // Every cut sheds the replicas that never act. This one does nothing else.
  | idle_replicas
  // Those of this kind, from the first of these positions to the second.
  | steps(StepKind, Size, Size)
  // All of its steps, and the merges of its first state.
  | replica(Replica)
  // The second replica takes over those of the first.
  | hand_over(Replica, Replica)
  | swap(Replica, Replica)

// Returns how many steps at the start are sure to be played just as they were.
internal fn Cut.unchanged_steps(self) -> Size {
  if self is :steps(_, first, _) { first } else { 0 }
}

fn Cut.removes<Edit>(self, at: Size, step: Step<Edit>) -> Bool {
  match self {
    :steps(kind, first, last) => first <= at <= last and kind_of(step) == kind
    :replica(replica) => step.names(replica)
    :idle_replicas | :hand_over(_, _) | :swap(_, _) => false
  }
}

fn Cut.rename(self, replica: Replica) -> Replica {
  match self {
    :hand_over(a, b) | :swap(a, b) if replica == a => b
    :swap(a, b) if replica == b => a
    else => replica
  }
}

fn Cut.rename_in<Edit: Copy + Owned>(self, step: Step<Edit>) -> Step<Edit> {
  match step {
    :makes(replica, change) => :makes(@rename(replica), change)
    :receives(replica, source) => :receives(@rename(replica), source)
    :receives_first_state(replica, sender) =>
      :receives_first_state(@rename(replica), @rename(sender))
  }
}

// What a step receives when the message that it had received is no longer sent.
internal type Fallback =
  // The sender's state after its step before that one, if it has such a step.
  | older_state
  // Nothing, so the step is lost too.
  | nothing
  // As for `older_state`, but a sender with no such step sends its first state.
  | older_or_first_state

internal type Attempt<Edit: Copy + Owned + Equal> {
  cut: Cut,
  fallback: Fallback,
  // All of the larger history's steps, with their replicas renamed.
  steps: List<Step<Edit>>,
  // The replicas that may take part once the cut is made, in the order that they first do.
  pub readonly lanes: List<Replica>,
}

internal fn Attempt.new(whole: [Step<Edit>], cut: Cut, fallback: Fallback) -> Attempt<Edit> {
  steps = whole.map(step => cut.rename_in(step))
  Attempt { cut, fallback, lanes: lanes_left(steps, cut, fallback), steps }
}

fn lanes_left<Edit>(steps: [Step<Edit>], cut: Cut, fallback: Fallback) -> List<Replica> {
  var lanes = List<Replica>()
  for at, step in steps {
    if cut.removes(at, step) { continue }
    _ = lanes.push_unique(step.event().replica)

    // It takes no step to send a first state.
    if step is :receives_first_state(_, sender) { _ = lanes.push_unique(sender) }
    if fallback is :older_or_first_state and step is :receives(_, source) {
      _ = lanes.push_unique(steps[source].event().replica)
    }
  }

  lanes
}

// Takes a run that has played the cut's unchanged steps, and plays on until it shows a flaw.
internal fn Attempt.play<Edit, State: Copy + Owned, Message: Copy + Owned, View: Copy + Owned + Equal>(
  self,
  edit run: Run<State, Edit, Message, View>,
) -> Flaw<View>? {
  flaw.of(run) else @play_kept_steps(edit run) else @catch_up(edit run)
}

// Plays each step that's kept, if it's still possible.
fn Attempt.play_kept_steps<Edit, State: Copy + Owned, Message: Copy + Owned, View: Copy + Owned + Equal>(
  self,
  edit run: Run<State, Edit, Message, View>,
) -> Flaw<View>? {
  var stand_ins = StandIns.new(@fallback, run.timeline.replicas())
  unchanged = @cut.unchanged_steps()
  for at, step in @steps {
    replica = step.event().replica
    if at < unchanged {
      stand_ins.add_played(replica, at)
    } else if not @cut.removes(at, step)
        and stand_ins.redirect(step) is some(moved)
        and try_to_play(edit run, moved) {
      if flaw.of(run) is some(found) { return found }
      stand_ins.add_played(replica, run.steps.size - 1)
    } else {
      stand_ins.add_lost(replica)
    }
  }

  none
}

// A removal may have left the replicas with different updates, so this delivers what each lacks.
fn Attempt.catch_up<Edit, State: Copy + Owned, Message: Copy + Owned, View: Copy + Owned + Equal>(
  self,
  edit run: Run<State, Edit, Message, View>,
) -> Flaw<View>? {
  for replica in @lanes {
    for at in 0..run.steps.size {
      if not run.timeline.would_add_updates(replica, at) { continue }
      run.play(:receives(replica, at)) catch _ {
        panic("the oldest such message is allowed to arrive")
      }

      if flaw.of(run) is some(found) { return found }
    }
  }

  none
}

fn try_to_play<State: Copy + Owned, Edit: Copy + Owned + Equal, Message: Copy + Owned, View: Copy + Owned + Equal>(
  edit run: Run<State, Edit, Message, View>,
  step: Step<Edit>,
) -> Bool {
  run.play(step) catch _ { return false }
  true
}

// The messages of the smaller history that take the place of the larger one's.
type StandIns {
  fallback: Fallback,
  // This has an item for each of the larger history's steps so far.
  sources: List<Source?> = [],
  // What each replica would send in place of a step that's lost.
  latest: List<Source?>,
}

fn StandIns.new(fallback: Fallback, replicas: Size) -> StandIns {
  latest = List.filled_by(replicas, replica => {
    if fallback is :older_or_first_state { some(Source.first_state(replica)) } else { none }
  })

  StandIns { fallback, latest }
}

// Notes that the next of the larger history's steps is now at this position.
fn StandIns.add_played(edit self, replica: Replica, at: Size) {
  @latest[replica] = :step(at)
  @sources.push(:step(at))
}

// Notes that it's left out. Its replica may have gone too.
fn StandIns.add_lost(edit self, replica: Replica) {
  has_stand_in = @fallback is not :nothing and replica < @latest.size
  @sources.push(if has_stand_in { @latest[replica] } else { none })
}

// Returns a step with the stand-in for any message that it receives, or none if there isn't one.
fn StandIns.redirect<Edit: Copy + Owned>(self, step: Step<Edit>) -> Step<Edit>? {
  :receives(replica, source) = step else return step
  history.receiving<Edit>(replica, try @sources[source])
}
