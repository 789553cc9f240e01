// The lists that an expected view is given. They're kept from step to step, since making one afresh
// takes far longer than most expected views do.

import ./expectations { Update }
import ./history { Step }
import ./lemmas
import ./rules
import ./timeline { Event, Payload, Replica, Timeline }

internal type Holdings<Edit: Copy + Owned> {
  // The update that each step made, if any.
  pub readonly made: List<Update<Edit>?>,
  pub readonly replicas: List<Holding<Edit>>,
}

// One replica's updates, oldest first, and the steps that made them.
internal type Holding<Edit: Copy + Owned> {
  pub readonly updates: List<Update<Edit>> = [],
  steps: List<Size> = [],
}
  claim @updates.size == @steps.size
  claim every i in 1..@steps.size { @steps[i - 1] < @steps[i] }

// Whether each replica's list has just the updates that it has after these events.
internal spec fn Holdings.describe(self, payload: Payload, events: [Event]) -> Bool {
  opaque
  @made.size == events.size and every replica, held in @replicas {
    held.is_from(@made) and every step: Size {
      held.steps.has(step) == rules.has_update(payload, events, replica, step)
    }
  }
}

// Whether each update is the one that its step made.
spec fn Holding.is_from(self, made: [Update<Edit>?]) -> Bool {
  every i, step in @steps {
    step < made.size and made[step] is some(update) and identical(update, @updates[i])
  }
}

internal fn Holdings.new(replicas: Size) -> Holdings<Edit> {
  claim every payload: Payload { result.describe(payload, []) }

  Holdings { made: [], replicas: List.filled(replicas, Holding<Edit> {}) }
}

// Takes in the step that the timeline has just recorded.
internal fn Holdings.follow(edit self, step: Step<Edit>, timeline: Timeline) {
  require timeline.events.last() == step.event()

  spec before = timeline.events[..timeline.events.size - 1]
  claim if (old self).describe(timeline.payload, before) {
    @describe(timeline.payload, timeline.events)
  }

  replica = step.event().replica
  edit held = @replicas[replica]
  @made.push(held.next_update(step))
  match step {
    :makes(_, _) => held.add(@made.size - 1, @made)
    :receives(_, source) if timeline.payload is :updates => held.add(source, @made)
    :receives(_, _) => held.refill(timeline, replica, @made)
    :receives_first_state(_, _) => {}
  }

  prove timeline.events == before + [step.event()]
  proof lemmas.received_after(before, step.event())
  proof lemmas.heard_after(before, step.event())
}

// Returns the update that this replica's step is about to make, if it's an edit.
fn Holding.next_update(self, step: Step<Edit>) -> Update<Edit>? {
  :makes(author, change) = step else return none
  had = @updates.map(update => update.id())
  number = 1 + (had.last_where(id => id.author == author)?.number else 0)
  Update { author, number, change, had: Frozen.of(had) }
}

fn Holding.add(edit self, step: Size, made: [Update<Edit>?]) {
  claim every other: Size {
    @steps.has(other) == (other == step or (old @steps).has(other))
  }

  claim if (old self).is_from(made) { @is_from(made) }

  at = @steps.partition_point(other => other < step)
  if @steps.get(at) == step { return }
  @updates.insert(at, made[step] else panic("an update is made by an edit"))
  @steps.insert(at, step)
}

// A state can bring many updates, and listing them all is quicker than inserting each.
fn Holding.refill(edit self, timeline: Timeline, replica: Replica, made: [Update<Edit>?]) {
  claim every step: Size {
    @steps.has(step) == rules.has_update(timeline.payload, timeline.events, replica, step)
  }

  claim if (old self).is_from(made) { @is_from(made) }

  steps = timeline.updates(replica)
  if steps == @steps { return }
  @updates = steps.map(step => made[step] else panic("an update is made by an edit"))
  @steps = steps
}
