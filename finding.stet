// A problem of any kind that a history shows, as the search and the reduction see it.

import ./divergence { Divergence }
import ./history { History }
import ./mistake { Mistake }
import ./run { Run }
import ./timeline { Replica, Timeline }

internal type Finding<Edit, View> = diverged(Divergence<Edit, View>) | mistaken(Mistake<Edit, View>)

// Returns the problem that a run's start or latest step brought, if any. A view that's rejected
// comes before a disagreement.
internal fn of<State: Copy + Owned, Edit: Copy + Owned + Equal, Message: Copy + Owned, View: Copy + Owned + Equal>(
  run: Run<State, Edit, Message, View>,
) -> Finding<Edit, View>? {
  claim if run.others_agree() { (result is none) == run.is_sound() }
  claim if result is some(found) { found.timeline().delivery == run.timeline.delivery }

  if mistake.of(run) is some(found) { return :mistaken(found) }
  :diverged(try divergence.of(run))
}

internal fn Finding.history(self) -> read History<Edit> {
  match self {
    :diverged(found) => found.history
    :mistaken(found) => found.history
  }
}

internal fn Finding.timeline(self) -> read Timeline {
  match self {
    :diverged(found) => found.timeline
    :mistaken(found) => found.timeline
  }
}

// Returns the highest replica that it's about.
internal fn Finding.replica(self) -> Replica {
  match self {
    :diverged(found) => found.right
    :mistaken(found) => found.replica
  }
}

internal fn Finding.lanes(self) -> List<Replica> {
  match self {
    :diverged(found) => found.lanes()
    :mistaken(found) => found.lanes()
  }
}

// What "smaller" means, with what matters most first. The last two only make the names tidy.
internal data Bulk {
  edits: Size,
  replicas: Size,
  steps: Size,
  highest_replica: Size,
  lanes: List<Replica>,
}

Bulk is Ordered

internal fn Finding.bulk(self) -> Bulk { measure(@timeline(), @lanes()) }

// Returns the bulk of the problem that `of` would return, without making its report.
internal fn bulk_in<State: Copy + Owned, Edit: Copy + Owned + Equal, Message: Copy + Owned, View: Copy + Owned + Equal>(
  run: Run<State, Edit, Message, View>,
) -> Bulk? {
  timeline = run.timeline
  if run.rejection is some(found) {
    return measure(timeline, timeline.taking_part([found.replica]))
  }

  (left, right) = try run.disagreement()
  measure(timeline, timeline.taking_part([left, right]))
}

fn measure(timeline: Timeline, take lanes: List<Replica>) -> Bulk {
  Bulk {
    edits: timeline.events.count(event => event.source is none),
    replicas: lanes.size,
    steps: timeline.events.size,
    highest_replica: timeline.replicas() - 1,
    lanes,
  }
}
