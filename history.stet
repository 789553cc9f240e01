// A history as plain data, which a user can read from a report, or write out in a test.

import ./timeline { Event, Replica, Source }

pub type Count = Size where it >= 1

// It takes two to disagree, so a search needs that many. One can be wrong alone.
pub type ReplicaCount = Size where it >= 2

pub type Step<Edit> =
  // The replica makes this edit.
  | makes(Replica, Edit)
  // The replica receives what the step at this position sent: its update, or for a type that
  // merges, its replica's state just after it.
  | receives(Replica, Size)
  // The first replica merges the state that the second one started with. In an echo, they're the
  // same.
  | receives_first_state(Replica, Replica)

// The replicas are numbered from 0 to `replicas - 1`. Steps count from 0 too.
pub data History<Edit> { replicas: Count, steps: List<Step<Edit>> }

internal fn Step.event(self) -> Event {
  claim if self is :makes(replica, _) { result.replica == replica and result.source is none }
  claim if self is :receives(replica, source) {
    result.replica == replica and result.source == :step(source)
  }

  claim if self is :receives_first_state(replica, sender) {
    result.replica == replica and result.source == :first_state(sender)
  }

  match self {
    :makes(replica, _) => Event { replica, source: none }
    :receives(replica, source) => Event { replica, source: :step(source) }
    :receives_first_state(replica, sender) => Event { replica, source: :first_state(sender) }
  }
}

internal fn Step.names(self, replica: Replica) -> Bool {
  event = @event()
  event.replica == replica or event.source == :first_state(replica)
}

internal fn receiving<Edit>(replica: Replica, source: Source) -> Step<Edit> {
  match source {
    :step(at) => :receives(replica, at)
    :first_state(sender) => :receives_first_state(replica, sender)
  }
}
