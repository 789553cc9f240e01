// A history that ends in a flaw of either kind. It's what the search finds, the reduction makes
// smaller, and a report draws.

import ./concurrency
import ./flaw { Flaw }
import ./history { History }
import ./rules
import ./run { Run }
import ./timeline { Replica, Timeline }

internal type Finding<Edit, View> {
  pub readonly history: History<Edit>,
  // For each step, what its replica showed just after it.
  pub readonly shown: List<View>,
  pub readonly timeline: Timeline,
  pub readonly flaw: Flaw<View>,
}
  // The history is the timeline's, so its conditions allow it.
  claim @history.steps.size == @timeline.events.size
  claim every at, step in @history.steps { step.event() == @timeline.events[at] }

  claim if @flaw is :rejection(found) and found.reason is :should_show(expected) {
    found.view != expected
  }
  claim if @flaw is :disagreement(found) {
    found.left != found.right
      and found.left_view != found.right_view
      and rules.have_same_updates(@timeline.payload, @timeline.events, found.left, found.right)
  }

// Returns the finding for a run whose start or latest step brought a flaw, and otherwise none.
internal fn of<State: Copy + Owned, Edit: Copy + Owned + Equal, Message: Copy + Owned, View: Copy + Owned + Equal>(
  run: Run<State, Edit, Message, View>,
) -> Finding<Edit, View>? {
  claim if run.others_agree() { (result is none) == run.is_sound() }
  claim if result is some(found) { found.timeline.delivery == run.timeline.delivery }
  claim if result is some(found) {
    identical(found.history.steps, run.steps)
      and identical(found.shown, run.shown)
      and identical(flaw.of(run), some(found.flaw))
  }

  Finding {
    flaw: try flaw.of(run),
    history: History { replicas: run.timeline.replicas(), steps: run.steps },
    shown: run.shown,
    timeline: run.timeline,
  }
}

internal fn Finding.lanes(self) -> List<Replica> { @flaw.lanes(@timeline) }
internal fn Finding.updates(self) -> List<Size> { @timeline.updates(@flaw.replica()) }

internal fn Finding.concurrent(self) -> List<(Size, Size)> {
  claim @are_concurrent(@flaw.replica(), result)

  concurrency.pairs(@timeline.events, concurrency.involved(@timeline.events, @updates()))
}

// Whether these are exactly the concurrent pairs among a replica's updates and all that led to
// them.
internal spec fn Finding.are_concurrent(self, replica: Replica, pairs: [(Size, Size)]) -> Bool {
  every a: Size, b: Size {
    pairs.has((a, b))
      == (a < b
        and rules.is_involved(@timeline.payload, @timeline.events, replica, a)
        and rules.is_involved(@timeline.payload, @timeline.events, replica, b)
        and not rules.leads_to(@timeline.events, a, b))
  }
}

// What "smaller" means, with what matters most first. The last two only make the names tidy.
internal data Bulk {
  edits: Size,
  replicas: Size,
  steps: Size,
  highest_replica: Size,
  lanes: List<Replica>,
}

Bulk is Ordered

internal fn Finding.bulk(self) -> Bulk { measure(@timeline, @flaw) }

// Returns the bulk of a history that has this timeline, and ends in this flaw.
internal fn measure<View>(timeline: Timeline, flaw: Flaw<View>) -> Bulk {
  lanes = flaw.lanes(timeline)
  Bulk {
    edits: timeline.events.count(event => event.source is none),
    replicas: lanes.size,
    steps: timeline.events.size,
    highest_replica: timeline.replicas() - 1,
    lanes,
  }
}
