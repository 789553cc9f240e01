// The report of a history in which a replica shows what an expectation rejects.

import ./concurrency
import ./drawing
import ./expectations { Reason }
import ./history { History }
import ./rules
import ./run { Run }
import ./timeline { Replica, Timeline }

// After the history's last step, `replica` shows `view`, which an expectation rejects.
pub type Mistake<Edit, View> {
  pub readonly history: History<Edit>,
  pub readonly replica: Replica,
  pub readonly view: View,
  // For each step, what its replica showed just after it.
  pub readonly shown: List<View>,
  internal readonly reason: Reason<View>,
  internal readonly timeline: Timeline,
}
  // The history is the timeline's, so its conditions allow it.
  claim @history.steps.size == @timeline.events.size
  claim every at, step in @history.steps { step.event() == @timeline.events[at] }

  claim if @reason is :should_show(expected) { @view != expected }

pub Mistake<Edit: Shown, View: Shown> is Shown {
  fn text(self) -> Text { drawing.draw_mistake(self) }
}

// Returns the report for a run whose start or latest step brought a view that an expectation
// rejects, and otherwise none.
internal fn of<State: Copy + Owned, Edit: Copy + Owned + Equal, Message: Copy + Owned, View: Copy + Owned + Equal>(
  run: Run<State, Edit, Message, View>,
) -> Mistake<Edit, View>? {
  claim (result is none) == (run.rejection is none)
  claim if result is some(found) { found.timeline.delivery == run.timeline.delivery }
  claim if result is some(found) {
    identical(found.history.steps, run.steps)
      and identical(found.shown, run.shown)
      and run.rejection is some(rejection)
      and found.replica == rejection.replica
      and identical(found.view, rejection.view)
      and identical(found.reason, rejection.reason)
  }

  rejection = try run.rejection
  Mistake {
    history: History { replicas: run.timeline.replicas(), steps: run.steps },
    replica: rejection.replica,
    view: rejection.view,
    shown: run.shown,
    reason: rejection.reason,
    timeline: run.timeline,
  }
}

// Returns the updates that the replica has, as the positions of the steps that made them.
pub fn Mistake.updates(self) -> List<Size> { @timeline.updates(@replica) }

// Returns the concurrent pairs among those updates and all that led to them. Two are concurrent if
// neither led to the other, even indirectly.
pub fn Mistake.concurrent(self) -> List<(Size, Size)> {
  claim every a: Size, b: Size {
    result.has((a, b))
      == (a < b
        and rules.is_involved(@timeline.payload, @timeline.events, @replica, a)
        and rules.is_involved(@timeline.payload, @timeline.events, @replica, b)
        and not rules.leads_to(@timeline.events, a, b))
  }

  concurrency.pairs(@timeline.events, concurrency.involved(@timeline.events, @updates()))
}

internal fn Mistake.lanes(self) -> List<Replica> { @timeline.taking_part([@replica]) }
