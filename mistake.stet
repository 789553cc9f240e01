// The report of a history in which a replica shows what an expectation rejects.

import ./concurrency
import ./drawing
import ./expectations { Reason }
import ./history { History }
import ./run { Run }
import ./timeline { Replica, Timeline }

// After the history's last step, `replica` shows `view`, which an expectation rejects.
pub type Mistake<Edit, View> {
  pub readonly history: History<Edit>,
  pub readonly replica: Replica,
  pub readonly view: View,
  // For each step, what its replica showed just after it.
  pub readonly shown: List<View>,
  internal readonly reason: Reason<View>,
  internal readonly timeline: Timeline,
}

pub Mistake<Edit: Shown, View: Shown> is Shown {
  fn text(self) -> Text { drawing.draw_mistake(self) }
}

// Returns the report for a run whose start or latest step brought a view that an expectation
// rejects, and otherwise none.
internal fn of<State: Copy + Owned, Edit: Copy + Owned + Equal, Message: Copy + Owned, View: Copy + Owned + Equal>(
  run: Run<State, Edit, Message, View>,
) -> Mistake<Edit, View>? {
  (replica, reason) = try run.rejection()
  Mistake {
    history: History { replicas: run.timeline.replicas(), steps: run.steps },
    replica,
    view: run.views[replica],
    shown: run.shown,
    reason,
    timeline: run.timeline,
  }
}

// Returns the updates that the replica has, as the positions of the steps that made them.
pub fn Mistake.updates(self) -> List<Size> { @timeline.updates(@replica) }

// Returns the pairs of those updates that were made without knowing of each other, even indirectly.
pub fn Mistake.concurrent(self) -> List<(Size, Size)> {
  concurrency.pairs(@timeline.events, @updates())
}

internal fn Mistake.lanes(self) -> List<Replica> { @timeline.taking_part([@replica]) }
