// The report of a history in which two replicas disagree.

import ./concurrency
import ./drawing
import ./history { History }
import ./rules
import ./run { Run }
import ./timeline { Replica, Timeline }

// After the history's last step, the replicas `left` and `right` have exactly the same updates, and
// show different things.
pub type Divergence<Edit, View> {
  pub readonly history: History<Edit>,
  pub readonly left: Replica,
  pub readonly right: Replica,
  pub readonly left_view: View,
  pub readonly right_view: View,
  // For each step, what its replica showed just after it.
  pub readonly shown: List<View>,
  internal readonly timeline: Timeline,
}
  // The history is the timeline's, so its conditions allow it.
  claim @history.steps.size == @timeline.events.size
  claim every at, step in @history.steps { step.event() == @timeline.events[at] }

  claim @left != @right and @left_view != @right_view
  claim every update: Int {
    rules.has_update(@timeline.payload, @timeline.events, @left, update)
      == rules.has_update(@timeline.payload, @timeline.events, @right, update)
  }

pub Divergence<Edit: Shown, View: Shown> is Shown {
  fn text(self) -> Text { drawing.draw_divergence(self) }
}

// Returns the report for a run whose latest step made two replicas disagree, and otherwise none.
internal fn of<State: Copy + Owned, Edit: Copy + Owned + Equal, Message: Copy + Owned, View: Copy + Owned + Equal>(
  run: Run<State, Edit, Message, View>,
) -> Divergence<Edit, View>? {
  claim if run.others_agree() { (result is none) == run.agrees() }
  claim if result is some(found) { found.timeline.delivery == run.timeline.delivery }
  claim if result is some(found) {
    identical(found.history.steps, run.steps)
      and identical(found.shown, run.shown)
      and identical(found.left_view, run.views[found.left])
      and identical(found.right_view, run.views[found.right])
  }

  (left, right) = try run.disagreement()
  Divergence {
    history: History { replicas: run.timeline.replicas(), steps: run.steps },
    left,
    right,
    left_view: run.views[left],
    right_view: run.views[right],
    shown: run.shown,
    timeline: run.timeline,
  }
}

// Returns the updates that both replicas have, as the positions of the steps that made them.
pub fn Divergence.updates(self) -> List<Size> { @timeline.updates(@left) }

// Returns the concurrent pairs among those updates and all that led to them. Two are concurrent if
// neither led to the other, even indirectly.
pub fn Divergence.concurrent(self) -> List<(Size, Size)> {
  claim every a: Size, b: Size {
    result.has((a, b))
      == (a < b
        and rules.is_involved(@timeline.payload, @timeline.events, @left, a)
        and rules.is_involved(@timeline.payload, @timeline.events, @left, b)
        and not rules.leads_to(@timeline.events, a, b))
  }

  concurrency.pairs(@timeline.events, concurrency.involved(@timeline.events, @updates()))
}

internal fn Divergence.lanes(self) -> List<Replica> { @timeline.taking_part([@left, @right]) }
