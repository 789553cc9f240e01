// Turns a finding into the problem that an importer reads. A `Divergence` and a `Mistake` only lay
// a finding out as the fields that importers name, and leave all of the work to it.

import ./drawing
import ./expectations { Rejection }
import ./finding { Finding }
import ./flaw { Disagreement }
import ./history { History }
import ./replicas { Problem }
import ./timeline { Replica }

// After the history's last step, the replicas `left` and `right` have exactly the same updates, and
// show different things.
pub type Divergence<Edit, View> {
  pub readonly history: History<Edit>,
  pub readonly left: Replica,
  pub readonly right: Replica,
  pub readonly left_view: View,
  pub readonly right_view: View,
  // For each step, what its replica showed just after it.
  pub readonly shown: List<View>,
  internal readonly finding: Finding<Edit, View>,
}
  claim identical(@history, @finding.history) and identical(@shown, @finding.shown)
  claim @finding.flaw is :disagreement(found)
    and @left == found.left
    and @right == found.right
    and identical(@left_view, found.left_view)
    and identical(@right_view, found.right_view)

// After the history's last step, `replica` shows `view`, which an expectation rejects.
pub type Mistake<Edit, View> {
  pub readonly history: History<Edit>,
  pub readonly replica: Replica,
  pub readonly view: View,
  // For each step, what its replica showed just after it.
  pub readonly shown: List<View>,
  internal readonly finding: Finding<Edit, View>,
}
  claim identical(@history, @finding.history) and identical(@shown, @finding.shown)
  claim @finding.flaw is :rejection(found)
    and @replica == found.replica
    and identical(@view, found.view)

pub Divergence<Edit: Shown, View: Shown> is Shown {
  fn text(self) -> Text { drawing.draw(@finding) }
}

pub Mistake<Edit: Shown, View: Shown> is Shown {
  fn text(self) -> Text { drawing.draw(@finding) }
}

// Returns the updates that both replicas have, as the positions of the steps that made them.
pub fn Divergence.updates(self) -> List<Size> { @finding.updates() }

// Returns the updates that the replica has, as the positions of the steps that made them.
pub fn Mistake.updates(self) -> List<Size> { @finding.updates() }

// Returns the concurrent pairs among those updates and all that led to them. Two are concurrent if
// neither led to the other, even indirectly.
pub fn Divergence.concurrent(self) -> List<(Size, Size)> {
  claim @finding.are_concurrent(@left, result)

  @finding.concurrent()
}

// Returns the concurrent pairs, as `Divergence.concurrent` does.
pub fn Mistake.concurrent(self) -> List<(Size, Size)> {
  claim @finding.are_concurrent(@replica, result)

  @finding.concurrent()
}

internal fn of<Edit: Copy + Owned, View: Copy + Owned>(
  take finding: Finding<Edit, View>,
) -> Problem<Edit, View> {
  claim match result {
    :diverged(found) => identical(found.finding, finding)
    :wrong_view(found, _) | :broken_rule(found, _) => identical(found.finding, finding)
    else => false
  }

  history = copy finding.history
  shown = copy finding.shown
  match copy finding.flaw {
    :disagreement(Disagreement { left, right, left_view, right_view }) =>
      :diverged(Divergence { history, left, right, left_view, right_view, shown, finding })
    :rejection(Rejection { replica, view, reason }) => {
      mistake = Mistake { history, replica, view, shown, finding }
      match reason {
        :should_show(expected) => :wrong_view(mistake, expected)
        :breaks(name) => :broken_rule(mistake, name)
      }
    }
  }
}
