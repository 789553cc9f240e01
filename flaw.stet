// What can be wrong at one point of a history.

import ./expectations { Rejection }
import ./run { Run }
import ./timeline { Replica, Timeline }

internal type Flaw<View> = rejection(Rejection<View>) | disagreement(Disagreement<View>)

internal data Disagreement<View> {
  left: Replica,
  right: Replica,
  left_view: View,
  right_view: View,
}

// Returns the flaw that a run's start or latest step brought, if any. A view that's rejected comes
// before a disagreement.
internal fn of<State: Copy + Owned, Edit: Copy + Owned + Equal, Message: Copy + Owned, View: Copy + Owned + Equal>(
  run: Run<State, Edit, Message, View>,
) -> Flaw<View>? {
  claim if run.others_agree() { (result is none) == run.is_sound() }
  claim (result is some(:rejection(_))) == (run.rejection is not none)
  claim if result is some(:rejection(found)) { identical(run.rejection, some(found)) }
  claim if result is some(:disagreement(found)) {
    identical(found.left_view, run.views[found.left])
      and identical(found.right_view, run.views[found.right])
  }

  if run.rejection is some(found) { return :rejection(found) }
  (left, right) = try run.disagreement()
  :disagreement(Disagreement {
    left,
    right,
    left_view: run.views[left],
    right_view: run.views[right],
  })
}

// Returns the highest replica that it's about. If there are two, they have the same updates.
internal fn Flaw.replica(self) -> Replica {
  match self {
    :rejection(found) => found.replica
    :disagreement(found) => found.right
  }
}

// Returns the replicas that a drawing of it needs, if it comes at the end of this timeline.
internal fn Flaw.lanes(self, timeline: Timeline) -> List<Replica> {
  match self {
    :rejection(found) => timeline.taking_part([found.replica])
    :disagreement(found) => timeline.taking_part([found.left, found.right])
  }
}
