// Histories for other tests to start from.

import random
import ../divergence { Divergence }
import ../growth { Growth }
import ../run { Behavior, Run }
import ../timeline { Delivery }

// Returns a history on four replicas that's grown until it diverges, and isn't reduced.
pub fn diverging<State: Copy + Owned, Edit: Copy + Owned + Equal, Message: Copy + Owned, View: Copy + Owned + Equal>(
  behavior: Behavior<State, Edit, Message, View>,
  delivery: Delivery,
  seed: Int,
) -> Divergence<Edit, View>? {
  var growth = Growth.new(Run.new(behavior, delivery, 4), random.new(seed))
  growth.explore(8, 2) catch :diverged(found) { return found }
  none
}
