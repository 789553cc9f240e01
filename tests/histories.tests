// Findings for other tests to start from.

import random
import ../finding { Finding }
import ../growth { Growth }
import ../history { History }
import ../run { Behavior, Run }
import ../timeline { Delivery }

// Returns a history on four replicas that's grown until it shows a flaw, and isn't reduced.
pub fn grown<State: Copy + Owned, Edit: Copy + Owned + Equal, Message: Copy + Owned, View: Copy + Owned + Equal>(
  behavior: Behavior<State, Edit, Message, View>,
  delivery: Delivery,
  seed: Int,
) -> Finding<Edit, View>? {
  var growth = Growth.new(Run.new(behavior, delivery, 4), random.new(seed))
  growth.explore(8, 2) catch found { return found }
  none
}

// Plays a history as far as its first flaw, which it has to have.
pub fn played<State: Copy + Owned, Edit: Copy + Owned + Equal, Message: Copy + Owned, View: Copy + Owned + Equal>(
  behavior: Behavior<State, Edit, Message, View>,
  delivery: Delivery,
  recorded: History<Edit>,
) -> Finding<Edit, View> {
  var run = Run.new(behavior, delivery, recorded.replicas)
  for step in recorded.steps {
    if finding.of(run) is some(found) { return found }
    run.play(step)
  }

  finding.of(run) else panic("the history has to show a flaw")
}
