// Plays a history slowly and plainly, and compares every pair of replicas after every step. It
// calls the type's functions and the model, and none of the package's bookkeeping.

import random
import ../history { History, Step }
import ../run { Behavior }
import ../timeline { Delivery, Event, Payload }
import ./model

pub fn events<Edit>(steps: [Step<Edit>]) -> List<Event> {
  steps.map(step => match step {
    :makes(replica, _) => Event { replica, source: none }
    :receives(replica, source) => Event { replica, source: :step(source) }
    :receives_first_state(replica, sender) => Event { replica, source: :first_state(sender) }
  })
}

// Returns what each replica shows at the start, and then after each step.
pub fn views<State: Copy + Owned, Edit: Copy + Owned + Equal, Message: Copy + Owned, View: Copy + Owned + Equal>(
  behavior: Behavior<State, Edit, Message, View>,
  recorded: History<Edit>,
) -> List<List<View>> {
  var states = List.filled_by(recorded.replicas, replica => behavior.start(replica))
  first_sent = states.map(state => behavior.announce(state))
  var sent = List<Message?>()
  var shown: List<List<View>> = [states.map(state => behavior.view(state))]
  for step in recorded.steps {
    match step {
      :makes(replica, change) => {
        if not behavior.edits(states[replica]).has(change) { panic("the edit isn't on offer") }
        sent.push(behavior.perform(edit states[replica], change))
      }
      :receives(replica, source) => {
        message = copy (sent[source] else panic("nothing was sent"))
        sent.push(behavior.receive(edit states[replica], message))
      }
      :receives_first_state(replica, sender) => {
        message = first_sent[sender] else panic("nothing was sent")
        sent.push(behavior.receive(edit states[replica], message))
      }
    }

    shown.push(states.map(state => behavior.view(state)))
  }

  shown
}

// Returns how many steps it takes for any two replicas with the same updates to disagree.
pub fn steps_to_disagree<State: Copy + Owned, Edit: Copy + Owned + Equal, Message: Copy + Owned, View: Copy + Owned + Equal>(
  behavior: Behavior<State, Edit, Message, View>,
  recorded: History<Edit>,
) -> Size? {
  happened = events(recorded.steps)
  for count, shown in views(behavior, recorded) {
    held = holdings(behavior.payload, happened[..count], recorded.replicas)
    for a in 0..recorded.replicas {
      for b in 0..a {
        if held[a] == held[b] and shown[a] != shown[b] { return count }
      }
    }
  }

  none
}

// After each step, its replica is compared with each other one that has the same updates.
pub fn comparisons<Edit>(payload: Payload, recorded: History<Edit>) -> Int {
  happened = events(recorded.steps)
  var total = 0
  for at, event in happened {
    held = holdings(payload, happened[..=at], recorded.replicas)
    own = held[event.replica]
    if not own.is_empty() { total += held.count(other => other == own) - 1 }
  }

  total
}

fn holdings(payload: Payload, happened: [Event], replicas: Size) -> List<List<Size>> {
  List.filled_by(replicas, replica => model.updates(payload, happened, replica))
}

// Returns a history that the model allows, for a type that always offers the edits 1 and 2.
pub fn random_history(payload: Payload, delivery: Delivery, size: Size, seed: Int) -> History<Int> {
  var rng = random.new(seed), steps = List<Step<Int>>()
  replicas = rng.between(2, 4)
  while steps.size < size {
    replica = rng.below(replicas)
    if rng.chance(if steps.is_empty() { 0.7 } else { 0.1 }) {
      steps.push(:makes(replica, rng.between(1, 2)))
      continue
    }

    step: Step<Int> = if steps.is_empty() or rng.chance(0.2) {
      :receives_first_state(replica, rng.below(replicas))
    } else {
      :receives(replica, rng.below(steps.size))
    }

    if model.allows(payload, delivery, events(steps), events([step])[0]) { steps.push(step) }
  }

  History { replicas, steps }
}
