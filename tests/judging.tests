// Judges a history slowly and plainly, from README.md. Unlike the package, it judges every replica
// at every point, and works each list of updates out afresh.

import ../expectations { Reason, Update, UpdateId }
import ../history { History, Step }
import ../run { Behavior }
import ../timeline { Event, Payload }
import ./model
import ./playing

// Returns what an expected view should be given for a replica after these steps.
pub fn given<Edit: Copy + Owned>(
  payload: Payload,
  steps: [Step<Edit>],
  replica: Size,
) -> List<Update<Edit>> {
  events = playing.events(steps)
  model.updates(payload, events, replica).map(at => {
    :makes(author, change) = steps[at] else panic("an update is made by an edit")
    had = model.updates(payload, events[..at], author).map(other => id(events, other))
    Update { author, number: id(events, at).number, change, had: Frozen.of(had) }
  })
}

fn id(events: [Event], at: Size) -> UpdateId {
  author = events[at].replica
  number = events[..=at].count(event => event.replica == author and event.source is none)
  UpdateId { author, number }
}

// After `steps` steps, `replica` shows `view`, which is rejected for this reason.
pub data Rejected<View> { steps: Size, replica: Size, view: View, reason: Reason<View> }

pub fn first_rejected<State: Copy + Owned, Edit: Copy + Owned + Equal, Message: Copy + Owned, View: Copy + Owned + Equal>(
  behavior: Behavior<State, Edit, Message, View>,
  recorded: History<Edit>,
) -> Rejected<View>? {
  for steps, shown in playing.views(behavior, recorded) {
    for replica, view in shown {
      if expected(behavior, recorded.steps[..steps], replica) is some(right) and right != view {
        return Rejected { steps, replica, view, reason: :should_show(right) }
      }
    }

    for rule in behavior.expectations.rules {
      if shown.find_where(view => not rule.accepts(view)) is some(replica) {
        return Rejected { steps, replica, view: shown[replica], reason: :breaks(rule.name) }
      }
    }
  }

  none
}

// Returns how many steps left their replica with an update, and in how many of those the expected
// view had an opinion.
pub fn steps_and_opinions<State: Copy + Owned, Edit: Copy + Owned + Equal, Message: Copy + Owned, View: Copy + Owned + Equal>(
  behavior: Behavior<State, Edit, Message, View>,
  recorded: History<Edit>,
) -> (Int, Int) {
  var steps = 0, opinions = 0
  for at, event in playing.events(recorded.steps) {
    if given(behavior.payload, recorded.steps[..=at], event.replica).is_empty() { continue }
    steps += 1
    if expected(behavior, recorded.steps[..=at], event.replica) is not none { opinions += 1 }
  }

  (steps, opinions)
}

fn expected<State: Copy + Owned, Edit: Copy + Owned + Equal, Message: Copy + Owned, View: Copy + Owned + Equal>(
  behavior: Behavior<State, Edit, Message, View>,
  steps: [Step<Edit>],
  replica: Size,
) -> View? {
  expected_view = try behavior.expectations.view
  expected_view(given(behavior.payload, steps, replica))
}
