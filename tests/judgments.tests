// Checks replays that have expectations against the plain model of judging.

import ../expectations { Reason }
import ../replicas { Agreement, Delivery, History, Mistake, Problem }
import ./expecting { random_subject }
import ./judging { Rejected }
import ./playing

// Returns the report of a wrong view or a broken rule, and what it says in the model's terms.
pub fn mistake_in<Edit: Copy + Owned, View: Copy + Owned>(
  problem: Problem<Edit, View>,
) -> (Mistake<Edit, View>, Rejected<View>)? {
  (found, reason) = match problem {
    :wrong_view(found, expected) => (found, Reason.should_show(expected))
    :broken_rule(found, name) => (found, Reason<View>.breaks(name))
    else => return none
  }

  (
    found,
    Rejected { steps: found.history.steps.size, replica: found.replica, view: found.view, reason },
  )
}

test "a replay stops at the first problem of any replica, or else counts every judgment" (
  delivery: Delivery,
  seed: Int,
) {
  subject = random_subject(seed)
  behavior = subject.behavior
  given = playing.random_history(behavior.payload, delivery, seed.floor_mod(13), seed)
  disagreement = playing.steps_to_disagree(behavior, given)
  (steps, opinions) = judging.steps_and_opinions(behavior, given)
  if judging.first_rejected(behavior, given) is some(first)
      and first.steps <= (disagreement else first.steps) {
    expect subject.replay(delivery, given) fails problem
      and mistake_in(problem) is some((found, rejected))
      and rejected == first
      and found.history == History { ..given, steps: given.steps[..first.steps] }
  } else if disagreement is some(count) {
    expect subject.replay(delivery, given) fails :diverged(found)
      and found.history.steps.size == count
  } else if steps == 0 or (behavior.expectations.view is not none and opinions == 0) {
    expect subject.replay(delivery, given) fails :nothing_judged
  } else {
    expect subject.replay(delivery, given) == Agreement {
      histories: 1,
      comparisons: playing.comparisons(behavior.payload, given),
      judgments: if behavior.expectations.rules.is_empty() { opinions } else { steps },
    }
  }
}
