// Checks replays and reports that have expectations against the plain model of judging.

import ../expectations { Reason }
import ../replicas { Agreement, Delivery, History, Mistake, Options, Problem, Subject }
import ./counts
import ./expecting { at_least, random_subject, sum }
import ./jam
import ./judging { Rejected }
import ./model
import ./playing
import ./samples

fn mistake_in<Edit: Copy + Owned, View: Copy + Owned>(
  problem: Problem<Edit, View>,
) -> (Mistake<Edit, View>, Rejected<View>)? {
  (found, reason) = match problem {
    :wrong_view(found, expected) => (found, Reason.should_show(expected))
    :broken_rule(found, name) => (found, Reason<View>.breaks(name))
    else => return none
  }

  (
    found,
    Rejected { steps: found.history.steps.size, replica: found.replica, view: found.view, reason },
  )
}

test "a replay stops at the first problem of any replica, or else counts every judgment" (
  delivery: Delivery,
  seed: Int,
) {
  subject = random_subject(seed)
  behavior = subject.behavior
  given = playing.random_history(behavior.payload, delivery, seed.floor_mod(13), seed)
  disagreement = playing.steps_to_disagree(behavior, given)
  (steps, opinions) = judging.steps_and_opinions(behavior, given)
  if judging.first_rejected(behavior, given) is some(first)
      and first.steps <= (disagreement else first.steps) {
    expect subject.replay(delivery, given) fails problem
      and mistake_in(problem) is some((found, rejected))
      and rejected == first
      and found.history == History { ..given, steps: given.steps[..first.steps] }
  } else if disagreement is some(count) {
    expect subject.replay(delivery, given) fails :diverged(found)
      and found.history.steps.size == count
  } else if steps == 0 or (behavior.expectations.view is not none and opinions == 0) {
    expect subject.replay(delivery, given) fails :nothing_judged
  } else {
    expect subject.replay(delivery, given) == Agreement {
      histories: 1,
      comparisons: playing.comparisons(behavior.payload, given),
      judgments: if behavior.expectations.rules.is_empty() { opinions } else { steps },
    }
  }
}

fn expect_a_true_report<State: Copy + Owned, Edit: Copy + Owned + Equal + Shown, Message: Copy + Owned, View: Copy + Owned + Equal + Shown>(
  subject: Subject<State, Edit, Message, View>,
  delivery: Delivery,
  seed: Int,
) {
  options = Options { histories: 20, edits: 10, seed }
  subject.check(delivery, options) catch problem {
    expect subject.check(delivery, options) fails again and "{again}" == "{problem}"
    if problem is :diverged(found) {
      expect judging.first_rejected(subject.behavior, found.history) is none
      expect subject.replay(delivery, found.history) fails again and "{again}" == "{problem}"
      return
    }

    (found, rejected) = mistake_in(problem) else panic("it's neither a mistake nor a disagreement")
    expect judging.first_rejected(subject.behavior, found.history) == rejected
    expect subject.replay(delivery, found.history) fails again and "{again}" == "{problem}"

    payload = subject.behavior.payload
    events = playing.events(found.history.steps)
    expect every at, event in events { model.allows(payload, delivery, events[..at], event) }

    shown = playing.views(subject.behavior, found.history)
    expect found.shown == List.filled_by(events.size, at => shown[at + 1][events[at].replica])

    expect found.updates() == model.updates(payload, events, found.replica)
    expect found.concurrent() == model.concurrent(payload, events, found.replica)
  }
}

test "a report on any expectations of a counter is true" (delivery: Delivery, seed: Int) {
  expect_a_true_report(random_subject(seed), delivery, seed)
}

test "a report on the sample mistakes is true" (delivery: Delivery, seed: Int) {
  expect_a_true_report(samples.stock().with_rule("never negative", at_least(_, 0)), delivery, seed)
  expect_a_true_report(jam.two_phase().with_expected_view(jam.additions_win), delivery, seed)
  expect_a_true_report(counts.cleared_by_empty().with_expected_view(sum), delivery, seed)
}
