// Tests whether the replicas of a mergeable data type agree, and show what they should.

pub module

import ./expectations { Rule }
import ./finding
import ./growth { Growth }
import ./history
import ./problem
import ./run { Behavior, Coverage, Run }
import ./search { Search }
import ./timeline

pub type Replica = timeline.Replica
pub type Delivery = timeline.Delivery
pub type Order = timeline.Order
pub type Repeats = timeline.Repeats
pub type Refusal = timeline.Refusal
pub type ReplicaCount = history.ReplicaCount
pub type Count = history.Count
pub type Options = search.Options
pub type Step<Edit> = history.Step<Edit>
pub type History<Edit> = history.History<Edit>
pub type Update<Edit> = expectations.Update<Edit>
pub type UpdateId = expectations.UpdateId
pub type Divergence<Edit, View> = problem.Divergence<Edit, View>
pub type Mistake<Edit, View> = problem.Mistake<Edit, View>

// A data type to be tested. Make one with `merging` or `applying`.
pub type Subject<State: Copy + Owned, Edit: Copy + Owned + Equal + Shown, Message: Copy + Owned, View: Copy + Owned + Equal + Shown> {
  internal behavior: Behavior<State, Edit, Message, View>,
}

// What was tried without finding a problem. A comparison is of two replicas that had the same
// updates, and at least one. A judgment is a step after which its replica had an update, and some
// expectation answered.
pub data Agreement { histories: Int, comparisons: Int, judgments: Int = 0 }

pub type Problem<Edit, View> =
  | diverged(Divergence<Edit, View>)
  // A replica didn't show this view, which was expected of it.
  | wrong_view(Mistake<Edit, View>, View)
  // A replica's view broke the rule with this name.
  | broken_rule(Mistake<Edit, View>, Text)
  // There are no expectations, and no two replicas ever had the same updates, apart from none at
  // all, so nothing was tested.
  | nothing_compared
  // One of the expectations never answered for a replica that had an update.
  | nothing_judged
  // The step at this position in a history that was given to `replay` can't happen.
  | impossible_step(Size, Refusal)

Problem<Edit: Shown, View: Shown> is Shown {
  fn text(self) -> Text {
    match self {
      :diverged(found) => "{found}"
      :wrong_view(found, _) | :broken_rule(found, _) => "{found}"
      :nothing_compared =>
        "Nothing was compared, since no two replicas came to hold the same updates."
      :nothing_judged =>
        "Nothing was judged, since an expectation never answered for a replica that had an update."
      :impossible_step(position, refusal) => "Step {position} can't happen: {refusal.explanation}."
    }
  }
}

// Describes a type whose replicas send each other their whole states, from their first ones on.
// - `start` returns a replica's first state, given its number.
// - `edits` lists the edits that are possible in a state. No other edit is ever made.
// - `perform` makes an edit.
// - `merge` folds another replica's state into this one, or with echoes, one of its own.
// - `view` returns what a replica shows, which is all that's compared.
pub fn merging<State: Copy + Owned, Edit: Copy + Owned + Equal + Shown, View: Copy + Owned + Equal + Shown>(
  take start: fn(Replica) -> State,
  take edits: fn(State) -> List<Edit>,
  take perform: fn(edit State, Edit),
  take merge: fn(edit State, State),
  take view: fn(State) -> View,
) -> Subject<State, Edit, State, View> {
  Subject {
    behavior: Behavior {
      payload: :states,
      start,
      announce: send_state,
      edits,
      perform: perform_and_send(_, _, perform),
      receive: merge_and_send(_, _, merge),
      view,
    },
  }
}

// Describes a type whose replicas send each other single updates, such as operations or deltas.
// `start`, `edits` and `view` are as for `merging`.
// - `perform` makes an edit on this replica, and returns the update that the others will get.
// - `apply` takes in another replica's update. With echoes, it's given this replica's own too.
pub fn applying<State: Copy + Owned, Edit: Copy + Owned + Equal + Shown, Message: Copy + Owned, View: Copy + Owned + Equal + Shown>(
  take start: fn(Replica) -> State,
  take edits: fn(State) -> List<Edit>,
  take perform: fn(edit State, Edit) -> Message,
  take apply: fn(edit State, Message),
  take view: fn(State) -> View,
) -> Subject<State, Edit, Message, View> {
  Subject {
    behavior: Behavior {
      payload: :updates,
      start,
      announce: send_nothing,
      edits,
      perform,
      receive: apply_and_send_nothing(_, _, apply),
      view,
    },
  }
}

// Returns this type with an expected view. That's given the updates that a replica has, each once
// and in the order that they were made, and returns what it should show, or none if it has no
// opinion.
pub fn Subject.with_expected_view(
  take self,
  take expected: fn([Update<Edit>]) -> View?,
) -> Subject<State, Edit, Message, View> {
  require @behavior.expectations.view is none, "a type has only one expected view"

  var subject = take self
  subject.behavior.expectations.view = expected
  subject
}

// Returns this type with one more rule, which `accepts` the views that a replica may show. If a
// view breaks several rules, the one that was added first is reported.
pub fn Subject.with_rule(
  take self,
  take name: Text,
  take accepts: fn(View) -> Bool,
) -> Subject<State, Edit, Message, View> {
  var subject = take self
  subject.behavior.expectations.rules.push(Rule { name, accepts })
  subject
}

// Looks for a history that these conditions allow, in which a replica fails an expectation or two
// disagree, and fails with the smallest one that it can find.
pub fn Subject.check(self, delivery: Delivery, options: Options = Options {}) -> ignorable Agreement
    fails Problem<Edit, View> uses nothing {
  // Success means that no view was ever rejected and no two replicas ever disagreed, in as many
  // histories as were asked for.
  claim if succeeds { run.always_sound() and @has_tested(result) }
  claim if succeeds {
    Growth.explore.calls.size == result.histories == options.histories
  }

  claim if fails :diverged(found) { found.finding.timeline.delivery == delivery }
  claim if fails :wrong_view(found, expected) {
    found.finding.timeline.delivery == delivery and found.view != expected
  }

  claim if fails :broken_rule(found, _) { found.finding.timeline.delivery == delivery }

  coverage = Search { behavior: @behavior, delivery, options }.run() catch found {
    fail problem.of(found)
  }

  @agreement(options.histories, coverage)
}

// Plays one history, such as one that used to fail, and judges and compares the replicas at its
// start and after each step.
pub fn Subject.replay(self, delivery: Delivery, recorded: History<Edit>) -> ignorable Agreement
    fails Problem<Edit, View> uses nothing {
  claim if succeeds { run.always_sound() and @has_tested(result) }
  claim if succeeds {
    Run.play.calls.size == recorded.steps.size and Run.play never failed
  }

  claim if fails :diverged(found) { found.finding.timeline.delivery == delivery }
  claim if fails :wrong_view(found, expected) {
    found.finding.timeline.delivery == delivery and found.view != expected
  }

  claim if fails :broken_rule(found, _) { found.finding.timeline.delivery == delivery }

  var played = Run.new(@behavior, delivery, recorded.replicas), coverage = Coverage {}
  if finding.of(played) is some(found) { fail problem.of(found) }
  for position, step in recorded.steps {
    played.play(step) catch refusal { fail :impossible_step(position, refusal) }
    if finding.of(played) is some(found) { fail problem.of(found) }
    coverage.add(played.coverage())
  }

  @agreement(1, coverage)
}

spec fn Subject.has_tested(self, agreement: Agreement) -> Bool {
  if @behavior.expectations.is_empty() {
    agreement.comparisons > 0
  } else {
    agreement.judgments > 0
  }
}

// Returns the result of histories that showed no problem, or fails if they tested too little.
fn Subject.agreement(self, histories: Int, coverage: Coverage) -> Agreement
    fails Problem<Edit, View> {
  if @behavior.expectations.is_empty() {
    if coverage.comparisons == 0 { fail :nothing_compared }
  } else if coverage.judgments == 0
      or (@behavior.expectations.view is not none and coverage.opinions == 0) {
    fail :nothing_judged
  }

  Agreement { histories, comparisons: coverage.comparisons, judgments: coverage.judgments }
}

fn send_state<State: Copy + Owned>(state: State) -> State? { state }
fn send_nothing<State, Message: Owned>(_state: State) -> Message? { none }

fn perform_and_send<State: Copy + Owned, Edit>(
  edit state: State,
  change: Edit,
  perform: fn(edit State, Edit),
) -> State {
  perform(edit state, change)
  state
}

fn merge_and_send<State: Copy + Owned>(
  edit state: State,
  other: State,
  merge: fn(edit State, State),
) -> State? {
  merge(edit state, other)
  state
}

fn apply_and_send_nothing<State, Message: Owned>(
  edit state: State,
  update: Message,
  apply: fn(edit State, Message),
) -> Message? {
  apply(edit state, update)
  none
}
