// What the user says that a replica should show.

import ./timeline { Replica }

// Names an update. A2 has the author 0 and the number 2.
pub data UpdateId { author: Replica, number: Size }

// An update, as an expected view is given it.
pub data Update<Edit> {
  author: Replica,
  // Each author's updates count from 1.
  number: Size,
  change: Edit,
  // The updates that its author had when making it, in the order that they were made. It's frozen
  // so that all of the replicas' lists, and all copies of a run, share it.
  had: Frozen<List<UpdateId>>,
}

pub fn Update.id(self) -> UpdateId { UpdateId { author: @author, number: @number } }

internal data Rule<View> { name: Text, accepts: fn(View) -> Bool }

spec fn Rule.holds_for(self, views: [View]) -> Bool {
  every view in views { @accepts(view) }
}

// Returns the position of the first view that breaks this rule.
fn Rule.find_broken(self, views: [View]) -> Size? {
  claim (result is none) == @holds_for(views)
  claim if result is some(at) { at < views.size and not @accepts(views[at]) }

  views.find_where(view => not @accepts(view))
}

// Why a view is rejected.
internal type Reason<View> = should_show(View) | breaks(Text)

internal data Rejection<View> { replica: Replica, view: View, reason: Reason<View> }

internal data Expectations<Edit, View> {
  view: (fn([Update<Edit>]) -> View?)? = none,
  rules: List<Rule<View>> = [],
}

internal fn Expectations.is_empty(self) -> Bool { @view is none and @rules.is_empty() }

// Whether a view is the `expected` one, if there is one, and keeps every rule.
internal spec fn Expectations.accept<Edit, View: Equal>(self, expected: View?, view: View) -> Bool {
  (if expected is some(right) { view == right }) and every rule in @rules { rule.accepts(view) }
}

// Whether this is really a reason to reject a view.
internal spec fn Expectations.reject<Edit, View: Equal>(
  self,
  expected: View?,
  view: View,
  reason: Reason<View>,
) -> Bool {
  match reason {
    :should_show(right) => expected is some(given) and identical(given, right) and view != right
    :breaks(name) => any rule in @rules { rule.name == name and not rule.accepts(view) }
  }
}

// Judges the views of the replicas from `first` on, of which the same is `expected`. A wrong view
// comes first, and then each rule in turn. Of the replicas that fail it, the lowest is returned.
internal fn Expectations.judge<Edit, View: Copy + Owned + Equal>(
  self,
  expected: View?,
  views: [View],
  first: Replica,
) -> Rejection<View>? {
  claim (result is none) == every view in views { @accept(expected, view) }
  claim if result is some(found) {
    first <= found.replica < first + views.size
      and identical(found.view, views[found.replica - first])
      and @reject(expected, found.view, found.reason)
  }

  if expected is some(right) and views.find_where(view => view != right) is some(at) {
    return Rejection { replica: first + at, view: views[at], reason: :should_show(right) }
  }

  for rule in @rules {
    if rule.find_broken(views) is some(at) {
      return Rejection { replica: first + at, view: views[at], reason: :breaks(rule.name) }
    }
  }

  none
}
