// What the user says that a replica should show.

import ./timeline { Replica }

// Names an update. A2 has the author 0 and the number 2.
pub data UpdateId { author: Replica, number: Size }

// An update, as an expected view is given it.
pub data Update<Edit> {
  author: Replica,
  // Each author's updates count from 1.
  number: Size,
  change: Edit,
  // The updates that its author had when making it, in the order that they were made. It's frozen
  // so that listing a replica's updates, which happens at every step, doesn't copy it.
  had: Frozen<List<UpdateId>>,
}

pub fn Update.id(self) -> UpdateId { UpdateId { author: @author, number: @number } }

internal data Rule<View> { name: Text, accepts: fn(View) -> Bool }

// Why a view is rejected.
internal type Reason<View> = should_show(View) | breaks(Text)

internal data Expectations<Edit, View> {
  view: (fn([Update<Edit>]) -> View?)? = none,
  rules: List<Rule<View>> = [],
}

internal fn Expectations.is_empty(self) -> Bool { @view is none and @rules.is_empty() }
