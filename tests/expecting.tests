// Expectations for the sample types, and what tests of them share.

import replicas { Delivery, History, Order, Repeats, Update }

pub const strict = Delivery { order: :causal, repeats: :no_repeats }

pub fn any_delivery() -> Delivery {
  Delivery { order: each(Order.all), repeats: each(Repeats.all) }
}

// Returns how many edits, replicas and steps a history has.
pub fn size<Edit>(found: History<Edit>) -> (Int, Int, Int) {
  (found.steps.count(step => step is :makes(_, _)), found.replicas, found.steps.size)
}

pub fn sum(updates: [Update<Int>]) -> Int? { updates.sum(update => update.change) }
pub fn no_opinion(_updates: [Update<Int>]) -> Int? { none }

pub fn at_least(view: Int, least: Int) -> Bool { view >= least }
pub fn at_most(view: Int, most: Int) -> Bool { view <= most }
pub fn other_than(view: Int, banned: Int) -> Bool { view != banned }
