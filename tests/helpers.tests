// What many tests share: delivery conditions, and the size of a history.

import replicas { Delivery, History, Order, Repeats }

pub const strict = Delivery { order: :causal, repeats: :no_repeats }
pub const loose = Delivery { order: :any_order, repeats: :any_time }

// Runs the test once for each order with each kind of repeat, all without echoes.
pub fn any_delivery() -> Delivery {
  Delivery { order: each(Order.all), repeats: each(Repeats.all) }
}

// Returns how many edits, replicas and steps a history has.
pub fn size<Edit>(found: History<Edit>) -> (Int, Int, Int) {
  (found.steps.count(step => step is :makes(_, _)), found.replicas, found.steps.size)
}
