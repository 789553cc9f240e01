import random
import ./run { Behavior }
import ./tests/model
import ./timeline { Delivery, Order, Payload }

fn nothing(_replica: Replica) -> Int { 0 }
fn one_edit(_state: Int) -> List<Int> { [0] }
fn perform(edit _state: Int, _change: Int) -> Int { 0 }
fn receive(edit _state: Int, _message: Int) -> Int? { 0 }
fn view(state: Int) -> Int { state }

// Grows a history of five edits on three replicas, for a type that can't diverge.
fn grown(
  payload: Payload,
  delivery: Delivery,
  seed: Int,
  orders: Size = 2,
) -> Run<Int, Int, Int, Int> {
  behavior = Behavior { payload, start: nothing, edits: one_edit, perform, receive, view }
  var growth = Growth.new(Run.new(behavior, delivery, 3), random.new(seed))
  growth.explore(5, orders)
  growth.run
}

test "a history is allowed by the model, and ends with every update everywhere" (
  payload: Payload,
  delivery: Delivery,
  seed: Int,
) {
  events = grown(payload, delivery, seed).timeline.events
  expect every at, event in events { model.allows(payload, delivery, events[..at], event) }
  expect every replica in 0..3 { model.updates(payload, events, replica).size == 5 }
}

test "histories use all the freedom that the conditions give" {
  payload = each(Payload.all)
  strict = Delivery { order: :causal, repeats: :no_repeats }
  (given, stricter) = each(
    (Delivery { ..strict, order: :per_sender }, strict),
    (Delivery { ..strict, order: :any_order }, Delivery { ..strict, order: :per_sender }),
    (Delivery { ..strict, repeats: :back_to_back }, strict),
    (Delivery { ..strict, repeats: :any_time }, Delivery { ..strict, repeats: :back_to_back }),
  )

  expect any seed in 0..20 {
    events = grown(payload, given, seed).timeline.events
    any at, event in events { not model.allows(payload, stricter, events[..at], event) }
  }
}

// The run that's left is the last of the orders, so asking for one more shows the next.
test "each order delivers the same edits, and the orders differ" {
  payload = each(Payload.all)
  delivery = Delivery { order: each(Order.all), repeats: :no_repeats }
  var varied = 0
  for seed in 0..10 {
    branch = grown(payload, delivery, seed, orders: 0).steps
    endings = List.filled_by(4, more => grown(payload, delivery, seed, orders: more + 1).steps)
    for steps in endings {
      expect steps[..branch.size] == branch
      expect steps[branch.size..].all(step => step is :receives(_, _))
    }

    if endings.any(steps => steps != endings[0]) { varied += 1 }
  }

  // A few histories leave so little to deliver that their orders come out the same.
  expect varied >= 7
}
