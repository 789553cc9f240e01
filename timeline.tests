import random
import ./tests/model

fn makes(replica: Replica) -> Event { Event { replica, source: none } }
fn gets(replica: Replica, source: Size) -> Event { Event { replica, source: :step(source) } }

fn gets_first_state(replica: Replica, sender: Replica) -> Event {
  Event { replica, source: :first_state(sender) }
}

fn after(
  payload: Payload,
  order: Order,
  repeats: Repeats,
  events: [Event],
  echoes: Bool = false,
) -> Timeline {
  var timeline = Timeline(payload, Delivery { order, repeats, echoes }, 3)
  for event in events { timeline.record(event) }
  timeline
}

test "an update only overtakes its author's earlier one if any order is allowed" {
  order = each(Order.all)
  timeline = after(:updates, order, :any_time, [makes(0), makes(0)])
  expect timeline.refusal(gets(1, 0)) is none
  expect (timeline.refusal(gets(1, 1)) == :out_of_order) == (order is not :any_order)
}

test "only causal order holds a reply back until what it replies to has arrived" {
  order = each(Order.all)
  timeline = after(:updates, order, :any_time, [makes(0), gets(1, 0), makes(1)])
  expect (timeline.refusal(gets(2, 2)) == :out_of_order) == (order is :causal)
}

test "a state can be skipped, but only arrives after a newer one if any order is allowed" {
  order = each(Order.all)
  timeline = after(:states, order, :any_time, [makes(0), makes(0), gets(1, 1)])
  expect timeline.updates(1) == [0, 1]
  expect (timeline.refusal(gets(1, 0)) == :out_of_order) == (order is not :any_order)
}

test "only causal order stops a state that has already come by way of a third replica" {
  order = each(Order.all)
  timeline = after(:states, order, :any_time, [makes(0), gets(1, 0), gets(2, 1)])
  expect (timeline.refusal(gets(2, 0)) == :out_of_order) == (order is :causal)
}

test "only causal order stops a first state that has already come by way of a third replica" {
  order = each(Order.all)
  timeline = after(:states, order, :any_time, [gets_first_state(1, 0), gets(2, 0)])
  expect (timeline.refusal(gets_first_state(2, 0)) == :out_of_order) == (order is :causal)
}

test "a message comes again only when the conditions allow it" {
  repeats = each(Repeats.all)
  var timeline = after(each(Payload.all), each(Order.all), repeats, [makes(0), gets(1, 0)])
  expect (timeline.refusal(gets(1, 0)) == :repeated) == (repeats is :no_repeats)
  timeline.record(makes(1))
  expect (timeline.refusal(gets(1, 0)) == :repeated) == (repeats is not :any_time)
}

test "a replica only receives what another one has sent" {
  timeline = after(:updates, :any_order, :any_time, [makes(0), gets(1, 0)])
  expect timeline.refusal(gets(2, 1)) == :not_sent and timeline.refusal(gets(2, 2)) == :not_sent
  expect timeline.refusal(gets(0, 0)) == :own_message
  expect timeline.refusal(makes(3)) == :no_such_replica
}

test "an echo may come after other steps, but only skips one if it's a state or in any order" {
  payload = each(Payload.all)
  order = each(Order.all)
  events = [makes(0), makes(0), gets(1, 0), makes(2), gets(0, 3), makes(0)]
  timeline = after(payload, order, :no_repeats, events, echoes: true)
  expect timeline.refusal(gets(0, 0)) is none
  expect timeline.refusal(gets(0, each(1, 5)))
    == if payload is :states or order is :any_order { none } else { some(Refusal.out_of_order) }
}

test "an echo may come at once if those before it have come" {
  events = [makes(0), makes(0), gets(0, 0), makes(2), gets(0, 3), gets(0, 1), makes(0)]
  timeline = after(each(Payload.all), each(Order.all), :no_repeats, events, echoes: true)
  expect timeline.refusal(gets(0, 6)) is none
}

test "a first state may come back after its replica's edits, if the type merges" {
  payload = each(Payload.all)
  timeline = after(payload, each(Order.all), :no_repeats, [makes(0)], echoes: true)
  expect timeline.refusal(gets_first_state(0, 0))
    == if payload is :states { none } else { some(Refusal.not_sent) }
}

test "a state's echo only comes after a later echo if any order is allowed" {
  order = each(Order.all)
  echo = each(gets(0, 0), gets_first_state(0, 0))
  timeline = after(:states, order, :any_time, [makes(0), makes(0), gets(0, 1)], echoes: true)
  expect (timeline.refusal(echo) == :out_of_order) == (order is not :any_order)
}

test "in any order, an update's echo may come after a later one" {
  timeline = after(:updates, :any_order, :any_time, [makes(0), makes(0), gets(0, 1)], echoes: true)
  expect timeline.refusal(gets(0, 0)) is none
}

test "an echo may be repeated after a reply has ended the others" {
  events = [makes(0), gets(0, 0), makes(0), gets(1, 0), gets(1, 2), makes(1), gets(0, 5), makes(0)]
  timeline = after(:updates, :causal, :any_time, events, echoes: true)
  expect timeline.refusal(gets(0, each(2, 7))) == :out_of_order
  expect timeline.refusal(gets(0, 0)) is none
}

test "only causal order stops an echo once a reply to it has arrived" {
  order = each(Order.all)
  events = [makes(0), gets(1, 0), makes(1), gets(0, 2)]
  timeline = after(each(Payload.all), order, :any_time, events, echoes: true)
  expect (timeline.refusal(gets(0, 0)) == :out_of_order) == (order is :causal)
}

test "an echo comes again only when the conditions allow it" {
  repeats = each(Repeats.all)
  var timeline =
    after(each(Payload.all), each(Order.all), repeats, [makes(0), gets(0, 0)], echoes: true)
  expect (timeline.refusal(gets(0, 0)) == :repeated) == (repeats is :no_repeats)
  timeline.record(makes(0))
  expect (timeline.refusal(gets(0, 0)) == :repeated) == (repeats is not :any_time)
}

test "holding as many updates isn't holding the same ones" {
  timeline = after(:updates, :any_order, :any_time, [makes(0), makes(1), gets(2, 0)])
  expect not timeline.have_same_updates(0, 1) and timeline.have_same_updates(0, 2)
}

test "it allows exactly what the model allows" (payload: Payload, delivery: Delivery, seed: u32) {
  var timeline = Timeline(payload, delivery, 3), rng = random.new(seed)
  for _ in 0..12 {
    var allowed = List<Event>()
    for replica in 0..3 {
      expect timeline.updates(replica) == model.updates(payload, timeline.events, replica)
      arrivals = List.filled_by(12, source => gets(replica, source))
        + List.filled_by(3, sender => gets_first_state(replica, sender))
      for event in [makes(replica)].list() + arrivals {
        is_allowed = model.allows(payload, delivery, timeline.events, event)
        expect (timeline.refusal(event) is none) == is_allowed
        if is_allowed { allowed.push(event) }
      }
    }

    for replica in 0..3 {
      sources = allowed.filter(event => event.replica == replica).filter_map(event => event.source)
      offered = timeline.news(replica) + timeline.old_news(replica)
      expect offered.size == sources.size and Set.of(offered) == Set.of(sources)
      has_all =
        timeline.updates(replica).size == timeline.events.count(event => event.source is none)
      expect timeline.news(replica).is_empty() == has_all

      steps = List.filled_by(timeline.events.size, at => Size(at))
      oldest = steps.find_where(at => timeline.would_add_updates(replica, at))
      expect timeline.news(replica).first() == oldest.map(at => Source.step(at))
    }

    timeline.record(try rng.choice(allowed))
  }
}
