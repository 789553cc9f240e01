import random
import ./expectations { Expectations }
import ./history { History }
import ./run { Behavior }
import ./tests/expecting
import ./tests/helpers { loose, strict }
import ./tests/judging
import ./tests/model
import ./tests/playing
import ./tests/samples
import ./timeline { Delivery, Event, Order, Payload }

fn nothing(_replica: Replica) -> Int { 0 }
fn announce(state: Int) -> Int? { state }
fn one_edit(_state: Int) -> List<Int> { [0] }
fn perform(edit _state: Int, _change: Int) -> Int { 0 }
fn receive(edit _state: Int, _message: Int) -> Int? { 0 }
fn view(state: Int) -> Int { state }

// Grows a history on three replicas, for a type that can't diverge.
fn grown(
  payload: Payload,
  delivery: Delivery,
  seed: Int,
  orders: Size = 2,
  edits: Size = 5,
) -> Run<Int, Int, Int, Int> {
  behavior = Behavior { payload, start: nothing, announce, edits: one_edit, perform, receive, view }
  var growth = Growth.new(Run.new(behavior, delivery, 3), random.new(seed))
  growth.explore(edits, orders)
  growth.run
}

test "a history is allowed by the model, and ends with every update everywhere" (
  payload: Payload,
  delivery: Delivery,
  seed: Int,
) {
  events = grown(payload, delivery, seed).timeline.events
  expect every at, event in events { model.allows(payload, delivery, events[..at], event) }
  expect every replica in 0..3 { model.updates(payload, events, replica).size == 5 }
}

// Returns some conditions, and those that are just stricter in one way.
fn each_loosening() -> (Delivery, Delivery) {
  each(
    (Delivery { ..strict, order: :per_sender }, strict),
    (Delivery { ..strict, order: :any_order }, Delivery { ..strict, order: :per_sender }),
    (Delivery { ..strict, repeats: :back_to_back }, strict),
    (Delivery { ..strict, repeats: :any_time }, Delivery { ..strict, repeats: :back_to_back }),
  )
}

test "histories use all the freedom that the conditions give" {
  payload = each(Payload.all)
  (given, stricter) = each_loosening()
  expect any seed in 0..20 {
    events = grown(payload, given, seed).timeline.events
    any at, event in events {
      not is_first_state(event) and not model.allows(payload, stricter, events[..at], event)
    }
  }
}

fn is_first_state(event: Event) -> Bool { event.source is some(:first_state(_)) }

test "first states use all the freedom that the conditions give" {
  (given, stricter) = each_loosening()
  expect any seed in 0..50 {
    events = grown(:states, given, seed).timeline.events
    any at, event in events {
      is_first_state(event) and not model.allows(:states, stricter, events[..at], event)
    }
  }
}

test "each first state reaches each other replica, when it has any number of updates" {
  delivery = Delivery { order: each(Order.all), repeats: :no_repeats }
  var meetings = Set<(Event, Size)>()
  for seed in 0..2000 {
    events = grown(:states, delivery, seed, edits: 3).timeline.events
    for at, event in events {
      if is_first_state(event) {
        meetings.add((event, model.updates(:states, events[..at], event.replica).size))
      }
    }
  }

  // There are six pairs of replicas, and the receiver has from none to all three of the updates.
  expect meetings.size == 6 * 4
}

test "first states are delivered even in histories with no edits" {
  expect any seed in 0..10 {
    grown(:states, strict, seed, edits: 0).timeline.events.any(is_first_state)
  }
}

fn is_echo_at(events: [Event], at: Size) -> Bool { model.is_echo(events, events[at]) }

test "echoes use all the freedom that the conditions give" {
  payload = each(Payload.all)
  (given, stricter) = each_loosening()
  expect any seed in 0..100 {
    events = grown(payload, Delivery { ..given, echoes: true }, seed).timeline.events
    any at, event in events {
      is_echo_at(events, at)
        and not model.allows(payload, Delivery { ..stricter, echoes: true }, events[..at], event)
    }
  }
}

// An echo after three later edits is rare, so these histories are longer than the others.
test "each replica's edits come back at once, after one or more of its later edits, or never" {
  payload = each(Payload.all)
  delivery = Delivery { order: each(Order.all), repeats: :no_repeats, echoes: true }
  var fates = Set<(Replica, Int?)>()
  for seed in 0..1000 {
    events = grown(payload, delivery, seed, orders: 1, edits: 12).timeline.events
    for at, event in events {
      if event.source is not none { continue }
      echo = events.find(Event { replica: event.replica, source: :step(at) })
      fates.add((event.replica, echo.map(back => events[at + 1..back].count(it => it == event))))
    }
  }

  expect every replica in 0..3 {
    fates.has((replica, none)) and every later in 0..4 { fates.has((replica, some(later))) }
  }
}

test "each first state comes back to its replica, when that has any number of updates" {
  delivery = Delivery { order: each(Order.all), repeats: :no_repeats, echoes: true }
  var meetings = Set<(Replica, Size)>()
  for seed in 0..2000 {
    events = grown(:states, delivery, seed, edits: 3).timeline.events
    for at, event in events {
      if is_first_state(event) and is_echo_at(events, at) {
        meetings.add((event.replica, model.updates(:states, events[..at], event.replica).size))
      }
    }
  }

  expect meetings.size == 3 * 4
}

fn sources(events: [Event], replica: Replica) -> List<Size> {
  events.filter(event => event.replica == replica).filter_map(event => {
    if event.source is some(:step(source)) { some(source) } else { none }
  })
}

test "any waiting update may be the next to arrive, and any old one may come again" {
  var firsts = Set<Int>(), lasts = Set<Int>()
  for seed in 0..3000 {
    events = grown(:updates, loose, seed).timeline.events
    arrived = sources(events, 0)
    oldest_first = Set.of(arrived).keys().sorted()
    if oldest_first.size < 5 { continue }

    firsts.add(try oldest_first.find(arrived[0]))
    last = arrived[arrived.size - 1]
    if arrived.count(source => source == last) > 1 { lasts.add(try oldest_first.find(last)) }
  }

  expect firsts.size == 5 and lasts.size == 5
}

test "some histories are all offline, and in some every replica hears of each edit before the next" {
  payload = each(Payload.all)
  histories = List.filled_by(100, seed => grown(payload, strict, seed).timeline.events)
  expect histories.any(events => events[..5].all(event => event.source is none))
  expect histories.any(events => every at, event in events {
    if event.source is none {
      every replica in 1..3 {
        model.updates(payload, events[..at], replica) == model.updates(payload, events[..at], 0)
      }
    }
  })
}

// A stretch of a history in which no message passes between the sides, and which no such message
// could lengthen. It may have edits before it, and after it.
data Separation { events: List<Event>, is_first: Bool, is_last: Bool }

fn separations(events: [Event], sides: [Int]) -> List<Separation> {
  stretches = events.split_where(event => {
    event.source is some(source) and sides[model.sender(events, source)] != sides[event.replica]
  })

  with_edits = stretches.filter(stretch => stretch.any(event => event.source is none))
  List.filled_by(with_edits.size, at => Separation {
    events: with_edits[at],
    is_first: at == 0,
    is_last: at == with_edits.size - 1,
  })
}

// Whether each side makes its share of 30 edits, while the replicas that share one stay in touch.
fn Separation.is_long(self, sides: [Int]) -> Bool {
  every replica, side in sides {
    own = @events.filter(event => sides[event.replica] == side)
    own.count(event => event.source is none) >= 30 / Set.of(sides).size
      and (sides.count(other => other == side) == 1
        or own.count(event => event.replica == replica and event.source is not none) >= 5)
  }
}

// The rarest of these comes up about once in 500 histories.
test "replicas are split in every way for half of a history's edits, early, late or throughout" {
  payload = each(Payload.all)
  delivery = Delivery { order: each(:causal, :any_order), repeats: :any_time }
  histories = List.filled_by(
    4000,
    seed => grown(payload, delivery, seed, orders: 0, edits: 60).timeline.events,
  )
  for sides in [[0, 1, 2], [0, 0, 1], [0, 1, 0], [0, 1, 1]] {
    long = histories.flat_map(events => separations(events, sides)).filter(it => it.is_long(sides))
    expect Set.of(long.map(found => (found.is_first, found.is_last))).size == 4
  }
}

// The run that's left is the last of the orders, so asking for one more shows the next.
test "each order delivers the same edits, and the orders differ" {
  payload = each(Payload.all)
  delivery = Delivery { order: each(Order.all), repeats: :no_repeats }
  var varied = 0
  for seed in 0..10 {
    branch = grown(payload, delivery, seed, orders: 0).steps
    endings = List.filled_by(4, more => grown(payload, delivery, seed, orders: more + 1).steps)
    for steps in endings {
      expect steps[..branch.size] == branch
      expect steps[branch.size..].all(step => step is not :makes(_, _))
    }

    if endings.any(steps => steps != endings[0]) { varied += 1 }
  }

  // A few histories leave so little to deliver that their orders come out the same.
  expect varied >= 7
}

fn growing(
  behavior: Behavior<Int, Int, Int, Int>,
  delivery: Delivery,
  seed: Int,
) -> Growth<Int, Int, Int, Int> {
  Growth.new(Run.new(behavior, delivery, 4), random.new(seed))
}

fn blank(_state: Int) -> Int { 0 }

// Views don't steer the growth. So with them hidden, the same history is grown to its end, and the
// model can say where it should have stopped.
test "growth stops at the first disagreement of any pair, in whichever order that comes" (
  delivery: Delivery,
  seed: Int,
) {
  subject =
    [samples.last_to_arrive(), samples.summed_totals(), samples.counter()][seed.floor_mod(3)]
  var growth = growing(subject.behavior, delivery, seed)
  for orders in 1..=2 {
    var blind = growing(Behavior { ..subject.behavior, view: blank }, delivery, seed)
    blind.explore(3, orders)
    whole = History { replicas: 4, steps: blind.run.steps }
    if playing.steps_to_disagree(subject.behavior, whole) is some(count) {
      expect growth.explore(3, 2) fails found and found.history.steps == whole.steps[..count]
      return
    }
  }

  expect growth.explore(3, 2) succeeds
}

test "growth counts every comparison" (payload: Payload, delivery: Delivery, seed: Int) {
  behavior = Behavior { payload, start: nothing, announce, edits: one_edit, perform, receive, view }
  var growth = growing(behavior, delivery, seed)
  growth.explore(3, 1)
  expect growth.coverage.comparisons
    == playing.comparisons(payload, History { replicas: 4, steps: growth.run.steps })
}

test "growth stops at the first view that's rejected, unless a disagreement comes sooner" (
  delivery: Delivery,
  seed: Int,
) {
  behavior = expecting.random_subject(seed).behavior
  var growth = growing(behavior, delivery, seed)
  for orders in 1..=2 {
    var blind =
      growing(Behavior { ..behavior, view: blank, expectations: Expectations {} }, delivery, seed)
    blind.explore(3, orders)
    whole = History { replicas: 4, steps: blind.run.steps }
    rejected = judging.first_rejected(behavior, whole)?.steps
    if [rejected, playing.steps_to_disagree(behavior, whole)].filter_map(count => count).min()
        is some(count) {
      expect growth.explore(3, 2) fails found
        and found.history.steps == whole.steps[..count]
        and (found.flaw is :rejection(_)) == (rejected == count)
      return
    }
  }

  expect growth.explore(3, 2) succeeds
}

test "expectations that hold leave the history as it was, and every judgment is counted" (
  order: Order,
  seed: Int,
) {
  delivery = Delivery { order, repeats: :no_repeats }
  subject = samples.counter()
    .with_expected_view(expecting.sum_of_some(_, 2))
    .with_rule("never negative", expecting.at_least(_, 0))
  var plain = growing(samples.counter().behavior, delivery, seed)
  var judged = growing(subject.behavior, delivery, seed)
  plain.explore(5, 1)
  judged.explore(5, 1)
  expect judged.run.steps == plain.run.steps
  expect (judged.coverage.judgments, judged.coverage.opinions)
    == judging.steps_and_opinions(subject.behavior, History { replicas: 4, steps: plain.run.steps })
}
