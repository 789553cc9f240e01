// Grows one random history, and then finishes it in several ways.

import random { Rng }
import ./finding { Finding }
import ./history { Step }
import ./run { Coverage, Run, always_sound }
import ./timeline { Replica, Source }

// How the replicas behave in one history. These are drawn afresh for each, since some bugs need a
// device that's long offline, and others need one that hears everything at once.
data Habits {
  // The chance that the replica which acted last acts again.
  stay: F64,
  // The most deliveries that bring news between two edits.
  news: Size,
  // The most deliveries that bring nothing, such as repeats and first states, around each of those.
  old_news: Size,
  // The side that each replica is on during an outage, when no message passes between the sides.
  sides: List<Size>,
}

internal type Growth<State: Copy + Owned, Edit: Copy + Owned + Equal, Message: Copy + Owned, View: Copy + Owned + Equal> {
  run: Run<State, Edit, Message, View>,
  rng: Rng,
  habits: Habits,
  acting: Replica = 0,
  is_in_outage: Bool = false,
  pub readonly coverage: Coverage = Coverage {},
}
  claim every method { @run.timeline.delivery == old @run.timeline.delivery }

internal fn Growth.new(
  take run: Run<State, Edit, Message, View>,
  take rng: Rng,
) -> Growth<State, Edit, Message, View> {
  var draws = take rng
  replicas = run.timeline.replicas()
  habits = Habits {
    stay: [0.0, 0.6, 0.9][draws.below(3)],
    news: [1, replicas, 2 * replicas, 6 * replicas][draws.below(4)],
    old_news: [0, 1, 2][draws.below(3)],
    sides: List.filled_by(replicas, _ => Size(draws.below(replicas))),
  }

  Growth { run, rng: draws, habits }
}

// Makes up to `edits` edits with some deliveries between them, and with an outage for none, some or
// all of them. From there, it delivers everything else `orders` times over, each time in a random
// order.
internal fn Growth.explore(edit self, edits: Size, orders: Size) fails Finding<Edit, View> {
  claim if succeeds and (old @run).others_agree() { (old @run).is_sound() }
  claim if succeeds and (old @run).others_agree() { always_sound() }
  claim if succeeds { Growth.deliver_everything.calls.size == orders }
  claim if fails found { found.timeline.delivery == @run.timeline.delivery }

  if finding.of(@run) is some(found) { fail found }
  outage_length = @none_some_or_all(edits)
  outage_start = @none_some_or_all(edits - outage_length)
  for turn in 0..edits {
    invariant if (old @run).others_agree() { @run.is_sound() and always_sound() }

    @is_in_outage = outage_start <= turn < outage_start + outage_length
    for _ in 0..@rng.between(0, @habits.news) { _ = @deliver_news(@next_replica()) }
    @deliver_old_news()
    @make_edit()
  }

  @is_in_outage = false

  // Even a history with no edits has first states to deliver.
  if edits == 0 { @deliver_old_news() }

  // The last order needs no copy to come back to.
  for _ in 1..orders {
    branch = copy @run
    @deliver_everything()
    @run = branch
  }

  if orders > 0 { @deliver_everything() }
}

fn Growth.none_some_or_all(edit self, most: Size) -> Size {
  some_of_it = @rng.between(0, most)
  [0, some_of_it, most][@rng.below(3)]
}

fn Growth.next_replica(edit self) -> Replica {
  if not @rng.chance(@habits.stay) { @acting = @rng.below(@run.timeline.replicas()) }
  @acting
}

// Picks one of these messages, from those that an outage doesn't keep from the replica.
fn Growth.pick_message(edit self, replica: Replica, sources: [Source]) -> Source? {
  if not @is_in_outage { return @rng.choice(sources) }
  sides = @habits.sides
  @rng.choice(sources.filter(source => sides[@run.timeline.sender(source)] == sides[replica]))
}

// Makes an edit, unless no replica has one to offer.
fn Growth.make_edit(edit self) fails Finding<Edit, View> {
  claim if succeeds and (old @run).is_sound() { @run.is_sound() and always_sound() }
  claim if fails found { found.timeline.delivery == @run.timeline.delivery }

  first = @next_replica()
  replicas = @run.timeline.replicas()
  for turn in 0..replicas {
    replica = (first + turn) % replicas
    if @rng.choice(@run.offered(replica)) is some(change) {
      @play(:makes(replica, change))
      return
    }
  }
}

// Returns false if no news can reach the replica. Outside an outage, it then has every update.
fn Growth.deliver_news(edit self, replica: Replica) -> Bool fails Finding<Edit, View> {
  claim if succeeds and (old @run).is_sound() { @run.is_sound() and always_sound() }
  claim if fails found { found.timeline.delivery == @run.timeline.delivery }

  source = @pick_message(replica, @run.timeline.news(replica)) else return false
  @play(history.receiving(replica, source))
  @deliver_old_news()
  true
}

fn Growth.deliver_old_news(edit self) fails Finding<Edit, View> {
  claim if succeeds and (old @run).is_sound() { @run.is_sound() and always_sound() }
  claim if fails found { found.timeline.delivery == @run.timeline.delivery }

  for _ in 0..@rng.between(0, @habits.old_news) {
    replica = @next_replica()
    if @pick_message(replica, @run.timeline.old_news(replica)) is some(source) {
      @play(history.receiving(replica, source))
    }
  }
}

fn Growth.deliver_everything(edit self) fails Finding<Edit, View> {
  claim if succeeds and (old @run).is_sound() { @run.is_sound() and always_sound() }
  claim if fails found { found.timeline.delivery == @run.timeline.delivery }

  var behind = List.filled_by(@run.timeline.replicas(), replica => Replica(replica))
  while not behind.is_empty() {
    at = @rng.below(behind.size)
    if not @deliver_news(behind[at]) { _ = behind.swap_remove(at) }
  }
}

fn Growth.play(edit self, step: Step<Edit>) fails Finding<Edit, View> {
  claim if succeeds and (old @run).is_sound() { @run.is_sound() and always_sound() }
  claim if fails found { found.timeline.delivery == @run.timeline.delivery }

  @run.play(step) catch refusal {
    if refusal is :not_offered { panic("an edit has to equal itself, so it can't hold a NaN") }
    panic("deliveries are chosen from those that are allowed")
  }

  if finding.of(@run) is some(found) { fail found }
  @coverage.add(@run.coverage())
}
