// Tries many histories, from small ones to large.

import random
import ./finding { Finding }
import ./growth { Growth }
import ./history { Count, ReplicaCount }
import ./reduction { Reduction }
import ./run { Behavior, Coverage, Run, always_sound }
import ./timeline { Delivery }

// How hard to look.
pub data Options {
  histories: Count = 1000,
  // The most replicas and edits in one history.
  replicas: ReplicaCount = 4,
  edits: Count = 20,
  // How many times each history's outstanding updates are delivered, each time in a random order.
  orders: Count = 3,
  seed: Int = 0,
}

internal data Search<State: Copy + Owned, Edit: Copy + Owned + Equal, Message: Copy + Owned, View: Copy + Owned + Equal> {
  behavior: Behavior<State, Edit, Message, View>,
  delivery: Delivery,
  options: Options,
}

// Returns how much was tested, if no problem was found.
internal fn Search.run(self) -> Coverage fails Finding<Edit, View> {
  claim if succeeds { always_sound() }
  claim if succeeds { Growth.explore.calls.size == @options.histories }
  claim if fails found { found.timeline.delivery == @delivery }

  var coverage = Coverage {}
  for index in 0..@options.histories {
    more = @explore(index, @options.edits) catch found { fail @smallest(found) }
    coverage.add(more)
  }

  coverage
}

// Removing steps can get stuck, as when an edit names a position or an id that the removal changes.
// So this searches again, among histories with no more edits, and reduces all that fail.
fn Search.smallest(self, take first: Finding<Edit, View>) -> Finding<Edit, View> {
  claim if first.timeline.delivery == @delivery { result.timeline.delivery == @delivery }

  var best = @reduced(first)
  for index in 0..@options.histories {
    _ = @explore(index, best.bulk().edits) catch found {
      rival = @reduced(found)
      if rival.bulk() < best.bulk() { best = rival }
      continue
    }
  }

  best
}

fn Search.reduced(self, take found: Finding<Edit, View>) -> Finding<Edit, View> {
  var reduction = Reduction.new(@behavior, found)
  reduction.run()
  reduction.best
}

// The histories grow with their index. The last has `most_edits` edits, and all of the replicas.
fn Search.explore(self, index: Size, most_edits: Size) -> Coverage fails Finding<Edit, View> {
  require index < @options.histories
  claim if succeeds { always_sound() }
  claim if fails found { found.timeline.delivery == @delivery }
  claim Growth.explore.calls.size == 1
  claim before Run.new(_, delivery, replicas) {
    delivery == @delivery and replicas <= @options.replicas
  }

  claim before Growth.explore(_, edits, orders) {
    edits <= most_edits and orders == @options.orders
  }

  var rng = random.stream(@options.seed, index)
  edits = most_edits.mul_div(index + 1, @options.histories, :ceiling)
    else panic("it's at most most_edits")
  is_last = index == @options.histories - 1
  replicas = if is_last { @options.replicas } else { rng.between(2, @options.replicas) }
  var growth = Growth.new(Run.new(@behavior, @delivery, replicas), rng)
  growth.explore(edits, @options.orders)
  growth.coverage
}
