import ./history { History, Step }
import ./replicas { Subject }
import ./tests/counts { Counts }
import ./tests/expecting
import ./tests/helpers { loose, strict }
import ./tests/histories
import ./tests/lists
import ./tests/registers
import ./tests/samples
import ./tests/sets
import ./tests/tallies
import ./timeline { Delivery }

fn reduced<State: Copy + Owned, Edit: Copy + Owned + Equal + Shown, Message: Copy + Owned, View: Copy + Owned + Equal + Shown>(
  subject: Subject<State, Edit, Message, View>,
  delivery: Delivery,
  large: History<Edit>,
) -> History<Edit> {
  var reduction =
    Reduction.new(subject.behavior, histories.played(subject.behavior, delivery, large))
  reduction.run()
  reduction.best.history
}

test "unrelated edits and replicas go, and the rest are renamed" {
  large = History<Int> {
    replicas: 5,
    steps: [
      :makes(1, 1),
      :receives(4, 0),
      :receives(2, 0),
      :makes(4, 1),
      :makes(2, 2),
      :receives(2, 3),
      :receives(4, 4),
    ],
  }

  expect reduced(samples.last_to_arrive(), strict, large) == History {
    replicas: 2,
    steps: [:makes(0, 1), :makes(1, 2), :receives(1, 0), :receives(0, 1)],
  }
}

test "replicas that only listen give way to the authors" {
  large = History<Int> {
    replicas: 4,
    steps: [
      :makes(0, 1),
      :makes(1, 2),
      :receives(2, 0),
      :receives(2, 1),
      :receives(3, 1),
      :receives(3, 0),
    ],
  }

  small = reduced(samples.last_to_arrive(), strict, large)
  expect small.replicas == 2 and small.steps.size == 4
}

test "an edit stays while a later one depends on it" {
  steps: List<Step<lists.Edit>> = [
    :makes(0, :insert_first),
    :makes(0, :insert_after((1, 0))),
    :makes(0, :insert_first),
    :receives(1, 1),
    :receives(1, 2),
    :receives(1, 0),
  ]

  unordered = Delivery { ..strict, order: :any_order }
  small = reduced(lists.growable_array(:by_number), unordered, History { replicas: 2, steps })
  expect small.steps == [steps[0], steps[1], :receives(1, 1), :receives(1, 0)]
}

test "a merge of a removed step takes the state from before it" {
  large = History<Int> {
    replicas: 2,
    steps: [:makes(0, 1), :makes(0, 2), :receives(1, 1), :receives(0, 2)],
  }

  expect reduced(samples.summed_totals(), strict, large).steps
    == [:makes(0, 2), :receives(1, 0), :receives(0, 1)]
}

fn is_three_from_none_or_four_from_two(ours: Counts, theirs: Counts) -> Bool {
  (counts.total(ours), counts.total(theirs)) is (0, 3) | (2, 4)
}

test "a merge of a removed step goes too, if the state from before it would hide the flaw" {
  add = Step<Int>.makes(0, 1)
  large = History { replicas: 2, steps: [add, add, add, add, :receives(1, 1), :receives(1, 3)] }
  expect reduced(counts.counter(is_three_from_none_or_four_from_two), strict, large).steps
    == [add, add, add, :receives(1, 2)]
}

test "an edit that only gets a state sent gives way to the first state" {
  large = History<Int> {
    replicas: 2,
    steps: [:makes(0, 1), :makes(1, 0), :receives(0, 1), :receives(1, 0)],
  }

  expect reduced(counts.cleared_by_empty_with_idle_edit(), strict, large).steps
    == [:makes(0, 1), :receives_first_state(0, 1), :receives(1, 0)]
}

test "a merge that only gets an empty state sent goes too" {
  large = History<Int> {
    replicas: 2,
    steps: [:receives_first_state(1, 0), :makes(0, 1), :receives(0, 0), :receives(1, 1)],
  }

  expect reduced(counts.cleared_by_empty(), strict, large).steps
    == [:makes(0, 1), :receives_first_state(0, 1), :receives(1, 0)]
}

test "the merges of first states go, with their senders, if the divergence doesn't need them" {
  large = History<Int> {
    replicas: 4,
    steps: [
      :receives_first_state(0, 3),
      :makes(0, 1),
      :receives_first_state(1, 0),
      :receives(1, 1),
      :receives_first_state(1, 2),
      :receives(0, 4),
    ],
  }

  expect reduced(samples.summed_totals(), strict, large)
    == History { replicas: 2, steps: [:makes(0, 1), :receives(1, 0), :receives(0, 1)] }
}

test "a replica that only sends its first state is renamed like any other" {
  large = History<Int> { replicas: 5, steps: [:receives_first_state(2, 4)] }
  expect reduced(samples.wallet(), strict, large)
    == History { replicas: 2, steps: [:receives_first_state(0, 1)] }
}

test "one idle replica stays, if another's echo makes it disagree with that one" {
  actor = each(0..4)
  large = History<Int> { replicas: 5, steps: [:makes(4, 1), :receives_first_state(actor, actor)] }
  expect reduced(samples.wallet(), Delivery { ..strict, echoes: true }, large)
    == History { replicas: 2, steps: [:receives_first_state(0, 0)] }
}

test "a replica that a removal leaves idle goes too" {
  large = History<Int> {
    replicas: 4,
    steps: [
      :makes(0, 2),
      :makes(0, 3),
      :makes(0, 1),
      :receives(1, 1),
      :receives(1, 0),
      :receives(2, 1),
    ],
  }

  unordered = Delivery { ..strict, order: :any_order }
  expect reduced(registers.trusts_the_sender(), unordered, large)
    == History { replicas: 2, steps: [:makes(0, 3), :receives(1, 0), :receives_first_state(1, 0)] }
}

test "idle replicas go even if no step can be removed or renamed" {
  subject = tallies.tally(tallies.own_amount, tallies.wrong_on_replica(_, 1))
  large = History<Int> { replicas: 4, steps: [:makes(0, 1), :receives(1, 0)] }
  expect reduced(subject, strict, large) == History { ..large, replicas: 2 }
}

test "replicas that start apart shed the others" {
  expect reduced(samples.uneven_start(), strict, History<Int> { replicas: 10, steps: [] })
    == History { replicas: 2, steps: [] }
}

test "an edit that can only go once a replica has gone is removed too" {
  large = History<Int> {
    replicas: 4,
    steps: [:makes(1, 2), :makes(2, 2), :receives(2, 0), :receives(0, 1), :receives(0, 2)],
  }

  expect reduced(samples.summed_totals(), strict, large)
    == History { replicas: 2, steps: [:makes(0, 2), :receives(1, 0), :receives(0, 1)] }
}

test "a replica whose edit is needed hands it to another" {
  large = History<sets.Edit> {
    replicas: 3,
    steps: [
      :makes(0, :add(:tea)),
      :receives(1, 0),
      :makes(1, :remove(:tea)),
      :makes(2, :add(:tea)),
      :receives(1, 3),
      :receives(2, 0),
      :receives(2, 2),
    ],
  }

  expect reduced(sets.untagged(), strict, large).replicas == 2
}

test "a delivery is added where that lets an edit go" {
  large = History<Int> {
    replicas: 4,
    steps: [
      :makes(0, 2),
      :makes(0, 2),
      :receives(2, 1),
      :makes(2, 2),
      :receives(3, 0),
      :receives(3, 1),
    ],
  }

  expect reduced(samples.summed_totals(), strict, large).steps
    == [:makes(0, 2), :receives(1, 0), :receives(0, 1)]
}

// Cuts out one step, and the deliveries of whatever is no longer sent.
fn without<Edit: Copy + Owned>(whole: History<Edit>, cut: Size) -> History<Edit> {
  var steps = List<Step<Edit>>(), moved_to = Map<Size, Size>()
  for at, step in whole.steps {
    if at == cut { continue }
    steps.push(match step {
      :makes(_, _) | :receives_first_state(_, _) => step
      :receives(replica, source) => :receives(replica, moved_to.get(source) else continue)
    })

    moved_to[at] = steps.size - 1
  }

  History { replicas: whole.replicas, steps }
}

fn expect_a_full_reduction<State: Copy + Owned, Edit: Copy + Owned + Equal + Shown, Message: Copy + Owned, View: Copy + Owned + Equal + Shown>(
  subject: Subject<State, Edit, Message, View>,
  delivery: Delivery,
  seed: Int,
) {
  large = (histories.grown(subject.behavior, delivery, seed) else return).history
  small = reduced(subject, delivery, large)
  expect reduced(subject, delivery, small) == small
  for cut in 0..small.steps.size {
    expect not (subject.replay(delivery, without(small, cut)) fails :diverged(_))
  }

  // No edit is changed, or made up.
  var unused = large.steps.filter(step => step is :makes(_, _))
  for step in small.steps {
    :makes(_, change) = step else continue
    at = unused.find_where(other => other is :makes(_, original) and original == change)
    unused.remove_range(0, 1 + (at else panic("the edit isn't in the larger history")))
  }
}

test "no further removal keeps a reduced history diverging" (delivery: Delivery, seed: Int) {
  expect_a_full_reduction(samples.counter(), delivery, seed)
  expect_a_full_reduction(samples.last_to_arrive(), delivery, seed)
  expect_a_full_reduction(samples.summed_totals(), delivery, seed)
  expect_a_full_reduction(samples.wallet(), delivery, seed)
  expect_a_full_reduction(tallies.counting_own_states(), delivery, seed)
  expect_a_full_reduction(counts.cleared_by_empty_with_idle_edit(), delivery, seed)
  expect_a_full_reduction(counts.wrong_for_totals(seed.floor_mod(4), 0), delivery, seed)
  expect_a_full_reduction(sets.observed_remove(), delivery, seed)
  expect_a_full_reduction(sets.untagged(), delivery, seed)
  expect_a_full_reduction(lists.growable_array(:by_time_alone), delivery, seed)
  expect_a_full_reduction(registers.trusts_the_sender(), delivery, seed)
}

// A flaw that only shows for a few pairs of states is lost by the slightest change to a history.
test "a history is fully reduced, whichever pairs of states a merge is wrong for" {
  conditions = each(strict, loose)
  delivery = Delivery { ..conditions, echoes: each(false, true) }
  for seed in 0..2000 {
    expect_a_full_reduction(counts.counter(counts.are_unlucky(_, _, seed)), delivery, seed)
  }
}

// This is long enough that quick rounds pass over the few edits that can go.
test "a long history loses a single needless edit, wherever that is" {
  var steps = List.filled(700, Step<Int>.makes(0, 1))
  steps.insert(each(1, 350, 699), :makes(0, 0))
  subject =
    counts.cleared_by_empty_with_idle_edit().with_rule("below 700", expecting.at_most(_, 699))
  found = histories.played(subject.behavior, strict, History { replicas: 1, steps })
  var reduction = Reduction.new(subject.behavior, found)
  expect reduction.would_be_slow(steps.size)
  reduction.run()
  expect reduction.best.history.steps == List.filled(700, Step<Int>.makes(0, 1))
}

test "no further removal keeps a problem of any kind in a reduced history" (
  delivery: Delivery,
  seed: Int,
) {
  subject = expecting.random_subject(seed)
  found = histories.grown(subject.behavior, delivery, seed) else return
  var reduction = Reduction.new(subject.behavior, found)
  reduction.run()
  expect reduction.best.bulk() <= found.bulk()

  small = reduction.best.history
  for cut in 0..small.steps.size {
    subject.replay(delivery, without(small, cut)) catch problem {
      expect problem is :nothing_judged | :impossible_step(_, _)
    }
  }
}
