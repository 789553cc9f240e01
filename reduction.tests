import ./history { History }
import ./replicas { Subject }
import ./tests/lists
import ./tests/samples
import ./timeline { Delivery }

const strict = Delivery { order: :causal, repeats: :no_repeats }

fn reduced<State: Copy + Owned, Edit: Copy + Owned + Equal + Shown, Message: Copy + Owned, View: Copy + Owned + Equal + Shown>(
  subject: Subject<State, Edit, Message, View>,
  delivery: Delivery,
  large: History<Edit>,
) -> History<Edit> {
  subject.replay(delivery, large) catch :diverged(found) {
    var reduction = Reduction { behavior: subject.behavior, best: found }
    reduction.run()
    return reduction.best.history
  }

  panic("the history has to diverge")
}

test "unrelated edits and replicas go, and the rest are renamed" {
  large = History<Int> {
    replicas: 5,
    steps: [
      :makes(1, 1),
      :receives(4, 0),
      :receives(2, 0),
      :makes(4, 1),
      :makes(2, 2),
      :receives(2, 3),
      :receives(4, 4),
    ],
  }

  expect reduced(samples.last_to_arrive(), strict, large) == History {
    replicas: 2,
    steps: [:makes(0, 1), :makes(1, 2), :receives(1, 0), :receives(0, 1)],
  }
}

test "replicas that only listen give way to the authors" {
  large = History<Int> {
    replicas: 4,
    steps: [
      :makes(0, 1),
      :makes(1, 2),
      :receives(2, 0),
      :receives(2, 1),
      :receives(3, 1),
      :receives(3, 0),
    ],
  }

  small = reduced(samples.last_to_arrive(), strict, large)
  expect small.replicas == 2 and small.steps.size == 4
}

test "an edit stays while a later one depends on it" {
  steps: List<Step<lists.Edit>> = [
    :makes(0, :insert_first),
    :makes(0, :insert_after((1, 0))),
    :makes(0, :insert_first),
    :receives(1, 1),
    :receives(1, 2),
    :receives(1, 0),
  ]

  unordered = Delivery { ..strict, order: :any_order }
  small = reduced(lists.growable_array(:by_number), unordered, History { replicas: 2, steps })
  expect small.steps == [steps[0], steps[1], :receives(1, 1), :receives(1, 0)]
}

test "a merge of a removed step takes the state from before it" {
  large = History<Int> {
    replicas: 2,
    steps: [:makes(0, 1), :makes(0, 2), :receives(1, 1), :receives(0, 2)],
  }

  expect reduced(samples.summed_totals(), strict, large).steps
    == [:makes(0, 2), :receives(1, 0), :receives(0, 1)]
}
