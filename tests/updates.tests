// What an expected view is given. It can't keep a log, so it gives that away by when it answers.

import replicas { Agreement, Delivery, History, Replica, Subject, Update, UpdateId }

fn empty(_replica: Replica) -> List<Char> { [] }
fn letters(_items: List<Char>) -> List<Char> { ['x', 'y', 'z'] }
fn add(edit items: List<Char>, item: Char) { _ = items.push_unique(item) }
fn sorted(items: List<Char>) -> List<Char> { items.sorted() }

fn add_and_send(edit items: List<Char>, item: Char) -> Char {
  add(edit items, item)
  item
}

fn growing_set() -> Subject<List<Char>, Char, Char, List<Char>> {
  replicas.applying(empty, letters, add_and_send, add, sorted)
}

fn added(updates: [Update<Char>]) -> List<Char>? { updates.map(update => update.change).sorted() }

fn name(id: UpdateId) -> Text { "{["A", "B", "C"][id.author]}{id.number}" }

fn added_if_given(updates: [Update<Char>], wanted: Text) -> List<Char>? {
  listed = updates.map(update => {
    had = update.had.map(name).join(", ")
    "{name(update.id())} {update.change} had [{had}]"
  })

  if listed.join("; ") == wanted { added(updates) } else { none }
}

const delivery = Delivery { order: :per_sender, repeats: :any_time }

const relayed = History<Char> {
  replicas: 3,
  steps: [
    :makes(0, 'x'),
    :receives(1, 0),
    :makes(1, 'y'),
    :receives(2, 2),
    :makes(2, 'z'),
    :receives(2, 0),
    :receives(2, 2),
  ],
}

// Returns how many of the first `count` steps were followed by this list.
fn times_given(count: Size, wanted: Text) -> Int {
  part = History { ..relayed, steps: relayed.steps[..count] }
  subject = growing_set().with_expected_view(added_if_given(_, wanted))
  agreement = subject.replay(delivery, part) catch :nothing_judged { return 0 }
  agreement.judgments
}

test "updates are listed once each, as they were made, with what their authors really had" {
  (step, wanted) = each(
    (3, "B1 y had [A1]"),
    (4, "B1 y had [A1]; C1 z had [B1]"),
    (5, "A1 x had []; B1 y had [A1]; C1 z had [B1]"),
    (6, "A1 x had []; B1 y had [A1]; C1 z had [B1]"),
  )

  expect times_given(step + 1, wanted) == times_given(step, wanted) + 1
}

test "each step is judged, whether or not it's compared" {
  expect growing_set().with_expected_view(added).replay(delivery, relayed)
    == Agreement { histories: 1, comparisons: 1, judgments: 7 }
}
