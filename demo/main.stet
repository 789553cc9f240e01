// A shopping list that a household edits offline, and its first two designs.

import replicas { Delivery, Replica }

type Item = tea | jam
type Edit = add(Item) | remove(Item)

// An item's latest edit, by a Lamport clock.
data Entry { time: Int, is_wanted: Bool }

data Shopping { clock: Int = 0, entries: Map<Item, Entry> = Map() }

fn Shopping.new(_replica: Replica) -> Shopping { Shopping {} }

fn Shopping.items(self) -> List<Item> {
  Item.all.filter(item => @entries.get(item) is some(entry) and entry.is_wanted)
}

// Anything can be added, but only what's on the list can be removed.
fn Shopping.edits(self) -> List<Edit> {
  Item.all.map(item => Edit.add(item)) + @items().map(item => Edit.remove(item))
}

fn Shopping.perform(edit self, change: Edit) {
  @clock += 1
  match change {
    :add(item) => @entries[item] = Entry { time: @clock, is_wanted: true }
    :remove(item) => @entries[item] = Entry { time: @clock, is_wanted: false }
  }
}

fn Shopping.merge(edit self, other: Shopping, beats: fn(Entry, Entry) -> Bool) {
  @clock = max(@clock, other.clock)
  for item, theirs in other.entries {
    if @entries.get(item) is some(ours) and not beats(theirs, ours) { continue }
    @entries[item] = theirs
  }
}

// The first design: on a tie, each device keeps its own entry.
fn is_later(a: Entry, b: Entry) -> Bool { a.time > b.time }

// The second: on a tie, an addition wins everywhere.
fn is_later_or_wanted(a: Entry, b: Entry) -> Bool { (a.time, a.is_wanted) > (b.time, b.is_wanted) }

fn report(take beats: fn(Entry, Entry) -> Bool) -> Text {
  subject = replicas.merging(
    Shopping.new,
    Shopping.edits,
    Shopping.perform,
    Shopping.merge(_, _, beats),
    Shopping.items,
  )
  agreement = subject.check(Delivery { order: :any_order, repeats: :any_time }) catch problem {
    return "{problem}"
  }

  "The replicas agreed in all {agreement.comparisons} comparisons, in {agreement.histories} histories."
}

fn main() {
  Console.print("If the later edit wins:\n\n{report(is_later)}\n")
  Console.print("If an addition also wins a tie:\n\n{report(is_later_or_wanted)}")
}
