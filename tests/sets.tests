// Shared sets, whose removals depend on the additions that they've seen.

import replicas { Replica, Subject }

pub type Item = tea | jam | oats
pub type Edit = add(Item) | remove(Item)

pub data Tag { replica: Replica, number: Int }
pub type Update = added(Item, Tag) | removed(List<Tag>)
pub data Tagged { replica: Replica, made: Int = 0, items: Map<Tag, Item> = Map() }

// An observed-remove set. It's sound if each update comes once, and after those that it has seen.
pub fn observed_remove() -> Subject<Tagged, Edit, Update, List<Item>> {
  replicas.applying(start, edits, perform, apply, view)
}

// A set that sends its edits as they are, so the later of an add and a remove to arrive wins.
pub fn untagged() -> Subject<Tagged, Edit, Edit, List<Item>> {
  replicas.applying(start, edits, perform_untagged, apply_untagged, view)
}

fn start(replica: Replica) -> Tagged { Tagged { replica } }
fn view(set: Tagged) -> List<Item> { Item.all.filter(item => set.items.values().has(item)) }

fn edits(set: Tagged) -> List<Edit> {
  Item.all.map(item => Edit.add(item)) + view(set).map(item => Edit.remove(item))
}

fn perform(edit set: Tagged, change: Edit) -> Update {
  set.made += 1
  update: Update = match change {
    :add(item) => :added(item, Tag { replica: set.replica, number: set.made })
    :remove(item) => :removed(set.items.keys().filter(tag => set.items.get(tag) == item))
  }

  apply(edit set, update)
  update
}

fn apply(edit set: Tagged, update: Update) {
  match update {
    :added(item, tag) => set.items[tag] = item
    :removed(tags) => set.items.retain((tag, _) => not tags.has(tag))
  }
}

fn perform_untagged(edit set: Tagged, change: Edit) -> Edit {
  apply_untagged(edit set, change)
  change
}

fn apply_untagged(edit set: Tagged, change: Edit) { _ = perform(edit set, change) }
