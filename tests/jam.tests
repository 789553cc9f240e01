// A set of one item, whose replicas agree, but can never have it again once it's been removed.

import replicas { Replica, Subject, Update }

pub type Item = jam
pub type Edit = add(Item) | remove(Item)
pub data Pantry { was_added: Bool = false, was_removed: Bool = false }

pub fn two_phase() -> Subject<Pantry, Edit, Edit, List<Item>> {
  replicas.applying(start, edits, perform, apply, view)
}

// There's jam if some addition wasn't among the updates that any removal's author had.
pub fn additions_win(updates: [Update<Edit>]) -> List<Item>? {
  removals = updates.filter(update => update.change is :remove(_))
  has_jam = updates.any(update => {
    update.change is :add(_) and not removals.any(removal => removal.had.has(update.id()))
  })

  jam_if(has_jam)
}

fn jam_if(has_jam: Bool) -> List<Item> {
  if has_jam { [:jam] } else { [] }
}

fn start(_replica: Replica) -> Pantry { Pantry {} }
fn view(pantry: Pantry) -> List<Item> { jam_if(pantry.was_added and not pantry.was_removed) }

fn edits(pantry: Pantry) -> List<Edit> {
  if view(pantry).is_empty() { [:add(:jam)] } else { [:add(:jam), :remove(:jam)] }
}

fn perform(edit pantry: Pantry, change: Edit) -> Edit {
  apply(edit pantry, change)
  change
}

fn apply(edit pantry: Pantry, change: Edit) {
  match change {
    :add(_) => pantry.was_added = true
    :remove(_) => pantry.was_removed = true
  }
}
