// Shared lists, whose edits name earlier ones by id.

import replicas { Replica, Subject }

// A Lamport time, and a replica to break ties.
pub type Id = (Int, Int)
pub type Edit = insert_first | insert_after(Id) | delete(Id)
pub data Update { id: Id, change: Edit }

// How two ids are put in order.
pub type Ranking = by_number | by_time_alone

pub data Element { id: Id, is_deleted: Bool = false }

pub data Sequence {
  replica: Replica,
  ranking: Ranking,
  time: Int = 0,
  elements: List<Element> = [],
}

// A replicated growable array. It's sound if it ranks `by_number`, and each update comes once and
// in causal order.
pub fn growable_array(ranking: Ranking) -> Subject<Sequence, Edit, Update, List<Id>> {
  replicas.applying(start(_, ranking), edits, perform, apply, view)
}

fn start(replica: Replica, ranking: Ranking) -> Sequence { Sequence { replica, ranking } }

fn view(list: Sequence) -> List<Id> {
  list.elements.filter(element => not element.is_deleted).map(element => element.id)
}

fn edits(list: Sequence) -> List<Edit> {
  var found: List<Edit> = [:insert_first]
  for id in view(list) { found += [:insert_after(id), :delete(id)] }
  found
}

fn perform(edit list: Sequence, change: Edit) -> Update {
  update = Update { id: (list.time + 1, list.replica), change }
  apply(edit list, update)
  update
}

fn apply(edit list: Sequence, update: Update) {
  list.time = max(list.time, update.id.0)
  match update.change {
    :insert_first => insert(edit list, 0, update.id)
    :insert_after(id) => if position(list, id) is some(at) { insert(edit list, at + 1, update.id) }
    :delete(id) => if position(list, id) is some(at) { list.elements[at].is_deleted = true }
  }
}

fn position(list: Sequence, id: Id) -> Int? {
  list.elements.find_where(element => element.id == id)
}

fn insert(edit list: Sequence, from: Int, id: Id) {
  var at = from
  while at < list.elements.size and is_newer(list.ranking, list.elements[at].id, id) { at += 1 }
  list.elements.insert(at, Element { id })
}

fn is_newer(ranking: Ranking, a: Id, b: Id) -> Bool {
  match ranking {
    :by_number => a > b
    :by_time_alone => a.0 > b.0
  }
}
