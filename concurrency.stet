// Which updates were made without knowing of each other.

import bitset { BitSet }
import ./timeline { Event }

// Returns each pair of these steps of which neither leads to the other, with the earlier one first.
// A step leads to the later ones on its replica, to those that receive its message, and so on.
internal fn pairs(events: [Event], steps: [Size]) -> List<(Size, Size)> {
  leading_to = pasts(events)
  var found = List<(Size, Size)>()
  for a in steps {
    for b in steps {
      if a < b and not leading_to[b].has(a) { found.push((a, b)) }
    }
  }

  found
}

// Returns, for each step, itself and the steps that lead to it.
fn pasts(events: [Event]) -> List<BitSet> {
  var found = List<BitSet>()
  for at, event in events {
    var past = BitSet.of([at])
    if events[..at].find_last_where(other => other.replica == event.replica) is some(previous) {
      past.add_all(found[previous])
    }

    if event.source is some(source) { past.add_all(found[source]) }
    found.push(past)
  }

  found
}
