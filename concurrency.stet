// Which updates were made without knowing of each other.

import bitset { BitSet }
import ./lemmas
import ./rules
import ./timeline { Event }

// Returns these updates and all that led to them, oldest first.
internal fn involved(events: [Event], updates: [Size]) -> List<Size> {
  claim every step: Size {
    result.has(step)
      == (rules.is_edit(events, step)
        and any update in updates { step == update or rules.leads_to(events, step, update) })
  }

  leading_to = pasts(events)
  var steps = BitSet.new()
  for i, update in updates {
    invariant every step: Int {
      steps.has(step)
        == any done in updates[..i] { step == done or rules.leads_to(events, step, done) }
    }

    steps.add_all(leading_to[update])
  }

  steps.list().filter(step => events[step].source is none)
}

// Returns each pair of these steps of which neither leads to the other, with the earlier one first.
// A step leads to the later ones on its replica, to those that receive its message, and so on.
internal fn pairs(events: [Event], steps: [Size]) -> List<(Size, Size)> {
  claim every a: Size, b: Size {
    result.has((a, b))
      == (steps.has(a) and steps.has(b) and a < b and not rules.leads_to(events, a, b))
  }

  leading_to = pasts(events)
  var found = List<(Size, Size)>()
  for i, a in steps {
    invariant every x: Size, y: Size {
      found.has((x, y))
        == (steps[..i].has(x) and steps.has(y) and x < y and not rules.leads_to(events, x, y))
    }

    spec before = found
    for j, b in steps {
      invariant every x: Size, y: Size {
        found.has((x, y))
          == (before.has((x, y))
            or (x == a and steps[..j].has(y) and x < y and not rules.leads_to(events, x, y)))
      }

      if a < b and not leading_to[b].has(a) { found.push((a, b)) }
    }
  }

  found
}

// Returns, for each step, itself and the steps that lead to it.
fn pasts(events: [Event]) -> List<BitSet> {
  claim result.size == events.size
  claim every at, past in result {
    every step: Int {
      past.has(step) == rules.has_heard(events[..at + 1], events[at].replica, step)
    }
  }

  var found = List<BitSet>()
  for at, event in events {
    proof lemmas.heard_at_latest_step(events[..at], event.replica)
    var past = BitSet.of([at])
    if events[..at].find_last_where(other => other.replica == event.replica) is some(previous) {
      past.add_all(found[previous])
    }

    if event.source is some(:step(source)) { past.add_all(found[source]) }
    found.push(past)
  }

  found
}
