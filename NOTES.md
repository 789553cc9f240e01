# Notes

## Rules that must always hold
1. Two replicas are only compared when they have received exactly the same updates. Merging a first
   state never changes which updates a replica has.
2. Nothing is delivered twice, or out of order, unless my conditions allow it. That goes for a first
   state and an echo too.
3. A reduced history never has an update without those that it depends on, and never an edit that
   my type didn't offer at that point.
4. The history that I'm shown really happens: if I play it, those replicas show those values.
5. A report names exactly the concurrent pairs among the updates involved: those that its replica
   has, and all that led to them.
6. I'm never told that my replicas agree if they disagreed, or, without expectations, if nothing
   was compared.
7. The same type, conditions and options give the same report every time.
8. My expected view is given exactly the updates that the replica has, so two replicas with the same
   ones give it the same list.
9. I'm never told that a check passed if a replica showed the wrong thing or broke a rule at any
   point, or if an expectation judged nothing.
10. A reported replica really shows that view, in a history that my conditions allow, and my
    expectation really rejects it.
11. An echo never changes which updates a replica has.
12. Unless I ask for echoes, no replica is ever sent its own message.
13. Unless I allow any order, a single update never comes back to its author ahead of that author's
    earlier ones.

## Other rules
- What an update depends on is judged within the reduced history, played afresh. That's whatever its
  author held when it was made there, and whatever its edit needs in order to be on offer. An edit
  that's no longer offered is removed too.
- `order` is about first arrivals, and `repeats` alone governs a late copy.
- A replica's own edits never make its echo late, in any order. Only what has arrived there does.
- An echo that comes a second time is a repeat, and its row ends with "again".
- The start is one moment, so B's wrong view there comes before A's broken rule. The lowest replica
  is chosen among those that fail the same expectation.
- Replicas are compared at the start, and after every step, so a disagreement counts even if a later
  update would hide it. A replica isn't compared with its own past.
- Adding expectations that hold doesn't change which histories a seed grows.
- A replica that has no updates yet is judged, and can fail, but that isn't counted in `judgments`.
- A type has at most one expected view, and adding a second is a panic. Two rules may share a name.
- A history may have one outage, for some or all of its edits. Its replicas are then on random
  sides, and no message passes between the sides. Echoes still come.
- Smaller means fewer edits, then fewer replicas, and then fewer steps, whatever the kind of
  problem. So reduction may turn one kind into another.
- A replica that's wrong alone counts as one, and a history may have just one replica. If only B is
  wrong, its history still has `replicas: 2`, since they're numbered from 0.
- Reduction may hand a replica's steps to another, renumber replicas, and add the deliveries that
  let them catch up. A merge of a state that's no longer sent may take its sender's older state, or
  its first one. Reduction never changes an edit's value. Nor does it move a single edit to another
  replica, so a long report may pass the work back and forth more often than the flaw needs.
- The merge of a first state is a step, so its replica sends a state after it, even if nothing
  changed. A report may keep one for that alone, where the flaw needs the same state sent twice.
- After the first problem, `histories` more are grown, none with more edits, and the smallest
  result is reported. If a type has several flaws, that may show another than the first one found.
- A comparison of replicas that have no updates yet can fail, but isn't counted in `comparisons`.
- A replica that takes no step has no lane, unless the report is about it, or its first state is
  merged.
- An edit or a view is drawn as a JSON string if it's empty, begins with a quote, has space at an
  end or has a character that can't be seen. Each such character is escaped, as in `"a\u200e"`.
  The braille blank is one. That goes for an expected view too. A rule's name is always drawn as
  such a string.
- A panic in the user's functions ends the check, even if a problem had already been found.
- Views and edits are compared with `==`. So two views that hold a NaN disagree, and an edit that
  holds one is a panic in `check`, and isn't on offer in `replay`. A view that holds one is never
  the expected view.
