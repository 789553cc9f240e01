# Notes

## Rules that must always hold
1. Two replicas are only compared when they have received exactly the same updates. Neither a first
   state nor an echo ever changes which updates a replica has.
2. Nothing is delivered twice, out of order, or back to its sender, unless my conditions allow it.
   That goes for a first state and an echo too. So unless I allow any order, a single update never
   comes back to its author ahead of that author's earlier ones.
3. A reduced history never has an update without those that it depends on, and never an edit that
   my type didn't offer at that point.
4. The history that I'm shown really happens, and my conditions allow it. If I play it, those
   replicas show those values, and any expectation that's named really rejects that view.
5. A report names exactly the concurrent pairs among the updates involved: those that its replica
   has, and all that led to them.
6. I'm never told that a check passed if, at any point, replicas disagreed, or one showed the wrong
   thing or broke a rule. Nor am I if an expectation judged nothing or, without expectations, if
   nothing was compared.
7. The same type, conditions and options give the same report every time.
8. My expected view is given exactly the updates that the replica has, so two replicas with the same
   ones give it the same list.

## Other rules
- What an update depends on is judged within the reduced history, played afresh. That's whatever its
  author held when it was made there, and whatever its edit needs in order to be on offer. An edit
  that's no longer offered is removed too.
- The start is one moment, so B's wrong view there comes before A's broken rule. The lowest replica
  is chosen among those that fail the same expectation.
- A replica isn't compared with its own past.
- A comparison of replicas that have no updates yet can fail, but isn't counted in `comparisons`.
- Adding a second expected view is a panic. Two rules may share a name.
- A history has at most one outage, in which each replica is on a random side. Echoes still come.
- Smaller means fewer edits, then fewer replicas, and then fewer steps. Reduction may turn one kind
  of problem into another.
- A replica that's wrong alone counts as one. If only B is wrong, its history still has
  `replicas: 2`.
- Reduction may hand a replica's steps to another, renumber replicas, and add the deliveries that
  let them catch up. A merge of a state that's no longer sent may take its sender's older state, or
  its first one. Reduction never changes an edit's value. Nor does it move a single edit to another
  replica, so a long report may pass the work back and forth more often than the flaw needs.
- A replica sends a state after it merges a first state, even if nothing changed. A report may keep
  such a merge for that alone, where the flaw needs the same state sent twice.
- The second search grows `histories` more, none with more edits than the smallest problem so far.
  If a type has several flaws, the report may show another than the first one found.
- A replica that takes no step has no lane, unless the report is about it, or its first state is
  merged.
- An edit, a view or an expected view is also quoted if it's empty, begins with a quote or has space
  at an end. A rule's name is always quoted. Quoted text is a JSON string.
- An edit that holds a NaN is a panic in `check`, and isn't on offer in `replay`. A view that holds
  one is never the expected view.
