# Reviews

## 2027-01-07, after echoes (c855345)
**No bug was found.**

### What was tried
All of it was run from a separate project that imports the package, apart from the demos, which
print what README.md shows.
- About 237,000 reports on counters with random flaws, of both kinds, in all conditions, with and
  without expectations. Each replayed to the same drawing, and none survived cutting one more step.
- Flaws built from a known answer: one for each past that a replica can have after 5 steps of
  `applying` or 3 of `merging`, with echoes, in all nine conditions. With a rule to catch it, no
  report was longer than the known history. Some were missed (gap 3).
- Large flaws and options: 256 edits needed, 17 replicas needed, 100 replicas, and 2,000 edits. The
  slowest check took 8 s. A replay of 10,000 edits with an expected view took 0.7 s and 468 MB.
- Optional states and updates, the extreme seeds, an empty history, steps that name no replica or
  message, and views that are empty, blank, invisible or right-to-left.

### Gaps, for the owner to decide
The documents allow each of these, but each could hurt a user. The worst is first.
1. **An echo may skip an earlier one, even in causal order.** A client that takes each echo to
   confirm its oldest pending edit is right for a server that echoes everything in order. It's
   reported as wrong: A adds 2; A adds 1; A receives A2. That follows from the ticket's "or never",
   but no conditions describe such a server, so that client can't pass with echoes on.
2. **In causal order, an echo can't come after a reply to it** (the open question in NOTES.md).
   Take a register that shows what last arrived: A sets 1; B receives A1; B sets 2; A receives B1;
   A receives A1. In per-sender order, A shows 1 and should show 2. In causal order, step 4 can't
   happen, so a user whose echoes come by a slower path is never shown it.
3. **A pass can miss a short history.** The default options missed up to 28 of 141 flaws that each
   need one exact past of 3 merging steps or fewer, and up to 48 without a rule. With 100,000
   histories none was missed, in the four settings that were tried again. With few histories, even
   the ticket's first counter passes with echoes on: for 327 of 1,000 seeds with 1 history, 4 with
   5, and none with 10. A pass doesn't say how many echoes or repeats it tried.
4. **An update that was made without another isn't always called concurrent with it.** With that
   register in any order: A sets 1 twice; B receives A2; B sets 2; B receives A1; A receives B1.
   They disagree because B made B1 without A1, but the report ends "No concurrent updates are
   involved", since A1 led to B1 through A2.
5. **A replica isn't compared with its own past.** Without expectations, the ticket's first counter
   passes the replay "A adds 1; B receives A1; A adds 1; A receives A1", though A then shows 3.
6. **A panic in the user's functions gives a stack trace, and no history.** So an `apply` that
   panics on an echo or a repeat isn't drawn or reduced.
7. **Two views that disagree can look the same.** `é` and `e` with a combining accent are both drawn
   plainly, as is a trailing braille blank (U+2800). A sound type whose view is 0.0 / 0.0 is
   reported as "A shows NaN, B shows NaN".
