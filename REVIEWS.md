# Reviews

Each review describes the commit that it names. Since then, the second one's bug and gap 1 have been
fixed, and its gap 2 takes far less time. Of the first one's gaps, 1 is fixed, and so is 7 apart
from the NaN. The owner has settled 2 and 4 as they are.

## 2027-01-07, after echoes (c855345)
**No bug was found.**

### What was tried
All of it was run from a separate project that imports the package, apart from the demos, which
print what README.md shows.
- About 237,000 reports on counters with random flaws, of both kinds, in all conditions, with and
  without expectations. Each replayed to the same drawing, and none survived cutting one more step.
- Flaws built from a known answer: one for each past that a replica can have after 5 steps of
  `applying` or 3 of `merging`, with echoes, in all nine conditions. With a rule to catch it, no
  report was longer than the known history. Some were missed (gap 3).
- Large flaws and options: 256 edits needed, 17 replicas needed, 100 replicas, and 2,000 edits. The
  slowest check took 8 s. A replay of 10,000 edits with an expected view took 0.7 s and 468 MB.
- Optional states and updates, the extreme seeds, an empty history, steps that name no replica or
  message, and views that are empty, blank, invisible or right-to-left.

### Gaps, for the owner to decide
The documents allow each of these, but each could hurt a user. The worst is first.
1. **An echo may skip an earlier one, even in causal order.** A client that takes each echo to
   confirm its oldest pending edit is right for a server that echoes everything in order. It's
   reported as wrong: A adds 2; A adds 1; A receives A2. That follows from the ticket's "or never",
   but no conditions describe such a server, so that client can't pass with echoes on.
2. **In causal order, an echo can't come after a reply to it** (the open question in NOTES.md).
   Take a register that shows what last arrived: A sets 1; B receives A1; B sets 2; A receives B1;
   A receives A1. In per-sender order, A shows 1 and should show 2. In causal order, step 4 can't
   happen, so a user whose echoes come by a slower path is never shown it.
3. **A pass can miss a short history.** The default options missed up to 28 of 141 flaws that each
   need one exact past of 3 merging steps or fewer, and up to 48 without a rule. With 100,000
   histories none was missed, in the four settings that were tried again. With few histories, even
   the ticket's first counter passes with echoes on: for 327 of 1,000 seeds with 1 history, 4 with
   5, and none with 10. A pass doesn't say how many echoes or repeats it tried.
4. **An update that was made without another isn't always called concurrent with it.** With that
   register in any order: A sets 1 twice; B receives A2; B sets 2; B receives A1; A receives B1.
   They disagree because B made B1 without A1, but the report ends "No concurrent updates are
   involved", since A1 led to B1 through A2.
5. **A replica isn't compared with its own past.** Without expectations, the ticket's first counter
   passes the replay "A adds 1; B receives A1; A adds 1; A receives A1", though A then shows 3.
6. **A panic in the user's functions gives a stack trace, and no history.** So an `apply` that
   panics on an echo or a repeat isn't drawn or reduced.
7. **Two views that disagree can look the same.** `é` and `e` with a combining accent are both drawn
   plainly, as is a trailing braille blank (U+2800). A sound type whose view is 0.0 / 0.0 is
   reported as "A shows NaN, B shows NaN".

## 2027-01-07, a second look (d870dd3)
**One bug was found, which is about time. No answer was wrong.**

### Bug: with many replicas, a flaw that needs a few hundred edits takes minutes to report
The input is a sound counter that keeps a count for each replica, and a rule that it fits in a byte.

```stet
data Counter { me: Replica, counts: Map<Replica, Int> = Map() }

fn start(me: Replica) -> Counter { Counter { me } }
fn one(_counter: Counter) -> List<Int> { [1] }
fn add(edit counter: Counter, amount: Int) { counter.counts.get_or_insert(counter.me, 0) += amount }
fn total(counter: Counter) -> Int { counter.counts.values().sum() }
fn at_most(shown: Int, most: Int) -> Bool { shown <= most }

fn merge(edit counter: Counter, other: Counter) {
  for replica, count in other.counts {
    counter.counts[replica] = max(count, counter.counts.get(replica) else 0)
  }
}

fn main() {
  counter = replicas.merging(start, one, add, merge, total).with_rule("fits", at_most(_, 255))
  options = Options { histories: 10, replicas: 50, edits: 300, seed: 1 }
  counter.check(Delivery { order: :causal, repeats: :no_repeats }, options)
}
```

**The right answer** is a report of one replica making 256 edits, in seconds. README.md suggests such
a check "to reach a large count", and sets no limit on the options. The same search passes in 1.2 s
if the rule allows 999, and a scratch copy of the package that tries its removals in another order
reported one replica and 256 steps in 4.6 s.

**The built program** gave that report after 207 s, and printed nothing until then.

| `histories` | `replicas` | `seed` | Time to report | Time to pass, if the rule allows 999 |
|-|-|-|-|-|
| 10 | 4 | 1 | 0.4 s | |
| 1 | 20 | 0 | 32 s | under 0.1 s |
| 10 | 50 | 0, 1, 2, 3 | 165, 207, 74, 70 s | 14, 1.2, 2.3, 1.0 s |
| 10 | 100 | 0 | stopped after 9 minutes | 47 s |

### What was tried
The last review used counters, and made one option large at a time. This one used other types, and
large options together, again from separate projects that import the package.
- Text edited by position, with and without transformation; a set without tombstones, sound and with
  two flaws, with and without an expected view that uses `had`; a tree with moves; sums of floats;
  and a token that only its holder may pass on. In 3,240 checks (nine conditions, 30 seeds, no
  echoes), the sound ones always passed, every flaw was found, and each report replayed to the same
  drawing.
- The ticket's "every answer is as it is today, and no slower". The package from before echoes
  (35b1c59) printed the same bytes for those checks, in the same time. It also took the same time
  for 100,000 histories of plain counters.
- Logs with a cap, and counts and Lamport clocks that wrap, with and without echoes.
- Views that are Maps, Sets, tuples, records, times, deep trees or a megabyte long, or that differ
  only in a no-break space or a line ending. Each pair that differed was drawn differently.
- 200 checks of one subject through `tasks.map`, which gave the same reports as a plain loop.
- README.md's two tests, `stet release` and `stet prove deps`, in an importer's project.

### Gaps, for the owner to decide
1. **A report can say "No concurrent updates are involved" when the flaw needs two.** A stock starts
   at 1, offers a sale above 0 and a refund below 0, and has the rule "at most 1". In any order: A
   sells; B sells; A receives B1; A refunds; C receives A2, and shows 2. The refund is only on offer
   because A1 and B1 were concurrent, and both are drawn, but C has neither. All 100 seeds that were
   tried ended with that sentence, and so did a disagreement in per-sender order. README.md limits
   the pairs to the reported replica's updates, as an earlier ticket asked. But NOTES.md's rule 5
   says that none is left out, and SPEC.md asks for "the concurrent operations involved".
2. **A flaw that needs thousands of edits takes minutes to report, even with 4 replicas.** Take an
   `applying` counter that caps its total when an update arrives, with 10 histories of about 20%
   more edits than the cap. A cap of 2,048 took 90 s, and 4,096 was stopped after 9 minutes, where a
   pass takes 3 s. With the sum as its expected view, 1,024 took 104 s, and 2,048 was stopped too.
   No option limits the reduction. This isn't called a bug, since I didn't show that seconds would do.
3. **The seed decides how small a report is.** One flaw in the set needs 4 edits, 2 replicas and 8
   steps. In 72 of 270 checks it was drawn with 3 or 4 replicas, and up to 12 steps.
4. **Long replays grow with the square of their length, or worse.** One of 50,000 edits, each
   delivered at once, took 1.2 GB. Drawing two replicas' 2,000 offline edits each took 7 s and 43 MB
   of text, since every concurrent pair is named.
5. **An optional can't be a view,** such as a register's `Text?`, since it isn't printable. The
   compiler says so, and a record that holds it works, but README.md doesn't suggest that.
