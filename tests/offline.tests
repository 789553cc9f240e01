// Flaws that only show once devices have been editing offline for a long time.

import replicas { Delivery, Options, Replica, Subject }

const strict = Delivery { order: :causal, repeats: :no_repeats }

// A counter that keeps a count for each replica. Its merge gives up if each side has `limit` edits
// that the other lacks.
fn impatient(limit: Int) -> Subject<Counts, Int, Counts, Int> {
  replicas.merging(start, one, add, merge(_, _, limit), total)
}

data Counts { replica: Replica, made: [Int; 4] = [0; 4] }

fn start(replica: Replica) -> Counts { Counts { replica } }
fn one(_counts: Counts) -> List<Int> { [1] }
fn add(edit counts: Counts, amount: Int) { counts.made[counts.replica] += amount }
fn total(counts: Counts) -> Int { counts.made.sum() }

fn merge(edit counts: Counts, other: Counts, limit: Int) {
  var both = counts
  for replica, made in other.made { both.made[replica] = max(counts.made[replica], made) }
  if total(both) - max(total(counts), total(other)) < limit { counts = both }
}

test "a merge that gives up on two devices that were both long offline is found" {
  (limit, options) = each((8, Options {}), (32, Options { edits: 100 }))
  expect impatient(limit).check(strict, options) fails :diverged(found)
    and found.updates().size == 2 * limit
}
