// Flaws that only show once devices have been editing offline for a long time.

import replicas { Options }
import ./counts { are_far_apart }
import ./helpers { strict }

test "a merge that gives up on two devices that were both long offline is found" {
  (limit, options) = each((8, Options {}), (32, Options { edits: 100 }))
  expect counts.counter(are_far_apart(_, _, limit)).check(strict, options) fails :diverged(found)
    and found.updates().size == 2 * limit
}
