// Runs the package on histories far larger than the default, as a built program.

import replicas { Delivery, Options }
import ./counters { strict }

const loose = Delivery { order: :any_order, repeats: :any_time }

// Whether a rule that the 101st edit breaks is reported with one replica making just those edits.
fn finds_the_101st() -> Bool {
  counters.applied_with_sum(100)
      .check(strict, Options { histories: 100, edits: 300 }) catch problem {
    if problem is :broken_rule(found, _)
        and found.history.replicas == 1
        and found.history.steps.size == 101 {
      return true
    }

    Console.print("This isn't the smallest broken rule:\n{problem}")
    return false
  }

  Console.print("The rule that the 101st edit breaks passed.")
  false
}

fn main() -> u8 {
  long = Options { histories: 2, replicas: 10, edits: 500 }
  wide = Options { histories: 10, replicas: 100 }
  many = Options { histories: 10_000 }
  for options in [long, wide, many] {
    counters.merging_totals().check(loose, options)
    counters.sending_amounts().check(strict, options)
    counters.applied_with_sum(500).check(strict, options)
    counters.merging_totals().check(Delivery { ..loose, echoes: true }, options)
    counters.sending_totals().check(Delivery { ..strict, echoes: true }, options)
  }

  if not finds_the_101st() { return 1 }

  counters.capped(100)
      .check(strict, Options { histories: 100, edits: 300 }) catch :diverged(found) {
    if found.updates().size == 101 and found.history.replicas == 2 { return 0 }
    Console.print("This isn't the smallest history:\n{found}")
    return 1
  }

  Console.print("The flaw in the 101st update wasn't found.")
  1
}
