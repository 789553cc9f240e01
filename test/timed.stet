// Times the reports of counters that go wrong past a limit. A report is measured against the same
// search with the limit out of reach, so the machine's speed doesn't matter.

import replicas { Delivery, Options, Problem, Subject }

pub data Times { reports: Duration = 0s, passes: Duration = 0s }

// Times a counter's report, which has to have just one edit too many, and its pass.
pub fn Times.report<State: Copy + Owned, Message: Copy + Owned>(
  edit self,
  counter: fn(Int) -> Subject<State, Int, Message, Int>,
  limit: Int,
  delivery: Delivery,
  options: Options,
) -> ignorable Problem<Int, Int> {
  start = Clock.monotonic()
  counter(options.edits).check(delivery, options)
  passed = Clock.monotonic()
  @passes += passed - start
  counter(limit).check(delivery, options) catch problem {
    edits = "{problem}".count(" makes ")
    @reports += Clock.monotonic() - passed
    if edits != limit + 1 { panic("the report has more edits than the flaw needs") }
    return problem
  }

  panic("the flaw wasn't found")
}

// Whether the reports took at most `factor` times as long as the passes. A script's factor is
// three to five times the ratio that was measured, which leaves room for the scripts and tests that
// run beside it. The slow reductions that these guard against took over 50 times as long.
pub fn Times.are_within(self, factor: Int, title: Str) -> Bool {
  Console.print("{title}: {@reports.ms()} ms to report, and {@passes.ms()} ms to pass.")
  is_quick = @reports <= @passes * factor
  if not is_quick { Console.print("That's more than {factor} times as long.") }
  is_quick
}
