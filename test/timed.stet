// Counters that go wrong past a limit, and a way to time their reports. A report is measured
// against the same search with the limit out of reach, so the machine's speed doesn't matter.

import replicas { Delivery, Options, Problem, Replica, Subject, Update }

pub data Counts { replica: Replica, made: Map<Replica, Int> = Map() }

fn no_counts(replica: Replica) -> Counts { Counts { replica } }
fn one<State>(_state: State) -> List<Int> { [1] }

fn count(edit counts: Counts, amount: Int) {
  counts.made.get_or_insert(counts.replica, 0) += amount
}

fn total(counts: Counts) -> Int { counts.made.values().sum() }
fn at_most(shown: Int, most: Int) -> Bool { shown <= most }

fn keep_larger(edit counts: Counts, other: Counts) {
  for replica, made in other.made {
    counts.made[replica] = max(made, counts.made.get(replica) else 0)
  }
}

// It merges a count for each replica, and has a rule that their total keeps to the limit.
pub fn merged(limit: Int) -> Subject<Counts, Int, Counts, Int> {
  replicas.merging(no_counts, one, count, keep_larger, total)
    .with_rule("at most {limit}", at_most(_, limit))
}

fn zero(_replica: Replica) -> Int { 0 }
fn itself(value: Int) -> Int { value }
fn add(edit value: Int, amount: Int) { value += amount }
fn add_up_to(edit value: Int, amount: Int, cap: Int) { value = min(value + amount, cap) }
fn sum(updates: [Update<Int>]) -> Int? { updates.sum(update => update.change) }

fn add_and_send(edit value: Int, amount: Int) -> Int {
  value += amount
  amount
}

// It sends amounts, and has the same rule.
pub fn applied(limit: Int) -> Subject<Int, Int, Int, Int> {
  replicas.applying(zero, one, add_and_send, add, itself)
    .with_rule("at most {limit}", at_most(_, limit))
}

// It sends amounts, and caps its total when one arrives.
pub fn capped(limit: Int) -> Subject<Int, Int, Int, Int> {
  replicas.applying(zero, one, add_and_send, add_up_to(_, _, limit), itself)
}

pub fn capped_with_sum(limit: Int) -> Subject<Int, Int, Int, Int> {
  capped(limit).with_expected_view(sum)
}

pub fn merged_with_sum(limit: Int) -> Subject<Counts, Int, Counts, Int> {
  merged(limit).with_expected_view(sum)
}

pub data Times { reports: Duration = 0s, passes: Duration = 0s }

// Times a counter's report, which has to have just one edit too many, and its pass.
pub fn Times.report<State: Copy + Owned, Message: Copy + Owned>(
  edit self,
  counter: fn(Int) -> Subject<State, Int, Message, Int>,
  limit: Int,
  delivery: Delivery,
  options: Options,
) -> ignorable Problem<Int, Int> {
  start = Clock.monotonic()
  counter(options.edits).check(delivery, options)
  passed = Clock.monotonic()
  @passes += passed - start
  counter(limit).check(delivery, options) catch problem {
    edits = "{problem}".count(" makes ")
    @reports += Clock.monotonic() - passed
    if edits != limit + 1 { panic("the report has more edits than the flaw needs") }
    return problem
  }

  panic("the flaw wasn't found")
}

// Whether the reports took at most `factor` times as long as the passes.
pub fn Times.are_within(self, factor: Int, title: Str) -> Bool {
  Console.print("{title}: {@reports.ms()} ms to report, and {@passes.ms()} ms to pass.")
  is_quick = @reports <= @passes * factor
  if not is_quick { Console.print("That's more than {factor} times as long.") }
  is_quick
}
