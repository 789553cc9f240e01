// Makes a history smaller, for as long as it goes on showing a problem of any kind.
//
// A smaller history is never cut out of the larger one's results. It's played from the start, so
// its updates are made afresh, and a step that has lost what it depends on is left out.

import ./attempt { Attempt, Cut, Fallback, StepKind, kind_of }
import ./finding { Finding }
import ./run { Behavior, Run }
import ./timeline { Replica }

internal type Reduction<State: Copy + Owned, Edit: Copy + Owned + Equal, Message: Copy + Owned, View: Copy + Owned + Equal> {
  behavior: Behavior<State, Edit, Message, View>,
  // The smallest so far.
  pub readonly best: Finding<Edit, View>,
  // What each attempt tries in turn. An older state may keep a flaw in view, or hide it.
  fallbacks: List<Fallback> = [],
  // What has failed to make `best` smaller, and would only fail again.
  tried: Set<(Cut, Fallback)> = Set(),
  // The first steps of `best`, already played. Cuts work along it, and leave those alone.
  opening: Run<State, Edit, Message, View>? = none,
}
  // A smaller history is never found by loosening the conditions.
  claim every method { @best.timeline.delivery == old @best.timeline.delivery }
  claim if @opening is some(run) { run.timeline.delivery == @best.timeline.delivery }

internal fn Reduction.new(
  behavior: Behavior<State, Edit, Message, View>,
  take found: Finding<Edit, View>,
) -> Reduction<State, Edit, Message, View> {
  Reduction { behavior, best: found }
}

// Reduces `best` until no single removal makes it smaller.
internal fn Reduction.run(edit self) {
  match @behavior.payload {
    :updates => @run_with([:nothing])
    :states => {
      // First states come last, since one that's brought in too soon can be hard to remove.
      @run_with([:older_state, :nothing])
      @run_with(Fallback.all)
    }
  }
}

// How hard a round tries to remove steps.
type Effort =
  // It skips the rest of the runs of one length after a failure, if trying them would be slow.
  | quick
  // It tries every run, and so plays the history about twice for each of its steps.
  | full

// A full round waits until a quick one can do no more, which often leaves far fewer replicas and
// steps.
fn Reduction.run_with(edit self, fallbacks: [Fallback]) {
  @fallbacks = fallbacks
  while @round(:quick) or @round(:full) {}
}

// Tries each kind of cut, and returns true if any gave a new best.
fn Reduction.round(edit self, effort: Effort) -> Bool {
  before = @best.bulk()
  _ = @try_cut(:idle_replicas)
  @remove_steps(:edits, effort)
  @remove_replicas()
  @remove_steps(:deliveries, effort)
  @rename_replicas()
  @best.bulk() != before
}

// These two are rules of thumb. A full round tries all that they put off, but they decide the order
// of the cuts, so changing either can change a large report.
//
// Long runs remove the most and are few, so the first five or six lengths are never put off.
const few_attempts = 32

// An attempt plays each step, and looks at each replica after it. Trying every step of a history
// with 4 replicas and about 300 steps takes this much, so nothing is put off in a smaller one.
const little_work = 400_000

// Whether so many attempts would take long enough to put them off for a full round. That isn't done
// lightly, since edits matter most, and one can get harder to remove once a replica has gone.
fn Reduction.would_be_slow(self, attempts: Int) -> Bool {
  work = attempts * @best.history.steps.size * @best.history.replicas
  attempts > few_attempts and work > little_work
}

// Removes steps of one kind: first in long runs, and finally one at a time.
fn Reduction.remove_steps(edit self, kind: StepKind, effort: Effort) {
  var length = @positions(kind).size
  while length >= 1 {
    @remove_runs(kind, length, effort)
    length /= 2
  }
}

// Tries to remove each run of `length` steps of this kind, from first to last.
fn Reduction.remove_runs(edit self, kind: StepKind, length: Size, effort: Effort) {
  var positions = @positions(kind), start = 0
  while start < positions.size {
    last = positions[min(start + length, positions.size) - 1]
    if @try_cut(:steps(kind, positions[start], last)) {
      positions = @positions(kind)
    } else if effort is :quick and @would_be_slow(positions.size / length) {
      return
    } else {
      start += length
    }
  }
}

fn Reduction.positions(self, kind: StepKind) -> List<Size> {
  var found = List<Size>()
  for at, step in @best.history.steps {
    if kind_of(step) == kind { found.push(at) }
  }

  found
}

// Removes each replica, or else has another take over its steps.
fn Reduction.remove_replicas(edit self) {
  for replica in @best.lanes() {
    if @try_cut(:replica(replica)) { continue }
    for heir in @best.lanes() {
      if heir != replica and @try_cut(:hand_over(replica, heir)) { break }
    }
  }
}

// Calls the replicas A, B and so on, in the order that they act. This too has to be tried, since a
// type may break ties by a replica's number.
fn Reduction.rename_replicas(edit self) {
  for a in 0..@best.lanes().size {
    for b in @best.lanes() {
      if a < b { _ = @try_cut(:swap(a, b)) }
    }
  }
}

// Returns true if the cut gave a new best.
fn Reduction.try_cut(edit self, cut: Cut) -> Bool {
  for fallback in copy @fallbacks {
    if not @tried.add((cut, fallback)) { continue }
    @best = @play(cut, fallback) else continue
    @tried.clear()
    @opening = none
    return true
  }

  false
}

// Returns what the best history shows once it's cut, if that's a smaller finding.
fn Reduction.play(edit self, cut: Cut, fallback: Fallback) -> Finding<Edit, View>? {
  claim if result is some(found) { found.timeline.delivery == @best.timeline.delivery }

  attempt = Attempt.new(@best.history.steps, cut, fallback)
  var run = @played_up_to(cut.unchanged_steps(), @replicas_for(attempt.lanes))
  flaw = try attempt.play(edit run)

  // A finding copies its run, and most attempts are no smaller, so they're measured first.
  if finding.measure(run.timeline, flaw) < @best.bulk() { finding.of(run) } else { none }
}

// Returns how many replicas to start, if these are the ones that take part.
fn Reduction.replicas_for(self, lanes: [Replica]) -> Size {
  // With no steps, all that's left to find is a flaw at the start.
  highest = lanes.max() else return @best.flaw.replica() + 1

  // An echo can make a replica disagree with one that takes no part, so A alone keeps B beside it.
  needs_witness = @best.timeline.delivery.echoes and @best.flaw is :disagreement(_)
  if highest == 0 and needs_witness { 2 } else { highest + 1 }
}

// Returns a run of the best history's first `count` steps.
fn Reduction.played_up_to(
  edit self,
  count: Size,
  replicas: Size,
) -> Run<State, Edit, Message, View> {
  claim result.timeline.delivery == @best.timeline.delivery

  var run = match @opening.take() {
    some(kept) if kept.timeline.replicas() == replicas and kept.steps.size <= count => kept
    else => Run.new(@behavior, @best.timeline.delivery, replicas)
  }

  for step in @best.history.steps[run.steps.size..count] {
    run.play(step) catch _ { panic("the best history is allowed") }
  }

  if count > 0 { @opening = run }
  run
}
