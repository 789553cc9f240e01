// With echoes on, a message may also come back to the replica that sent it.

import replicas { Agreement, Delivery, History, Options, Order, Replica, Step, Subject, Update }
import ./counts
import ./expecting { sum }
import ./helpers { loose, size, strict }
import ./samples
import ./tallies

const echoing = Delivery { ..strict, echoes: true }

data Signed { replica: Replica, amount: Int = 0 }

fn start(replica: Replica) -> Signed { Signed { replica } }
fn one(_state: Signed) -> List<Int> { [1] }
fn total(state: Signed) -> Int { state.amount }

fn add_and_sign(edit state: Signed, amount: Int) -> Signed {
  state.amount += amount
  Signed { replica: state.replica, amount }
}

fn add_unless_own(edit state: Signed, update: Signed) {
  if update.replica != state.replica { state.amount += update.amount }
}

// A counter whose updates name their author, so that a replica can ignore its own.
fn signed_counter() -> Subject<Signed, Int, Signed, Int> {
  replicas.applying(start, one, add_and_sign, add_unless_own, total).with_expected_view(sum)
}

test "an echo is replayed and counted like any other step, but only if echoes are on" {
  echoed = History<Int> { replicas: 2, steps: [:makes(0, 1), :receives(0, 0), :receives(1, 0)] }
  expect signed_counter().replay(echoing, echoed)
    == Agreement { histories: 1, comparisons: 1, judgments: 3 }
  expect signed_counter().replay(strict, echoed) fails problem
    and problem is :impossible_step(1, :own_message)
    and "{problem}" == "Step 1 can't happen: a replica doesn't receive its own messages."
}

fn last_written(updates: [Update<Int>]) -> Int? { updates.last()?.change }

test "a late echo takes a register back to its older value" {
  late = History<Int> { replicas: 1, steps: [:makes(0, 1), :makes(0, 2), :receives(0, 0)] }
  register = samples.last_to_arrive().with_expected_view(last_written)
  expect register.replay(echoing, late) fails :wrong_view(found, 2)
    and found.updates() == [0, 1]
    and found.view == 1
}

test "an echo is drawn in its own lane with no arrow, and says if it has come before" {
  steps: List<Step<Int>> = [
    :makes(1, 1),
    :receives(1, 0),
    :receives(1, 0),
    :makes(2, 1),
    :receives(0, 0),
  ]
  repeating = Delivery { ..echoing, repeats: :back_to_back }
  expect samples.ones().replay(repeating, History { replicas: 3, steps }) fails :diverged(found)
    and "{found}" == """
      A and B have the same updates (B1), but disagree.
        A shows 1
        B shows 3

      step  A   B   C                               then shows
         0  |   *   |  B makes B1: 1                1
         1  |   o   |  B receives its own B1        2
         2  |   o   |  B receives its own B1 again  3
         3  |   |   *  C makes C1: 1                1
         4  o<--+   |  A receives B1                1

      No concurrent updates are involved.
      """
}

test "a replica that merges sends a state after an echo" {
  steps: List<Step<Int>> = [
    :receives_first_state(0, 0),
    :makes(0, 1),
    :receives(0, 0),
    :receives(1, 2),
  ]
  expect samples.summed_totals().replay(echoing, History { replicas: 2, steps }) succeeds

  doubled: List<Step<Int>> = [:makes(0, 1), :receives(0, 0), :receives(0, 1), :receives(1, 0)]
  expect samples.summed_totals()
      .replay(echoing, History { replicas: 2, steps: doubled }) fails :diverged(found)
    and found.shown == [1, 2, 4, 1]
}

test "a replica is compared after an echo" {
  steps: List<Step<Int>> = [:makes(0, 1), :receives(1, 0), :receives_first_state(0, 0)]
  expect counts.cleared_by_empty().replay(echoing, History { replicas: 2, steps }) fails :diverged(
    found
  ) and "{found}".lines()[7] == "   2  o   |  A merges its own first state    0"
}

fn any_seed() -> Options { Options { seed: each(0..5) } }

test "a counter that adds whatever arrives only passes without echoes" {
  options = any_seed()
  expect samples.ones().check(strict, options) succeeds
  expect samples.ones().check(echoing, options) fails :diverged(found)
    and size(found.history) == (1, 2, 3)
    and found.history.steps[0] == :makes(0, 1)
    and (found.left, found.left_view, found.right_view) == (0, 2, 1)
}

test "with the sum, that counter is reported in one lane" {
  expect samples.ones().with_expected_view(sum).check(echoing, any_seed()) fails problem
    and "{problem}" == """
      A has these updates (A1), and shows the wrong thing.
        A shows 2
        A should show 1

      step  A                         then shows
         0  *  A makes A1: 1          1
         1  o  A receives its own A1  2

      No concurrent updates are involved.
      """
}

test "a counter that ignores its own updates passes" {
  expect signed_counter().check(echoing) succeeds
}

test "a merge that adds totals is wrong for its own state" {
  subject = samples.summed_totals_of_ones().with_expected_view(sum)
  expect subject.check(echoing, any_seed()) fails :wrong_view(found, 1)
    and size(found.history) == (1, 1, 2)
    and found.view == 2
    and "{found}".lines()[6] == "   1  o  A merges its own state from step 0  2"
}

test "a sound merge passes with echoes in the loosest conditions" {
  expect counts.sound().with_expected_view(sum).check(Delivery { ..loose, echoes: true }) succeeds
}

test "a merge that an empty state clears is wrong for its own first state" {
  subject = counts.cleared_by_empty().with_expected_view(sum)
  delivery = Delivery { ..echoing, order: each(Order.all) }
  expect subject.check(delivery, any_seed()) fails :wrong_view(found, 1)
    and size(found.history) == (1, 1, 2)
    and found.view == 0
    and "{found}".lines()[6] == "   1  o  A merges its own first state  0"
}

test "a replica whose own first state changes it is reported beside one that did nothing" {
  subject = tallies.counting_own_states()
  expect subject.check(echoing, Options { histories: 20, seed: each(0..20) }) fails problem
    and problem is :diverged(found)
    and found.history == History<Int> { replicas: 2, steps: [:receives_first_state(0, 0)] }
    and "{problem}" == """
      A and B have no updates yet, but disagree.
        A shows 1
        B shows 0

      step  A   B                                then shows
         0  o   |  A merges its own first state  1

      No concurrent updates are involved.
      """
}
