// A client that shows its edits as pending, and takes each echo to confirm the oldest.

import replicas { Agreement, Delivery, History, Options, Order, Replica, Step, Subject }
import ./counts
import ./expecting { sum }
import ./helpers { size }

data Signed { author: Replica, amount: Int }
data Client { replica: Replica, total: Int = 0, pending: List<Int> = [], echoes: Int = 0 }

fn start(replica: Replica) -> Client { Client { replica } }
fn one_or_two(_client: Client) -> List<Int> { [1, 2] }
fn view(client: Client) -> Int { client.total + client.pending.sum() }

fn submit(edit client: Client, amount: Int) -> Signed {
  client.pending.push(amount)
  Signed { author: client.replica, amount }
}

fn apply(edit client: Client, update: Signed, doubled_echo: Int?) {
  client.total += update.amount
  if update.author != client.replica { return }
  _ = client.pending.remove(0)
  client.echoes += 1
  if client.echoes == doubled_echo { client.total += update.amount }
}

// It's sound, unless it's given the number of an echo to add twice.
fn client(doubled_echo: Int? = none) -> Subject<Client, Int, Signed, Int> {
  replicas.applying(start, one_or_two, submit, apply(_, _, doubled_echo), view)
    .with_expected_view(sum)
}

fn echoing(order: Order) -> Delivery { Delivery { order, repeats: :no_repeats, echoes: true } }

test "the client passes if its echoes keep their order" {
  expect client().check(echoing(each(:causal, :per_sender))) succeeds
}

test "in any order, an echo confirms the wrong edit" {
  expect client().check(echoing(:any_order)) fails :wrong_view(found, _)
    and size(found.history) == (2, 1, 3)
}

test "a flaw in the third echo is reported with the two before it" {
  delivery = echoing(each(:causal, :per_sender))
  expect client(doubled_echo: 3).check(delivery, Options { seed: each(0..3) }) fails problem
    and problem is :wrong_view(found, _)
    and size(found.history) == (3, 1, 6)
}

test "an update only comes back ahead of an earlier one in any order" {
  skipped = History<Int> { replicas: 1, steps: [:makes(0, 2), :makes(0, 1), :receives(0, 1)] }
  expect client().replay(echoing(each(:causal, :per_sender)), skipped) fails problem
    and problem is :impossible_step(2, :out_of_order)
  expect client().replay(echoing(:any_order), skipped) fails :wrong_view(found, 3)
    and found.view == 2
}

test "echoes may come in turn after both edits" {
  steps: List<Step<Int>> = [:makes(0, 2), :makes(0, 1), :receives(0, 0), :receives(0, 1)]
  expect client().replay(echoing(each(Order.all)), History { replicas: 1, steps })
    == Agreement { histories: 1, comparisons: 0, judgments: 4 }
}

test "a state may come back without the one before it" {
  skipped = History<Int> { replicas: 1, steps: [:makes(0, 1), :makes(0, 1), :receives(0, 1)] }
  expect counts.sound().with_expected_view(sum).replay(echoing(each(Order.all)), skipped) succeeds
}

fn after_a_reply(more: List<Step<Int>>) -> History<Int> {
  replied: List<Step<Int>> = [:makes(0, 1), :receives(1, 0), :makes(1, 2), :receives(0, 2)]
  History { replicas: 2, steps: replied + more }
}

test "a reply doesn't wait for an echo" {
  expect client().replay(echoing(each(Order.all)), after_a_reply([])) succeeds
}

test "only causal order stops an echo after a reply to it" {
  late = after_a_reply([:receives(0, 0)])
  expect client().replay(echoing(:causal), late) fails :impossible_step(4, :out_of_order)
  expect client().replay(echoing(each(:per_sender, :any_order)), late) succeeds
}

test "a reply doesn't stand in for the echo that a later one waits for" {
  skipped = after_a_reply([:makes(0, 1), :receives(0, 4)])
  expect client().replay(echoing(each(:causal, :per_sender)), skipped) fails problem
    and problem is :impossible_step(5, :out_of_order)
}
