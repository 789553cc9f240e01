// Shared registers, which merge whole states.

import replicas { Replica, Subject }

pub data Write { time: Int, writer: Replica, value: Int }
pub data Register { replica: Replica, write: Write = Write { time: 0, writer: 0, value: 0 } }

// The write with the highest Lamport time wins. This is sound.
pub fn last_writer_wins() -> Subject<Register, Int, Register, Int> {
  replicas.merging(start, edits, perform, keep_later, view)
}

// The same, but with times compared as text, so that the tenth write loses to the ninth.
pub fn times_as_text() -> Subject<Register, Int, Register, Int> {
  replicas.merging(start, edits, perform, keep_later_as_text, view)
}

// Only the first replica writes, and the others believe whatever it sent them last.
pub fn trusts_the_sender() -> Subject<Register, Int, Register, Int> {
  replicas.merging(start, edits_of_the_first, perform, copy_the_first, view)
}

fn start(replica: Replica) -> Register { Register { replica } }
fn edits(_register: Register) -> List<Int> { [1, 2, 3] }
fn view(register: Register) -> Int { register.write.value }

fn edits_of_the_first(register: Register) -> List<Int> {
  if register.replica == 0 { edits(register) } else { [] }
}

fn perform(edit register: Register, value: Int) {
  register.write = Write { time: register.write.time + 1, writer: register.replica, value }
}

fn stamp(register: Register) -> (Int, Int) { (register.write.time, register.write.writer) }

fn keep_later(edit register: Register, other: Register) {
  if stamp(other) > stamp(register) { register.write = other.write }
}

fn keep_later_as_text(edit register: Register, other: Register) {
  if "{stamp(other)}" > "{stamp(register)}" { register.write = other.write }
}

fn copy_the_first(edit register: Register, other: Register) {
  if other.replica == 0 { register.write = other.write } else { keep_later(edit register, other) }
}
