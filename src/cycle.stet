// What happened in one cycle. The pipeline reports this, and all that's shown is made from it.
import ./alu { Fault }
import ./instruction { Register, Word }
import ./program { Address }

// Why a slot is empty.
pub table Cause | label: Str {
  start         | "(start)"
  discard       | "(discard)"
  end           | "(end)"
}

// A stage's place in one cycle. It can't be empty without a cause, or have two.
pub type Slot<T> = holds(T) | empty(Cause)

// The stage that a forwarded value leaves, and the one that it enters.
pub table Route         | from: Str    | to: Str {
  memory_to_execute     | "memory"     | "execute"
  write_back_to_execute | "write-back" | "execute"
}

pub data Forward { route: Route, register: Register, value: Word }

// Why the instructions didn't all just move on by one stage. It's always the doing of the one in
// execute. Each of these discards the instructions behind it, and a fault discards that one too.
pub type Upset = jump(Address) | halt | fault(Fault)

pub data Cycle {
  fetch: Slot<Address>,
  decode: Slot<Address>,
  execute: Slot<Address>,
  memory: Slot<Address>,
  write_back: Slot<Address>,
  left: Forward?,  // These two are the operands of the instruction in execute.
  right: Forward?,
  upset: Upset?,
}
