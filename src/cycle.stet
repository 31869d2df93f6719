// What happened in one cycle. The pipeline reports this, and all that's shown is made from it.
import ./alu { Fault }
import ./instruction { Register, Word }
import ./program { Address }

// Why a slot is empty.
pub table Cause | label: Str  | meaning: Str {
  start         | "(start)"   | "no instruction had come that far"
  stall         | "(stall)"   | "an instruction waited for a load"
  discard       | "(discard)" | "an instruction was thrown away"
  end           | "(end)"     | "fetch was past the last instruction"
}

// A stage's place in one cycle. It can't be empty without a cause, or have two.
pub type Slot<T> = holds(T) | empty(Cause)

// The stage that a forwarded value leaves, and the one that it enters.
pub table Route         | from: Str    | to: Str {
  memory_to_execute     | "memory"     | "execute"
  write_back_to_execute | "write-back" | "execute"
  write_back_to_memory  | "write-back" | "memory"
}

pub data Forward { route: Route, register: Register, value: Word }

// Why the instructions didn't all just move on by one stage. It's always the doing of the one in
// execute, so a cycle can't have two.
pub type Upset =
  | stall(Register)  // It's a load of this register, so fetch and decode wait for a cycle.
  | jump(Address)    // This and the next discard what's in fetch and decode.
  | halt
  | fault(Fault)  // This discards the instruction in execute too.

pub data Cycle {
  fetch: Slot<Address>,
  decode: Slot<Address>,
  execute: Slot<Address>,
  memory: Slot<Address>,
  write_back: Slot<Address>,
  left: Forward?,  // These two are the operands of the instruction in execute.
  right: Forward?,
  stored: Forward?,  // The value of a store in memory.
  upset: Upset?,
}

pub fn Cycle.forwards(self) -> [Forward?; 3] { [@stored, @left, @right] }

// Those that get a note each. A register that's forwarded to both operands has just one.
pub fn Cycle.noted_forwards(self) -> List<Forward> {
  claim result == @notes()

  [@stored, @left, if @right == @left { none } else { @right }].filter_map(each => each)
}

pub spec fn Cycle.notes(self) -> [Forward] {
  listed(@stored) + listed(@left) + listed(if @right == @left { none } else { @right })
}

spec fn listed(forward: Forward?) -> [Forward] {
  if forward is some(each) { [each] } else { [] }
}

// The same row, with 0 for each value that it forwards.
pub spec fn Cycle.layout(self) -> Cycle {
  Cycle { ..self, left: blank(@left), right: blank(@right), stored: blank(@stored) }
}

spec fn blank(forward: Forward?) -> Forward? { forward.map(each => Forward { ..each, value: 0 }) }

// The addresses of the instructions that this cycle discards from execute, decode and fetch.
pub fn Cycle.discarded(self) -> [Address?; 3] {
  match @upset {
    none | some(:stall(_)) => [none, none, none]
    some(:jump(_) | :halt) => [none, address_in(@decode), address_in(@fetch)]
    some(:fault(_)) => [address_in(@execute), address_in(@decode), address_in(@fetch)]
  }
}

fn address_in(slot: Slot<Address>) -> Address? {
  if slot is :holds(address) { address } else { none }
}
