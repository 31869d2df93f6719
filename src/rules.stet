// What has to be true of each row of the chart, in terms of the row and the program alone. Like
// one_at_a_time.stet, this is never built: the pipeline is proved to follow it.
import ./alu
import ./cycle { Cycle, Forward, Route, Slot, Upset }
import ./instruction { Instruction, Register, zero_register }
import ./machine { Registers }
import ./program { Address, Program }

spec fn instruction_in(slot: Slot<Address>, program: Program) -> Instruction {
  if slot is :holds(address) and address < program.size {
    program[address]
  } else {
    Instruction { op: :nop }
  }
}

spec fn writes(instruction: Instruction, register: Register) -> Bool {
  instruction.op.form.writes and instruction.dest == register and register != zero_register
}

// Each operand is forwarded from the nearest instruction ahead that writes it, with the value that
// it has when instructions run one at a time. Nothing else is forwarded.
pub spec fn forwards_are_newest(cycle: Cycle, program: Program, registers: Registers) -> Bool {
  executing = instruction_in(cycle.execute, program)
  newer = instruction_in(cycle.memory, program)
  older = instruction_in(cycle.write_back, program)
  is_late = newer.op == :store and older.op == :load and writes(older, newer.right)

  is_forwarded(
    cycle.left,
    route_to_execute(executing.left, newer, older),
    executing.left,
    registers,
  )
    and is_forwarded(
      cycle.right,
      route_to_execute(executing.right, newer, older),
      executing.right,
      registers,
    )
    and is_forwarded(
      cycle.stored,
      if is_late { :write_back_to_memory } else { none },
      newer.right,
      registers,
    )
}

// A load that's still in memory has nothing to give yet, but it hides any older writer.
spec fn route_to_execute(register: Register, newer: Instruction, older: Instruction) -> Route? {
  if writes(newer, register) {
    return if newer.op == :load { none } else { :memory_to_execute }
  }

  if writes(older, register) { :write_back_to_execute } else { none }
}

spec fn is_forwarded(
  forward: Forward?,
  expected: Route?,
  register: Register,
  registers: Registers,
) -> Bool {
  match expected {
    none => forward is none
    some(route) => forward == Forward { route, register, value: registers[register] }
  }
}

// A stall is for a register that the instruction in decode would compute with in the next cycle,
// when the load ahead of it would still be reading it.
pub spec fn stall_is_needed(cycle: Cycle, program: Program) -> Bool {
  some(:stall(register)) = cycle.upset else return true
  ahead = instruction_in(cycle.execute, program)
  Instruction { op, left, right, .. } = instruction_in(cycle.decode, program)
  is_used = (op.form.reads_left and left == register)
    or (op.form.reads_right and right == register and op != :store)

  ahead.op == :load and writes(ahead, register) and is_used
}

// Whether the instruction at this address does what the chart gives as the reason for a discard.
pub spec fn is_caused(
  upset: Upset,
  program: Program,
  address: Address,
  registers: Registers,
) -> Bool {
  culprit = instruction_in(:holds(address), program)
  match alu.outcome_of(culprit, registers[culprit.left], registers[culprit.right], program.size) {
    :jumps(target) => upset == :jump(target)
    :halts => upset == :halt
    :faults(fault) => upset == :fault(fault)
    :computes(_) | :loads(_) | :stores(_) => false
  }
}

// What decode, execute, memory and write-back have in the next row. An empty slot keeps its cause
// as it moves on, and a new one appears only with the event that its cause names.
pub spec fn next_slots(cycle: Cycle) -> [Slot<Address>; 4] {
  Cycle { fetch, decode, execute, memory, .. } = cycle
  match cycle.upset {
    none => [fetch, decode, execute, memory]
    some(:stall(_)) => [decode, :empty(:stall), execute, memory]
    some(:jump(_) | :halt) => [emptied(fetch), emptied(decode), execute, memory]
    some(:fault(_)) => [emptied(fetch), emptied(decode), emptied(execute), memory]
  }
}

spec fn emptied(slot: Slot<Address>) -> Slot<Address> {
  if slot is :holds(_) { :empty(:discard) } else { slot }
}
