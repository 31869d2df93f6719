// What has to be true of each row of the chart, in terms of the row and the program alone. Like
// one_at_a_time.stet, this is never built: the pipeline is proved to follow it.
import ./alu
import ./cycle { Cycle, Forward, Route, Slot, Upset }
import ./instruction { Instruction, Register, zero_register }
import ./machine { Registers }
import ./program { Address, Program }
import ./window { Window }

pub spec fn instruction_in(slot: Slot<Address>, program: Program) -> Instruction {
  if slot is :holds(address) and address < program.size {
    program[address]
  } else {
    Instruction { op: :nop }
  }
}

spec fn writes(instruction: Instruction, register: Register) -> Bool {
  instruction.op.form.writes and instruction.dest == register and register != zero_register
}

// Each operand is forwarded from the nearest instruction ahead that writes it, with the value that
// it has when instructions run one at a time. Nothing else is forwarded.
pub spec fn forwards_are_newest(cycle: Cycle, program: Program, registers: Registers) -> Bool {
  executing = instruction_in(cycle.execute, program)
  newer = instruction_in(cycle.memory, program)
  older = instruction_in(cycle.write_back, program)
  is_late = newer.op == :store and older.op == :load and writes(older, newer.right)

  is_forwarded(
    cycle.left,
    route_to_execute(executing.left, newer, older),
    executing.left,
    registers,
  )
    and is_forwarded(
      cycle.right,
      route_to_execute(executing.right, newer, older),
      executing.right,
      registers,
    )
    and is_forwarded(
      cycle.stored,
      if is_late { :write_back_to_memory } else { none },
      newer.right,
      registers,
    )
}

// A load that's still in memory has nothing to give yet, but it hides any older writer.
spec fn route_to_execute(register: Register, newer: Instruction, older: Instruction) -> Route? {
  if writes(newer, register) {
    return if newer.op == :load { none } else { :memory_to_execute }
  }

  if writes(older, register) { :write_back_to_execute } else { none }
}

spec fn is_forwarded(
  forward: Forward?,
  expected: Route?,
  register: Register,
  registers: Registers,
) -> Bool {
  match expected {
    none => forward is none
    some(route) => forward == Forward { route, register, value: registers[register] }
  }
}

// A stall is for a register that the instruction in decode would compute with in the next cycle,
// when the load ahead of it would still be reading it.
pub spec fn stall_is_needed(cycle: Cycle, program: Program) -> Bool {
  some(:stall(register)) = cycle.upset else return true
  ahead = instruction_in(cycle.execute, program)
  register == ahead.dest and has_to_wait(instruction_in(cycle.decode, program), ahead)
}

spec fn has_to_wait(behind: Instruction, ahead: Instruction) -> Bool {
  Instruction { op, left, right, .. } = behind
  is_used = (op.form.reads_left and left == ahead.dest)
    or (op.form.reads_right and right == ahead.dest and op != :store)

  ahead.op == :load and writes(ahead, ahead.dest) and is_used
}

// Whether the instruction at this address does what the chart gives as the reason for a discard.
pub spec fn is_caused(
  upset: Upset,
  program: Program,
  address: Address,
  registers: Registers,
) -> Bool {
  culprit = instruction_in(:holds(address), program)
  match alu.outcome_of(culprit, registers[culprit.left], registers[culprit.right], program.size) {
    :jumps(target) => upset == :jump(target)
    :halts => upset == :halt
    :faults(fault) => upset == :fault(fault)
    :computes(_) | :loads(_) | :stores(_) => false
  }
}

// What decode, execute, memory and write-back have in the next row. An empty slot keeps its cause
// as it moves on, and a new one appears only with the event that its cause names.
spec fn next_slots(cycle: Cycle) -> [Slot<Address>; 4] {
  Cycle { fetch, decode, execute, memory, .. } = cycle
  match cycle.upset {
    none => [fetch, decode, execute, memory]
    some(:stall(_)) => [decode, :empty(:stall), execute, memory]
    some(:jump(_) | :halt) => [emptied(fetch), emptied(decode), execute, memory]
    some(:fault(_)) => [emptied(fetch), emptied(decode), emptied(execute), memory]
  }
}

spec fn emptied(slot: Slot<Address>) -> Slot<Address> {
  if slot is :holds(_) { :empty(:discard) } else { slot }
}

// The one row that these rules allow, given what each stage has, and the registers as the next
// instruction to execute would find them one at a time.
pub spec fn row(program: Program, window: Window, registers: Registers) -> Cycle {
  Window { next_fetch, decode, execute, memory, write_back } = window
  executing = instruction_in(execute, program)
  newer = instruction_in(memory, program)
  older = instruction_in(write_back, program)
  is_late = newer.op == :store and older.op == :load and writes(older, newer.right)
  Cycle {
    fetch: if next_fetch < program.size { :holds(next_fetch) } else { :empty(:end) },
    decode,
    execute,
    memory,
    write_back,
    left: forward_by(route_to_execute(executing.left, newer, older), executing.left, registers),
    right: forward_by(route_to_execute(executing.right, newer, older), executing.right, registers),
    stored: forward_by(if is_late { :write_back_to_memory } else { none }, newer.right, registers),
    upset: upset_by(executing, instruction_in(decode, program), registers, program.size),
  }
}

spec fn forward_by(way: Route?, register: Register, registers: Registers) -> Forward? {
  if way is some(route) { Forward { route, register, value: registers[register] } } else { none }
}

pub spec fn upset_by(
  executing: Instruction,
  behind: Instruction,
  registers: Registers,
  end: Address,
) -> Upset? {
  match alu.outcome_of(executing, registers[executing.left], registers[executing.right], end) {
    :jumps(target) => :jump(target)
    :halts => :halt
    :faults(fault) => :fault(fault)
    else => if has_to_wait(behind, executing) { :stall(executing.dest) } else { none }
  }
}

// What each stage has after a row. Fetch goes on in a straight line, whatever will become of what
// it fetches, until it has to wait or execute sends it elsewhere.
pub spec fn next_window(program: Program, window: Window, cycle: Cycle) -> Window {
  next_fetch: Address = match cycle.upset {
    none => if window.next_fetch < program.size { window.next_fetch + 1 } else { window.next_fetch }
    some(:stall(_)) => window.next_fetch
    some(:jump(target)) => target
    some(:halt | :fault(_)) => program.size
  }

  slots = next_slots(cycle)
  Window { next_fetch, decode: slots[0], execute: slots[1], memory: slots[2], write_back: slots[3] }
}
