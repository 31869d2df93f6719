// Which instruction each stage has, with no values. That and whether the one in execute jumps are
// enough to say what a row of the chart looks like, apart from the values in its notes.
import ./alu
import ./cycle { Cycle, Forward, Route, Slot, Upset }
import ./instruction { Instruction, Register, register_count, zero_register }
import ./machine { Registers }
import ./program { Address, Program }
import ./rules

pub data Window {
  next_fetch: Address,
  decode: Slot<Address>,
  execute: Slot<Address>,
  memory: Slot<Address>,
  write_back: Slot<Address>,
}

// An empty slot does what a nop does.
pub fn instruction_in(slot: Slot<Address>, program: Program) -> Instruction {
  if slot is :holds(address) { program[address] } else { Instruction { op: :nop } }
}

// Whether no more instructions will reach execute.
pub fn Window.is_draining(self, program: Program) -> Bool {
  @next_fetch == program.size and @decode is :empty(_) and @execute is :empty(_)
}

// The instruction neither halts nor faults, and jumps to `target` if there is one.
pub spec fn goes_to(
  instruction: Instruction,
  registers: Registers,
  end: Address,
  target: Address?,
) -> Bool {
  match alu.outcome_of(
    instruction,
    registers[instruction.left],
    registers[instruction.right],
    end,
  ) {
    :jumps(address) => target == address
    :halts | :faults(_) => false
    :computes(_) | :loads(_) | :stores(_) => target is none
  }
}

// The cycle that comes next, if execute neither halts nor faults, and jumps to `target` if there is
// one. Each value that it forwards is given as 0.
pub fn Window.cycle(self, program: Program, target: Address?) -> Cycle {
  claim rules.forwards_are_newest(result, program, [0; register_count])
  claim rules.stall_is_needed(result, program)
  claim every registers: Registers {
    if goes_to(rules.instruction_in(@execute, program), registers, program.size, target) {
      result == rules.row(program, self, registers).layout()
    }
  }

  executing = instruction_in(@execute, program)
  newer = instruction_in(@memory, program)
  older = instruction_in(@write_back, program)
  is_stored_late = newer.op == :store and older.op == :load and older.dest == newer.right
  upset: Upset? = if target is some(address) {
    :jump(address)
  } else if instruction_in(@decode, program).waits_for(executing) {
    :stall(executing.dest)
  } else {
    none
  }

  Cycle {
    fetch: if @next_fetch < program.size { :holds(@next_fetch) } else { :empty(:end) },
    decode: @decode,
    execute: @execute,
    memory: @memory,
    write_back: @write_back,
    left: forward_to_execute(executing.left, newer, older),
    right: forward_to_execute(executing.right, newer, older),
    stored: if is_stored_late { forward(:write_back_to_memory, newer.right) } else { none },
    upset,
  }
}

// The window after that cycle.
pub fn Window.after(self, program: Program, target: Address?) -> Window {
  claim result == rules.next_window(program, self, @cycle(program, target))

  Cycle { fetch, decode, execute, memory, upset, .. } = @cycle(program, target)
  var next = Window { ..self, memory: execute, write_back: memory }
  if target is some(address) {
    (next.next_fetch, next.decode, next.execute) = (address, discarded(fetch), discarded(decode))
  } else if upset is not none {
    next.execute = :empty(:stall)
  } else {
    (next.decode, next.execute) = (fetch, decode)
    if fetch is :holds(_) { next.next_fetch += 1 }
  }

  next
}

fn discarded(slot: Slot<Address>) -> Slot<Address> {
  if slot is :holds(_) { :empty(:discard) } else { slot }
}

fn forward_to_execute(register: Register, newer: Instruction, older: Instruction) -> Forward? {
  if newer.dest == register {
    if newer.op == :load { none } else { forward(:memory_to_execute, register) }
  } else if older.dest == register {
    forward(:write_back_to_execute, register)
  } else {
    none
  }
}

fn forward(route: Route, register: Register) -> Forward? {
  if register == zero_register { none } else { Forward { route, register, value: 0 } }
}
