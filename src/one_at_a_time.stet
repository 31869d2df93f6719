// What it means to run a program one instruction at a time. This is never built into the command.
// It's the standard that the pipeline and the shortcut's plain loop are proved to meet.
import ./alu
import ./instruction { Register, Word, register_count, zero_register }
import ./machine { Machine, Memory, Registers, Stop }
import ./program { Program }

pub spec data State { registers: Registers, memory: Memory, next: Int, stop: Stop? }

pub spec fn written(registers: Registers, dest: Register, value: Word) -> Registers {
  var after = registers
  if dest != zero_register { after[dest] = value }
  after
}

// A halt or a fault goes to the program's end, where nothing more happens.
pub spec fn step(program: Program, state: State) -> State {
  if not (0 <= state.next < program.size) { return state }

  address = state.next
  instruction = program[address]
  left = state.registers[instruction.left]
  right = state.registers[instruction.right]
  var after = State { ..state, next: address + 1 }
  match alu.outcome_of(instruction, left, right, program.size) {
    :computes(value) => after.registers = written(state.registers, instruction.dest, value)
    :loads(cell) => after.registers = written(state.registers, instruction.dest, state.memory[cell])
    :stores(cell) => after.memory[cell] = right
    :jumps(target) => {
      after.registers = written(state.registers, instruction.dest, Word(address + 1))
      after.next = target
    }
    :halts => after.next = program.size
    :faults(fault) => {
      after.stop = Stop { address, fault }
      after.next = program.size
    }
  }

  after
}

pub spec fn state_of(machine: Machine) -> State {
  State { registers: machine.registers, memory: machine.memory, next: machine.next, stop: none }
}

// The state after `count` more instructions.
pub spec fn run_from(program: Program, state: State, count: Int) -> State {
  decreases count

  if count <= 0 { state } else { step(program, run_from(program, state, count - 1)) }
}

// A program starts with just the memory that's been preset for it.
pub spec fn start(preset: Memory) -> State {
  State { registers: [0; register_count], memory: preset, next: 0, stop: none }
}

// The state after a program's first `count` instructions.
pub spec fn run(program: Program, preset: Memory, count: Int) -> State {
  run_from(program, start(preset), count)
}
