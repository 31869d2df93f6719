// A trace is one path through a program, laid out straight, with a way out wherever a run could
// turn off it. Its timing doesn't depend on any value, so each way out has its tally ready.
import ./alu
import ./instruction { Instruction, Register, Word, zero_register }
import ./machine { Machine, Memory, Registers }
import ./one_at_a_time { State, written }
import ./program { Address, Program }
import ./tally { Tally }
import ./timing { Cost, leads_to }

pub type Comparison = equal | unequal | less | not_less

pub data Test { comparison: Comparison, left: Register, right: Register }

pub fn Test.negated(self) -> Test {
  comparison: Comparison = match @comparison {
    :equal => :unequal
    :unequal => :equal
    :less => :not_less
    :not_less => :less
  }

  Test { ..self, comparison }
}

// It goes to `target` plus what's in `register`, and `tally` counts from the start of the trace.
pub data Exit { tally: Tally, target: Address, register: Register = zero_register }

pub fn Exit.after(self, before: Tally) -> Exit {
  var exit = self
  exit.tally.add(before)
  exit
}

pub type Step =
  | run(Instruction)  // Arithmetic, a load or a store.
  | leave_if(Test, Exit)
  | leave_unless_at(Address, Exit)  // A `jr` that's expected to go to this address.

// A branch whose two ways meet again, so that the trace has both. It's counted as if its test were
// false, and `extra` is what to add each time that it gets through the true way.
pub data Choice { test: Test, if_true: List<Step>, if_false: List<Step>, extra: Tally }

pub type Part = step(Step) | choose(Choice)

pub data Trace { parts: List<Part>, end: Exit }

// How many steps and tests it has, on both ways of its choices.
pub fn Trace.size(self) -> Int {
  @parts.sum(part => match part {
    :step(_) => 1
    :choose(choice) => 1 + choice.if_true.size + choice.if_false.size
  })
}

// The rest of this file says what a trace does, and when that's right. It's never built.

pub spec type Ending = going | left(next: Int) | faulted

// A run of a trace so far. Of the pass that it's in, its cost has only what the choices have added.
pub spec data Live { registers: Registers, memory: Memory, cost: Cost, ending: Ending }

pub spec fn live_of(machine: Machine, cost: Cost) -> Live {
  Live { registers: machine.registers, memory: machine.memory, cost, ending: :going }
}

pub spec fn Live.fault(self) -> Live { Live { ..self, cost: Cost {}, ending: :faulted } }

pub spec fn Live.at(self, next: Int) -> State {
  State { registers: @registers, memory: @memory, next, stop: none }
}

pub spec fn Live.plus(self, cost: Cost) -> Live {
  if @ending is :going { Live { ..self, cost: @cost.plus(cost) } } else { self }
}

pub spec fn Live.leave(self, exit: Exit) -> Live {
  if @ending is not :going { return self }
  offset = if exit.register == zero_register { 0 } else { Int(@registers[exit.register]) }
  Live { ..self, cost: @cost.plus(exit.tally.cost()), ending: :left(exit.target + offset) }
}

pub spec fn Comparison.is_true(self, left: Word, right: Word) -> Bool {
  match self {
    :equal => left == right
    :unequal => left != right
    :less => left < right
    :not_less => left >= right
  }
}

pub spec fn Test.is_true(self, registers: Registers) -> Bool {
  @comparison.is_true(registers[@left], registers[@right])
}

pub spec fn Live.run(self, instruction: Instruction) -> Live {
  (left, right) = (@registers[instruction.left], @registers[instruction.right])
  var after = self
  match alu.outcome_of(instruction, left, right, 0) {
    :computes(value) => after.registers = written(@registers, instruction.dest, value)
    :loads(cell) => after.registers = written(@registers, instruction.dest, @memory[cell])
    :stores(cell) => after.memory[cell] = right
    else => after = @fault()
  }

  after
}

pub spec fn Live.step(self, step: Step) -> Live {
  if @ending is not :going { return self }
  match step {
    :run(instruction) => @run(instruction)
    :leave_if(test, exit) => if test.is_true(@registers) { @leave(exit) } else { self }
    :leave_unless_at(address, exit) => {
      if @registers[exit.register] != address { @leave(exit) } else { self }
    }
  }
}

// After the first `count` of these steps.
pub spec fn Live.steps(self, steps: [Step], count: Int) -> Live {
  decreases count
  claim if @ending is not :going { result == self }

  if 0 < count <= steps.size { @steps(steps, count - 1).step(steps[count - 1]) } else { self }
}

pub spec fn Live.part(self, part: Part) -> Live {
  match part {
    :step(step) => @step(step)
    :choose(Choice { test, if_true, if_false, extra }) => if test.is_true(@registers) {
      @steps(if_true, if_true.size).plus(extra.cost())
    } else {
      @steps(if_false, if_false.size)
    }
  }
}

pub spec fn Live.parts(self, parts: [Part], count: Int) -> Live {
  decreases count
  claim if @ending is not :going { result == self }

  if 0 < count <= parts.size { @parts(parts, count - 1).part(parts[count - 1]) } else { self }
}

// It has done what one instruction at a time does, and got to this address. Nothing is said of one
// that's outside the program.
pub spec fn Live.is_at(self, program: Program, from: State, address: Int) -> Bool {
  @registers[zero_register] == 0
    and (not (0 <= address < program.size) or leads_to(program, from, @at(address), @cost))
}

// It's at this address, or else wherever it has left for. A fault is left to the pipeline.
pub spec fn Live.is_right(self, program: Program, from: State, address: Int) -> Bool {
  match @ending {
    :going => @is_at(program, from, address)
    :left(next) => @is_at(program, from, next)
    :faulted => true
  }
}

pub spec fn Trace.pass(self, live: Live) -> Live {
  live.parts(@parts, @parts.size).plus(@end.tally.cost())
}

// Whatever the registers and memory hold, it does what the program does from this address.
pub spec fn Trace.is_right(self, program: Program, start: Int) -> Bool {
  opaque

  @end.register == zero_register and every from: State {
    every live: Live {
      if live.is_right(program, from, start) { @pass(live).is_right(program, from, @end.target) }
    }
  }
}
