// Traces, translated to run quickly. Nothing is counted as they run but how often each exit is
// taken, and only an exit has to look up where it goes.
import hint
import ./alu { Cell }
import ./instruction { Instruction, Register, Word, zero_register }
import ./machine { Machine, Memory, Registers }
import ./program { Address }
import ./tally { Tally }
import ./trace { Exit, Step, Trace }

// A loop's pass is repeated until it has this many instructions, so that it seldom takes an exit.
const unrolled_size = 64

type Kind =
  | add
  | subtract
  | multiply
  | bit_and
  | bit_or
  | bit_xor
  | shift_left
  | shift_right
  | add_number
  | load
  | store
  | leave_if_equal  // From here on, `number` says which door to leave by.
  | leave_if_unequal
  | leave_if_less
  | leave_if_not_less
  | leave_unless_at
  | leave

data Op {
  kind: Kind,
  dest: Register = zero_register,
  left: Register = zero_register,
  right: Register = zero_register,
  number: Word = 0,
}

// An exit, and how often it has been taken. `expected` is for `leave_unless_at`.
data Door { exit: Exit, expected: Word = 0, uses: Int = 0 }

pub type Code {
  ops: List<Op> = [],
  doors: List<Door> = [],
  starts: List<u32?>,  // For each address, where in `ops` its trace is.
}

pub fn Code.new(program_size: Size) -> Code { Code { starts: List.filled(program_size, none) } }

pub fn Code.size(self) -> Int { @ops.size }

pub fn Code.has_trace_at(self, address: Address) -> Bool { @starts.get(address) is some(some(_)) }

pub fn Code.add(edit self, start: Address, trace: Trace) {
  @starts[start] = u32(@ops.size)
  pass = trace.end.tally
  passes = if trace.end.target == start { unrolled_size.ceil_div(pass.completed) } else { 1 }
  var before = Tally {}
  for _ in 0..passes {
    for step in trace.steps { @add_step(step, before) }
    before.add(pass)
  }

  number = @add_door(Exit { tally: before, target: trace.end.target }, Tally {})
  @ops.push(Op { kind: :leave, number })
}

fn Code.add_step(edit self, step: Step, before: Tally) {
  match step {
    :run(instruction) => @add_instruction(instruction)
    :leave_if(test, exit) => {
      kind: Kind = match test.comparison {
        :equal => :leave_if_equal
        :unequal => :leave_if_unequal
        :less => :leave_if_less
        :not_less => :leave_if_not_less
      }

      number = @add_door(exit, before)
      @ops.push(Op { kind, left: test.left, right: test.right, number })
    }
    :leave_unless_at(address, exit) => {
      number = @add_door(exit, before, Word(address))
      @ops.push(Op { kind: :leave_unless_at, left: exit.register, number })
    }
  }
}

fn Code.add_instruction(edit self, instruction: Instruction) {
  Instruction { op, dest, left, right, number } = instruction
  kind: Kind = match op {
    :add => :add
    :subtract => :subtract
    :multiply => :multiply
    :bit_and => :bit_and
    :bit_or => :bit_or
    :bit_xor => :bit_xor
    :shift_left => :shift_left
    :shift_right => :shift_right
    :add_number => :add_number
    :load => :load
    :store => :store
    :nop | :halt | :if_equal | :if_unequal | :if_less | :jump_link | :jump_back => {
      panic("a trace doesn't run this")
    }
  }

  @ops.push(Op { kind, dest, left, right, number })

  // A load of r0 is kept because it can fault, so this clears r0 again.
  if op == :load and dest == zero_register { @ops.push(Op { kind: :bit_xor }) }
}

fn Code.add_door(edit self, exit: Exit, before: Tally, expected: Word = 0) -> Word {
  var door = Door { exit, expected }
  door.exit.tally.add(before)
  @doors.push(door)
  Word(@doors.size - 1)
}

// Goes from trace to trace for about `size` instructions, or until an address has none. Returns how
// many it ran, or none if the program ended or faulted, which leaves the machine of no use.
pub fn Code.run(edit self, edit machine: Machine, size: Int) -> Int? {
  hint.no_inline()

  var done = 0
  while done < size {
    start = @starts[machine.next] else break
    number = try run_trace(@ops[start..], @doors, edit machine.registers, edit machine.memory)
    edit door = @doors[number]
    door.uses += 1
    done += door.exit.tally.completed
    target = door.exit.target + machine.registers[door.exit.register]
    if not (0 <= target < @starts.size) { return none }
    machine.next = target
  }

  done
}

// What has run since this was last called.
pub fn Code.take_tally(edit self) -> Tally {
  var tally = Tally {}
  for edit door in @doors {
    tally.add(door.exit.tally, door.uses)
    door.uses = 0
  }

  tally
}

// Returns the door that it left by, or none for a fault.
inline fn run_trace(ops: [Op], doors: [Door], edit r: Registers, edit memory: Memory) -> Word? {
  for op in ops {
    match op.kind {
      :add => r[op.dest] = r[op.left] +% r[op.right]
      :subtract => r[op.dest] = r[op.left] -% r[op.right]
      :multiply => r[op.dest] = r[op.left] *% r[op.right]
      :bit_and => r[op.dest] = r[op.left] & r[op.right]
      :bit_or => r[op.dest] = r[op.left] | r[op.right]
      :bit_xor => r[op.dest] = r[op.left] ^ r[op.right]
      :shift_left => r[op.dest] = r[op.left] <<% Int(r[op.right] & 31)
      :shift_right => r[op.dest] = r[op.left] >> Int(r[op.right] & 31)
      :add_number => r[op.dest] = r[op.left] +% op.number
      :load => r[op.dest] = memory[try Cell.of(Int(r[op.left]) + op.number)]
      :store => memory[try Cell.of(Int(r[op.left]) + op.number)] = r[op.right]
      :leave_if_equal => if r[op.left] == r[op.right] { return op.number }
      :leave_if_unequal => if r[op.left] != r[op.right] { return op.number }
      :leave_if_less => if r[op.left] < r[op.right] { return op.number }
      :leave_if_not_less => if r[op.left] >= r[op.right] { return op.number }
      :leave_unless_at => if r[op.left] != doors[op.number].expected { return op.number }
      :leave => return op.number
    }
  }

  panic("every trace ends with a leave")
}
