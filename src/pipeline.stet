// The five-stage processor. Between each two stages is a latch, which holds what one stage made in
// the last cycle for the next to work on in this one.
import ./alu { Cell }
import ./cycle { Cause, Cycle, Forward, Slot, Upset }
import ./handover
import ./instruction { Instruction, Register, Word, zero_register }
import ./machine { Machine, Memory, Registers, Stop, copy_of }
import ./one_at_a_time { State, start, state_of, step, written }
import ./program { Address, Program }
import ./rules
import ./window { Window }

data Fetched { address: Address, instruction: Instruction }

// `left` and `right` are what decode read from the registers, and may be out of date.
data Decoded { address: Address, instruction: Instruction, left: Word, right: Word }

// What an instruction has left to do in the memory stage.
type Access = pass(Word) | load(Cell) | store(cell: Cell, source: Register, value: Word)

data Executed { address: Address, dest: Register, access: Access }
data Completed { address: Address, dest: Register, value: Word, was_loaded: Bool }

// Each latch is named for the stage that works on it next.
pub type Pipeline {
  pub readonly program: Program,
  pub readonly registers: Registers,
  pub readonly memory: Memory,
  pub readonly stop: Stop? = none,
  next_fetch: Address,
  in_decode: Slot<Fetched> = :empty(:start),
  in_execute: Slot<Decoded> = :empty(:start),
  in_memory: Slot<Executed> = :empty(:start),
  in_write_back: Slot<Completed> = :empty(:start),
}
  claim @registers[zero_register] == 0 and @next_fetch <= @program.size

  // Fetch, decode and execute have consecutive instructions of the program.
  claim if @in_decode is :holds(held) {
    held.address + 1 == @next_fetch and held.instruction == @program[held.address]
  }
  claim if @in_execute is :holds(held) {
    held.address < @program.size
      and held.instruction == @program[held.address]
      and held.address + 1
        == if @in_decode is :holds(behind) { behind.address } else { @next_fetch }
  }
  claim if @stop is not none {
    @next_fetch == @program.size and @in_decode is :empty(_) and @in_execute is :empty(_)
  }

  // The last two latches agree with the instructions that they came from.
  claim if @in_memory is :holds(Executed { address, dest, access }) {
    address < @program.size and dest == @program[address].dest and match access {
      :pass(_) => @program[address].op is not :load | :store
      :load(_) => @program[address].op == :load
      :store(_, source, _) => @program[address].op == :store and source == @program[address].right
    }
  }
  claim if @in_write_back is :holds(Completed { address, dest, was_loaded, .. }) {
    address < @program.size
      and dest == @program[address].dest
      and was_loaded == (@program[address].op == :load)
  }

  // The operands that decode read lack only the results that are still in flight.
  claim if @in_execute is :holds(held) {
    held.left == @registers[held.instruction.left]
      and held.right == @registers[held.instruction.right]
  }

  // Nothing that needs a load's value in execute is just behind it.
  claim if @in_memory is :holds(Executed { access: :load(_), dest, .. })
      and @in_execute is :holds(held) {
        dest == zero_register
          or (held.instruction.left != dest
            and (held.instruction.right != dest or held.instruction.op == :store))
      }

  // A store has the right value, unless the load just ahead of it is about to hand that over.
  claim if @in_memory is :holds(Executed { access: :store(_, source, value), dest, .. }) {
    dest == zero_register
      and (value == after_write_back(@registers, @in_write_back)[source]
        or (@in_write_back is :holds(ahead)
          and ahead.was_loaded
          and ahead.dest == source
          and source != zero_register))
  }

spec fn after_write_back(registers: Registers, slot: Slot<Completed>) -> Registers {
  if slot is :holds(done) { written(registers, done.dest, done.value) } else { registers }
}

// How many instructions have taken effect in `settled`, but haven't been through write-back.
pub spec fn Pipeline.past_execute(self) -> Int {
  Int(@in_memory is :holds(_)) + Int(@in_write_back is :holds(_)) + Int(@stop is not none)
}

// The registers once the instruction in write-back, if there is one, has finished.
pub spec fn Pipeline.next_registers(self) -> Registers {
  after_write_back(@registers, @in_write_back)
}

// What decode, execute, memory and write-back will show in the next cycle.
pub spec fn Pipeline.slots(self) -> [Slot<Address>; 4] {
  [
    addressed(@in_decode, it => it.address),
    addressed(@in_execute, it => it.address),
    addressed(@in_memory, it => it.address),
    addressed(@in_write_back, it => it.address),
  ]
}

// The state once the instructions that are past execute have finished, one at a time.
pub spec fn Pipeline.settled(self) -> State {
  next = if @in_execute is :holds(held) {
    held.address
  } else if @in_decode is :holds(behind) {
    behind.address
  } else {
    @next_fetch
  }

  registers = after_write_back(@registers, @in_write_back)
  var state = State { registers, memory: @memory, next, stop: @stop }
  if @in_memory is :holds(Executed { dest, access, .. }) {
    match access {
      :pass(value) => state.registers = written(registers, dest, value)
      :load(cell) => state.registers = written(registers, dest, @memory[cell])
      :store(cell, source, _) => state.memory[cell] = registers[source]
    }
  }

  state
}

pub fn Pipeline.new(take program: Program, preset: Memory) -> Pipeline {
  claim result.program == old program and result.settled() == start(preset)
  claim result.stop is none and result.window().next_fetch == 0
  claim every slot in result.slots() { slot == :empty(:start) }

  Machine { registers, memory, next } = Machine(preset)
  Pipeline { program, registers, memory, next_fetch: next }
}

// Picks up a run once the target of the jump at this address, which is `machine.next`, is about to
// execute. Nothing from before the jump is still in flight then.
pub fn Pipeline.after_jump(take program: Program, machine: Machine, jump: Address) -> Pipeline {
  require machine.registers[zero_register] == 0, machine.next < program.size
  claim result.program == old program and result.settled() == state_of(machine)
  claim handover.is_in_execute(old program, result.window(), machine.next)
  claim handover.is_after_jump(old program, result.window(), jump)
  claim result.past_execute() == 0

  Pipeline {
    registers: machine.registers,
    memory: copy_of(machine.memory),
    next_fetch: min(machine.next + 2, program.size),
    in_decode: fetch(program, machine.next + 1),
    in_execute: run_decode(fetch(program, machine.next), machine.registers),
    in_memory: :empty(cause_once_discarded(fetch(program, Int(jump) + 2))),
    in_write_back: :empty(cause_once_discarded(fetch(program, Int(jump) + 1))),
    program,
  }
}

pub fn Pipeline.window(self) -> Window {
  claim [result.decode, result.execute, result.memory, result.write_back] == @slots()

  Window {
    next_fetch: @next_fetch,
    decode: addressed(@in_decode, it => it.address),
    execute: addressed(@in_execute, it => it.address),
    memory: addressed(@in_memory, it => it.address),
    write_back: addressed(@in_write_back, it => it.address),
  }
}

// The machine as the next instruction to execute will see it.
pub fn Pipeline.machine(self) -> Machine {
  claim result.registers == @settled().registers and result.memory == @settled().memory
  claim if @stop is none { state_of(result) == @settled() }

  var machine = Machine { registers: @registers, memory: copy_of(@memory), next: @next_fetch }
  if @in_decode is :holds(held) { machine.next = held.address }
  if @in_execute is :holds(held) { machine.next = held.address }
  for slot in [@in_write_back, run_memory(@in_memory, @forward_to_memory(), edit machine.memory)] {
    if slot is :holds(done) and done.dest != zero_register {
      machine.registers[done.dest] = done.value
    }
  }

  machine
}

pub fn Pipeline.is_finished(self) -> Bool {
  @next_fetch == @program.size
    and @in_decode is :empty(_)
    and @in_execute is :empty(_)
    and @in_memory is :empty(_)
    and @in_write_back is :empty(_)
}

// Runs all five stages for one cycle.
pub fn Pipeline.tick(edit self) -> Cycle {
  claim @program == old @program

  // The instruction in execute, and no other, takes effect, just as it would by itself.
  claim if result.execute is :holds(address) {
    address == (old self).settled().next and @settled() == step(@program, (old self).settled())
  } else {
    @settled() == (old self).settled()
  }

  claim @past_execute() + Int(result.write_back is :holds(_))
    == (old self).past_execute() + Int(result.execute is :holds(_))

  // It reaches memory in the next cycle, and the registers in the one after that.
  claim @memory == (old self).settled().memory
    and @next_registers() == (old self).settled().registers
    and @registers == (old self).next_registers()

  claim rules.forwards_are_newest(result, @program, (old self).settled().registers)
  claim rules.stall_is_needed(result, @program)

  // The row shows what the stages had, and fetch is empty only at the program's end.
  claim [result.decode, result.execute, result.memory, result.write_back] == (old self).slots()
  claim if result.fetch is :empty(cause) { cause == :end and old @next_fetch == @program.size }

  // Nothing about a row is left open, not even what fetch shows on its way to being discarded.
  claim result == rules.row(@program, (old self).window(), (old self).settled().registers)
  claim @window() == rules.next_window(@program, (old self).window(), result)

  // An instruction is discarded only behind one that really jumps, halts or faults.
  claim if result.upset is some(upset) and upset is not :stall(_) {
    result.execute is :holds(address)
      and rules.is_caused(upset, @program, address, (old self).settled().registers)
  }

  fetched = fetch(@program, @next_fetch)
  (left, right) = @forwards_to_execute()
  stored = @forward_to_memory()
  (executed, redirect) = run_execute(@in_execute, left, right, @program.size)
  upset = redirect else @stall()
  cycle = Cycle {
    fetch: addressed(fetched, it => it.address),
    decode: addressed(@in_decode, it => it.address),
    execute: addressed(@in_execute, it => it.address),
    memory: addressed(@in_memory, it => it.address),
    write_back: addressed(@in_write_back, it => it.address),
    left,
    right,
    stored,
    upset,
  }

  // The stages run from last to first, so that each reads its latch before that's refilled. It also
  // lets decode read a register in the same cycle that it's written back.
  if @in_write_back is :holds(done) and done.dest != zero_register {
    @registers[done.dest] = done.value
  }

  @in_write_back = run_memory(@in_memory, stored, edit @memory)
  @in_memory = executed
  match upset {
    none => {
      @in_execute = run_decode(@in_decode, @registers)
      @in_decode = fetched
      if fetched is :holds(_) { @next_fetch += 1 }
    }
    some(:stall(_)) => @in_execute = :empty(:stall)
    some(discarding) => {
      if discarding is :fault(fault) and @in_execute is :holds(held) {
        @stop = Stop { address: held.address, fault }
      }

      @in_execute = :empty(cause_once_discarded(@in_decode))
      @in_decode = :empty(cause_once_discarded(fetched))
      @next_fetch = if discarding is :jump(target) { target } else { @program.size }
    }
  }

  cycle
}

// A slot that was already empty keeps its cause.
fn cause_once_discarded(slot: Slot<Fetched>) -> Cause {
  if slot is :empty(cause) { cause } else { :discard }
}

fn addressed<T>(slot: Slot<T>, address: fn(T) -> Address) -> Slot<Address> {
  match slot {
    :holds(held) => :holds(address(held))
    :empty(cause) => :empty(cause)
  }
}

fn fetch(program: Program, address: Int) -> Slot<Fetched> {
  instruction = program.get(address) else return :empty(:end)
  :holds(Fetched { address, instruction })
}

fn run_decode(slot: Slot<Fetched>, registers: Registers) -> Slot<Decoded> {
  match slot {
    :empty(cause) => :empty(cause)
    :holds(Fetched { address, instruction }) => {
      left = registers[instruction.left]
      right = registers[instruction.right]
      :holds(Decoded { address, instruction, left, right })
    }
  }
}

fn run_execute(
  slot: Slot<Decoded>,
  left: Forward?,
  right: Forward?,
  end: Address,
) -> (Slot<Executed>, Upset?) {
  held = match slot {
    :empty(cause) => return (:empty(cause), none)
    :holds(decoded) => decoded
  }

  Decoded { address, instruction, .. } = held
  left_value = left?.value else held.left
  right_value = right?.value else held.right
  (access, upset): (Access, Upset?) = match alu.outcome_of(
    instruction, left_value, right_value, end,
  ) {
    :computes(value) => (:pass(value), none)
    :loads(cell) => (:load(cell), none)
    :stores(cell) => (:store(cell, instruction.right, right_value), none)
    :jumps(target) => (:pass(Word(address + 1)), :jump(target))
    :halts => (:pass(0), :halt)
    :faults(fault) => return (:empty(:discard), :fault(fault))
  }

  (:holds(Executed { address, dest: instruction.dest, access }), upset)
}

fn run_memory(slot: Slot<Executed>, stored: Forward?, edit memory: Memory) -> Slot<Completed> {
  Executed { address, dest, access } = match slot {
    :empty(cause) => return :empty(cause)
    :holds(executed) => executed
  }

  match access {
    :pass(value) => :holds(Completed { address, dest, value, was_loaded: false })
    :load(cell) => :holds(Completed { address, dest, value: memory[cell], was_loaded: true })
    :store(cell, _, value) => {
      memory[cell] = stored?.value else value
      :holds(Completed { address, dest, value: 0, was_loaded: false })
    }
  }
}

fn Pipeline.stall(self) -> Upset? {
  :holds(ahead) = @in_execute else return none
  :holds(behind) = @in_decode else return none
  if behind.instruction.waits_for(ahead.instruction) {
    :stall(ahead.instruction.dest)
  } else {
    none
  }
}

fn Pipeline.forwards_to_execute(self) -> (Forward?, Forward?) {
  :holds(held) = @in_execute else return (none, none)
  (@forward_to_execute(held.instruction.left), @forward_to_execute(held.instruction.right))
}

// The instruction in memory is newer than the one in write-back, so it's asked first.
fn Pipeline.forward_to_execute(self, register: Register) -> Forward? {
  if register == zero_register { return none }
  if @in_memory is :holds(newer) and newer.dest == register {
    // Only a store gets this close behind a load, and it's given the value in the next cycle.
    :pass(value) = newer.access else return none
    return Forward { route: :memory_to_execute, register, value }
  }

  if @in_write_back is :holds(older) and older.dest == register {
    return Forward { route: :write_back_to_execute, register, value: older.value }
  }

  none
}

// Hands a store the value that the load just ahead of it read.
fn Pipeline.forward_to_memory(self) -> Forward? {
  :holds(Executed { access: :store(_, register, _), .. }) = @in_memory else return none
  :holds(ahead) = @in_write_back else return none
  if not ahead.was_loaded or ahead.dest != register or register == zero_register { return none }
  Forward { route: :write_back_to_memory, register, value: ahead.value }
}
