// The five-stage processor. Between each two stages is a latch, which holds what one stage made in
// the last cycle for the next to work on in this one.
import ./alu { Fault }
import ./cycle { Cause, Cycle, Forward, Slot, Upset }
import ./instruction { Instruction, Register, Word, register_count, zero_register }
import ./program { Address, Program }

pub type Registers = [Word; register_count]

data Fetched { address: Address, instruction: Instruction }

// `left` and `right` are what decode read from the registers, and may be out of date.
data Decoded { address: Address, instruction: Instruction, left: Word, right: Word }

data Computed { address: Address, dest: Register, value: Word }

// The fault that stopped a program, and the instruction that caused it.
pub data Stop { address: Address, fault: Fault }

// Each latch is named for the stage that works on it next.
pub type Pipeline {
  pub readonly program: Program,
  pub readonly registers: Registers = [0; register_count],
  pub readonly stop: Stop? = none,
  next_fetch: Address = 0,
  decode: Slot<Fetched> = :empty(:start),
  execute: Slot<Decoded> = :empty(:start),
  access: Slot<Computed> = :empty(:start),
  write_back: Slot<Computed> = :empty(:start),
}

pub fn Pipeline.new(take program: Program) -> Pipeline { Pipeline { program } }

pub fn Pipeline.is_finished(self) -> Bool {
  @next_fetch == @program.size
    and @decode is :empty(_)
    and @execute is :empty(_)
    and @access is :empty(_)
    and @write_back is :empty(_)
}

// Runs all five stages for one cycle.
pub fn Pipeline.tick(edit self) -> Cycle {
  fetched = @fetch()
  (left, right) = @forwards_to_execute()
  (computed, upset) = run_execute(@execute, left, right, @program.size)
  cycle = Cycle {
    fetch: addressed(fetched, it => it.address),
    decode: addressed(@decode, it => it.address),
    execute: addressed(@execute, it => it.address),
    memory: addressed(@access, it => it.address),
    write_back: addressed(@write_back, it => it.address),
    left,
    right,
    upset,
  }

  // The stages run from last to first, so that each reads its latch before that's refilled. It also
  // lets decode read a register in the same cycle that it's written back.
  if @write_back is :holds(done) and done.dest != zero_register {
    @registers[done.dest] = done.value
  }

  @write_back = @access
  @access = computed
  if upset is none {
    @execute = run_decode(@decode, @registers)
    @decode = fetched
    if fetched is :holds(_) { @next_fetch += 1 }
    return cycle
  }

  if upset is some(:fault(fault)) and @execute is :holds(held) {
    @stop = Stop { address: held.address, fault }
  }

  @execute = :empty(cause_once_discarded(@decode))
  @decode = :empty(cause_once_discarded(fetched))
  @next_fetch = if upset is some(:jump(target)) { target } else { @program.size }
  cycle
}

// A slot that was already empty keeps its cause.
fn cause_once_discarded(slot: Slot<Fetched>) -> Cause {
  if slot is :empty(cause) { cause } else { :discard }
}

fn addressed<T>(slot: Slot<T>, address: fn(T) -> Address) -> Slot<Address> {
  match slot {
    :holds(held) => :holds(address(held))
    :empty(cause) => :empty(cause)
  }
}

fn Pipeline.fetch(self) -> Slot<Fetched> {
  instruction = @program.get(@next_fetch) else return :empty(:end)
  :holds(Fetched { address: @next_fetch, instruction })
}

fn run_decode(slot: Slot<Fetched>, registers: Registers) -> Slot<Decoded> {
  match slot {
    :empty(cause) => :empty(cause)
    :holds(Fetched { address, instruction }) => {
      left = registers[instruction.left]
      right = registers[instruction.right]
      :holds(Decoded { address, instruction, left, right })
    }
  }
}

fn run_execute(
  slot: Slot<Decoded>,
  left: Forward?,
  right: Forward?,
  end: Address,
) -> (Slot<Computed>, Upset?) {
  held = match slot {
    :empty(cause) => return (:empty(cause), none)
    :holds(decoded) => decoded
  }

  Decoded { address, instruction, .. } = held
  dest = instruction.dest
  match alu.outcome_of(instruction, left?.value else held.left, right?.value else held.right, end) {
    :computes(value) => (:holds(Computed { address, dest, value }), none)
    :jumps(target) => (:holds(Computed { address, dest, value: Word(address + 1) }), :jump(target))
    :halts => (:holds(Computed { address, dest, value: 0 }), :halt)
    :faults(fault) => (:empty(:discard), :fault(fault))
  }
}

fn Pipeline.forwards_to_execute(self) -> (Forward?, Forward?) {
  :holds(held) = @execute else return (none, none)
  (@forward_to_execute(held.instruction.left), @forward_to_execute(held.instruction.right))
}

// The instruction in memory is newer than the one in write-back, so it's asked first.
fn Pipeline.forward_to_execute(self, register: Register) -> Forward? {
  if register == zero_register { return none }
  if @access is :holds(newer) and newer.dest == register {
    return Forward { route: :memory_to_execute, register, value: newer.value }
  }

  if @write_back is :holds(older) and older.dest == register {
    return Forward { route: :write_back_to_execute, register, value: older.value }
  }

  none
}
