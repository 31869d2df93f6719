// Gets through the cycles that nobody will look at, many times faster than the pipeline can.
//
// It runs one instruction at a time with no latches, and adds up the timing once for each stretch
// between jumps (see hazards.stet). It only stops just after a jump, where the pipeline is nearly
// empty and so can take over. A program's end or fault is always left to the pipeline.
import ./alu { Cell }
import ./hazards { Counts, Hazards }
import ./instruction { Word, zero_register }
import ./machine { Machine }
import ./one_at_a_time { state_of }
import ./pipeline { Pipeline }
import ./program { Address, Program }
import ./totals { Totals }

// A pipeline that takes over lacks the jump and the instruction before it, which have run already.
// It shows them as (start), so its rows and totals are only right once they've left it.
const settling_cycles = 2

// What has been counted from the start of the run, up to the cycle in which a jump is in execute.
data Progress {
  completed: Int = 0,
  counts: Counts = Counts {},
  jumps: Int = 0,
  discarded: Int = 0,
  last_jump: Address = 0,
}

fn Progress.cycles(self) -> Int { @completed + @counts.stalls + 2 * @jumps }

// Whether this is the state after that many instructions.
spec fn is_after(machine: Machine, program: Program, count: Int) -> Bool {
  count >= 0
    and machine.registers[zero_register] == 0
    and machine.next <= program.size
    and state_of(machine) == one_at_a_time.run(program, count)
}

pub type Shortcut {
  pub readonly program: Program,
  hazards: Hazards,
  batch_size: Int,
  machine: Machine,
  progress: Progress = Progress {},
}
  claim is_after(@machine, @program, @progress.completed)

// Work is done in batches of about `batch_size` instructions, each on a copy of the machine, so
// that one which goes too far can be dropped. A longer batch copies less often, but leaves more to
// the pipeline.
pub fn Shortcut.new(take program: Program, batch_size: Int) -> Shortcut {
  claim result.program == old program

  Shortcut { hazards: Hazards(program), program, batch_size, machine: Machine() }
}

// Goes as far as it can while a pipeline that takes over would still be right by `cycle`.
pub fn Shortcut.approach(edit self, cycle: Int) {
  claim @program == old @program

  while @progress.cycles() < cycle - settling_cycles {
    var machine = copy @machine
    progress = run_batch(@program, @hazards, edit machine, @progress, @batch_size) else return
    if progress.cycles() > cycle - settling_cycles { return }
    @machine = machine
    @progress = progress
  }
}

pub fn Shortcut.cycles(self) -> Int { @progress.cycles() }

// Returns a pipeline to carry on with, and the totals so far.
pub fn Shortcut.hand_over(self) -> (Pipeline, Totals) {
  require @progress.cycles() > 0

  Progress { completed, counts, jumps, discarded, last_jump } = @progress

  // The two empty slots behind the last jump haven't reached write-back yet.
  pending = fetched_behind(last_jump, @program)
  totals = Totals {
    cycles: @progress.cycles(),
    completed,
    empty: [
      settling_cycles,
      counts.stalls,
      discarded - pending,
      2 * (jumps - 1) - (discarded - pending),
    ],
    forwarded: [
      counts.memory_to_execute,
      counts.write_back_to_execute,
      counts.write_back_to_memory,
    ],
    stalls: counts.stalls,
    discarded,
  }

  (Pipeline.after_jump(@program, @machine, discarded: pending), totals)
}

// How many instructions are in the two slots behind the one at this address.
fn fetched_behind(address: Address, program: Program) -> Int { min(2, program.size - 1 - address) }

// Runs whole stretches for at least `size` instructions. Returns none if the program ends or faults
// first.
fn run_batch(
  program: Program,
  hazards: Hazards,
  edit machine: Machine,
  start: Progress,
  size: Int,
) -> Progress? {
  proved require is_after(machine, program, start.completed)
  claim if result is some(reached) { is_after(machine, program, reached.completed) }

  var progress = start
  goal = start.completed + size
  while progress.completed < goal {
    first = machine.next
    last = try run_stretch(program, edit machine, proof_only(progress.completed))
    hazards.count(first, last, edit progress.counts)
    progress.completed += last - first + 1
    progress.jumps += 1
    progress.discarded += fetched_behind(last, program)
    progress.last_jump = last
  }

  progress
}

// Runs through the next jump that's taken, and returns its address. Returns none if the program
// ends or faults first. This repeats alu.outcome_of, so that each instruction takes just one match.
inline fn run_stretch(program: Program, edit machine: Machine, done: ProofOnly<Int>) -> Address? {
  proved require is_after(machine, program, done)
  claim if result is some(last) {
    is_after(machine, program, done + last - old machine.next + 1)
  }

  var address = machine.next
  while address < program.size {
    invariant machine.next == old machine.next and address >= machine.next
    invariant is_after(Machine { ..machine, next: address }, program, done + address - machine.next)

    instruction = program[address]
    left = machine.registers[instruction.left]
    right = machine.registers[instruction.right]
    number = instruction.number
    var value = Word(0)
    match instruction.op {
      :nop => {}
      :halt => return none
      :add => value = left +% right
      :subtract => value = left -% right
      :multiply => value = left *% right
      :bit_and => value = left & right
      :bit_or => value = left | right
      :bit_xor => value = left ^ right
      :shift_left => value = left <<% Int(right & 31)
      :shift_right => value = left >> Int(right & 31)
      :add_number => value = left +% number
      :load => value = machine.memory[try Cell.of(Int(left) + number)]
      :store => machine.memory[try Cell.of(Int(left) + number)] = right
      :if_equal => if left == right { return jump(program, edit machine, address, number) }
      :if_unequal => if left != right { return jump(program, edit machine, address, number) }
      :if_less => if left < right { return jump(program, edit machine, address, number) }
      :jump_back => return jump(program, edit machine, address, left)
      :jump_link => {
        machine.registers[instruction.dest] = Word(address + 1)
        machine.registers[zero_register] = 0
        return jump(program, edit machine, address, number)
      }
    }

    machine.registers[instruction.dest] = value
    machine.registers[zero_register] = 0
    address += 1
  }

  none
}

inline fn jump(program: Program, edit machine: Machine, from: Address, target: Word) -> Address? {
  if not (0 <= target < program.size) { return none }
  machine.next = Address(target)
  from
}
