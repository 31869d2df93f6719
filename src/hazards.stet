// Works out the stalls and forwards of a straight stretch of a program, without running it.
//
// A stretch goes from a jump's target to the next jump that's taken. Two empty slots follow each
// jump, so nothing is forwarded from one stretch to the next, and no stall crosses over. Within a
// stretch, what happens to an instruction depends only on the two before it, and never on a value.
import ./instruction { Instruction }
import ./program { Address, Program }
import ./timing { Cost, jumping, over, straight }

pub data Counts {
  stalls: Int = 0,
  memory_to_execute: Int = 0,
  write_back_to_execute: Int = 0,
  write_back_to_memory: Int = 0,
}

// Their cost, along with this many instructions.
pub spec fn Counts.cost(self, completed: Int) -> Cost {
  Cost {
    completed,
    stalls: @stalls,
    memory_to_execute: @memory_to_execute,
    write_back_to_execute: @write_back_to_execute,
    write_back_to_memory: @write_back_to_memory,
  }
}

// `so_far` counts up to and including an instruction, in a stretch from the start of the program.
// `over_head` is what that instruction's predecessor forwards to its successor.
data Entry { so_far: Counts, over_head: Int }

spec fn Entry.is_for(self, program: Program, address: Int) -> Bool {
  @so_far.cost(address) == straight(program, 0, address)
    and @over_head == over(program, address).write_back_to_execute
}

pub type Hazards { entries: List<Entry>, pub readonly program: ProofOnly<Program> }
  claim @entries.size == @program.size
  claim every address, entry in @entries { entry.is_for(@program, address) }

pub fn Hazards.new(program: Program) -> Hazards {
  claim result.program == program

  var entries = List<Entry>(), so_far = Counts {}
  for address, current in program {
    invariant entries.size == address and every at, entry in entries { entry.is_for(program, at) }
    invariant so_far == if address == 0 { Counts {} } else { entries[address - 1].so_far }

    var over_head = 0
    if address > 0 {
      previous = program[address - 1]
      so_far.write_back_to_execute += entries[address - 1].over_head
      so_far.add_neighbors(previous, current)
      if program.get(address + 1) is some(next) {
        over_head = forwards_over(previous, current, next)
      }
    }

    entries.push(Entry { so_far, over_head })
  }

  Hazards { entries, program: proof_only(program) }
}

// Adds what happens in the stretch from `first` to `last`, which includes both.
pub inline fn Hazards.count(self, first: Address, last: Address, edit counts: Counts) {
  claim if first <= last {
    counts.cost(last - first) == (old counts).cost(0).plus(straight(@program, first, last))
  }

  if first == last { return }

  proof if first < last { is_a_difference(@program, first, last) }
  Entry { so_far: before, over_head } = @entries[first]
  after = @entries[last].so_far
  counts.stalls += after.stalls - before.stalls
  counts.memory_to_execute += after.memory_to_execute - before.memory_to_execute
  counts.write_back_to_execute += after.write_back_to_execute
    - before.write_back_to_execute
    - over_head
  counts.write_back_to_memory += after.write_back_to_memory - before.write_back_to_memory
}

proof fn is_a_difference(program: Program, first: Int, last: Int) {
  require 0 <= first < last
  decreases last
  claim straight(program, first, last)
    == straight(program, 0, last).minus(straight(program, 0, first)).minus(over(program, first))

  if first < last - 1 { is_a_difference(program, first, last - 1) }
}

// What the stretch from `first` to `last` has that the one from `middle` to `last` doesn't.
pub fn Hazards.before(self, first: Address, middle: Address, last: Address) -> Counts {
  claim if first <= middle <= last {
    result.cost(middle - first)
      == straight(@program, first, last).minus(straight(@program, middle, last))
  }

  var whole = Counts {}, rest = Counts {}
  @count(first, last, edit whole)
  @count(middle, last, edit rest)
  whole.add(rest, -1)
  whole
}

// How many instructions are in the two slots behind the one at this address.
pub fn Hazards.fetched_behind(self, address: Address) -> Int {
  claim result == jumping(@program, address).discarded

  min(2, @entries.size - 1 - address)
}

pub inline fn Counts.add(edit self, other: Counts, times: Int) {
  @stalls += times * other.stalls
  @memory_to_execute += times * other.memory_to_execute
  @write_back_to_execute += times * other.write_back_to_execute
  @write_back_to_memory += times * other.write_back_to_memory
}

fn Counts.add_neighbors(edit self, ahead: Instruction, behind: Instruction) {
  uses = behind.uses_of(ahead.dest)
  if ahead.op != :load {
    @memory_to_execute += uses
  } else if behind.waits_for(ahead) {
    @stalls += 1
    @write_back_to_execute += uses
  } else {
    @write_back_to_memory += uses
  }
}

// How many operands `last` gets from `first`. A stall anywhere between them lets `first` write its
// register in time for `last` to read it.
fn forwards_over(first: Instruction, middle: Instruction, last: Instruction) -> Int {
  if middle.dest == first.dest or middle.waits_for(first) or last.waits_for(middle) { return 0 }
  last.uses_of(first.dest)
}
