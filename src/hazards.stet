// Works out the stalls and forwards of a straight stretch of a program, without running it.
//
// A stretch goes from a jump's target to the next jump that's taken. Two empty slots follow each
// jump, so nothing is forwarded from one stretch to the next, and no stall crosses over. Within a
// stretch, what happens to an instruction depends only on the two before it, and never on a value.
import ./instruction { Instruction }
import ./program { Address, Program }

pub data Counts {
  stalls: Int = 0,
  memory_to_execute: Int = 0,
  write_back_to_execute: Int = 0,
  write_back_to_memory: Int = 0,
}

// `so_far` counts up to and including an instruction, in a stretch from the start of the program.
// `over_head` is what that instruction's predecessor forwards to its successor.
data Entry { so_far: Counts, over_head: Int }

pub type Hazards { entries: List<Entry> }

pub fn Hazards.new(program: Program) -> Hazards {
  var entries = List<Entry>(), so_far = Counts {}
  for address, current in program {
    var over_head = 0
    if address > 0 {
      previous = program[address - 1]
      so_far.write_back_to_execute += entries[address - 1].over_head
      so_far.add_neighbors(previous, current)
      if program.get(address + 1) is some(next) {
        over_head = forwards_over(previous, current, next)
      }
    }

    entries.push(Entry { so_far, over_head })
  }

  Hazards { entries }
}

// Adds what happens in the stretch from `first` to `last`, which includes both.
pub inline fn Hazards.count(self, first: Address, last: Address, edit counts: Counts) {
  if first == last { return }

  Entry { so_far: before, over_head } = @entries[first]
  after = @entries[last].so_far
  counts.stalls += after.stalls - before.stalls
  counts.memory_to_execute += after.memory_to_execute - before.memory_to_execute
  counts.write_back_to_execute += after.write_back_to_execute
    - before.write_back_to_execute
    - over_head
  counts.write_back_to_memory += after.write_back_to_memory - before.write_back_to_memory
}

// What the stretch from `first` to `last` has that the one from `middle` to `last` doesn't.
pub fn Hazards.before(self, first: Address, middle: Address, last: Address) -> Counts {
  var whole = Counts {}, rest = Counts {}
  @count(first, last, edit whole)
  @count(middle, last, edit rest)
  whole.add(rest, -1)
  whole
}

// How many instructions are in the two slots behind the one at this address.
pub fn Hazards.fetched_behind(self, address: Address) -> Int { min(2, @entries.size - 1 - address) }

pub inline fn Counts.add(edit self, other: Counts, times: Int) {
  @stalls += times * other.stalls
  @memory_to_execute += times * other.memory_to_execute
  @write_back_to_execute += times * other.write_back_to_execute
  @write_back_to_memory += times * other.write_back_to_memory
}

fn Counts.add_neighbors(edit self, ahead: Instruction, behind: Instruction) {
  uses = behind.uses_of(ahead.dest)
  if ahead.op != :load {
    @memory_to_execute += uses
  } else if behind.waits_for(ahead) {
    @stalls += 1
    @write_back_to_execute += uses
  } else {
    @write_back_to_memory += uses
  }
}

// How many operands `last` gets from `first`. A stall anywhere between them lets `first` write its
// register in time for `last` to read it.
fn forwards_over(first: Instruction, middle: Instruction, last: Instruction) -> Int {
  if middle.dest == first.dest or middle.waits_for(first) or last.waits_for(middle) { return 0 }
  last.uses_of(first.dest)
}
