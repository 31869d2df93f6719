// What each instruction adds to the totals, worked out with no pipeline. This is never built. The
// shortcut is proved to count as this does, and this to agree with the chart (see handover.stet).
//
// A stall or a forward is charged to the earlier of its two instructions. So a cost never depends
// on what came before, and the costs of a run's parts add up wherever it's cut.
import ./alu
import ./instruction { Instruction }
import ./one_at_a_time { State, run_from, step }
import ./program { Program }

pub spec data Cost {
  completed: Int = 0,
  stalls: Int = 0,
  memory_to_execute: Int = 0,
  write_back_to_execute: Int = 0,
  write_back_to_memory: Int = 0,
  jumps: Int = 0,
  discarded: Int = 0,
}

pub spec fn Cost.plus(self, other: Cost) -> Cost {
  Cost {
    completed: @completed + other.completed,
    stalls: @stalls + other.stalls,
    memory_to_execute: @memory_to_execute + other.memory_to_execute,
    write_back_to_execute: @write_back_to_execute + other.write_back_to_execute,
    write_back_to_memory: @write_back_to_memory + other.write_back_to_memory,
    jumps: @jumps + other.jumps,
    discarded: @discarded + other.discarded,
  }
}

pub spec fn Cost.times(self, count: Int) -> Cost {
  Cost {
    completed: count * @completed,
    stalls: count * @stalls,
    memory_to_execute: count * @memory_to_execute,
    write_back_to_execute: count * @write_back_to_execute,
    write_back_to_memory: count * @write_back_to_memory,
    jumps: count * @jumps,
    discarded: count * @discarded,
  }
}

pub spec fn Cost.minus(self, other: Cost) -> Cost { @plus(other.times(-1)) }

pub spec fn Cost.cycles(self) -> Int { @completed + @stalls + 2 * @jumps }

// There's nothing to count outside the program, as there isn't for a nop.
pub spec fn instruction_at(program: Program, address: Int) -> Instruction {
  if 0 <= address < program.size { program[address] } else { Instruction { op: :nop } }
}

// The cost of an instruction that doesn't jump, with what it hands to the next.
pub spec fn going_on(program: Program, address: Int) -> Cost {
  (ahead, behind) = (instruction_at(program, address), instruction_at(program, address + 1))
  uses = behind.uses_of(ahead.dest)
  if ahead.op != :load {
    Cost { completed: 1, memory_to_execute: uses }
  } else if behind.waits_for(ahead) {
    Cost { completed: 1, stalls: 1, write_back_to_execute: uses }
  } else {
    Cost { completed: 1, write_back_to_memory: uses }
  }
}

// What's forwarded over the head of an instruction, if neither it nor the one before it jumps.
pub spec fn over(program: Program, address: Int) -> Cost {
  first = instruction_at(program, address - 1)
  middle = instruction_at(program, address)
  last = instruction_at(program, address + 1)
  is_hidden = middle.dest == first.dest or middle.waits_for(first) or last.waits_for(middle)
  Cost { write_back_to_execute: if is_hidden { 0 } else { last.uses_of(first.dest) } }
}

pub spec fn jumping(program: Program, address: Int) -> Cost {
  Cost { completed: 1, jumps: 1, discarded: min(2, program.size - 1 - address) }
}

pub spec fn outcome(program: Program, state: State) -> alu.Outcome {
  next = instruction_at(program, state.next)
  alu.outcome_of(next, state.registers[next.left], state.registers[next.right], program.size)
}

// Whether the next instruction jumps, or tries to.
pub spec fn jumps(program: Program, state: State) -> Bool {
  outcome(program, state) is :jumps(_) | :faults(:bad_target(_))
}

// The cost of the next instruction, unless it halts or faults.
pub spec fn cost_of(program: Program, state: State) -> Cost {
  if jumps(program, state) { return jumping(program, state.next) }

  own = going_on(program, state.next)
  if jumps(program, step(program, state)) { own } else { own.plus(over(program, state.next + 1)) }
}

// The cost of the next `count` instructions.
pub spec fn cost_from(program: Program, state: State, count: Int) -> Cost {
  decreases count

  if count <= 0 { return Cost {} }
  cost_from(program, state, count - 1).plus(cost_of(program, run_from(program, state, count - 1)))
}

// Running one instruction at a time gets from one state to the other, at this cost.
pub spec fn leads_to(program: Program, from: State, to: State, cost: Cost) -> Bool {
  opaque

  cost.completed >= 0
    and run_from(program, from, cost.completed) == to
    and cost_from(program, from, cost.completed) == cost
}

// The last of those instructions is a jump, at this address.
pub spec fn ends_with_jump(program: Program, from: State, cost: Cost, address: Int) -> Bool {
  opaque

  before = run_from(program, from, cost.completed - 1)
  cost.completed >= 1 and before.next == address and jumps(program, before)
}

pub proof fn stays(program: Program, state: State) {
  claim leads_to(program, state, state, Cost {})
}

pub proof fn joins(program: Program, a: State, b: State, c: State, first: Cost, second: Cost) {
  require leads_to(program, a, b, first), leads_to(program, b, c, second)
  claim leads_to(program, a, c, first.plus(second))

  adds_up(program, a, first.completed, second.completed)
}

pub proof fn keeps_jump(program: Program, a: State, b: State, first: Cost, second: Cost, at: Int) {
  require leads_to(program, a, b, first), ends_with_jump(program, b, second, at)
  claim ends_with_jump(program, a, first.plus(second), at)

  adds_up(program, a, first.completed, second.completed - 1)
}

proof fn adds_up(program: Program, state: State, first: Int, second: Int) {
  require first >= 0, second >= 0
  decreases second

  spec middle = run_from(program, state, first)
  claim run_from(program, state, first + second) == run_from(program, middle, second)
  claim cost_from(program, state, first + second)
    == cost_from(program, state, first).plus(cost_from(program, middle, second))

  if second > 0 { adds_up(program, state, first, second - 1) }
}

// The cost of going straight from `first` up to `last`, as far as it's known before `last` runs.
pub spec fn straight(program: Program, first: Int, last: Int) -> Cost {
  decreases last - first
  claim result.completed == max(last - first, 0) and result.jumps == 0 and result.discarded == 0

  if last <= first { return Cost {} }
  before = straight(program, first, last - 1).plus(going_on(program, last - 1))
  if last - 1 > first { before.plus(over(program, last - 1)) } else { before }
}

// A run got to `first` at this cost, and has gone straight on from there to `now`. Nothing is said
// of one that has left the program.
pub spec fn is_partway(program: Program, from: State, cost: Cost, first: Int, now: State) -> Bool {
  opaque

  known = cost.plus(straight(program, first, now.next))
  is_over = first < now.next and not jumps(program, now)
  all = if is_over { known.plus(over(program, now.next)) } else { known }
  0 <= first <= now.next and (now.next >= program.size or leads_to(program, from, now, all))
}

proof fn takes_a_step(program: Program, from: State, now: State, cost: Cost) {
  require leads_to(program, from, now, cost)
  claim leads_to(program, from, step(program, now), cost.plus(cost_of(program, now)))
  claim if jumps(program, now) {
    ends_with_jump(program, from, cost.plus(cost_of(program, now)), now.next)
  }
}

pub proof fn goes_on(program: Program, from: State, cost: Cost, first: Int, now: State) {
  require is_partway(program, from, cost, first, now), 0 <= now.next < program.size
  require not jumps(program, now), step(program, now).next == now.next + 1
  claim is_partway(program, from, cost, first, step(program, now))

  known = cost.plus(straight(program, first, now.next))
  all = if first < now.next { known.plus(over(program, now.next)) } else { known }
  takes_a_step(program, from, now, all)
}

// The cost of a stretch, which goes straight from `first` to a jump at `last`.
pub spec fn of_stretch(program: Program, first: Int, last: Int) -> Cost {
  straight(program, first, last).plus(jumping(program, last))
}

pub proof fn jumps_on(program: Program, from: State, cost: Cost, first: Int, now: State) {
  require is_partway(program, from, cost, first, now), 0 <= now.next < program.size
  require jumps(program, now)

  spec all = cost.plus(of_stretch(program, first, now.next))
  claim leads_to(program, from, step(program, now), all)
  claim ends_with_jump(program, from, all, now.next)
}

pub spec fn total(costs: [Cost]) -> Cost {
  decreases costs.size

  if costs.size == 0 { Cost {} } else { total(costs[..costs.size - 1]).plus(costs[costs.size - 1]) }
}

pub proof fn total_after_change(before: [Cost], after: [Cost], at: Int) {
  require 0 <= at < before.size, before.size == after.size
  require every other in 0..before.size { other == at or before[other] == after[other] }
  decreases before.size
  claim total(after) == total(before).minus(before[at]).plus(after[at])

  last = before.size - 1
  if at < last { total_after_change(before[..last], after[..last], at) }
}

// Costs of nothing make no difference.
pub proof fn total_with_zeros(before: [Cost], after: [Cost]) {
  require before.size <= after.size
  require every at in 0..after.size {
    after[at] == if at < before.size { before[at] } else { Cost {} }
  }

  decreases after.size
  claim total(after) == total(before)

  if before.size < after.size { total_with_zeros(before, after[..after.size - 1]) }
}
