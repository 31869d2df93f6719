// Proves that the costs in timing.stet are the chart's, so that a pipeline can take over from code
// that has only counted them. That also shows that the chart ends when the program does.
import ./cycle { Cause, Slot }
import ./machine { Memory }
import ./one_at_a_time { State, run, start, step }
import ./program { Address, Program }
import ./timing {
  Cost, cost_from, cost_of, ends_with_jump, going_on, instruction_at, jumps, leads_to,
}
import ./whole_chart { Snapshot, Sums, after, forwards_by, held, is_over }
import ./window { Window }

// The first instruction reaches execute after this many cycles, and so does a jump's target.
pub const fill_cycles = 2

// Write-back shows (start) for this many cycles, one for each stage that comes before it.
pub const start_cycles = 4

// Execute has the next instruction, and fetch has gone straight on from it.
pub spec fn is_in_execute(program: Program, window: Window, address: Int) -> Bool {
  window.execute is :holds(executing)
    and executing == address
    and address < program.size
    and window.next_fetch == min(address + 2, program.size)
    and match window.decode {
      :holds(behind) => behind == address + 1 and behind < program.size
      :empty(cause) => cause == :end and address + 1 == program.size
    }
}

spec fn pending(window: Window, cause: Cause) -> Int {
  Int(window.memory == :empty(cause)) + Int(window.write_back == :empty(cause))
}

// The cost of the instructions that have run is what the chart has shown so far, and what it's
// bound to show in its next two rows.
spec fn is_in_step(program: Program, now: Snapshot, cost: Cost) -> Bool {
  Snapshot { state, window, sums } = now
  (row, address) = (now.row(program), state.next)
  is_behind = window.memory is :holds(_)
  late = if is_behind { going_on(program, address - 1) } else { Cost {} }
  over = if is_behind and not jumps(program, state) {
    timing.over(program, address)
  } else {
    Cost {}
  }

  is_in_execute(program, window, address)
    and (if window.memory is :holds(ahead) {
      ahead == address - 1 and late.stalls == 0
    } else {
      true
    })
    and sums.completed + held(window.memory) + held(window.write_back) == cost.completed
    and sums.start + pending(window, :start) == start_cycles
    and sums.stall + pending(window, :stall) == cost.stalls
    and sums.discard + pending(window, :discard) == cost.discarded
    and sums.end + pending(window, :end) == 2 * cost.jumps - cost.discarded
    and sums.stalls == cost.stalls
    and sums.discarded == cost.discarded
    and sums.memory_to_execute + forwards_by(:memory_to_execute, row) == cost.memory_to_execute
    and sums.write_back_to_execute
        + forwards_by(:write_back_to_execute, row)
        + over.write_back_to_execute
      == cost.write_back_to_execute
    and sums.write_back_to_memory
        + forwards_by(:write_back_to_memory, row)
        + late.write_back_to_memory
      == cost.write_back_to_memory
}

// The two slots behind the jump at this address have reached memory and write-back.
pub spec fn is_after_jump(program: Program, window: Window, address: Int) -> Bool {
  window.memory == :empty(if address + 2 < program.size { :discard } else { :end })
    and window.write_back == :empty(if address + 1 < program.size { :discard } else { :end })
}

proof fn goes_on(program: Program, now: Snapshot, cost: Cost) {
  spec next = step(program, now.state)

  require is_in_step(program, now, cost), next.next < program.size, not jumps(program, now.state)
  require going_on(program, now.state.next).stalls == 0

  claim now.next(program).state == next
  claim is_in_step(program, now.next(program), cost.plus(cost_of(program, now.state)))
}

proof fn stalls(program: Program, now: Snapshot, cost: Cost) {
  spec next = step(program, now.state)
  spec later = now.next(program).next(program)

  require is_in_step(program, now, cost), next.next < program.size, not jumps(program, now.state)
  require going_on(program, now.state.next).stalls == 1

  claim later.state == next and is_in_step(program, later, cost.plus(cost_of(program, now.state)))
}

proof fn jumps_on(program: Program, now: Snapshot, cost: Cost) {
  spec next = step(program, now.state)
  spec later = now.next(program).next(program).next(program)

  require is_in_step(program, now, cost), next.next < program.size, jumps(program, now.state)

  claim later.state == next and is_in_step(program, later, cost.plus(cost_of(program, now.state)))
  claim is_after_jump(program, later.window, now.state.next)
}

// Each instruction is in execute in the cycle that the cost of those before it says.
proof fn stays_in_step(program: Program, preset: Memory, count: Int) {
  require count >= 0, run(program, preset, count).next < program.size
  decreases count

  spec cost = cost_from(program, start(preset), count)
  spec now = after(program, preset, cost.cycles() + fill_cycles)
  spec last = run(program, preset, count - 1)
  claim now.state == run(program, preset, count) and is_in_step(program, now, cost)
  claim count <= cost.cycles() <= 3 * count and now.state.stop is none
  claim if count > 0 and jumps(program, last) { is_after_jump(program, now.window, last.next) }

  if count == 0 {
    unfold after(program, preset, 2) 3
    return
  }

  stays_in_step(program, preset, count - 1)
  before = cost_from(program, start(preset), count - 1)
  cycles = before.cycles() + fill_cycles
  earlier = after(program, preset, cycles)
  prove after(program, preset, cycles + 1) == earlier.next(program)
  prove after(program, preset, cycles + 2) == earlier.next(program).next(program)
  prove after(program, preset, cycles + 3) == earlier.next(program).next(program).next(program)
  prove cost == before.plus(cost_of(program, last))
  if jumps(program, last) {
    prove cost.cycles() + fill_cycles == cycles + 3
    jumps_on(program, earlier, before)
  } else if going_on(program, last.next).stalls == 1 {
    prove cost.cycles() + fill_cycles == cycles + 2
    stalls(program, earlier, before)
  } else {
    prove cost.cycles() + fill_cycles == cycles + 1
    goes_on(program, earlier, before)
  }
}

// What the chart has come to once a jump's target is in execute.
pub proof fn matches_chart(program: Program, preset: Memory, state: State, cost: Cost, jump: Int) {
  require leads_to(program, start(preset), state, cost), state.next < program.size
  require ends_with_jump(program, start(preset), cost, jump)

  spec now = after(program, preset, cost.cycles() + fill_cycles)
  spec behind = timing.jumping(program, jump).discarded
  claim now.state == state and state == run(program, preset, cost.completed) and cost.completed > 0
  claim is_in_execute(program, now.window, state.next) and is_after_jump(program, now.window, jump)
  claim cost.cycles() > 0 and 0 <= jump < program.size
  claim now.sums == Sums {
    completed: cost.completed,
    start: 4,
    stall: cost.stalls,
    discard: cost.discarded - behind,
    end: 2 * (cost.jumps - 1) - (cost.discarded - behind),
    memory_to_execute: cost.memory_to_execute,
    write_back_to_execute: cost.write_back_to_execute,
    write_back_to_memory: cost.write_back_to_memory,
    stalls: cost.stalls,
    discarded: cost.discarded,
  }

  unfold leads_to(program, start(preset), state, cost)
  unfold ends_with_jump(program, start(preset), cost, jump)
  stays_in_step(program, preset, cost.completed)
}

pub proof fn stays_over(program: Program, preset: Memory, cycles: Int, later: Int) {
  require is_over(program, preset, cycles), 0 <= cycles <= later
  decreases later
  claim is_over(program, preset, later)

  if later > cycles { stays_over(program, preset, cycles, later - 1) }
}

// If a program has ended after `count` instructions, one at a time, its chart is over by the time
// that each could have taken three cycles.
pub proof fn chart_ends(program: Program, preset: Memory, count: Int) {
  require count >= 0, run(program, preset, count).next >= program.size
  decreases count
  claim is_over(program, preset, 3 * count + fill_cycles)

  if count == 0 {
    stays_over(program, preset, 0, fill_cycles)
  } else if run(program, preset, count - 1).next >= program.size {
    chart_ends(program, preset, count - 1)
  } else {
    stays_in_step(program, preset, count - 1)
    cycles = cost_from(program, start(preset), count - 1).cycles() + fill_cycles
    drains(program, preset, cycles)
  }
}

proof fn drains(program: Program, preset: Memory, cycles: Int) {
  spec now = after(program, preset, cycles)

  require cycles >= 0, is_in_execute(program, now.window, now.state.next)
  require step(program, now.state).next >= program.size

  claim is_over(program, preset, cycles + 3)

  prove after(program, preset, cycles + 1) == now.next(program)
  prove after(program, preset, cycles + 2) == now.next(program).next(program)
  prove after(program, preset, cycles + 3) == now.next(program).next(program).next(program)
}
