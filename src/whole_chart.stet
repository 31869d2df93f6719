// A program's whole chart, row by row from its first cycle, and what those rows add up to. This is
// never built. It's the standard that every route to a row or a total is proved to meet.
import ./cycle { Cycle, Route, Slot }
import ./instruction { Word, zero_register }
import ./machine { Memory }
import ./one_at_a_time { State, start, step }
import ./program { Address, Program }
import ./rules
import ./window { Window }

// The first five count what was in write-back: an instruction, or an empty slot with that cause.
pub spec data Sums {
  completed: Int = 0,
  start: Int = 0,
  stall: Int = 0,
  discard: Int = 0,
  end: Int = 0,
  memory_to_execute: Int = 0,
  write_back_to_execute: Int = 0,
  write_back_to_memory: Int = 0,
  stalls: Int = 0,
  discarded: Int = 0,
}

pub spec fn Sums.with_row(self, cycle: Cycle) -> Sums {
  Sums {
    completed: @completed + held(cycle.write_back),
    start: @start + Int(cycle.write_back == :empty(:start)),
    stall: @stall + Int(cycle.write_back == :empty(:stall)),
    discard: @discard + Int(cycle.write_back == :empty(:discard)),
    end: @end + Int(cycle.write_back == :empty(:end)),
    memory_to_execute: @memory_to_execute + forwards_by(:memory_to_execute, cycle),
    write_back_to_execute: @write_back_to_execute + forwards_by(:write_back_to_execute, cycle),
    write_back_to_memory: @write_back_to_memory + forwards_by(:write_back_to_memory, cycle),
    stalls: @stalls + Int(cycle.upset is some(:stall(_))),
    discarded: @discarded + discards_in(cycle),
  }
}

pub spec fn held(slot: Slot<Address>) -> Int { Int(slot is :holds(_)) }

pub spec fn forwards_by(route: Route, cycle: Cycle) -> Int {
  Int(cycle.left?.route == route)
    + Int(cycle.right?.route == route)
    + Int(cycle.stored?.route == route)
}

spec fn discards_in(cycle: Cycle) -> Int {
  match cycle.upset {
    none | some(:stall(_)) => 0
    some(:jump(_) | :halt) => held(cycle.fetch) + held(cycle.decode)
    some(:fault(_)) => held(cycle.fetch) + held(cycle.decode) + held(cycle.execute)
  }
}

// How things stand between two rows. `state` has run each instruction that has been in execute.
pub spec data Snapshot { state: State, window: Window, sums: Sums }

pub spec fn Snapshot.row(self, program: Program) -> Cycle {
  rules.row(program, @window, @state.registers)
}

pub spec fn Snapshot.next(self, program: Program) -> Snapshot {
  cycle = @row(program)
  Snapshot {
    state: if cycle.execute is :holds(_) { step(program, @state) } else { @state },
    window: rules.next_window(program, @window, cycle),
    sums: @sums.with_row(cycle),
  }
}

// How things stand after the first `cycles` rows, if memory holds `preset` before them.
pub spec fn after(program: Program, preset: Memory, cycles: Int) -> Snapshot {
  decreases cycles

  if cycles > 0 { return after(program, preset, cycles - 1).next(program) }
  empty: Slot<Address> = :empty(:start)
  window = Window { next_fetch: 0, decode: empty, execute: empty, memory: empty, write_back: empty }
  Snapshot { state: start(preset), window, sums: Sums {} }
}

// The row with this number.
pub spec fn row(program: Program, preset: Memory, number: Int) -> Cycle {
  after(program, preset, number - 1).row(program)
}

// Whether nothing is in flight or left to fetch after this many rows.
pub spec fn is_over(program: Program, preset: Memory, cycles: Int) -> Bool {
  now = after(program, preset, cycles)
  Window { next_fetch, decode, execute, memory, write_back } = now.window
  next_fetch == program.size and held(decode) + held(execute) + held(memory) + held(write_back) == 0
}

// What's printed of some rows: how each is laid out, and the values in their notes, in order.
pub spec data Drawn { layouts: List<Cycle> = [], values: List<Word> = [] }

pub spec fn Drawn.then(self, more: Drawn) -> Drawn {
  Drawn { layouts: @layouts + more.layouts, values: @values + more.values }
}

// That, for the first `cycles` rows.
pub spec fn drawn(program: Program, preset: Memory, cycles: Int) -> Drawn {
  decreases cycles

  if cycles <= 0 { return Drawn {} }
  last = row(program, preset, cycles)
  drawn(program, preset, cycles - 1)
    .then(Drawn { layouts: [last.layout()], values: last.notes().map(each => each.value) })
}

// Fetch, decode and execute have the next instructions of a straight line from the state's own.
pub spec fn Snapshot.is_in_line(self, program: Program) -> Bool {
  Window { next_fetch, decode, execute, .. } = @window
  second = if decode is :holds(address) { address } else { next_fetch }
  next_fetch <= program.size
    and (decode is :empty(_) or second + 1 == next_fetch)
    and if execute is :holds(first) {
      first == @state.next and first + 1 == second
    } else {
      second == @state.next
    }
}

// Execute has the instruction that's next to run one at a time, if it has any.
pub proof fn executes_next(program: Program, preset: Memory, cycles: Int) {
  decreases cycles

  spec now = after(program, preset, cycles)
  claim now.is_in_line(program) and now.state.registers[zero_register] == 0

  if cycles > 0 { executes_next(program, preset, cycles - 1) }
}

// Whether any of the first `cycles` rows shows a fault.
pub spec fn shows_fault(program: Program, preset: Memory, cycles: Int) -> Bool {
  decreases cycles

  cycles > 0
    and (row(program, preset, cycles).upset is some(:fault(_))
      or shows_fault(program, preset, cycles - 1))
}

// The state has a fault from the very row that shows one.
pub proof fn stops_at_fault(program: Program, preset: Memory, cycles: Int) {
  decreases cycles

  claim (after(program, preset, cycles).state.stop is not none)
    == shows_fault(program, preset, cycles)

  if cycles > 0 {
    stops_at_fault(program, preset, cycles - 1)
    executes_next(program, preset, cycles - 1)
  }
}
