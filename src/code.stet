// Traces, translated to run quickly. Nothing is counted as they run but how often each exit is
// taken, and only an exit has to look up where it goes.
import ./columns { Scratch }
import ./instruction { zero_register }
import ./loops { Loop }
import ./machine { Machine }
import ./one_at_a_time { State, state_of }
import ./ops { Door, Pair, counted, keeps_doors, orders_in, running }
import ./orders { are_right }
import ./plan { Plan }
import ./program { Address, Program }
import ./tally { Tally }
import ./timing { Cost, leads_to }
import ./trace { Trace, live_of }

// A loop's pass is repeated until it has this many instructions, so that it seldom takes an exit.
const unrolled_size = 64

// A block of a plan takes about as long as this many passes of its trace. If the block might be
// wasted, the loop first has to go round that often.
const min_trial_passes = 3

// Past this many ops in traces and plans, the rest of a large program is left to the plain loop.
const max_ops = 16_384

// Where in `pairs` a trace is, and where in `loops` its plan is if it has one.
data TraceStart { pair: u16, end: u16, loop_id: u16? }

pub type Code {
  pub readonly program: ProofOnly<Program>,
  pairs: List<Pair> = [],
  doors: List<Door> = [],
  loops: List<Loop> = [],
  planned_ops: Int = 0,
  planned: Tally = Tally {},  // What the plans have run in this batch.
  scratch: Scratch = Scratch {},
  starts: List<TraceStart?>,  // By address.
}
  claim @starts.size == @program.size
  claim every pair in @pairs { pair.is_linked(@doors) }

  // Each trace and each plan does what the program does from its address.
  claim every address, each in @starts {
    if each is some(start) {
      start.pair <= start.end <= @pairs.size
        and are_right(orders_in(@pairs[start.pair..start.end]), @program, address)
    }
  }
  claim every address, each in @starts {
    if each?.loop_id is some(id) {
      id < @loops.size and @loops[id].plan.is_for(@program, address)
    }
  }

// The cost of what it has run in this batch.
pub spec fn Code.cost(self) -> Cost { counted(@doors).plus(@planned.cost()) }

pub fn Code.new(program: Program) -> Code {
  claim result.program == program and result.cost() == Cost {}

  Code { program: proof_only(program), starts: List.filled(program.size, none) }
}

pub fn Code.is_full(self) -> Bool { @pairs.size + @planned_ops >= max_ops }

pub fn Code.has_trace_at(self, address: Address) -> Bool { @starts.get(address) is some(some(_)) }

pub fn Code.add(edit self, start: Address, trace: Trace, take plan: Plan?) {
  require not @is_full()
  proved require trace.is_right(@program, start)
  proved require if plan is some(found) { found.is_for(@program, start) }
  claim @program == old @program and @cost() == (old self).cost()

  pass = trace.end.tally
  is_loop = trace.end.target == start
  var passes = if is_loop { unrolled_size.ceil_div(pass.completed) } else { 1 }
  var loop_id: u16? = none
  if take plan is some(found) {
    if is_loop and found.can_stop_early() { passes = max(passes, min_trial_passes) }
    @scratch.make_room(found.recipe)
    @planned_ops += found.size()
    loop_id = u16(@loops.size)
    @loops.push(Loop(found, is_traced: is_loop))
  }

  added = ops.pairs_for(orders.of_trace(trace, passes, @program, proof_only(start)), edit @doors)
  pair = u16(@pairs.size)
  @pairs.extend(added)

  @starts[start] = TraceStart { pair, end: u16(@pairs.size), loop_id }
}

// Goes from trace to trace for about `size` instructions, or until an address has none. Returns
// about how many it ran, or none if the program ended or faulted, which leaves the machine of no
// use.
pub fn Code.run(edit self, edit machine: Machine, size: Int) -> Int? {
  require machine.registers[zero_register] == 0, machine.next < @starts.size
  spec from = state_of(old machine)
  spec before = (old self).cost()
  claim @program == old @program
  claim if result is not none {
    machine.next < @program.size
      and leads_to(@program, from, state_of(machine), @cost().minus(before))
  }

  // Running nothing costs nothing, which starts the invariant off.
  proof timing.stays(@program, from)
  var done = 0, address = machine.next, previous: u16? = none
  while done < size {
    invariant live_of(machine, counted(@doors).plus(@planned.cost()).minus(before))
      .is_at(@program, from, address)

    start = @starts[address] else break
    if start.loop_id is some(id) {
      prove (old @loops)[id].plan.is_for(@program, address)
      is_looping = previous == start.pair
      done += @loops[id].try_run(
        edit machine,
        edit @scratch,
        edit @planned,
        size - done,
        is_looping,
      )
    }

    prove live_of(machine, counted(@doors).plus(@planned.cost()).minus(before))
      .is_at(@program, from, address)
    previous = start.pair
    spec known = Known { program: @program, from, address, base: @planned.cost().minus(before) }
    (target, completed) =
      try run_trace(@pairs[start.pair..start.end], edit @doors, edit machine, proof_only(known))
    if not (0 <= target < @starts.size) { return none }
    done += max(completed, 1)
    address = target
  }

  machine.next = address
  done
}

// A run has come from a state to this address, at the cost of `base` and what the doors have
// counted.
spec data Known { program: Program, from: State, address: Int, base: Cost }

spec fn Known.holds(self, machine: Machine, doors: [Door], address: Int) -> Bool {
  live_of(machine, @base.plus(counted(doors))).is_at(@program, @from, address)
}

// Returns where the trace left for, and how many instructions it ran, apart from what its choices
// add.
inline fn run_trace(
  pairs: [Pair],
  edit doors: [Door],
  edit machine: Machine,
  known: ProofOnly<Known>,
) -> (Int, Int)? {
  proved require every pair in pairs { pair.is_linked(doors) }
  proved require are_right(orders_in(pairs), known.program, known.address),
    known.holds(machine, doors, known.address)
  claim keeps_doors(old doors, doors)
  claim if result is some((target, _)) { known.holds(machine, doors, target) }

  spec end =
    running(0, doors, machine.registers, machine.memory, known.base).orders(orders_in(pairs)).live
  prove end.is_right(known.program, known.from, known.address)

  number = try ops.run(
    pairs,
    edit doors,
    edit machine.registers,
    edit machine.memory,
    proof_only(known.base),
  )
  _ = ops.count(edit doors, number, true)
  exit = doors[number].exit
  var target = Int(exit.target)
  if exit.register != zero_register { target += machine.registers[exit.register] }
  (target, exit.tally.completed)
}

// What the traces and the plans have each run since this was last called.
pub fn Code.end_batch(edit self) -> (Tally, Tally) {
  claim @program == old @program and @cost() == Cost {}
  claim result.0.cost().plus(result.1.cost()) == (old self).cost()

  traced = ops.take_counts(edit @doors)
  for id in 0..@loops.size { @loops[id].end_batch() }

  (traced, replace(edit @planned, Tally {}))
}
