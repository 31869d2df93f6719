// Traces, translated to run quickly. Nothing is counted as they run but how often each exit is
// taken, and only an exit has to look up where it goes.
import ./columns { Scratch }
import ./instruction { zero_register }
import ./loops { Loop }
import ./machine { Machine }
import ./ops { Door, Pair, keeps_doors, orders_in }
import ./orders
import ./timing { Cost }
import ./plan { Plan }
import ./program { Address, Program }
import ./tally { Tally }
import ./trace { Trace }

// A loop's pass is repeated until it has this many instructions, so that it seldom takes an exit.
const unrolled_size = 64

// A block of a plan takes about as long as this many passes of its trace. If the block might be
// wasted, the loop first has to go round that often.
const min_trial_passes = 3

// Past this many ops in traces and plans, the rest of a large program is left to the plain loop.
const max_ops = 16_384

// Where in `pairs` a trace is, and where in `loops` its plan is if it has one.
data Start { pair: u16, end: u16, loop_id: u16? }

pub type Code {
  pub readonly program: ProofOnly<Program>,
  pairs: List<Pair> = [],
  doors: List<Door> = [],
  loops: List<Loop> = [],
  planned_ops: Int = 0,
  planned: Tally = Tally {},  // What the plans have run in this batch.
  scratch: Scratch = Scratch {},
  starts: List<Start?>,  // By address.
}
  claim @starts.size == @program.size
  claim every pair in @pairs { pair.is_linked(@doors) }
  claim every address, each in @starts {
    if each is some(start) {
      start.pair <= start.end <= @pairs.size
        and orders.are_right(orders_in(@pairs[start.pair..start.end]), @program, address)
    }
  }

pub fn Code.new(program: Program) -> Code {
  claim result.program == program

  Code { program: proof_only(program), starts: List.filled(program.size, none) }
}

pub fn Code.is_full(self) -> Bool { @pairs.size + @planned_ops >= max_ops }

pub fn Code.has_trace_at(self, address: Address) -> Bool { @starts.get(address) is some(some(_)) }

pub fn Code.add(edit self, start: Address, trace: Trace, take plan: Plan?) {
  require not @is_full()
  proved require trace.is_right(@program, start)
  claim @program == old @program

  pass = trace.end.tally
  is_loop = trace.end.target == start
  var passes = if is_loop { unrolled_size.ceil_div(pass.completed) } else { 1 }
  var loop_id: u16? = none
  if take plan is some(found) {
    if is_loop and found.can_stop_early() { passes = max(passes, min_trial_passes) }
    @scratch.make_room(found.recipe)
    @planned_ops += found.size()
    loop_id = u16(@loops.size)
    @loops.push(Loop(found, is_traced: is_loop))
  }

  spec earlier = @pairs
  added = ops.pairs_for(orders.of_trace(trace, passes, @program, proof_only(start)), edit @doors)
  pair = u16(@pairs.size)
  @pairs.extend(added)
  prove @pairs[pair..@pairs.size] == added
  prove every end in 0..=earlier.size {
    every first in 0..=end { @pairs[first..end] == earlier[first..end] }
  }

  @starts[start] = Start { pair, end: u16(@pairs.size), loop_id }
}

// Goes from trace to trace for about `size` instructions, or until an address has none. Returns
// about how many it ran, or none if the program ended or faulted, which leaves the machine of no
// use.
pub fn Code.run(edit self, edit machine: Machine, size: Int) -> Int? {
  claim @program == old @program

  var done = 0, address = machine.next, previous: u16? = none
  while done < size {
    invariant keeps_doors(old @doors, @doors)

    start = @starts[address] else break
    if start.loop_id is some(id) {
      is_looping = previous == start.pair
      done += @loops[id].try_run(
        edit machine,
        edit @scratch,
        edit @planned,
        size - done,
        is_looping,
      )
    }

    previous = start.pair
    number = try ops.run(
      @pairs[start.pair..start.end],
      edit @doors,
      edit machine.registers,
      edit machine.memory,
      proof_only(Cost {}),
    )
    _ = ops.count(edit @doors, number, true)
    door = @doors[number]
    done += max(door.exit.tally.completed, 1)  // This leaves out what its choices add.
    var target = Int(door.exit.target)
    if door.exit.register != zero_register { target += machine.registers[door.exit.register] }
    if not (0 <= target < @starts.size) { return none }
    address = target
  }

  machine.next = address
  done
}

// What the traces and the plans have each run since this was last called.
pub fn Code.end_batch(edit self) -> (Tally, Tally) {
  claim @program == old @program

  var traced = Tally {}
  for edit door in @doors { traced.add(door.exit.tally, replace(edit door.uses, 0)) }
  for edit each in @loops { each.end_batch() }
  (traced, replace(edit @planned, Tally {}))
}
