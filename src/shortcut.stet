// Gets through the cycles that nobody will look at, many times faster than the pipeline can.
//
// It runs with no latches, mostly by traces (see tracer.stet), whose timing is worked out ahead
// (see hazards.stet). It only stops just after a jump, where the pipeline is nearly empty and so
// can take over. A program's end or fault is always left to the pipeline.
import ./cycle { Cause, Route }
import ./handover { fill_cycles, start_cycles }
import ./hazards { Hazards }
import ./machine { Machine, Memory, blank_memory }
import ./one_at_a_time { run, start, state_of }
import ./pipeline { Pipeline }
import ./program { Address, Program }
import ./stretch
import ./tally { Tally }
import ./timing { ends_with_jump, leads_to }
import ./totals { Totals, snapshot_of }
import ./tracer { Tracer }
import ./whole_chart

// An instruction takes up to three cycles, so a batch with a quarter as many instructions as there
// are cycles left seldom goes too far.
const cycles_allowed_each = 4

// The pipeline gets through this many instructions in about the time that it takes to copy memory.
const min_batch = 1_000

// How much larger a batch is than one that was kept, or smaller than one that was dropped.
const batch_ratio = 8

pub type Shortcut {
  pub readonly program: Program,
  pub readonly preset: ProofOnly<Memory>,
  hazards: Hazards,
  tracer: Tracer,
  max_batch: Int,
  machine: Machine,
  draft: Machine = Machine(blank_memory()),  // What a batch runs on.
  tally: Tally = Tally {},  // From the start of the run, to the cycle that has a jump in execute.
  last_jump: Address = 0,
}
  claim @hazards.program == @program and @tracer.program() == @program

  // It has got where running one instruction at a time does, at the same cost, and has just jumped.
  claim leads_to(@program, start(@preset), state_of(@machine), @tally.cost())
  claim @tally == Tally {}
    or (@machine.next < @program.size
      and ends_with_jump(@program, start(@preset), @tally.cost(), @last_jump))

// Work is done in batches of up to `max_batch` instructions or so, each on a copy of the machine,
// so that one which goes too far can be dropped.
pub fn Shortcut.new(
  take program: Program,
  preset: Memory,
  max_batch: Int,
  sample_size: Int,
) -> Shortcut {
  claim result.program == old program and result.preset == preset

  tracer = Tracer(program, sample_size)
  Shortcut {
    hazards: Hazards(program),
    tracer,
    program,
    preset: proof_only(preset),
    max_batch,
    machine: Machine(preset),
  }
}

// Goes as far as it can while a pipeline can take over by `cycle`.
pub fn Shortcut.approach(edit self, cycle: Int) {
  claim @program == old @program and @preset == old @preset
  claim @reached() <= max((old self).reached(), cycle - fill_cycles)

  goal = cycle - fill_cycles
  var size = min(min_batch, @max_batch), ceiling = @max_batch
  while @cycles() < goal {
    size = min(size, max((goal - @cycles()) / cycles_allowed_each, 1))
    if @try_batch(size, goal) {
      size = min(size * batch_ratio, ceiling)
    } else if size > min_batch {
      size /= batch_ratio
      ceiling = size
    } else {
      return
    }
  }
}

// Runs about `size` instructions. Changes nothing and returns false if that would reach the
// program's end or a fault, or go past the cycle `goal`.
fn Shortcut.try_batch(edit self, size: Int, goal: Int) -> Bool {
  claim @program == old @program and @preset == old @preset
  claim @reached() <= max((old self).reached(), goal)

  @draft.match_with(@machine)
  var tally = @tracer.run(@program, @hazards, edit @draft, size) else return false

  // Traces can stop anywhere, so the plain loop goes on to a jump.
  spec (middle, traced) = (state_of(@draft), tally.cost())
  rest = min(size - tally.completed, min_batch)
  last_jump = stretch.run_many(@program, @hazards, edit @draft, edit tally, rest) else return false
  proof {
    (first, before, plain) = (start(@preset), @tally.cost(), tally.cost().minus(traced))
    timing.joins(@program, first, state_of(@machine), middle, before, traced)
    timing.joins(@program, first, middle, state_of(@draft), before.plus(traced), plain)
    timing.keeps_jump(@program, first, middle, before.plus(traced), plain, last_jump)
  }

  tally.add(@tally)
  if tally.cycles() > goal { return false }
  swap(edit @machine, edit @draft)
  @tally = tally
  @last_jump = last_jump
  true
}

pub spec fn Shortcut.reached(self) -> Int { @tally.cost().cycles() }

pub fn Shortcut.cycles(self) -> Int { @tally.cycles() }

// Returns a pipeline that has the last jump's target in execute, and the totals up to then.
pub fn Shortcut.hand_over(self) -> (Pipeline, Totals) {
  require @cycles() > 0
  spec pipeline = result.0
  spec totals = result.1
  claim pipeline.program == @program and totals.cycles == @reached() + fill_cycles
  claim totals.cycles == totals.completed + totals.empty.sum()
  claim snapshot_of(pipeline, totals) == whole_chart.after(@program, @preset, totals.cycles)
  claim pipeline.settled() == run(@program, @preset, totals.completed) and totals.completed >= 0
  claim pipeline.past_execute() == 0 and not pipeline.is_finished()

  Tally { completed, counts, jumps, discarded } = @tally
  proof handover.matches_chart(@program, @preset, state_of(@machine), @tally.cost(), @last_jump)

  // Each jump leaves two empty slots, which are (discard) if they had an instruction, and otherwise
  // (end). The last jump's haven't been through write-back yet.
  behind_jumps = 2 * (jumps - 1)
  discard_cycles = discarded - @hazards.fetched_behind(@last_jump)

  var so_far = Totals {
    cycles: @cycles() + fill_cycles,
    completed,
    stalls: counts.stalls,
    discarded,
  }

  so_far.empty[Int(Cause.start)] = start_cycles
  so_far.empty[Int(Cause.stall)] = counts.stalls
  so_far.empty[Int(Cause.discard)] = discard_cycles
  so_far.empty[Int(Cause.end)] = behind_jumps - discard_cycles
  so_far.forwarded[Int(Route.memory_to_execute)] = counts.memory_to_execute
  so_far.forwarded[Int(Route.write_back_to_execute)] = counts.write_back_to_execute
  so_far.forwarded[Int(Route.write_back_to_memory)] = counts.write_back_to_memory

  (Pipeline.after_jump(@program, @machine, @last_jump), so_far)
}
