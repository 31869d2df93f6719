// A program's run: the pipeline and its totals, kept in step.
import ./cycle { Cycle }
import ./handover
import ./machine { Memory }
import ./one_at_a_time
import ./pipeline { Pipeline }
import ./program { Program }
import ./shortcut { Shortcut }
import ./totals { Totals, snapshot_of }
import ./whole_chart

// These claims hold however a run has got here, with the shortcut or without.
pub type Run {
  pub readonly pipeline: Pipeline,
  pub readonly totals: Totals,
  pub readonly preset: ProofOnly<Memory>,  // What memory held before the first cycle.
  shortcut: Shortcut,
}
  claim @shortcut.program == @pipeline.program and @shortcut.preset == @preset
  claim @shortcut.reached() <= @totals.cycles

  // It has done what running its instructions one at a time does.
  claim @totals.completed >= 0
    and @pipeline.settled()
      == one_at_a_time.run(@pipeline.program, @preset, @totals.completed + @pipeline.past_execute())

  // Even with instructions in flight, its registers are those after just the instructions that have
  // been through write-back, and its memory after just those that have been through memory.
  claim {
    Pipeline { program, registers, memory, .. } = @pipeline
    past_memory = @totals.completed + whole_chart.held(@pipeline.window().write_back)
    past_execute = past_memory + whole_chart.held(@pipeline.window().memory)
    registers == one_at_a_time.run(program, @preset, @totals.completed).registers
      and memory == one_at_a_time.run(program, @preset, past_memory).memory
      and @pipeline.next_registers() == one_at_a_time.run(program, @preset, past_memory).registers
      and @pipeline.settled().registers
        == one_at_a_time.run(program, @preset, past_execute).registers
      and @pipeline.settled().memory == one_at_a_time.run(program, @preset, past_execute).memory
  }

  // Its stages and totals are those of the whole chart after this many rows, and it has no row
  // past that chart's end.
  claim @totals.cycles >= 0
    and snapshot_of(@pipeline, @totals)
      == whole_chart.after(@pipeline.program, @preset, @totals.cycles)
  claim @totals.cycles == 0
    or not whole_chart.is_over(@pipeline.program, @preset, @totals.cycles - 1)

  // Every cycle is counted once, for an instruction or for one cause.
  claim @totals.cycles == @totals.completed + @totals.empty.sum()

// Once a run has finished, its registers, memory and fault are those of running the same number of
// instructions one at a time, and that has reached the program's end too.
pub proof fn final_state_matches(run: Run) {
  require run.pipeline.is_finished()

  claim {
    Pipeline { program, registers, memory, stop, .. } = run.pipeline
    state = one_at_a_time.run(program, run.preset, run.totals.completed + Int(stop is not none))
    state.registers == registers
      and state.memory == memory
      and state.stop == stop
      and state.next == program.size
  }
}

// Wherever a run is stopped, it has a fault to report if, and only if, its chart so far shows one.
pub proof fn fault_matches_chart(run: Run) {
  claim (run.pipeline.stop is not none)
    == whole_chart.shows_fault(run.pipeline.program, run.preset, run.totals.cycles)

  whole_chart.stops_at_fault(run.pipeline.program, run.preset, run.totals.cycles)
}

// If a program ends after `count` instructions, one at a time, its run has finished by the time
// that each could have taken three cycles.
pub proof fn ends_with_program(run: Run, count: Int) {
  spec program = run.pipeline.program

  require count >= 0, one_at_a_time.run(program, run.preset, count).next >= program.size

  claim run.totals.cycles < 3 * count + 2
    or (run.totals.cycles == 3 * count + 2 and run.pipeline.is_finished())

  handover.chart_ends(program, run.preset, count)
  if run.totals.cycles > 3 * count + 2 {
    handover.stays_over(program, run.preset, 3 * count + 2, run.totals.cycles - 1)
  }
}

pub fn Run.new(
  program: Program,
  preset: Memory,
  max_batch: Int = 8_000_000,
  sample_size: Int = 2_048,
) -> Run {
  claim result.pipeline.program == program and result.preset == preset

  // Memory has just what's preset, and putting it there has taken no cycle and counted nothing.
  claim result.pipeline.memory == preset and result.totals == Totals {}

  shortcut = Shortcut(program, preset, max_batch, sample_size)
  Run {
    pipeline: Pipeline(program, preset),
    totals: Totals {},
    preset: proof_only(preset),
    shortcut,
  }
}

// Whether the program is still going, and hasn't reached the end of this cycle.
pub fn Run.is_before(self, cycle: Int) -> Bool {
  not @pipeline.is_finished() and @totals.cycles < cycle
}

pub fn Run.tick(edit self) -> Cycle {
  require not @pipeline.is_finished()
  claim @pipeline.program == old @pipeline.program and @preset == old @preset
  claim @totals.cycles == old @totals.cycles + 1
  claim result == whole_chart.row(@pipeline.program, @preset, @totals.cycles)

  cycle = @pipeline.tick()
  @totals.add(cycle)
  cycle
}

// Does the same as calling `tick` while `is_before(cycle)`.
pub fn Run.skip_to(edit self, cycle: Int) {
  claim @pipeline.program == old @pipeline.program and @preset == old @preset
  claim not @is_before(cycle)
    and old @totals.cycles <= @totals.cycles <= max(cycle, old @totals.cycles)

  if not @is_before(cycle) { return }

  @shortcut.approach(cycle)
  if @shortcut.cycles() > @totals.cycles {
    (pipeline, totals) = @shortcut.hand_over()
    proof if whole_chart.is_over(pipeline.program, @preset, totals.cycles - 1) {
      handover.stays_over(pipeline.program, @preset, totals.cycles - 1, totals.cycles)
    }

    (@pipeline, @totals) = (pipeline, totals)
  }

  while @is_before(cycle) { _ = @tick() }
}
