// A program's run: the pipeline and its totals, kept in step.
import ./cycle { Cycle }
import ./handover
import ./one_at_a_time
import ./pipeline { Pipeline }
import ./program { Program }
import ./shortcut { Shortcut }
import ./totals { Totals, snapshot_of }
import ./whole_chart

// These claims hold however a run has got here, with the shortcut or without.
pub type Run { pub readonly pipeline: Pipeline, pub readonly totals: Totals, shortcut: Shortcut }
  claim @shortcut.program == @pipeline.program and @shortcut.reached() <= @totals.cycles

  // It has done what running its instructions one at a time does.
  claim @totals.completed >= 0
    and @pipeline.settled()
      == one_at_a_time.run(@pipeline.program, @totals.completed + @pipeline.past_execute())

  // Even with instructions in flight, its registers are those after just the instructions that have
  // been through write-back, and its memory after just those that have been through memory.
  claim {
    Pipeline { program, registers, memory, .. } = @pipeline
    past_memory = @totals.completed + whole_chart.held(@pipeline.window().write_back)
    past_execute = past_memory + whole_chart.held(@pipeline.window().memory)
    registers == one_at_a_time.run(program, @totals.completed).registers
      and memory == one_at_a_time.run(program, past_memory).memory
      and @pipeline.next_registers() == one_at_a_time.run(program, past_memory).registers
      and @pipeline.settled().registers == one_at_a_time.run(program, past_execute).registers
      and @pipeline.settled().memory == one_at_a_time.run(program, past_execute).memory
  }

  // Its stages and totals are those of the whole chart after this many rows, and it has no row
  // past that chart's end.
  claim @totals.cycles >= 0
    and snapshot_of(@pipeline, @totals) == whole_chart.after(@pipeline.program, @totals.cycles)
  claim @totals.cycles == 0 or not whole_chart.is_over(@pipeline.program, @totals.cycles - 1)

  // Every cycle is counted once, for an instruction or for one cause.
  claim @totals.cycles == @totals.completed + @totals.empty.sum()

// Once a run has finished, its registers, memory and fault are those of running the same number of
// instructions one at a time, and that has reached the program's end too.
pub proof fn final_state_matches(run: Run) {
  require run.pipeline.is_finished()

  claim {
    Pipeline { program, registers, memory, stop, .. } = run.pipeline
    state = one_at_a_time.run(program, run.totals.completed + Int(stop is not none))
    state.registers == registers
      and state.memory == memory
      and state.stop == stop
      and state.next == program.size
  }
}

// If a program ends after `count` instructions, one at a time, its run has finished by the time
// that each could have taken three cycles.
pub proof fn ends_with_program(run: Run, count: Int) {
  spec program = run.pipeline.program

  require count >= 0, one_at_a_time.run(program, count).next >= program.size

  claim run.totals.cycles < 3 * count + 2
    or (run.totals.cycles == 3 * count + 2 and run.pipeline.is_finished())

  handover.chart_ends(program, count)
  if run.totals.cycles > 3 * count + 2 {
    handover.stays_over(program, 3 * count + 2, run.totals.cycles - 1)
  }
}

pub fn Run.new(program: Program, max_batch: Int = 8_000_000, sample_size: Int = 2_048) -> Run {
  claim result.pipeline.program == program

  shortcut = Shortcut(program, max_batch, sample_size)
  Run { pipeline: Pipeline(program), totals: Totals {}, shortcut }
}

// Whether the program is still going, and hasn't reached the end of this cycle.
pub fn Run.is_before(self, cycle: Int) -> Bool {
  not @pipeline.is_finished() and @totals.cycles < cycle
}

pub fn Run.tick(edit self) -> Cycle {
  require not @pipeline.is_finished()
  claim @pipeline.program == old @pipeline.program and @totals.cycles == old @totals.cycles + 1
  claim result == whole_chart.row(@pipeline.program, @totals.cycles)

  cycle = @pipeline.tick()
  @totals.add(cycle)
  cycle
}

// Does the same as calling `tick` while `is_before(cycle)`.
pub fn Run.skip_to(edit self, cycle: Int) {
  claim @pipeline.program == old @pipeline.program
  claim not @is_before(cycle)
    and old @totals.cycles <= @totals.cycles <= max(cycle, old @totals.cycles)

  if not @is_before(cycle) { return }

  @shortcut.approach(cycle)
  if @shortcut.cycles() > @totals.cycles {
    (pipeline, totals) = @shortcut.hand_over()
    proof if whole_chart.is_over(pipeline.program, totals.cycles - 1) {
      handover.stays_over(pipeline.program, totals.cycles - 1, totals.cycles)
    }

    (@pipeline, @totals) = (pipeline, totals)
  }

  while @is_before(cycle) { _ = @tick() }
}
