// A program's run: the pipeline and its totals, kept in step.
import ./cycle { Cycle }
import ./handover
import ./one_at_a_time
import ./pipeline { Pipeline }
import ./program { Program }
import ./shortcut { Shortcut }
import ./totals { Totals }
import ./whole_chart { Snapshot }

pub type Run {
  pub readonly pipeline: Pipeline,
  pub readonly totals: Totals,
  shortcut: Shortcut,
  took_shortcut: Bool = false,
}
  claim @shortcut.program == @pipeline.program

  // That this also holds after the shortcut is only tested.
  claim if not @took_shortcut {
    @totals.completed >= 0
      and @pipeline.settled()
        == one_at_a_time.run(@pipeline.program, @totals.completed + @pipeline.past_execute())
  }

  claim if not @took_shortcut {
    @totals.cycles >= 0
      and snapshot_of(@pipeline, @totals) == whole_chart.after(@pipeline.program, @totals.cycles)
  }

  // Every cycle is counted once, for an instruction or for one cause.
  claim @totals.cycles == @totals.completed + @totals.empty.sum()

pub spec fn snapshot_of(pipeline: Pipeline, totals: Totals) -> Snapshot {
  Snapshot { state: pipeline.settled(), window: pipeline.window(), sums: totals.sums() }
}

// Once a run has finished without the shortcut, its registers, memory and fault are those of
// running the same number of instructions one at a time, and that has reached the program's end
// too.
pub proof fn final_state_matches(run: Run) {
  require run.pipeline.is_finished(), not run.took_shortcut

  claim {
    Pipeline { program, registers, memory, stop, .. } = run.pipeline
    state = one_at_a_time.run(program, run.totals.completed + Int(stop is not none))
    state.registers == registers
      and state.memory == memory
      and state.stop == stop
      and state.next == program.size
  }
}

// A program that ends after `count` instructions, one at a time, has finished its run by the time
// that each could have taken three cycles.
pub proof fn ends_with_program(run: Run, count: Int) {
  spec program = run.pipeline.program

  require count >= 0, one_at_a_time.run(program, count).next >= program.size
  require run.totals.cycles >= 3 * count + 2, not run.took_shortcut

  claim run.pipeline.is_finished()

  handover.chart_ends(program, count)
  handover.stays_over(program, 3 * count + 2, run.totals.cycles)
}

pub fn Run.new(program: Program, max_batch: Int = 8_000_000, sample_size: Int = 2_048) -> Run {
  claim result.pipeline.program == program

  shortcut = Shortcut(program, max_batch, sample_size)
  Run { pipeline: Pipeline(program), totals: Totals {}, shortcut }
}

// Whether the program is still going, and hasn't reached the end of this cycle.
pub fn Run.is_before(self, cycle: Int) -> Bool {
  not @pipeline.is_finished() and @totals.cycles < cycle
}

pub fn Run.tick(edit self) -> Cycle {
  claim @pipeline.program == old @pipeline.program

  cycle = @pipeline.tick()
  @totals.add(cycle)
  cycle
}

// Does the same as calling `tick` while `is_before(cycle)`.
pub fn Run.skip_to(edit self, cycle: Int) {
  claim @pipeline.program == old @pipeline.program

  if not @is_before(cycle) { return }

  @shortcut.approach(cycle)
  if @shortcut.cycles() > @totals.cycles {
    (@pipeline, @totals) = @shortcut.hand_over()
    @took_shortcut = true
  }

  while @is_before(cycle) { _ = @tick() }
}
