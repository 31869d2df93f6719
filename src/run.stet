// A program's run: the pipeline and its totals, kept in step.
import ./cycle { Cycle }
import ./pipeline { Pipeline }
import ./program { Program }
import ./shortcut { Shortcut }
import ./totals { Totals }

pub type Run { pub readonly pipeline: Pipeline, pub readonly totals: Totals, shortcut: Shortcut }

pub fn Run.new(program: Program, batch_cycles: Int = 100_000) -> Run {
  Run { pipeline: Pipeline(program), totals: Totals {}, shortcut: Shortcut(program, batch_cycles) }
}

// Whether the program is still going, and hasn't reached the end of this cycle.
pub fn Run.is_before(self, cycle: Int) -> Bool {
  not @pipeline.is_finished() and @totals.cycles < cycle
}

pub fn Run.tick(edit self) -> Cycle {
  cycle = @pipeline.tick()
  @totals.add(cycle)
  cycle
}

// Does the same as calling `tick` while `is_before(cycle)`.
pub fn Run.skip_to(edit self, cycle: Int) {
  if not @is_before(cycle) { return }

  @shortcut.approach(cycle)
  if @shortcut.cycles() > @totals.cycles { (@pipeline, @totals) = @shortcut.hand_over() }
  while @is_before(cycle) { _ = @tick() }
}
