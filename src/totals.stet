// Counts over a whole run. They're added up from the same cycles that the chart draws.
import ./cycle { Cause, Cycle }
import ./pipeline { Pipeline }

// In each cycle, write-back either completes an instruction or is empty for one cause.
pub type Totals {
  pub readonly cycles: Int = 0,
  pub readonly completed: Int = 0,
  pub readonly empty: [Int; 4] = [0; 4],      // By cause.
  pub readonly forwarded: [Int; 3] = [0; 3],  // By route.
  pub readonly stalls: Int = 0,
  pub readonly discarded: Int = 0,
}

pub fn Totals.new() -> Totals { Totals {} }

pub fn Totals.add(edit self, cycle: Cycle) {
  @cycles += 1
  match cycle.write_back {
    :holds(_) => @completed += 1
    :empty(cause) => @empty[Int(cause)] += 1
  }

  for each in cycle.forwards() {
    if each is some(forward) { @forwarded[Int(forward.route)] += 1 }
  }

  if cycle.upset is some(:stall(_)) { @stalls += 1 }
  for each in cycle.discarded() {
    if each is not none { @discarded += 1 }
  }
}

// Runs the pipeline without a chart, until it finishes or `last_cycle` has been counted.
pub fn Totals.gather(edit self, edit pipeline: Pipeline, last_cycle: Int) {
  while not pipeline.is_finished() and @cycles < last_cycle { @add(pipeline.tick()) }
}
