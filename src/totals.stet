// Counts over a whole run.
import ./cycle { Cause, Cycle, Route }
import ./pipeline { Pipeline }
import ./whole_chart { Snapshot, Sums }

// In each cycle, write-back either completes an instruction or is empty for one cause.
pub data Totals {
  cycles: Int = 0,
  completed: Int = 0,
  empty: [Int; 4] = [0; 4],      // By cause.
  forwarded: [Int; 3] = [0; 3],  // By route.
  stalls: Int = 0,
  discarded: Int = 0,
}

pub spec fn Totals.sums(self) -> Sums {
  Sums {
    completed: @completed,
    start: @empty[Int(Cause.start)],
    stall: @empty[Int(Cause.stall)],
    discard: @empty[Int(Cause.discard)],
    end: @empty[Int(Cause.end)],
    memory_to_execute: @forwarded[Int(Route.memory_to_execute)],
    write_back_to_execute: @forwarded[Int(Route.write_back_to_execute)],
    write_back_to_memory: @forwarded[Int(Route.write_back_to_memory)],
    stalls: @stalls,
    discarded: @discarded,
  }
}

pub spec fn snapshot_of(pipeline: Pipeline, totals: Totals) -> Snapshot {
  Snapshot { state: pipeline.settled(), window: pipeline.window(), sums: totals.sums() }
}

pub fn Totals.add(edit self, cycle: Cycle) {
  claim @cycles == old @cycles + 1 and @sums() == (old self).sums().with_row(cycle)

  @cycles += 1
  match cycle.write_back {
    :holds(_) => @completed += 1
    :empty(cause) => @empty[Int(cause)] += 1
  }

  for each in cycle.forwards() {
    if each is some(forward) { @forwarded[Int(forward.route)] += 1 }
  }

  if cycle.upset is some(:stall(_)) { @stalls += 1 }
  for each in cycle.discarded() {
    if each is not none { @discarded += 1 }
  }
}
