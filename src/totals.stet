// Counts over a whole run.
import ./cycle { Cause, Cycle }

// In each cycle, write-back either completes an instruction or is empty for one cause.
pub data Totals {
  cycles: Int = 0,
  completed: Int = 0,
  empty: [Int; 4] = [0; 4],      // By cause.
  forwarded: [Int; 3] = [0; 3],  // By route.
  stalls: Int = 0,
  discarded: Int = 0,
}

pub fn Totals.add(edit self, cycle: Cycle) {
  @cycles += 1
  match cycle.write_back {
    :holds(_) => @completed += 1
    :empty(cause) => @empty[Int(cause)] += 1
  }

  for each in cycle.forwards() {
    if each is some(forward) { @forwarded[Int(forward.route)] += 1 }
  }

  if cycle.upset is some(:stall(_)) { @stalls += 1 }
  for each in cycle.discarded() {
    if each is not none { @discarded += 1 }
  }
}
