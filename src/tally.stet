// What the shortcut counts for a part of a run. The tallies of consecutive parts add up.
import ./hazards { Counts, Hazards }
import ./program { Address }
import ./timing { Cost, of_stretch }

pub data Tally {
  completed: Int = 0,
  counts: Counts = Counts {},
  jumps: Int = 0,
  discarded: Int = 0,
}

pub spec fn Tally.cost(self) -> Cost {
  Cost { ..@counts.cost(@completed), jumps: @jumps, discarded: @discarded }
}

pub fn Tally.cycles(self) -> Int { @completed + @counts.stalls + 2 * @jumps }

pub inline fn Tally.add(edit self, other: Tally, times: Int = 1) {
  claim @cost() == (old self).cost().plus(other.cost().times(times))

  @completed += times * other.completed
  @counts.add(other.counts, times)
  @jumps += times * other.jumps
  @discarded += times * other.discarded
}

pub fn Tally.negated(self) -> Tally {
  claim result.cost() == @cost().times(-1)

  var negated = Tally {}
  negated.add(self, -1)
  negated
}

// Adds the instructions from `first` to `last`, which is a jump that's taken.
pub inline fn Tally.add_stretch(edit self, hazards: Hazards, first: Address, last: Address) {
  claim if first <= last {
    @cost() == (old self).cost().plus(of_stretch(hazards.program, first, last))
  }

  hazards.count(first, last, edit @counts)
  @completed += last - first + 1
  @jumps += 1
  @discarded += hazards.fetched_behind(last)
}
