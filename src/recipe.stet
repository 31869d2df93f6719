// What a plan does, as data. Each line, column and store also names the node of the loop's graph
// that it's meant to have the value of, so that the whole can be checked (see proposal.stet).
import ./formulas { Id, Operator }
import ./instruction { Register, Word }
import ./line { LineId, Passes, Place, max_passes }
import ./tally { Tally }
import ./trace { Comparison }

// Each makes a line from those before it.
pub type LineOp =
  | constant(Word)
  | register(Register)
  | load(Place)  // The word there in the first pass.
  | add(LineId, LineId)
  | subtract(LineId, LineId)
  | scale(LineId, factor: LineId)  // The factor is fixed, and so is the count below.
  | shift(LineId, count: LineId)
  | fixed(Operator, LineId, LineId)
  | counter(first: LineId, step: LineId)

// The line has its node's value in the first pass, and in all the rest too if it `lasts`. `stride`
// is none if it's only known when the plan runs.
pub data Setup { op: LineOp, node: Id, stride: Word?, lasts: Bool }

// A pass leaves the loop if this is true.
pub data Limit { comparison: Comparison, left: LineId, right: LineId }

// A column's index among the ops. It holds one value for each pass of a block.
pub type ColumnId = u32

// How each pass changes a variable, given its own value from a column. A mask is on where it's
// below 0.
pub type How = add | smaller | larger | replace | replace_where(mask: ColumnId)

pub data Fold { how: How, first: LineId, column: ColumnId }

// Each makes a column from those before it, apart from `stop_if`.
pub type ColumnOp =
  | spread(LineId)
  | binary(Operator, ColumnId, ColumnId)
  | select(mask: ColumnId, ColumnId, ColumnId)
  | load(Place)
  | gather(base: ColumnId, offset: Word)  // It stops where it can't load.
  | scan(Fold)                            // The variable as each pass finds it.
  | stop_if(Comparison, ColumnId, ColumnId)

pub data Work { op: ColumnOp, node: Id }

pub data Write { place: Place, node: Id }

// Where to find what the last pass leaves: on a line, or as one of the folds that are kept.
pub type Last = line(LineId) | kept(u32)

pub data Recipe {
  setup: List<Setup> = [],
  limits: List<Limit> = [],
  places: List<Place> = [],          // All that it uses, apart from by `gather`.
  apart: List<(Place, Place)> = [],  // These mustn't have a word in common, in any passes.
  moving: List<LineId> = [],         // These mustn't turn out to be fixed.
  most: Passes = max_passes,         // With more, one pass might load what another stores.
  works: List<Work> = [],
  kept: List<Fold> = [],
  writes: List<Write> = [],     // One for each of the stores, and then for each of the saves.
  stores: List<ColumnId> = [],  // A block makes these in order.
  saves: List<Last> = [],       // These are to fixed places, so only the last pass's are made.
  results: List<(Register, Last)> = [],
  pass: Tally,
  extras: List<(Tally, u32)> = [],  // Each is added as often as that kept total is below 0.
}
