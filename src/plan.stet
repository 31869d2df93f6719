// A way to run many passes of a loop together.
//
// Its lines are worked out once, however many passes there are, and say how many can run before one
// leaves the loop. Whatever isn't a line is worked out in columns, which may stop it sooner. A pass
// that leaves the loop or faults is always left to the trace.
import ./alu { Cell, memory_words }
import ./columns { Column, ColumnOp, block_size }
import ./graph { Operator }
import ./instruction { Register, Word }
import ./line { Line, LineId, Passes, Place, Span, max_passes, passes_before }
import ./machine { Machine }
import ./tally { Tally }
import ./trace { Comparison }

pub type LineOp =
  | register(Register)
  | load(Place)  // The word there in the first pass.
  | add(LineId, LineId)
  | subtract(LineId, LineId)
  | scale(LineId, factor: LineId)  // The factor is fixed, and so is the count below.
  | shift(LineId, count: LineId)
  | fixed(Operator, LineId, LineId)
  | counter(first: LineId, step: LineId)

// A pass leaves the loop if this is true.
pub data Limit { comparison: Comparison, left: LineId, right: LineId }

// What a choice adds when it's true. Each run subtracts 1 from `counter` for each time that it is.
pub data Extra { tally: Tally, counter: LineId, times: Int = 0 }

pub data Plan {
  lines: List<Line> = [],  // Those that nothing writes are constants.
  setup: List<(LineId, LineOp)> = [],
  limits: List<Limit> = [],
  places: List<Place> = [],  // All that it uses, apart from by `gather`.
  written: List<Place> = [],
  apart: List<(Place, Place)> = [],  // These mustn't have a word in common, in any passes.
  moving: List<LineId> = [],         // These mustn't turn out to be fixed.
  most: Passes = max_passes,         // With more, one pass might load what another stores.
  ops: List<ColumnOp> = [],
  column_count: Int = 0,
  results: List<(Register, LineId)> = [],  // What a pass leaves in the registers that it changes.
  saves: List<(Place, LineId)> = [],       // The same, for fixed places in memory.
  pass: Tally,
  extras: List<Extra> = [],
  passes: Int = 0,  // This and each `times` are since the tally was last moved.
}

// Runs as many whole passes as it safely can, up to `most`, and returns how many that was.
pub fn Plan.run(edit self, edit machine: Machine, edit scratch: [Column], most: Int) -> Int {
  for (id, op) in @setup { @lines[id] = line_from(op, @lines, machine) else return 0 }

  var passes = @safe_passes(most)
  if passes > 0 and not @ops.is_empty() {
    written = @written_span(passes)
    passes = columns.run(@ops, edit scratch, edit @lines, edit machine.memory, written, passes)
  }

  if passes == 0 { return 0 }
  for (register, id) in @results { machine.registers[register] = @lines[id].at(passes - 1) }
  for (place, id) in @saves {
    machine.memory[place.line(@lines).start] = @lines[id].at(passes - 1)
  }

  for edit extra in @extras { extra.times -= @lines[extra.counter].start }
  @passes += passes
  passes
}

// How many passes the lines say can run together.
inline fn Plan.safe_passes(self, most: Int) -> Passes {
  var passes = Passes(min(most, @most))
  for limit in @limits {
    passes = passes_before(limit.comparison, @lines[limit.left], @lines[limit.right], passes)
  }

  for place in @places { passes = place.line(@lines).passes_in_memory(passes) }
  if @moving.any(id => @lines[id].stride == 0) { return 0 }
  for (a, b) in @apart {
    while passes > 0 and a.line(@lines).span(passes).overlaps(b.line(@lines).span(passes)) {
      passes /= 2
    }
  }

  passes
}

inline fn Plan.written_span(self, passes: Passes) -> Span {
  var all = Span { low: memory_words, high: -1 }
  for place in @written {
    Span { low, high } = place.line(@lines).span(passes)
    all = Span { low: min(all.low, low), high: max(all.high, high) }
  }

  all
}

// Whether it may have to run a block to find that none of its passes are wanted.
pub fn Plan.can_stop_early(self) -> Bool { @ops.any(op => op is :stop_if(_, _, _)) }

// Roughly how many of the host's cycles a run of this many passes takes.
pub fn Plan.time_for(self, passes: Int) -> Int {
  blocks = passes / block_size + 1
  50 + 5 * @setup.size + 10 * (@limits.size + @places.size + @apart.size) + 10 * @ops.size * blocks
}

// Adds what has run since this was last called.
pub fn Plan.move_tally(edit self, edit tally: Tally) {
  tally.add(@pass, replace(edit @passes, 0))
  for edit extra in @extras { tally.add(extra.tally, replace(edit extra.times, 0)) }
}

// Returns none for a load from outside memory.
inline fn line_from(op: LineOp, lines: [Line], machine: Machine) -> Line? {
  match op {
    :register(register) => Line { start: machine.registers[register] }
    :load(place) => Line { start: machine.memory[try Cell.of(place.line(lines).start)] }
    :add(a, b) => each_part(lines[a], lines[b], (x, y) => x +% y)
    :subtract(a, b) => each_part(lines[a], lines[b], (x, y) => x -% y)
    :scale(a, factor) => each_part(lines[a], lines[a], (x, _) => x *% lines[factor].start)
    :shift(a, count) => each_part(lines[a], lines[a], (x, _) => x <<% Int(lines[count].start & 31))
    :fixed(operator, a, b) => Line { start: operator.apply(lines[a].start, lines[b].start) }
    :counter(first, step) => Line { start: lines[first].start, stride: lines[step].start }
  }
}

inline fn each_part(a: Line, b: Line, f: fn(Word, Word) -> Word) -> Line {
  Line { start: f(a.start, b.start), stride: f(a.stride, b.stride) }
}
