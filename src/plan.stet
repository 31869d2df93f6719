// A way to run many passes of a loop together.
//
// A value that changes by the same amount in each pass, such as a counter, is a *line*. Lines are
// worked out once, however many passes there are, and they say how many can run before one of them
// leaves the loop. That pass is always left to the trace.
import ./graph { Operator }
import ./instruction { Register, Word }
import ./machine { Machine }
import ./tally { Tally }
import ./trace { Comparison }

// This keeps any count of passes, times a word, well inside an Int.
const max_passes = 1 << 22

pub type Passes = Int where 0 <= it <= max_passes

// In pass n it's start + n × stride, wrapping at 32 bits. It's *fixed* if its stride is 0.
pub data Line { start: Word = 0, stride: Word = 0 }

// The place of a line in its plan.
pub type LineId = u32

pub type LineOp =
  | register(Register)
  | add(LineId, LineId)
  | subtract(LineId, LineId)
  | scale(LineId, factor: LineId)  // The factor is fixed, and so is the count below.
  | shift(LineId, count: LineId)
  | fixed(Operator, LineId, LineId)
  | counter(first: LineId, step: LineId)

// A pass leaves the loop if this is true.
pub data Limit { comparison: Comparison, left: LineId, right: LineId }

pub data Plan {
  lines: List<Line> = [],  // Those that `setup` doesn't write are constants.
  setup: List<(LineId, LineOp)> = [],
  limits: List<Limit> = [],
  // What each pass leaves in the registers that it changes.
  results: List<(Register, LineId)> = [],
  pass: Tally,
  passes: Int = 0,  // Since the tally was last taken.
}

// Runs as many whole passes as it safely can, up to `most`, and returns how many that was.
pub fn Plan.run(edit self, edit machine: Machine, most: Int) -> Int {
  for (id, op) in @setup { @lines[id] = line_from(op, @lines, machine) }

  var passes = Passes(min(most, max_passes))
  for limit in @limits {
    passes = passes_before(limit.comparison, @lines[limit.left], @lines[limit.right], passes)
  }

  if passes == 0 { return 0 }
  for (register, id) in @results { machine.registers[register] = @lines[id].at(passes - 1) }
  @passes += passes
  passes
}

// Roughly how many of the host's cycles a run of this many passes takes.
pub fn Plan.time_for(self, _passes: Int) -> Int { 50 + 5 * @setup.size + 10 * @limits.size }

// Adds what has run since this was last called.
pub fn Plan.move_tally(edit self, edit tally: Tally) { tally.add(@pass, replace(edit @passes, 0)) }

pub inline fn Line.at(self, pass: Int) -> Word { @start +% (Word.wrap(pass) *% @stride) }

inline fn line_from(op: LineOp, lines: [Line], machine: Machine) -> Line {
  match op {
    :register(register) => Line { start: machine.registers[register] }
    :add(a, b) => each_part(lines[a], lines[b], (x, y) => x +% y)
    :subtract(a, b) => each_part(lines[a], lines[b], (x, y) => x -% y)
    :scale(a, factor) => each_part(lines[a], lines[a], (x, _) => x *% lines[factor].start)
    :shift(a, count) => each_part(lines[a], lines[a], (x, _) => x <<% Int(lines[count].start & 31))
    :fixed(operator, a, b) => Line { start: operator.apply(lines[a].start, lines[b].start) }
    :counter(first, step) => Line { start: lines[first].start, stride: lines[step].start }
  }
}

inline fn each_part(a: Line, b: Line, f: fn(Word, Word) -> Word) -> Line {
  Line { start: f(a.start, b.start), stride: f(a.stride, b.stride) }
}

// How many passes, up to `most`, are sure to find the comparison false. It stops early where either
// side wraps, or where two sides that mustn't be equal cross.
inline fn passes_before(comparison: Comparison, left: Line, right: Line, most: Passes) -> Passes {
  far = 1 << 32
  gap = Int(left.start) - right.start
  (low, high) = match comparison {
    :less => (0, far)
    :not_less => (-far, -1)
    :unequal => (0, 0)
    :equal => if gap > 0 { (1, far) } else { (-far, -1) }
  }

  passes = passes_within(gap, Int(left.stride) - right.stride, low, high, most)
  before_wrap(right, before_wrap(left, passes))
}

inline fn before_wrap(line: Line, most: Passes) -> Passes {
  passes_within(line.start, line.stride, Word.min_value(), Word.max_value(), most)
}

// How many passes, up to `most`, keep start + n × stride from `low` to `high`.
inline fn passes_within(start: Int, stride: Int, low: Int, high: Int, most: Passes) -> Passes {
  if most == 0 or start < low or start > high { return 0 }
  last = start + (most - 1) * stride
  if low <= last <= high { return most }
  Passes((if last > high { high - start } else { low - start }) / stride + 1)
}
