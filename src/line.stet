// A value that changes by the same amount in each pass of a loop, such as a counter or an address.
import ./alu { memory_words }
import ./instruction { Word }
import ./trace { Comparison }

// This keeps any count of passes, times a word, well inside an Int.
pub const max_passes = 1 << 22

pub type Passes = Int where 0 <= it <= max_passes

// In pass n it's start + n × stride, wrapping at 32 bits. It's *fixed* if its stride is 0.
pub data Line { start: Word = 0, stride: Word = 0 }

// The index of a line in its plan.
pub type LineId = u32

// The words of memory that are `offset` past a line's values.
pub data Place { base: LineId, offset: Word }

pub inline fn Place.line(self, lines: [Line]) -> Line {
  Line { start: lines[@base].start +% @offset, stride: lines[@base].stride }
}

pub inline fn Line.at(self, pass: Int) -> Word {
  claim result == @in_pass(pass)

  @start +% (Word.wrap(pass) *% @stride)
}

pub spec fn Line.exactly(self, pass: Int) -> Int { @start + pass * @stride }

pub spec fn wrapped(n: Int) -> Word { Word((n + (1 << 31)).floor_mod(1 << 32) - (1 << 31)) }

pub spec fn Line.in_pass(self, pass: Int) -> Word {
  opaque

  wrapped(@exactly(pass))
}

pub proof fn steps_on(line: Line, pass: Int) {
  claim line.in_pass(pass + 1) == line.in_pass(pass) +% line.stride
  claim if pass == 0 or line.stride == 0 { line.in_pass(pass) == line.start }
}

// The same line, with this pass as its first.
pub inline fn Line.from(self, pass: Int) -> Line {
  claim result.stride == @stride and result.start == @in_pass(pass)

  Line { start: @at(pass), stride: @stride }
}

// The lowest and highest of its values.
pub data Span { low: Int, high: Int }

// It mustn't wrap in these passes.
pub inline fn Line.span(self, passes: Passes) -> Span {
  claim every pass in 0..passes { result.low <= @exactly(pass) <= result.high }

  last = @start + (passes - 1) * @stride
  Span { low: min(Int(@start), last), high: max(Int(@start), last) }
}

pub inline fn Span.overlaps(self, other: Span) -> Bool { @low <= other.high and other.low <= @high }

// How many passes, up to `most`, are sure to have no value on both lines.
pub inline fn Line.passes_apart(self, other: Line, most: Passes) -> Passes {
  claim result <= most
  claim every one in 0..result {
    every another in 0..result { @exactly(one) != other.exactly(another) }
  }

  var passes = most
  while passes > 0 and @span(passes).overlaps(other.span(passes)) { passes /= 2 }
  passes
}

// How many passes, up to `most`, keep it inside memory.
pub inline fn Line.passes_in_memory(self, most: Passes) -> Passes {
  claim result <= most and every pass in 0..result { 0 <= @exactly(pass) < memory_words }

  passes_within(@start, @stride, 0, memory_words - 1, most)
}

// How many passes, up to `most`, are sure to find the comparison false. It stops early where either
// side wraps, or where two sides that mustn't be equal cross.
pub inline fn passes_before(
  comparison: Comparison,
  left: Line,
  right: Line,
  most: Passes,
) -> Passes {
  claim result <= most
  claim every pass in 0..result {
    not comparison.is_true(left.in_pass(pass), right.in_pass(pass))
  }

  far = 1 << 32
  gap = Int(left.start) - right.start
  (low, high) = match comparison {
    :less => (0, far)
    :not_less => (-far, -1)
    :unequal => (0, 0)
    :equal => if gap > 0 { (1, far) } else { (-far, -1) }
  }

  passes = passes_within(gap, Int(left.stride) - right.stride, low, high, most)

  before_wrap(right, before_wrap(left, passes))
}

inline fn before_wrap(line: Line, most: Passes) -> Passes {
  claim result <= most and every pass in 0..result { line.in_pass(pass) == line.exactly(pass) }

  passes_within(line.start, line.stride, Word.min_value(), Word.max_value(), most)
}

// How many passes, up to `most`, keep start + n × stride from `low` to `high`.
inline fn passes_within(start: Int, stride: Int, low: Int, high: Int, most: Passes) -> Passes {
  claim result <= most and every pass in 0..result { low <= start + pass * stride <= high }

  if most == 0 or start < low or start > high { return 0 }
  last = start + (most - 1) * stride
  if low <= last <= high { return most }
  Passes((if last > high { high - start } else { low - start }) / stride + 1)
}
