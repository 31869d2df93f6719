// Runs a loop's passes side by side, a block at a time. A *column* holds one value for each pass of
// the block, and each op works on whole columns, in vector registers.
import ./alu { Cell }
import ./graph { Operator }
import ./instruction { Word }
import ./line { Line, LineId, Passes, Place, Span }
import ./machine { Memory }
import ./trace { Comparison }

pub const block_size = 64

pub type Column = [Word; block_size]
pub type ColumnId = u32

// How many of a block's passes are wanted. The rest of each column has values of no meaning.
type Count = Int where 0 <= it <= block_size

// A mask is a column that's all ones where something is true, and 0 elsewhere. The ops from `store`
// on have lasting effects, so they come after any that can stop a pass.
pub type ColumnOp =
  | spread(to: ColumnId, LineId)
  | binary(to: ColumnId, Operator, ColumnId, ColumnId)
  | select(to: ColumnId, mask: ColumnId, ColumnId, ColumnId)
  | load(to: ColumnId, Place)
  | gather(to: ColumnId, base: ColumnId, offset: Word)  // It stops where it can't load.
  | scan(to: ColumnId, Scan, carry: LineId, ColumnId)
  | stop_if(Comparison, ColumnId, ColumnId)
  | store(Place, ColumnId)
  | add_up(to: LineId, ColumnId)
  | keep_last(to: LineId, ColumnId)
  | keep_last_where(to: LineId, mask: ColumnId, ColumnId)

// How each pass changes a variable, given its own value from a column. A scan gives the variable as
// each pass finds it, and its line carries it from block to block.
pub type Scan = add | smaller | larger | replace_where(mask: ColumnId)

// Runs up to `most` passes, and returns how many it did before one was stopped. All of its stores
// are within `written`.
pub simd fn run(
  ops: [ColumnOp],
  edit columns: [Column],
  edit lines: [Line],
  edit memory: Memory,
  written: Span,
  most: Passes,
) -> Passes {
  var done: Passes = 0
  while done < most {
    var count = Count(min(most - done, block_size))
    for op in ops {
      match op {
        :spread(to, id) => {
          Line { start, stride } = lines[id].from(done)
          columns[to] = filled_by(k => start +% (Word(k) *% stride))
        }
        :binary(to, operator, a, b) => columns[to] = binary(operator, columns[a], columns[b])
        :select(to, mask, a, b) => columns[to] = select(columns[mask], columns[a], columns[b])
        :load(to, place) => load(edit columns[to], memory, place.line(lines).from(done), count)
        :gather(to, base, offset) => {
          columns[to] = filled_by(k => columns[base][k] +% offset)
          count = gather(edit columns[to], memory, written, count)
          if count == 0 { return done }
        }
        :scan(to, how, carry, a) => {
          columns[to] = match how {
            :add => scan(:add, edit lines[carry].start, columns[a])
            :smaller => scan(:smaller, edit lines[carry].start, columns[a])
            :larger => scan(:larger, edit lines[carry].start, columns[a])
            :replace_where(mask) =>
              replace_where(columns[mask], edit lines[carry].start, columns[a])
          }
        }
        :stop_if(comparison, a, b) => {
          count = first_where(comparison, columns[a], columns[b], count)
          if count == 0 { return done }
        }
        :store(place, a) => store(edit memory, place.line(lines).from(done), columns[a], count)
        :add_up(to, a) => lines[to].start = lines[to].start +% sum(columns[a], count)
        :keep_last(to, a) => lines[to].start = columns[a][count - 1]
        :keep_last_where(to, mask, a) => {
          bits = bits_where(k => columns[mask][k] < 0) & (u64.max_value() >> (block_size - count))
          if bits != 0 { lines[to].start = columns[a][bits.bit_width() - 1] }
        }
      }
    }

    done += count
    if count < block_size { break }
  }

  done
}

inline fn filled_by(f: fn(Int) -> Word) -> Column {
  var column: Column = [0; block_size]
  for k in 0..block_size { column[k] = f(k) }
  column
}

// Each arm names its operator, so that it gets a loop of its own.
inline fn binary(operator: Operator, a: Column, b: Column) -> Column {
  match operator {
    :add => each_pair(:add, a, b)
    :subtract => each_pair(:subtract, a, b)
    :multiply => each_pair(:multiply, a, b)
    :bit_and => each_pair(:bit_and, a, b)
    :bit_or => each_pair(:bit_or, a, b)
    :bit_xor => each_pair(:bit_xor, a, b)
    :shift_left => each_pair(:shift_left, a, b)
    :shift_right => each_pair(:shift_right, a, b)
    :equal => each_pair(:equal, a, b)
    :less => each_pair(:less, a, b)
    :smaller => each_pair(:smaller, a, b)
    :larger => each_pair(:larger, a, b)
  }
}

inline fn each_pair(operator: Operator, a: Column, b: Column) -> Column {
  filled_by(k => operator.apply(a[k], b[k]))
}

inline fn select(mask: Column, a: Column, b: Column) -> Column {
  filled_by(k => if mask[k] < 0 { a[k] } else { b[k] })
}

inline fn scan(operator: Operator, edit carry: Word, values: Column) -> Column {
  var found: Column = [0; block_size], value = carry
  for k in 0..block_size {
    found[k] = value
    value = operator.apply(value, values[k])
  }

  carry = value
  found
}

inline fn replace_where(mask: Column, edit carry: Word, values: Column) -> Column {
  var found: Column = [0; block_size], value = carry
  for k in 0..block_size {
    found[k] = value
    value = (value & ~mask[k]) | (values[k] & mask[k])
  }

  carry = value
  found
}

inline fn load(edit column: Column, memory: Memory, place: Line, count: Count) {
  Line { start, stride } = place
  if stride == 1 and memory.slice(start, Int(start) + block_size) is some(words) {
    column = filled_by(k => words[k])
  } else {
    for k in 0..count { column[k] = memory[start + k * stride] }
  }
}

inline fn store(edit memory: Memory, place: Line, column: Column, count: Count) {
  Line { start, stride } = place
  if stride == 1 and count == block_size {
    edit words = memory[start..][..block_size]
    for k in 0..block_size { words[k] = column[k] }
  } else {
    for k in 0..count { memory[start + k * stride] = column[k] }
  }
}

// Replaces each address with its word, as far as the first that's outside memory, or that a store
// might be about to change.
inline fn gather(edit column: Column, memory: Memory, written: Span, count: Count) -> Count {
  for k in 0..count {
    cell = Cell.of(column[k]) else return k
    if written.low <= cell <= written.high { return k }
    column[k] = memory[cell]
  }

  count
}

// The first pass in which the comparison is true, or `count` if that comes sooner.
inline fn first_where(comparison: Comparison, a: Column, b: Column, count: Count) -> Count {
  found = match comparison {
    :equal => bits_where(k => a[k] == b[k])
    :unequal => ~bits_where(k => a[k] == b[k])
    :less => bits_where(k => a[k] < b[k])
    :not_less => ~bits_where(k => a[k] < b[k])
  }

  min(found.trailing_zeros(), count)
}

inline fn bits_where(is_set: fn(Int) -> Bool) -> u64 {
  var bits: u64 = 0
  for k in 0..block_size {
    bits |= if is_set(k) { u64(1) << k } else { 0 }
  }

  bits
}

inline fn sum(column: Column, count: Count) -> Word {
  var total = Word(0)
  for k in 0..block_size {
    total = total +% if Word(k) < Word(count) { column[k] } else { 0 }
  }

  total
}
