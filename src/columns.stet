// Runs a loop's passes side by side, a block at a time. A *column* holds one value for each pass of
// the block, and each op works on whole columns, in vector registers.
import masks
import cpu/simd
import cpu/simd512
import ./alu { Cell }
import ./graph { Operator }
import ./instruction { Word }
import ./line { Line, LineId, Passes, Place, Span }
import ./machine { Memory }
import ./trace { Comparison }

pub const block_size = 64

pub type Column = [Word; block_size]
pub type ColumnId = u32

// How many of a block's passes are wanted. The rest of each column has values of no meaning.
type Count = Int where 0 <= it <= block_size

// A mask is a column that's all ones where something is true, and 0 elsewhere. The ops from `store`
// on have lasting effects, so they come after any that can stop a pass.
pub type ColumnOp =
  | spread(to: ColumnId, LineId)
  | binary(to: ColumnId, Operator, ColumnId, ColumnId)
  | select(to: ColumnId, mask: ColumnId, ColumnId, ColumnId)
  | load(to: ColumnId, Place)
  | gather(to: ColumnId, base: ColumnId, offset: Word)  // It stops where it can't load.
  | scan(to: ColumnId, Scan, carry: LineId, ColumnId)
  | stop_if(Comparison, ColumnId, ColumnId)
  | store(Place, ColumnId)
  | add_up(to: LineId, ColumnId)
  | keep_last(to: LineId, ColumnId)
  | keep_last_where(to: LineId, mask: ColumnId, ColumnId)

// How each pass changes a variable, given its own value from a column. A scan gives the variable as
// each pass finds it, and its line carries it from block to block.
pub type Scan = add | smaller | larger | replace_where(mask: ColumnId)

// Runs up to `most` passes, and returns how many it did before one was stopped. All of its stores
// are within `written`.
pub simd fn run(
  ops: [ColumnOp],
  edit columns: [Column],
  edit lines: [Line],
  edit memory: Memory,
  written: Span,
  most: Passes,
) -> Passes {
  simd512.enable()
  simd.enable_gathers()

  var done: Passes = 0
  while done < most {
    var count = Count(min(most - done, block_size))
    for op in ops {
      match op {
        :spread(to, id) => {
          Line { start, stride } = lines[id].from(done)
          columns[to] = filled_by(k => start +% (Word(k) *% stride))
        }
        :binary(to, operator, a, b) => binary(edit columns, to, operator, a, b)
        :select(to, mask, a, b) => columns[to] = select(columns[mask], columns[a], columns[b])
        :load(to, place) => load(edit columns[to], memory, place.line(lines).from(done))
        :gather(to, base, offset) => {
          columns[to] = filled_by(k => columns[base][k] +% offset)
          count = gather(edit columns[to], memory, written, count)
          if count == 0 { return done }
        }
        :scan(to, how, carry, a) => {
          columns[to] = match how {
            :add => scan(:add, 0, edit lines[carry].start, columns[a])
            :smaller => scan(:smaller, Word.max_value(), edit lines[carry].start, columns[a])
            :larger => scan(:larger, Word.min_value(), edit lines[carry].start, columns[a])
            :replace_where(mask) =>
              replace_where(columns[mask], edit lines[carry].start, columns[a])
          }
        }
        :stop_if(comparison, a, b) => {
          count = first_where(comparison, columns[a], columns[b], count)
          if count == 0 { return done }
        }
        :store(place, a) => store(edit memory, place.line(lines).from(done), columns[a], count)
        :add_up(to, a) => lines[to].start = lines[to].start +% sum(columns[a], count)
        :keep_last(to, a) => lines[to].start = columns[a][count - 1]
        :keep_last_where(to, mask, a) => {
          bits =
            masks.bitmask_x64(k => columns[mask][k] < 0) & (u64.max_value() >> (block_size - count))
          if bits != 0 { lines[to].start = columns[a][bits.bit_width() - 1] }
        }
      }
    }

    done += count
    if count < block_size { break }
  }

  done
}

inline fn filled_by(f: fn(Int) -> Word) -> Column {
  var column: Column = [0; block_size]
  for k in 0..block_size { column[k] = f(k) }
  column
}

// Each arm names its operator, so that it gets a loop of its own.
inline fn binary(
  edit columns: [Column],
  to: ColumnId,
  operator: Operator,
  a: ColumnId,
  b: ColumnId,
) {
  match operator {
    :add => columns[to] = each_pair(:add, columns[a], columns[b])
    :subtract => columns[to] = each_pair(:subtract, columns[a], columns[b])
    :multiply => columns[to] = each_pair(:multiply, columns[a], columns[b])
    :bit_and => columns[to] = each_pair(:bit_and, columns[a], columns[b])
    :bit_or => columns[to] = each_pair(:bit_or, columns[a], columns[b])
    :bit_xor => columns[to] = each_pair(:bit_xor, columns[a], columns[b])
    :shift_left => columns[to] = each_pair(:shift_left, columns[a], columns[b])
    :shift_right => columns[to] = each_pair(:shift_right, columns[a], columns[b])
    :equal => columns[to] = each_pair(:equal, columns[a], columns[b])
    :less => columns[to] = each_pair(:less, columns[a], columns[b])
    :smaller => columns[to] = each_pair(:smaller, columns[a], columns[b])
    :larger => columns[to] = each_pair(:larger, columns[a], columns[b])
  }
}

inline fn each_pair(operator: Operator, a: Column, b: Column) -> Column {
  filled_by(k => operator.apply(a[k], b[k]))
}

inline fn select(mask: Column, a: Column, b: Column) -> Column {
  filled_by(k => if mask[k] < 0 { a[k] } else { b[k] })
}

// Each step doubles how many earlier values a pass has taken in. `neutral` changes nothing.
inline fn scan(operator: Operator, neutral: Word, edit carry: Word, values: Column) -> Column {
  var so_far = with_earlier(operator, neutral, values, 1)
  so_far = with_earlier(operator, neutral, so_far, 2)
  so_far = with_earlier(operator, neutral, so_far, 4)
  so_far = with_earlier(operator, neutral, so_far, 8)
  so_far = with_earlier(operator, neutral, so_far, 16)
  so_far = with_earlier(operator, neutral, so_far, 32)

  first = carry
  carry = operator.apply(first, so_far[block_size - 1])
  filled_by(k => operator.apply(first, if k >= 1 { so_far[k - 1] } else { neutral }))
}

inline fn with_earlier(operator: Operator, neutral: Word, column: Column, gap: Int) -> Column {
  filled_by(k => operator.apply(column[k], if k >= gap { column[k - gap] } else { neutral }))
}

inline fn replace_where(mask: Column, edit carry: Word, values: Column) -> Column {
  var found: Column = [0; block_size], value = carry
  for k in 0..block_size {
    found[k] = value
    value = (value & ~mask[k]) | (values[k] & mask[k])
  }

  carry = value
  found
}

inline fn load(edit column: Column, memory: Memory, place: Line) {
  Line { start, stride } = place
  if stride == 1 and memory.slice(start, Int(start) + block_size) is some(words) {
    column = filled_by(k => words[k])
  } else {
    // Only a pass that isn't wanted can be outside memory, and any word will do for that.
    cells = filled_by(k => start +% (Word(k) *% stride))
    column = filled_by(k => memory[u16.wrap(cells[k])])
  }
}

inline fn store(edit memory: Memory, place: Line, column: Column, count: Count) {
  Line { start, stride } = place
  if stride == 1 and count == block_size {
    edit words = memory[start..][..block_size]
    for k in 0..block_size { words[k] = column[k] }
  } else {
    for k in 0..count { memory[start + k * stride] = column[k] }
  }
}

// Replaces each address with its word, as far as the first that's outside memory, or that a store
// might be about to change.
inline fn gather(edit column: Column, memory: Memory, written: Span, count: Count) -> Count {
  for k in 0..count {
    cell = Cell.of(column[k]) else return k
    if written.low <= cell <= written.high { return k }
    column[k] = memory[cell]
  }

  count
}

// The first pass in which the comparison is true, or `count` if that comes sooner.
inline fn first_where(comparison: Comparison, a: Column, b: Column, count: Count) -> Count {
  found = match comparison {
    :equal => masks.bitmask_x64(k => a[k] == b[k])
    :unequal => ~masks.bitmask_x64(k => a[k] == b[k])
    :less => masks.bitmask_x64(k => a[k] < b[k])
    :not_less => ~masks.bitmask_x64(k => a[k] < b[k])
  }

  // A branch, unlike `min`, lets the ops after this go ahead before the answer is known.
  if found == 0 { count } else { min(found.trailing_zeros(), count) }
}

inline fn sum(column: Column, count: Count) -> Word {
  var total = Word(0)
  for k in 0..block_size {
    total = total +% if Word(k) < Word(count) { column[k] } else { 0 }
  }

  total
}
