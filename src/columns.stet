// Runs a loop's passes side by side, a block at a time. A *column* holds one value for each pass of
// the block, and each op works on whole columns, in vector registers.
import masks
import cpu/simd
import cpu/simd512
import ./alu { Cell }
import ./formulas { Operator }
import ./instruction { Word }
import ./line { Line, Passes, Span }
import ./machine { Memory }
import ./recipe { ColumnId, ColumnOp, Fold, Recipe }
import ./trace { Comparison }

pub const block_size = 64

pub type Column = [Word; block_size]

// How many of a block's passes are wanted. The rest of each column has values of no meaning.
type Count = Int where 0 <= it <= block_size

// Room for a plan to work in. `carries` takes each scan's variable from one block to the next.
pub data Scratch {
  lines: List<Line> = [],
  columns: List<Column> = [],
  carries: List<Word> = [],
  kept: List<Word> = [],
}

pub fn Scratch.make_room(edit self, recipe: Recipe) {
  @lines.grow_to(recipe.setup.size, Line {})
  @columns.grow_to(recipe.works.size, [0; block_size])
  @carries.grow_to(recipe.works.size, 0)
  @kept.grow_to(recipe.kept.size, 0)
}

// Runs up to `most` passes, and returns how many it did before one was stopped. All of its stores
// are within `written`.
pub simd fn run(
  recipe: Recipe,
  edit scratch: Scratch,
  edit memory: Memory,
  written: Span,
  most: Passes,
) -> Passes {
  simd512.enable()
  simd.enable_gathers()

  lines = scratch.lines[..]
  edit columns = scratch.columns[..]
  edit carries = scratch.carries[..]
  edit kept = scratch.kept[..]
  var done: Passes = 0
  while done < most {
    var count = Count(min(most - done, block_size))
    for to, work in recipe.works {
      count = work_out(work.op, to, lines, edit columns, edit carries, memory, written, done, count)
      if count == 0 { return done }
    }

    for at, column in recipe.stores {
      store(edit memory, recipe.writes[at].place.line(lines).from(done), columns[column], count)
    }

    for at, fold in recipe.kept {
      kept[at] =
        folded(fold, columns, if done == 0 { lines[fold.first].start } else { kept[at] }, count)
    }

    done += count
    if count < block_size { break }
  }

  done
}

// Makes the column `to`, and returns how many of the passes are still wanted.
inline fn work_out(
  op: ColumnOp,
  to: Size,
  lines: [Line],
  edit columns: [Column],
  edit carries: [Word],
  memory: Memory,
  written: Span,
  done: Passes,
  count: Count,
) -> Count {
  match op {
    :spread(id) => {
      Line { start, stride } = lines[id].from(done)
      columns[to] = filled_by(k => start +% (Word(k) *% stride))
    }
    :binary(operator, a, b) => binary(edit columns, to, operator, a, b)
    :select(mask, a, b) => columns[to] = select(columns[mask], columns[a], columns[b])
    :load(place) => load(edit columns[to], memory, place.line(lines).from(done))
    :gather(base, offset) => {
      columns[to] = filled_by(k => columns[base][k] +% offset)
      return gather(edit columns[to], memory, written, count)
    }
    :scan(Fold { how, first, column }) => {
      var carry = if done == 0 { lines[first].start } else { carries[to] }
      columns[to] = match how {
        :add => scan(:add, 0, edit carry, columns[column])
        :smaller => scan(:smaller, Word.max_value(), edit carry, columns[column])
        :larger => scan(:larger, Word.min_value(), edit carry, columns[column])
        :replace_where(mask) => replace_where(columns[mask], edit carry, columns[column])
        :replace => panic("a scan replaces only where a mask says")
      }

      carries[to] = carry
    }
    :stop_if(comparison, a, b) => return first_where(comparison, columns[a], columns[b], count)
  }

  count
}

// A fold's variable after this block.
inline fn folded(fold: Fold, columns: [Column], before: Word, count: Count) -> Word {
  values = columns[fold.column]
  match fold.how {
    :add => before +% sum(values, count)
    :replace => values[count - 1]
    :replace_where(mask) => if last_on(columns[mask], count) is some(k) {
      values[k]
    } else {
      before
    }
    :smaller | :larger => panic("a record is kept by a scan")
  }
}

inline fn last_on(mask: Column, count: Count) -> Int? {
  bits = masks.bitmask_x64(k => mask[k] < 0) & (u64.max_value() >> (block_size - count))
  if bits == 0 { none } else { bits.bit_width() - 1 }
}

inline fn filled_by(f: fn(Int) -> Word) -> Column {
  var column: Column = [0; block_size]
  for k in 0..block_size { column[k] = f(k) }
  column
}

// Each arm names its operator, so that it gets a loop of its own.
inline fn binary(edit columns: [Column], to: Size, operator: Operator, a: ColumnId, b: ColumnId) {
  match operator {
    :add => columns[to] = each_pair(:add, columns[a], columns[b])
    :subtract => columns[to] = each_pair(:subtract, columns[a], columns[b])
    :multiply => columns[to] = each_pair(:multiply, columns[a], columns[b])
    :bit_and => columns[to] = each_pair(:bit_and, columns[a], columns[b])
    :bit_or => columns[to] = each_pair(:bit_or, columns[a], columns[b])
    :bit_xor => columns[to] = each_pair(:bit_xor, columns[a], columns[b])
    :shift_left => columns[to] = each_pair(:shift_left, columns[a], columns[b])
    :shift_right => columns[to] = each_pair(:shift_right, columns[a], columns[b])
    :equal => columns[to] = each_pair(:equal, columns[a], columns[b])
    :less => columns[to] = each_pair(:less, columns[a], columns[b])
    :smaller => columns[to] = each_pair(:smaller, columns[a], columns[b])
    :larger => columns[to] = each_pair(:larger, columns[a], columns[b])
  }
}

inline fn each_pair(operator: Operator, a: Column, b: Column) -> Column {
  filled_by(k => operator.apply(a[k], b[k]))
}

inline fn select(mask: Column, a: Column, b: Column) -> Column {
  filled_by(k => if mask[k] < 0 { a[k] } else { b[k] })
}

// Each step doubles how many earlier values a pass has taken in. `neutral` changes nothing.
inline fn scan(operator: Operator, neutral: Word, edit carry: Word, values: Column) -> Column {
  var so_far = with_earlier(operator, neutral, values, 1)
  so_far = with_earlier(operator, neutral, so_far, 2)
  so_far = with_earlier(operator, neutral, so_far, 4)
  so_far = with_earlier(operator, neutral, so_far, 8)
  so_far = with_earlier(operator, neutral, so_far, 16)
  so_far = with_earlier(operator, neutral, so_far, 32)

  first = carry
  carry = operator.apply(first, so_far[block_size - 1])
  filled_by(k => operator.apply(first, if k >= 1 { so_far[k - 1] } else { neutral }))
}

inline fn with_earlier(operator: Operator, neutral: Word, column: Column, gap: Int) -> Column {
  filled_by(k => operator.apply(column[k], if k >= gap { column[k - gap] } else { neutral }))
}

inline fn replace_where(mask: Column, edit carry: Word, values: Column) -> Column {
  var found: Column = [0; block_size], value = carry
  for k in 0..block_size {
    found[k] = value
    is_on = mask[k] >> 31
    value = (value & ~is_on) | (values[k] & is_on)
  }

  carry = value
  found
}

inline fn load(edit column: Column, memory: Memory, place: Line) {
  Line { start, stride } = place
  if stride == 1 and memory.slice(start, Int(start) + block_size) is some(words) {
    column = filled_by(k => words[k])
  } else {
    // Only a pass that isn't wanted can be outside memory, and any word will do for that.
    cells = filled_by(k => start +% (Word(k) *% stride))
    column = filled_by(k => memory[u16.wrap(cells[k])])
  }
}

inline fn store(edit memory: Memory, place: Line, column: Column, count: Count) {
  Line { start, stride } = place
  if stride == 1 and count == block_size {
    edit words = memory[start..][..block_size]
    for k in 0..block_size { words[k] = column[k] }
  } else {
    for k in 0..count { memory[start + k * stride] = column[k] }
  }
}

// Replaces each address with its word, as far as the first that's outside memory, or that a store
// might be about to change.
inline fn gather(edit column: Column, memory: Memory, written: Span, count: Count) -> Count {
  for k in 0..count {
    cell = Cell.of(column[k]) else return k
    if written.low <= cell <= written.high { return k }
    column[k] = memory[cell]
  }

  count
}

// The first pass in which the comparison is true, or `count` if that comes sooner.
inline fn first_where(comparison: Comparison, a: Column, b: Column, count: Count) -> Count {
  found = match comparison {
    :equal => masks.bitmask_x64(k => a[k] == b[k])
    :unequal => ~masks.bitmask_x64(k => a[k] == b[k])
    :less => masks.bitmask_x64(k => a[k] < b[k])
    :not_less => ~masks.bitmask_x64(k => a[k] < b[k])
  }

  // A branch, unlike `min`, lets the ops after this go ahead before the answer is known.
  if found == 0 { count } else { min(found.trailing_zeros(), count) }
}

inline fn sum(column: Column, count: Count) -> Word {
  var total = Word(0)
  for k in 0..block_size {
    total = total +% if Word(k) < Word(count) { column[k] } else { 0 }
  }

  total
}
