// A *column* holds one value for each pass of a block. Each function here works on whole columns,
// in vector registers, and claims what it does to each pass.
import masks
import ./alu { Cell, memory_words }
import ./course { can_gather }
import ./formulas { Operator }
import ./instruction { Word }
import ./line { Line, Passes, Span }
import ./machine { Memory }
import ./recipe { ColumnId }
import ./trace { Comparison }

pub const block_size = 64

pub type Column = [Word; block_size]

// How many of a block's passes are wanted. The rest of each column has values of no meaning.
pub type Count = Int where 0 <= it <= block_size

inline fn filled_by(f: fn(Int) -> Word) -> Column {
  var column: Column = [0; block_size]
  for k in 0..block_size { column[k] = f(k) }
  column
}

// A line's values, from the pass `done` on.
pub inline fn spread(line: Line, done: Passes) -> Column {
  claim every k in 0..block_size { result[k] == line.in_pass(done + k) }

  Line { start, stride } = line.from(done)

  filled_by(k => start +% (Word(k) *% stride))
}

pub inline fn moved_by(column: Column, offset: Word) -> Column {
  claim every k in 0..block_size { result[k] == column[k] +% offset }

  filled_by(k => column[k] +% offset)
}

// Each arm names its operator, so that it gets a loop of its own.
pub inline fn binary(
  edit columns: [Column],
  to: Size,
  operator: Operator,
  a: ColumnId,
  b: ColumnId,
) {
  claim columns.size == old columns.size and max(to, Int(max(a, b))) < columns.size
  claim every id in 0..columns.size { id == to or columns[id] == (old columns)[id] }
  claim every k in 0..block_size {
    columns[to][k] == operator.apply((old columns)[a][k], (old columns)[b][k])
  }

  match operator {
    :add => columns[to] = each_pair(:add, columns[a], columns[b])
    :subtract => columns[to] = each_pair(:subtract, columns[a], columns[b])
    :multiply => columns[to] = each_pair(:multiply, columns[a], columns[b])
    :bit_and => columns[to] = each_pair(:bit_and, columns[a], columns[b])
    :bit_or => columns[to] = each_pair(:bit_or, columns[a], columns[b])
    :bit_xor => columns[to] = each_pair(:bit_xor, columns[a], columns[b])
    :shift_left => columns[to] = each_pair(:shift_left, columns[a], columns[b])
    :shift_right => columns[to] = each_pair(:shift_right, columns[a], columns[b])
    :equal => columns[to] = each_pair(:equal, columns[a], columns[b])
    :less => columns[to] = each_pair(:less, columns[a], columns[b])
    :smaller => columns[to] = each_pair(:smaller, columns[a], columns[b])
    :larger => columns[to] = each_pair(:larger, columns[a], columns[b])
  }
}

inline fn each_pair(operator: Operator, a: Column, b: Column) -> Column {
  claim every k in 0..block_size { result[k] == operator.apply(a[k], b[k]) }

  filled_by(k => operator.apply(a[k], b[k]))
}

pub inline fn select(mask: Column, a: Column, b: Column) -> Column {
  claim every k in 0..block_size {
    result[k] == if mask[k] < 0 { a[k] } else { b[k] }
  }

  filled_by(k => if mask[k] < 0 { a[k] } else { b[k] })
}

// The order in which it's applied makes no difference, and `neutral` changes nothing.
pub spec fn can_scan(operator: Operator, neutral: Word) -> Bool {
  match operator {
    :add => neutral == 0
    :smaller => neutral == Word.max_value()
    :larger => neutral == Word.min_value()
    else => false
  }
}

// The values from `first` up to `end`, taken together.
pub spec fn combined(
  operator: Operator,
  neutral: Word,
  values: Column,
  first: Int,
  end: Int,
) -> Word {
  decreases end

  if end <= max(first, 0) { return neutral }
  operator.apply(
    combined(operator, neutral, values, first, end - 1),
    values.get(end - 1) else neutral,
  )
}

proof fn combines(
  operator: Operator,
  neutral: Word,
  values: Column,
  first: Int,
  middle: Int,
  end: Int,
) {
  require can_scan(operator, neutral), first <= middle <= end
  decreases end - middle
  claim combined(operator, neutral, values, first, end) == operator.apply(
    combined(operator, neutral, values, middle, end),
    combined(operator, neutral, values, first, middle),
  )

  if max(middle, 0) < end { combines(operator, neutral, values, first, middle, end - 1) }
}

// Each pass has taken in this many values, ending with its own.
spec fn has_taken(
  operator: Operator,
  neutral: Word,
  values: Column,
  so_far: Column,
  size: Int,
) -> Bool {
  opaque

  every k in 0..block_size {
    so_far[k] == combined(operator, neutral, values, k + 1 - size, k + 1)
  }
}

// Each step doubles how many earlier values a pass has taken in.
pub inline fn scan(operator: Operator, neutral: Word, edit carry: Word, values: Column) -> Column {
  proved require can_scan(operator, neutral)
  claim result[0] == old carry
  claim every k in 0..block_size {
    (result.get(k + 1) else carry) == operator.apply(result[k], values[k])
  }

  var so_far = with_earlier(operator, neutral, values, 1, proof_only(values))
  so_far = with_earlier(operator, neutral, so_far, 2, proof_only(values))
  so_far = with_earlier(operator, neutral, so_far, 4, proof_only(values))
  so_far = with_earlier(operator, neutral, so_far, 8, proof_only(values))
  so_far = with_earlier(operator, neutral, so_far, 16, proof_only(values))
  so_far = with_earlier(operator, neutral, so_far, 32, proof_only(values))
  prove every k in 0..block_size { so_far[k] == combined(operator, neutral, values, 0, k + 1) } by {
    combines(operator, neutral, values, k + 1 - block_size, 0, k + 1)
  }

  from_carry(operator, neutral, edit carry, so_far, proof_only(values))
}

inline fn with_earlier(
  operator: Operator,
  neutral: Word,
  column: Column,
  gap: Int,
  values: ProofOnly<Column>,
) -> Column {
  proved require can_scan(operator, neutral),
    gap > 0,
    has_taken(operator, neutral, values, column, gap)
  claim has_taken(operator, neutral, values, result, 2 * gap)

  doubled =
    filled_by(k => operator.apply(column[k], if k >= gap { column[k - gap] } else { neutral }))
  prove every k in 0..block_size {
    doubled[k] == combined(operator, neutral, values, k + 1 - 2 * gap, k + 1)
  } by {
    unfold has_taken(operator, neutral, values, column, gap)
    combines(operator, neutral, values, k + 1 - 2 * gap, k + 1 - gap, k + 1)
  }

  doubled
}

inline fn from_carry(
  operator: Operator,
  neutral: Word,
  edit carry: Word,
  so_far: Column,
  values: ProofOnly<Column>,
) -> Column {
  proved require can_scan(operator, neutral)
  proved require every k in 0..block_size {
    so_far[k] == operator.apply(so_far.get(k - 1) else neutral, values[k])
  }

  claim result[0] == old carry
  claim every k in 0..block_size {
    (result.get(k + 1) else carry) == operator.apply(result[k], values[k])
  }

  first = carry
  carry = operator.apply(first, so_far[block_size - 1])
  filled_by(k => operator.apply(first, if k >= 1 { so_far[k - 1] } else { neutral }))
}

pub inline fn replace_where(mask: Column, edit carry: Word, values: Column) -> Column {
  claim result[0] == old carry
  claim every k in 0..block_size {
    (result.get(k + 1) else carry) == if mask[k] < 0 { values[k] } else { result[k] }
  }

  var found: Column = [0; block_size], value = carry
  for k in 0..block_size {
    invariant (if k == 0 { value } else { found[0] }) == carry
    invariant every j in 0..k {
      (if j + 1 < k { found[j + 1] } else { value })
        == if mask[j] < 0 { values[j] } else { found[j] }
    }

    found[k] = value
    value = pick(mask[k], values[k], value)
  }

  carry = value
  found
}

// This has no branch, since the mask can't be guessed.
inline fn pick(mask: Word, if_on: Word, if_off: Word) -> Word {
  claim result == if mask < 0 { if_on } else { if_off }

  is_on = mask >> 31
  (if_off & ~is_on) | (if_on & is_on)
}

// Loads the words on a line, from the pass `done` on.
pub inline fn load(edit column: Column, memory: Memory, line: Line, done: Passes) {
  claim every k in 0..block_size {
    if 0 <= line.exactly(done + k) < memory_words { column[k] == memory[line.exactly(done + k)] }
  }

  prove every k in 0..block_size {
    if 0 <= line.exactly(done + k) < memory_words {
      line.in_pass(done + k) == line.exactly(done + k)
    }
  }

  start = line.at(done)
  if line.stride == 1 and memory.slice(start, Int(start) + block_size) is some(words) {
    column = filled_by(k => words[k])
  } else {
    // Only a pass that isn't wanted can be outside memory, and any word will do for that.
    cells = spread(line, done)
    column = filled_by(k => memory[u16.wrap(cells[k])])
  }
}

// What becomes of a word when the first `count` passes each store their value on a line.
pub spec fn after_store(place: Line, column: Column, count: Int, cell: Int, word: Word) -> Word {
  decreases count

  value = column.get(count - 1) else return word
  if place.exactly(count - 1) == cell {
    value
  } else {
    after_store(place, column, count - 1, cell, word)
  }
}

pub inline fn store(edit memory: Memory, place: Line, column: Column, count: Count) {
  claim every cell in 0..memory_words {
    memory[cell] == after_store(place, column, count, cell, (old memory)[cell])
  }

  Line { start, stride } = place
  if stride == 1 and count == block_size {
    copy_row(edit memory[start..Int(start) + block_size], column)
  } else {
    store_each(edit memory, place, column, count)
  }
}

// This isn't inline, since setting up its loop would slow every block down.
fn store_each(edit memory: Memory, place: Line, column: Column, count: Count) {
  claim every cell in 0..memory_words {
    memory[cell] == after_store(place, column, count, cell, (old memory)[cell])
  }

  var cell = Int(place.start)
  for k in 0..count {
    invariant cell == place.exactly(k)

    memory[cell] = column[k]
    cell += place.stride
  }
}

inline fn copy_row(edit words: [Word], column: Column) {
  require words.size == block_size
  claim words == column

  for k in 0..block_size { words[k] = column[k] }
}

// Replaces each address with its word, as far as the first that's outside memory, or that a store
// might be about to change.
pub inline fn gather(edit column: Column, memory: Memory, written: Span, count: Count) -> Count {
  claim result <= count
  claim every k in 0..result {
    can_gather((old column)[k], written) and column[k] == memory[(old column)[k]]
  }

  for k in 0..count {
    cell = Cell.of(column[k]) else return k
    if written.low <= cell <= written.high { return k }
    column[k] = memory[cell]
  }

  count
}

// The first pass in which the comparison is true, or `count` if that comes sooner.
pub inline fn first_where(comparison: Comparison, a: Column, b: Column, count: Count) -> Count {
  claim result <= count and every k in 0..result { not comparison.is_true(a[k], b[k]) }

  found = match comparison {
    :equal => masks.bitmask_x64(k => a[k] == b[k])
    :unequal => flipped(masks.bitmask_x64(k => a[k] == b[k]))
    :less => masks.bitmask_x64(k => a[k] < b[k])
    :not_less => flipped(masks.bitmask_x64(k => a[k] < b[k]))
  }

  first_bit(found, count)
}

inline fn flipped(bits: u64) -> u64 {
  claim every k in 0..64 { has_bit(result, k) != has_bit(bits, k) } by bits

  ~bits
}

inline fn first_bit(bits: u64, count: Count) -> Count {
  claim result <= count and every k in 0..64 { k >= result or not has_bit(bits, k) }

  // A branch, unlike `min`, lets the ops after this go ahead before the answer is known.
  if bits == 0 { count } else { min(bits.trailing_zeros(), count) }
}

// The last of the first `count` passes in which the mask is on.
pub inline fn last_on(mask: Column, count: Count) -> Int? {
  require count > 0
  claim if result is some(last) { 0 <= last < count and mask[last] < 0 }
  claim every k in 0..count { mask[k] >= 0 or (result is some(last) and k <= last) }

  bits = masks.bitmask_x64(k => mask[k] < 0)
  last_bit(bits, count)
}

inline fn last_bit(bits: u64, count: Count) -> Int? {
  require count > 0
  claim if result is some(last) { 0 <= last < count and has_bit(bits, last) }
  claim every k in 0..64 {
    k >= count or not has_bit(bits, k) or (result is some(last) and k <= last)
  }

  wanted = bits & (u64.max_value() >> (block_size - count))
  if wanted == 0 { none } else { wanted.bit_width() - 1 }
}

pub inline fn sum(column: Column, count: Count) -> Word {
  claim result == combined(:add, 0, column, 0, count)

  var total = Word(0)
  for k in 0..block_size {
    invariant total == combined(:add, 0, column, 0, min(k, count))

    total = total +% if Word(k) < Word(count) { column[k] } else { 0 }
  }

  total
}
