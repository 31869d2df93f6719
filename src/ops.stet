// The ops that traces are translated to, and the loop that runs them. Choosing what to do next
// takes about as long as an op does, so the common ones are chosen two at a time.
import ./alu { Cell }
import ./instruction { Register, Word, zero_register }
import ./machine { Memory, Registers }
import ./trace { Exit }

// A `test` sets the mask, and `flip` turns it over. An op that ends in `_if` does nothing while the
// mask is off, and nor does `leave_if_on`. The first `common_kinds` can be in a pair.
pub type Kind =
  | add
  | subtract
  | multiply
  | bit_and
  | shift_left
  | shift_right
  | add_number
  | load
  | store
  | add_if
  | subtract_if
  | add_number_if
  | store_if
  | test_less
  | test_not_less
  | leave_if_equal
  | leave_if_unequal
  | leave_if_less
  | leave_if_not_less
  | leave_unless_at
  | leave
  | bit_or
  | bit_xor
  | multiply_if
  | bit_and_if
  | bit_or_if
  | bit_xor_if
  | shift_left_if
  | shift_right_if
  | load_if
  | flip
  | test_equal
  | test_unequal
  | leave_if_on

const common_kinds = 21

// For a `test` or a `leave`, `number` says which door it has. For `leave_if_on`, `dest` has a bit
// for each outcome that leaves: bit 0 for greater, bit 1 for less and bit 2 for equal.
pub data Op {
  kind: Kind,
  dest: Register = zero_register,
  left: Register = zero_register,
  right: Register = zero_register,
  number: Word = 0,
}

// An exit, and how often it has been taken. `expected` is for `leave_unless_at`. A test has one
// too, that's never left by, to count how often it's true.
pub data Door { exit: Exit, expected: Word = 0, uses: Int = 0 }

// Two ops, or just the first if `code` is `alone`.
pub type Pair { code: u16, first: Op, second: Op }

const alone = u16(common_kinds * common_kinds)

inline fn code_of(first: Kind, second: Kind) -> u16 { u16(Int(first) * common_kinds + Int(second)) }

pub fn add_pairs(ops: [Op], edit pairs: List<Pair>) {
  var at = 0
  while ops.get(at) is some(first) {
    if ops.get(at + 1) is some(second) and max(Int(first.kind), Int(second.kind)) < common_kinds {
      pairs.push(Pair { code: code_of(first.kind, second.kind), first, second })
      at += 2
    } else {
      pairs.push(Pair { code: alone, first, second: first })
      at += 1
    }
  }
}

type Next = goes_on | left(door: Word) | faulted

// Runs a trace. Returns the door that it left by, or none for a fault.
pub inline fn run(
  pairs: [Pair],
  edit doors: [Door],
  edit r: Registers,
  edit memory: Memory,
) -> Word? {
  var mask = Word(0)  // All ones while it's on.
  for pair in pairs {
    // The compiler makes these tests of `code` into one jump, to code that's just for the two
    // kinds.
    paired = with_common_kinds(first => with_common_kinds(second => {
      if pair.code != code_of(first, second) { return none }
      next = run_op(first, pair.first, edit mask, edit doors, edit r, edit memory)
      if next is not :goes_on { return next }
      run_op(second, pair.second, edit mask, edit doors, edit r, edit memory)
    }))

    match paired
        else run_op(pair.first.kind, pair.first, edit mask, edit doors, edit r, edit memory) {
      :goes_on => {}
      :left(door) => return door
      :faulted => return none
    }
  }

  panic("every trace ends with a leave")
}

// Tries each in turn until one gives an answer. Keep its `inline`, though check warns that it's too
// large: the build still inlines it, and without that a trace runs 40 times as slowly.
inline fn with_common_kinds(attempt: fn(Kind) -> Next?) -> Next? {
  attempt(:add)
    else attempt(:subtract)
    else attempt(:multiply)
    else attempt(:bit_and)
    else attempt(:shift_left)
    else attempt(:shift_right)
    else attempt(:add_number)
    else attempt(:load)
    else attempt(:store)
    else attempt(:add_if)
    else attempt(:subtract_if)
    else attempt(:add_number_if)
    else attempt(:store_if)
    else attempt(:test_less)
    else attempt(:test_not_less)
    else attempt(:leave_if_equal)
    else attempt(:leave_if_unequal)
    else attempt(:leave_if_less)
    else attempt(:leave_if_not_less)
    else attempt(:leave_unless_at)
    else attempt(:leave)
}

inline fn run_op(
  kind: Kind,
  op: Op,
  edit mask: Word,
  edit doors: [Door],
  edit r: Registers,
  edit memory: Memory,
) -> Next {
  match kind {
    :add => r[op.dest] = r[op.left] +% r[op.right]
    :subtract => r[op.dest] = r[op.left] -% r[op.right]
    :multiply => r[op.dest] = r[op.left] *% r[op.right]
    :bit_and => r[op.dest] = r[op.left] & r[op.right]
    :bit_or => r[op.dest] = r[op.left] | r[op.right]
    :bit_xor => r[op.dest] = r[op.left] ^ r[op.right]
    :shift_left => r[op.dest] = r[op.left] <<% Int(r[op.right] & 31)
    :shift_right => r[op.dest] = r[op.left] >> Int(r[op.right] & 31)
    :add_number => r[op.dest] = r[op.left] +% op.number
    :load => r[op.dest] = memory[cell_of(op, r) else return :faulted]
    :store => memory[cell_of(op, r) else return :faulted] = r[op.right]
    :flip => mask = ~mask
    :add_if => r[op.dest] = select(mask, r[op.left] +% r[op.right], r[op.dest])
    :subtract_if => r[op.dest] = select(mask, r[op.left] -% r[op.right], r[op.dest])
    :multiply_if => r[op.dest] = select(mask, r[op.left] *% r[op.right], r[op.dest])
    :bit_and_if => r[op.dest] = select(mask, r[op.left] & r[op.right], r[op.dest])
    :bit_or_if => r[op.dest] = select(mask, r[op.left] | r[op.right], r[op.dest])
    :bit_xor_if => r[op.dest] = select(mask, r[op.left] ^ r[op.right], r[op.dest])
    :shift_left_if => r[op.dest] = select(mask, r[op.left] <<% Int(r[op.right] & 31), r[op.dest])
    :shift_right_if => r[op.dest] = select(mask, r[op.left] >> Int(r[op.right] & 31), r[op.dest])
    :add_number_if => r[op.dest] = select(mask, r[op.left] +% op.number, r[op.dest])
    :load_if => if cell_of(op, r) is some(cell) {
      r[op.dest] = select(mask, memory[cell], r[op.dest])
    } else if mask != 0 {
      return :faulted
    }
    :store_if => if cell_of(op, r) is some(cell) {
      memory[cell] = select(mask, r[op.right], memory[cell])
    } else if mask != 0 {
      return :faulted
    }
    :test_equal => mask = doors[op.number].count(r[op.left] == r[op.right])
    :test_unequal => mask = doors[op.number].count(r[op.left] != r[op.right])
    :test_less => mask = doors[op.number].count(r[op.left] < r[op.right])
    :test_not_less => mask = doors[op.number].count(r[op.left] >= r[op.right])
    :leave_if_on => {
      outcome = Int(r[op.left] < r[op.right]) + 2 * Int(r[op.left] == r[op.right])
      if Word(op.dest >> outcome) & mask & 1 != 0 { return :left(op.number) }
    }
    :leave_if_equal => if r[op.left] == r[op.right] { return :left(op.number) }
    :leave_if_unequal => if r[op.left] != r[op.right] { return :left(op.number) }
    :leave_if_less => if r[op.left] < r[op.right] { return :left(op.number) }
    :leave_if_not_less => if r[op.left] >= r[op.right] { return :left(op.number) }
    :leave_unless_at => if r[op.left] != doors[op.number].expected { return :left(op.number) }
    :leave => return :left(op.number)
  }

  :goes_on
}

inline fn cell_of(op: Op, r: Registers) -> Cell? { Cell.of(Int(r[op.left]) + op.number) }

// Counts a test's outcome, and returns it as a mask.
inline fn Door.count(edit self, is_true: Bool) -> Word {
  @uses += Int(is_true)
  -Word(Int(is_true))
}

// This has no branch, since it's for choices that can't be guessed.
inline fn select(mask: Word, if_on: Word, if_off: Word) -> Word {
  if_off ^ ((if_on ^ if_off) & mask)
}
