// The ops that orders are packed into, and the loop that runs them. Choosing what to do next takes
// about as long as an op does, so the common ones are chosen two at a time.
import ./alu { Cell }
import ./instruction { Register, Word }
import ./machine { Memory, Registers }
import ./orders { Kind, Order, Running, is_among, runs_in_turn }
import ./tally { Tally }
import ./timing { Cost, total }
import ./trace { Exit, Live }

// This many of the first kinds can be in a pair.
const common_kinds = 21

// An order, with the number of its door in place of its own if it has an exit.
data PackedOp {
  kind: Kind,
  dest: Register,
  left: Register,
  right: Register,
  number: Word,
  order: ProofOnly<Order>,
}

// An order's exit and number, and how often it has been taken or its test has been true.
pub data Door { exit: Exit, expected: Word, uses: Int = 0 }

// Two ops, or just the first if `code` is `alone`.
pub type Pair { code: u16, first: PackedOp, second: PackedOp }
  claim @code == alone
    or (max(Int(@first.kind), Int(@second.kind)) < common_kinds
      and @code == Int(@first.kind) * common_kinds + Int(@second.kind))

const alone = u16(common_kinds * common_kinds)

inline fn code_of(first: Kind, second: Kind) -> u16 { u16(Int(first) * common_kinds + Int(second)) }

spec fn PackedOp.is_linked(self, doors: [Door]) -> Bool {
  Order { kind, dest, left, right, number, exit } = @order
  (@kind, @dest, @left, @right) == (kind, dest, left, right)
    and if kind.has_exit() {
      0 <= @number < doors.size
        and doors[@number].exit == exit
        and doors[@number].expected == number
    } else {
      @number == number
    }
}

pub spec fn Pair.is_linked(self, doors: [Door]) -> Bool {
  @first.is_linked(doors) and @second.is_linked(doors)
}

spec fn Pair.orders(self) -> [Order] {
  if @code == alone { [@first.order] } else { [@first.order, @second.order] }
}

pub spec fn orders_in(pairs: [Pair]) -> [Order] { pairs.flat_map(pair => pair.orders()) }

// The doors that were there still are, however often they've been used.
pub spec fn keeps_doors(before: [Door], after: [Door]) -> Bool {
  before.size <= after.size and every at in 0..before.size {
    after[at].exit == before[at].exit and after[at].expected == before[at].expected
  }
}

spec fn costs_of(doors: [Door]) -> [Cost] {
  doors.map(door => door.exit.tally.cost().times(door.uses))
}

// What the doors have counted.
pub spec fn counted(doors: [Door]) -> Cost {
  opaque

  total(costs_of(doors))
}

pub fn pairs_for(orders: [Order], edit doors: List<Door>) -> List<Pair> {
  claim orders_in(result) == orders and every pair in result { pair.is_linked(doors) }
  claim keeps_doors(old doors, doors) and counted(doors) == counted(old doors)

  var pairs = List<Pair>(), at = 0
  while at < orders.size {
    first = op_for(orders[at], edit doors)
    if orders.get(at + 1) is some(next) and max(Int(first.kind), Int(next.kind)) < common_kinds {
      second = op_for(next, edit doors)
      pairs.push(Pair { code: code_of(first.kind, second.kind), first, second })
      at += 2
    } else {
      pairs.push(Pair { code: alone, first, second: first })
      at += 1
    }
  }

  pairs
}

fn op_for(order: Order, edit doors: List<Door>) -> PackedOp {
  claim result.order == order and result.is_linked(doors)
  claim keeps_doors(old doors, doors) and counted(doors) == counted(old doors)

  Order { kind, dest, left, right, number, exit } = order
  op = PackedOp { kind, dest, left, right, number, order: proof_only(order) }
  if not kind.has_exit() { return op }

  doors.push(Door { exit, expected: number })
  PackedOp { ..op, number: Word(doors.size - 1) }
}

// Returns what the doors have counted, and starts them again from nothing.
pub fn take_counts(edit doors: [Door]) -> Tally {
  claim result.cost() == counted(old doors)
    and counted(doors) == Cost {}
    and keeps_doors(old doors, doors)

  var tally = Tally {}
  for at in 0..doors.size {
    spec before = doors
    tally.add(doors[at].exit.tally, doors[at].uses)
    doors[at].uses = 0
    proof timing.total_after_change(costs_of(before), costs_of(doors), at)
  }

  proof timing.total_with_zeros([], costs_of(doors))
  tally
}

type Next = goes_on | left(door: Word) | faulted

// `base` is what the run has cost, apart from what the doors have counted.
pub spec fn running(
  mask: Word,
  doors: [Door],
  r: Registers,
  memory: Memory,
  base: Cost,
) -> Running {
  live = Live { registers: r, memory, cost: base.plus(counted(doors)), ending: :going }
  Running { live, is_on: mask != 0 }
}

// The ops have done what their orders would, though a door that they leave by isn't yet counted.
spec fn Next.is_like(self, wanted: Running, now: Running, mask: Word, doors: [Door]) -> Bool {
  match self {
    :goes_on => now == wanted and (mask == 0 or mask == -1)
    :left(door) => 0 <= door < doors.size and now.live.leave(doors[door].exit) == wanted.live
    :faulted => true
  }
}

// Runs a trace. Returns the door that it left by, or none for a fault.
pub inline fn run(
  pairs: [Pair],
  edit doors: [Door],
  edit r: Registers,
  edit memory: Memory,
  base: ProofOnly<Cost>,
) -> Word? {
  proved require every pair in pairs { pair.is_linked(doors) }
  spec wanted = running(0, old doors, old r, old memory, base).orders(orders_in(pairs))
  claim keeps_doors(old doors, doors)
  claim if result is some(door) {
    0 <= door < doors.size
      and running(0, doors, r, memory, base).live.leave(doors[door].exit) == wanted.live
  }

  var mask = Word(0)  // All ones while it's on.
  for at, pair in pairs {
    invariant running(mask, doors, r, memory, base).orders(orders_in(pairs[at..])) == wanted

    proof {
      prove orders_in(pairs[at..]) == pair.orders() + orders_in(pairs[at + 1..])
      runs_in_turn(pair.orders(), orders_in(pairs[at + 1..]))
      runs_pair(running(mask, doors, r, memory, base), pair)
    }

    match run_pair(pair, edit mask, edit doors, edit r, edit memory, base) {
      :goes_on => {}
      :left(door) => return door
      :faulted => return none
    }
  }

  panic("every trace ends with a leave")
}

spec fn Pair.after(self, run: Running) -> Running {
  if @code == alone {
    run.order(@first.order)
  } else {
    run.order(@first.order).order(@second.order)
  }
}

proof fn runs_pair(run: Running, pair: Pair) { claim run.orders(pair.orders()) == pair.after(run) }

inline fn run_pair(
  pair: Pair,
  edit mask: Word,
  edit doors: [Door],
  edit r: Registers,
  edit memory: Memory,
  base: ProofOnly<Cost>,
) -> Next {
  proved require pair.is_linked(doors), mask == 0 or mask == -1
  spec wanted = pair.after(running(old mask, old doors, old r, old memory, base))
  claim keeps_doors(old doors, doors)
  claim result.is_like(wanted, running(mask, doors, r, memory, base), mask, doors)

  // The compiler makes these tests of `code` into one jump, to code that's just for the two kinds.
  with_common_kinds(
    first => run_if_first(first, pair, edit mask, edit doors, edit r, edit memory, base)
  ) else run_op(pair.first.kind, pair.first, edit mask, edit doors, edit r, edit memory, base)
}

// Runs a pair of two ops if the first is of this kind. Otherwise it returns none.
inline fn run_if_first(
  first: Kind,
  pair: Pair,
  edit mask: Word,
  edit doors: [Door],
  edit r: Registers,
  edit memory: Memory,
  base: ProofOnly<Cost>,
) -> Next? {
  proved require pair.is_linked(doors), mask == 0 or mask == -1, Int(first) < common_kinds
  spec wanted = pair.after(running(old mask, old doors, old r, old memory, base))
  claim (result is none) == (pair.code == alone or pair.first.kind != first)
  claim if result is some(next) {
    keeps_doors(old doors, doors)
      and next.is_like(wanted, running(mask, doors, r, memory, base), mask, doors)
  } else {
    mask == old mask and doors == old doors and r == old r and memory == old memory
  }

  with_common_kinds(second => {
    if pair.code != code_of(first, second) { return none }
    run_both(first, second, pair, edit mask, edit doors, edit r, edit memory, base)
  })
}

inline fn run_both(
  first: Kind,
  second: Kind,
  pair: Pair,
  edit mask: Word,
  edit doors: [Door],
  edit r: Registers,
  edit memory: Memory,
  base: ProofOnly<Cost>,
) -> Next {
  proved require pair.is_linked(doors), mask == 0 or mask == -1
  proved require pair.code != alone, first == pair.first.kind, second == pair.second.kind
  spec wanted = pair.after(running(old mask, old doors, old r, old memory, base))
  claim keeps_doors(old doors, doors)
  claim result.is_like(wanted, running(mask, doors, r, memory, base), mask, doors)

  next = run_op(first, pair.first, edit mask, edit doors, edit r, edit memory, base)
  if next is not :goes_on { return next }
  run_op(second, pair.second, edit mask, edit doors, edit r, edit memory, base)
}

// Tries each in turn until one gives an answer. Keep its `inline`, though check warns that it's too
// large: an optimized build still inlines it, and without that a trace runs 40 times as slowly.
// test/speed.sh would notice.
inline fn with_common_kinds(attempt: fn(Kind) -> Next?) -> Next? {
  attempt(:add)
    else attempt(:subtract)
    else attempt(:multiply)
    else attempt(:bit_and)
    else attempt(:shift_left)
    else attempt(:shift_right)
    else attempt(:add_number)
    else attempt(:load)
    else attempt(:store)
    else attempt(:add_if)
    else attempt(:subtract_if)
    else attempt(:add_number_if)
    else attempt(:store_if)
    else attempt(:test_less)
    else attempt(:test_not_less)
    else attempt(:leave_if_equal)
    else attempt(:leave_if_unequal)
    else attempt(:leave_if_less)
    else attempt(:leave_if_not_less)
    else attempt(:leave_unless_at)
    else attempt(:leave)
}

inline fn run_op(
  kind: Kind,
  op: PackedOp,
  edit mask: Word,
  edit doors: [Door],
  edit r: Registers,
  edit memory: Memory,
  base: ProofOnly<Cost>,
) -> Next {
  proved require op.is_linked(doors), kind == op.kind, mask == 0 or mask == -1
  spec wanted = running(old mask, old doors, old r, old memory, base).order(op.order)
  claim keeps_doors(old doors, doors)
  claim result.is_like(wanted, running(mask, doors, r, memory, base), mask, doors)

  match kind {
    :add => r[op.dest] = r[op.left] +% r[op.right]
    :subtract => r[op.dest] = r[op.left] -% r[op.right]
    :multiply => r[op.dest] = r[op.left] *% r[op.right]
    :bit_and => r[op.dest] = r[op.left] & r[op.right]
    :bit_or => r[op.dest] = r[op.left] | r[op.right]
    :bit_xor => r[op.dest] = r[op.left] ^ r[op.right]
    :shift_left => r[op.dest] = r[op.left] <<% Int(r[op.right] & 31)
    :shift_right => r[op.dest] = r[op.left] >> Int(r[op.right] & 31)
    :add_number => r[op.dest] = r[op.left] +% op.number
    :load => r[op.dest] = memory[cell_of(op, r) else return :faulted]
    :store => memory[cell_of(op, r) else return :faulted] = r[op.right]
    :flip => mask = ~mask
    :add_if => r[op.dest] = select(mask, r[op.left] +% r[op.right], r[op.dest])
    :subtract_if => r[op.dest] = select(mask, r[op.left] -% r[op.right], r[op.dest])
    :multiply_if => r[op.dest] = select(mask, r[op.left] *% r[op.right], r[op.dest])
    :bit_and_if => r[op.dest] = select(mask, r[op.left] & r[op.right], r[op.dest])
    :bit_or_if => r[op.dest] = select(mask, r[op.left] | r[op.right], r[op.dest])
    :bit_xor_if => r[op.dest] = select(mask, r[op.left] ^ r[op.right], r[op.dest])
    :shift_left_if => r[op.dest] = select(mask, r[op.left] <<% Int(r[op.right] & 31), r[op.dest])
    :shift_right_if => r[op.dest] = select(mask, r[op.left] >> Int(r[op.right] & 31), r[op.dest])
    :add_number_if => r[op.dest] = select(mask, r[op.left] +% op.number, r[op.dest])
    :load_if => if cell_of(op, r) is some(cell) {
      r[op.dest] = select(mask, memory[cell], r[op.dest])
    } else if mask != 0 {
      return :faulted
    }
    :store_if => if cell_of(op, r) is some(cell) {
      memory[cell] = select(mask, r[op.right], memory[cell])
    } else if mask != 0 {
      return :faulted
    }
    :test_equal => mask = count(edit doors, op.number, r[op.left] == r[op.right])
    :test_unequal => mask = count(edit doors, op.number, r[op.left] != r[op.right])
    :test_less => mask = count(edit doors, op.number, r[op.left] < r[op.right])
    :test_not_less => mask = count(edit doors, op.number, r[op.left] >= r[op.right])
    :leave_if_on => if leaves(op.dest, r[op.left], r[op.right], mask) { return :left(op.number) }
    :leave_if_equal => if r[op.left] == r[op.right] { return :left(op.number) }
    :leave_if_unequal => if r[op.left] != r[op.right] { return :left(op.number) }
    :leave_if_less => if r[op.left] < r[op.right] { return :left(op.number) }
    :leave_if_not_less => if r[op.left] >= r[op.right] { return :left(op.number) }
    :leave_unless_at => if r[op.left] != doors[op.number].expected { return :left(op.number) }
    :leave => return :left(op.number)
  }

  :goes_on
}

inline fn cell_of(op: PackedOp, r: Registers) -> Cell? { Cell.of(Int(r[op.left]) + op.number) }

inline fn leaves(outcomes: Register, left: Word, right: Word, mask: Word) -> Bool {
  claim if mask == 0 { not result }
  claim if mask == -1 { result == is_among(outcomes, left, right) }

  outcome = Int(left < right) + 2 * Int(left == right)
  Word(outcomes >> outcome) & mask & 1 != 0
}

// Counts a use of a door if this is true, and returns that as a mask.
pub inline fn count(edit doors: [Door], door: Word, is_true: Bool) -> Word {
  claim 0 <= door < doors.size and result == if is_true { -1 } else { 0 }
  claim keeps_doors(old doors, doors)
  claim counted(doors)
    == if is_true {
      counted(old doors).plus(doors[door].exit.tally.cost())
    } else {
      counted(old doors)
    }

  spec before = doors
  doors[door].uses += Int(is_true)
  proof timing.total_after_change(costs_of(before), costs_of(doors), door)
  -Word(Int(is_true))
}

// This has no branch, since it's for choices that can't be guessed.
inline fn select(mask: Word, if_on: Word, if_off: Word) -> Word {
  claim if mask == 0 { result == if_off }
  claim if mask == -1 { result == if_on }

  if_off ^ ((if_on ^ if_off) & mask)
}
