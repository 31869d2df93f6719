// Translates a trace to a straight list of orders, which ops.stet runs. Both ways of a choice are
// in the list, and a mask says which of them counts.
import ./instruction { Instruction, Register, Word, zero_register }
import ./one_at_a_time { State }
import ./program { Program }
import ./tally { Tally }
import ./trace { Choice, Comparison, Exit, Live, Part, Step, Test, Trace }

// A `test` sets the mask, and `flip` turns it over. An op that ends in `_if` does nothing while the
// mask is off, and nor does `leave_if_on`. The commonest come first.
pub type Kind =
  | add
  | subtract
  | multiply
  | bit_and
  | shift_left
  | shift_right
  | add_number
  | load
  | store
  | add_if
  | subtract_if
  | add_number_if
  | store_if
  | test_less
  | test_not_less
  | leave_if_equal
  | leave_if_unequal
  | leave_if_less
  | leave_if_not_less
  | leave_unless_at
  | leave
  | bit_or
  | bit_xor
  | multiply_if
  | bit_and_if
  | bit_or_if
  | bit_xor_if
  | shift_left_if
  | shift_right_if
  | load_if
  | flip
  | test_equal
  | test_unequal
  | leave_if_on

// Each `leave` has an exit. So does each `test`, which is never left by, but whose tally is added
// each time that it's true. For `leave_unless_at`, `number` is the address. For `leave_if_on`,
// `dest` has a bit for each outcome that leaves: bit 0 for greater, bit 1 for less and bit 2 for
// equal.
pub data Order {
  kind: Kind,
  dest: Register = zero_register,
  left: Register = zero_register,
  right: Register = zero_register,
  number: Word = 0,
  exit: Exit = Exit { tally: Tally {}, target: 0 },
}

pub fn Kind.has_exit(self) -> Bool {
  self is :test_equal | :test_unequal | :test_less | :test_not_less | :leave_if_equal
    | :leave_if_unequal | :leave_if_less | :leave_if_not_less | :leave_if_on | :leave_unless_at
    | :leave
}

// A run of some orders so far.
pub spec data Running { live: Live, is_on: Bool }

pub spec fn Running.order(self, order: Order) -> Running {
  opaque

  claim if @live.ending is not :going { result == self }

  if @live.ending is not :going { return self }

  (left, right) = (@live.registers[order.left], @live.registers[order.right])
  match order.kind {
    :add_if | :subtract_if | :multiply_if | :bit_and_if | :bit_or_if | :bit_xor_if | :shift_left_if
        | :shift_right_if | :add_number_if | :load_if | :store_if | :leave_if_on if not @is_on =>
          self
    :add | :add_if => @set(order.dest, left +% right)
    :subtract | :subtract_if => @set(order.dest, left -% right)
    :multiply | :multiply_if => @set(order.dest, left *% right)
    :bit_and | :bit_and_if => @set(order.dest, left & right)
    :bit_or | :bit_or_if => @set(order.dest, left | right)
    :bit_xor | :bit_xor_if => @set(order.dest, left ^ right)
    :shift_left | :shift_left_if => @set(order.dest, left <<% Int(right & 31))
    :shift_right | :shift_right_if => @set(order.dest, left >> Int(right & 31))
    :add_number | :add_number_if => @set(order.dest, left +% order.number)
    :load | :load_if => @load(order.dest, Int(left) + order.number)
    :store | :store_if => @store(Int(left) + order.number, right)
    :flip => Running { ..self, is_on: not @is_on }
    :test_equal => @test(left == right, order.exit)
    :test_unequal => @test(left != right, order.exit)
    :test_less => @test(left < right, order.exit)
    :test_not_less => @test(left >= right, order.exit)
    :leave_if_on => @leave_if(is_among(order.dest, left, right), order.exit)
    :leave_if_equal => @leave_if(left == right, order.exit)
    :leave_if_unequal => @leave_if(left != right, order.exit)
    :leave_if_less => @leave_if(left < right, order.exit)
    :leave_if_not_less => @leave_if(left >= right, order.exit)
    :leave_unless_at => @leave_if(left != order.number, order.exit)
    :leave => @leave_if(true, order.exit)
  }
}

pub spec fn is_among(outcomes: Register, left: Word, right: Word) -> Bool {
  bit: u8 = if left == right { 0b100 } else if left < right { 0b010 } else { 0b001 }
  outcomes & bit != 0
}

spec fn Running.set(self, register: Register, value: Word) -> Running {
  var after = self
  after.live.registers[register] = value
  after
}

spec fn Running.load(self, register: Register, place: Int) -> Running {
  if not (0 <= place < @live.memory.size) { return Running { ..self, live: @live.fault() } }
  @set(register, @live.memory[place])
}

spec fn Running.store(self, place: Int, value: Word) -> Running {
  if not (0 <= place < @live.memory.size) { return Running { ..self, live: @live.fault() } }
  var after = self
  after.live.memory[place] = value
  after
}

spec fn Running.test(self, is_true: Bool, exit: Exit) -> Running {
  Running { live: if is_true { @live.plus(exit.tally.cost()) } else { @live }, is_on: is_true }
}

spec fn Running.leave_if(self, is_true: Bool, exit: Exit) -> Running {
  if is_true { Running { ..self, live: @live.leave(exit) } } else { self }
}

pub spec fn Running.orders(self, orders: [Order]) -> Running {
  decreases orders.size
  claim if @live.ending is not :going { result == self }

  if orders.size == 0 { return self }
  @orders(orders[..orders.size - 1]).order(orders[orders.size - 1])
}

pub proof fn runs_in_turn(first: [Order], second: [Order]) {
  decreases second.size
  claim every run: Running {
    run.orders(first + second) == run.orders(first).orders(second)
  }

  if second.size > 0 { runs_in_turn(first, second[..second.size - 1]) }
}

// From this address, they always leave, and have done what the program does.
pub spec fn are_right(orders: [Order], program: Program, start: Int) -> Bool {
  opaque

  every from: State {
    every run: Running {
      end = run.orders(orders).live
      if run.live.is_right(program, from, start) {
        end.ending is not :going and end.is_right(program, from, start)
      }
    }
  }
}

// A loop's pass is repeated this many times, and any other trace is run once.
pub fn of_trace(
  trace: Trace,
  passes: Int,
  program: ProofOnly<Program>,
  start: ProofOnly<Int>,
) -> List<Order> {
  require passes >= 1
  proved require trace.is_right(program, start), passes == 1 or trace.end.target == start
  claim are_right(result, program, start)

  var orders = List<Order>(), before = Tally {}
  for pass in 0..passes {
    invariant get_to(
      orders,
      before,
      program,
      start,
      if pass == 0 { start } else { trace.end.target },
    )

    spec (earlier, was) = (orders, before)
    added = of_pass(trace, edit before)
    proof goes_round(trace, earlier, was, added, before, program, start)
    orders.extend(added)
  }

  last = Order { kind: :leave, exit: Exit { tally: before, target: trace.end.target } }
  proof ends(orders, before, last, program, start)
  orders.push(last)
  orders
}

// A run of these that hasn't left is at `end`, once `before` is added to its cost.
spec fn get_to(orders: [Order], before: Tally, program: Program, start: Int, end: Int) -> Bool {
  every from: State {
    every run: Running {
      if run.live.is_right(program, from, start) {
        run.orders(orders).live.plus(before.cost()).is_right(program, from, end)
      }
    }
  }
}

proof fn goes_round(
  trace: Trace,
  earlier: [Order],
  was: Tally,
  added: [Order],
  now: Tally,
  program: Program,
  start: Int,
) {
  require trace.is_right(program, start), get_to(earlier, was, program, start, start)
  require every run: Running {
    if is_sound(run) {
      run.orders(added).live.plus(now.cost()) == trace.pass(run.live.plus(was.cost()))
    }
  }

  claim get_to(earlier + added, now, program, start, trace.end.target)

  runs_in_turn(earlier, added)
}

proof fn ends(orders: [Order], before: Tally, last: Order, program: Program, start: Int) {
  require get_to(orders, before, program, start, last.exit.target)
  require last.kind == :leave, last.exit.tally == before, last.exit.register == zero_register
  claim are_right(orders + [last], program, start)
}

spec fn is_sound(run: Running) -> Bool {
  run.live.ending is not :going or run.live.registers[zero_register] == 0
}

// `before` is what a run has cost so far that its tests haven't counted. Each exit includes it.
fn of_pass(trace: Trace, edit before: Tally) -> List<Order> {
  claim every run: Running {
    if is_sound(run) {
      run.orders(result).live.plus(before.cost()) == trace.pass(run.live.plus((old before).cost()))
    }
  }

  var orders = List<Order>()
  for at, part in trace.parts {
    invariant every run: Running {
      if is_sound(run) {
        is_sound(run.orders(orders))
          and run.orders(orders).live.plus(before.cost())
            == run.live.plus((old before).cost()).parts(trace.parts, at)
      }
    }

    added = of_part(part, edit before)
    proof runs_in_turn(orders, added)
    orders.extend(added)
  }

  before.add(trace.end.tally)
  orders
}

fn of_part(part: Part, edit before: Tally) -> List<Order> {
  claim every run: Running {
    if is_sound(run) {
      is_sound(run.orders(result))
        and run.orders(result).live.plus(before.cost())
          == run.live.plus((old before).cost()).part(part)
    }
  }

  match part {
    :step(step) => of_step(step, before, is_masked: false)
    :choose(choice) => of_choice(choice, edit before)
  }
}

fn of_choice(choice: Choice, edit before: Tally) -> List<Order> {
  claim every run: Running {
    if is_sound(run) {
      is_sound(run.orders(result))
        and run.orders(result).live.plus(before.cost())
          == run.live.plus((old before).cost()).part(:choose(choice))
    }
  }

  Choice { test, if_true, if_false, extra } = choice

  // If only the false way has steps, testing for that saves a flip.
  if if_true.is_empty() {
    before.add(extra)
    return of_way(test.negated(), extra.negated(), if_false, before)
  }

  var without_extra = copy before
  without_extra.add(extra, -1)
  first = of_way(test, extra, if_true, without_extra)
  if if_false.is_empty() { return first }

  flip = [Order { kind: :flip }]
  second = of_masked(if_false, before)
  proof {
    runs_in_turn(first, flip)
    runs_in_turn(first + flip, second)
    runs_one(flip[0])
  }

  first + flip + second
}

// A test, and the steps to run if it's true.
fn of_way(test: Test, extra: Tally, steps: [Step], before: Tally) -> List<Order> {
  claim every run: Running {
    after = run.orders(result)
    if run.live.ending is :going and is_sound(run) {
      is_sound(after)
        and after.is_on == test.is_true(run.live.registers)
        and if after.is_on {
          after.live.plus(before.cost())
            == run.live.plus(extra.cost()).plus(before.cost()).steps(steps, steps.size)
        } else {
          after.live == run.live
        }
    }
  }

  exit = Exit { tally: extra, target: 0 }
  first = Order { kind: test_kind(test.comparison), left: test.left, right: test.right, exit }
  rest = of_masked(steps, before)
  proof {
    runs_in_turn([first], rest)
    runs_one(first)
  }

  [first] + rest
}

proof fn runs_one(order: Order) {
  claim every run: Running { run.orders([order]) == run.order(order) }
}

fn of_masked(steps: [Step], before: Tally) -> List<Order> {
  claim every run: Running {
    if is_sound(run) {
      does(
        run,
        run.orders(result),
        run.is_on,
        before,
        run.live.plus(before.cost()).steps(steps, steps.size),
      )
    }
  }

  var orders = List<Order>()
  for at, step in steps {
    invariant every run: Running {
      if is_sound(run) {
        does(
          run,
          run.orders(orders),
          run.is_on,
          before,
          run.live.plus(before.cost()).steps(steps, at),
        )
      }
    }

    added = of_step(step, before, is_masked: true)
    proof runs_in_turn(orders, added)
    orders.extend(added)
  }

  orders
}

// A run has done what's wanted if it's due to, and otherwise nothing.
spec fn does(run: Running, after: Running, is_due: Bool, before: Tally, wanted: Live) -> Bool {
  is_sound(after)
    and after.is_on == run.is_on
    and if is_due { after.live.plus(before.cost()) == wanted } else { after == run }
}

fn of_step(step: Step, before: Tally, is_masked: Bool) -> List<Order> {
  claim every run: Running {
    if is_sound(run) {
      does(
        run,
        run.orders(result),
        run.is_on or not is_masked,
        before,
        run.live.plus(before.cost()).step(step),
      )
    }
  }

  match step {
    :run(instruction) => of_instruction(instruction, proof_only(before), is_masked)
    :leave_if(Test { comparison, left, right }, exit) => {
      kind = if is_masked { :leave_if_on } else { leave_kind(comparison) }
      order = Order { kind, dest: outcomes(comparison), left, right, exit: exit.after(before) }
      prove every run: Running {
        if is_sound(run) {
          does(
            run,
            run.order(order),
            run.is_on or not is_masked,
            before,
            run.live.plus(before.cost()).step(step),
          )
        }
      } by {
        cases comparison
      }

      [order]
    }
    :leave_unless_at(address, exit) => {
      if is_masked { panic("a choice knows where each of its jrs goes") }
      number = Word(address)
      order = Order {
        kind: :leave_unless_at,
        left: exit.register,
        number,
        exit: exit.after(before),
      }

      proof runs_one(order)
      prove every run: Running {
        if is_sound(run) {
          does(run, run.order(order), true, before, run.live.plus(before.cost()).step(step))
        }
      } by {
        unfold run.order(order)
      }

      [order]
    }
  }
}

fn of_instruction(
  instruction: Instruction,
  before: ProofOnly<Tally>,
  is_masked: Bool,
) -> List<Order> {
  claim every run: Running {
    if is_sound(run) {
      does(
        run,
        run.orders(result),
        run.is_on or not is_masked,
        before,
        run.live.plus(before.cost()).step(:run(instruction)),
      )
    }
  }

  Instruction { op, dest, left, right, number } = instruction
  (kind, masked_kind) = kinds_of(op) else panic("a trace runs only arithmetic, loads and stores")
  order = Order { kind: if is_masked { masked_kind } else { kind }, dest, left, right, number }

  // A load of r0 is kept because it can fault, so this clears r0 again.
  clear = Order { kind: :bit_xor }
  is_cleared = op != :store and dest == zero_register
  spec all = if is_cleared { [order] + [clear] } else { [order] }
  prove every run: Running {
    if is_sound(run) {
      does(
        run,
        run.orders(all),
        run.is_on or not is_masked,
        before,
        run.live.plus(before.cost()).step(:run(instruction)),
      )
    }
  } by {
    runs_in_turn([order], [clear])
    runs_instruction(run, instruction, order, is_masked, before)
    clears(run.order(order))
  }

  if is_cleared { [order] + [clear] } else { [order] }
}

spec fn cleared(run: Running) -> Running {
  if run.live.ending is :going { run.set(zero_register, 0) } else { run }
}

proof fn clears(run: Running) { claim run.order(Order { kind: :bit_xor }) == cleared(run) }

proof fn runs_instruction(
  run: Running,
  instruction: Instruction,
  order: Order,
  is_masked: Bool,
  before: Tally,
) {
  require is_sound(run),
    kinds_of(instruction.op) is some(kinds)
      and order.kind == if is_masked { kinds.1 } else { kinds.0 }
  require order.dest == instruction.dest,
    order.left == instruction.left,
    order.right == instruction.right,
    order.number == instruction.number

  spec is_cleared = instruction.op != :store and instruction.dest == zero_register
  spec after = if is_cleared { cleared(run.order(order)) } else { run.order(order) }
  claim does(
    run,
    after,
    run.is_on or not is_masked,
    before,
    run.live.plus(before.cost()).step(:run(instruction)),
  )

  unfold run.order(order)
  cases instruction.op
}

table kinds_of(op: instruction.Op) -> (Kind, Kind)? {
  :add         => (:add, :add_if)
  :subtract    => (:subtract, :subtract_if)
  :multiply    => (:multiply, :multiply_if)
  :bit_and     => (:bit_and, :bit_and_if)
  :bit_or      => (:bit_or, :bit_or_if)
  :bit_xor     => (:bit_xor, :bit_xor_if)
  :shift_left  => (:shift_left, :shift_left_if)
  :shift_right => (:shift_right, :shift_right_if)
  :add_number  => (:add_number, :add_number_if)
  :load        => (:load, :load_if)
  :store       => (:store, :store_if)
  else         => none
}

table test_kind(comparison: Comparison) -> Kind {
  :equal    => :test_equal
  :unequal  => :test_unequal
  :less     => :test_less
  :not_less => :test_not_less
}

table leave_kind(comparison: Comparison) -> Kind {
  :equal    => :leave_if_equal
  :unequal  => :leave_if_unequal
  :less     => :leave_if_less
  :not_less => :leave_if_not_less
}

// What `leave_if_on` has in its `dest`.
table outcomes(comparison: Comparison) -> Register {
  :equal    => 0b100
  :unequal  => 0b011
  :less     => 0b010
  :not_less => 0b101
}
