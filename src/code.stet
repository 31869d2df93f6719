// Traces, translated to run quickly. Nothing is counted as they run but how often each exit is
// taken, and only an exit has to look up where it goes.
import ./columns { Column, block_size }
import ./instruction { Instruction, Register, Word, zero_register }
import ./loops { Loop }
import ./machine { Machine }
import ./ops { Door, Kind, Op, Pair }
import ./plan { Plan }
import ./program { Address }
import ./tally { Tally }
import ./trace { Choice, Comparison, Exit, Step, Trace }

// A loop's pass is repeated until it has this many instructions, so that it seldom takes an exit.
const unrolled_size = 64

// A block of a plan takes about as long as this many passes of its trace. If the block might be
// wasted, the loop first has to go round that often.
const min_trial_passes = 3

// Past this many ops in traces and plans, the rest of a large program is left to the plain loop.
const max_ops = 16_384

// Where in `pairs` a trace is, and where in `loops` its plan is if it has one.
data Start { pair: u16, loop_id: u16? }

pub type Code {
  pairs: List<Pair> = [],
  draft: List<Op> = [],  // The trace that's being added.
  doors: List<Door> = [],
  loops: List<Loop> = [],
  planned_ops: Int = 0,
  scratch: List<Column> = [],  // As many as any plan needs.
  starts: List<Start?>,        // By address.
}

pub fn Code.new(program_size: Size) -> Code { Code { starts: List.filled(program_size, none) } }

pub fn Code.is_full(self) -> Bool { @pairs.size + @planned_ops >= max_ops }

pub fn Code.has_trace_at(self, address: Address) -> Bool { @starts.get(address) is some(some(_)) }

pub fn Code.add(edit self, start: Address, trace: Trace, take plan: Plan?) {
  require not @is_full()

  pass = trace.end.tally
  is_loop = trace.end.target == start
  var passes = if is_loop { unrolled_size.ceil_div(pass.completed) } else { 1 }
  var loop_id: u16? = none
  if take plan is some(found) {
    if is_loop and found.can_stop_early() { passes = max(passes, min_trial_passes) }
    @scratch.grow_to(found.column_count, [0; block_size])
    @planned_ops += found.setup.size + found.ops.size
    loop_id = u16(@loops.size)
    @loops.push(Loop(found, is_traced: is_loop))
  }

  @starts[start] = Start { pair: u16(@pairs.size), loop_id }
  var before = Tally {}
  for _ in 0..passes {
    for part in trace.parts {
      match part {
        :step(step) => @add_step(step, before)
        :choose(choice) => @add_choice(choice, edit before)
      }
    }

    before.add(pass)
  }

  number = @add_door(Exit { tally: before, target: trace.end.target }, Tally {})
  @draft.push(Op { kind: :leave, number })
  ops.add_pairs(@draft, edit @pairs)
  @draft.clear()
}

fn Code.add_step(edit self, step: Step, before: Tally, is_masked: Bool = false) {
  match step {
    :run(instruction) => @add_instruction(instruction, is_masked)
    :leave_if(test, exit) => {
      kind = if is_masked { :leave_if_on } else { leave_kind(test.comparison) }
      number = @add_door(exit, before)
      dest = outcomes(test.comparison)
      @draft.push(Op { kind, dest, left: test.left, right: test.right, number })
    }
    :leave_unless_at(address, exit) => {
      number = @add_door(exit, before, Word(address))
      @draft.push(Op { kind: :leave_unless_at, left: exit.register, number })
    }
  }
}

fn Code.add_choice(edit self, choice: Choice, edit before: Tally) {
  Choice { test, if_true, if_false, extra } = choice

  // If only the false way has steps, testing for that saves a flip.
  is_negated = if_true.is_empty()
  var counted = Tally {}
  counted.add(extra, if is_negated { -1 } else { 1 })
  kind = test_kind(if is_negated { test.negated().comparison } else { test.comparison })
  number = @add_door(Exit { tally: counted, target: 0 }, Tally {})
  @draft.push(Op { kind, left: test.left, right: test.right, number })
  if is_negated { before.add(extra) }

  var without_extra = copy before
  without_extra.add(extra, -1)
  for step in if_true { @add_step(step, without_extra, is_masked: true) }
  if not is_negated and not if_false.is_empty() { @draft.push(Op { kind: :flip }) }
  for step in if_false { @add_step(step, before, is_masked: true) }
}

fn Code.add_instruction(edit self, instruction: Instruction, is_masked: Bool) {
  Instruction { op, dest, left, right, number } = instruction
  (kind, masked_kind) = kinds_of(op) else panic("a trace runs only arithmetic, loads and stores")
  @draft.push(Op { kind: if is_masked { masked_kind } else { kind }, dest, left, right, number })

  // A load of r0 is kept because it can fault, so this clears r0 again.
  if op == :load and dest == zero_register { @draft.push(Op { kind: :bit_xor }) }
}

table kinds_of(op: instruction.Op) -> (Kind, Kind)? {
  :add         => (:add, :add_if)
  :subtract    => (:subtract, :subtract_if)
  :multiply    => (:multiply, :multiply_if)
  :bit_and     => (:bit_and, :bit_and_if)
  :bit_or      => (:bit_or, :bit_or_if)
  :bit_xor     => (:bit_xor, :bit_xor_if)
  :shift_left  => (:shift_left, :shift_left_if)
  :shift_right => (:shift_right, :shift_right_if)
  :add_number  => (:add_number, :add_number_if)
  :load        => (:load, :load_if)
  :store       => (:store, :store_if)
  else         => none
}

table test_kind(comparison: Comparison) -> Kind {
  :equal    => :test_equal
  :unequal  => :test_unequal
  :less     => :test_less
  :not_less => :test_not_less
}

table leave_kind(comparison: Comparison) -> Kind {
  :equal    => :leave_if_equal
  :unequal  => :leave_if_unequal
  :less     => :leave_if_less
  :not_less => :leave_if_not_less
}

// What `leave_if_on` has in its `dest`.
table outcomes(comparison: Comparison) -> Register {
  :equal    => 0b100
  :unequal  => 0b011
  :less     => 0b010
  :not_less => 0b101
}

fn Code.add_door(edit self, exit: Exit, before: Tally, expected: Word = 0) -> Word {
  var door = Door { exit, expected }
  door.exit.tally.add(before)
  @doors.push(door)
  Word(@doors.size - 1)
}

// Goes from trace to trace for about `size` instructions, or until an address has none. Returns
// about how many it ran, or none if the program ended or faulted, which leaves the machine of no
// use.
pub fn Code.run(edit self, edit machine: Machine, size: Int) -> Int? {
  var done = 0, address = machine.next, previous: u16? = none
  while done < size {
    start = @starts[address] else break
    if start.loop_id is some(id) {
      is_looping = previous == start.pair
      done += @loops[id].try_run(edit machine, edit @scratch, size - done, is_looping)
    }

    previous = start.pair
    number =
      try ops.run(@pairs[start.pair..], edit @doors, edit machine.registers, edit machine.memory)
    edit door = @doors[number]
    door.uses += 1
    done += max(door.exit.tally.completed, 1)  // This leaves out what its choices add.
    var target = Int(door.exit.target)
    if door.exit.register != zero_register { target += machine.registers[door.exit.register] }
    if not (0 <= target < @starts.size) { return none }
    address = target
  }

  machine.next = address
  done
}

// What the traces and the plans have each run since this was last called.
pub fn Code.end_batch(edit self) -> (Tally, Tally) {
  var traced = Tally {}, planned = Tally {}
  for edit door in @doors { traced.add(door.exit.tally, replace(edit door.uses, 0)) }
  for edit each in @loops { each.end_batch(edit planned) }
  (traced, planned)
}
