// What one pass of a loop computes, as formulas in the values that the pass begins with.
import ./instruction { Instruction, Op, Register, Word, register_count, zero_register }
import ./tally { Tally }
import ./trace { Choice, Comparison, Part, Step, Test, Trace }

pub type Operator =
  | add
  | subtract
  | multiply
  | bit_and
  | bit_or
  | bit_xor
  | shift_left
  | shift_right
  | equal  // These two give a mask: all ones for true, and 0 for false.
  | less
  | smaller
  | larger

pub inline fn Operator.apply(self, left: Word, right: Word) -> Word {
  match self {
    :add => left +% right
    :subtract => left -% right
    :multiply => left *% right
    :bit_and => left & right
    :bit_or => left | right
    :bit_xor => left ^ right
    :shift_left => left <<% Int(right & 31)
    :shift_right => left >> Int(right & 31)
    :equal => if left == right { -1 } else { 0 }
    :less => if left < right { -1 } else { 0 }
    :smaller => min(left, right)
    :larger => max(left, right)
  }
}

// A node's place in its graph, which is after those of the nodes that it's made from.
pub type Id = Int

// The word of memory that's `offset` past a node's value.
pub data Location { base: Id, offset: Word }

pub type Node =
  | constant(Word)
  | register(Register)
  | word(Location)  // What's there as the pass begins.
  | binary(Operator, Id, Id)
  | select(mask: Id, if_true: Id, if_false: Id)

// The pass leaves the trace if this is true.
pub data Check { comparison: Comparison, left: Id, right: Id }

pub data State { registers: [Id; register_count], written: Map<Location, Id> = Map() }

// Equal formulas are the same node, and each register's first value is the node of that number.
pub type Graph {
  pub readonly nodes: List<Node> = [],
  ids: Map<Node, Id> = Map(),
  pub readonly state: State = State { registers: [0; register_count] },  // When the pass ends.
  pub readonly checks: List<Check> = [],
  pub readonly locations: List<Location> = [],  // All that the pass might use.
  pub readonly tally: Tally,
  pub readonly extras: List<(Tally, Id)> = [],  // Each is added as often as its node is below 0.
}

pub const zero: Id = 0

pub fn Graph.new(pass: Trace) -> Graph {
  var graph = Graph { tally: pass.end.tally }
  for register in 0..register_count {
    node: Node = if register == zero_register {
      :constant(0)
    } else {
      :register(Register(register))
    }

    graph.state.registers[register] = graph.id_of(node)
  }

  for part in pass.parts { graph.add_part(part) }
  graph
}

// `mask` says when the step runs, if it's inside a choice.
fn Graph.add_step(edit self, step: Step, mask: Id?) {
  registers = @state.registers
  match step {
    :run(instruction) => @add_instruction(instruction)
    :leave_if(test, _) if mask is some(is_on) => {
      left = @binary(:bit_and, is_on, @mask_of(test))
      @checks.push(Check { comparison: :unequal, left, right: zero })
    }
    :leave_if(Test { comparison, left, right }, _) => {
      @checks.push(Check { comparison, left: registers[left], right: registers[right] })
    }
    :leave_unless_at(address, exit) => {
      right = @constant(Word(address))
      @checks.push(Check { comparison: :unequal, left: registers[exit.register], right })
    }
  }
}

fn Graph.add_part(edit self, part: Part) {
  match part {
    :step(step) => @add_step(step, none)
    :choose(choice) if choice.test.comparison is :equal | :less => @add_choice(choice)
    :choose(Choice { test, if_true, if_false, extra }) => {
      // Turning it round saves negating its mask.
      var opposite = Tally {}
      opposite.add(extra, -1)
      @tally.add(extra)
      @add_choice(Choice {
        test: test.negated(),
        if_true: if_false,
        if_false: if_true,
        extra: opposite,
      })
    }
  }
}

fn Graph.add_choice(edit self, choice: Choice) {
  mask = @mask_of(choice.test)
  match @extras.find_where(each => each.0 == choice.extra) {
    some(same) => @extras[same].1 = @binary(:add, @extras[same].1, mask)
    none => @extras.push((choice.extra, mask))
  }

  before = copy @state
  for step in choice.if_true { @add_step(step, mask) }
  if_true = replace(edit @state, before)
  for step in choice.if_false { @add_step(step, @negated(mask)) }

  for register, value in if_true.registers {
    @state.registers[register] = @select(mask, value, @state.registers[register])
  }

  // A word that only one way stores is stored by the other too, with the value that it had.
  for location in Set.of(if_true.written.keys() + @state.written.keys()) {
    value = if_true.written.get(location) else @word_at(location)
    @state.written[location] = @select(mask, value, @load(location))
  }
}

fn Graph.mask_of(edit self, test: Test) -> Id {
  (left, right) = (@state.registers[test.left], @state.registers[test.right])
  match test.comparison {
    :equal => @binary(:equal, left, right)
    :less => @binary(:less, left, right)
    :unequal | :not_less => @negated(@mask_of(test.negated()))
  }
}

fn Graph.negated(edit self, mask: Id) -> Id { @binary(:bit_xor, mask, @constant(-1)) }

fn Graph.select(edit self, mask: Id, if_true: Id, if_false: Id) -> Id {
  if if_true == if_false { return if_true }
  if @nodes[if_true] == :constant(-1) and if_false == zero { return mask }

  // A test of a flag that an earlier choice has just set is that choice's own test.
  if @nodes[mask] is :binary(:equal, flag, other)
      and @nodes[flag] is :select(earlier, a, b)
      and [a, b, other].all(id => @nodes[id] is :constant(_)) {
    (then, otherwise) =
      (if a == other { if_true } else { if_false }, if b == other { if_true } else { if_false })
    return @select(earlier, then, otherwise)
  }

  if @nodes[mask] is :binary(:less, a, b) {
    if (if_true, if_false) == (a, b) { return @binary(:smaller, a, b) }
    if (if_true, if_false) == (b, a) { return @binary(:larger, a, b) }
  }

  @id_of(:select(mask, if_true, if_false))
}

// An address can be worked out with wrapping, since one that wraps is outside memory either way.
fn Graph.location(edit self, left: Id, number: Id) -> Location {
  (base, offset) = @without_offset(@binary(:add, left, number))
  @locations.push_unique(Location { base, offset })
  Location { base, offset }
}

// Locations with different bases are taken to be different words. A plan checks that as it runs.
fn Graph.load(edit self, location: Location) -> Id {
  @state.written.get(location) else @word_at(location)
}

fn Graph.add_instruction(edit self, instruction: Instruction) {
  left = @state.registers[instruction.left]
  right = @state.registers[instruction.right]
  number = @constant(instruction.number)
  value = match instruction.op {
    :load => @load(@location(left, number))
    :store => {
      location = @location(left, number)
      @state.written[location] = right
      zero
    }
    :add_number => @binary(:add, left, number)
    else => @binary(operator_of(instruction.op) else panic("a trace doesn't run this"), left, right)
  }

  if instruction.dest != zero_register { @state.registers[instruction.dest] = value }
}

table operator_of(op: Op) -> Operator? {
  :add         => :add
  :subtract    => :subtract
  :multiply    => :multiply
  :bit_and     => :bit_and
  :bit_or      => :bit_or
  :bit_xor     => :bit_xor
  :shift_left  => :shift_left
  :shift_right => :shift_right
  else         => none
}

fn Graph.id_of(edit self, node: Node) -> Id {
  id = @ids.get_or_insert(node, @nodes.size)
  if id == @nodes.size { @nodes.push(node) }
  id
}

pub fn Graph.constant(edit self, value: Word) -> Id { @id_of(:constant(value)) }

pub fn Graph.word_at(edit self, location: Location) -> Id { @id_of(:word(location)) }

// Whether anything may need what's there as the pass begins.
pub fn Graph.reads(self, location: Location) -> Bool { @ids.has(:word(location)) }

// A sum keeps its constant outermost, so that values a constant apart can be seen to be.
pub fn Graph.binary(edit self, operator: Operator, left: Id, right: Id) -> Id {
  if @nodes[left] is :constant(a) and @nodes[right] is :constant(b) {
    return @constant(operator.apply(a, b))
  }

  if operator is not :add | :subtract { return @id_of(:binary(operator, left, right)) }

  (a, a_offset) = @without_offset(left)
  (b, b_offset) = @without_offset(right)
  base = if b == zero {
    a
  } else if operator == :add {
    if a == zero { b } else { @id_of(:binary(:add, min(a, b), max(a, b))) }
  } else {
    @id_of(:binary(:subtract, a, b))
  }

  offset = @constant(operator.apply(a_offset, b_offset))
  if offset == zero { base } else { @id_of(:binary(:add, base, offset)) }
}

// A value as another plus a constant.
pub fn Graph.without_offset(self, id: Id) -> (Id, Word) {
  match @nodes[id] {
    :constant(value) => (zero, value)
    :binary(:add, base, other) if @nodes[other] is :constant(offset) => (base, offset)
    else => (id, 0)
  }
}

// How a node depends on a variable: not at all, in the way that's being looked for, or otherwise.
type Link<T> = free | simple(T) | tangled

// If `next` is `variable` plus something that doesn't depend on it, returns that.
pub fn Graph.increase(edit self, variable: Id, next: Id) -> Id? {
  var links = List<Link<Id>>.filled(max(variable, next) + 1, :free)
  links[variable] = :simple(zero)
  for id in variable + 1..=next {
    node = @nodes[id]
    if node.inputs().all(input => links[input] is :free) { continue }
    links[id] = match node {
      :binary(operator, a, b)
        if operator is :add | :subtract and links[a] is :simple(step) and links[b] is :free =>
          :simple(@binary(operator, step, b))
      :binary(:add, a, b) if links[a] is :free and links[b] is :simple(step) => {
        :simple(@binary(:add, a, step))
      }
      :select(mask, a, b)
        if links[mask] is :free
          and links[a] is :simple(if_true)
          and links[b] is :simple(if_false) => :simple(@select(mask, if_true, if_false))
      else => :tangled
    }
  }

  if links[next] is :simple(step) { step } else { none }
}

// A variable becomes `value` where `mask` is on, and otherwise stays as it is.
pub data Replacement { mask: Id, value: Id }

// If `next` is `variable` or something that doesn't depend on it, and nor does which of the two it
// is, says how.
pub fn Graph.replacement(edit self, variable: Id, next: Id) -> Replacement? {
  always = @constant(-1)
  var links = List<Link<Replacement>>.filled(max(variable, next) + 1, :free)
  links[variable] = :simple(Replacement { mask: zero, value: zero })
  for id in variable + 1..=next {
    node = @nodes[id]
    if node.inputs().all(input => links[input] is :free) { continue }

    links[id] = :tangled
    if node is :select(mask, a, b)
        and links[mask] is :free
        and as_replacement(links[a], a, always) is some(if_true)
        and as_replacement(links[b], b, always) is some(if_false) {
      links[id] = :simple(@either(mask, if_true, if_false))
    }
  }

  as_replacement(links[next], next, always)
}

fn as_replacement(link: Link<Replacement>, id: Id, always: Id) -> Replacement? {
  match link {
    :free => Replacement { mask: always, value: id }
    :simple(replacement) => replacement
    :tangled => none
  }
}

fn Graph.either(edit self, mask: Id, if_true: Replacement, if_false: Replacement) -> Replacement {
  value = if if_true.mask == zero {
    if_false.value
  } else if if_false.mask == zero {
    if_true.value
  } else {
    @select(mask, if_true.value, if_false.value)
  }

  Replacement { mask: @select(mask, if_true.mask, if_false.mask), value }
}

// It's padded with the constant zero.
fn Node.inputs(self) -> [Id; 3] {
  match self {
    :constant(_) | :register(_) => [zero, zero, zero]
    :binary(_, a, b) => [a, b, zero]
    :select(mask, a, b) => [mask, a, b]
    :word(location) => [location.base, zero, zero]
  }
}
