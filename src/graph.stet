// What one pass of a loop computes, as formulas in the values that the pass begins with.
import ./instruction { Instruction, Op, Register, Word, register_count, zero_register }
import ./tally { Tally }
import ./trace { Comparison, Step, Trace }

pub type Operator =
  | add
  | subtract
  | multiply
  | bit_and
  | bit_or
  | bit_xor
  | shift_left
  | shift_right

pub inline fn Operator.apply(self, left: Word, right: Word) -> Word {
  match self {
    :add => left +% right
    :subtract => left -% right
    :multiply => left *% right
    :bit_and => left & right
    :bit_or => left | right
    :bit_xor => left ^ right
    :shift_left => left <<% Int(right & 31)
    :shift_right => left >> Int(right & 31)
  }
}

// A node's place in its graph, which is after those of the nodes that it's made from.
pub type Id = Int

pub type Node = constant(Word) | register(Register) | binary(Operator, Id, Id)

// The pass leaves the trace if this is true.
pub data Check { comparison: Comparison, left: Id, right: Id }

pub data State { registers: [Id; register_count] }

// The loop has something in it that keeps its passes from running together.
pub data Unfit {}

// Equal formulas are the same node, and each register's first value is the node of that number.
pub type Graph {
  pub readonly nodes: List<Node> = [],
  ids: Map<Node, Id> = Map(),
  pub readonly state: State = State { registers: [0; register_count] },  // When the pass ends.
  pub readonly checks: List<Check> = [],
  pub readonly tally: Tally,
}

pub const zero: Id = 0

pub fn Graph.new(pass: Trace) -> Graph fails Unfit {
  var graph = Graph { tally: pass.end.tally }
  for register in 0..register_count {
    node: Node = if register == zero_register {
      :constant(0)
    } else {
      :register(Register(register))
    }

    graph.state.registers[register] = graph.id_of(node)
  }

  for step in pass.steps { graph.add_step(step) }
  graph
}

fn Graph.add_step(edit self, step: Step) fails Unfit {
  registers = @state.registers
  match step {
    :run(instruction) => @add_instruction(instruction)
    :leave_if(test, _) => {
      @checks.push(Check {
        comparison: test.comparison,
        left: registers[test.left],
        right: registers[test.right],
      })
    }
    :leave_unless_at(address, exit) => {
      right = @constant(Word(address))
      @checks.push(Check { comparison: :unequal, left: registers[exit.register], right })
    }
    :choose(_) => fail Unfit {}
  }
}

fn Graph.add_instruction(edit self, instruction: Instruction) fails Unfit {
  left = @state.registers[instruction.left]
  right = @state.registers[instruction.right]
  number = @constant(instruction.number)
  value = match instruction.op {
    :add_number => @binary(:add, left, number)
    else => @binary(operator_of(instruction.op) else fail Unfit {}, left, right)
  }

  if instruction.dest != zero_register { @state.registers[instruction.dest] = value }
}

table operator_of(op: Op) -> Operator? {
  :add         => :add
  :subtract    => :subtract
  :multiply    => :multiply
  :bit_and     => :bit_and
  :bit_or      => :bit_or
  :bit_xor     => :bit_xor
  :shift_left  => :shift_left
  :shift_right => :shift_right
  else         => none
}

fn Graph.id_of(edit self, node: Node) -> Id {
  id = @ids.get_or_insert(node, @nodes.size)
  if id == @nodes.size { @nodes.push(node) }
  id
}

pub fn Graph.constant(edit self, value: Word) -> Id { @id_of(:constant(value)) }

// A sum keeps its constant outermost, so that values a constant apart can be seen to be.
pub fn Graph.binary(edit self, operator: Operator, left: Id, right: Id) -> Id {
  if @nodes[left] is :constant(a) and @nodes[right] is :constant(b) {
    return @constant(operator.apply(a, b))
  }

  if operator is not :add | :subtract { return @id_of(:binary(operator, left, right)) }

  (a, a_offset) = @without_offset(left)
  (b, b_offset) = @without_offset(right)
  base = if b == zero {
    a
  } else if operator == :add {
    if a == zero { b } else { @id_of(:binary(:add, min(a, b), max(a, b))) }
  } else {
    @id_of(:binary(:subtract, a, b))
  }

  offset = @constant(operator.apply(a_offset, b_offset))
  if offset == zero { base } else { @id_of(:binary(:add, base, offset)) }
}

// A value as another plus a constant.
pub fn Graph.without_offset(self, id: Id) -> (Id, Word) {
  match @nodes[id] {
    :constant(value) => (zero, value)
    :binary(:add, base, other) if @nodes[other] is :constant(offset) => (base, offset)
    else => (id, 0)
  }
}

// How a node depends on a variable: not at all, in the way that's being looked for, or otherwise.
type Link<T> = free | simple(T) | tangled

// If `next` is `variable` plus something that doesn't depend on it, returns that.
pub fn Graph.increase(edit self, variable: Id, next: Id) -> Id? {
  var links = List<Link<Id>>.filled(max(variable, next) + 1, :free)
  links[variable] = :simple(zero)
  for id in variable + 1..=next {
    node = @nodes[id]
    if node.inputs().all(input => links[input] is :free) { continue }
    links[id] = match node {
      :binary(operator, a, b)
        if operator is :add | :subtract and links[a] is :simple(step) and links[b] is :free =>
          :simple(@binary(operator, step, b))
      :binary(:add, a, b) if links[a] is :free and links[b] is :simple(step) => {
        :simple(@binary(:add, a, step))
      }
      else => :tangled
    }
  }

  if links[next] is :simple(step) { step } else { none }
}

// It's padded with the constant zero.
fn Node.inputs(self) -> [Id; 2] {
  match self {
    :constant(_) | :register(_) => [zero, zero]
    :binary(_, a, b) => [a, b]
  }
}
