// Formulas in the values that a pass of a loop begins with. Each simplification here is proved to
// keep a formula's value, whatever those are.
import ./instruction { Register, Word, register_count, zero_register }
import ./machine { Memory, Registers }

pub type Operator =
  | add
  | subtract
  | multiply
  | bit_and
  | bit_or
  | bit_xor
  | shift_left
  | shift_right
  | equal  // These two give a mask: all ones for true, and 0 for false.
  | less
  | smaller
  | larger

pub inline fn Operator.apply(self, left: Word, right: Word) -> Word {
  match self {
    :add => left +% right
    :subtract => left -% right
    :multiply => left *% right
    :bit_and => left & right
    :bit_or => left | right
    :bit_xor => left ^ right
    :shift_left => left <<% Int(right & 31)
    :shift_right => left >> Int(right & 31)
    :equal => if left == right { -1 } else { 0 }
    :less => if left < right { -1 } else { 0 }
    :smaller => min(left, right)
    :larger => max(left, right)
  }
}

// A node's place among the formulas, which is after those of the nodes that it's made from.
pub type Id = Int

// The word of memory that's `offset` past a node's value.
pub data Location { base: Id, offset: Word }

pub type Node =
  | constant(Word)
  | register(Register)
  | word(Location)  // What's there as the pass begins.
  | binary(Operator, Id, Id)
  | select(mask: Id, if_true: Id, if_false: Id)

// A variable becomes `value` where `mask` is on, and otherwise stays as it is.
pub data Replacement { mask: Id, value: Id }

// How one formula has been found to depend on another, which is a variable.
pub type Law =
  | adds(variable: Id, next: Id, increase: Id)
  | replaces(variable: Id, next: Id, Replacement)

// The registers and memory that a pass begins with, and a value for each node.
pub spec data World { registers: Registers, memory: Memory, values: List<Word> }

pub spec fn World.of(self, id: Id) -> Word { @values.get(id) else 0 }

pub spec fn World.cell(self, location: Location) -> Word { @of(location.base) +% location.offset }

pub spec fn World.word(self, cell: Int) -> Word { @memory.get(cell) else 0 }

pub spec fn World.work_out(self, node: Node) -> Word {
  match node {
    :constant(value) => value
    :register(register) => @registers[register]
    :word(location) => @word(@cell(location))
    :binary(operator, a, b) => operator.apply(@of(a), @of(b))
    :select(mask, a, b) => if @of(mask) < 0 { @of(a) } else { @of(b) }
  }
}

// Each node has the value that its formula gives.
pub spec fn World.fits(self, nodes: [Node]) -> Bool {
  opaque

  every id in 0..nodes.size { @of(id) == @work_out(nodes[id]) }
}

pub spec fn World.obeys(self, law: Law) -> Bool {
  match law {
    :adds(variable, next, increase) => @of(next) == @of(variable) +% @of(increase)
    :replaces(variable, next, Replacement { mask, value }) => @of(next)
      == if @of(mask) < 0 { @of(value) } else { @of(variable) }
  }
}

// Equal formulas are the same node, and each register's first value is the node of that number.
pub type Formulas {
  pub readonly nodes: List<Node>,
  ids: Map<Node, Id>,
  pub readonly laws: List<Law> = [],
}
  claim @nodes.size >= register_count
  claim every register in 0..register_count { @nodes[register] == first_value(register) }
  claim every id, node in @nodes { node.is_before(id) }
  claim every node, id in @ids { 0 <= id < @nodes.size and @nodes[id] == node }
  claim every w: World {
    if w.fits(@nodes) {
      w.of(zero) == 0 and every law in @laws { w.obeys(law) }
    }
  }

pub const zero: Id = 0

pub fn first_value(register: Int) -> Node {
  require 0 <= register < register_count

  if register == zero_register { :constant(0) } else { :register(Register(register)) }
}

pub fn Formulas.new() -> Formulas {
  var nodes = List<Node>(), ids = Map<Node, Id>()
  for register in 0..register_count {
    invariant nodes.size == register and every at in 0..register { nodes[at] == first_value(at) }
    invariant every node, id in ids { 0 <= id < nodes.size and nodes[id] == node }

    nodes.push(first_value(register))
    ids[first_value(register)] = register
  }

  Formulas { nodes, ids }
}

// What was true of the earlier formulas is still true.
pub spec fn Formulas.extends(self, earlier: Formulas) -> Bool {
  every w: World {
    if w.fits(@nodes) { w.fits(earlier.nodes) }
  }
}

pub fn Formulas.id_of(edit self, node: Node) -> Id {
  require node.is_before(@nodes.size)
  claim @extends(old self)
  claim every w: World {
    if w.fits(@nodes) { w.of(result) == w.work_out(node) }
  }

  if @ids.get(node) is some(id) { return id }

  id = @nodes.size
  @ids[node] = id
  @nodes.push(node)

  id
}

pub fn Formulas.constant(edit self, value: Word) -> Id {
  claim @extends(old self) and every w: World {
    if w.fits(@nodes) { w.of(result) == value }
  }

  @id_of(:constant(value))
}

// Whether anything may need what's there as the pass begins.
pub fn Formulas.reads(self, location: Location) -> Bool { @ids.has(:word(location)) }

// A node, with what that says of its value.
fn Formulas.node(self, id: Id) -> Node {
  claim 0 <= id < @nodes.size and result == @nodes[id]
  claim every w: World {
    if w.fits(@nodes) { w.of(id) == w.work_out(result) }
  }

  @nodes[id]
}

// A sum keeps its constant outermost, so that values a constant apart can be seen to be.
pub fn Formulas.binary(edit self, operator: Operator, left: Id, right: Id) -> Id {
  claim @extends(old self)
  claim every w: World {
    if w.fits(@nodes) { w.of(result) == operator.apply(w.of(left), w.of(right)) }
  }

  if @node(left) is :constant(a) and @node(right) is :constant(b) {
    return @constant(operator.apply(a, b))
  }

  if operator is not :add | :subtract { return @id_of(:binary(operator, left, right)) }

  (a, a_offset) = @without_offset(left)
  (b, b_offset) = @without_offset(right)
  base = if b == zero {
    a
  } else if operator == :add {
    if a == zero { b } else { @id_of(:binary(:add, min(a, b), max(a, b))) }
  } else {
    @id_of(:binary(:subtract, a, b))
  }

  prove every w: World {
    if w.fits(@nodes) { w.of(base) == operator.apply(w.of(a), w.of(b)) }
  }

  offset = @constant(operator.apply(a_offset, b_offset))
  prove every w: World {
    if w.fits(@nodes) {
      w.of(base) +% w.of(offset) == operator.apply(w.of(left), w.of(right))
    }
  }

  if offset == zero { base } else { @id_of(:binary(:add, base, offset)) }
}

// A value as another plus a constant.
pub fn Formulas.without_offset(self, id: Id) -> (Id, Word) {
  claim every w: World {
    if w.fits(@nodes) { w.of(id) == w.of(result.0) +% result.1 }
  }

  node = @node(id)
  if node is :constant(value) { return (zero, value) }
  if node is :binary(:add, base, other) and @node(other) is :constant(offset) {
    return (base, offset)
  }

  (id, 0)
}

pub fn Formulas.select(edit self, mask: Id, if_true: Id, if_false: Id) -> Id {
  claim @extends(old self)
  claim every w: World {
    if w.fits(@nodes) {
      w.of(result) == if w.of(mask) < 0 { w.of(if_true) } else { w.of(if_false) }
    }
  }

  if if_true == if_false { return if_true }
  :binary(operator, left, right) = @node(mask) else return @id_of(:select(mask, if_true, if_false))
  if operator is :equal | :less and @node(if_true) == :constant(-1) and if_false == zero {
    return mask
  }

  // A test of a flag that an earlier choice has just set is that choice's own test.
  if operator == :equal
      and @node(left) is :select(earlier, a, b)
      and @node(a) is :constant(if_earlier)
      and @node(b) is :constant(if_not)
      and @node(right) is :constant(other) {
    then = if if_earlier == other { if_true } else { if_false }
    otherwise = if if_not == other { if_true } else { if_false }
    return @select(earlier, then, otherwise)
  }

  if operator == :less and (if_true, if_false) == (left, right) {
    return @binary(:smaller, left, right)
  }

  if operator == :less and (if_true, if_false) == (right, left) {
    return @binary(:larger, left, right)
  }

  @id_of(:select(mask, if_true, if_false))
}

// How a node depends on a variable: not at all, in the way that's being looked for, or otherwise.
type Link<T> = free | simple(T) | tangled

// If `next` is `variable` plus something that doesn't depend on it, returns that, and notes the
// law.
pub fn Formulas.increase(edit self, variable: Id, next: Id) -> Id? {
  claim @extends(old self)

  var links = List<Link<Id>>.filled(max(variable, next) + 1, :free)
  links[variable] = :simple(zero)
  for id in variable + 1..=next {
    if @nodes[id].inputs().all(input => links[input] is :free) { continue }
    link = @increase_in(id, links, proof_only(variable))
    links[id] = link
  }

  :simple(step) = links[next] else return none
  @laws.push(:adds(variable, next, step))
  step
}

spec fn are_increases(nodes: [Node], variable: Id, links: [Link<Id>]) -> Bool {
  every w: World {
    if w.fits(nodes) {
      every id in 0..links.size {
        if links[id] is :simple(step) { w.obeys(:adds(variable, id, step)) }
      }
    }
  }
}

fn Formulas.increase_in(edit self, id: Id, links: [Link<Id>], variable: ProofOnly<Id>) -> Link<Id> {
  proved require are_increases(@nodes, variable, links)
  claim @extends(old self)
  claim if result is :simple(step) {
    every w: World {
      if w.fits(@nodes) { w.obeys(:adds(variable, id, step)) }
    }
  }

  match @node(id) {
    :binary(operator, a, b)
      if operator is :add | :subtract and links[a] is :simple(step) and links[b] is :free =>
        :simple(@binary(operator, step, b))
    :binary(:add, a, b) if links[a] is :free and links[b] is :simple(step) => {
      :simple(@binary(:add, a, step))
    }
    :select(mask, a, b)
      if links[mask] is :free and links[a] is :simple(if_true) and links[b] is :simple(if_false) =>
        :simple(@select(mask, if_true, if_false))
    else => :tangled
  }
}

// If `next` is `variable` or something that doesn't depend on it, and nor does which of the two it
// is, says how, and notes the law.
pub fn Formulas.replacement(edit self, variable: Id, next: Id) -> Replacement? {
  claim @extends(old self)

  always = @constant(-1)
  var links = List<Link<Replacement>>.filled(max(variable, next) + 1, :free)
  links[variable] = :simple(Replacement { mask: zero, value: zero })
  for id in variable + 1..=next {
    invariant @extends(old self) and are_replacements(@nodes, variable, links)
    invariant every w: World {
      if w.fits(@nodes) { w.of(always) == -1 }
    }

    node = @node(id)
    if node.inputs().all(input => links[input] is :free) { continue }

    var link: Link<Replacement> = :tangled
    if node is :select(mask, a, b)
        and links[mask] is :free
        and as_replacement(links[a], a, always) is some(if_true)
        and as_replacement(links[b], b, always) is some(if_false) {
      either = @either(mask, if_true, if_false)
      prove every w: World {
        if w.fits(@nodes) { w.obeys(:replaces(variable, id, either)) }
      }

      link = :simple(either)
    }

    links[id] = link
  }

  found = try as_replacement(links[next], next, always)
  @laws.push(:replaces(variable, next, found))
  found
}

spec fn are_replacements(nodes: [Node], variable: Id, links: [Link<Replacement>]) -> Bool {
  every w: World {
    if w.fits(nodes) {
      every id in 0..links.size {
        if links[id] is :simple(how) { w.obeys(:replaces(variable, id, how)) }
      }
    }
  }
}

fn as_replacement(link: Link<Replacement>, id: Id, always: Id) -> Replacement? {
  match link {
    :free => Replacement { mask: always, value: id }
    :simple(replacement) => replacement
    :tangled => none
  }
}

fn Formulas.either(
  edit self,
  mask: Id,
  if_true: Replacement,
  if_false: Replacement,
) -> Replacement {
  claim @extends(old self)
  claim every w: World {
    chosen = if w.of(mask) < 0 { if_true } else { if_false }
    if w.fits(@nodes) {
      w.of(result.mask) == w.of(chosen.mask)
        and (w.of(chosen.mask) >= 0 or w.of(result.value) == w.of(chosen.value))
    }
  }

  value = if if_true.mask == zero {
    if_false.value
  } else if if_false.mask == zero {
    if_true.value
  } else {
    @select(mask, if_true.value, if_false.value)
  }

  Replacement { mask: @select(mask, if_true.mask, if_false.mask), value }
}

// It's padded with the constant zero.
fn Node.inputs(self) -> [Id; 3] {
  match self {
    :constant(_) | :register(_) => [zero, zero, zero]
    :binary(_, a, b) => [a, b, zero]
    :select(mask, a, b) => [mask, a, b]
    :word(location) => [location.base, zero, zero]
  }
}

// Whether it's made only from nodes that come before this one.
pub fn Node.is_before(self, id: Id) -> Bool {
  match self {
    :constant(_) | :register(_) => true
    :binary(_, a, b) => a < id and b < id
    :select(mask, a, b) => mask < id and a < id and b < id
    :word(location) => location.base < id
  }
}

// The world of a pass that begins with these registers and this memory, as far as `count` nodes.
pub spec fn world_of(
  formulas: Formulas,
  registers: Registers,
  memory: Memory,
  count: Int,
) -> World {
  require 0 <= count <= formulas.nodes.size
  decreases count
  claim result.registers == registers and result.memory == memory and result.values.size == count
  claim every id in 0..count { result.of(id) == result.work_out(formulas.nodes[id]) }

  if count == 0 { return World { registers, memory, values: [] } }
  earlier = world_of(formulas, registers, memory, count - 1)
  World {
    registers,
    memory,
    values: earlier.values + [earlier.work_out(formulas.nodes[count - 1])],
  }
}
