// What one pass of a loop computes, as formulas in the values that the pass begins with.
import ./alu { memory_words }
import ./formulas { Formulas, Id, Location, Operator, World, zero }
import ./instruction { Instruction, Op, Word, register_count, zero_register }
import ./one_at_a_time { written }
import ./tally { Tally }
import ./timing { Cost, total }
import ./trace { Choice, Comparison, Live, Part, Step, Test, Trace }

// The pass leaves the trace if this is true.
pub data Check { comparison: Comparison, left: Id, right: Id }

pub data SymbolicState { registers: [Id; register_count], written: Map<Location, Id> = Map() }

// So many choices can share a count, which then fits in a word however many passes add to it.
pub const max_choices = 256

// What each of some choices adds when it's true. `count` is the sum of their masks.
pub data Extra { tally: Tally, count: Id, choices: Int }

pub data Graph {
  formulas: Formulas,
  state: SymbolicState,  // When the pass ends.
  checks: List<Check> = [],
  locations: List<Location> = [],  // All that the pass might use.
  tally: Tally,
  extras: List<Extra> = [],
}

// A pass that begins in this world stays on the trace and inside memory, and stores no word that it
// also uses under another name. A plan checks all that as it runs.
pub spec fn Graph.is_clean(self, w: World) -> Bool {
  opaque

  w.fits(@formulas.nodes)
    and (every check in @checks {
      not check.comparison.is_true(w.of(check.left), w.of(check.right))
    })
    and (every location in @locations { 0 <= w.cell(location) < memory_words })
    and every stored, _ in @state.written {
      every other in @locations { other == stored or w.cell(other) != w.cell(stored) }
    }
}

// A pass that began in this world has these registers and this memory.
pub spec fn SymbolicState.describes(self, w: World, live: Live) -> Bool {
  opaque

  live.ending is :going
    and (every register in 0..register_count {
      live.registers[register] == w.of(@registers[register])
    })
    and (every location, value in @written { live.memory.get(w.cell(location)) == w.of(value) })
    and every cell in 0..memory_words {
      live.memory[cell] == w.memory[cell]
        or any location, _ in @written { w.cell(location) == cell }
    }
}

pub spec fn costs_in(extras: [Extra], w: World) -> [Cost] {
  extras.map(extra => extra.tally.cost().times(-Int(w.of(extra.count))))
}

pub spec fn Graph.cost_in(self, w: World) -> Cost {
  @tally.cost().plus(total(costs_in(@extras, w)))
}

pub spec fn Graph.counts_fit(self) -> Bool {
  every w: World {
    if w.fits(@formulas.nodes) {
      every extra in @extras { 0 <= -Int(w.of(extra.count)) <= extra.choices <= max_choices }
    }
  }
}

pub spec fn start_of(w: World, cost: Cost) -> Live {
  Live { registers: w.registers, memory: w.memory, cost, ending: :going }
}

// In any clean world, it says just what the trace's pass does and costs.
pub spec fn Graph.is_for(self, pass: Trace) -> Bool {
  opaque

  @counts_fit() and every w: World {
    every cost: Cost {
      after = pass.pass(start_of(w, cost))
      if @is_clean(w) and w.registers[zero_register] == 0 {
        @state.describes(w, after) and after.cost == cost.plus(@cost_in(w))
      }
    }
  }
}

pub fn Graph.new(pass: Trace) -> Graph {
  claim result.is_for(pass)

  var registers = [0; register_count]
  for register in 0..register_count {
    invariant every at in 0..register { registers[at] == at }

    registers[register] = register
  }

  var graph = Graph {
    formulas: Formulas(),
    state: SymbolicState { registers },
    tally: pass.end.tally,
  }

  prove every w: World {
    every cost: Cost {
      if graph.is_clean(w) and w.registers[zero_register] == 0 {
        graph.state.describes(w, start_of(w, cost))
      }
    }
  }

  for at, part in pass.parts {
    invariant graph.counts_fit() and graph.lists_its_stores()
    invariant every w: World {
      every cost: Cost {
        after = start_of(w, cost).parts(pass.parts, at)
        if graph.is_clean(w) and w.registers[zero_register] == 0 {
          graph.state.describes(w, after)
            and after.cost.plus(pass.end.tally.cost()) == cost.plus(graph.cost_in(w))
        }
      }
    }

    spec earlier = graph
    graph.add_part(part)
    proof was_clean(earlier, graph)
  }

  prove every w: World {
    every live: Live {
      if graph.state.describes(w, live) {
        live.ending is :going and graph.state.describes(w, live.plus(pass.end.tally.cost()))
      }
    }
  }

  graph
}

// Takes formulas that have been added to since it was made.
pub fn Graph.adopt(edit self, take formulas: Formulas, pass: ProofOnly<Trace>) {
  require formulas.nodes.starts_with(@formulas.nodes)
  proved require @is_for(pass)
  claim @is_for(pass)

  @formulas = formulas
}

spec fn Graph.lists_its_stores(self) -> Bool {
  every location, _ in @state.written { @locations.has(location) }
}

// It asks at least as much of a world as the earlier graph did.
spec fn Graph.extends(self, earlier: Graph) -> Bool {
  @formulas.extends(earlier.formulas)
    and @lists_its_stores()
    and (every check in earlier.checks { @checks.has(check) })
    and (every location in earlier.locations { @locations.has(location) })
    and every location, _ in earlier.state.written { @state.written.has(location) }
}

proof fn was_clean(earlier: Graph, later: Graph) {
  require later.extends(earlier)
  claim every w: World {
    if later.is_clean(w) { earlier.is_clean(w) and w.fits(later.formulas.nodes) }
  }
}

spec fn Graph.counts_as(self, other: Graph) -> Bool {
  @tally == other.tally and @extras == other.extras
}

fn Graph.add_part(edit self, part: Part) {
  proved require @lists_its_stores(), @counts_fit()
  claim @extends(old self) and @counts_fit()
  claim every w: World {
    every live: Live {
      if @is_clean(w) and (old @state).describes(w, live) {
        @state.describes(w, live.part(part))
          and live.part(part).cost.plus((old self).cost_in(w)) == live.cost.plus(@cost_in(w))
      }
    }
  }

  match part {
    :step(step) => @add_step(step, none)
    :choose(Choice { test, if_true, if_false, extra }) => {
      // Turning it round saves negating its mask.
      is_turned = test.comparison is :unequal | :not_less
      spec before = self
      mask = @mask_of(if is_turned { test.negated() } else { test })
      if is_turned { @tally.add(extra) }
      @add_extra(if is_turned { extra.negated() } else { extra }, mask)
      if is_turned {
        @add_ways(mask, if_false, if_true)
      } else {
        @add_ways(mask, if_true, if_false)
      }

      prove every w: World {
        every live: Live {
          if @is_clean(w) and before.state.describes(w, live) {
            @state.describes(w, live.part(part))
              and live.part(part).cost.plus(before.cost_in(w)) == live.cost.plus(@cost_in(w))
          }
        }
      }
    }
  }
}

proof fn reads_registers(state: SymbolicState, w: World, live: Live) {
  require state.describes(w, live)
  claim live.ending is :going
  claim every register in 0..register_count {
    live.registers[register] == w.of(state.registers[register])
  }
}

spec fn Graph.is_mask(self, id: Id) -> Bool {
  every w: World {
    if w.fits(@formulas.nodes) { w.of(id) == 0 or w.of(id) == -1 }
  }
}

fn Graph.add_extra(edit self, tally: Tally, mask: Id) {
  proved require @counts_fit(), @is_mask(mask)
  claim @formulas.extends(old @formulas) and @counts_fit()
  claim identical(self, Graph { ..old self, formulas: @formulas, extras: @extras })
  claim every w: World {
    if w.fits(@formulas.nodes) {
      @cost_in(w)
        == if w.of(mask) < 0 {
          (old self).cost_in(w).plus(tally.cost())
        } else {
          (old self).cost_in(w)
        }
    }
  }

  spec earlier = @extras
  if @extras.find_where(each => each.tally == tally and each.choices < max_choices) is some(same) {
    Extra { count, choices, .. } = @extras[same]
    sum = @formulas.binary(:add, count, mask)
    @extras[same] = Extra { tally, count: sum, choices: choices + 1 }
    prove every w: World {
      if w.fits(@formulas.nodes) {
        total(costs_in(@extras, w))
          == total(costs_in(earlier, w)).plus(tally.cost().times(-Int(w.of(mask))))
      }
    } by {
      timing.total_after_change(costs_in(earlier, w), costs_in(@extras, w), same)
    }
  } else {
    @extras.push(Extra { tally, count: mask, choices: 1 })
    prove every w: World { costs_in(@extras, w)[..earlier.size] == costs_in(earlier, w) }
  }
}

fn Graph.add_ways(edit self, mask: Id, if_on: [Step], if_off: [Step]) {
  proved require @lists_its_stores(), @is_mask(mask)
  claim @extends(old self) and @counts_as(old self)
  claim every w: World {
    every live: Live {
      after = if w.of(mask) < 0 {
        live.steps(if_on, if_on.size)
      } else {
        live.steps(if_off, if_off.size)
      }

      if @is_clean(w) and (old @state).describes(w, live) {
        @state.describes(w, after) and after.cost == live.cost
      }
    }
  }

  before = copy @state
  @add_steps(if_on, mask)
  on = replace(edit @state, before)
  opposite = @negated(mask)
  @add_steps(if_off, opposite)
  @merge(mask, on)
}

// Makes the state what it is or what `on` is, as the mask says.
fn Graph.merge(edit self, mask: Id, on: SymbolicState) {
  proved require @lists_its_stores(), every location, _ in on.written { @locations.has(location) }
  claim @extends(old self) and @counts_as(old self)
  claim every location, _ in on.written { @state.written.has(location) }
  claim every w: World {
    every live: Live {
      chosen = if w.of(mask) < 0 { on } else { old @state }
      if @is_clean(w) and chosen.describes(w, live) { @state.describes(w, live) }
    }
  }

  @state = merged(edit @formulas, mask, on, @state)
}

spec fn SymbolicState.word(self, w: World, location: Location) -> Word {
  if @written.get(location) is some(value) { w.of(value) } else { w.word(w.cell(location)) }
}

fn merged(
  edit formulas: Formulas,
  mask: Id,
  on: SymbolicState,
  off: SymbolicState,
) -> SymbolicState {
  claim formulas.extends(old formulas)
  claim every location: Location {
    result.written.has(location) == (on.written.has(location) or off.written.has(location))
  }

  claim every w: World {
    chosen = if w.of(mask) < 0 { on } else { off }
    if w.fits(formulas.nodes) {
      (every at in 0..register_count { w.of(result.registers[at]) == w.of(chosen.registers[at]) })
        and every location, value in result.written { w.of(value) == chosen.word(w, location) }
    }
  }

  var registers = off.registers
  for register in 0..register_count {
    registers[register] = formulas.select(mask, on.registers[register], off.registers[register])
  }

  // A word that only one way stores is stored by the other too, with the value that it had.
  var stored = Map<Location, Id>()
  locations = on.written.keys() + off.written.keys()
  for at, location in locations {
    invariant every each: Location { stored.has(each) == locations[..at].has(each) }

    if_on = on.load(edit formulas, location)
    if_off = off.load(edit formulas, location)
    stored[location] = formulas.select(mask, if_on, if_off)
  }

  SymbolicState { registers, written: stored }
}

// Locations with different bases are taken to be different words.
fn SymbolicState.load(self, edit formulas: Formulas, location: Location) -> Id {
  claim formulas.extends(old formulas)
  claim every w: World {
    if w.fits(formulas.nodes) { w.of(result) == @word(w, location) }
  }

  @written.get(location) else formulas.id_of(:word(location))
}

fn Graph.add_steps(edit self, steps: [Step], mask: Id) {
  proved require @lists_its_stores()
  claim @extends(old self) and @counts_as(old self)
  claim every w: World {
    every live: Live {
      after = live.steps(steps, steps.size)
      if @is_clean(w) and (old @state).describes(w, live) and w.of(mask) == -1 {
        @state.describes(w, after) and after.cost == live.cost
      }
    }
  }

  for at, step in steps {
    invariant every w: World {
      every live: Live {
        after = live.steps(steps, at)
        if @is_clean(w) and (old @state).describes(w, live) and w.of(mask) == -1 {
          @state.describes(w, after) and after.cost == live.cost
        }
      }
    }

    @add_step(step, mask)
  }
}

// `mask` says when the step runs, if it's inside a choice.
fn Graph.add_step(edit self, step: Step, mask: Id?) {
  proved require @lists_its_stores()
  claim @extends(old self) and @counts_as(old self)
  claim every w: World {
    every live: Live {
      if @is_clean(w)
          and (old @state).describes(w, live)
          and (if mask is some(id) { w.of(id) == -1 } else { true }) {
        @state.describes(w, live.step(step)) and live.step(step).cost == live.cost
      }
    }
  }

  registers = @state.registers
  check = match step {
    :run(instruction) => {
      @add_instruction(instruction)

      return
    }
    :leave_if(test, _) if mask is some(is_on) => {
      is_true = @mask_of(test)
      Check { comparison: :unequal, left: @formulas.binary(:bit_and, is_on, is_true), right: zero }
    }
    :leave_if(Test { comparison, left, right }, _) => {
      Check { comparison, left: registers[left], right: registers[right] }
    }
    :leave_unless_at(address, exit) => {
      right = @formulas.constant(Word(address))
      Check { comparison: :unequal, left: registers[exit.register], right }
    }
  }

  @checks.push(check)
  prove every w: World {
    every live: Live {
      if @is_clean(w)
          and @state.describes(w, live)
          and (if mask is some(id) { w.of(id) == -1 } else { true }) {
        live.step(step) == live
      }
    }
  } by {
    reads_registers(@state, w, live)
    prove not check.comparison.is_true(w.of(check.left), w.of(check.right))
  }
}

fn Graph.mask_of(edit self, test: Test) -> Id {
  claim @formulas.extends(old @formulas)
    and identical(self, Graph { ..old self, formulas: @formulas })
  claim every w: World {
    is_true =
      test.comparison.is_true(w.of(@state.registers[test.left]), w.of(@state.registers[test.right]))
    if w.fits(@formulas.nodes) {
      w.of(result) == if is_true { -1 } else { 0 }
    }
  }

  operator: Operator = if test.comparison is :equal | :unequal { :equal } else { :less }
  mask = @formulas.binary(operator, @state.registers[test.left], @state.registers[test.right])
  if test.comparison is :equal | :less { mask } else { @negated(mask) }
}

fn Graph.negated(edit self, mask: Id) -> Id {
  claim @formulas.extends(old @formulas)
    and identical(self, Graph { ..old self, formulas: @formulas })
  claim every w: World {
    if w.fits(@formulas.nodes) and -1 <= w.of(mask) <= 0 { w.of(result) == -1 - w.of(mask) }
  }

  all_ones = @formulas.constant(-1)
  @formulas.binary(:bit_xor, mask, all_ones)
}

// An address can be worked out with wrapping, since one that wraps is outside memory either way.
fn Graph.location(edit self, left: Id, number: Word) -> Location {
  proved require @lists_its_stores()
  claim @extends(old self)
    and @counts_as(old self)
    and identical(@state, old @state)
    and @locations.has(result)
  claim every w: World {
    if w.fits(@formulas.nodes) { w.cell(result) == w.of(left) +% number }
  }

  constant = @formulas.constant(number)
  sum = @formulas.binary(:add, left, constant)
  (base, offset) = @formulas.without_offset(sum)
  @locations.push_unique(Location { base, offset })
  Location { base, offset }
}

fn Graph.add_instruction(edit self, instruction: Instruction) {
  proved require @lists_its_stores()
  claim @extends(old self) and @counts_as(old self)
  claim every w: World {
    every live: Live {
      if @is_clean(w) and (old @state).describes(w, live) {
        @state.describes(w, live.run(instruction)) and live.run(instruction).cost == live.cost
      }
    }
  }

  left = @state.registers[instruction.left]
  right = @state.registers[instruction.right]
  if instruction.op == :store {
    location = @location(left, instruction.number)
    @state.written[location] = right

    return
  }

  value = @value_of(instruction)
  if instruction.dest != zero_register { @state.registers[instruction.dest] = value }
}

// What arithmetic or a load gives.
fn Graph.value_of(edit self, instruction: Instruction) -> Id {
  proved require @lists_its_stores()
  claim @extends(old self) and @counts_as(old self) and identical(@state, old @state)
  claim every w: World {
    every live: Live {
      if @is_clean(w) and @state.describes(w, live) {
        live.run(instruction)
          == Live { ..live, registers: written(live.registers, instruction.dest, w.of(result)) }
      }
    }
  }

  left = @state.registers[instruction.left]
  if instruction.op == :load {
    location = @location(left, instruction.number)
    return @state.load(edit @formulas, location)
  }

  operator = operator_of(instruction.op) else panic("a trace doesn't run this")
  right = if instruction.op == :add_number {
    @formulas.constant(instruction.number)
  } else {
    @state.registers[instruction.right]
  }

  @formulas.binary(operator, left, right)
}

table operator_of(op: Op) -> Operator? {
  :add         => :add
  :add_number  => :add
  :subtract    => :subtract
  :multiply    => :multiply
  :bit_and     => :bit_and
  :bit_or      => :bit_or
  :bit_xor     => :bit_xor
  :shift_left  => :shift_left
  :shift_right => :shift_right
  else         => none
}
