// Proposes a recipe for a loop, by working out from its graph how each value varies between passes.
// This isn't proved, but what it proposes is checked before it becomes a plan.
import ./formulas { Formulas, Id, Location, Operator, Replacement, zero }
import ./graph { Check, Graph }
import ./instruction { Register, Word, register_count }
import ./line { LineId, Passes, Place }
import ./plan { Plan }
import ./proposal { Proposal }
import ./recipe { ColumnId, ColumnOp, Fold, How, Last, Limit, LineOp, Recipe, Setup, Work, Write }
import ./trace { Trace }

// Each store is checked against every other use of memory, which soon costs more than it saves.
const max_pairs = 1_024

// `stride` is none if it's only known when the plan runs.
data Linear { id: LineId, stride: Word? }

type Value = linear(Linear) | varied(ColumnId)

fn Linear.is_fixed(self) -> Bool { @stride == 0 }

fn Value.is_fixed(self) -> Bool { self is :linear(linear) and linear.is_fixed() }

// The loop has something in it that keeps its passes from running together.
type Unfit {}

type Planner {
  graph: read Graph,
  formulas: Formulas,  // The graph's, and any more that turn out to be needed.
  recipe: Recipe,
  values: Map<Id, Value?> = Map(),  // It's none for a node that's being worked out.
  spreads: Map<LineId, ColumnId> = Map(),
}

// Returns none if the loop's passes have to run one after another.
pub fn plan_for(pass: Trace) -> Plan? {
  claim if result is some(plan) { plan.trace == pass }

  Plan.checked(try propose(pass), proof_only(pass))
}

fn propose(pass: Trace) -> Proposal? {
  claim if result is some(proposal) { proposal.graph.is_for(pass) }

  var graph = Graph(pass)
  (recipe, formulas) = recipe_for(graph) catch Unfit { .. } { return none }
  graph.adopt(formulas, proof_only(pass))
  Proposal { graph, recipe }
}

fn recipe_for(graph: Graph) -> (Recipe, Formulas) fails Unfit {
  if graph.state.written.size * graph.locations.size > max_pairs { fail Unfit {} }

  var planner = Planner { graph, formulas: graph.formulas, recipe: Recipe { pass: graph.tally } }
  planner.add_checks()
  planner.add_locations()
  planner.add_stores()
  planner.add_results()
  (take planner.recipe, take planner.formulas)
}

fn Planner.add_checks(edit self) fails Unfit {
  for check in copy @graph.checks {
    Check { comparison, left, right } = check
    if @value(left) is :linear(a) and @value(right) is :linear(b) {
      @recipe.limits.push(Limit { comparison, left: a.id, right: b.id })
    } else {
      op: ColumnOp = :stop_if(comparison, @column(left), @column(right))
      _ = @work(op, zero)
    }
  }
}

// A load can fault even if nothing uses its word, so every location is checked.
fn Planner.add_locations(edit self) fails Unfit {
  for location in copy @graph.locations {
    match @value(location.base) {
      :linear(base) => @recipe.places.push(Place { base: base.id, offset: location.offset })
      :varied(_) => _ = @value(@formulas.id_of(:word(location)))
    }
  }
}

fn Planner.add_stores(edit self) fails Unfit {
  var stores = List<(Int, Write, ColumnId)>(), saves = List<Write>()
  for location, node in copy @graph.state.written {
    :linear(base) = @value(location.base) else fail Unfit {}
    write = Write { place: Place { base: base.id, offset: location.offset }, node }
    for other in copy @graph.locations { @keep_apart(location, base, other) }
    if base.is_fixed() {
      last = @last_of(node)
      @recipe.saves.push(last)
      saves.push(write)
    } else {
      // Where two stores reach the same word, the one that leads gets there in an earlier pass.
      lead = Int(location.offset) * (base.stride else 0)
      stores.push((lead, write, @column(node)))
    }
  }

  stores.sort_by(each => -each.0)
  @recipe.stores = stores.map(each => each.2)
  @recipe.writes = stores.map(each => each.1) + saves
}

// A block does its loads before its stores, so no pass may use a word that an earlier one stores.
// The exception is a word that `next_of` hands straight from one pass to the next.
fn Planner.keep_apart(edit self, stored: Location, base: Linear, other: Location) fails Unfit {
  :linear(other_base) = @value(other.base) else return  // A gather checks its own addresses.
  if other.base == stored.base and base.stride is some(stride) {
    gap = Int(stored.offset -% other.offset)
    if stride != 0 and gap % stride == 0 and gap / stride >= 2 {
      @recipe.most = Passes(min(@recipe.most, gap / stride))
    }
  } else if other != stored {
    @recipe.apart.push(
      (
        Place { base: base.id, offset: stored.offset },
        Place { base: other_base.id, offset: other.offset },
      )
    )
  } else if @formulas.reads(stored) {
    @recipe.moving.push(base.id)
  }
}

fn Planner.add_results(edit self) fails Unfit {
  for register in 0..register_count {
    last = @graph.state.registers[register]
    if last == register { continue }
    result = @last_of(last)
    @recipe.results.push((Register(register), result))
  }

  for extra in copy @graph.extras {
    first = @line(:constant(0), zero, 0).id
    total = @keep(:add, first, extra.count)
    @recipe.extras.push((extra.tally, total))
  }
}

// Where to find the node's value in the last pass.
fn Planner.last_of(edit self, id: Id) -> Last fails Unfit {
  for variable in @variables_left_as(id) {
    if variable != id and @last_without_scan(variable, id) is some(kept) { return :kept(kept) }
  }

  match @value(id) {
    :linear(linear) => :line(linear.id)
    :varied(_) => :kept(@keep(:replace, 0, id))  // It can begin from any line.
  }
}

// If only the last value of a total or a flag is wanted, it needs no column of its own.
fn Planner.last_without_scan(edit self, variable: Id, next: Id) -> u32? fails Unfit {
  if @formulas.increase(variable, next) is some(increase) {
    if @value(increase).is_fixed() { return none }
    first = @first_of(variable, lasts: false).id
    return @keep(:add, first, increase)
  }

  Replacement { mask, value } = try @formulas.replacement(variable, next)
  if value == next { return none }
  (first, is_on) = (@first_of(variable, lasts: false).id, @column(mask))
  @keep(:replace_where(is_on), first, value)
}

fn Planner.keep(edit self, how: How, first: LineId, values: Id) -> u32 fails Unfit {
  column = @column(values)
  @recipe.kept.push(Fold { how, first, column })
  u32(@recipe.kept.size - 1)
}

// A node's value in every pass. Only the nodes that something asks for get into the plan.
fn Planner.value(edit self, id: Id) -> Value fails Unfit {
  if @values.get(id) is some(known) { return known else fail Unfit {} }

  @values[id] = none
  value: Value = match @formulas.nodes[id] {
    :constant(start) => :linear(@line(:constant(start), id, 0))
    :register(register) => @carried(id, @graph.state.registers[register])
    :binary(operator, left, right) => @binary(id, operator, left, right)
    :select(mask, left, right) => {
      (is_on, a, b) = (@column(mask), @column(left), @column(right))
      :varied(@work(:select(is_on, a, b), id))
    }
    :word(location) => @word(id, location)
  }

  @values[id] = value
  value
}

fn Planner.column(edit self, id: Id) -> ColumnId fails Unfit {
  match @value(id) {
    :varied(column) => column
    :linear(linear) => {
      if not @spreads.has(linear.id) {
        column = @work(:spread(linear.id), id)
        @spreads[linear.id] = column
      }

      @spreads[linear.id]
    }
  }
}

// What a pass stores in the word that the next pass has at this location, if anything.
fn Planner.next_of(edit self, location: Location) -> Id? fails Unfit {
  :linear(base) = @value(location.base) else return none
  @graph.state.written.get(Location { ..location, offset: location.offset +% try base.stride })
}

// The registers and words that a pass hands on to the next with this value.
fn Planner.variables_left_as(edit self, next: Id) -> List<Id> fails Unfit {
  var variables = List<Id>()
  for register, id in @graph.state.registers {
    if id == next { variables.push(register) }
  }

  for location in copy @graph.locations {
    if @next_of(location) == next { variables.push(@formulas.id_of(:word(location))) }
  }

  variables
}

// A new line, with a variable's value in the first pass.
fn Planner.first_of(edit self, variable: Id, lasts: Bool) -> Linear fails Unfit {
  op: LineOp = match @formulas.nodes[variable] {
    :word(location) => {
      :linear(base) = @value(location.base) else fail Unfit {}
      :load(Place { base: base.id, offset: location.offset })
    }
    else => :register(Register(variable))
  }

  @line(op, variable, 0, lasts)
}

// The values of a variable that each pass hands on to the next.
fn Planner.carried(edit self, variable: Id, next: Id) -> Value fails Unfit {
  first = @first_of(variable, lasts: next == variable)
  if next == variable { return :linear(first) }

  if @formulas.increase(variable, next) is some(increase) {
    if @value(increase) is :linear(step) and step.is_fixed() {
      stride = if @formulas.nodes[increase] is :constant(n) { n } else { none }
      return :linear(@line(:counter(first.id, step.id), variable, stride))
    }

    return @scan(variable, :add, first, increase)
  }

  if @formulas.replacement(variable, next) is some(Replacement { mask, value }) {
    return @scan(variable, :replace_where(@column(mask)), first, value)
  }

  :binary(operator, a, b) = @formulas.nodes[next] else fail Unfit {}
  if operator is not :smaller | :larger or (variable != a and variable != b) { fail Unfit {} }
  how: How = if operator == :smaller { :smaller } else { :larger }
  @scan(variable, how, first, if variable == a { b } else { a })
}

fn Planner.scan(edit self, variable: Id, how: How, first: Linear, values: Id) -> Value fails Unfit {
  column = @column(values)
  :varied(@work(:scan(Fold { how, first: first.id, column }), variable))
}

fn Planner.word(edit self, id: Id, location: Location) -> Value fails Unfit {
  if @next_of(location) is some(next) { return @carried(id, next) }
  match @value(location.base) {
    :varied(base) => :varied(@work(:gather(base, location.offset), id))
    :linear(base) => {
      place = Place { base: base.id, offset: location.offset }
      if base.is_fixed() { return :linear(@line(:load(place), id, 0)) }
      :varied(@work(:load(place), id))
    }
  }
}

fn Planner.binary(edit self, id: Id, operator: Operator, left: Id, right: Id) -> Value fails Unfit {
  if @value(left) is :linear(a)
      and @value(right) is :linear(b)
      and line_of(operator, a, b) is some((op, stride)) {
    return :linear(@line(op, id, stride))
  }

  (first, second) = (@column(left), @column(right))
  :varied(@work(:binary(operator, first, second), id))
}

// The op that makes the result, and its stride. Returns none if the result isn't a line.
fn line_of(operator: Operator, a: Linear, b: Linear) -> (LineOp, Word?)? {
  stride = if a.stride is some(x) and b.stride is some(y) { operator.apply(x, y) } else { none }
  match operator {
    :add => (:add(a.id, b.id), stride)
    :subtract => (:subtract(a.id, b.id), stride)
    _ if a.is_fixed() and b.is_fixed() => (:fixed(operator, a.id, b.id), 0)
    :multiply if b.is_fixed() => (:scale(a.id, b.id), none)
    :multiply if a.is_fixed() => (:scale(b.id, a.id), none)
    :shift_left if b.is_fixed() => (:shift(a.id, b.id), none)
    else => none
  }
}

fn Planner.line(edit self, op: LineOp, node: Id, stride: Word?, lasts: Bool = true) -> Linear {
  @recipe.setup.push(Setup { op, node, stride, lasts })
  Linear { id: LineId(@recipe.setup.size - 1), stride }
}

fn Planner.work(edit self, op: ColumnOp, node: Id) -> ColumnId {
  @recipe.works.push(Work { op, node })
  ColumnId(@recipe.works.size - 1)
}
