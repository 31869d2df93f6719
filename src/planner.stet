// Turns the graph of a loop's pass into a plan, by working out how each value varies between
// passes.
import ./columns { ColumnId, ColumnOp, Scan }
import ./graph { Check, Graph, Id, Location, Operator, Replacement }
import ./instruction { Register, Word, register_count, zero_register }
import ./line { Line, LineId, Passes, Place }
import ./plan { Extra, Limit, LineOp, Plan }
import ./trace { Trace }

// Each store is checked against every other use of memory, which soon costs more than it saves.
const max_pairs = 1_024

// `stride` is none if it's only known when the plan runs.
data Linear { id: LineId, stride: Word? }

type Value = linear(Linear) | varied(ColumnId)

fn Linear.is_fixed(self) -> Bool { @stride == 0 }

fn Value.is_fixed(self) -> Bool { self is :linear(linear) and linear.is_fixed() }

// The loop has something in it that keeps its passes from running together.
type Unfit {}

type Planner {
  graph: Graph,
  plan: Plan,
  values: Map<Id, Value?> = Map(),  // It's none for a node that's being worked out.
  spreads: Map<LineId, ColumnId> = Map(),
  commits: List<ColumnOp> = [],  // These go last, once it's known how many passes are wanted.
}

// Returns none if the loop's passes have to run one after another.
pub fn plan_for(pass: Trace) -> Plan? {
  plan_or_fail(pass) catch Unfit { .. } { none }
}

fn plan_or_fail(pass: Trace) -> Plan? fails Unfit {
  graph = Graph(pass)
  if graph.state.written.size * graph.locations.size > max_pairs { fail Unfit {} }

  var planner = Planner { plan: Plan { pass: graph.tally }, graph }
  planner.add_checks()
  planner.add_locations()
  planner.add_stores()
  planner.add_results()
  planner.plan.ops.extend(planner.commits)
  take planner.plan
}

fn Planner.add_checks(edit self) fails Unfit {
  for check in copy @graph.checks {
    Check { comparison, left, right } = check
    if @value(left) is :linear(a) and @value(right) is :linear(b) {
      @plan.limits.push(Limit { comparison, left: a.id, right: b.id })
    } else {
      op: ColumnOp = :stop_if(comparison, @column(left), @column(right))
      @plan.ops.push(op)
    }
  }
}

// A load can fault even if nothing uses its word, so every location is checked.
fn Planner.add_locations(edit self) fails Unfit {
  for location in copy @graph.locations {
    match @value(location.base) {
      :linear(base) => @plan.places.push(Place { base: base.id, offset: location.offset })
      :varied(_) => _ = @value(@graph.word_at(location))
    }
  }
}

fn Planner.add_stores(edit self) fails Unfit {
  var stores = List<(Int, ColumnOp)>()
  for location, value in copy @graph.state.written {
    :linear(base) = @value(location.base) else fail Unfit {}
    place = Place { base: base.id, offset: location.offset }
    @plan.written.push(place)
    for other in copy @graph.locations { @keep_apart(location, base, other) }
    if base.is_fixed() {
      save = (place, @last_of(value))
      @plan.saves.push(save)
    } else {
      // Where two stores reach the same word, the one that leads gets there in an earlier pass.
      lead = Int(location.offset) * (base.stride else 0)
      stores.push((lead, :store(place, @column(value))))
    }
  }

  stores.sort_by(each => -each.0)
  for (_, op) in stores { @commits.push(op) }
}

// A block does its loads before its stores, so no pass may use a word that an earlier one stores.
// The exception is a word that `next_of` hands straight from one pass to the next.
fn Planner.keep_apart(edit self, stored: Location, base: Linear, other: Location) fails Unfit {
  :linear(other_base) = @value(other.base) else return  // A gather checks its own addresses.
  if other.base == stored.base and base.stride is some(stride) {
    gap = Int(stored.offset -% other.offset)
    if stride != 0 and gap % stride == 0 and gap / stride >= 2 {
      @plan.most = Passes(min(@plan.most, gap / stride))
    }
  } else if other != stored {
    @plan.apart.push(
      (
        Place { base: base.id, offset: stored.offset },
        Place { base: other_base.id, offset: other.offset },
      )
    )
  } else if @graph.reads(stored) {
    @plan.moving.push(base.id)
  }
}

fn Planner.add_results(edit self) fails Unfit {
  for register in 0..register_count {
    last = @graph.state.registers[register]
    if last == register { continue }
    result = @last_of(last)
    @plan.results.push((Register(register), result))
  }

  for (tally, count) in copy @graph.extras {
    counter = @line(:register(zero_register), 0).id
    op: ColumnOp = :add_up(counter, @column(count))
    @commits.push(op)
    @plan.extras.push(Extra { tally, counter })
  }
}

// A line that has the node's value in the last pass.
fn Planner.last_of(edit self, id: Id) -> LineId fails Unfit {
  for variable in @variables_left_as(id) {
    if variable != id and @last_without_scan(variable, id) is some(last) { return last }
  }

  match @value(id) {
    :linear(linear) => linear.id
    :varied(column) => {
      last = @new_line(0)
      @commits.push(:keep_last(last, column))
      last
    }
  }
}

// If only the last value of a total or a flag is wanted, it needs no column of its own.
fn Planner.last_without_scan(edit self, variable: Id, next: Id) -> LineId? fails Unfit {
  if @graph.increase(variable, next) is some(increase) {
    if @value(increase).is_fixed() { return none }
    (total, column) = (@first_of(variable).id, @column(increase))
    @commits.push(:add_up(total, column))
    return total
  }

  Replacement { mask, value } = try @graph.replacement(variable, next)
  if value == next { return none }
  (last, is_on, column) = (@first_of(variable).id, @column(mask), @column(value))
  @commits.push(:keep_last_where(last, is_on, column))
  last
}

// A node's value in every pass. Only the nodes that something asks for get into the plan.
fn Planner.value(edit self, id: Id) -> Value fails Unfit {
  if @values.get(id) is some(known) { return known else fail Unfit {} }

  @values[id] = none
  value: Value = match @graph.nodes[id] {
    :constant(start) => :linear(Linear { id: @new_line(start), stride: 0 })
    :register(register) => @carried(id, @graph.state.registers[register])
    :binary(operator, left, right) => @binary(operator, left, right)
    :select(mask, left, right) => {
      (is_on, a, b) = (@column(mask), @column(left), @column(right))
      @new_column(to => :select(to, is_on, a, b))
    }
    :word(location) => @word(id, location)
  }

  @values[id] = value
  value
}

fn Planner.column(edit self, id: Id) -> ColumnId fails Unfit {
  match @value(id) {
    :varied(column) => column
    :linear(linear) => {
      if not @spreads.has(linear.id) {
        @spreads[linear.id] = ColumnId(@plan.column_count)
        _ = @new_column(to => :spread(to, linear.id))
      }

      @spreads[linear.id]
    }
  }
}

// What a pass stores in the word that the next pass has at this location, if anything.
fn Planner.next_of(edit self, location: Location) -> Id? fails Unfit {
  :linear(base) = @value(location.base) else return none
  @graph.state.written.get(Location { ..location, offset: location.offset +% try base.stride })
}

// The registers and words that a pass hands on to the next with this value.
fn Planner.variables_left_as(edit self, next: Id) -> List<Id> fails Unfit {
  var variables = List<Id>()
  for register, id in @graph.state.registers {
    if id == next { variables.push(register) }
  }

  for location in copy @graph.locations {
    if @next_of(location) == next { variables.push(@graph.word_at(location)) }
  }

  variables
}

// A new line, with a variable's value in the first pass.
fn Planner.first_of(edit self, variable: Id) -> Linear fails Unfit {
  :word(location) = @graph.nodes[variable] else return @line(:register(Register(variable)), 0)
  :linear(base) = @value(location.base) else fail Unfit {}
  @line(:load(Place { base: base.id, offset: location.offset }), 0)
}

// The values of a variable that each pass hands on to the next.
fn Planner.carried(edit self, variable: Id, next: Id) -> Value fails Unfit {
  first = @first_of(variable)
  if next == variable { return :linear(first) }

  if @graph.increase(variable, next) is some(increase) {
    if @value(increase) is :linear(step) and step.is_fixed() {
      stride = if @graph.nodes[increase] is :constant(n) { n } else { none }
      return :linear(@line(:counter(first.id, step.id), stride))
    }

    return @scan(:add, first, increase)
  }

  if @graph.replacement(variable, next) is some(Replacement { mask, value }) {
    return @scan(:replace_where(@column(mask)), first, value)
  }

  :binary(operator, a, b) = @graph.nodes[next] else fail Unfit {}
  if operator is not :smaller | :larger or (variable != a and variable != b) { fail Unfit {} }
  @scan(
    if operator == :smaller { :smaller } else { :larger },
    first,
    if variable == a { b } else { a },
  )
}

fn Planner.scan(edit self, how: Scan, first: Linear, values: Id) -> Value fails Unfit {
  column = @column(values)
  @new_column(to => :scan(to, how, first.id, column))
}

fn Planner.word(edit self, id: Id, location: Location) -> Value fails Unfit {
  if @next_of(location) is some(next) { return @carried(id, next) }
  match @value(location.base) {
    :varied(base) => @new_column(to => :gather(to, base, location.offset))
    :linear(base) => {
      place = Place { base: base.id, offset: location.offset }
      if base.is_fixed() { return :linear(@line(:load(place), 0)) }
      @new_column(to => :load(to, place))
    }
  }
}

fn Planner.binary(edit self, operator: Operator, left: Id, right: Id) -> Value fails Unfit {
  if @value(left) is :linear(a)
      and @value(right) is :linear(b)
      and @line_of(operator, a, b) is some(linear) {
    return :linear(linear)
  }

  (first, second) = (@column(left), @column(right))
  @new_column(to => :binary(to, operator, first, second))
}

// Returns none if the result isn't a line.
fn Planner.line_of(edit self, operator: Operator, a: Linear, b: Linear) -> Linear? {
  stride = if a.stride is some(x) and b.stride is some(y) { operator.apply(x, y) } else { none }
  match operator {
    :add => @line(:add(a.id, b.id), stride)
    :subtract => @line(:subtract(a.id, b.id), stride)
    _ if a.is_fixed() and b.is_fixed() => @line(:fixed(operator, a.id, b.id), 0)
    :multiply if b.is_fixed() => @line(:scale(a.id, b.id), none)
    :multiply if a.is_fixed() => @line(:scale(b.id, a.id), none)
    :shift_left if b.is_fixed() => @line(:shift(a.id, b.id), none)
    else => none
  }
}

fn Planner.line(edit self, op: LineOp, stride: Word?) -> Linear {
  id = @new_line(0)
  @plan.setup.push((id, op))
  Linear { id, stride }
}

fn Planner.new_line(edit self, start: Word) -> LineId {
  @plan.lines.push(Line { start })
  LineId(@plan.lines.size - 1)
}

fn Planner.new_column(edit self, op: fn(ColumnId) -> ColumnOp) -> Value {
  id = ColumnId(@plan.column_count)
  @plan.column_count += 1
  @plan.ops.push(op(id))
  :varied(id)
}
