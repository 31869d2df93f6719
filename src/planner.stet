// Turns the graph of a loop's pass into a plan, by working out how each value varies between
// passes.
import ./graph { Graph, Id, Operator, Unfit }
import ./instruction { Register, Word, register_count }
import ./plan { Limit, Line, LineId, LineOp, Plan }
import ./trace { Trace }

// `stride` is none if it's only known when the plan runs.
data Linear { id: LineId, stride: Word? }

fn Linear.is_fixed(self) -> Bool { @stride == 0 }

type Planner {
  graph: Graph,
  plan: Plan,
  values: Map<Id, Linear?> = Map(),  // It's none for a node that's being worked out.
}

// Returns none if the loop's passes have to run one after another.
pub fn plan_for(pass: Trace) -> Plan? {
  plan_or_fail(pass) catch Unfit { .. } { none }
}

fn plan_or_fail(pass: Trace) -> Plan? fails Unfit {
  graph = Graph(pass)
  var planner = Planner { plan: Plan { pass: graph.tally }, graph }
  planner.add_checks()
  planner.add_results()
  take planner.plan
}

fn Planner.add_checks(edit self) fails Unfit {
  for check in copy @graph.checks {
    (left, right) = (@value(check.left), @value(check.right))
    @plan.limits.push(Limit { comparison: check.comparison, left: left.id, right: right.id })
  }
}

fn Planner.add_results(edit self) fails Unfit {
  for register in 0..register_count {
    last = @graph.state.registers[register]
    if last != register { @plan.results.push((Register(register), @value(last).id)) }
  }
}

// A node's value in every pass. Only the nodes that something asks for get into the plan.
fn Planner.value(edit self, id: Id) -> Linear fails Unfit {
  if @values.get(id) is some(known) { return known else fail Unfit {} }

  @values[id] = none
  value = match @graph.nodes[id] {
    :constant(start) => Linear { id: @new_line(start), stride: 0 }
    :register(register) => {
      @carried(id, @graph.state.registers[register], @line(:register(register), 0))
    }
    :binary(operator, left, right) => @binary(operator, left, right)
  }

  @values[id] = value
  value
}

// A variable that's `first` in the first pass, and that each pass leaves as `next`.
fn Planner.carried(edit self, variable: Id, next: Id, first: Linear) -> Linear fails Unfit {
  if next == variable { return first }

  increase = @graph.increase(variable, next) else fail Unfit {}
  step = @value(increase)
  if not step.is_fixed() { fail Unfit {} }
  @line(:counter(first.id, step.id), if @graph.nodes[increase] is :constant(n) { n } else { none })
}

fn Planner.binary(edit self, operator: Operator, left: Id, right: Id) -> Linear fails Unfit {
  (a, b) = (@value(left), @value(right))
  @line_of(operator, a, b) else fail Unfit {}
}

// Returns none if the result isn't a line.
fn Planner.line_of(edit self, operator: Operator, a: Linear, b: Linear) -> Linear? {
  stride = if a.stride is some(x) and b.stride is some(y) { operator.apply(x, y) } else { none }
  match operator {
    :add => @line(:add(a.id, b.id), stride)
    :subtract => @line(:subtract(a.id, b.id), stride)
    _ if a.is_fixed() and b.is_fixed() => @line(:fixed(operator, a.id, b.id), 0)
    :multiply if b.is_fixed() => @line(:scale(a.id, b.id), none)
    :multiply if a.is_fixed() => @line(:scale(b.id, a.id), none)
    :shift_left if b.is_fixed() => @line(:shift(a.id, b.id), none)
    else => none
  }
}

fn Planner.line(edit self, op: LineOp, stride: Word?) -> Linear {
  id = @new_line(0)
  @plan.setup.push((id, op))
  Linear { id, stride }
}

fn Planner.new_line(edit self, start: Word) -> LineId {
  @plan.lines.push(Line { start })
  LineId(@plan.lines.size - 1)
}
