// A way to run many passes of a loop together.
//
// Its lines are worked out once, however many passes there are, and say how many can run before one
// leaves the loop. Whatever isn't a line is worked out in columns, which may stop it sooner. A pass
// that leaves the loop or faults is always left to the trace.
import ./alu { Cell, memory_words }
import ./columns { Scratch }
import ./course { Course, Reach }
import ./course_proof
import ./formulas { Id }
import ./lanes { block_size }
import ./one_at_a_time { State }
import ./program { Program }
import ./timing { Cost }
import ./instruction { Word, register_count, zero_register }
import ./line { Line, Passes, Place, Span, max_passes, passes_before }
import ./machine { Machine, Memory, Registers }
import ./proposal { Proposal }
import ./recipe { Last, LineOp, Recipe }
import ./tally { Tally }
import ./trace { Trace, live_of }

// A recipe that has passed the check, for a loop whose pass is `trace`.
pub type Plan {
  pub readonly recipe: Recipe,
  pub readonly trace: ProofOnly<Trace>,
  proposal: ProofOnly<Proposal>,
}
  claim @proposal.recipe == @recipe and @proposal.is_sound() and @proposal.graph.is_for(@trace)

pub fn Plan.checked(proposal: Proposal, trace: ProofOnly<Trace>) -> Plan? {
  proved require proposal.graph.is_for(trace)
  claim if result is some(plan) { plan.trace == trace }

  if not proposal.is_sound() { return none }
  Plan { recipe: proposal.recipe, trace, proposal: proof_only(proposal) }
}

// Runs as many whole passes as it safely can, up to `most`, adds them to the tally, and returns how
// many that was.
pub fn Plan.run(
  self,
  edit machine: Machine,
  edit scratch: Scratch,
  edit tally: Tally,
  most: Int,
) -> Int {
  claim machine.next == old machine.next
  claim runs_on(@trace, old machine, machine, tally.cost().minus((old tally).cost()))

  spec c = Course { proposal: @proposal, machine }
  recipe = @recipe
  if not set_up(recipe, edit scratch.lines, machine, proof_only(c)) { return 0 }
  safe = safe_passes(recipe, scratch.lines, most, proof_only(c))
  if safe == 0 or machine.registers[zero_register] != 0 { return 0 }

  written = written_span(recipe, scratch.lines, safe, proof_only(c))
  var passes = safe
  if recipe.works.is_empty() {
    proof has_no_columns(c, safe, written)
  } else {
    passes = columns.run(recipe, edit scratch, edit machine.memory, written, safe, proof_only(c))
  }

  if passes == 0 { return 0 }

  spec reach = Reach { passes: safe, written }
  set_results(recipe, scratch, passes, edit machine.registers, proof_only(c), proof_only(reach))
  save(recipe, scratch, passes, edit machine.memory, proof_only(c), proof_only(reach))
  count(recipe, scratch, passes, edit tally, proof_only(c))
  proof has_run_on(c, safe, written, passes, @trace, machine)
  passes
}

// It's a plan for the loop whose head is at this address.
pub spec fn Plan.is_for(self, program: Program, head: Int) -> Bool {
  @trace.is_right(program, head) and @trace.end.target == head
}

// If the trace is a right one for some loop, a run that was at its head still is, at this much more
// cost.
pub spec fn runs_on(trace: Trace, before: Machine, after: Machine, added: Cost) -> Bool {
  head = trace.end.target
  every program: Program {
    every from: State {
      every cost: Cost {
        if trace.is_right(program, head) and live_of(before, cost).is_at(program, from, head) {
          live_of(after, cost.plus(added)).is_at(program, from, head)
        }
      }
    }
  }
}

proof fn has_run_on(
  c: Course,
  safe: Int,
  written: Span,
  passes: Int,
  trace: Trace,
  after: Machine,
) {
  require c.can_run(safe, written),
    0 < passes <= safe,
    c.goes_round(written, passes),
    c.proposal.graph.is_for(trace)
  require after.registers == c.world(passes).registers, after.memory == c.world(passes).memory
  claim runs_on(trace, c.machine, after, c.cost(passes))

  head = trace.end.target
  prove every program: Program {
    every from: State {
      every cost: Cost {
        if trace.is_right(program, head) and live_of(c.machine, cost).is_at(program, from, head) {
          live_of(after, cost.plus(c.cost(passes))).is_at(program, from, head)
        }
      }
    }
  } by {
    course_proof.follows_loop(c, safe, written, passes, trace, program, from, cost)
  }
}

proof fn has_no_columns(c: Course, passes: Int, written: Span) {
  require c.can_run(passes, written), c.proposal.recipe.works.size == 0
  claim c.has_stored(c.machine.memory, passes) and c.proposal.recipe.kept.size == 0

  if c.proposal.recipe.stores.size > 0 { course_proof.write_is_sound(c, passes, written, 0) }
  prove every cell in 0..memory_words { c.stored(passes, cell) == c.machine.memory[cell] } by {
    course_proof.misses(c, 0, 0, 0, passes, cell, c.machine.memory[cell])
  }
}

// Works out the lines. Returns false if one would load from outside memory.
inline fn set_up(
  recipe: Recipe,
  edit lines: [Line],
  machine: Machine,
  c: ProofOnly<Course>,
) -> Bool {
  proved require c.proposal.is_sound(), c.proposal.recipe == recipe, c.machine == machine
  claim if result { c.has_lines(lines) }

  for id, setup in recipe.setup {
    invariant id <= lines.size and every earlier in 0..id { lines[earlier] == c.line(earlier) }

    prove c.proposal.is_line_sound(id, setup)
    lines[id] = line_from(setup.op, lines, machine) else return false
  }

  true
}

// How many passes the lines say can run together.
inline fn safe_passes(recipe: Recipe, lines: [Line], most: Int, c: ProofOnly<Course>) -> Passes {
  proved require c.proposal.is_sound(), c.proposal.recipe == recipe, c.has_lines(lines)
  claim result == 0 or c.is_safe(result)

  var passes = Passes(min(most, recipe.most))
  for at, limit in recipe.limits {
    invariant passes <= recipe.most
      and every earlier in 0..at { c.stays_within(recipe.limits[earlier], passes) }

    prove c.proposal.has_line(limit.left) and c.proposal.has_line(limit.right)
    passes = passes_before(limit.comparison, lines[limit.left], lines[limit.right], passes)
  }

  spec within_limits = passes
  for at, place in recipe.places {
    invariant passes <= within_limits
      and every earlier in 0..at { c.stays_in_memory(recipe.places[earlier], passes) }

    passes = line_at(place, lines, c).passes_in_memory(passes)
  }

  if recipe.moving.any(id => lines[id].stride == 0) { return 0 }
  spec within_memory = passes
  for at, (a, b) in recipe.apart {
    invariant passes <= within_memory
    invariant every earlier in 0..at {
      c.are_apart(recipe.apart[earlier].0, recipe.apart[earlier].1, passes)
    }

    passes = line_at(a, lines, c).passes_apart(line_at(b, lines, c), passes)
  }

  passes
}

inline fn line_at(place: Place, lines: [Line], c: ProofOnly<Course>) -> Line {
  proved require c.has_lines(lines), c.proposal.has_line(place.base)
  claim every pass in 0..max_passes { c.cell(place, pass) == result.exactly(pass) }

  place.line(lines)
}

inline fn written_span(
  recipe: Recipe,
  lines: [Line],
  passes: Passes,
  c: ProofOnly<Course>,
) -> Span {
  proved require c.proposal.is_sound(), c.proposal.recipe == recipe, c.has_lines(lines)
  claim c.writes_within(result, passes)

  var all = Span { low: memory_words, high: -1 }
  for write in recipe.writes {
    Span { low, high } = line_at(write.place, lines, c).span(passes)
    all = Span { low: min(all.low, low), high: max(all.high, high) }
  }

  all
}

// The columns have run this many passes, out of those that are within reach.
spec fn has_run(c: Course, recipe: Recipe, scratch: Scratch, passes: Int, reach: Reach) -> Bool {
  c.can_run(reach.passes, reach.written)
    and 0 < passes <= reach.passes
    and c.proposal.recipe == recipe
    and c.has_lines(scratch.lines)
    and c.has_kept(scratch.kept, passes)
}

inline fn set_results(
  recipe: Recipe,
  scratch: Scratch,
  passes: Passes,
  edit registers: Registers,
  c: ProofOnly<Course>,
  reach: ProofOnly<Reach>,
) {
  proved require has_run(c, recipe, scratch, passes, reach), registers == c.machine.registers
  claim registers == c.world(passes).registers

  spec wanted = c.world(passes).registers
  prove c.proposal.are_results_sound() and registers[0] == 0
  for at, (register, last) in recipe.results {
    invariant every other in 0..register_count {
      registers[other] == wanted[other]
        or (registers[other] == c.machine.registers[other]
          and every earlier in 0..at { recipe.results[earlier].0 != other })
    }

    proof course_proof.is_left_alone(c, register, passes)
    registers[register] = last_value(
      last,
      scratch,
      passes,
      proof_only(c.proposal.graph.state.registers[register]),
      c,
      reach,
    )
  }

  prove every other in 0..register_count { registers[other] == wanted[other] } by {
    course_proof.is_left_alone(c, other, passes)
  }
}

inline fn save(
  recipe: Recipe,
  scratch: Scratch,
  passes: Passes,
  edit memory: Memory,
  c: ProofOnly<Course>,
  reach: ProofOnly<Reach>,
) {
  proved require has_run(c, recipe, scratch, passes, reach), c.has_stored(memory, passes)
  claim memory == c.world(passes).memory

  first = recipe.stores.size
  prove recipe.writes.size == first + recipe.saves.size
  for at, last in recipe.saves {
    invariant every cell in 0..memory_words {
      memory[cell] == c.in_pass(
        first,
        first + at,
        passes - 1,
        c.world(passes - 1),
        cell,
        c.stored(passes, cell),
      )
    }

    write = recipe.writes[first + at]
    proof {
      course_proof.is_fixed(c, reach.passes, reach.written, first + at, passes - 1)
      course_proof.is_in_memory(c, reach.passes, reach.written, write.place, passes - 1)
    }

    memory[write.place.line(scratch.lines).start] =
      last_value(last, scratch, passes, proof_only(write.node), c, reach)
  }

  prove every cell in 0..memory_words { memory[cell] == c.world(passes).memory[cell] } by {
    course_proof.saves_last(c, reach.passes, reach.written, passes, cell)
  }
}

inline fn last_value(
  last: Last,
  scratch: Scratch,
  passes: Passes,
  node: ProofOnly<Id>,
  c: ProofOnly<Course>,
  reach: ProofOnly<Reach>,
) -> Word {
  proved require has_run(c, c.proposal.recipe, scratch, passes, reach),
    c.proposal.ends_as(last, node)
  claim result == c.value(node, passes - 1)

  proof course_proof.ends_right(c, reach.passes, reach.written, last, node, passes)
  match last {
    :line(id) => scratch.lines[id].at(passes - 1)
    :kept(id) => scratch.kept[id]
  }
}

inline fn count(
  recipe: Recipe,
  scratch: Scratch,
  passes: Passes,
  edit tally: Tally,
  c: ProofOnly<Course>,
) {
  proved require c.proposal.is_sound(),
    c.proposal.recipe == recipe,
    c.has_kept(scratch.kept, passes)
  claim tally.cost() == (old tally).cost().plus(c.cost(passes))

  tally.add(recipe.pass, passes)
  spec counted = tally.cost()
  for at, (extra, id) in recipe.extras {
    invariant tally.cost() == counted.plus(c.extra_cost(at, passes))

    tally.add(extra, -Int(scratch.kept[id]))
  }
}

// Whether it may have to run a block to find that none of its passes are wanted.
pub fn Plan.can_stop_early(self) -> Bool { @recipe.works.any(work => work.op is :stop_if(_, _, _)) }

pub fn Plan.size(self) -> Int { @recipe.setup.size + @ops_per_block() }

fn Plan.ops_per_block(self) -> Int { @recipe.works.size + @recipe.kept.size + @recipe.stores.size }

// Roughly how many of the host's cycles a run of this many passes takes.
pub fn Plan.time_for(self, passes: Int) -> Int {
  Recipe { setup, limits, places, apart, .. } = @recipe
  blocks = passes / block_size + 1
  50
    + 4 * setup.size
    + 10 * (limits.size + places.size + apart.size)
    + 10 * @ops_per_block() * blocks
}

// Returns none for a load from outside memory.
inline fn line_from(op: LineOp, lines: [Line], machine: Machine) -> Line? {
  match op {
    :constant(start) => Line { start }
    :register(register) => Line { start: machine.registers[register] }
    :load(place) => Line { start: machine.memory[try Cell.of(place.line(lines).start)] }
    :add(a, b) => each_part(lines[a], lines[b], (x, y) => x +% y)
    :subtract(a, b) => each_part(lines[a], lines[b], (x, y) => x -% y)
    :scale(a, factor) => each_part(lines[a], lines[a], (x, _) => x *% lines[factor].start)
    :shift(a, count) => each_part(lines[a], lines[a], (x, _) => x <<% Int(lines[count].start & 31))
    :fixed(operator, a, b) => Line { start: operator.apply(lines[a].start, lines[b].start) }
    :counter(first, step) => Line { start: lines[first].start, stride: lines[step].start }
  }
}

inline fn each_part(a: Line, b: Line, f: fn(Word, Word) -> Word) -> Line {
  Line { start: f(a.start, b.start), stride: f(a.stride, b.stride) }
}
