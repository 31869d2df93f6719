// A way to run many passes of a loop together.
//
// Its lines are worked out once, however many passes there are, and say how many can run before one
// leaves the loop. Whatever isn't a line is worked out in columns, which may stop it sooner. A pass
// that leaves the loop or faults is always left to the trace.
import ./alu { Cell, memory_words }
import ./columns { Scratch, block_size }
import ./instruction { Word }
import ./line { Line, Passes, Span, passes_before }
import ./machine { Machine }
import ./proposal { Proposal }
import ./recipe { Last, LineOp, Recipe }
import ./tally { Tally }
import ./trace { Trace }

// A recipe that has passed the check, for a loop whose pass is `trace`.
pub type Plan {
  pub readonly recipe: Recipe,
  pub readonly trace: ProofOnly<Trace>,
  proposal: ProofOnly<Proposal>,
}
  claim @proposal.recipe == @recipe and @proposal.is_sound() and @proposal.graph.is_for(@trace)

pub fn Plan.checked(proposal: Proposal, trace: ProofOnly<Trace>) -> Plan? {
  proved require proposal.graph.is_for(trace)
  claim if result is some(plan) { plan.trace == trace }

  if not proposal.is_sound() { return none }
  Plan { recipe: proposal.recipe, trace, proposal: proof_only(proposal) }
}

// Runs as many whole passes as it safely can, up to `most`, adds them to the tally, and returns how
// many that was.
pub fn Plan.run(
  self,
  edit machine: Machine,
  edit scratch: Scratch,
  edit tally: Tally,
  most: Int,
) -> Int {
  recipe = @recipe
  for id, setup in recipe.setup {
    scratch.lines[id] = line_from(setup.op, scratch.lines, machine) else return 0
  }

  var passes = safe_passes(recipe, scratch.lines, most)
  if passes > 0 and not recipe.works.is_empty() {
    written = written_span(recipe, scratch.lines, passes)
    passes = columns.run(recipe, edit scratch, edit machine.memory, written, passes)
  }

  if passes == 0 { return 0 }
  for (register, last) in recipe.results {
    machine.registers[register] = last_value(last, scratch, passes)
  }

  for at, last in recipe.saves {
    place = recipe.writes[recipe.stores.size + at].place
    machine.memory[place.line(scratch.lines).start] = last_value(last, scratch, passes)
  }

  tally.add(recipe.pass, passes)
  for (extra, id) in recipe.extras { tally.add(extra, -Int(scratch.kept[id])) }
  passes
}

inline fn last_value(last: Last, scratch: Scratch, passes: Passes) -> Word {
  match last {
    :line(id) => scratch.lines[id].at(passes - 1)
    :kept(id) => scratch.kept[id]
  }
}

// How many passes the lines say can run together.
inline fn safe_passes(recipe: Recipe, lines: [Line], most: Int) -> Passes {
  var passes = Passes(min(most, recipe.most))
  for limit in recipe.limits {
    passes = passes_before(limit.comparison, lines[limit.left], lines[limit.right], passes)
  }

  for place in recipe.places { passes = place.line(lines).passes_in_memory(passes) }
  if recipe.moving.any(id => lines[id].stride == 0) { return 0 }
  for (a, b) in recipe.apart {
    while passes > 0 and a.line(lines).span(passes).overlaps(b.line(lines).span(passes)) {
      passes /= 2
    }
  }

  passes
}

inline fn written_span(recipe: Recipe, lines: [Line], passes: Passes) -> Span {
  var all = Span { low: memory_words, high: -1 }
  for write in recipe.writes {
    Span { low, high } = write.place.line(lines).span(passes)
    all = Span { low: min(all.low, low), high: max(all.high, high) }
  }

  all
}

// Whether it may have to run a block to find that none of its passes are wanted.
pub fn Plan.can_stop_early(self) -> Bool { @recipe.works.any(work => work.op is :stop_if(_, _, _)) }

pub fn Plan.size(self) -> Int { @recipe.setup.size + @ops_per_block() }

fn Plan.ops_per_block(self) -> Int { @recipe.works.size + @recipe.kept.size + @recipe.stores.size }

// Roughly how many of the host's cycles a run of this many passes takes.
pub fn Plan.time_for(self, passes: Int) -> Int {
  Recipe { setup, limits, places, apart, .. } = @recipe
  blocks = passes / block_size + 1
  50
    + 4 * setup.size
    + 10 * (limits.size + places.size + apart.size)
    + 10 * @ops_per_block() * blocks
}

// Returns none for a load from outside memory.
inline fn line_from(op: LineOp, lines: [Line], machine: Machine) -> Line? {
  match op {
    :constant(start) => Line { start }
    :register(register) => Line { start: machine.registers[register] }
    :load(place) => Line { start: machine.memory[try Cell.of(place.line(lines).start)] }
    :add(a, b) => each_part(lines[a], lines[b], (x, y) => x +% y)
    :subtract(a, b) => each_part(lines[a], lines[b], (x, y) => x -% y)
    :scale(a, factor) => each_part(lines[a], lines[a], (x, _) => x *% lines[factor].start)
    :shift(a, count) => each_part(lines[a], lines[a], (x, _) => x <<% Int(lines[count].start & 31))
    :fixed(operator, a, b) => Line { start: operator.apply(lines[a].start, lines[b].start) }
    :counter(first, step) => Line { start: lines[first].start, stride: lines[step].start }
  }
}

inline fn each_part(a: Line, b: Line, f: fn(Word, Word) -> Word) -> Line {
  Line { start: f(a.start, b.start), stride: f(a.stride, b.stride) }
}
