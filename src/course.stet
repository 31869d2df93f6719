// What a recipe's lines and columns ought to hold in each pass, when it's run on some machine. This
// is never built. The code is proved to follow it, and it to follow the loop (see
// course_proof.stet).
import ./alu { memory_words }
import ./formulas { Id, World, world_of }
import ./instruction { Word, register_count }
import ./line { Line, LineId, Place, Span }
import ./machine { Machine, Memory, Registers }
import ./proposal { Proposal }
import ./recipe { Fold, Last, Limit, Work, Write }
import ./timing { Cost }

pub spec data Course { proposal: Proposal, machine: Machine }

// How far the lines let a plan go: this many passes, whose stores are all within `written`.
pub spec data Reach { passes: Int, written: Span }

pub spec fn Course.line(self, id: Int) -> Line {
  opaque

  decreases (id, 1)

  setup = @proposal.recipe.setup.get(id) else return Line {}
  match setup.op {
    :constant(start) => Line { start }
    :register(register) => Line { start: @machine.registers[register] }
    :load(Place { base, offset }) => Line {
      start: @machine.memory.get(@earlier(id, base).start +% offset) else 0,
    }
    :add(a, b) => {
      (x, y) = (@earlier(id, a), @earlier(id, b))
      Line { start: x.start +% y.start, stride: x.stride +% y.stride }
    }
    :subtract(a, b) => {
      (x, y) = (@earlier(id, a), @earlier(id, b))
      Line { start: x.start -% y.start, stride: x.stride -% y.stride }
    }
    :scale(a, b) => {
      (x, factor) = (@earlier(id, a), @earlier(id, b).start)
      Line { start: x.start *% factor, stride: x.stride *% factor }
    }
    :shift(a, b) => {
      (x, count) = (@earlier(id, a), Int(@earlier(id, b).start & 31))
      Line { start: x.start <<% count, stride: x.stride <<% count }
    }
    :fixed(operator, a, b) => Line {
      start: operator.apply(@earlier(id, a).start, @earlier(id, b).start),
    }
    :counter(first, step) => Line {
      start: @earlier(id, first).start,
      stride: @earlier(id, step).start,
    }
  }
}

spec fn Course.earlier(self, id: Int, other: LineId) -> Line {
  decreases (id, 0)

  if other < id { @line(other) } else { Line {} }
}

// These are its lines.
pub spec fn Course.has_lines(self, lines: [Line]) -> Bool {
  @proposal.recipe.setup.size <= lines.size
    and every id in 0..@proposal.recipe.setup.size { lines[id] == @line(id) }
}

pub spec fn Course.place(self, place: Place) -> Line {
  Line { start: @line(place.base).start +% place.offset, stride: @line(place.base).stride }
}

// Which word a place is in this pass, without wrapping.
pub spec fn Course.cell(self, place: Place, pass: Int) -> Int {
  opaque

  @place(place).exactly(pass)
}

pub spec fn Course.write(self, at: Int) -> Write {
  @proposal.recipe.writes.get(at) else Write { place: Place { base: 0, offset: 0 }, node: -1 }
}

pub spec fn Course.hits(self, at: Int, pass: Int, cell: Int) -> Bool {
  @cell(@write(at).place, pass) == cell
}

// What becomes of a word when the writes from `first` up to `end` are made in one pass.
pub spec fn Course.in_pass(
  self,
  first: Int,
  end: Int,
  pass: Int,
  w: World,
  cell: Int,
  word: Word,
) -> Word {
  decreases end - first
  claim if every at in first..end { not @hits(at, pass, cell) } { result == word }

  if end <= first { return word }
  if @hits(end - 1, pass, cell) {
    w.of(@write(end - 1).node)
  } else {
    @in_pass(first, end - 1, pass, w, cell, word)
  }
}

// How things stand as a pass begins, if those before it have all gone round.
pub spec fn Course.world(self, pass: Int) -> World {
  opaque

  decreases pass

  formulas = @proposal.graph.formulas
  if pass <= 0 {
    return world_of(formulas, @machine.registers, @machine.memory, formulas.nodes.size)
  }

  w = @world(pass - 1)
  registers = @registers_after(w)
  world_of(formulas, registers, @memory_after(pass - 1, w), formulas.nodes.size)
}

spec fn Course.registers_after(self, w: World) -> Registers {
  opaque

  claim every at in 0..register_count { result[at] == w.of(@proposal.graph.state.registers[at]) }

  var registers = w.registers
  for at in 0..register_count { registers[at] = w.of(@proposal.graph.state.registers[at]) }
  registers
}

pub spec fn Course.memory_after(self, pass: Int, w: World) -> Memory {
  opaque

  claim every cell in 0..memory_words {
    result[cell] == @in_pass(0, @proposal.recipe.writes.size, pass, w, cell, w.memory[cell])
  }

  range_list(0, memory_words)
    .map(cell => @in_pass(0, @proposal.recipe.writes.size, pass, w, cell, w.word(cell)))
}

pub spec fn Course.value(self, node: Id, pass: Int) -> Word { @world(pass).of(node) }

pub spec fn Course.column(self, id: Int, pass: Int) -> Word {
  opaque

  @value(@proposal.recipe.works.get(id)?.node else -1, pass)
}

// What becomes of a word when those writes are made in each pass from `from` up to `to`.
pub spec fn Course.in_passes(
  self,
  first: Int,
  end: Int,
  from: Int,
  to: Int,
  cell: Int,
  word: Word,
) -> Word {
  decreases to - from

  if to <= from { return word }
  @in_pass(
    first,
    end,
    to - 1,
    @world(to - 1),
    cell,
    @in_passes(first, end, from, to - 1, cell, word),
  )
}

// A word after this many passes' stores, without their saves.
pub spec fn Course.stored(self, passes: Int, cell: Int) -> Word {
  @in_passes(0, @proposal.recipe.stores.size, 0, passes, cell, @machine.memory.get(cell) else 0)
}

pub spec fn Course.has_stored(self, memory: Memory, passes: Int) -> Bool {
  every cell in 0..memory_words { memory[cell] == @stored(passes, cell) }
}

// Whichever block this pass is in, the word is there when that block begins.
pub spec fn Course.finds(self, pass: Int, cell: Int, word: Word) -> Bool {
  every done in 0..=pass { @stored(done, cell) == word }
}

pub spec fn Course.next(self, fold: Fold, pass: Int, variable: Word) -> Word {
  value = @column(fold.column, pass)
  match fold.how {
    :add => variable +% value
    :smaller => min(variable, value)
    :larger => max(variable, value)
    :replace => value
    :replace_where(mask) => if @column(mask, pass) < 0 { value } else { variable }
  }
}

// A fold's variable after this many passes.
pub spec fn Course.folded(self, fold: Fold, passes: Int) -> Word {
  decreases passes

  if passes <= 0 {
    @line(fold.first).start
  } else {
    @next(fold, passes - 1, @folded(fold, passes - 1))
  }
}

pub spec fn Course.has_kept(self, kept: [Word], passes: Int) -> Bool {
  every at, fold in @proposal.recipe.kept { kept.get(at) == @folded(fold, passes) }
}

pub spec fn Course.last(self, last: Last, passes: Int) -> Word {
  match last {
    :line(id) => @line(id).in_pass(passes - 1)
    :kept(id) => if @proposal.recipe.kept.get(id) is some(fold) { @folded(fold, passes) } else { 0 }
  }
}

// What the first `count` extras add in this many passes.
pub spec fn Course.extra_cost(self, count: Int, passes: Int) -> Cost {
  decreases count

  (tally, id) = @proposal.recipe.extras.get(count - 1) else return Cost {}
  @extra_cost(count - 1, passes).plus(tally.cost().times(-Int(@last(:kept(id), passes))))
}

pub spec fn Course.cost(self, passes: Int) -> Cost {
  @proposal.recipe.pass.cost().times(passes).plus(@extra_cost(@proposal.recipe.extras.size, passes))
}

// What the lines have to say before this many passes can run together.
pub spec fn Course.is_safe(self, passes: Int) -> Bool {
  opaque

  recipe = @proposal.recipe
  0 < passes <= recipe.most
    and (every limit in recipe.limits { @stays_within(limit, passes) })
    and (every place in recipe.places { @stays_in_memory(place, passes) })
    and (every id in recipe.moving { @line(id).stride != 0 })
    and every pair in recipe.apart { @are_apart(pair.0, pair.1, passes) }
}

pub spec fn Course.stays_within(self, limit: Limit, passes: Int) -> Bool {
  every pass in 0..passes {
    not limit.comparison.is_true(@line(limit.left).in_pass(pass), @line(limit.right).in_pass(pass))
  }
}

pub spec fn Course.stays_in_memory(self, place: Place, passes: Int) -> Bool {
  every pass in 0..passes { 0 <= @cell(place, pass) < memory_words }
}

pub spec fn Course.are_apart(self, a: Place, b: Place, passes: Int) -> Bool {
  every one in 0..passes {
    every other in 0..passes { @cell(a, one) != @cell(b, other) }
  }
}

pub spec fn Course.writes_within(self, span: Span, passes: Int) -> Bool {
  every at in 0..@proposal.recipe.writes.size {
    every pass in 0..passes { span.low <= @cell(@write(at).place, pass) <= span.high }
  }
}

// The op at `id` gives its column's value in this pass, if it's given those of its inputs.
pub spec fn Course.works_out(self, id: Int, work: Work, written: Span, pass: Int) -> Bool {
  value = @column(id, pass)
  match work.op {
    :spread(line) => value == @line(line).in_pass(pass)
    :binary(operator, a, b) => value == operator.apply(@column(a, pass), @column(b, pass))
    :select(mask, a, b) => value
      == if @column(mask, pass) < 0 { @column(a, pass) } else { @column(b, pass) }
    :load(place) =>
      0 <= @cell(place, pass) < memory_words and @finds(pass, @cell(place, pass), value)
    :gather(base, offset) => {
      cell = @column(base, pass) +% offset
      not can_gather(cell, written) or @finds(pass, cell, value)
    }
    :scan(fold) => value == @folded(fold, pass)
    :stop_if(_, _, _) => true
  }
}

pub spec fn can_gather(cell: Word, written: Span) -> Bool {
  0 <= cell < memory_words and not (written.low <= cell <= written.high)
}

// This op doesn't stop the pass.
pub spec fn Course.gets_past(self, work: Work, written: Span, pass: Int) -> Bool {
  match work.op {
    :gather(base, offset) => can_gather(@column(base, pass) +% offset, written)
    :stop_if(comparison, a, b) => not comparison.is_true(@column(a, pass), @column(b, pass))
    else => true
  }
}

pub spec fn Course.goes_round(self, written: Span, passes: Int) -> Bool {
  every work in @proposal.recipe.works {
    every pass in 0..passes { @gets_past(work, written, pass) }
  }
}

// The check has passed, and the lines say that this many passes can run, with their writes in a
// span.
pub spec fn Course.can_run(self, passes: Int, written: Span) -> Bool {
  opaque

  @proposal.is_sound()
    and @is_safe(passes)
    and @writes_within(written, passes)
    and @machine.registers[0] == 0
}
