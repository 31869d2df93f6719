// Proves that a recipe which has passed the check follows its loop, pass by pass: first its lines,
// then its columns, and then the whole of each pass.
import ./alu { memory_words }
import ./course { Course, can_gather }
import ./formulas { Id, Location, Node, World, first_value }
import ./graph { Check, costs_in, max_choices, start_of }
import ./instruction { Word, register_count }
import ./line { LineId, Place, Span, steps_on }
import ./one_at_a_time { State }
import ./program { Program }
import ./recipe { Fold, Last, Setup, Work }
import ./timing { Cost, total }
import ./trace { Live, Trace, live_of }

proof fn fits(c: Course, pass: Int) {
  claim c.world(pass).fits(c.proposal.graph.formulas.nodes)
  claim if pass == 0 {
    c.world(0).registers == c.machine.registers and c.world(0).memory == c.machine.memory
  }

  claim if pass > 0 {
    c.world(pass).memory == c.memory_after(pass - 1, c.world(pass - 1))
      and every at in 0..register_count {
        c.world(pass).registers[at] == c.value(c.proposal.graph.state.registers[at], pass - 1)
      }
  }

  unfold c.world(pass).fits(c.proposal.graph.formulas.nodes)
}

proof fn has_value(c: Course, id: Id, node: Node, pass: Int) {
  require c.proposal.has_node(id, node)
  claim c.value(id, pass) == c.world(pass).work_out(node)
}

pub proof fn line_is_sound(c: Course, passes: Int, written: Span, id: Int) {
  require c.can_run(passes, written), 0 <= id < c.proposal.recipe.setup.size
  claim c.proposal.is_line_sound(id, c.proposal.recipe.setup[id])
}

pub proof fn write_is_sound(c: Course, passes: Int, written: Span, at: Int) {
  require c.can_run(passes, written), 0 <= at < c.proposal.recipe.writes.size
  claim c.proposal.is_write_sound(at, c.write(at))
    and c.proposal.recipe.places.has(c.write(at).place)
}

pub proof fn work_is_sound(c: Course, passes: Int, written: Span, id: Int) {
  require c.can_run(passes, written), 0 <= id < c.proposal.recipe.works.size
  claim c.proposal.is_work_sound(id, c.proposal.recipe.works[id])
}

// A stride that's known before the plan runs is the real one.
proof fn has_stride(c: Course, passes: Int, written: Span, id: LineId) {
  require c.can_run(passes, written)
  decreases id
  claim if c.proposal.stride(id) is some(stride) { c.line(id).stride == stride }

  if c.proposal.recipe.setup.get(id) is some(setup) {
    line_is_sound(c, passes, written, id)
    if setup.op is :add(a, b) | :subtract(a, b) {
      has_stride(c, passes, written, a)
      has_stride(c, passes, written, b)
    }
  }
}

// A place's word is inside memory, so its line doesn't wrap.
pub proof fn is_in_memory(c: Course, passes: Int, written: Span, place: Place, pass: Int) {
  require c.can_run(passes, written), c.proposal.recipe.places.has(place), 0 <= pass < passes
  claim 0 <= c.cell(place, pass) < memory_words and c.proposal.lasts(place.base)
  claim c.cell(place, pass) == c.place(place).in_pass(pass)
  claim c.cell(place, pass) == c.line(place.base).in_pass(pass) +% place.offset
}

// How far apart two places on the same line are.
proof fn has_gap(c: Course, passes: Int, written: Span, a: Place, b: Place, one: Int, other: Int) {
  require c.can_run(passes, written),
    c.proposal.recipe.places.has(a),
    c.proposal.recipe.places.has(b)
  require a.base == b.base, passes > 0
  claim c.cell(a, one) - c.cell(b, other)
    == Int(a.offset -% b.offset) - (other - one) * c.line(a.base).stride
}

proof fn are_apart(
  c: Course,
  passes: Int,
  written: Span,
  a: Place,
  b: Place,
  one: Int,
  other: Int,
) {
  require c.can_run(passes, written), 0 <= one < passes, 0 <= other < passes
  claim if c.proposal.recipe.apart.has((a, b)) { c.cell(a, one) != c.cell(b, other) }
  claim if c.proposal.recipe.moving.has(a.base) { c.line(a.base).stride != 0 }
  claim passes <= c.proposal.recipe.most

  prove if c.proposal.recipe.apart.has((a, b)) { c.are_apart(a, b, passes) }
}

// Within a pass, a write's word is at no other place.
proof fn is_alone(c: Course, passes: Int, written: Span, at: Int, other: Place, pass: Int) {
  require c.can_run(passes, written), 0 <= at < c.proposal.recipe.writes.size, 0 <= pass < passes
  require c.proposal.recipe.places.has(other)
  claim c.hits(at, pass, c.cell(other, pass)) == (c.write(at).place == other)

  are_apart(c, passes, written, c.write(at).place, other, pass, pass)
}

proof fn divides(gap: Int, stride: Int, times: Int) {
  require stride != 0, gap == times * stride
  claim gap % stride == 0 and gap / stride == times
}

proof fn is_not_fed(
  c: Course,
  passes: Int,
  written: Span,
  at: Int,
  place: Place,
  earlier: Int,
  pass: Int,
) {
  require c.can_run(passes, written),
    0 <= at < c.proposal.recipe.writes.size,
    0 <= earlier < pass < passes
  require c.proposal.recipe.places.has(place), c.proposal.is_untouched(place)
  claim not c.hits(at, earlier, c.cell(place, pass))

  stored = c.write(at).place
  are_apart(c, passes, written, stored, place, earlier, pass)
  if stored.base == place.base {
    has_gap(c, passes, written, stored, place, earlier, pass)
    has_stride(c, passes, written, place.base)
    (gap, stride) = (Int(stored.offset -% place.offset), Int(c.line(place.base).stride))
    if stride != 0 and gap == (pass - earlier) * stride { divides(gap, stride, pass - earlier) }
  }
}

// Of two stores to a word, the one that a block makes later is from the later pass.
proof fn are_in_order(
  c: Course,
  passes: Int,
  written: Span,
  first: Int,
  second: Int,
  earlier: Int,
  later: Int,
) {
  require c.can_run(passes, written), 0 <= first < second < c.proposal.recipe.stores.size
  require 0 <= earlier < later < passes

  spec a = c.write(first).place
  spec b = c.write(second).place
  claim c.cell(a, later) != c.cell(b, earlier)

  prove c.proposal.can_go_first(a, b)
  are_apart(c, passes, written, a, b, later, earlier)
  if a.base == b.base {
    has_gap(c, passes, written, a, b, later, earlier)
    has_stride(c, passes, written, a.base)
  }
}

// So a block can make each store for all of its passes in turn.
pub proof fn stores_in_turn(
  c: Course,
  passes: Int,
  written: Span,
  at: Int,
  from: Int,
  to: Int,
  cell: Int,
  word: Word,
) {
  require c.can_run(passes, written),
    0 <= at < c.proposal.recipe.stores.size,
    0 <= from <= to <= passes
  decreases to
  claim c.in_passes(0, at + 1, from, to, cell, word)
    == c.in_passes(at, at + 1, from, to, cell, c.in_passes(0, at, from, to, cell, word))

  if to == from { return }
  stores_in_turn(c, passes, written, at, from, to - 1, cell, word)
  (w, before) = (c.world(to - 1), c.in_passes(0, at, from, to - 1, cell, word))
  if not c.hits(at, to - 1, cell)
      and range_list(0, at).first_where(other => c.hits(other, to - 1, cell)) is some(other) {
    prove every pass in from..to - 1 { not c.hits(at, pass, cell) } by {
      are_in_order(c, passes, written, other, at, pass, to - 1)
    }

    misses(c, at, at + 1, from, to, cell, c.in_passes(0, at, from, to, cell, word))
    overwrites(
      c,
      0,
      at,
      other,
      to - 1,
      w,
      cell,
      before,
      c.in_passes(0, at + 1, from, to - 1, cell, word),
    )
  } else if not c.hits(at, to - 1, cell) {
    prove every other in 0..at { not c.hits(other, to - 1, cell) }
  }
}

proof fn overwrites(
  c: Course,
  first: Int,
  end: Int,
  at: Int,
  pass: Int,
  w: World,
  cell: Int,
  a: Word,
  b: Word,
) {
  require first <= at < end, c.hits(at, pass, cell)
  decreases end - first
  claim c.in_pass(first, end, pass, w, cell, a) == c.in_pass(first, end, pass, w, cell, b)

  if at < end - 1 { overwrites(c, first, end - 1, at, pass, w, cell, a, b) }
}

pub proof fn misses(c: Course, first: Int, end: Int, from: Int, to: Int, cell: Int, word: Word) {
  require every pass in from..to {
    every at in first..end { not c.hits(at, pass, cell) }
  }

  decreases to - from
  claim c.in_passes(first, end, from, to, cell, word) == word

  if from < to { misses(c, first, end, from, to - 1, cell, word) }
}

pub proof fn goes_on(c: Course, end: Int, from: Int, to: Int, cell: Int, word: Word) {
  require 0 <= from <= to
  decreases to
  claim c.in_passes(0, end, 0, to, cell, word)
    == c.in_passes(0, end, from, to, cell, c.in_passes(0, end, 0, from, cell, word))

  if from < to { goes_on(c, end, from, to - 1, cell, word) }
}

// A word that no earlier pass writes is as it was at first.
proof fn is_fresh(c: Course, passes: Int, written: Span, pass: Int, cell: Int) {
  require c.can_run(passes, written), pass >= 0, 0 <= cell < memory_words
  require every earlier in 0..pass {
    every at in 0..c.proposal.recipe.writes.size { not c.hits(at, earlier, cell) }
  }

  claim c.world(pass).memory[cell] == c.machine.memory[cell]
    and c.finds(pass, cell, c.machine.memory[cell])
}

proof fn is_untouched(c: Course, passes: Int, written: Span, place: Place, pass: Int) {
  require c.can_run(passes, written),
    0 <= pass < passes,
    c.proposal.recipe.places.has(place),
    c.proposal.is_untouched(place)

  spec cell = c.cell(place, pass)
  claim 0 <= cell < memory_words
    and c.world(pass).memory[cell] == c.machine.memory[cell]
    and c.finds(pass, cell, c.machine.memory[cell])

  prove every earlier in 0..pass {
    every at in 0..c.proposal.recipe.writes.size { not c.hits(at, earlier, cell) }
  } by {
    is_not_fed(c, passes, written, at, place, earlier, pass)
  }

  is_fresh(c, passes, written, pass, cell)
}

proof fn is_only_hit(c: Course, end: Int, at: Int, pass: Int, w: World, cell: Int, word: Word) {
  require 0 <= at < end,
    c.hits(at, pass, cell),
    every later in at + 1..end { not c.hits(later, pass, cell) }
  decreases end
  claim c.in_pass(0, end, pass, w, cell, word) == w.of(c.write(at).node)

  if at < end - 1 { is_only_hit(c, end - 1, at, pass, w, cell, word) }
}

// The next pass finds what a write has left.
proof fn is_left(c: Course, passes: Int, written: Span, at: Int, pass: Int) {
  require c.can_run(passes, written), 0 <= at < c.proposal.recipe.writes.size, 0 <= pass < passes

  spec cell = c.cell(c.write(at).place, pass)
  claim 0 <= cell < memory_words
    and c.world(pass + 1).memory[cell] == c.value(c.write(at).node, pass)

  write_is_sound(c, passes, written, at)
  prove every later in at + 1..c.proposal.recipe.writes.size { not c.hits(later, pass, cell) } by {
    is_alone(c, passes, written, later, c.write(at).place, pass)
  }

  is_only_hit(
    c,
    c.proposal.recipe.writes.size,
    at,
    pass,
    c.world(pass),
    cell,
    c.world(pass).memory[cell],
  )
}

// The first `count` lines have their nodes' values in this pass, as far as they're meant to.
spec fn have_values(c: Course, count: Int, pass: Int) -> Bool {
  every id, setup in c.proposal.recipe.setup {
    if id < count and (pass == 0 or setup.lasts) {
      c.line(id).in_pass(pass) == c.value(setup.node, pass)
    }
  }
}

proof fn is_at_place(
  c: Course,
  passes: Int,
  written: Span,
  count: Int,
  node: Id,
  place: Place,
  pass: Int,
) {
  require c.can_run(passes, written),
    0 <= pass < passes,
    have_values(c, count, pass),
    place.base < count
  require c.proposal.is_word_at(node, place)

  spec cell = c.cell(place, pass)
  claim 0 <= cell < memory_words and c.value(node, pass) == c.world(pass).memory[cell]

  is_in_memory(c, passes, written, place, pass)
}

// A variable has what the pass before handed on.
proof fn hands_on(c: Course, passes: Int, written: Span, id: LineId, next: Id, pass: Int) {
  require c.can_run(passes, written),
    0 < pass < passes,
    have_values(c, id, pass),
    c.proposal.next_of_line(id) == next
  claim c.value(c.proposal.line_node(id), pass) == c.value(next, pass - 1)

  Setup { op, node, .. } = c.proposal.recipe.setup[id]
  if op is :load(place) and c.proposal.stride(place.base) is some(stride) {
    ahead = Place { base: place.base, offset: place.offset +% stride }
    if c.proposal.recipe.writes.find_where(write => write.place == ahead) is some(at) {
      is_at_place(c, passes, written, id, node, place, pass)
      has_stride(c, passes, written, place.base)
      is_left(c, passes, written, at, pass - 1)
    }
  }
}

proof fn distributes(a: Word, b: Word, factor: Word) {
  claim (a +% b) *% factor == (a *% factor) +% (b *% factor)
  claim a *% factor == factor *% a and (a +% b) *% factor == factor *% (a +% b)
}

proof fn shifts(a: Word, b: Word, count: Int) {
  require 0 <= count < 32
  claim (a +% b) <<% count == (a <<% count) +% (b <<% count)
}

proof fn regroups(a: Word, b: Word, c: Word, d: Word) {
  claim (a +% b) +% (c +% d) == (a +% c) +% (b +% d)
  claim (a +% b) -% (c +% d) == (a -% c) +% (b -% d)
}

proof fn starts_right(c: Course, passes: Int, written: Span, id: LineId) {
  require c.can_run(passes, written),
    passes > 0,
    id < c.proposal.recipe.setup.size,
    have_values(c, id, 0)
  claim c.line(id).in_pass(0) == c.value(c.proposal.line_node(id), 0)

  line_is_sound(c, passes, written, id)
  Setup { op, node, .. } = c.proposal.recipe.setup[id]
  prove every other in 0..=Int(id) { c.line(other).in_pass(0) == c.line(other).start }

  fits(c, 0)
  unfold c.line(id)
  if op is not :counter(_, _) { has_value(c, node, c.proposal.graph.formulas.nodes[node], 0) }
}

// A line that's made from two others keeps up with its node.
proof fn combines_right(
  c: Course,
  passes: Int,
  written: Span,
  id: LineId,
  a: LineId,
  b: LineId,
  pass: Int,
) {
  require c.can_run(passes, written), 0 < pass < passes, id < c.proposal.recipe.setup.size
  require have_values(c, id, pass), have_values(c, id, pass - 1)
  require c.proposal.recipe.setup[id].op is :add(x, y)
      | :subtract(x, y)
      | :scale(x, y)
      | :shift(x, y)
      | :fixed(_, x, y)
    and x == a
    and y == b

  spec node = c.proposal.line_node(id)
  claim c.value(node, pass) == c.value(node, pass - 1) +% c.line(id).stride

  line_is_sound(c, passes, written, id)
  op = c.proposal.recipe.setup[id].op
  (left, right) =
    (c.value(c.proposal.line_node(a), pass - 1), c.value(c.proposal.line_node(b), pass - 1))
  prove c.value(c.proposal.line_node(a), pass) == left +% c.line(a).stride

  prove c.value(c.proposal.line_node(b), pass) == right +% c.line(b).stride by {
    steps_on(c.line(b), pass - 1)
  }

  prove c.line(b).stride != 0 or right == c.line(b).start
  has_stride(c, passes, written, b)
  has_value(c, node, c.proposal.graph.formulas.nodes[node], pass)
  has_value(c, node, c.proposal.graph.formulas.nodes[node], pass - 1)
  if op is :add(_, _) | :subtract(_, _) {
    regroups(left, c.line(a).stride, right, c.line(b).stride)
  } else if op is :scale(_, _) {
    distributes(left, c.line(a).stride, right)
  } else if op is :shift(_, _) {
    shifts(left, c.line(a).stride, Int(right & 31))
  }
}

proof fn keeps_up(c: Course, passes: Int, written: Span, id: LineId, pass: Int) {
  require c.can_run(passes, written), 0 < pass < passes, c.proposal.lasts(id)
  require have_values(c, id, pass), have_values(c, c.proposal.recipe.setup.size, pass - 1)

  spec node = c.proposal.line_node(id)
  claim c.value(node, pass) == c.value(node, pass - 1) +% c.line(id).stride

  line_is_sound(c, passes, written, id)
  op = c.proposal.recipe.setup[id].op
  if op is :add(a, b) | :subtract(a, b) | :scale(a, b) | :shift(a, b) | :fixed(_, a, b) {
    combines_right(c, passes, written, id, a, b, pass)
  } else if op is :counter(first, step) and c.proposal.next_of_line(first) is some(next) {
    hands_on(c, passes, written, first, next, pass)
    prove c.world(pass - 1).obeys(:adds(node, next, c.proposal.line_node(step)))
    has_stride(c, passes, written, step)
    steps_on(c.line(step), pass - 1)
    unfold c.line(id)
  } else if op is :constant(value) {
    has_value(c, node, :constant(value), pass)
    has_value(c, node, :constant(value), pass - 1)
  } else if c.proposal.next_of_line(id) == node {
    hands_on(c, passes, written, id, node, pass)
  } else if op is :load(place) {
    is_at_place(c, passes, written, id, node, place, pass)
    is_at_place(c, passes, written, id, node, place, pass - 1)
    is_untouched(c, passes, written, place, pass)
    is_untouched(c, passes, written, place, pass - 1)
    has_stride(c, passes, written, place.base)
    has_gap(c, passes, written, place, place, pass - 1, pass)
  }
}

proof fn lines_follow(c: Course, passes: Int, written: Span, count: Int, pass: Int) {
  require c.can_run(passes, written), 0 <= pass < passes, 0 <= count <= c.proposal.recipe.setup.size
  decreases (pass, count)
  claim have_values(c, count, pass)

  if count == 0 { return }
  id = LineId(count - 1)
  lines_follow(c, passes, written, count - 1, pass)
  if pass == 0 {
    starts_right(c, passes, written, id)
  } else if c.proposal.lasts(id) {
    lines_follow(c, passes, written, c.proposal.recipe.setup.size, pass - 1)
    keeps_up(c, passes, written, id, pass)
  }
}

proof fn line_follows(c: Course, passes: Int, written: Span, id: LineId, pass: Int) {
  require c.can_run(passes, written), 0 <= pass < passes, id < c.proposal.recipe.setup.size
  claim if pass == 0 or c.proposal.lasts(id) {
    c.line(id).in_pass(pass) == c.value(c.proposal.line_node(id), pass)
  }

  lines_follow(c, passes, written, c.proposal.recipe.setup.size, pass)
}

// A fold has its variable's value as each pass begins, and what the pass hands on as it ends.
proof fn fold_follows(c: Course, passes: Int, written: Span, fold: Fold, next: Id, pass: Int) {
  require c.can_run(passes, written), 0 <= pass < passes, c.proposal.folds_to(fold) == next
  decreases pass

  spec variable = c.proposal.line_node(fold.first)
  claim c.folded(fold, pass) == c.value(variable, pass)
    and c.folded(fold, pass + 1) == c.value(next, pass)

  prove c.proposal.next_of_line(fold.first) == next
  lines_follow(c, passes, written, c.proposal.recipe.setup.size, pass)
  if pass > 0 {
    fold_follows(c, passes, written, fold, next, pass - 1)
    hands_on(c, passes, written, fold.first, next, pass)
  }

  prove c.folded(fold, pass) == c.value(variable, pass)
  fits(c, pass)
}

pub proof fn column_follows(c: Course, passes: Int, written: Span, id: Int, pass: Int) {
  require c.can_run(passes, written), 0 <= pass < passes, 0 <= id < c.proposal.recipe.works.size
  claim c.works_out(id, c.proposal.recipe.works[id], written, pass)

  work_is_sound(c, passes, written, id)
  Work { op, node } = c.proposal.recipe.works[id]
  unfold c.column(id, pass)
  if op is :spread(line) {
    line_follows(c, passes, written, line, pass)
  } else if op is :binary(_, a, b) {
    has_value(c, node, c.proposal.graph.formulas.nodes[node], pass)
    unfold c.column(a, pass)
    unfold c.column(b, pass)
  } else if op is :select(mask, a, b) {
    has_value(c, node, c.proposal.graph.formulas.nodes[node], pass)
    unfold c.column(mask, pass)
    unfold c.column(a, pass)
  } else if op is :load(place) {
    lines_follow(c, passes, written, c.proposal.recipe.setup.size, pass)
    is_in_memory(c, passes, written, place, pass)
    is_untouched(c, passes, written, place, pass)
  } else if op is :gather(base, offset) and can_gather(c.column(base, pass) +% offset, written) {
    is_fresh(c, passes, written, pass, c.column(base, pass) +% offset)
  } else if op is :scan(fold) and c.proposal.folds_to(fold) is some(next) {
    fold_follows(c, passes, written, fold, next, pass)
  }
}

pub proof fn ends_right(c: Course, passes: Int, written: Span, last: Last, node: Id, done: Int) {
  require c.can_run(passes, written), 0 < done <= passes, c.proposal.ends_as(last, node)
  claim c.last(last, done) == c.value(node, done - 1)

  if last is :line(id) {
    line_follows(c, passes, written, id, done - 1)
  } else if last is :kept(id) and c.proposal.recipe.kept.get(id) is some(fold) {
    if fold.how != :replace { fold_follows(c, passes, written, fold, node, done - 1) }
  }
}

proof fn is_located(c: Course, passes: Int, written: Span, place: Place, pass: Int) {
  require c.can_run(passes, written), 0 <= pass < passes, c.proposal.recipe.places.has(place)
  claim c.world(pass).cell(c.proposal.location(place)) == c.cell(place, pass)
    and 0 <= c.cell(place, pass) < memory_words

  is_in_memory(c, passes, written, place, pass)
  line_follows(c, passes, written, place.base, pass)
}

proof fn passes_check(c: Course, passes: Int, written: Span, check: Check, pass: Int) {
  require c.can_run(passes, written),
    0 <= pass < passes,
    c.goes_round(written, pass + 1),
    c.proposal.makes_check(check)
  claim not check.comparison.is_true(c.value(check.left, pass), c.value(check.right, pass))

  prove every limit in c.proposal.recipe.limits {
    if c.proposal.lasts(limit.left) and c.proposal.lasts(limit.right) {
      not limit.comparison.is_true(
        c.value(c.proposal.line_node(limit.left), pass),
        c.value(c.proposal.line_node(limit.right), pass),
      )
    }
  } by {
    unfold c.can_run(passes, written)
    line_follows(c, passes, written, limit.left, pass)
  }
}

// A location is inside memory, and a write reaches its word only by that name.
spec fn is_clear(c: Course, location: Location, pass: Int) -> Bool {
  cell = c.world(pass).cell(location)
  0 <= cell < memory_words and every at in 0..c.proposal.recipe.writes.size {
    not c.hits(at, pass, cell) or c.proposal.location(c.write(at).place) == location
  }
}

proof fn clears(c: Course, passes: Int, written: Span, location: Location, pass: Int) {
  require c.can_run(passes, written),
    0 <= pass < passes,
    c.goes_round(written, pass + 1),
    c.proposal.looks_at(location)
  claim is_clear(c, location, pass)

  cell = c.world(pass).cell(location)
  if c.proposal.recipe.places.first_where(place => c.proposal.location(place) == location)
      is some(place) {
    is_located(c, passes, written, place, pass)
    prove every at in 0..c.proposal.recipe.writes.size {
      not c.hits(at, pass, cell) or c.write(at).place == place
    } by {
      is_alone(c, passes, written, at, place, pass)
    }
  }
}

proof fn is_clean(c: Course, passes: Int, written: Span, pass: Int) {
  require c.can_run(passes, written), 0 <= pass < passes, c.goes_round(written, pass + 1)
  claim c.proposal.graph.is_clean(c.world(pass))

  (graph, w) = (c.proposal.graph, c.world(pass))
  prove every check in graph.checks {
    not check.comparison.is_true(w.of(check.left), w.of(check.right))
  } by {
    passes_check(c, passes, written, check, pass)
  }

  prove every location in graph.locations { is_clear(c, location, pass) } by {
    clears(c, passes, written, location, pass)
  }

  unfold graph.is_clean(w)
}

// What the graph says of a pass is how the next one begins.
proof fn is_next_world(c: Course, passes: Int, written: Span, live: Live, pass: Int) {
  require c.can_run(passes, written),
    0 <= pass < passes,
    c.proposal.graph.state.describes(c.world(pass), live)
  claim live == start_of(c.world(pass + 1), live.cost)

  (w, next) = (c.world(pass), c.world(pass + 1))
  prove every cell in 0..memory_words { live.memory[cell] == next.memory[cell] } by {
    if range_list(0, c.proposal.recipe.writes.size).first_where(at => c.hits(at, pass, cell))
        is some(at) {
      write_is_sound(c, passes, written, at)
      is_located(c, passes, written, c.write(at).place, pass)
      is_left(c, passes, written, at, pass)
    } else {
      prove every at in 0..c.proposal.recipe.writes.size { not c.hits(at, pass, cell) }
    }
  }
}

// An extra's total doesn't wrap.
proof fn counts_up(c: Course, passes: Int, written: Span, at: Int, pass: Int) {
  require c.can_run(passes, written), c.proposal.graph.counts_fit(), 0 <= pass < passes
  require 0 <= at < c.proposal.recipe.extras.size, at < c.proposal.graph.extras.size
  decreases pass

  spec id = c.proposal.recipe.extras[at].1
  claim Int(c.last(:kept(id), pass + 1))
    == Int(c.last(:kept(id), pass)) + c.value(c.proposal.graph.extras[at].count, pass)
  claim -max_choices * (pass + 1) <= c.last(:kept(id), pass + 1) <= 0 and c.last(:kept(id), 0) == 0

  prove c.proposal.is_extra_sound(at)
  if pass > 0 { counts_up(c, passes, written, at, pass - 1) }
}

proof fn times_adds_up(cost: Cost, a: Int, b: Int) {
  claim cost.times(a + b) == cost.times(a).plus(cost.times(b))
}

proof fn extras_add_up(c: Course, passes: Int, written: Span, count: Int, pass: Int) {
  require c.can_run(passes, written), c.proposal.graph.counts_fit(), 0 <= pass < passes
  require 0 <= count <= c.proposal.recipe.extras.size, count <= c.proposal.graph.extras.size
  decreases count

  spec costs = costs_in(c.proposal.graph.extras, c.world(pass))
  claim c.extra_cost(count, pass + 1) == c.extra_cost(count, pass).plus(total(costs[..count]))
  claim c.extra_cost(count, 0) == Cost {}

  if count == 0 { return }
  extras_add_up(c, passes, written, count - 1, pass)
  counts_up(c, passes, written, count - 1, pass)
  prove c.proposal.is_extra_sound(count - 1) by { unfold c.can_run(passes, written) }
  (tally, id) = c.proposal.recipe.extras[count - 1]
  times_adds_up(
    tally.cost(),
    -Int(c.last(:kept(id), pass)),
    -Int(c.value(c.proposal.graph.extras[count - 1].count, pass)),
  )
}

proof fn costs_add_up(c: Course, passes: Int, written: Span, pass: Int) {
  require c.can_run(passes, written), c.proposal.graph.counts_fit(), 0 <= pass < passes
  claim c.cost(pass + 1) == c.cost(pass).plus(c.proposal.graph.cost_in(c.world(pass)))
    and c.cost(0) == Cost {}

  prove c.proposal.are_extras_sound()

  extras_add_up(c, passes, written, c.proposal.graph.extras.size, pass)
  costs = costs_in(c.proposal.graph.extras, c.world(pass))
  prove costs[..c.proposal.graph.extras.size] == costs
}

// The passes that have gone round are the trace's own, so they do what the program does.
pub proof fn follows_loop(
  c: Course,
  passes: Int,
  written: Span,
  done: Int,
  trace: Trace,
  program: Program,
  from: State,
  cost: Cost,
) {
  require c.can_run(passes, written), 0 <= done <= passes, passes > 0, c.goes_round(written, done)
  require c.proposal.graph.is_for(trace), trace.is_right(program, trace.end.target)
  require live_of(c.machine, cost).is_at(program, from, trace.end.target)
  decreases done
  claim start_of(c.world(done), cost.plus(c.cost(done))).is_at(program, from, trace.end.target)

  unfold c.proposal.graph.is_for(trace)
  costs_add_up(c, passes, written, max(done - 1, 0))
  if done == 0 { return }

  follows_loop(c, passes, written, done - 1, trace, program, from, cost)
  before = start_of(c.world(done - 1), cost.plus(c.cost(done - 1)))
  is_clean(c, passes, written, done - 1)
  prove trace.pass(before).cost == cost.plus(c.cost(done))
  is_next_world(c, passes, written, trace.pass(before), done - 1)
}

// A register that has no result is left alone.
pub proof fn is_left_alone(c: Course, register: Int, done: Int) {
  require 0 <= register < register_count, done >= 0, c.machine.registers[0] == 0
  decreases done
  claim if done > 0 {
    c.world(done).registers[register]
      == c.value(c.proposal.graph.state.registers[register], done - 1)
  }

  claim if c.proposal.graph.state.registers[register] == register {
    c.world(done).registers[register] == c.machine.registers[register]
  }

  if done > 0 { is_left_alone(c, register, done - 1) }
}

proof fn splits(c: Course, middle: Int, end: Int, pass: Int, w: World, cell: Int, word: Word) {
  require 0 <= middle <= end
  decreases end
  claim c.in_pass(0, end, pass, w, cell, word)
    == c.in_pass(middle, end, pass, w, cell, c.in_pass(0, middle, pass, w, cell, word))

  if middle < end { splits(c, middle, end - 1, pass, w, cell, word) }
}

pub proof fn is_fixed(c: Course, passes: Int, written: Span, at: Int, pass: Int) {
  require c.can_run(passes, written),
    c.proposal.recipe.stores.size <= at < c.proposal.recipe.writes.size
  claim c.cell(c.write(at).place, pass) == c.place(c.write(at).place).start

  has_stride(c, passes, written, c.write(at).place.base)
}

// Only the last pass's saves have to be made.
pub proof fn saves_last(c: Course, passes: Int, written: Span, done: Int, cell: Int) {
  require c.can_run(passes, written), done > 0, 0 <= cell < memory_words
  decreases done

  spec stores = c.proposal.recipe.stores.size
  spec writes = c.proposal.recipe.writes.size
  claim c.world(done).memory[cell]
    == c.in_pass(stores, writes, done - 1, c.world(done - 1), cell, c.stored(done, cell))

  w = c.world(done - 1)
  splits(c, stores, writes, done - 1, w, cell, w.memory[cell])
  if range_list(stores, writes).first_where(at => c.hits(at, done - 1, cell)) is some(at) {
    overwrites(
      c,
      stores,
      writes,
      at,
      done - 1,
      w,
      cell,
      c.stored(done, cell),
      c.in_pass(0, stores, done - 1, w, cell, w.memory[cell]),
    )
  } else if done > 1 {
    prove every at in stores..writes { not c.hits(at, done - 2, cell) } by {
      prove range_list(stores, writes)[at - stores] == at
      is_fixed(c, passes, written, at, done - 1)
    }

    saves_last(c, passes, written, done - 1, cell)
  }
}
