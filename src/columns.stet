// Runs a loop's passes side by side, a block at a time, and is proved to follow their course.
import cpu/simd
import cpu/simd512
import ./alu { memory_words }
import ./course { Course, Reach, can_gather }
import ./course_proof
import ./instruction { Word }
import ./lanes {
  Column, Count, after_store, binary, block_size, combined, first_where, gather, last_on, load,
  moved_by, replace_where, scan, select, spread, store, sum,
}
import ./line { Line, Passes, Place, Span }
import ./machine { Memory }
import ./recipe { Fold, Recipe, Work, Write }

// Room for a plan to work in. `carries` takes each scan's variable from one block to the next.
pub data Scratch {
  lines: List<Line> = [],
  columns: List<Column> = [],
  carries: List<Word> = [],
  kept: List<Word> = [],
}

pub fn Scratch.make_room(edit self, recipe: Recipe) {
  @lines.grow_to(recipe.setup.size, Line {})
  @columns.grow_to(recipe.works.size, [0; block_size])
  @carries.grow_to(recipe.works.size, 0)
  @kept.grow_to(recipe.kept.size, 0)
}

// Runs up to `most` passes, and returns how many it did before one was stopped. All of its stores
// are within `written`.
pub simd fn run(
  recipe: Recipe,
  edit scratch: Scratch,
  edit memory: Memory,
  written: Span,
  most: Passes,
  c: ProofOnly<Course>,
) -> Passes {
  proved require c.can_run(most, written),
    c.proposal.recipe == recipe,
    c.has_lines(scratch.lines),
    memory == c.machine.memory
  claim result <= most and c.goes_round(written, result) and scratch.lines == old scratch.lines
  claim c.has_stored(memory, result) and (result == 0 or c.has_kept(scratch.kept, result))

  simd512.enable()
  simd.enable_gathers()

  lines = scratch.lines[..]
  edit columns = scratch.columns[..]
  edit carries = scratch.carries[..]
  edit kept = scratch.kept[..]
  spec reach = Reach { passes: most, written }
  var done: Passes = 0
  while done < most {
    count =
      work_out_all(recipe.works, lines, edit columns, edit carries, memory, written, done, most, c)
    if count == 0 { break }

    store_all(recipe, lines, columns, edit memory, done, count, c, proof_only(reach))
    keep_all(recipe.kept, lines, columns, edit kept, done, count, c, proof_only(reach))
    done += count
    if count < block_size { break }
  }

  done
}

// It's the column with this id, in the passes that are wanted.
spec fn holds(c: Course, column: Column, id: Int, done: Int, count: Int) -> Bool {
  every k in 0..block_size { k >= count or column[k] == c.column(id, done + k) }
}

// Each column before `end` has been made.
spec fn are_made(c: Course, columns: [Column], end: Int, done: Int, count: Int) -> Bool {
  every id, work in c.proposal.recipe.works {
    if id < end and work.op is not :stop_if(_, _, _) {
      id < columns.size and holds(c, columns[id], id, done, count)
    }
  }
}

// Each scan from `first` up to `end` carries its variable as it is after this many passes.
spec fn are_carried(c: Course, carries: [Word], first: Int, end: Int, done: Int) -> Bool {
  every id, work in c.proposal.recipe.works {
    if first <= id < end and work.op is :scan(fold) { carries.get(id) == c.folded(fold, done) }
  }
}

spec fn get_past(c: Course, work: Work, written: Span, done: Int, count: Int) -> Bool {
  every pass in done..done + count { c.gets_past(work, written, pass) }
}

// Makes a block's columns, and returns how many of its passes are wanted.
inline fn work_out_all(
  works: [Work],
  lines: [Line],
  edit columns: [Column],
  edit carries: [Word],
  memory: Memory,
  written: Span,
  done: Passes,
  most: Passes,
  c: ProofOnly<Course>,
) -> Count {
  proved require c.can_run(most, written),
    c.proposal.recipe.works == works,
    c.has_lines(lines),
    done < most
  proved require c.has_stored(memory, done),
    done == 0 or are_carried(c, carries, 0, works.size, done)
  claim done + result <= most and every work in works { get_past(c, work, written, done, result) }
  claim if result > 0 { are_made(c, columns, works.size, done, result) }
  claim if result == block_size { are_carried(c, carries, 0, works.size, done + block_size) }

  var count = Count(min(most - done, block_size))
  for to, work in works {
    invariant done == 0 or are_carried(c, carries, to, works.size, done)

    prove every pass in done..done + count { c.works_out(to, work, written, pass) } by {
      course_proof.column_follows(c, most, written, to, pass)
    }

    count = work_out(work, to, lines, edit columns, edit carries, memory, written, done, count, c)
    if count == 0 { return 0 }
  }

  count
}

// Makes the column `to`, and returns how many of the passes are still wanted.
inline fn work_out(
  work: Work,
  to: Size,
  lines: [Line],
  edit columns: [Column],
  edit carries: [Word],
  memory: Memory,
  written: Span,
  done: Passes,
  count: Count,
  c: ProofOnly<Course>,
) -> Count {
  proved require c.proposal.is_work_sound(to, work), c.has_lines(lines), c.has_stored(memory, done)
  proved require are_made(c, columns, to, done, count)
  proved require every pass in done..done + count { c.works_out(to, work, written, pass) }
  proved require if work.op is :scan(fold) and done > 0 { carries.get(to) == c.folded(fold, done) }
  claim result <= count and get_past(c, work, written, done, result)
  claim columns.size == old columns.size
    and every id in 0..columns.size { id == to or columns[id] == (old columns)[id] }
  claim carries.size == old carries.size
    and every id in 0..carries.size { id == to or carries[id] == (old carries)[id] }
  claim if work.op is not :stop_if(_, _, _) {
    to < columns.size and holds(c, columns[to], to, done, result)
  }

  claim if work.op is :scan(fold) and count == block_size {
    carries.get(to) == c.folded(fold, done + block_size)
  }

  match work.op {
    :spread(id) => columns[to] = spread(lines[id], done)
    :binary(operator, a, b) => binary(edit columns, to, operator, a, b)
    :select(mask, a, b) => columns[to] = select(columns[mask], columns[a], columns[b])
    :load(place) => load_place(edit columns[to], memory, place, lines, done, c)
    :gather(base, offset) => {
      columns[to] = moved_by(columns[base], offset)
      return gather(edit columns[to], memory, written, count)
    }
    :scan(fold) => {
      var carry = if done == 0 { lines[fold.first].start } else { carries[to] }
      columns[to] = scanned(fold, columns, edit carry, proof_only(done), proof_only(count), c)
      carries[to] = carry
    }
    :stop_if(comparison, a, b) => return first_where(comparison, columns[a], columns[b], count)
  }

  count
}

inline fn load_place(
  edit column: Column,
  memory: Memory,
  place: Place,
  lines: [Line],
  done: Passes,
  c: ProofOnly<Course>,
) {
  proved require c.has_lines(lines), c.proposal.has_line(place.base)
  claim every k in 0..block_size {
    if 0 <= c.cell(place, done + k) < memory_words { column[k] == memory[c.cell(place, done + k)] }
  }

  line = place.line(lines)

  load(edit column, memory, line, done)
}

// A fold's inputs have been made.
spec fn can_fold(c: Course, fold: Fold, columns: [Column], done: Int, count: Int) -> Bool {
  fold.column < columns.size
    and holds(c, columns[fold.column], fold.column, done, count)
    and if fold.how is :replace_where(mask) {
      mask < columns.size and holds(c, columns[mask], mask, done, count)
    } else {
      true
    }
}

// A fold's variable as each pass of the block finds it.
inline fn scanned(
  fold: Fold,
  columns: [Column],
  edit carry: Word,
  done: ProofOnly<Int>,
  count: ProofOnly<Int>,
  c: ProofOnly<Course>,
) -> Column {
  proved require done >= 0,
    count <= block_size,
    can_fold(c, fold, columns, done, count),
    carry == c.folded(fold, done)
  claim every k in 0..count { result[k] == c.folded(fold, done + k) }
  claim if count == block_size { carry == c.folded(fold, done + block_size) }

  values = columns[fold.column]
  match fold.how {
    :add => scan(:add, 0, edit carry, values)
    :smaller => scan(:smaller, Word.max_value(), edit carry, values)
    :larger => scan(:larger, Word.min_value(), edit carry, values)
    :replace_where(mask) => replace_where(columns[mask], edit carry, values)
    :replace => panic("a scan replaces only where a mask says")
  }
}

inline fn store_all(
  recipe: Recipe,
  lines: [Line],
  columns: [Column],
  edit memory: Memory,
  done: Passes,
  count: Count,
  c: ProofOnly<Course>,
  reach: ProofOnly<Reach>,
) {
  spec most = reach.passes
  spec written = reach.written
  proved require c.can_run(most, written),
    c.proposal.recipe == recipe,
    c.has_lines(lines),
    done + count <= most,
    count > 0
  proved require are_made(c, columns, recipe.works.size, done, count), c.has_stored(memory, done)
  claim c.has_stored(memory, done + count)

  spec end = done + count
  prove every cell in 0..memory_words {
    c.in_passes(0, 0, done, end, cell, memory[cell]) == memory[cell]
  } by {
    course_proof.misses(c, 0, 0, done, end, cell, memory[cell])
  }

  for at, column in recipe.stores {
    invariant every cell in 0..memory_words {
      memory[cell] == c.in_passes(0, at, done, end, cell, (old memory)[cell])
    }

    Write { place, .. } = recipe.writes[at]
    proof {
      course_proof.write_is_sound(c, most, written, at)
      course_proof.is_in_memory(c, most, written, place, done)
    }

    prove c.proposal.is_input(recipe.works.size, column)
      and c.proposal.column_node(column) == c.write(at).node
    prove holds(c, columns[column], column, done, count)
    line = place.line(lines).from(done)
    prove every k in 0..count {
      line.exactly(k) == c.cell(c.write(at).place, done + k)
        and columns[column][k] == c.value(c.write(at).node, done + k)
    } by {
      unfold c.cell(place, done + k)
      unfold c.column(column, done + k)
    }

    spec before = memory
    store(edit memory, line, columns[column], count)
    prove every cell in 0..memory_words {
      memory[cell] == c.in_passes(0, at + 1, done, end, cell, (old memory)[cell])
    } by {
      is_one_write(c, at, done, line, columns[column], count, cell, before[cell])
      course_proof.stores_in_turn(c, most, written, at, done, end, cell, (old memory)[cell])
    }
  }

  prove every cell in 0..memory_words { memory[cell] == c.stored(end, cell) } by {
    course_proof.goes_on(c, recipe.stores.size, done, end, cell, c.machine.memory[cell])
  }
}

proof fn is_one_write(
  c: Course,
  at: Int,
  done: Int,
  line: Line,
  column: Column,
  count: Int,
  cell: Int,
  word: Word,
) {
  require 0 <= count <= block_size
  require every k in 0..count {
    line.exactly(k) == c.cell(c.write(at).place, done + k)
      and column[k] == c.value(c.write(at).node, done + k)
  }

  decreases count
  claim after_store(line, column, count, cell, word)
    == c.in_passes(at, at + 1, done, done + count, cell, word)

  if count > 0 {
    is_one_write(c, at, done, line, column, count - 1, cell, word)
  }
}

inline fn keep_all(
  folds: [Fold],
  lines: [Line],
  columns: [Column],
  edit kept: [Word],
  done: Passes,
  count: Count,
  c: ProofOnly<Course>,
  reach: ProofOnly<Reach>,
) {
  proved require c.can_run(reach.passes, reach.written),
    c.proposal.recipe.kept == folds,
    c.has_lines(lines),
    count > 0
  proved require are_made(c, columns, c.proposal.recipe.works.size, done, count),
    done == 0 or c.has_kept(kept, done)
  claim c.has_kept(kept, done + count)

  for at, fold in folds {
    invariant every other, each in folds {
      if other < at {
        kept.get(other) == c.folded(each, done + count)
      } else {
        done == 0 or kept.get(other) == c.folded(each, done)
      }
    }

    before = if done == 0 { lines[fold.first].start } else { kept[at] }
    kept[at] = folded(fold, columns, before, count, proof_only(done), c)
  }
}

// A fold's variable after this block.
inline fn folded(
  fold: Fold,
  columns: [Column],
  before: Word,
  count: Count,
  done: ProofOnly<Int>,
  c: ProofOnly<Course>,
) -> Word {
  proved require done >= 0,
    count > 0,
    can_fold(c, fold, columns, done, count),
    before == c.folded(fold, done)
  claim result == c.folded(fold, done + count)

  values = columns[fold.column]
  match fold.how {
    :add => {
      proof is_total(c, fold, values, done, count)
      before +% sum(values, count)
    }
    :replace => values[count - 1]
    :replace_where(mask) => {
      last = last_on(columns[mask], count)
      proof is_unchanged(
        c,
        fold,
        columns[mask],
        done,
        if last is some(k) { k + 1 } else { 0 },
        count,
      )
      if last is some(k) { values[k] } else { before }
    }
    :smaller | :larger => panic("a record is kept by a scan")
  }
}

proof fn is_total(c: Course, fold: Fold, values: Column, done: Int, count: Int) {
  require done >= 0,
    0 <= count <= block_size,
    fold.how == :add,
    holds(c, values, fold.column, done, count)
  decreases count
  claim c.folded(fold, done + count) == c.folded(fold, done) +% combined(:add, 0, values, 0, count)

  if count > 0 { is_total(c, fold, values, done, count - 1) }
}

proof fn is_unchanged(c: Course, fold: Fold, mask: Column, done: Int, first: Int, count: Int) {
  require done >= 0, 0 <= first <= count <= block_size, every k in first..count { mask[k] >= 0 }
  require fold.how is :replace_where(id) and holds(c, mask, id, done, count)
  decreases count
  claim c.folded(fold, done + count) == c.folded(fold, done + first)

  if first < count { is_unchanged(c, fold, mask, done, first, count - 1) }
}
