// Checks that a recipe does what a loop's graph says. The planner only proposes, and isn't proved.
// A recipe that passes this check is proved to be right (see course.stet), and no other is run.
import ./formulas { Id, Location, Node, Operator, Replacement }
import ./graph { Check, Graph }
import ./instruction { Word, register_count }
import ./line { LineId, Place }
import ./recipe { ColumnId, Fold, Last, Recipe, Setup, Work, Write }

pub data Proposal { graph: Graph, recipe: Recipe }

pub fn Proposal.is_sound(self) -> Bool {
  max(@recipe.setup.size, @recipe.works.size) <= u32.max_value()
    and @are_lines_sound()
    and @are_columns_sound()
    and @are_writes_sound()
    and @covers_the_graph()
    and @are_results_sound()
    and @are_extras_sound()
}

pub fn Proposal.has_node(self, id: Id, node: Node) -> Bool { @graph.formulas.nodes.get(id) == node }

pub fn Proposal.has_line(self, id: LineId) -> Bool { id < @recipe.setup.size }

// These two give -1, which is no node, for a line or a column that isn't there.
pub fn Proposal.line_node(self, id: LineId) -> Id { @recipe.setup.get(id)?.node else -1 }

pub fn Proposal.column_node(self, id: ColumnId) -> Id { @recipe.works.get(id)?.node else -1 }

pub fn Proposal.stride(self, id: LineId) -> Word? { (try @recipe.setup.get(id)).stride }

pub fn Proposal.lasts(self, id: LineId) -> Bool {
  @recipe.setup.get(id) is some(line) and line.lasts
}

pub fn Proposal.location(self, place: Place) -> Location {
  Location { base: @line_node(place.base), offset: place.offset }
}

pub fn Proposal.are_lines_sound(self) -> Bool {
  (every id, line in @recipe.setup { @is_line_sound(id, line) })
    and @recipe.places.all(place => @lasts(place.base))
    and @recipe.limits.all(limit => @has_line(limit.left) and @has_line(limit.right))
    and @recipe.apart.all(pair => @has_line(pair.0.base) and @has_line(pair.1.base))
    and @recipe.moving.all(id => @has_line(id))
}

pub fn Proposal.is_line_sound(self, id: Int, line: Setup) -> Bool {
  Setup { op, node, stride, lasts } = line
  match op {
    :constant(value) => @has_node(node, :constant(value)) and stride == 0
    :register(register) => {
      @has_node(node, :register(register)) and stride == 0 and (not lasts or @next_of(line) == node)
    }
    :load(place) => {
      is_fixed = @stride(place.base) == 0 and @is_untouched(place)
      place.base < id
        and @is_word_at(node, place)
        and stride == 0
        and (not lasts or is_fixed or @next_of(line) == node)
    }
    :add(a, b) => @combines(id, node, :add, a, b) and @has_stride(stride, :add, a, b)
    :subtract(a, b) => @combines(id, node, :subtract, a, b) and @has_stride(stride, :subtract, a, b)
    :scale(a, b) => {
      (@combines(id, node, :multiply, a, b) or @combines(id, node, :multiply, b, a))
        and @stride(b) == 0
        and stride is none
    }
    :shift(a, b) => @combines(id, node, :shift_left, a, b) and @stride(b) == 0 and stride is none
    :fixed(operator, a, b) => {
      @combines(id, node, operator, a, b) and @stride(a) == 0 and @stride(b) == 0 and stride == 0
    }
    :counter(first, step) => {
      first < id
        and step < id
        and @line_node(first) == node
        and @next_of_line(first) is some(next)
        and @graph.formulas.laws.has(:adds(node, next, @line_node(step)))
        and @lasts(step)
        and @stride(step) == 0
        and (if stride is some(n) { @recipe.setup.get(step)?.op == :constant(n) } else { true })
    }
  }
}

fn Proposal.combines(self, id: Int, node: Id, operator: Operator, a: LineId, b: LineId) -> Bool {
  a < id
    and b < id
    and @lasts(a)
    and @lasts(b)
    and @has_node(node, :binary(operator, @line_node(a), @line_node(b)))
}

fn Proposal.has_stride(self, stride: Word?, operator: Operator, a: LineId, b: LineId) -> Bool {
  stride is none
    or (@stride(a) is some(x) and @stride(b) is some(y) and stride == operator.apply(x, y))
}

pub fn Proposal.is_word_at(self, node: Id, place: Place) -> Bool {
  @has_line(place.base) and @recipe.places.has(place) and @has_node(node, :word(@location(place)))
}

// What each pass hands on to the next in the register or the word that this line begins with.
pub fn Proposal.next_of(self, line: Setup) -> Id? {
  match line.op {
    :register(register) => @graph.state.registers[register]
    :load(Place { base, offset }) => {
      ahead = Place { base, offset: offset +% try @stride(base) }
      @recipe.writes.first_where(write => write.place == ahead)?.node
    }
    else => none
  }
}

pub fn Proposal.next_of_line(self, id: LineId) -> Id? { @next_of(try @recipe.setup.get(id)) }

// Whether no pass finds a word here that an earlier one stored.
pub fn Proposal.is_untouched(self, place: Place) -> Bool {
  @recipe.writes.all(write => @never_feeds(write.place, place))
}

pub fn Proposal.never_feeds(self, stored: Place, loaded: Place) -> Bool {
  if stored.base != loaded.base { return @recipe.apart.has((stored, loaded)) }

  stride = @stride(stored.base)
    else return @recipe.apart.has((stored, loaded))
      or (stored == loaded and @recipe.moving.has(stored.base))

  gap = Int(stored.offset -% loaded.offset)
  if stride == 0 {
    gap != 0
  } else {
    gap % stride != 0 or gap / stride < 1 or gap / stride >= @recipe.most
  }
}

pub fn Proposal.are_columns_sound(self) -> Bool {
  (every id, work in @recipe.works { @is_work_sound(id, work) })
    and @recipe.kept.all(fold => @can_fold(@recipe.works.size, fold))
}

// Whether this is a column that's made before the op at `id`.
pub fn Proposal.is_input(self, id: Int, column: ColumnId) -> Bool {
  column < id and @recipe.works.get(column) is some(work) and work.op is not :stop_if(_, _, _)
}

pub fn Proposal.can_fold(self, id: Int, fold: Fold) -> Bool {
  @has_line(fold.first)
    and @is_input(id, fold.column)
    and (if fold.how is :replace_where(mask) { @is_input(id, mask) } else { true })
}

pub fn Proposal.is_work_sound(self, id: Int, work: Work) -> Bool {
  Work { op, node } = work
  match op {
    :spread(line) => @lasts(line) and @line_node(line) == node
    :binary(operator, a, b) => {
      @is_input(id, a)
        and @is_input(id, b)
        and @has_node(node, :binary(operator, @column_node(a), @column_node(b)))
    }
    :select(mask, a, b) => {
      @is_input(id, mask)
        and @is_input(id, a)
        and @is_input(id, b)
        and @has_node(node, :select(@column_node(mask), @column_node(a), @column_node(b)))
    }
    :load(place) => @is_word_at(node, place) and @is_untouched(place)
    :gather(base, offset) => {
      @is_input(id, base) and @has_node(node, :word(Location { base: @column_node(base), offset }))
    }
    :scan(fold) =>
      @can_fold(id, fold) and @line_node(fold.first) == node and @folds_to(fold) is not none
    :stop_if(_, a, b) => @is_input(id, a) and @is_input(id, b)
  }
}

// If a fold does what each pass does to the variable that it begins with, returns what a pass hands
// on.
pub fn Proposal.folds_to(self, fold: Fold) -> Id? {
  (variable, next, value) =
    (@line_node(fold.first), try @next_of_line(fold.first), @column_node(fold.column))
  laws = @graph.formulas.laws
  is_right = match fold.how {
    :add => laws.has(:adds(variable, next, value))
    :smaller => @is_either_way(next, :smaller, variable, value)
    :larger => @is_either_way(next, :larger, variable, value)
    :replace => next == value
    :replace_where(mask) =>
      laws.has(:replaces(variable, next, Replacement { mask: @column_node(mask), value }))
  }

  if is_right { next } else { none }
}

fn Proposal.is_either_way(self, node: Id, operator: Operator, a: Id, b: Id) -> Bool {
  @has_node(node, :binary(operator, a, b)) or @has_node(node, :binary(operator, b, a))
}

// Whether this has the node's value in the last pass.
pub fn Proposal.ends_as(self, last: Last, node: Id) -> Bool {
  match last {
    :line(id) => @lasts(id) and @line_node(id) == node
    :kept(id) => {
      @recipe.kept.get(id) is some(fold)
        and node == if fold.how == :replace { @column_node(fold.column) } else { @folds_to(fold) }
    }
  }
}

pub fn Proposal.are_writes_sound(self) -> Bool {
  @recipe.writes.size == @recipe.stores.size + @recipe.saves.size
    and every at, write in @recipe.writes { @is_write_sound(at, write) }
}

pub fn Proposal.is_write_sound(self, at: Int, write: Write) -> Bool {
  Recipe { places, writes, stores, saves, works, .. } = @recipe
  Write { place, node } = write
  if not (0 <= at < writes.size) { return false }

  is_made = if stores.get(at) is some(column) {
    @is_input(works.size, column)
      and @column_node(column) == node
      and every earlier in 0..at { @can_go_first(writes[earlier].place, place) }
  } else {
    saves.get(at - stores.size) is some(last) and @ends_as(last, node) and @stride(place.base) == 0
  }

  is_made
    and @graph.state.written.get(@location(place)) == node
    and places.has(place)
    and places.all(other => other.base == place.base or @recipe.apart.has((place, other)))
    and every earlier in 0..at { writes[earlier].place != place }
}

// Where two stores reach the same word, the first has to get there in an earlier pass.
pub fn Proposal.can_go_first(self, first: Place, second: Place) -> Bool {
  if first.base != second.base { return @recipe.apart.has((first, second)) }
  stride = @stride(first.base) else return @recipe.apart.has((first, second))
  gap = first.offset -% second.offset
  (gap > 0 and stride >= 0) or (gap < 0 and stride <= 0)
}

// Whether it makes each of the graph's checks and stores, and looks at each of its locations.
pub fn Proposal.covers_the_graph(self) -> Bool {
  @graph.checks.all(check => @makes_check(check))
    and @graph.locations.all(location => @looks_at(location))
    and @graph.state.written.all(
      (location, _) => @recipe.writes.any(write => @location(write.place) == location)
    )
}

pub fn Proposal.makes_check(self, check: Check) -> Bool {
  Check { comparison, left, right } = check
  @recipe.limits.any(limit => {
    limit.comparison == comparison
      and @ends_as(:line(limit.left), left)
      and @ends_as(:line(limit.right), right)
  })
    or @recipe.works.any(work => {
      work.op is :stop_if(stopping, a, b)
        and stopping == comparison
        and @column_node(a) == left
        and @column_node(b) == right
    })
}

pub fn Proposal.looks_at(self, location: Location) -> Bool {
  @recipe.places.any(place => @location(place) == location) or @recipe.works.any(work => {
    work.op is :gather(base, offset)
      and @column_node(base) == location.base
      and offset == location.offset
  })
}

pub fn Proposal.are_results_sound(self) -> Bool {
  (results, registers) = (@recipe.results, @graph.state.registers)
  registers[0] == 0
    and results.all(result => @ends_as(result.1, registers[result.0]))
    and every register in 0..register_count {
      registers[register] == register or results.any(result => result.0 == register)
    }
}

pub fn Proposal.are_extras_sound(self) -> Bool {
  @recipe.pass == @graph.tally
    and @recipe.extras.size == @graph.extras.size
    and every at in 0..@graph.extras.size { @is_extra_sound(at) }
}

pub fn Proposal.is_extra_sound(self, at: Int) -> Bool {
  @recipe.extras.get(at) is some((tally, id))
    and @graph.extras.get(at) is some(extra)
    and @recipe.kept.get(id) is some(fold)
    and tally == extra.tally
    and fold.how == :add
    and @recipe.setup.get(fold.first)?.op == :constant(0)
    and @column_node(fold.column) == extra.count
}
