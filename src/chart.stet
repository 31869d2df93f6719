// Draws the chart: a row for each cycle, a column for each stage, and notes on the right.
import ./cycle { Cause, Cycle, Forward, Slot, Upset }
import ./program { Address, Program }

const gap = "  "
const spaces = "                                "

// An instruction is written out in full as it's fetched, and as its address and mnemonic after
// that.
pub type Chart {
  full_names: List<Text>,
  short_names: List<Text>,
  fetch_width: Int,
  stage_width: Int,
  pub readonly number_width: Int = 0,  // This is 0 until the heading has been drawn.
}

pub fn Chart.new(program: Program) -> Chart {
  full_names = List.filled_by(program.size, at => "{at} {program[at]}")
  short_names = List.filled_by(program.size, at => "{at} {program[at].op.mnemonic}")
  fetch_width = width_for(full_names)
  stage_width = width_for(short_names)
  Chart { full_names, short_names, fetch_width, stage_width }
}

fn width_for(names: [Text]) -> Int {
  var width = "write-back".size
  for name in names { width = max(width, name.size) }
  for cause in Cause.all { width = max(width, cause.label.size) }
  width
}

// Adds a cycle's row to `out`. The heading comes before the first row, and again whenever the
// numbers outgrow their column.
pub fn Chart.draw(edit self, number: Int, cycle: Cycle, edit out: Text) {
  digits = "{number}"
  if digits.size > @number_width {
    @number_width = max(digits.size, "cycle".size)
    @add_row("cycle", ["fetch", "decode", "execute", "memory", "write-back"], [], edit out)
  }

  @add_cycle(digits, cycle, forward => "{forward.value}", edit out)
}

// A row with spaces for its number, cut where each forwarded value goes.
pub fn Chart.layout(self, cycle: Cycle) -> List<Text> {
  var row = ""
  @add_cycle("", cycle, _ => "?", edit row)
  row.split('?').map(part => "{part}")
}

fn Chart.add_cycle(self, number: Str, cycle: Cycle, value: fn(Forward) -> Text, edit out: Text) {
  cells = [
    name_in(cycle.fetch, @full_names),
    name_in(cycle.decode, @short_names),
    name_in(cycle.execute, @short_names),
    name_in(cycle.memory, @short_names),
    name_in(cycle.write_back, @short_names),
  ]

  var notes = cycle.noted_forwards().map(forward => @forward_note(forward, value(forward), cycle))
  if cycle.upset is some(upset) { notes.push(@upset_note(upset, cycle)) }
  @add_row(number, cells, notes, edit out)
}

fn name_in(slot: Slot<Address>, names: [Text]) -> Str {
  match slot {
    :holds(address) => names[address]
    :empty(cause) => cause.label
  }
}

fn Chart.add_row(self, first: Str, cells: [Str; 5], notes: [Text], edit out: Text) {
  add_spaces(@number_width - first.size, edit out)
  out.add(first)
  var padding = 0  // It's only added if something follows, so that no line ends with spaces.
  for column, cell in cells {
    add_spaces(padding + gap.size, edit out)
    out.add(cell)
    padding = (if column == 0 { @fetch_width } else { @stage_width }) - cell.size
  }

  for at, note in notes {
    if at > 0 {
      out.push('\n')
      padding = @number_width + @fetch_width + 4 * @stage_width + 5 * gap.size
    }

    add_spaces(padding + gap.size, edit out)
    out.add(note)
  }

  out.push('\n')
}

fn add_spaces(count: Int, edit out: Text) {
  for done in 0..count by spaces.size { out.add(spaces[..min(count - done, spaces.size)]) }
}

fn Chart.forward_note(self, forward: Forward, value: Str, cycle: Cycle) -> Text {
  (from, to) = match forward.route {
    :memory_to_execute => (cycle.memory, cycle.execute)
    :write_back_to_execute => (cycle.write_back, cycle.execute)
    :write_back_to_memory => (cycle.write_back, cycle.memory)
  }

  is_for_both = cycle.left == forward and cycle.right == forward
  operands = if is_for_both { "both operands of " } else { "" }
  "forward r{forward.register} = {value} from {@name(from)} to {operands}{@name(to)}"
}

fn Chart.upset_note(self, upset: Upset, cycle: Cycle) -> Text {
  culprit = @name(cycle.execute)
  event = match upset {
    :stall(register) => return "stall {@name(cycle.decode)} until {culprit} has r{register}"
    :jump(target) => "{culprit} jumps to {target}"
    :halt => "{culprit} ends the program"
    :fault(_) => "{culprit} faults"
  }

  discarded = cycle.discarded().filter_map(each => each.map(address => @short_names[address]))
  if discarded.is_empty() { event } else { "discard {discarded.join(", ")} as {event}" }
}

fn Chart.name(self, slot: Slot<Address>) -> Str { name_in(slot, @short_names) }
