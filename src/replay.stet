// Draws a long chart quickly. A loop's rows come round again with only their numbers and forwarded
// values changed, so each is laid out once, and linked to the rows that have followed it.
//
// It runs one instruction at a time, as each reaches execute, since a forwarded value is always
// what its register then has. A program's end or fault is left to the pipeline.
import hint
import ./alu
import ./chart { Chart }
import ./decimal
import ./instruction { Instruction, Register, Word, zero_register }
import ./machine { Machine }
import ./pipeline { Pipeline }
import ./program { Address, Program }
import ./window { Window, instruction_in }

// It gives up on a program with more different rows than this, which would seldom come round.
const max_rows = 8_192

// Rows are drawn a hundred at a time, which differ only in their numbers' last two digits.
pub const group_size = 100

// Text is copied this many bytes at a time, so there has to be as much to spare behind it.
const chunk_size = 64

// No row is longer, even with four notes, the longest names and a number of 19 digits.
const max_row_bytes = 1_024

pub const max_group_bytes = group_size * max_row_bytes

const digit_pairs: List<u16> = List.filled_by(100, n => u16(('0' + n / 10) | (('0' + n % 10) << 8)))

// A part of `Rows.text`.
data Piece { start: u32 = 0, size: u32 = 0 }

// The rest of a row after its last value, and the row that comes next.
data Ending { piece: Piece, next: u16 }

data Row {
  instruction: Instruction,  // The one in execute.
  link: Word,                // The address after it.
  value_count: u8,
  values: [(Piece, Register); 3],  // Each comes after its piece.
  going_on: Ending? = none,
  jumping: Ending? = none,  // For its latest jump, which was to `target`.
  target: Address = 0,
}

type Rows {
  program: read Program,
  chart: read Chart,
  rows: List<Row> = [],
  windows: List<Window> = [],
  ids: Map<Window, u16> = Map(),
  endings: Map<(u16, Address?), Ending> = Map(),
  text: List<u8> = List.filled(chunk_size, 0),
}

pub type Replay {
  rows: Rows,
  machine: Machine,
  current: u16?,
  pub readonly number: Int,  // That of the next row.
}

// Carries on from a pipeline whose next cycle has this number. The chart has to have drawn a number
// that's as wide.
pub fn Replay.new(pipeline: Pipeline, chart: Chart, number: Int) -> Replay {
  require number >= group_size

  var rows = Rows { program: pipeline.program, chart }
  current = rows.id_of(pipeline.window())
  Replay { rows, machine: pipeline.machine(), current, number }
}

// Whether it can draw another row, up to the one with this number.
pub fn Replay.is_before(self, last: Int) -> Bool { @current is not none and @number <= last }

// Draws up to a group of rows, but none after `last`, and returns how many bytes of `out` they
// took. `out` needs room for `max_group_bytes`.
pub simd fn Replay.draw(edit self, last: Int, edit out: [u8]) -> Int {
  var id = @current else return 0
  width = @rows.chart.number_width
  var hundreds = [u8(' '); 32]
  digits = "{@number / group_size}"
  hundreds[width - 2 - digits.size..width - 2].copy_from(digits)

  first = @number % group_size
  var at = 0
  for units in first..first + min(group_size - first, last - @number + 1) {
    (ending, value) = @execute(id) else {
      @current = none
      return at
    }

    row = @rows.rows[id]
    out[at..at + 32].copy_from(hundreds)
    out.store_le16(at + width - 2, digit_pairs[units])
    at += width
    for (piece, register) in row.values[..row.value_count] {
      at = copy_piece(@rows.text, piece, edit out, at)
      at = decimal.write(@machine.registers[register], edit out, at)
    }

    at = copy_piece(@rows.text, ending.piece, edit out, at)
    @machine.registers[row.instruction.dest] = value
    @machine.registers[zero_register] = 0
    @number += 1
    id = ending.next
  }

  @current = id
  at
}

// Runs a row's instruction, and returns how the row ends and the value for its register, which
// mustn't be written until the row is drawn. Returns none if the pipeline has to take over.
inline fn Replay.execute(edit self, id: u16) -> (Ending, Word)? {
  Row { instruction, link, going_on, jumping, target, .. } = @rows.rows[id]
  right = @machine.registers[instruction.right]
  left = @machine.registers[instruction.left]
  value = match alu.outcome_of(instruction, left, right, @rows.program.size) {
    :computes(value) => value
    :loads(cell) => @machine.memory[cell]
    :stores(cell) => {
      @machine.memory[cell] = right
      0
    }
    :jumps(address) => {
      if jumping is some(ending) and address == target { return (ending, link) }
      return (try @rows.learn(id, address), link)
    }
    :halts | :faults(_) => return none
  }

  (going_on else try @rows.learn(id, none), value)
}

inline fn copy_piece(text: [u8], piece: Piece, edit out: [u8], at: Int) -> Int {
  var done = 0
  loop {
    out[at + done..][..chunk_size].copy_from(text[piece.start + done..][..chunk_size])
    done += chunk_size
    if done >= piece.size { return at + piece.size }
  }
}

// Gives a row its ending for a jump to `target`, or for going on. Returns none if no row follows.
fn Rows.learn(edit self, id: u16, target: Address?) -> Ending? {
  hint.no_inline()

  ending = @endings.get((id, target)) else try @new_ending(id, target)
  if target is some(address) {
    (@rows[id].jumping, @rows[id].target) = (ending, address)
  } else {
    @rows[id].going_on = ending
  }

  ending
}

fn Rows.new_ending(edit self, id: u16, target: Address?) -> Ending? {
  window = @windows[id]
  next = try @id_of(window.after(@program, target))
  ending = Ending { piece: @add_text(@chart.layout(window.cycle(@program, target)).ending), next }
  @endings[(id, target)] = ending
  ending
}

fn Rows.id_of(edit self, window: Window) -> u16? {
  if @ids.get(window) is some(id) { return id }
  if @rows.size == max_rows or window.is_draining(@program) { return none }

  // A jump's note comes last, so the values are in the same places whether or not there is one.
  layout = @chart.layout(window.cycle(@program, none))
  var values = [(Piece {}, zero_register); 3]
  for at, (text, register) in layout.values { values[at] = (@add_text(text), register) }

  id = u16(@rows.size)
  instruction = instruction_in(window.execute, @program)
  link = if window.execute is :holds(address) { Word(address + 1) } else { 0 }
  @rows.push(Row { instruction, link, value_count: u8(layout.values.size), values })
  @windows.push(window)
  @ids[window] = id
  id
}

fn Rows.add_text(edit self, text: Str) -> Piece {
  start = @text.size - chunk_size
  @text.truncate(start)
  @text.extend(text)
  @text.grow_by(chunk_size, 0)
  Piece { start: u32(start), size: u32(text.size) }
}
