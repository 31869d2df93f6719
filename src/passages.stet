// The passages that a long chart is made of. A passage is the rows from one branch or jump to the
// next. A loop's come round again with only their numbers and forwarded values changed, so each is
// laid out once, and linked to those that have followed it.
import ./chart { Chart }
import ./instruction { Instruction, Register, Word, zero_register }
import ./program { Address, Program }
import ./window { Window, instruction_in }

pub const max_rows = 16

// It gives up on a program with more passages than this, which would seldom come round.
const max_passages = 1_024

// Text is copied this many bytes at a time, so `Passages.text` has as many to spare.
pub const chunk_size = 64

// Text that's always the same, with room left for the number of each row that begins in it.
pub data Piece { start: u32, size: u16, row_count: u16, row_starts: [u16; max_rows] }

// A forwarded value is always what its register has before the instruction in execute is run.
pub type Step = run(Instruction) | show(piece: u32, then: Register)

pub data Passage {
  first_step: u32,
  end_step: u32,
  last_piece: u32,
  row_count: u8,
  next: u16,  // A junction.
}

// Where a passage begins, which depends on whether `branch` jumps. That's a nop if it can't.
pub data Junction {
  branch: Instruction,
  going_on: Passage? = none,
  jumping: Passage? = none,  // For its latest jump, which was to `target`.
  target: u16 = 0,
}

pub type Passages {
  pub readonly program: read Program,
  chart: read Chart,
  pub readonly junctions: List<Junction> = [],
  pub readonly steps: List<Step> = [],
  pub readonly pieces: List<Piece> = [],
  pub readonly text: List<u8> = List.filled(chunk_size, 0),
  windows: List<Window> = [],  // By junction.
  ids: Map<Window, u16> = Map(),
  known: Map<(u16, Address?), Passage> = Map(),
}

pub fn Passages.new(program: Program, chart: Chart) -> Passages { Passages { program, chart } }

pub fn Passages.junction_at(edit self, window: Window) -> u16 {
  id = @ids.get_or_insert(window, u16(@junctions.size))
  if id == @junctions.size {
    executing = instruction_in(window.execute, @program)
    branch = if can_leave(executing) { executing } else { Instruction { op: :nop } }
    @junctions.push(Junction { branch })
    @windows.push(window)
  }

  id
}

fn can_leave(instruction: Instruction) -> Bool {
  instruction.op == :halt or instruction.op.form is :branch | :link | :indirect
}

// Gives a junction its passage for a jump to `target`, or for going on. Returns false if there are
// too many passages, or the program is ending.
pub fn Passages.link(edit self, id: u16, target: Address?) -> Bool {
  passage = @known.get((id, target)) else @lay_out(id, target) else return false
  if target is some(address) {
    (@junctions[id].jumping, @junctions[id].target) = (passage, u16(address))
  } else {
    @junctions[id].going_on = passage
  }

  true
}

// A piece that's still being written.
data Draft { text: Text = "", row_starts: List<u16> = [] }

fn Passages.lay_out(edit self, id: u16, target: Address?) -> Passage? {
  if @known.size == max_passages { return none }

  first_step = u32(@steps.size)
  var window = @windows[id], draft = Draft {}, jump = target, row_count: u8 = 0
  loop {
    if window.is_draining(@program) { return none }
    @add_row(window, jump, edit draft)
    window = window.after(@program, jump)
    jump = none
    row_count += 1
    if row_count == max_rows or can_leave(instruction_in(window.execute, @program)) { break }
  }

  (last_piece, next) = (@add_piece(draft), @junction_at(window))
  passage = Passage { first_step, end_step: u32(@steps.size), last_piece, row_count, next }
  @known[(id, target)] = passage
  passage
}

fn Passages.add_row(edit self, window: Window, jump: Address?, edit draft: Draft) {
  cycle = window.cycle(@program, jump)
  parts = @chart.layout(cycle)
  draft.row_starts.push(u16(draft.text.size))
  draft.text.add(parts[0])
  for at, forward in cycle.noted_forwards() {
    piece = @add_piece(replace(edit draft, Draft { text: parts[at + 1] }))
    @steps.push(:show(piece, forward.register))
  }

  :holds(address) = window.execute else return
  Instruction { op, dest, .. } = @program[address]
  if op == :jump_link and dest != zero_register {
    @steps.push(:run(Instruction { op: :add_number, dest, number: Word(address + 1) }))
  } else if dest != zero_register or op is :load | :store {
    @steps.push(:run(@program[address]))
  }
}

fn Passages.add_piece(edit self, draft: Draft) -> u32 {
  start = @text.size - chunk_size
  @text.truncate(start)
  @text.extend(draft.text)
  @text.grow_by(chunk_size, 0)

  row_count = u16(draft.row_starts.size)
  var row_starts = [u16(0); max_rows]
  row_starts[..row_count].copy_from(draft.row_starts)
  @pieces.push(Piece { start: u32(start), size: u16(draft.text.size), row_count, row_starts })
  u32(@pieces.size - 1)
}
