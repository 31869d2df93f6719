// The passages that a long chart is made of. A passage is the rows from one branch or jump to the
// next. A loop's come round again with only their numbers and forwarded values changed, so each is
// laid out once, and linked to those that have followed it.
import ./chart { Chart }
import ./cycle { Cycle }
import ./instruction { Instruction, Register, Word, zero_register }
import ./passage_proof { Showing, is_passage, is_row }
import ./program { Address, Program, max_instructions }
import ./rules
import ./window { Window, instruction_in }

pub const max_passage_rows = 16

// It gives up on a program with more passages than this, which would seldom come round.
const max_passages = 1_024

// Text is copied this many bytes at a time, so `Passages.text` has as many to spare.
pub const chunk_size = 64

// Text that's always the same, with room left for the number of each row that begins in it.
pub data Piece { start: u32, size: u16, row_count: u16, row_starts: [u16; max_passage_rows] }

// A forwarded value is always what its register has before the instruction in execute is run.
pub type PassageStep = run(Instruction) | show(piece: u32, then: Register)

pub data Passage {
  first_step: u32,
  end_step: u32,
  last_piece: u32,
  row_count: u8,
  next: u16,                        // A junction.
  layouts: ProofOnly<List<Cycle>>,  // What its pieces were made from.
}

// Where a passage begins, which depends on whether `branch` jumps. That's a nop if it can't.
pub data Junction {
  branch: Instruction,
  going_on: Passage? = none,
  jumping: Passage? = none,  // For its latest jump, which was to `target`.
  target: u16 = 0,
}

pub type Passages {
  pub readonly program: read Program,
  chart: read Chart,
  pub readonly junctions: List<Junction> = [],
  pub readonly steps: List<PassageStep> = [],
  pub readonly pieces: List<Piece> = [],
  pub readonly text: List<u8> = List.filled(chunk_size, 0),
  pub readonly windows: List<Window> = [],  // By junction.
  ids: Map<Window, u16> = Map(),
  known: Map<(u16, Address?), Passage> = Map(),
}
  claim @junctions.size == @windows.size
  claim every window, id in @ids { @windows.get(id) == window }
  claim every id, junction in @junctions {
    junction.branch == branch_in(rules.instruction_in(@windows[id].execute, @program))
  }

  // Each passage has the rows and values that the whole chart has, wherever it's due.
  claim every id, junction in @junctions {
    fits(junction.going_on, id, none, @program, @windows, @steps)
      and fits(junction.jumping, id, Address(junction.target), @program, @windows, @steps)
  }
  claim every key, passage in @known { fits(passage, key.0, key.1, @program, @windows, @steps) }

pub spec fn fits(
  found: Passage?,
  id: Int,
  target: Address?,
  program: Program,
  windows: [Window],
  steps: [PassageStep],
) -> Bool {
  Passage { first_step, end_step, row_count, next, layouts, .. } = found else return true
  0 <= id < windows.size
    and next < windows.size
    and first_step <= end_step <= steps.size
    and layouts.size == row_count
    and row_count > 0
    and is_passage(
      program,
      windows[id],
      target,
      steps[first_step..end_step],
      layouts,
      windows[next],
    )
}

pub fn Passages.new(program: Program, chart: Chart) -> Passages {
  claim result.program == program

  Passages { program, chart }
}

pub spec fn Passages.extends(self, earlier: Passages) -> Bool {
  @program == earlier.program and earlier.windows.is_prefix_of(@windows)
}

pub fn Passages.junction_at(edit self, window: Window) -> u16 {
  claim @extends(old self) and @windows.get(result) == window and @steps == old @steps

  if @ids.get(window) is some(id) { return id }

  id = u16(@junctions.size)
  @ids[window] = id
  @junctions.push(Junction { branch: branch_in(instruction_in(window.execute, @program)) })
  @windows.push(window)
  id
}

pub fn can_leave(instruction: Instruction) -> Bool {
  instruction.op == :halt or instruction.op.form is :branch | :link | :indirect
}

pub fn branch_in(executing: Instruction) -> Instruction {
  if can_leave(executing) { executing } else { Instruction { op: :nop } }
}

// Gives a junction its passage for a jump to `target`, or for going on. Returns false if there are
// too many passages, or the program is ending.
pub fn Passages.link(edit self, id: u16, target: Address?) -> Bool {
  claim @extends(old self)

  passage = @known.get((id, target)) else @lay_out(id, target) else return false
  if target is some(address) {
    (@junctions[id].jumping, @junctions[id].target) = (passage, u16(address))
  } else {
    @junctions[id].going_on = passage
  }

  true
}

// A piece that's still being written.
data PieceDraft { text: Text = "", row_starts: List<u16> = [] }

fn Passages.lay_out(edit self, id: u16, target: Address?) -> Passage? {
  claim @extends(old self) and fits(result, id, target, @program, @windows, @steps)

  if @known.size == max_passages { return none }

  var window = @windows[id], draft = PieceDraft {}, steps = List<PassageStep>(), row_count: u8 = 0
  spec from = window
  spec var layouts = List<Cycle>()
  proof passage_proof.begins(@program, window, target)
  loop {
    invariant @extends(old self) and layouts.size == row_count
    invariant is_passage(@program, from, target, steps, layouts, window)
    invariant if row_count == 0 {
      window == from
    } else {
      not can_leave(rules.instruction_in(window.execute, @program))
    }

    if window.is_draining(@program) { return none }
    jump = if row_count == 0 { target } else { none }
    (layout, next) = (window.cycle(@program, jump), window.after(@program, jump))
    prove is_row(@program, window, jump, layout, next)
    spec before = steps
    @add_row(layout, edit draft, edit steps)
    proof passage_proof.grows(@program, from, target, before, steps, layouts, window, layout, next)
    spec layouts += [layout]
    window = next
    row_count += 1
    if row_count == max_passage_rows or can_leave(instruction_in(window.execute, @program)) {
      break
    }
  }

  (last_piece, next) = (@add_piece(draft), @junction_at(window))
  spec earlier = @steps
  first_step = u32(@steps.size)
  @steps.extend(steps)
  prove @steps[first_step..@steps.size] == steps
  prove every end in 0..=earlier.size {
    every first in 0..=end { @steps[first..end] == earlier[first..end] }
  }

  passage = Passage {
    first_step,
    end_step: u32(@steps.size),
    last_piece,
    row_count,
    next,
    layouts: proof_only(layouts),
  }

  @known[(id, target)] = passage
  passage
}

fn Passages.add_row(
  edit self,
  layout: Cycle,
  edit draft: PieceDraft,
  edit steps: List<PassageStep>,
) {
  claim @extends(old self)
  claim every shown: Showing {
    shown.steps(steps) == shown.steps(old steps).row(@program, layout)
  }

  parts = @chart.layout(layout)
  draft.row_starts.push(u16(draft.text.size))
  draft.text.add(parts[0])
  notes = layout.noted_forwards()
  for at, forward in notes {
    invariant every shown: Showing {
      shown.steps(steps) == shown.steps(old steps).notes(notes[..at])
    }

    piece = @add_piece(replace(edit draft, PieceDraft { text: parts[at + 1] }))
    steps.push(:show(piece, forward.register))
  }

  if layout.execute is :holds(address) and effect_of(@program[address], address) is some(effect) {
    steps.push(:run(effect))
  }
}

// What has to be run for the instruction at this address, once it's known where it goes.
pub fn effect_of(instruction: Instruction, address: Address) -> Instruction? {
  require address < max_instructions

  Instruction { op, dest, .. } = instruction
  if op == :jump_link and dest != zero_register {
    Instruction { op: :add_number, dest, number: Word(address + 1) }
  } else if dest != zero_register or op is :load | :store {
    instruction
  } else {
    none
  }
}

fn Passages.add_piece(edit self, draft: PieceDraft) -> u32 {
  claim @extends(old self)

  start = @text.size - chunk_size
  @text.truncate(start)
  @text.extend(draft.text)
  @text.grow_by(chunk_size, 0)

  row_count = u16(draft.row_starts.size)
  var row_starts = [u16(0); max_passage_rows]
  row_starts[..row_count].copy_from(draft.row_starts)
  @pieces.push(Piece { start: u32(start), size: u16(draft.text.size), row_count, row_starts })
  u32(@pieces.size - 1)
}
