// Draws a long chart quickly, a passage at a time. It has no latches, and runs each instruction as
// it reaches execute. A program's end or fault is left to the pipeline.
import ./alu
import ./chart { Chart }
import ./instruction { Instruction, zero_register }
import ./machine { Machine, Memory }
import ./passage_proof { Showing, catches_up, is_due, is_passage, shown_after }
import ./passages { Passage, Passages, PassageStep, fits }
import ./program { Address, Program }
import ./run { Run }
import ./sheet { Cursor, Sheet }
import ./whole_chart { Drawn, after, drawn, is_over }

// A replay can begin only after this many cycles.
pub const min_cycles = 100

pub type Replay {
  passages: Passages,
  preset: ProofOnly<Memory>,
  machine: Machine,
  sheet: Sheet = Sheet(),
  number_width: Int,
  junction: u16?,            // It's none once the pipeline has to take over.
  pub readonly cycles: Int,  // The number of the last row that was drawn.
  pub readonly last: Int,
}
  claim @cycles <= @last
  claim if @junction is some(id) { is_at(@passages, @preset, id, @machine, @cycles) }

// The junction and the machine are those of the whole chart, after this many rows.
spec fn is_at(passages: Passages, preset: Memory, id: Int, machine: Machine, cycles: Int) -> Bool {
  cycles >= 0
    and passages.windows.get(id) == after(passages.program, preset, cycles).window
    and showing(machine) == shown_after(passages.program, preset, cycles)
}

spec fn showing(machine: Machine) -> Showing {
  Showing { registers: machine.registers, memory: machine.memory }
}

// Carries on from where a run has got to, to near the cycle `last`. The chart's column of numbers
// has to be wide enough for that.
pub fn Replay.new(from: Run, chart: Chart, last: Int) -> Replay {
  require min_cycles <= from.totals.cycles <= last
  claim result.passages.program == from.pipeline.program and result.preset == from.preset
  claim result.cycles == from.totals.cycles and result.last == last

  var passages = Passages(from.pipeline.program, chart)
  junction = passages.junction_at(from.pipeline.window())
  (machine, cycles) = (from.pipeline.machine(), from.totals.cycles)
  Replay {
    passages,
    preset: from.preset,
    machine,
    number_width: chart.number_width,
    junction,
    cycles,
    last,
  }
}

pub fn Replay.is_over(self) -> Bool { @junction is none }

// Passes on the next thousand or two rows.
pub fn Replay.draw<E>(edit self, add: fn([u8]) fails E) {
  cursor = @fill()
  add(@sheet.text(cursor))
}

// Puts those rows on the sheet.
fn Replay.fill(edit self) -> Cursor {
  spec program = (old self).passages.program
  spec preset = (old self).preset
  claim @passages.program == program and @preset == preset and @last == old @last

  // They're the whole chart's next rows, and each value is the one that's forwarded there.
  claim are_next(program, preset, old @cycles, result.drawn, @cycles)

  var cursor = Cursor {}
  while @junction is some(id) and not cursor.is_full() {
    // The sheet has the chart's rows so far, and they've all been numbered.
    invariant cursor.rows == 0 and are_next(program, preset, old @cycles, cursor.drawn, @cycles)

    @junction = match draw_linked(
      @passages,
      id,
      @cycles,
      @last,
      edit @machine,
      edit @sheet,
      edit cursor,
      @preset,
      proof_only(old @cycles),
    ) {
      :filled(next) => next
      :unlinked(stuck, target) => if @passages.link(stuck, target) { stuck } else { none }
      :over => none
    }

    @sheet.number(cursor, @cycles + 1, @number_width)
    @cycles += replace(edit cursor.rows, 0)
  }

  cursor
}

// These are the chart's rows after `first`, up to `last`, and none is past its end.
spec fn are_next(program: Program, preset: Memory, first: Int, rows: Drawn, last: Int) -> Bool {
  drawn(program, preset, last) == drawn(program, preset, first).then(rows)
    and first <= last
    and (first == last or not is_over(program, preset, last - 1))
}

type Pause = filled(next: u16) | unlinked(junction: u16, target: Address?) | over

// Draws whole passages from this junction on, after the row `cycles`, and no further than `last`.
simd fn draw_linked(
  passages: Passages,
  first: u16,
  cycles: Int,
  last: Int,
  edit machine: Machine,
  edit sheet: Sheet,
  edit cursor: Cursor,
  preset: ProofOnly<Memory>,
  began: ProofOnly<Int>,
) -> Pause {
  spec program = passages.program
  proved require is_at(passages, preset, first, machine, cycles),
    cursor.rows == 0,
    cycles <= last,
    are_next(program, preset, began, cursor.drawn, cycles)
  claim are_next(program, preset, began, cursor.drawn, cycles + cursor.rows)
  claim cycles + cursor.rows <= last
  claim if result is :filled(id) | :unlinked(id, _) {
    is_at(passages, preset, id, machine, cycles + cursor.rows)
  }

  most = last - cycles
  var id = first, at = cursor
  while at.has_room() {
    invariant at == cursor and is_at(passages, preset, id, machine, cycles + at.rows)
    invariant are_next(program, preset, began, at.drawn, cycles + at.rows)

    junction = passages.junctions[id]
    var found = junction.going_on
    spec var jump: Address? = none
    match outcome_of(junction.branch, machine, passages.program.size) {
      :jumps(target) => {
        if junction.jumping is none or target != junction.target { return :unlinked(id, target) }
        found = junction.jumping
        spec jump = target
      }
      :computes(_) => {}
      else => return :over
    }

    passage = found else return :unlinked(id, none)
    if Int(at.rows) + passage.row_count > most { return :over }

    spec now = cycles + at.rows
    steps = passages.steps[passage.first_step..passage.end_step]
    prove fits(passage, id, jump, program, passages.windows, passages.steps)
      and is_due(program, preset, now, passages.windows[id], jump)
    prove catches_up(
      program,
      preset,
      now,
      showing(machine).steps(steps),
      passage.layouts,
      passages.windows[passage.next],
    )

    at = draw_passage(passages, passage, steps, edit machine, edit sheet, at) else return :over
    (id, cursor) = (passage.next, at)
  }

  :filled(id)
}

// Returns none for a fault.
inline fn draw_passage(
  passages: Passages,
  passage: Passage,
  steps: [PassageStep],
  edit machine: Machine,
  edit sheet: Sheet,
  start: Cursor,
) -> Cursor? {
  spec end = showing(old machine).steps(steps)
  claim if result is some(cursor) {
    end == Showing { ..showing(machine), values: end.values }
      and cursor.drawn == start.drawn.then(Drawn { layouts: passage.layouts, values: end.values })
      and cursor.rows == start.rows + passage.row_count
  }

  var at = start
  for done, step in steps {
    spec so_far = showing(old machine).steps(steps[..done])

    invariant so_far == Showing { ..showing(machine), values: so_far.values }
    invariant at.drawn == start.drawn.then(Drawn { values: so_far.values })

    prove steps[..done + 1][..done] == steps[..done]
    match step {
      :run(instruction) => if not carry_out(instruction, edit machine) { return none }
      :show(piece, register) => {
        at = sheet.add_piece(passages.text, passages.pieces[piece], at)
        at = sheet.add_value(machine.registers[register], at)
      }
    }
  }

  at = sheet.add_piece(passages.text, passages.pieces[passage.last_piece], at)
  if at.rows != start.rows + passage.row_count { panic("a passage's pieces have just its rows") }
  Cursor { ..at, drawn: proof_only(at.drawn.then(Drawn { layouts: passage.layouts })) }
}

inline fn outcome_of(instruction: Instruction, machine: Machine, end: Address) -> alu.Outcome {
  (left, right) = (machine.registers[instruction.left], machine.registers[instruction.right])
  alu.outcome_of(instruction, left, right, end)
}

// Runs arithmetic, a load or a store. Returns false for a fault.
inline fn carry_out(instruction: Instruction, edit machine: Machine) -> Bool {
  claim if result { showing(machine) == showing(old machine).run(instruction) }

  match outcome_of(instruction, machine, 0) {
    :computes(value) => machine.registers[instruction.dest] = value
    :loads(cell) if instruction.dest != zero_register => {
      machine.registers[instruction.dest] = machine.memory[cell]
    }
    :loads(_) => {}
    :stores(cell) => machine.memory[cell] = machine.registers[instruction.right]
    :jumps(_) | :halts | :faults(_) => return false
  }

  true
}
