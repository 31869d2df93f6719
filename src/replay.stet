// Draws a long chart quickly, a passage at a time. It has no latches, and runs each instruction as
// it reaches execute. A program's end or fault is left to the pipeline.
import ./alu
import ./chart { Chart }
import ./instruction { Instruction, zero_register }
import ./machine { Machine }
import ./passages { Passage, Passages }
import ./pipeline { Pipeline }
import ./program { Address }
import ./sheet { Mark, Sheet }

// A replay can begin only after this many cycles.
pub const min_cycles = 100

pub type Replay {
  passages: Passages,
  machine: Machine,
  sheet: Sheet = Sheet(),
  number_width: Int,
  junction: u16?,            // It's none once the pipeline has to take over.
  pub readonly cycles: Int,  // The number of the last row that was drawn.
  last: Int,
}

// Carries on from a pipeline that has run this many cycles, to near the cycle `last`. The chart's
// column of numbers has to be wide enough for that.
pub fn Replay.new(pipeline: Pipeline, chart: Chart, cycles: Int, last: Int) -> Replay {
  require min_cycles <= cycles <= last

  var passages = Passages(pipeline.program, chart)
  junction = passages.junction_at(pipeline.window())
  machine = pipeline.machine()
  Replay { passages, machine, number_width: chart.number_width, junction, cycles, last }
}

pub fn Replay.is_over(self) -> Bool { @junction is none }

// Passes on the next thousand or two rows.
pub fn Replay.draw<E>(edit self, add: fn([u8]) fails E) {
  var mark = Mark {}
  while @junction is some(id) and not mark.is_full() {
    @junction = match draw_linked(
      @passages,
      id,
      @last - @cycles,
      edit @machine,
      edit @sheet,
      edit mark,
    ) {
      :filled(next) => next
      :unlinked(stuck, target) => if @passages.link(stuck, target) { stuck } else { none }
      :over => none
    }

    @sheet.number(mark, @cycles + 1, @number_width)
    @cycles += replace(edit mark.rows, 0)
  }

  add(@sheet.text(mark))
}

type Pause = filled(next: u16) | unlinked(junction: u16, target: Address?) | over

// Draws whole passages from this junction on, as long as they leave the sheet within `most` rows.
simd fn draw_linked(
  passages: Passages,
  first: u16,
  most: Int,
  edit machine: Machine,
  edit sheet: Sheet,
  edit mark: Mark,
) -> Pause {
  var id = first, at = mark
  while at.has_room() {
    junction = passages.junctions[id]
    var passage = junction.going_on
    match outcome_of(junction.branch, machine, passages.program.size) {
      :jumps(target) => {
        if junction.jumping is none or target != junction.target { return :unlinked(id, target) }
        passage = junction.jumping
      }
      :computes(_) => {}
      else => return :over
    }

    Passage { first_step, end_step, last_piece, row_count, next } =
      passage else return :unlinked(id, none)
    if Int(at.rows) + row_count > most { return :over }

    for step in passages.steps[first_step..end_step] {
      match step {
        :run(instruction) => if not run(instruction, edit machine) { return :over }
        :show(piece, register) => {
          at = sheet.add_piece(passages.text, passages.pieces[piece], at)
          at = sheet.add_value(machine.registers[register], at)
        }
      }
    }

    at = sheet.add_piece(passages.text, passages.pieces[last_piece], at)
    (id, mark) = (next, at)
  }

  :filled(id)
}

inline fn outcome_of(instruction: Instruction, machine: Machine, end: Address) -> alu.Outcome {
  (left, right) = (machine.registers[instruction.left], machine.registers[instruction.right])
  alu.outcome_of(instruction, left, right, end)
}

// Runs arithmetic, a load or a store. Returns false for a fault.
inline fn run(instruction: Instruction, edit machine: Machine) -> Bool {
  match outcome_of(instruction, machine, 0) {
    :computes(value) => machine.registers[instruction.dest] = value
    :loads(cell) if instruction.dest != zero_register => {
      machine.registers[instruction.dest] = machine.memory[cell]
    }
    :loads(_) => {}
    :stores(cell) => machine.memory[cell] = machine.registers[instruction.right]
    :jumps(_) | :halts | :faults(_) => return false
  }

  true
}
