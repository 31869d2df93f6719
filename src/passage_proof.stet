// Says what a passage's steps do, and proves that they show the values of the whole chart's rows.
import ./alu
import ./cycle { Cycle, Forward }
import ./instruction { Instruction, Word, zero_register }
import ./machine { Memory, Registers }
import ./passages { PassageStep, can_leave, effect_of }
import ./program { Address, Program }
import ./rules
import ./whole_chart { Drawn, after, drawn, is_over }
import ./window { Window, goes_to }

// A replay of some steps so far, with the values that it has shown.
pub spec data Showing {
  registers: Registers,
  memory: Memory,
  values: List<Word> = [],
  has_faulted: Bool = false,
}

pub spec fn Showing.run(self, instruction: Instruction) -> Showing {
  Instruction { dest, left, right, .. } = instruction
  var next = self
  match alu.outcome_of(instruction, @registers[left], @registers[right], 0) {
    :computes(value) => next.registers[dest] = value
    :loads(cell) => if dest != zero_register { next.registers[dest] = @memory[cell] }
    :stores(cell) => next.memory[cell] = @registers[right]
    else => next.has_faulted = true
  }

  next
}

pub spec fn Showing.step(self, step: PassageStep) -> Showing {
  match step {
    :run(instruction) => @run(instruction)
    :show(_, register) => Showing { ..self, values: @values + [@registers[register]] }
  }
}

pub spec fn Showing.steps(self, steps: [PassageStep]) -> Showing {
  decreases steps.size

  if steps.size == 0 { self } else { @steps(steps[..steps.size - 1]).step(steps[steps.size - 1]) }
}

// Shows what the registers of these notes hold.
pub spec fn Showing.notes(self, notes: [Forward]) -> Showing {
  Showing { ..self, values: @values + notes.map(each => @registers[each.register]) }
}

// Shows a row's values, and then runs the instruction that it has in execute.
pub spec fn Showing.row(self, program: Program, layout: Cycle) -> Showing {
  opaque

  noted = @notes(layout.notes())
  if layout.execute is :holds(address)
      and address < program.size
      and effect_of(program[address], address) is some(effect) {
    noted.run(effect)
  } else {
    noted
  }
}

// The registers and memory after this many rows of the chart.
pub spec fn shown_after(program: Program, preset: Memory, cycles: Int) -> Showing {
  state = after(program, preset, cycles).state
  Showing { registers: state.registers, memory: state.memory }
}

// After this many rows the chart has this window, and whatever is in execute goes to `target`. One
// that can't leave may still fault.
pub spec fn is_due(
  program: Program,
  preset: Memory,
  cycles: Int,
  window: Window,
  target: Address?,
) -> Bool {
  now = after(program, preset, cycles)
  executing = rules.instruction_in(window.execute, program)
  cycles >= 0
    and now.window == window
    and if can_leave(executing) {
      goes_to(executing, now.state.registers, program.size, target)
    } else {
      target is none
    }
}

// Wherever it's due in the chart, and doesn't fault, these are the chart's next rows and values,
// whatever memory began with.
pub spec fn is_passage(
  program: Program,
  from: Window,
  target: Address?,
  steps: [PassageStep],
  layouts: [Cycle],
  to: Window,
) -> Bool {
  opaque

  every preset: Memory, cycles: Int {
    if is_due(program, preset, cycles, from, target) {
      catches_up(
        program,
        preset,
        cycles,
        shown_after(program, preset, cycles).steps(steps),
        layouts,
        to,
      )
    }
  }
}

pub spec fn catches_up(
  program: Program,
  preset: Memory,
  cycles: Int,
  end: Showing,
  layouts: [Cycle],
  to: Window,
) -> Bool {
  last = cycles + layouts.size
  end.has_faulted
    or (end == Showing { ..shown_after(program, preset, last), values: end.values }
      and after(program, preset, last).window == to
      and drawn(program, preset, last)
        == drawn(program, preset, cycles).then(Drawn { layouts, values: end.values })
      and (layouts.size == 0 or not is_over(program, preset, last - 1)))
}

pub proof fn begins(program: Program, window: Window, target: Address?) {
  claim is_passage(program, window, target, [], [], window)
}

// This is how the row after a window is laid out, and this is the window after it.
pub spec fn is_row(
  program: Program,
  window: Window,
  jump: Address?,
  layout: Cycle,
  next: Window,
) -> Bool {
  not window.is_draining(program)
    and layout.execute == window.execute
    and next == rules.next_window(program, window, layout)
    and every registers: Registers {
      if goes_to(rules.instruction_in(window.execute, program), registers, program.size, jump) {
        layout == rules.row(program, window, registers).layout()
      }
    }
}

proof fn has_values(program: Program, window: Window, registers: Registers) {
  spec row = rules.row(program, window, registers)
  claim row.notes().map(each => each.value)
    == row.layout().notes().map(each => registers[each.register])
}

proof fn runs_row(
  program: Program,
  preset: Memory,
  cycles: Int,
  window: Window,
  jump: Address?,
  layout: Cycle,
  shown: Showing,
) {
  require is_due(program, preset, cycles, window, jump), layout.execute == window.execute
  require shown == Showing { ..shown_after(program, preset, cycles), values: shown.values }

  spec end = shown.row(program, layout)

  require not end.has_faulted

  claim goes_to(rules.instruction_in(window.execute, program), shown.registers, program.size, jump)
  claim end == Showing {
    ..shown_after(program, preset, cycles + 1),
    values: shown.notes(layout.notes()).values,
  }

  whole_chart.executes_next(program, preset, cycles)
  unfold shown.row(program, layout)
  prove after(program, preset, cycles + 1) == after(program, preset, cycles).next(program)
  cases rules.instruction_in(window.execute, program).op
}

proof fn draws_row(
  program: Program,
  preset: Memory,
  cycles: Int,
  end: Showing,
  layouts: [Cycle],
  window: Window,
  jump: Address?,
  layout: Cycle,
  next: Window,
) {
  require cycles >= 0,
    catches_up(program, preset, cycles, end, layouts, window),
    is_row(program, window, jump, layout, next)
  require end.has_faulted or is_due(program, preset, cycles + layouts.size, window, jump)
  claim catches_up(program, preset, cycles, end.row(program, layout), layouts + [layout], next)

  if end.has_faulted or end.row(program, layout).has_faulted { return }

  last = cycles + layouts.size
  runs_row(program, preset, last, window, jump, layout, end)
  row = rules.row(program, window, end.registers)
  prove row == whole_chart.row(program, preset, last + 1) and layout == row.layout()
  has_values(program, window, end.registers)
  prove after(program, preset, last + 1).window == next
  prove drawn(program, preset, last + 1) == drawn(program, preset, last)
    .then(Drawn { layouts: [layout], values: row.notes().map(each => each.value) })
}

// A passage can go on by a row, as long as only its first can leave.
pub proof fn grows(
  program: Program,
  from: Window,
  target: Address?,
  before: [PassageStep],
  steps: [PassageStep],
  layouts: [Cycle],
  window: Window,
  layout: Cycle,
  next: Window,
) {
  spec jump = if layouts.size == 0 { target } else { none }

  require is_passage(program, from, target, before, layouts, window),
    is_row(program, window, jump, layout, next)
  require if layouts.size == 0 {
    window == from
  } else {
    not can_leave(rules.instruction_in(window.execute, program))
  }

  require every shown: Showing {
    shown.steps(steps) == shown.steps(before).row(program, layout)
  }

  claim is_passage(program, from, target, steps, layouts + [layout], next)

  prove every preset: Memory, cycles: Int {
    if is_due(program, preset, cycles, from, target) {
      catches_up(
        program,
        preset,
        cycles,
        shown_after(program, preset, cycles).steps(steps),
        layouts + [layout],
        next,
      )
    }
  } by {
    draws_row(
      program,
      preset,
      cycles,
      shown_after(program, preset, cycles).steps(before),
      layouts,
      window,
      jump,
      layout,
      next,
    )
  }
}
