// The plain way to run without latches: an instruction at a time, up to the next jump that's taken.
import ./alu { Cell }
import ./hazards { Hazards }
import ./instruction { Word, zero_register }
import ./machine { Machine }
import ./one_at_a_time { run_from, state_of, step }
import ./program { Address, Program }
import ./tally { Tally }
import ./timing { Cost, ends_with_jump, is_partway, leads_to, of_stretch }

// Runs whole stretches, at least one, for at least `size` instructions, and returns the address of
// the last jump. Returns none if the program ends or faults first.
pub fn run_many(
  program: Program,
  hazards: Hazards,
  edit machine: Machine,
  edit tally: Tally,
  size: Int,
) -> Address? {
  proved require hazards.program == program
  spec start = state_of(old machine)
  claim if result is some(last) {
    cost = tally.cost().minus((old tally).cost())
    leads_to(program, start, state_of(machine), cost)
      and ends_with_jump(program, start, cost, last)
      and machine.next < program.size
  }

  goal = tally.completed + size
  loop {
    spec (before, cost) = (state_of(machine), tally.cost().minus((old tally).cost()))
    first = machine.next
    last = try run(program, edit machine)
    tally.add_stretch(hazards, first, last)
    proof {
      timing.joins(
        program,
        start,
        before,
        state_of(machine),
        cost,
        of_stretch(program, first, last),
      )
      timing.keeps_jump(program, start, before, cost, of_stretch(program, first, last), last)
    }

    if tally.completed >= goal { return last }
  }
}

// Runs through the next jump that's taken, and returns its address. Returns none if the program
// ends or faults first. This repeats alu.outcome_of, so that each instruction takes just one match.
pub inline fn run(program: Program, edit machine: Machine) -> Address? {
  require machine.registers[zero_register] == 0
  claim if result is some(last) {
    machine.registers[zero_register] == 0
      and state_of(machine) == run_from(program, state_of(old machine), last - old machine.next + 1)
  }

  claim if result is some(last) {
    cost = of_stretch(program, old machine.next, last)
    old machine.next <= last
      and machine.next < program.size
      and leads_to(program, state_of(old machine), state_of(machine), cost)
      and ends_with_jump(program, state_of(old machine), cost, last)
  }

  spec start = state_of(machine)

  var address = machine.next
  while address < program.size {
    invariant machine.next == old machine.next and address >= machine.next
    invariant machine.registers[zero_register] == 0
    invariant state_of(Machine { ..machine, next: address })
      == run_from(program, state_of(old machine), address - machine.next)
    invariant is_partway(program, start, Cost {}, start.next, state_of(Machine {
      ..machine,
      next: address,
    }))

    spec now = state_of(Machine { ..machine, next: address })
    proof if timing.jumps(program, now) {
      timing.jumps_on(program, start, Cost {}, start.next, now)
    } else if step(program, now).next == address + 1 {
      timing.goes_on(program, start, Cost {}, start.next, now)
    }

    instruction = program[address]
    left = machine.registers[instruction.left]
    right = machine.registers[instruction.right]
    number = instruction.number
    var value = Word(0)
    match instruction.op {
      :nop => {}
      :halt => return none
      :add => value = left +% right
      :subtract => value = left -% right
      :multiply => value = left *% right
      :bit_and => value = left & right
      :bit_or => value = left | right
      :bit_xor => value = left ^ right
      :shift_left => value = left <<% Int(right & 31)
      :shift_right => value = left >> Int(right & 31)
      :add_number => value = left +% number
      :load => value = machine.memory[try Cell.of(Int(left) + number)]
      :store => machine.memory[try Cell.of(Int(left) + number)] = right
      :if_equal => if left == right { return jump(program, edit machine, address, number) }
      :if_unequal => if left != right { return jump(program, edit machine, address, number) }
      :if_less => if left < right { return jump(program, edit machine, address, number) }
      :jump_back => return jump(program, edit machine, address, left)
      :jump_link => {
        machine.registers[instruction.dest] = Word(address + 1)
        machine.registers[zero_register] = 0
        return jump(program, edit machine, address, number)
      }
    }

    machine.registers[instruction.dest] = value
    machine.registers[zero_register] = 0
    address += 1
  }

  none
}

inline fn jump(program: Program, edit machine: Machine, from: Address, target: Word) -> Address? {
  if not (0 <= target < program.size) { return none }
  machine.next = Address(target)
  from
}
