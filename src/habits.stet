// What has been seen of which way a program's branches go, and which of them are best not guessed.
import ./instruction { zero_register }
import ./program { Address, Program }
import ./walk { Fork, Visit }

// Each way from a fork can have this many instructions before the two meet again.
const max_arm = 24

// A wrong guess at a branch costs about as much as running this many instructions of its fork.
const wrong_guess_cost = 48

// A branch counts as going one way if it goes the other no more than once in this many times.
const rarely = 24

data Habit { is_head: Bool = false, taken: u32 = 0, passed: u32 = 0, last_target: u16 = 0 }

pub type Habits { by_address: List<Habit> }

pub fn Habits.new(program: Program) -> Habits {
  var by_address = List.filled(program.size + 1, Habit {})
  for address, each in program {
    is_jump = each.op.form == :branch or (each.op == :jump_link and each.dest == zero_register)
    if is_jump and each.number <= address { by_address[each.number].is_head = true }
  }

  Habits { by_address }
}

// Whether a branch or a plain jump goes back to this address, as to the head of a loop.
pub fn Habits.is_head(self, address: Address) -> Bool { @by_address[address].is_head }

pub fn Habits.note(edit self, visit: Visit) {
  edit habit = @by_address[visit.address]
  if visit.target is some(target) {
    habit.taken += 1
    habit.last_target = target
  } else {
    habit.passed += 1
  }
}

// Halves the weight of what has been seen so far.
pub fn Habits.fade(edit self) {
  for edit habit in @by_address {
    (habit.taken, habit.passed) = (habit.taken / 2, habit.passed / 2)
  }
}

fn Habit.strays_once_in(self, times: Int) -> Bool {
  Int(min(@taken, @passed)) * times > Int(@taken) + @passed
}

// The two ways from this branch, if they soon meet again.
pub fn Habits.fork_at(self, program: Program, address: Address) -> Fork? {
  taken = @way_from(program, Visit(address, Address(program[address].number)))
  passed = @way_from(program, Visit(address, none))
  for size in 1..taken.size {
    other_size = passed[1..].find_where(each => each.address == taken[size].address) else continue
    return Fork { taken: copy taken[..size], passed: copy passed[..other_size + 1] }
  }

  none
}

// Whether it goes both ways so often that it's quicker for a trace to run both than to guess.
pub fn Habits.is_hard_to_guess(self, fork: Fork) -> Bool {
  size = max(fork.taken.size + fork.passed.size - 2, 1)
  @by_address[fork.taken[0].address].strays_once_in(wrong_guess_cost / size)
}

// The branch, and the instructions that usually follow it, as far as they can be foreseen. It stops
// short of going round a loop that has the branch in it.
fn Habits.way_from(self, program: Program, branch: Visit) -> List<Visit> {
  var visits: List<Visit> = [branch], link: Address? = none
  while visits.size <= max_arm {
    previous = visits[visits.size - 1]
    address = previous.jump() else (Int(previous.address) + 1)
    instruction = program.get(address) else break
    habit = @by_address[address]
    if habit.is_head and address <= branch.address { break }

    target: Address? = match instruction.op.form {
      :branch if habit.taken > habit.passed => Address(instruction.number)
      :link => Address(instruction.number)
      :indirect => link else Address(habit.last_target)
      else => none
    }

    visits.push(Visit(address, target))
    if instruction.op == :halt or habit.strays_once_in(rarely) { break }
    if instruction.op == :jump_link and instruction.dest != zero_register { link = address + 1 }
    if instruction.op == :jump_back { link = none }
  }

  visits
}
