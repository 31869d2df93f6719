// A trace is one path through a program, laid out straight, with a way out wherever a run could
// turn off it. Its timing doesn't depend on any value, so each way out has its tally ready.
import ./hazards { Hazards }
import ./instruction { Instruction, Register, Word, register_count, zero_register }
import ./program { Address, Program }
import ./tally { Tally }

pub type Comparison = equal | unequal | less | not_less

pub data Test { comparison: Comparison, left: Register, right: Register }

pub fn Test.negated(self) -> Test {
  comparison: Comparison = match @comparison {
    :equal => :unequal
    :unequal => :equal
    :less => :not_less
    :not_less => :less
  }

  Test { ..self, comparison }
}

// It goes to `target` plus what's in `register`, and `tally` counts from the start of the trace.
pub data Exit { tally: Tally, target: Address, register: Register = zero_register }

pub type Step =
  | run(Instruction)  // Arithmetic, a load or a store.
  | leave_if(Test, Exit)
  | leave_unless_at(Address, Exit)  // A `jr` that's expected to go to this address.
  | choose(Choice)

// A branch whose two ways meet again, so that the trace has both. It's counted as if its test were
// false, and `extra` is what to add each time that it's true. No choice has another inside it.
pub data Choice { test: Test, if_true: List<Step>, if_false: List<Step>, extra: Tally }

pub data Trace { steps: List<Step>, end: Exit }

// An instruction, and where it jumps to if it does. It's small, since a sample has thousands.
pub data Visit { address: u16, target: u16? }

pub fn Visit.new(address: Address, target: Address?) -> Visit {
  Visit { address: u16(address), target: target.map(each => u16(each)) }
}

pub fn Visit.jump(self) -> Address? { @target.map(each => Address(each)) }

// The two ways from a branch to where they meet. Each begins with the branch.
pub data Fork { taken: List<Visit>, passed: List<Visit> }

// Builds a trace, as it's told which way each instruction went.
pub type Walk {
  program: read Program,
  hazards: read Hazards,
  first: Address,  // Where the current stretch began.
  pub readonly next: Address,
  tally: Tally = Tally {},  // Of the stretches before the current one.
  links: [Address?; register_count] = [none; register_count],  // What each `jal` has left.
  steps: List<Step> = [],
}

pub fn Walk.new(program: Program, hazards: Hazards, start: Address) -> Walk {
  Walk { program, hazards, first: start, next: start }
}

// Adds the next instruction, which jumps to `target` if there is one.
pub fn Walk.follow(edit self, target: Address?) {
  instruction = @program[@next]
  Instruction { op, dest, left, number, .. } = instruction
  if test_of(instruction) is some(test) {
    @steps.push(
      if target is none {
        :leave_if(test, Exit { tally: @after_jump(), target: Address(number) })
      } else {
        :leave_if(test.negated(), @cut_at(@next + 1) else panic("a branch forwards nothing"))
      }
    )
  } else if op == :jump_back {
    if @links[left] is none {
      exit = Exit { tally: @after_jump(), target: 0, register: left }
      @steps.push(:leave_unless_at(target else panic("a jr always jumps"), exit))
    }
  } else if op == :jump_link {
    if dest != zero_register {
      @steps.push(:run(Instruction { op: :add_number, dest, number: Word(@next + 1) }))
      @links[dest] = @next + 1
    }
  } else if dest != zero_register or op is :load | :store {
    @steps.push(:run(instruction))
    @links[dest] = none
  }

  if target is some(address) {
    @tally = @after_jump()
    (@first, @next) = (address, address)
  } else {
    @next += 1
  }
}

// Adds both ways from the next instruction. Returns false, and changes nothing, if it can't.
pub fn Walk.split(edit self, fork: Fork) -> Bool {
  test = test_of(@program[@next]) else panic("a fork begins with a branch")
  taken = @along(fork.taken) else return false
  passed = @along(fork.passed) else return false
  Exit { tally, target: join, .. } = passed.end() else return false
  var extra = (taken.end() else return false).tally
  extra.add(tally, -1)

  // Each way's first step is for the branch itself.
  var if_true = copy taken.steps[1..]
  for edit step in if_true {
    if edit step is :leave_if(_, exit) { exit.tally.add(extra, -1) }
  }

  @steps.push(:choose(Choice { test, if_true, if_false: copy passed.steps[1..], extra }))
  for register, link in taken.links {
    @links[register] = if link == passed.links[register] { link } else { none }
  }

  (@first, @next, @tally) = (join, join, tally)
  true
}

// A walk with just the steps of these visits. Returns none if it isn't sure where a `jr` goes.
fn Walk.along(self, visits: [Visit]) -> Walk? {
  var walk = Walk(@program, @hazards, @first)
  (walk.next, walk.tally, walk.links) = (@next, @tally, @links)
  for visit in visits {
    instruction = @program[visit.address]
    if instruction.op == :jump_back and walk.links[instruction.left] != visit.jump() { return none }
    walk.follow(visit.jump())
  }

  walk
}

// Where the trace would end if it ended here, or none if it can't.
pub fn Walk.end(self) -> Exit? { @cut_at(@next) }

pub fn Walk.finish(take self) -> Trace? {
  end = try @end()
  Trace { steps: take @steps, end }
}

fn test_of(instruction: Instruction) -> Test? {
  comparison: Comparison = match instruction.op {
    :if_equal => :equal
    :if_unequal => :unequal
    :if_less => :less
    else => return none
  }

  Test { comparison, left: instruction.left, right: instruction.right }
}

fn Walk.after_jump(self) -> Tally {
  var tally = @tally
  tally.add_stretch(@hazards, @first, @next)
  tally
}

// Whatever runs from `address` on counts as if a jump had led there. So an exit in the middle of a
// stretch also counts the stalls and forwards that reach across it. Returns none if those depend on
// whether the branch at `address` is taken.
fn Walk.cut_at(self, address: Address) -> Exit? {
  var tally = @tally
  tally.completed += address - @first
  if address < @program.size {
    form = @program[address].op.form
    stops_there = @hazards.before(@first, address, address)
    goes_on = @hazards.before(@first, address, min(address + 1, @program.size - 1))
    if form == :branch and goes_on != stops_there { return none }
    tally.counts.add(if form is :link | :indirect { stops_there } else { goes_on }, 1)
  }

  Exit { tally, target: address }
}
