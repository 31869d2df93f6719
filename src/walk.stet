// Builds a trace, as it's told which way each instruction went. Whatever it's told, the trace is
// proved to be right.
import ./hazards { Hazards }
import ./instruction { Instruction, Word, register_count, zero_register }
import ./one_at_a_time { State, step }
import ./program { Address, Program }
import ./tally { Tally }
import ./timing { Cost, is_partway, leads_to, of_stretch, over, straight }
import ./trace { Choice, Comparison, Exit, Live, Part, Step, Test, Trace }

// An instruction, and where it jumps to if it does. It's small, since a sample has thousands.
pub data Visit { address: u16, target: u16? }

pub fn Visit.new(address: Address, target: Address?) -> Visit {
  Visit { address: u16(address), target: target.map(each => u16(each)) }
}

pub fn Visit.jump(self) -> Address? { @target.map(each => Address(each)) }

// The two ways from a branch to where they meet. Each begins with the branch.
pub data Fork { taken: List<Visit>, passed: List<Visit> }

pub type Walk {
  pub readonly program: read Program,
  hazards: read Hazards,
  pub readonly start: ProofOnly<Int>,
  spot: Spot,
  parts: List<Part> = [],
}
  claim @hazards.program == @program
  claim is_reached(@program, @start, @parts, @spot)

// Where a walk has got to, and what it knows there.
data Spot {
  first: Address,  // Where the current stretch began.
  next: Address,
  tally: Tally = Tally {},  // Of the stretches before the current one.
  links: [Address?; register_count] = [none; register_count],  // What each `jal` has left.
} where first <= next

// A run of the trace that hasn't left is at this spot, and any that has left was right to.
spec fn Spot.fits(self, program: Program, from: State, live: Live) -> Bool {
  opaque

  if live.ending is not :going { return live.is_right(program, from, @next) }
  live.registers[zero_register] == 0
    and is_partway(program, from, live.cost.plus(@tally.cost()), @first, live.at(@next))
    and every register in 0..register_count {
      if @links[register] is some(link) { live.registers[register] == link }
    }
}

spec fn is_reached(program: Program, start: Int, parts: [Part], spot: Spot) -> Bool {
  opaque

  every from: State {
    every live: Live {
      if live.is_right(program, from, start) {
        spot.fits(program, from, live.parts(parts, parts.size))
      }
    }
  }
}

// This part takes any run that fits one spot to the other.
spec fn links_up(program: Program, before: Spot, part: Part?, after: Spot) -> Bool {
  opaque

  every from: State {
    every live: Live {
      if before.fits(program, from, live) {
        after.fits(program, from, if part is some(next) { live.part(next) } else { live })
      }
    }
  }
}

spec fn as_part(step: Step?) -> Part? { step.map(each => Part.step(each)) }

pub fn Walk.new(program: Program, hazards: Hazards, start: Address) -> Walk {
  proved require hazards.program == program
  claim result.program == program and result.start == start

  spot = Spot { first: start, next: start }

  Walk { program, hazards, start: proof_only(start), spot }
}

pub fn Walk.next(self) -> Address { @spot.next }

// Adds the next instruction, which jumps to `target` if there is one.
pub fn Walk.follow(edit self, target: Address?) {
  claim @program == old @program and @start == old @start

  var spot = copy @spot
  part = spot.follow(@program, @hazards, target).map(step => Part.step(step))
  @add(part, spot)
}

// Adds both ways from the next instruction. Returns false, and changes nothing, if it can't.
pub fn Walk.split(edit self, fork: Fork) -> Bool {
  claim @program == old @program and @start == old @start

  var spot = copy @spot
  choice = spot.split(@program, @hazards, fork) else return false
  @add(Part.choose(choice), spot)
  true
}

fn Walk.add(edit self, take part: Part?, spot: Spot) {
  proved require links_up(@program, @spot, part, spot)
  claim @program == old @program and @start == old @start

  proof reaches_next(@program, @start, @parts, @spot, part, spot)
  if take part is some(next) { @parts.push(next) }
  @spot = spot
}

proof fn reaches_next(program: Program, start: Int, parts: [Part], a: Spot, part: Part?, b: Spot) {
  require is_reached(program, start, parts, a), links_up(program, a, part, b)

  spec all = if part is some(next) { parts + [next] } else { parts }
  claim is_reached(program, start, all, b)

  prove every live: Live { live.parts(all, parts.size) == live.parts(parts, parts.size) }
}

// Where the trace would end if it ended here, or none if it can't.
pub fn Walk.end(self) -> Exit? { @spot.cut_at(@program, @hazards, @spot.next) }

pub fn Walk.finish(take self) -> Trace? {
  claim if result is some(trace) { trace.is_right(@program, @start) }

  end = try @spot.cut_at(@program, @hazards, @spot.next)
  prove every from: State {
    every live: Live {
      if live.is_right(@program, from, @start) {
        live.parts(@parts, @parts.size).plus(end.tally.cost()).is_right(@program, from, end.target)
      }
    }
  } by {
    leaves(@program, from, live.parts(@parts, @parts.size), @spot, end)
  }

  Trace { parts: take @parts, end }
}

proof fn leaves(program: Program, from: State, live: Live, spot: Spot, exit: Exit) {
  require spot.fits(program, from, live), spot.is_cut_by(program, spot.next, exit)
  claim live.plus(exit.tally.cost()).is_right(program, from, exit.target)
}

// Moves past the next instruction, which jumps to `target` if there is one. Returns what a trace
// has to do for it.
fn Spot.follow(edit self, program: Program, hazards: Hazards, target: Address?) -> Step? {
  require can_go(program[@next], target)
  proved require hazards.program == program
  claim links_up(program, old self, as_part(result), self)
  claim if test_of(program[old @next]) is some(test) {
    result is some(:leave_if(leaving, _))
      and leaving == if target is none { test } else { test.negated() }
  }

  spec before = self
  instruction = program[@next]
  Instruction { op, dest, left, number, .. } = instruction
  var needed: Step? = none
  if test_of(instruction) is some(test) {
    needed = if target is none {
      :leave_if(test, Exit { tally: @after_jump(hazards), target: Address(number) })
    } else {
      exit = @cut_at(program, hazards, @next + 1) else panic("a branch forwards nothing")
      :leave_if(test.negated(), exit)
    }
  } else if op == :jump_back {
    if target is some(address) and @links[left] != address {
      exit = Exit { tally: @after_jump(hazards), target: 0, register: left }
      needed = :leave_unless_at(address, exit)
    }
  } else if op == :jump_link {
    if dest != zero_register {
      needed = :run(Instruction { op: :add_number, dest, number: Word(@next + 1) })
      @links[dest] = @next + 1
    }
  } else if dest != zero_register or op is :load | :store {
    needed = :run(instruction)
    @links[dest] = none
  }

  self = if target is some(address) {
    Spot { first: address, next: address, tally: @after_jump(hazards), links: @links }
  } else {
    Spot { ..self, next: @next + 1 }
  }

  prove every from: State {
    every live: Live {
      if before.fits(program, from, live) {
        @fits(program, from, if needed is some(step) { live.step(step) } else { live })
      }
    }
  } by {
    unfold before.fits(program, from, live)
    unfold @fits(program, from, if needed is some(step) { live.step(step) } else { live })
    if live.ending is :going {
      moves(program, from, live.cost.plus(before.tally.cost()), before.first, live.at(before.next))
      if target is not none
          and needed is some(:leave_if(_, exit))
          and not timing.jumps(program, live.at(before.next)) {
        cuts(program, from, live.cost, live.at(before.next + 1), before, exit)
      }
    }
  }

  needed
}

// What's known after the next instruction, whichever way it goes.
proof fn moves(program: Program, from: State, cost: Cost, first: Int, now: State) {
  require is_partway(program, from, cost, first, now), 0 <= now.next < program.size

  spec after = step(program, now)
  spec all = cost.plus(of_stretch(program, first, now.next))
  claim if timing.jumps(program, now) {
    leads_to(program, from, after, all) and is_partway(program, from, all, after.next, after)
  }

  claim if not timing.jumps(program, now) and after.next == now.next + 1 {
    is_partway(program, from, cost, first, after)
  }

  if not timing.jumps(program, now) and after.next == now.next + 1 {
    timing.goes_on(program, from, cost, first, now)
  }
}

fn can_go(instruction: Instruction, target: Address?) -> Bool {
  is_named = target is some(address) and address == instruction.number
  match instruction.op.form {
    :branch => is_named or target is none
    :link => is_named
    :indirect => target is not none
    else => target is none and instruction.op != :halt
  }
}

// Moves to where the two ways from the next instruction meet. Returns none if it can't.
fn Spot.split(edit self, program: Program, hazards: Hazards, fork: Fork) -> Choice? {
  proved require hazards.program == program
  claim if result is some(choice) { links_up(program, old self, :choose(choice), self) }

  spec before = self
  test = test_of(program[@next]) else panic("a fork begins with a branch")
  var taken = copy self, passed = copy self
  if_true = try taken.along(program, hazards, fork.taken)
  if_false = try passed.along(program, hazards, fork.passed)
  if taken.next != passed.next
      or fork.taken[0].target is none
      or fork.passed[0].target is not none {
    panic("a fork has one way of each kind, and they meet")
  }

  passed_end = try passed.cut_at(program, hazards, passed.next)
  taken_end = try taken.cut_at(program, hazards, taken.next)
  var extra = taken_end.tally
  extra.add(passed_end.tally, -1)

  var links = taken.links
  for register in 0..register_count {
    if links[register] != passed.links[register] { links[register] = none }
  }

  self = Spot { first: passed.next, next: passed.next, tally: passed_end.tally, links }
  choice = Choice { test, if_true, if_false, extra }
  prove every from: State {
    every live: Live {
      if before.fits(program, from, live) { @fits(program, from, live.part(:choose(choice))) }
    }
  } by {
    if live.ending is not :going {
      // A run that has left is right already, wherever the walk is.
      unfold before.fits(program, from, live)
    } else if test.is_true(live.registers) {
      meets(
        program,
        from,
        live.steps(choice.if_true, choice.if_true.size),
        taken,
        taken_end,
        self,
        extra.cost(),
      )
    } else {
      meets(
        program,
        from,
        live.steps(choice.if_false, choice.if_false.size),
        passed,
        passed_end,
        self,
        Cost {},
      )
    }
  }

  choice
}

proof fn meets(
  program: Program,
  from: State,
  live: Live,
  way: Spot,
  end: Exit,
  join: Spot,
  extra: Cost,
) {
  require way.fits(program, from, live), way.is_cut_by(program, way.next, end)
  require join.first == way.next,
    join.next == way.next,
    join.tally.cost().plus(extra) == end.tally.cost()
  require every at in 0..register_count {
    join.links[at] is none or join.links[at] == way.links[at]
  }

  claim join.fits(program, from, live.plus(extra))
}

// Moves past one way of a fork, and returns the steps that follow its branch. Returns none if it
// isn't sure where a `jr` goes.
fn Spot.along(edit self, program: Program, hazards: Hazards, visits: [Visit]) -> List<Step>? {
  require visits.size > 0, test_of(program[@next]) is not none
  proved require hazards.program == program
  claim if result is some(steps) {
    is_way(program, old self, visits[0].target is not none, steps, self)
  }

  spec branch = self
  spec is_taken = visits[0].target is not none
  first = @follow(program, hazards, visits[0].jump())
  proof if first is some(step) { begins_way(program, branch, is_taken, step, self) }
  var steps = List<Step>()
  for visit in visits[1..] {
    spec before = self
    next = @follow(program, hazards, visit.jump())
    proof extends_way(program, branch, is_taken, steps, before, next, self)
    if next is some(:leave_unless_at(_, _)) { return none }
    if next is some(step) { steps.push(step) }
  }

  steps
}

// These steps take any run that goes this way at the branch to the spot at their end.
spec fn is_way(program: Program, branch: Spot, is_taken: Bool, steps: [Step], end: Spot) -> Bool {
  branch.next < program.size and test_of(program[branch.next]) is some(test) and every from: State {
    every live: Live {
      if branch.fits(program, from, live) and test.is_true(live.registers) == is_taken {
        end.fits(program, from, live.steps(steps, steps.size))
      }
    }
  }
}

proof fn begins_way(program: Program, branch: Spot, is_taken: Bool, step: Step, after: Spot) {
  require links_up(program, branch, :step(step), after), branch.next < program.size
  require test_of(program[branch.next]) is some(test)
    and step is :leave_if(leaving, _)
    and leaving == if is_taken { test.negated() } else { test }
  claim is_way(program, branch, is_taken, [], after)
}

proof fn extends_way(
  program: Program,
  branch: Spot,
  is_taken: Bool,
  steps: [Step],
  a: Spot,
  next: Step?,
  b: Spot,
) {
  spec part = as_part(next)
  spec all = if next is some(step) { steps + [step] } else { steps }

  require is_way(program, branch, is_taken, steps, a), links_up(program, a, part, b)

  claim is_way(program, branch, is_taken, all, b)

  prove every live: Live { live.steps(all, steps.size) == live.steps(steps, steps.size) }
}

fn test_of(instruction: Instruction) -> Test? {
  comparison: Comparison = match instruction.op {
    :if_equal => :equal
    :if_unequal => :unequal
    :if_less => :less
    else => return none
  }

  Test { comparison, left: instruction.left, right: instruction.right }
}

fn Spot.after_jump(self, hazards: Hazards) -> Tally {
  claim result.cost() == @tally.cost().plus(of_stretch(hazards.program, @first, @next))

  var tally = @tally
  tally.add_stretch(hazards, @first, @next)
  tally
}

// Whatever runs from `address` on counts as if a jump had led there. So an exit in the middle of a
// stretch also counts the stalls and forwards that reach across it. Returns none if those depend on
// whether the branch at `address` is taken.
fn Spot.cut_at(self, program: Program, hazards: Hazards, address: Address) -> Exit? {
  require @first <= address
  proved require hazards.program == program
  claim if result is some(exit) { @is_cut_by(program, address, exit) }

  var tally = @tally
  tally.completed += address - @first
  if address < program.size {
    form = program[address].op.form
    stops_there = hazards.before(@first, address, address)
    goes_on = hazards.before(@first, address, min(address + 1, program.size - 1))
    if form == :branch and goes_on != stops_there { return none }
    tally.counts.add(if form is :link | :indirect { stops_there } else { goes_on }, 1)
  }

  Exit { tally, target: address }
}

spec fn Spot.is_cut_by(self, program: Program, address: Int, exit: Exit) -> Bool {
  if exit.target != address or exit.register != zero_register or address < @first { return false }
  if address >= program.size { return true }

  form = program[address].op.form
  across = if @first < address and form is not :link | :indirect {
    over(program, address)
  } else {
    Cost {}
  }

  exit.tally.cost() == @tally.cost().plus(straight(program, @first, address)).plus(across)
    and (form != :branch or across == Cost {})
}

proof fn cuts(program: Program, from: State, cost: Cost, now: State, spot: Spot, exit: Exit) {
  require is_partway(program, from, cost.plus(spot.tally.cost()), spot.first, now)
  require spot.is_cut_by(program, now.next, exit)
  claim now.next >= program.size or leads_to(program, from, now, cost.plus(exit.tally.cost()))

  unfold is_partway(program, from, cost.plus(spot.tally.cost()), spot.first, now)
}
