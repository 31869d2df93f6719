// Watches a program run for a while, and picks the trace that it's likeliest to follow again.
import ./habits { Habits }
import ./hazards { Hazards }
import ./machine { Machine }
import ./one_at_a_time { state_of }
import ./timing { leads_to, of_stretch }
import ./plan { Plan }
import ./planner
import ./program { Address, Program }
import ./stretch
import ./tally { Tally }
import ./trace { Trace }
import ./walk { Fork, Visit, Walk }

// A pass of a loop can have this many instructions, with those of the loops and calls inside it.
const max_traced_pass = 256

// It can have this many if it's only for a plan, counting both ways of each fork.
const max_planned_pass = 2_700

// Planning can take time for each pair of a pass's steps. This many pairs take about as long as
// looking for a fork.
const pairs_per_fork = 64

// Any other trace has about this many.
const max_line = 64

// The most passes that are compared to find the usual one.
const max_votes = 32

// Which forks a trace has both ways of. The second way costs a plan next to nothing.
type Forks = hard_to_guess | every_one

pub type Sample {
  pub readonly program: read Program,
  hazards: read Hazards,
  visits: List<Visit>,
  forks: Map<Address, Fork?> = Map(),  // What's been looked up so far.
  planned_pairs: Int = 0,
  pub readonly tally: Tally,
  pub readonly start: Address,
}
  claim @hazards.program == @program

pub spec fn Sample.is_like(self, other: Sample) -> Bool {
  @program == other.program and @start == other.start
}

// Runs whole stretches for at least `size` instructions. Returns none if the program ends or faults
// first.
pub fn record(
  program: Program,
  hazards: Hazards,
  edit habits: Habits,
  edit machine: Machine,
  size: Int,
) -> Sample? {
  proved require hazards.program == program
  claim if result is some(seen) {
    seen.program == program
      and seen.start == old machine.next
      and leads_to(program, state_of(old machine), state_of(machine), seen.tally.cost())
  }

  start = machine.next
  var visits = List<Visit>(), tally = Tally {}
  visits.reserve_exact(size)
  while tally.completed < size {
    spec (before, cost) = (state_of(machine), tally.cost())
    first = machine.next
    last = try stretch.run(program, edit machine)
    tally.add_stretch(hazards, first, last)
    proof timing.joins(
      program,
      state_of(old machine),
      before,
      state_of(machine),
      cost,
      of_stretch(program, first, last),
    )
    for address in first..min(last + 1, first + size - visits.size) {
      visit = Visit(address, if address == last { machine.next } else { none })
      habits.note(visit)
      visits.push(visit)
    }
  }

  Sample { program, hazards, visits, tally, start }
}

// A trace from where the sample began. It's a whole pass if most passes of a loop went the same
// way, and otherwise goes as far as the head of a loop.
pub fn Sample.trace(edit self, habits: Habits) -> Trace? {
  claim @is_like(old self)
  claim if result is some(trace) { trace.is_right(@program, @start) }

  @usual_pass(habits, :hard_to_guess, max_traced_pass)
    else @walk_from(0, habits, :hard_to_guess, max_traced_pass, (address, length) => {
      habits.is_head(address) or length >= max_line
    })
}

// A plan for the loop whose head is where the sample began, if it can have one.
pub fn Sample.plan(edit self, habits: Habits) -> Plan? {
  claim @is_like(old self)
  claim if result is some(plan) { plan.is_for(@program, @start) }

  widest = @usual_pass(habits, :every_one, max_planned_pass)
  if widest is some(pass) and @plan_for(pass) is some(plan) { return plan }

  narrower = try @usual_pass(habits, :hard_to_guess, max_planned_pass)
  if widest == narrower { none } else { @plan_for(narrower) }
}

fn Sample.plan_for(edit self, pass: Trace) -> Plan? {
  claim @is_like(old self)
  claim if result is some(plan) { plan.trace == pass }

  // A pass that's too long counts too, for the time that it took to lay out.
  size = pass.size()
  @planned_pairs += min(size, max_planned_pass).pow(2)
  if size <= max_planned_pass { planner.plan_for(pass) } else { none }
}

// Roughly how long its trace and plan have taken to make, where looking for a fork counts as 1.
pub fn Sample.effort(self) -> Int { @forks.size + @planned_pairs / pairs_per_fork }

fn Sample.usual_pass(edit self, habits: Habits, forks: Forks, max_size: Int) -> Trace? {
  claim @is_like(old self)
  claim if result is some(pass) {
    pass.is_right(@program, @start) and pass.end.target == @start
  }

  head = @start
  if not habits.is_head(head) { return none }

  start = try @usual_start(habits, forks, max_size)
  pass = try @walk_from(start, habits, forks, max_size, (address, _) => address == head)
  if pass.end.target == head { pass } else { none }
}

// Where in the sample a pass begins that goes the way that most do, apart from at forks.
fn Sample.usual_start(edit self, habits: Habits, forks: Forks, max_size: Int) -> Int? {
  claim @is_like(old self)

  var ballots = List<(Int, List<u16>)>(), route = List<u16>(), start = 0, at = 0
  while at < @visits.size and ballots.size < max_votes {
    address = @visits[at].address
    if address == @visits[0].address and at > start {
      ballots.push((start, route.take()))
      start = at
    }

    route.push(address)
    at += @fork_size(at, habits, forks) else 1
  }

  for (first, each) in ballots {
    votes = ballots.count(other => other.1 == each)
    if votes > 1 and 2 * votes > ballots.size {
      return if each.size <= max_size { first } else { none }
    }
  }

  none
}

// If the sample goes through a fork from here, how many visits that takes.
fn Sample.fork_size(edit self, at: Int, habits: Habits, forks: Forks) -> Int? {
  claim @is_like(old self)

  Visit { address, target } = @visits[at]
  program = @program
  if program[address].op.form != :branch { return none }

  fork = try @forks.get_or_insert_by(address, () => habits.fork_at(program, address))
  if forks == :hard_to_guess and not habits.is_hard_to_guess(fork) { return none }
  way = if target is none { fork.passed } else { fork.taken }
  if @visits[at..].starts_with(way) { way.size } else { none }
}

// Follows the sample until `is_end`, given the address and how far it has come, says to stop.
fn Sample.walk_from(
  edit self,
  start: Int,
  habits: Habits,
  forks: Forks,
  max_size: Int,
  is_end: fn(Address, Int) -> Bool,
) -> Trace? {
  require @visits[start].address == @start
  claim @is_like(old self)
  claim if result is some(trace) { trace.is_right(@program, @start) }

  var walk = Walk(@program, @hazards, @start), at = start
  for length in 1..=max_size {
    visit = @visits.get(at) else break
    if @fork_size(at, habits, forks) is some(size)
        and @forks[visit.address] is some(fork)
        and walk.split(fork) {
      at += size
    } else {
      walk.follow(visit.jump())
      at += 1
    }

    if is_end(walk.next(), length) and walk.end() is not none { break }
  }

  walk.finish()
}
