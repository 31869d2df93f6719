// Watches a program run for a while, and picks the trace that it's likeliest to follow again.
import ./hazards { Hazards }
import ./machine { Machine }
import ./program { Address, Program }
import ./stretch
import ./tally { Tally }
import ./trace { Trace, Walk }

// A pass of a loop can have this many instructions, with those of the loops and calls inside it.
const max_pass = 256

// Any other trace has about this many.
const max_line = 64

// The most passes that are compared to find the usual one.
const max_votes = 32

data Visit { address: Address, target: Address? }

pub type Sample {
  program: read Program,
  hazards: read Hazards,
  visits: List<Visit>,
  pub readonly tally: Tally,
}

// Runs whole stretches for at least `size` instructions. Returns none if the program ends or faults
// first.
pub fn record(program: Program, hazards: Hazards, edit machine: Machine, size: Int) -> Sample? {
  var visits = List<Visit>(), tally = Tally {}
  while tally.completed < size {
    first = machine.next
    last = try stretch.run(program, edit machine)
    tally.add_stretch(hazards, first, last)
    for address in first..min(last + 1, first + size) {
      visits.push(Visit { address, target: if address == last { machine.next } else { none } })
    }
  }

  Sample { program, hazards, visits, tally }
}

// For each address, whether a branch or a plain jump goes back to it.
pub fn loop_heads(program: Program) -> List<Bool> {
  var is_head = List.filled(program.size + 1, false)
  for address, each in program {
    is_jump = each.op.form == :branch or (each.op == :jump_link and each.dest == 0)
    if is_jump and each.number <= address { is_head[each.number] = true }
  }

  is_head
}

// A trace from where the sample began. It's a whole pass if most passes of a loop went the same
// way, and otherwise goes as far as the head of a loop.
pub fn Sample.trace(self, is_head: [Bool]) -> Trace? {
  if is_head[@visits[0].address] and @usual_pass() is some(pass) { return pass }
  @walk_from(0, (address, length) => is_head[address] or length >= max_line)
}

fn Sample.usual_pass(self) -> Trace? {
  head = @visits[0].address
  var votes = List<(Trace, Int)>(), passes = 0, start = 0
  for at in 1..@visits.size {
    if @visits[at].address != head { continue }
    if at - start <= max_pass and @walk_from(start, (address, _) => address == head) is some(pass) {
      match votes.find_where(vote => vote.0 == pass) {
        some(same) => votes[same].1 += 1
        none => votes.push((pass, 1))
      }
    }

    start = at
    passes += 1
    if passes == max_votes { break }
  }

  (pass, count) = try votes.max_by(vote => vote.1)
  if 2 * count > passes { pass } else { none }
}

// Follows the sample until `is_end`, given the address and how far it has come, says to stop.
fn Sample.walk_from(self, start: Int, is_end: fn(Address, Int) -> Bool) -> Trace? {
  var walk = Walk(@program, @hazards, @visits[start].address)
  for at in start..min(@visits.size, start + max_pass) {
    walk.follow(@visits[at].target)
    if is_end(walk.next, at + 1 - start) and walk.end() is not none { break }
  }

  walk.finish()
}
