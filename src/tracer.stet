// Runs a program by its traces, and makes a trace wherever it finds that there's none.
import ./code { Code }
import ./habits { Habits }
import ./hazards { Hazards }
import ./machine { Machine }
import ./one_at_a_time { state_of }
import ./program { Program }
import ./sample
import ./stretch
import ./tally { Tally }
import ./timing { Cost, leads_to }

// A program's habits change as it runs, so its traces are made afresh from time to time: at first
// whenever the run has grown fourfold, and later after this many instructions. Those that
// plans run take less time, and so count for less.
const max_lifetime = 32_000_000
const plan_speedup = 16

// The head of a loop is watched for this many times as long as any other address.
const loop_samples = 4

// Traces also last for this many times as long as it took to watch for them, which is what matters
// in a large program.
const min_payback = 64

// Looking for forks and plans can take far longer than running the instructions that were watched
// (see `Sample.effort`). So it's paid for from an allowance, which gains one for this many that are
// run. While that's spent, the plain loop runs whatever has no trace.
const instructions_per_effort = 64
const max_allowance = 200_000

pub type Tracer {
  sample_size: Int,
  habits: Habits,
  code: Code,
  age: Int = 0,
  watched: Int = 0,  // How many instructions were watched to make the traces in `code`.
  allowance: Int = max_allowance,
  lifetime: Int,
}
  claim @code.cost() == Cost {}

pub spec fn Tracer.program(self) -> Program { @code.program }

// Each trace is chosen by watching `sample_size` instructions.
pub fn Tracer.new(program: Program, sample_size: Int) -> Tracer {
  claim result.program() == program

  habits = Habits(program)
  Tracer { sample_size, habits, code: Code(program), lifetime: 256 * sample_size }
}

// Runs about `size` instructions, and stops where a stretch can be counted as if it began there.
// Returns none if the program ends or faults first, which leaves the machine of no use.
pub fn Tracer.run(
  edit self,
  program: Program,
  hazards: Hazards,
  edit machine: Machine,
  size: Int,
) -> Tally? {
  proved require hazards.program == program, @program() == program
  claim @program() == program
  claim if result is some(tally) {
    leads_to(program, state_of(old machine), state_of(machine), tally.cost())
  }

  if @age >= max(@lifetime, min_payback * @watched) {
    @code = Code(program)
    @lifetime = min(4 * @lifetime, max_lifetime)
    @habits.fade()
    (@age, @watched) = (0, 0)
  }

  sampled = run_or_sample(
    program,
    hazards,
    @sample_size,
    edit @habits,
    edit @code,
    edit @watched,
    edit @allowance,
    edit machine,
    size,
  )
  (traced, planned) = @code.end_batch()
  elapsed = max(size - planned.completed, 0) + planned.completed / plan_speedup
  @age += elapsed
  @allowance = min(@allowance + elapsed / instructions_per_effort, max_allowance)

  var tally = traced
  tally.add(planned)
  tally.add(try sampled)
  tally
}

// Returns the tally of the samples alone. `code` has the rest.
fn run_or_sample(
  program: Program,
  hazards: Hazards,
  sample_size: Int,
  edit habits: Habits,
  edit code: Code,
  edit watched: Int,
  edit allowance: Int,
  edit machine: Machine,
  size: Int,
) -> Tally? {
  proved require hazards.program == program, code.program == program, code.cost() == Cost {}
  spec from = state_of(old machine)
  claim code.program == program
  claim if result is some(tally) {
    leads_to(program, from, state_of(machine), tally.cost().plus(code.cost()))
  }

  var sampled = Tally {}, traced = 0
  loop {
    invariant leads_to(program, from, state_of(machine), sampled.cost().plus(code.cost()))

    spec (before, cost) = (state_of(machine), sampled.cost().plus(code.cost()))
    start = machine.next
    left = size - sampled.completed - traced

    // Each call begins with a sample, to keep up with the program's habits.
    if code.has_trace_at(start) and sampled.completed > 0 and left > 0 {
      traced += try code.run(edit machine, left)
    } else if left < sample_size {
      return sampled
    } else if code.is_full() or allowance <= 0 {
      _ = try stretch.run_many(program, hazards, edit machine, edit sampled, sample_size)
    } else {
      // An outer loop takes longer to show what its passes are like.
      is_new = not code.has_trace_at(start)
      length = if is_new and habits.is_head(start) {
        min(loop_samples * sample_size, left)
      } else {
        sample_size
      }

      var seen = try sample.record(program, hazards, edit habits, edit machine, length)
      sampled.add(seen.tally)
      if is_new {
        watched += length
        if seen.trace(habits) is some(trace) { code.add(start, trace, seen.plan(habits)) }
        allowance -= seen.effort()
      }
    }

    proof timing.joins(
      program,
      from,
      before,
      state_of(machine),
      cost,
      sampled.cost().plus(code.cost()).minus(cost),
    )
  }
}
