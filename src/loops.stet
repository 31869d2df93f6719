// The loops that have plans, and when each plan is worth running. A plan takes longer to start than
// a pass of its trace takes to run, so it loses on a loop that's soon left.
import ./columns { Scratch }
import ./machine { Machine }
import ./plan { Plan, runs_on }
import ./tally { Tally }

// When a plan is run: whenever its loop is reached, once the trace has gone round a few times, or
// not for the rest of this batch. One that keeps losing moves down this list.
type Timing = on_arrival | once_looping | resting

// Time is in the host's cycles, roughly.
const instruction_time = 3
const max_credit = 20_000

pub type Loop {
  pub readonly plan: Plan,
  pass_time: Int,
  best_timing: Timing,
  timing: Timing,
  credit: Int = max_credit,
}

// A loop `is_traced` if its trace has a whole pass. If not, it probably has another loop inside it,
// whose own plan is the one to beat.
pub fn Loop.new(take plan: Plan, is_traced: Bool) -> Loop {
  claim result.plan.trace == plan.trace

  size = plan.recipe.pass.completed
  pass_time = if is_traced { size * instruction_time } else { size }
  timing: Timing = if is_traced and plan.can_stop_early() { :once_looping } else { :on_arrival }
  Loop { plan, pass_time, best_timing: timing, timing }
}

// Runs the plan for up to about `size` instructions if it's due, and returns about how many it ran.
pub inline fn Loop.try_run(
  edit self,
  edit machine: Machine,
  edit scratch: Scratch,
  edit tally: Tally,
  size: Int,
  is_looping: Bool,
) -> Int {
  claim @plan.trace == old @plan.trace and machine.next == old machine.next
  claim runs_on(@plan.trace, old machine, machine, tally.cost().minus((old tally).cost()))

  if @timing == :resting or (@timing == :once_looping and not is_looping) { return 0 }

  pass_size = @plan.recipe.pass.completed
  passes = @plan.run(edit machine, edit scratch, edit tally, (size >> pass_size.bit_width()) + 1)
  @credit = min(@credit + passes * @pass_time - @plan.time_for(passes), max_credit)
  if @credit < 0 {
    @timing = if @timing == :on_arrival { :once_looping } else { :resting }
    @credit = max_credit
  }

  passes * pass_size
}

// Gives the plan another chance in the next batch.
pub fn Loop.end_batch(edit self) {
  claim @plan.trace == old @plan.trace

  @timing = @best_timing
}
