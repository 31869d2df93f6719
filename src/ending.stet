// How a run ends: the cycle at which it's stopped, and what's said if it doesn't end well.
import ./options { Options, no_limit }
import ./run { Run }
import ./source { Source }

// This keeps an endless loop from filling a disk.
const max_chart_rows = 1_000_000

type Reason = max_cycles | row_limit

// A program that's still running after this cycle is stopped.
pub type Cutoff { pub readonly cycle: Int, reason: Reason }

pub fn Cutoff.new(options: Options) -> Cutoff {
  if options.totals or options.to is not none or options.max_cycles is not none {
    return Cutoff { cycle: options.max_cycles else no_limit, reason: :max_cycles }
  }

  // No run has a cycle past the largest number, so it can't reach a limit that's further on.
  last_row = (options.from else 1).checked_add(max_chart_rows - 1) else no_limit
  Cutoff { cycle: last_row, reason: :row_limit }
}

fn Cutoff.message(self) -> Text {
  match @reason {
    :max_cycles => "the program was still running at --max-cycles"
    :row_limit => "the program was still running after {max_chart_rows.with_commas()} rows; "
      + "give --totals, --to or --max-cycles"
  }
}

// What to say of a run that has finished or reached its cutoff. Returns none if it ended well.
pub fn problem_with(run: Run, source: Source, cutoff: Cutoff) -> Text? {
  // The instructions ahead of a fault still finish, so a run can have both problems.
  var problems = List<Text>()
  if run.pipeline.stop is some(stop) {
    problems.push("{source.describe(stop.address)} {stop.fault}")
  }

  if not run.pipeline.is_finished() { problems.push(cutoff.message()) }
  if problems.is_empty() { none } else { problems.join("; ") }
}
