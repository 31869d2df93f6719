// The command: reads the options and the program, and chooses the exit code.
import cli
import io
import system
import ./ending { Cutoff }
import ./input
import ./options { Options, no_limit }
import ./printer
import ./program
import ./report
import ./run { Run }
import ./source { Source }

const exit_unfinished: u8 = 1
const exit_bad_input: u8 = 2
const exit_output_lost: u8 = 3

// The chart is sent on before the rest of the run, which may never end.
fn print_run(edit run: Run, options: Options, cutoff: Cutoff) {
  if not options.totals {
    last = min(options.to else no_limit, cutoff.cycle)
    io.with_stdout(add => printer.print_chart(edit run, options.from else 1, last, add))
  }

  run.skip_to(cutoff.cycle)
  io.with_stdout(add => {
    add("{report.summary(run.totals)}\n")
    report.add_final_state(run.pipeline, add)
  })
}

// Prints the message on standard error, with any control characters escaped, and returns the code.
fn report_error(exit_code: u8, message: Str) -> u8 {
  io.report(exit_code, "pipeline: {system.unquoted_line(message)}")
}

fn report_lost_output(error: io.Error) -> u8 {
  report_error(exit_output_lost, "the output is incomplete: {error}")
}

fn list_program(source: Source) -> u8 {
  if not source.can_be_listed() {
    return report_error(exit_bad_input, "--list can't show .data, since hex has only instructions")
  }

  io.with_stdout(add => source.add_listing(add)) catch e { return report_lost_output(e) }
  0
}

fn run_program(source: Source, options: Options) -> u8 {
  cutoff = Cutoff(options)
  var run = Run(source.instructions, source.preset)
  print_run(edit run, options, cutoff) catch e { return report_lost_output(e) }
  problem = ending.problem_with(run, source, cutoff) else return 0
  report_error(exit_unfinished, problem)
}

fn main() -> u8 {
  // Input may have no end, so it's only read whole up to the size of the longest program.
  claim before io.Reader.read_all(_, most) { most <= program.max_bytes }

  // An empty program would look like a success, so it's never run, however it was read.
  claim before Run.new(instructions, _, _, _) { not instructions.is_empty() }

  // A run starts with the very memory that was read with its program.
  claim before Run.new(_, preset, _, _) {
    last input.read_source returned loaded and preset == loaded.preset
  }

  // No chart is asked for that's long enough to fill a disk, unless the user has said where it
  // ends.
  claim printer.print_chart.calls.size <= 1
  claim before printer.print_chart(_, first_row, last_row, _, _) {
    last cli.read<Options>(_, _, _, _, _) returned given
      and (last_row - first_row < 1_000_000 or given.to is not none or given.max_cycles is not none)
  }

  options = cli.read<Options>("pipeline") catch e { return cli.report(e) }
  source = input.read_source(options) catch e { return report_error(exit_bad_input, "{e}") }
  if options.list { list_program(source) } else { run_program(source, options) }
}
