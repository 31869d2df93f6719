// The command: reads the options and the program, and chooses the exit code.
import cli
import io
import system
import ./chart { Chart }
import ./hex
import ./pipeline { Pipeline }
import ./program { Program }
import ./report
import ./totals { Totals }

// Runs a program through a five-stage pipeline.
data Options {
  file: cli.FileOrDash,
  hex: Bool,     // the file has the bytes in hex, and may have # comments
  totals: Bool,  // leave out the chart
}

Options is cli.Cli { file as "FILE" }

const exit_fault: u8 = 1
const exit_bad_input: u8 = 2
const exit_output_lost: u8 = 3

fn read_program(options: Options) -> Program {
  input = io.reader_or_stdin(options.file.path()).read_all()
  program.from_bytes(if options.hex { hex.to_bytes(input) } else { input })
}

// Prints each row as it's made, so a long run takes no more memory than a short one.
fn run(edit pipeline: Pipeline, options: Options, add: fn([u8]) fails io.Error) {
  var totals = Totals()
  if options.totals {
    while not pipeline.is_finished() { totals.add(pipeline.tick()) }
  }

  var chart = Chart(pipeline.program), row = ""
  while not pipeline.is_finished() {
    cycle = pipeline.tick()
    totals.add(cycle)
    row.clear()
    chart.draw(totals.cycles, cycle, edit row)
    add(row)
  }

  if not row.is_empty() { add("\n") }
  add("{report.summary(totals)}\n{report.final_state(pipeline)}")
}

// Prints the message on standard error, with any control characters escaped, and returns the code.
fn report_error(exit_code: u8, message: Str) -> u8 {
  io.report(exit_code, "pipeline: {system.unquoted_line(message)}")
}

fn main() -> u8 {
  options = cli.read<Options>("pipeline") catch e { return cli.report(e) }
  instructions = read_program(options) catch e { return report_error(exit_bad_input, "{e}") }
  var pipeline = Pipeline(instructions)
  io.with_stdout(add => run(edit pipeline, options, add)) catch e {
    return report_error(exit_output_lost, "the output is incomplete: {e}")
  }

  if pipeline.stop is some(stop) {
    culprit = pipeline.program[stop.address]
    return report_error(exit_fault, "instruction {stop.address} ({culprit}) {stop.fault}")
  }

  0
}
