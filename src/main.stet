// The command: reads the options and the program, and chooses the exit code.
import cli
import io
import system
import ./assembly
import ./hex
import ./printer
import ./program
import ./report
import ./run { Run }
import ./source { Source }

// Runs a program through a five-stage pipeline.
// It stops after 1,000,000 rows of the chart, unless you give --totals, --to or --max-cycles.
data Options {
  file: cli.FileOrDash,
  asm: Bool,                 // the file has the program in assembly
  hex: Bool,                 // the file has the bytes in hex, and may have # comments
  list: Bool,                // print the program as hex, and don't run it
  totals: Bool,              // leave out the chart
  from: CycleNumber?,        // begin the chart at cycle N
  to: CycleNumber?,          // end the chart at cycle N, and run on without it
  max_cycles: CycleNumber?,  // give up on a program that's still running after N cycles
}
  where not (asm and hex), "give --asm or --hex, but not both",
    (from else 1) <= (to else no_limit), "--from is after --to",
    not totals or (from is none and to is none), "--totals has no chart for --from or --to",
    not list or (not totals and from is none and to is none and max_cycles is none),
    "--list has no run for --totals, --from, --to or --max-cycles"

type CycleNumber = Int where it >= 1, "has to be 1 or more"

const no_limit = Int.max_value()
const max_rows = 1_000_000

Options is cli.Cli { file as "FILE" }

fn Options.has_row_limit(self) -> Bool { not @totals and @to is none and @max_cycles is none }

// A program that's still running after this cycle is stopped.
fn Options.last_cycle(self) -> Int {
  if not @has_row_limit() { return @max_cycles else no_limit }

  // No run has a cycle past the largest number, so it can't reach a limit that's further on.
  (@from else 1).checked_add(max_rows - 1) else no_limit
}

fn Options.stop_message(self) -> Text {
  if not @has_row_limit() { return "the program was still running at --max-cycles" }
  "the program was still running after {max_rows.with_commas()} rows; "
    + "give --totals, --to or --max-cycles"
}

const exit_unfinished: u8 = 1
const exit_bad_input: u8 = 2
const exit_output_lost: u8 = 3

fn read_source(options: Options) -> Source {
  claim if succeeds { not result.instructions.is_empty() }

  var reader = io.reader_or_stdin(options.file.path())
  if options.asm {
    var assembler = assembly.Assembler()
    while reader.next() is some(piece) { assembler.add(piece) }
    return assembler.finish()
  }

  if options.hex {
    var decoder = hex.Decoder()
    while reader.next() is some(piece) { decoder.add(piece) }
    return Source(decoder.finish())
  }

  bytes = reader.read_all(program.max_bytes) catch io.Error { reason: :too_large, .. } {
    fail program.Invalid.too_long
  }

  Source(bytes)
}

// Text that's read as plain bytes is refused for reasons that wouldn't help whoever wrote it.
fn advice_for(invalid: program.Invalid, options: Options) -> Str {
  if options.asm or options.hex or invalid is :empty { return "" }
  "; if it's text, give --asm or --hex"
}

// The chart is sent on before the rest of the run, which may never end.
fn print_run(edit run: Run, options: Options) {
  limit = options.last_cycle()
  if not options.totals {
    last = min(options.to else no_limit, limit)
    io.with_stdout(add => printer.print_chart(edit run, options.from else 1, last, add))
  }

  run.skip_to(limit)
  io.with_stdout(add => {
    add("{report.summary(run.totals)}\n")
    report.add_final_state(run.pipeline, add)
  })
}

// Prints the message on standard error, with any control characters escaped, and returns the code.
fn report_error(exit_code: u8, message: Str) -> u8 {
  io.report(exit_code, "pipeline: {system.unquoted_line(message)}")
}

fn report_lost_output(error: io.Error) -> u8 {
  report_error(exit_output_lost, "the output is incomplete: {error}")
}

fn main() -> u8 {
  // Input may have no end, so it's only read whole up to the size of the longest program.
  claim before io.Reader.read_all(_, most) { most <= program.max_bytes }

  // An empty program would look like a success, so it's never run, however it was read.
  claim before Run.new(instructions, _, _, _) { not instructions.is_empty() }

  // A run starts with the very memory that was read with its program.
  claim before Run.new(_, preset, _, _) {
    last read_source returned loaded and preset == loaded.preset
  }

  // No chart is asked for that's long enough to fill a disk, unless the user has said where it
  // ends.
  claim printer.print_chart.calls.size <= 1
  claim before printer.print_chart(_, first_row, last_row, _, _) {
    last cli.read<Options>(_, _, _, _, _) returned given
      and (last_row - first_row < 1_000_000 or given.to is not none or given.max_cycles is not none)
  }

  options = cli.read<Options>("pipeline") catch e { return cli.report(e) }
  source = read_source(options) catch e {
    advice = if e is program.Invalid(invalid) { advice_for(invalid, options) } else { "" }
    return report_error(exit_bad_input, "{e}{advice}")
  }

  if options.list {
    if not source.can_be_listed() {
      return report_error(
        exit_bad_input,
        "--list can't show .data, since hex has only instructions",
      )
    }

    io.with_stdout(add => source.add_listing(add)) catch e { return report_lost_output(e) }
    return 0
  }

  var run = Run(source.instructions, source.preset)
  print_run(edit run, options) catch e { return report_lost_output(e) }

  // The instructions ahead of a fault still finish, so a run can have both problems.
  var problems = List<Text>()
  if run.pipeline.stop is some(stop) {
    problems.push("{source.describe(stop.address)} {stop.fault}")
  }

  if not run.pipeline.is_finished() { problems.push(options.stop_message()) }
  if problems.is_empty() { 0 } else { report_error(exit_unfinished, problems.join("; ")) }
}
