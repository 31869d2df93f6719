// The command line. The comments on Options are what --help prints.
import cli

// Runs a program through a five-stage pipeline.
// It stops after 1,000,000 rows of the chart, unless you give --totals, --to or --max-cycles.
pub data Options {
  file: cli.FileOrDash,
  asm: Bool,                 // the file has the program in assembly
  hex: Bool,                 // the file has the bytes in hex, and may have # comments
  list: Bool,                // print the program as hex, and don't run it
  totals: Bool,              // leave out the chart
  from: CycleNumber?,        // begin the chart at cycle N
  to: CycleNumber?,          // end the chart at cycle N, and run on without it
  max_cycles: CycleNumber?,  // give up on a program that's still running after N cycles
}
  where not (asm and hex), "give --asm or --hex, but not both",
    (from else 1) <= (to else no_limit), "--from is after --to",
    not totals or (from is none and to is none), "--totals has no chart for --from or --to",
    not list or (not totals and from is none and to is none and max_cycles is none),
    "--list has no run for --totals, --from, --to or --max-cycles"

type CycleNumber = Int where it >= 1, "has to be 1 or more"

// No run has a cycle past this one.
pub const no_limit = Int.max_value()

pub Options is cli.Cli { file as "FILE" }
