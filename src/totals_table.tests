// Lays out the table of totals that a test expects, so that the test need only give its numbers. It
// shares no code with the program.

pub data TotalsTable {
  cycles: Int,
  completed: Int,
  start_cycles: Int = 4,
  stall_cycles: Int = 0,
  discard_cycles: Int = 0,
  end_cycles: Int = 0,
  cycles_per_instruction: Text?,  // Its line is left out if this is none.
  memory_to_execute: Int = 0,
  write_back_to_execute: Int = 0,
  write_back_to_memory: Int = 0,
  stalls: Int = 0,
  discarded: Int = 0,
}

// The last line has no ending.
pub TotalsTable is Shown {
  fn text(self) -> Text {
    forwarded = @memory_to_execute + @write_back_to_execute + @write_back_to_memory
    var rows: List<(Str, Text)> = [
      ("cycles, by what was in write-back", @cycles.with_commas()),
      ("  an instruction", @completed.with_commas()),
      ("  (start) no instruction had come that far", @start_cycles.with_commas()),
      ("  (stall) an instruction waited for a load", @stall_cycles.with_commas()),
      ("  (discard) an instruction was thrown away", @discard_cycles.with_commas()),
      ("  (end) fetch was past the last instruction", @end_cycles.with_commas()),
    ]

    if @cycles_per_instruction is some(ratio) { rows.push(("cycles per instruction", ratio)) }
    rows.extend([
      ("forwarded operands", forwarded.with_commas()),
      ("  memory to execute", @memory_to_execute.with_commas()),
      ("  write-back to execute", @write_back_to_execute.with_commas()),
      ("  write-back to memory", @write_back_to_memory.with_commas()),
      ("stalls", @stalls.with_commas()),
      ("discarded instructions", @discarded.with_commas()),
    ])

    // The numbers end in one column, which is as far left as it can be with two spaces before each.
    width = rows.map(((label, number)) => label.size + 2 + number.size).max() else panic("no rows")
    rows.map(((label, number)) => label.pad_end(width - number.size) + number).join("\n")
  }
}
