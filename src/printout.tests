// Reads what the command prints, as a student would, for other tests. It shares no code with the
// program.

// One cycle of the chart.
pub data Row {
  number: Int,
  cells: List<Text>,  // From fetch to write-back, such as "3 add" or "(stall)".
  notes: List<Text> = [],
  lines: List<Text> = [],  // As they were printed.
}

pub data Printout {
  rows: List<Row>,
  totals: Map<Text, Text>,  // By label, such as "stalls".
  state: Map<Text, Int>,    // By name, such as "r1" or "[100]".
}

// Takes a register's number too.
pub fn number_in(word: Str) -> Int {
  word.trim_prefix("r").to_int() else panic("it isn't a number")
}

pub fn read_chart(chart: Str) -> List<Row> {
  var rows = List<Row>()
  for line in chart.lines() {
    // Only columns have two spaces between them.
    var parts = line.split_text("  ").map(part => "{part.trim()}").filter(part => part != "")
    if parts[0] == "cycle" { continue }
    if parts[0].to_int() is some(number) {
      rows.push(Row { number, cells: parts[1..6] })
      parts.remove_range(0, 6)
    }

    edit row = rows[rows.size - 1]
    row.notes.append(parts)
    row.lines.push(line)
  }

  rows
}

pub fn read_output(output: Str) -> Printout {
  (chart, table, final_state) = match output.split_text("\n\n").list()[..] {
    [first, second, third] => (first, second, third)
    [first, second] => ("", first, second)
    else => panic("a run prints any chart, then the totals, and then the final state")
  }

  var totals = Map<Text, Text>(), state = Map<Text, Int>()
  for line in table.lines() {
    (label, some(count)) = line.cut_last(' ') else panic("a total has no count")
    totals[label.trim()] = count
  }

  for line in final_state.lines() {
    if line.trim().cut_text(" = ") is (name, some(value)) { state[name] = number_in(value) }
  }

  Printout { rows: read_chart(chart), totals, state }
}
