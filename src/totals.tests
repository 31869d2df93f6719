import ./chart { Chart }
import ./cycle { Route }
import ./machine { blank_memory }
import ./pipeline { Pipeline }
import ./printout { Row, read_chart }
import ./program
import ./samples

test "the totals count what the chart shows" (seed: u64) {
  for offset in 0..10 {
    instructions = program.from_bytes(samples.random_program(seed +% u64(offset)))
    var pipeline = Pipeline(instructions, blank_memory())
    var chart = Chart(pipeline.program), totals = Totals {}, drawn = ""
    while not pipeline.is_finished() and totals.cycles < 60 {
      cycle = pipeline.tick()
      totals.add(cycle)
      chart.draw(totals.cycles, cycle, edit drawn)
    }

    expect totals == count_in(read_chart(drawn))
  }
}

// Adds up a chart, as a student would.
fn count_in(rows: [Row]) -> Totals {
  var totals = Totals { cycles: rows.size }
  for row in rows {
    [_, _, execute, memory, write_back] = row.cells[..] else panic("there are five stages")
    match Cause.all.find_where(cause => cause.label == write_back) {
      some(cause) => totals.empty[cause] += 1
      none => totals.completed += 1
    }

    for note in row.notes {
      if note.starts_with("stall") { totals.stalls += 1 }
      if note.starts_with("discard") { totals.discarded += note.count(",") + 1 }
      if note.starts_with("forward") {
        route: Route = if note.contains("from {memory} to") {
          :memory_to_execute
        } else if note.ends_with(" {execute}") {
          :write_back_to_execute
        } else {
          :write_back_to_memory
        }

        totals.forwarded[Int(route)] += if note.contains("both") { 2 } else { 1 }
      }
    }
  }

  totals
}
