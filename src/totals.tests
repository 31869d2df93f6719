import ./chart { Chart }
import ./cycle { Route }
import ./machine { blank_memory }
import ./pipeline { Pipeline }
import ./program
import ./samples

test "the totals count what the chart shows" (seed: u64) {
  for offset in 0..10 {
    instructions = program.from_bytes(samples.random_program(seed +% u64(offset)))
    var pipeline = Pipeline(instructions, blank_memory())
    var chart = Chart(pipeline.program), totals = Totals {}, drawn = ""
    while not pipeline.is_finished() and totals.cycles < 60 {
      cycle = pipeline.tick()
      totals.add(cycle)
      chart.draw(totals.cycles, cycle, edit drawn)
    }

    expect totals == count_in(drawn)
  }
}

// Reads the totals off a chart, as a student would.
fn count_in(chart: Str) -> Totals {
  var totals = Totals {}, memory = "", execute = ""
  for line in chart.lines() {
    parts = line.split_text("  ").map(part => part.trim()).filter(part => part != "")
    if parts[0].to_int() is not none {
      (execute, memory) = (parts[3], parts[4])
      totals.cycles += 1
      match Cause.all.find_where(cause => cause.label == parts[5]) {
        some(cause) => totals.empty[cause] += 1
        none => totals.completed += 1
      }
    }

    note = parts[parts.size - 1]
    if note.starts_with("stall") { totals.stalls += 1 }
    if note.starts_with("discard") { totals.discarded += note.count(",") + 1 }
    if note.starts_with("forward") {
      route: Route = if note.contains("from {memory} to") {
        :memory_to_execute
      } else if note.ends_with(" {execute}") {
        :write_back_to_execute
      } else {
        :write_back_to_memory
      }

      totals.forwarded[Int(route)] += if note.contains("both") { 2 } else { 1 }
    }
  }

  totals
}
