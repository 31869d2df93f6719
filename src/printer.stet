// Prints a run's chart, with each row from the pipeline or, once it's long, from a replay.
import io
import ./chart { Chart }
import ./passages
import ./replay { Replay }
import ./run { Run }

// Prints the rows from `first` to `last` as they're made, so a long run takes no more memory than a
// short one. A replay takes over after `min_ticked` rows, or more if one has given up before.
pub fn print_chart(
  edit run: Run,
  first: Int,
  last: Int,
  add: fn([u8]) fails io.Error,
  min_ticked: Int = 1_000,
) {
  require min_ticked >= replay.min_cycles

  // Neither the pipeline nor a replay draws a row that wasn't asked for.
  claim before Chart.draw(_, number, _, _) { first <= number <= last }
  claim before Replay.draw(rows, _) { first <= rows.cycles + 1 and rows.last <= last }

  run.skip_to(min(first - 1, last))
  if not run.is_before(last) { return }

  var chart = Chart(run.pipeline.program), ticked = min_ticked
  while run.is_before(last) {
    print_ticked(
      edit run,
      edit chart,
      run.totals.cycles + min(ticked, last - run.totals.cycles),
      add,
    )

    // A replay can't draw a heading, so it stops before the numbers outgrow their column.
    end = min(last, (10.checked_pow(chart.number_width) else Int.max_value()) - 1)
    if not run.is_before(end) { continue }
    reached = print_replayed(Replay(run, chart, end), add)
    if end - reached >= passages.max_passage_rows { ticked *= 8 }
    run.skip_to(reached)
  }

  add("\n")
}

fn print_ticked(edit run: Run, edit chart: Chart, last: Int, add: fn([u8]) fails io.Error) {
  var row = ""
  while run.is_before(last) {
    cycle = run.tick()
    row.clear()
    chart.draw(run.totals.cycles, cycle, edit row)
    add(row)
  }
}

// Returns the number of the last row that it printed.
fn print_replayed(take rows: Replay, add: fn([u8]) fails io.Error) -> Int {
  while not rows.is_over() { rows.draw(add) }
  rows.cycles
}
