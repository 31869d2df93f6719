// What's printed once a run is over.
import ./cycle { Cause, Route }
import ./instruction { Word }
import ./pipeline { Pipeline }
import ./totals { Totals }

type Hundredths = Decimal(2)

pub fn summary(totals: Totals) -> Text {
  var rows = List<(Text, Text)>()
  rows.push(counted("cycles, by what was in write-back", totals.cycles))
  rows.push(counted("  an instruction", totals.completed))
  for cause in Cause.all {
    rows.push(counted("  {cause.label} {cause.meaning}", totals.empty[Int(cause)]))
  }

  if totals.completed > 0 {
    ratio = Hundredths.from_ratio(totals.cycles, totals.completed, :half_up)
      else panic("an instruction takes only a few cycles")
    rows.push(("cycles per instruction", ratio.text()))
  }

  rows.push(counted("forwarded operands", totals.forwarded.sum()))
  for route in Route.all {
    rows.push(counted("  {route.from} to {route.to}", totals.forwarded[Int(route)]))
  }

  rows.push(counted("stalls", totals.stalls))
  rows.push(counted("discarded instructions", totals.discarded))
  lined_up(rows)
}

fn counted(label: Str, count: Int) -> (Text, Text) { (label, count.with_commas()) }

fn lined_up(rows: [(Text, Text)]) -> Text {
  var width = 0, text = ""
  for (label, number) in rows { width = max(width, label.size + 2 + number.size) }
  for (label, number) in rows { text.add("{label}{number.pad_start(width - label.size)}\n") }
  text
}

// It's passed on a line at a time, since all of memory would take over a megabyte.
pub fn add_final_state<E>(pipeline: Pipeline, add: fn([u8]) fails E) {
  add_nonzero("registers", pipeline.registers, "r", "", add)
  add_nonzero("memory", pipeline.memory, "[", "]", add)
}

fn add_nonzero<E>(title: Str, words: [Word], open: Str, close: Str, add: fn([u8]) fails E) {
  if words.all(word => word == 0) { return add("{title}: all zero\n") }

  add("{title}:\n")
  var line = ""
  for at, word in words {
    if word == 0 { continue }
    line.clear()
    line.add("  {open}{at}{close} = {word}\n")
    add(line)
  }
}
