// What's printed once a run is over.
import ./cycle { Cause, Route }
import ./instruction { Word }
import ./pipeline { Pipeline }
import ./totals { Totals }

pub fn summary(totals: Totals) -> Text {
  var rows = List<(Text, Text)>()
  rows.push(counted("cycles, by what was in write-back", totals.cycles))
  rows.push(counted("  an instruction", totals.completed))
  for cause in Cause.all {
    rows.push(counted("  {cause.label} {cause.meaning}", totals.empty[Int(cause)]))
  }

  if totals.completed > 0 {
    rows.push(("cycles per instruction", (F64(totals.cycles) / F64(totals.completed)).to_fixed(2)))
  }

  rows.push(counted("forwarded operands", totals.forwarded.sum()))
  for route in Route.all {
    rows.push(counted("  {route.from} to {route.to}", totals.forwarded[Int(route)]))
  }

  rows.push(counted("stalls", totals.stalls))
  rows.push(counted("discarded instructions", totals.discarded))
  lined_up(rows)
}

fn counted(label: Str, count: Int) -> (Text, Text) { (label, count.with_commas()) }

fn lined_up(rows: [(Text, Text)]) -> Text {
  var width = 0, text = ""
  for (label, number) in rows { width = max(width, label.size + 2 + number.size) }
  for (label, number) in rows { text.add("{label}{number.pad_start(width - label.size)}\n") }
  text
}

pub fn final_state(pipeline: Pipeline) -> Text {
  nonzero("registers", pipeline.registers, number => "r{number}")
    + nonzero("memory", pipeline.memory, cell => "[{cell}]")
}

fn nonzero(title: Str, words: [Word], name: fn(Int) -> Text) -> Text {
  if words.all(word => word == 0) { return "{title}: all zero\n" }

  var text = "{title}:\n"
  for at, word in words {
    if word != 0 { text.add("  {name(at)} = {word}\n") }
  }

  text
}
