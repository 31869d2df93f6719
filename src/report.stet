// What's printed once a run is over.
import ./instruction { Word }
import ./pipeline { Pipeline }

pub fn final_state(pipeline: Pipeline) -> Text {
  nonzero("registers", pipeline.registers, number => "r{number}")
    + nonzero("memory", pipeline.memory, cell => "[{cell}]")
}

fn nonzero(title: Str, words: [Word], name: fn(Int) -> Text) -> Text {
  if words.all(word => word == 0) { return "{title}: all zero\n" }

  var text = "{title}:\n"
  for at, word in words {
    if word != 0 { text.add("  {name(at)} = {word}\n") }
  }

  text
}
