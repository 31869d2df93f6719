// The programs in examples/.
import server/scenarios { run_command }
import ../main { with_file }
import ../program
import ../samples

const examples = embed "../../examples/"
const sum: [u8] = embed "../../examples/sum.s"

test "the example with data sums its array" with scenarios {
  with_file(sum, () => {
    stdout = run_command("in --asm --totals").stdout
    expect stdout.ends_with("  [106] = 2\n  [107] = 16\n  [108] = 15\n")
    expect stdout.lines().any(line => line.words().list() == ["stalls", "8"])

    swapped = sum.replace("add r3, r3, r2", "").replace("blt", "add r3, r3, r2\nblt")
    quicker = run_command("- --asm --totals", input: swapped).stdout
    expect quicker.ends_with("  [108] = 15\n")
    expect quicker.lines().any(line => line.words().list() == ["stalls", "0"])
  })
}

test "each example has a version in assembly, with the same instructions" {
  var from_hex = Map<Text, List<u8>>(), from_assembly = Map<Text, List<u8>>()
  for (name, text) in examples {
    match name.cut('.') {
      ("sum", some("s")) => {}  // Hex can't give its data.
      (stem, some("s")) => from_assembly[stem] = samples.from_assembly(text).bytes
      (stem, _) => from_hex[stem] = samples.from_hex(text)
    }
  }

  expect from_assembly == from_hex
}

test "the comments in the examples say what their bytes do" {
  for (name, text) in examples {
    if name.ends_with(".s") { continue }
    lines = text.lines().filter(line => not line.is_empty() and line[0] != '#')
    for address, each in program.from_bytes(samples.from_hex(text)) {
      comment = lines[address].cut('#').1 else panic("an instruction has no comment")
      expect concat([comment, " "]).contains(" {address}  {each} ")
    }
  }
}
