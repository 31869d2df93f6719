import random
import ./machine { Memory }
import ./plain_assembly
import ./samples { from_assembly, random_pieces }

// The instructions as the chart shows them, or else the mistake.
fn shown(text: Str) -> Text {
  from_assembly(text).instructions.map(each => "{each}").join("; ") catch e { "{e}" }
}

test shown {
  "a: b :nop\nc:\n\nj a\nj b\nj c" => "nop; jal r0, 0; jal r0, 0; jal r0, 1"
  "j end\nli r1, end\nend:"        => "jal r0, 2; addi r1, r0, 2"
  "add: j Add\nAdd: j add"         => "jal r0, 1; jal r0, 0"
  "nop\nmov r1, r2"                => "line 2: unknown instruction mov"
  "loop\n: nop"                    => "line 1: unknown instruction loop"
  "lw r1,\n4(r2)"                  => "line 1: expected lw x, n(y)"
  "nop\nlw r1, 4(r2"               => "line 2: expected lw x, n(y)"
  "nop end:"                       => "line 1: expected nop"
  "a:: nop"                        => "line 1: expected a label or an instruction"
  "R2: nop"                        => "line 1: R2 can't be a label"
  "\nloop: nop\n\nloop: nop"       => "line 4: loop is already defined on line 2"
  "loop: j loop\nj Loop\nj lopp"   => "line 2: Loop isn't defined"
  "j nowhere\nli r2, 0xffff\nmov"  => "line 2: 0xffff isn't between -32768 and 32767"
  "nop\ré: nop"                    => "line 2: expected only printable ASCII outside a comment"
  "start: # to do\n"               => "the program has no instructions"
}

test shown {
  ".data 0: 1\nj a\n .DaTa 1: 2 # b\na: nop" => "jal r0, 1; nop"
  "nop\n.data 0: 1\na:\nj a"                 => "nop; jal r0, 1"
  "a:\nnop\n.data 0: 1\nend:"                => "nop"
  "nop\na:\n.data 0: 1\nj a"                 => "line 3: a .data line can't follow a label (a on line 2)"
  "nop\na: b:\n\n# c:\n.DATA"                => "line 5: a .data line can't follow a label (b on line 2)"
  "a:\nb: .data 0: 1"                        => "line 2: a .data line can't have a label"
  "nop\na: b: .data 0: 1"                    => "line 2: a .data line can't have a label"
  "a: .data x"                               => "line 1: a .data line can't have a label"
  "a: nop\n.data a: 1"                       => "line 2: expected .data address: n, n, ..."
  "nop\n.data: 1"                            => "line 2: expected .data address: n, n, ..."
  ".data 0: 1,\n2"                           => "line 1: expected .data address: n, n, ..."
  "nop\n.data"                               => "line 2: expected .data address: n, n, ..."
  ".data 0: 1 nop"                           => "line 1: expected .data address: n, n, ..."
  "nop .data 0: 1"                           => "line 1: expected nop"
  "data 0: 1"                                => "line 1: unknown instruction data"
  ".data 0: 1"                               => "the program has no instructions"
}

test "a label is refused in addi if it doesn't fit, but any label can be a target" {
  expect from_assembly("li r1, far\n{"nop\n".repeat(32_766)}far:").instructions[0].number == 32_767
  expect shown("j far\nli r1, far\n{"nop\n".repeat(32_766)}far: j nowhere")
    == "line 2: far isn't between -32768 and 32767, since it stands for 32768"
}

test "the longest program is accepted, and a longer one isn't" {
  longest = "j end\n{"nop\n".repeat(65_534)}end:\n"
  expect from_assembly(longest).instructions[0].number == 65_535
  expect from_assembly(longest.replace("end:", ".data 9: 7\nend:")).preset[9] == 7
  expect shown("{longest}nop") == "line 65537: a program can have at most 65,535 instructions"
}

test "there are at most 100,000 labels" {
  labels = List.filled_by(100_000, at => "a{at}:\n").join("")
  expect shown("{labels}j a99999") == "jal r0, 0"
  expect shown("{labels}b: nop") == "line 100001: a program can have at most 100,000 labels"
}

// Each capital letter stands for an operand.
const templates: List<Text> = [
  "nop", "halt", "add R , R , R", "sub R , R , R", "mul R , R , R", "and R , R , R",
  "or R , R , R", "xor R , R , R", "shl R , R , R", "shr R , R , R", "addi R , R , N",
  "addi R , R , L", "lw R , N ( R )", "sw R , N ( R )", "lw R , ( R )", "sw R , ( R )",
  "beq R , R , L", "bne R , R , T", "blt R , R , L", "jal R , L", "jal R , T", "jr R", "li R , N",
  "li R , L", "mv R , R", "j L", "j T", "bgt R , R , L",
]

const data_templates: List<Text> = [".data A : V", ".data A : V , V", ".data A : V , V , V , V"]

const label_names: List<Text> = ["loop", "Loop", "add", "r", "_1"]

const odd_words: List<Text> = [
  "",
  ",",
  ":",
  "(",
  ")",
  "#",
  "-",
  "\n",
  "r16",
  "r007",
  "loop",
  "nop",
  "mov",
  ".data",
  "-0",
  "-1",
  "32767",
  "32768",
  "-32768",
  "-32769",
  "0xffff",
  "65536",
  "2147483647",
  "2147483648",
  "-2147483648",
  "-2147483649",
  "0x10000000000000001",
  "0x",
  "1a",
  "é",
  "\u{feff}",
  "\u{c}",
  "0".repeat(64),
  "0".repeat(65),
]

fn pick(choices: [Text], edit rng: random.Rng) -> Text { choices[rng.below(choices.size)] }

fn random_number(low: Int, count: Int, edit rng: random.Rng) -> Text {
  number = low + rng.below(count)
  digits = pick(["{number.abs()}", "0{number.abs()}", "0x{number.abs().hex(1)}"], edit rng)
  if number < 0 { "-{digits}" } else { digits }
}

fn random_word(part: Str, edit rng: random.Rng) -> Text {
  word = match part {
    "L" => return pick(label_names, edit rng)
    "R" => "r{rng.below(16)}"
    "N" => random_number(-32_768, 65_536, edit rng)
    "T" => random_number(0, 65_536, edit rng)
    "A" => random_number(if rng.below(2) == 0 { 0 } else { 65_526 }, 10, edit rng)
    "V" => if rng.below(4) == 0 { "0" } else { random_number(-(1 << 31), 1 << 32, edit rng) }
    else => "{part}"
  }

  if rng.below(4) == 0 { word.upper_ascii() } else { word }
}

fn random_words(choices: [Text], edit rng: random.Rng) -> List<Text> {
  pick(choices, edit rng).words().map(part => random_word(part, edit rng))
}

// Most labels are defined, and odd words are rare, so that many texts have no mistake.
fn random_text(edit rng: random.Rng) -> Text {
  var lines = List.filled_by(rng.between(1, 6), _ => List<Text>())
  for name in label_names {
    if rng.below(8) != 0 { lines[rng.below(lines.size)].extend([name, ":"]) }
  }

  for edit words in lines {
    if rng.below(5) != 0 { words.append(random_words(templates, edit rng)) }
  }

  // Data goes near each end of memory, so that it sometimes overlaps or runs over.
  for _ in 0..rng.below(3) {
    label: List<Text> = if rng.below(20) == 0 { ["nums", ":"] } else { [] }
    lines.insert(rng.below(lines.size + 1), label + random_words(data_templates, edit rng))
  }

  var text = ""
  for edit words in lines {
    if rng.below(4) == 0 { words.push("# a: é, (") }
    for at, word in words {
      is_tight = at == 0 or ",:()#".has(word[0]) or ",:()".has(words[at - 1][0])
      text.add(pick([" ", "\t", " \t ", if is_tight { "" } else { " " }], edit rng))
      text.add(if rng.below(40) == 0 { pick(odd_words, edit rng) } else { word })
    }

    text.add("\n")
  }

  if rng.below(2) == 0 { text.trim_end() } else { text }
}

// The listing, what a fault would say of each instruction and the memory, or else the mistake.
fn outcome(pieces: [List<u8>]) -> (Text, Memory?) {
  var assembler = Assembler()
  source = {
    for piece in pieces { assembler.add(piece) }
    assembler.finish()
  } catch e {
    return ("{e}", none)
  }

  var text = ""
  if source.can_be_listed() { source.add_listing(line => text.add(line.utf8_lossy())) }
  for address in 0..source.instructions.size { text.add(source.describe(address)) }
  (text, source.preset)
}

test "any text gives the plain version's program, or a mistake on the same line" (seed: u64) {
  var rng = random.new(seed)
  for _ in 0..50 {
    text = random_text(edit rng)
    match plain_assembly.assemble(text) {
      :empty => expect from_assembly(text) fails Invalid.empty
      :bad_line(line) => expect shown(text).starts_with("line {line}: ")
      :assembled(plain) => {
        source = from_assembly(text)
        expect source.bytes == samples.bytes_of(plain.words)
        expect source.preset == samples.memory_with(plain.given)
        for address, line in plain.lines {
          expect source.describe(address).starts_with("line {line}: ")
        }
      }
    }
  }
}

test "line endings, the mark and how the text is cut change nothing" (seed: u64) {
  var rng = random.new(seed)
  for _ in 0..50 {
    text = random_text(edit rng)
    mark = if rng.below(2) == 0 and not text.starts_with("\u{feff}") { "\u{feff}" } else { "" }
    saved = concat([mark, text.replace("\n", pick(["\n", "\r\n", "\r"], edit rng))])
    expect outcome(random_pieces(saved, edit rng)) == outcome([copy text.bytes])
  }
}
