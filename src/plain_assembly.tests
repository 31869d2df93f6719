// A plain assembler for the real one to be compared with. It has the whole text at once, and shares
// no code with the program.

pub data Assembled { words: List<u32> = [], lines: List<Int> = [], given: Map<Int, Int> = Map() }
pub type Answer = assembled(Assembled) | bad_line(Int) | empty

type Wrong {}

const opcodes: Map<Text, Int> = Map.of_pairs([
  ("nop", 0x00),
  ("halt", 0x01),
  ("add", 0x10),
  ("sub", 0x11),
  ("mul", 0x12),
  ("and", 0x13),
  ("or", 0x14),
  ("xor", 0x15),
  ("shl", 0x16),
  ("shr", 0x17),
  ("addi", 0x20),
  ("lw", 0x30),
  ("sw", 0x31),
  ("beq", 0x40),
  ("bne", 0x41),
  ("blt", 0x42),
  ("jal", 0x50),
  ("jr", 0x51),
])

fn words_in(line: [u8]) -> List<Text> {
  code = line.cut('#').0
  if code.any(char => char != '\t' and not (32 <= char <= 126)) { fail Wrong {} }

  var spaced: Text = code.utf8_lossy()
  for mark in [",", ":", "(", ")"] { spaced = spaced.replace(mark, " {mark} ") }
  words = spaced.words().map(word => copy word)
  if words.any(word => word.size > 64) { fail Wrong {} }
  words
}

fn is_register(word: Str) -> Bool {
  word.size > 1 and "rR".has(word[0]) and word.bytes[1..].all(char => char.is_digit())
}

fn is_label(word: Str) -> Bool {
  word.lower_ascii().bytes.all(char => char is 'a'..='z' | '0'..='9' | '_')
    and not word[0].is_digit()
    and not is_register(word)
}

fn register(word: Str) -> Int {
  if is_register(word) and word[1..].to_int() is some(number) and number < 16 { return number }
  fail Wrong {}
}

fn number_between(word: Str, low: Int, high: Int) -> Int {
  unsigned = word.lower_ascii().trim_prefix("-")
  digits = unsigned.trim_prefix("0x")
  size = digits.parse_digits(if digits == unsigned { 10 } else { 16 }) else fail Wrong {}
  value = if word[0] == '-' { -size } else { size }
  if value < low or value > high { fail Wrong {} }
  value
}

// Returns the 16 bits of a number, of which `low` is the lowest that's allowed.
fn number(word: Str, low: Int) -> Int { number_between(word, low, low + 65_535).floor_mod(65_536) }

// On the first pass there are no labels yet, and any will do.
fn number_or_label(word: Str, low: Int, labels: Map<Text, Int>?) -> Int {
  if not is_label(word) { return number(word, low) }
  known = labels else return 0
  number("{known.get(word) else fail Wrong {}}", low)
}

fn spelled_out(words: [Text]) -> List<Text> {
  name = words[0].lower_ascii()
  match (name[..], words[1..]) {
    ("li", [x, ",", n]) => ["addi", x, ",", "r0", ",", n]
    ("mv", [x, ",", y]) => ["addi", x, ",", y, ",", "0"]
    ("j", [t]) => ["jal", "r0", ",", t]
    ("bgt", [x, ",", y, ",", t]) => ["blt", y, ",", x, ",", t]
    ("lw" | "sw", [x, ",", "(", y, ")"]) => [name, x, ",", "0", "(", y, ")"]
    else => [name] + copy words[1..]
  }
}

fn encoded(written: [Text], labels: Map<Text, Int>?) -> u32 {
  words = spelled_out(written)
  opcode = opcodes.get(words[0]) else fail Wrong {}
  (x, y, low) = match (opcode, words[1..]) {
    (0x00 | 0x01, []) => (0, 0, 0)
    (0x10..=0x17, [x, ",", y, ",", z]) => (register(x), register(y), register(z))
    (0x20, [x, ",", y, ",", n]) => (register(x), register(y), number_or_label(n, -32_768, labels))
    (0x30 | 0x31, [x, ",", n, "(", y, ")"]) => (register(x), register(y), number(n, -32_768))
    (0x40..=0x42, [x, ",", y, ",", t]) => (register(x), register(y), number_or_label(t, 0, labels))
    (0x50, [x, ",", t]) => (register(x), 0, number_or_label(t, 0, labels))
    (0x51, [x]) => (register(x), 0, 0)
    else => fail Wrong {}
  }

  u32(((opcode * 16 + x) * 16 + y) * 65_536 + low)
}

fn add_data(words: [Text], edit given: Map<Int, Int>) {
  if words.size < 4 or words.size % 2 != 0 { fail Wrong {} }
  first = number_between(words[1], 0, 65_535)
  for at, pair in words[2..].chunks(2).list() {
    if pair[0] != (if at == 0 { ":" } else { "," }) { fail Wrong {} }
    if first + at > 65_535 or given.has(first + at) { fail Wrong {} }
    given[first + at] = number_between(pair[1], -2_147_483_648, 2_147_483_647)
  }
}

// It's for short texts, so it has no limit on instructions or labels.
pub fn assemble(text: [u8]) -> Answer {
  shown = (text.strip_prefix("\u{feff}") else text).replace("\r\n", "\n").replace("\r", "\n")
  var labels = Map<Text, Int>(), written = List<(List<Text>, Int)>(), assembled = Assembled {}
  for at, line in shown.split('\n').list() {
    var words = words_in(line) catch _ { return :bad_line(at + 1) }
    if words.first()?.lower_ascii() == ".data" {
      if labels.values().has(written.size) { return :bad_line(at + 1) }
      add_data(words, edit assembled.given) catch _ { return :bad_line(at + 1) }
      continue
    }

    while words.size >= 2 and words[1] == ":" {
      if not is_label(words[0]) or labels.has(words[0]) { return :bad_line(at + 1) }
      labels[words[0]] = written.size
      words.remove_range(0, 2)
    }

    if words.is_empty() { continue }
    _ = encoded(words, none) catch _ { return :bad_line(at + 1) }
    written.push((words, at + 1))
  }

  for (words, line) in written {
    assembled.words.push(encoded(words, labels) catch _ { return :bad_line(line) })
    assembled.lines.push(line)
  }

  if written.is_empty() { :empty } else { :assembled(assembled) }
}
