import codec
import random
import ./mark { Utf16 }
import ./samples { from_hex, random_pieces }

test "spaces, comments and line endings are skipped" {
  expect from_hex("# a title\r\n\r\n20 1F\t00aB  # 0: addi\n01#x") == [0x20, 0x1f, 0x00, 0xab, 0x01]
  expect from_hex("").is_empty()
}

test "a mistake is reported with its line" {
  expect from_hex("00\n\n{each("0", "0 0", "0x10", "gg", "é")}") fails NotHex { line: 3 }
}

test "any bytes read back" (bytes: List<u8>) { expect from_hex(codec.hex(bytes)) == bytes }

test "a byte can't be split by a line's end or a comment" {
  expect from_hex("00\n0{each("\n", "#\n")}0") fails NotHex { line: 2 }
}

test "the text may be cut anywhere" {
  text = "20 1F # 0: addi\r\n00aB".bytes
  cut = each(0..=text.size)
  var decoder = Decoder()
  decoder.add(text[..cut])
  decoder.add(text[cut..])
  expect decoder.finish() == [0x20, 0x1f, 0x00, 0xab]
}

test "the longest program is accepted, and a longer one isn't" {
  expect from_hex("00".repeat(4 * 65_535)).size == 4 * 65_535
  expect from_hex("00".repeat(4 * 65_535 + 1)) fails Invalid.too_long
}

const utf8_mark: List<u8> = [0xef, 0xbb, 0xbf]
const utf16_marks: List<List<u8>> = [[0xff, 0xfe], [0xfe, 0xff]]

type Answer = bytes(List<u8>) | bad_line(Int) | utf16

// A plain version, which has the whole text at once, and splits it into lines as an editor does.
fn as_shown(text: [u8]) -> Answer {
  if utf16_marks.any(mark => text.starts_with(mark)) { return :utf16 }

  var bytes = List<u8>()
  shown = (text.strip_prefix(utf8_mark) else text).replace("\r\n", "\n").replace("\r", "\n")
  for at, line in shown.split('\n').list() {
    for word in line.cut('#').0.words() {
      bytes.append(codec.from_hex(word) else return :bad_line(at + 1))
    }
  }

  :bytes(bytes)
}

fn as_decoded(pieces: [List<u8>]) -> Answer {
  var decoder = Decoder()
  {
    for piece in pieces { decoder.add(piece) }
    Answer.bytes(decoder.finish())
  } catch e {
    match e {
      NotHex { line } => :bad_line(line)
      Utf16(_) => :utf16
      Invalid(reason) => fail reason
    }
  }
}

const common_parts: List<Text> = ["\r", "\n", "\r\n", "#", " ", "\t", "20", "aF"]

// It's a whole mark at least half of the time, and otherwise any part of it.
fn random_mark(edit rng: random.Rng) -> List<u8> {
  mark = if rng.below(4) == 0 { utf16_marks[rng.below(2)] } else { utf8_mark }
  if rng.below(2) == 0 { return mark }
  start = rng.below(mark.size)
  mark[start..rng.between(start + 1, mark.size)]
}

// Any other byte is rare, so that many texts have no mistake, or only a late one.
fn random_text(edit rng: random.Rng) -> List<u8> {
  var text = List<u8>()
  for _ in 0..rng.below(5) / 2 { text.extend(random_mark(edit rng)) }
  for _ in 0..rng.below(20) {
    match rng.below(30) {
      0 => text.extend(rng.bytes(1))
      1 => text.push('7')
      2 => text.extend(random_mark(edit rng))
      else => text.extend(common_parts[rng.below(common_parts.size)])
    }
  }

  text
}

test "any text gives the bytes or the bad line that an editor shows, however it's cut" (seed: u64) {
  var rng = random.new(seed)
  for _ in 0..200 {
    text = random_text(edit rng)
    expect as_decoded([text]) == as_shown(text)
    expect as_decoded(random_pieces(text, edit rng)) == as_shown(text)
  }
}
