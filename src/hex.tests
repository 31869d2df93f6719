import codec
import ./samples { from_hex }

test "spaces, comments and line endings are skipped" {
  expect from_hex("# a title\r\n\r\n20 1F\t00aB  # 0: addi\n01#x") == [0x20, 0x1f, 0x00, 0xab, 0x01]
  expect from_hex("").is_empty()
}

test "a mistake is reported with its line" {
  expect from_hex("00\n\n{each("0", "0 0", "0x10", "gg", "é")}") fails NotHex { line: 3 }
}

test "any bytes read back" (bytes: List<u8>) { expect from_hex(codec.hex(bytes)) == bytes }

test "a byte can't be split by a line's end or a comment" {
  expect from_hex("00\n0{each("\n", "#\n")}0") fails NotHex { line: 2 }
}

test "the text may be cut anywhere" {
  text = "20 1F # 0: addi\r\n00aB".bytes
  cut = each(0..=text.size)
  var decoder = Decoder()
  decoder.add(text[..cut])
  decoder.add(text[cut..])
  expect decoder.finish() == [0x20, 0x1f, 0x00, 0xab]
}

test "the longest program is accepted, and a longer one isn't" {
  expect from_hex("00".repeat(4 * 65_535)).size == 4 * 65_535
  expect from_hex("00".repeat(4 * 65_535 + 1)) fails Invalid.too_long
}
