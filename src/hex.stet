// Reads bytes that are written in hex, so that a program can be typed and have comments.
import codec

pub type NotHex { line: Int }

NotHex is Shown {
  fn text(self) -> Text { "line {@line} has something other than pairs of hex digits" }
}

// Spaces may come between any two bytes, and # begins a comment.
pub fn to_bytes(text: [u8]) -> List<u8> fails NotHex {
  var bytes = List<u8>()
  for index, line in text.lines() {
    for group in line.cut('#').0.words() {
      bytes.append(codec.from_hex(group) else fail NotHex { line: index + 1 })
    }
  }

  bytes
}
