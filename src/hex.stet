// Reads a program's bytes from hex, so that it can be typed and have comments.
import ./mark
import ./program { Invalid, max_bytes }
import ./text_reader { Content, TextReader }

pub type NotHex { line: Int }

NotHex is Shown {
  fn text(self) -> Text { "line {@line} has something other than pairs of hex digits" }
}

// The bytes so far, and the first digit of the next if that has come.
type Digits { bytes: List<u8> = [], high_digit: u8? = none }
  // However long the text goes on, it holds no more than the longest program.
  claim @bytes.size <= max_bytes

inline fn Digits.add(edit self, content: Content, line: Int) {
  match content {
    :chars(chars) => for char in chars { @add_char(char, line) }
    :end => if @high_digit is not none { fail NotHex { line } }
  }
}

// Any kind of space may come between two bytes, even a form feed, but nothing may split one.
fn Digits.add_char(edit self, char: u8, line: Int) {
  if @high_digit is some(high) {
    low = digit(char, line)
    if @bytes.size == max_bytes { fail Invalid.too_long }
    @bytes.push(16 * high + low)
    @high_digit = none
  } else if not char.is_space() {
    @high_digit = digit(char, line)
  }
}

fn digit(char: u8, line: Int) -> u8 { u8(char.to_digit(16) else fail NotHex { line }) }

// Takes the text a piece at a time, and fails at its first mistake.
pub type Decoder { reader: TextReader = TextReader(), digits: Digits = Digits {} }

pub fn Decoder.new() -> Decoder { Decoder {} }

pub fn Decoder.add(edit self, text: [u8]) {
  @reader.add(text, (content, line) => @digits.add(content, line)) catch mark.Broken(_) {
    fail NotHex { line: @reader.line }
  }
}

pub fn Decoder.finish(take self) -> List<u8> {
  @reader.finish((content, line) => @digits.add(content, line)) catch mark.Broken(_) {
    fail NotHex { line: @reader.line }
  }

  take @digits.bytes
}
