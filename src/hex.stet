// Reads a program's bytes from hex, so that it can be typed and have comments.
import ./program { Invalid, max_bytes }

pub type NotHex { line: Int }

NotHex is Shown {
  fn text(self) -> Text { "line {@line} has something other than pairs of hex digits" }
}

pub type Utf16 {}

Utf16 is Shown {
  fn text(self) -> Text { "the file is UTF-16, so save it as UTF-8" }
}

type Place =
  | at_start
  | in_mark(previous: u8)
  | between_bytes
  | after_digit(u8)
  | in_comment
  | after_cr

// Takes the text a piece at a time, and keeps none of it. Spaces may come between any two bytes,
// and # begins a comment. A line ends at LF, CR LF or a lone CR. UTF-8's byte-order mark may come
// first.
pub type Decoder { bytes: List<u8> = [], line: Int = 1, place: Place = :at_start }
  // However long the text goes on, it holds no more than the longest program.
  claim @bytes.size <= max_bytes

pub fn Decoder.new() -> Decoder { Decoder {} }

pub fn Decoder.add(edit self, text: [u8]) {
  for char in text {
    match @place {
      :at_start if char is 0xef | 0xfe | 0xff => @place = :in_mark(char)
      :in_mark(previous) => @place = continue_mark(previous, char)
      :after_digit(high) => {
        low = @digit(char)
        if @bytes.size == max_bytes { fail Invalid.too_long }
        @bytes.push(16 * high + low)
        @place = :between_bytes
      }
      :after_cr if char == '\n' => @place = :between_bytes
      _ if char == '\n' => (@line, @place) = (@line + 1, :between_bytes)
      _ if char == '\r' => (@line, @place) = (@line + 1, :after_cr)
      :in_comment => {}
      _ if char == '#' => @place = :in_comment
      _ if char.is_space() => @place = :between_bytes
      :at_start | :between_bytes | :after_cr => @place = :after_digit(@digit(char))
    }
  }
}

// The byte-order mark is EF BB BF in UTF-8, and FF FE or FE FF in UTF-16.
fn continue_mark(previous: u8, char: u8) -> Place {
  match (previous, char) {
    (0xef, 0xbb) => :in_mark(char)
    (0xbb, 0xbf) => :between_bytes
    (0xff, 0xfe) | (0xfe, 0xff) => fail Utf16 {}
    else => fail NotHex { line: 1 }
  }
}

fn Decoder.digit(self, char: u8) -> u8 { u8(char.to_digit(16) else fail NotHex { line: @line }) }

pub fn Decoder.finish(take self) -> List<u8> {
  if @place is :in_mark(_) | :after_digit(_) { fail NotHex { line: @line } }
  take @bytes
}
