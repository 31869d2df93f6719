// Reads a program's bytes from hex, so that it can be typed and have comments.
import ./mark
import ./program { Invalid, max_bytes }

pub type NotHex { line: Int }

NotHex is Shown {
  fn text(self) -> Text { "line {@line} has something other than pairs of hex digits" }
}

type Place = between_bytes | after_digit(u8) | in_comment | after_cr

// Takes the text a piece at a time, and keeps none of it. Spaces may come between any two bytes,
// and # begins a comment. A line ends at LF, CR LF or a lone CR. UTF-8's byte-order mark may come
// first.
pub type Decoder {
  bytes: List<u8> = [],
  line: Int = 1,
  start: mark.Start = :unread,
  place: Place = :between_bytes,
}
  // However long the text goes on, it holds no more than the longest program.
  claim @bytes.size <= max_bytes

pub fn Decoder.new() -> Decoder { Decoder {} }

pub fn Decoder.add(edit self, text: [u8]) {
  mark_size = @start.read_mark(text) catch mark.Broken(_) { fail NotHex { line: @line } }
  for char in text[mark_size..] {
    match @place {
      :after_digit(high) => {
        low = @digit(char)
        if @bytes.size == max_bytes { fail Invalid.too_long }
        @bytes.push(16 * high + low)
        @place = :between_bytes
      }
      :after_cr if char == '\n' => @place = :between_bytes
      _ if char == '\n' => (@line, @place) = (@line + 1, :between_bytes)
      _ if char == '\r' => (@line, @place) = (@line + 1, :after_cr)
      :in_comment => {}
      _ if char == '#' => @place = :in_comment
      _ if char.is_space() => @place = :between_bytes
      :between_bytes | :after_cr => @place = :after_digit(@digit(char))
    }
  }
}

fn Decoder.digit(self, char: u8) -> u8 { u8(char.to_digit(16) else fail NotHex { line: @line }) }

pub fn Decoder.finish(take self) -> List<u8> {
  if @start is :in_mark(_) or @place is :after_digit(_) { fail NotHex { line: @line } }
  take @bytes
}
