// Reads a program's bytes from hex, so that it can be typed and have comments.
import ./program { Invalid, max_bytes }

pub type NotHex { line: Int }

NotHex is Shown {
  fn text(self) -> Text { "line {@line} has something other than pairs of hex digits" }
}

pub type Utf16 {}

Utf16 is Shown {
  fn text(self) -> Text { "the file is UTF-16, so save it as UTF-8" }
}

// How far the text has got through the byte-order mark that it may begin with.
type Start = unread | in_mark(previous: u8) | past_mark

type Place = between_bytes | after_digit(u8) | in_comment | after_cr

// Takes the text a piece at a time, and keeps none of it. Spaces may come between any two bytes,
// and # begins a comment. A line ends at LF, CR LF or a lone CR. UTF-8's byte-order mark may come
// first.
pub type Decoder {
  bytes: List<u8> = [],
  line: Int = 1,
  start: Start = :unread,
  place: Place = :between_bytes,
}
  // However long the text goes on, it holds no more than the longest program.
  claim @bytes.size <= max_bytes

pub fn Decoder.new() -> Decoder { Decoder {} }

pub fn Decoder.add(edit self, text: [u8]) {
  mark_size = @read_mark(text)
  for char in text[mark_size..] {
    match @place {
      :after_digit(high) => {
        low = @digit(char)
        if @bytes.size == max_bytes { fail Invalid.too_long }
        @bytes.push(16 * high + low)
        @place = :between_bytes
      }
      :after_cr if char == '\n' => @place = :between_bytes
      _ if char == '\n' => (@line, @place) = (@line + 1, :between_bytes)
      _ if char == '\r' => (@line, @place) = (@line + 1, :after_cr)
      :in_comment => {}
      _ if char == '#' => @place = :in_comment
      _ if char.is_space() => @place = :between_bytes
      :between_bytes | :after_cr => @place = :after_digit(@digit(char))
    }
  }
}

// Returns how many bytes of this piece belong to the byte-order mark, which is EF BB BF in UTF-8,
// and FF FE or FE FF in UTF-16.
fn Decoder.read_mark(edit self, text: [u8]) -> Size {
  for at, char in text {
    @start = match (@start, char) {
      (:unread, 0xef | 0xfe | 0xff) | (:in_mark(0xef), 0xbb) => :in_mark(char)
      (:in_mark(0xbb), 0xbf) => :past_mark
      (:in_mark(0xff), 0xfe) | (:in_mark(0xfe), 0xff) => fail Utf16 {}
      (:in_mark(_), _) => fail NotHex { line: @line }
      (:unread | :past_mark, _) => {
        @start = :past_mark
        return at
      }
    }
  }

  text.size
}

fn Decoder.digit(self, char: u8) -> u8 { u8(char.to_digit(16) else fail NotHex { line: @line }) }

pub fn Decoder.finish(take self) -> List<u8> {
  if @start is :in_mark(_) or @place is :after_digit(_) { fail NotHex { line: @line } }
  take @bytes
}
