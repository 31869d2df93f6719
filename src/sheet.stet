// Some rows of a long chart, as they're put together. Their numbers are filled in last.
import ./decimal
import ./instruction { Word }
import ./passages { Piece, chunk_size, max_rows }

// It's full once it has this many bytes. Many more would leave the processor's first cache.
const full_size = 24_576

// No passage comes near the rest of this, even with the longest names and numbers in every row.
const room = 1 << 16

// Every row has over 50 bytes. After the last passage's, a piece may write as many starts again.
const row_room = full_size / 50 + 2 * max_rows

const digit_pairs: List<u16> = List.filled_by(100, n => "{n.zero_pad(2)}".bytes.load_le16(0))

// How much of a sheet has been written.
pub data Mark { size: u16 = 0, rows: u16 = 0 }

pub fn Mark.is_full(self) -> Bool { @size >= full_size }

pub type Sheet { bytes: Bytes, row_starts: RowStarts }

type Bytes = List<u8> where it.size == room + chunk_size
type RowStarts = List<u16> where it.size == row_room

pub fn Sheet.new() -> Sheet {
  Sheet { bytes: List.filled(room + chunk_size, u8(0)), row_starts: List.filled(row_room, u16(0)) }
}

// It copies whole chunks, so the bytes after the piece are left as junk.
pub inline fn Sheet.add_piece(edit self, text: [u8], piece: Piece, at: Mark) -> Mark {
  end = Mark { size: at.size + piece.size, rows: at.rows + piece.row_count }
  edit starts = @row_starts[at.rows..Int(at.rows) + max_rows]
  for k in 0..max_rows { starts[k] = piece.row_starts[k] +% at.size }

  from = text[piece.start..Int(piece.start) + piece.size + chunk_size]
  edit to = @bytes[at.size..Int(end.size) + chunk_size]
  for done in 0..Int(piece.size) by chunk_size {
    to[done..done + chunk_size].copy_from(from[done..done + chunk_size])
  }

  end
}

pub inline fn Sheet.add_value(edit self, value: Word, at: Mark) -> Mark {
  Mark { ..at, size: u16(decimal.write(value, edit @bytes, at.size)) }
}

pub fn Sheet.text(self, end: Mark) -> [u8] { @bytes[..end.size] }

// Numbers the rows from `first`, in a column this wide.
pub fn Sheet.number(edit self, end: Mark, first: Int, width: Int) {
  require first >= 100, 5 <= width <= 19

  // A hundred rows at a time differ only in their last two digits.
  var done = 0, digits = [u8(' '); 19]
  while done < end.rows {
    number = first + done
    var rest = number, at = width
    while rest > 0 {
      at -= 1
      digits[at] = u8('0' + rest % 10)
      rest /= 10
    }

    pairs = digit_pairs[number % 100..].first_items(end.rows - done)
    number_rows(@row_starts[done..done + pairs.size], digits[..width], pairs, edit @bytes)
    done += pairs.size
  }
}

// Writes `digits` at each start, four at a time, ending with that row's own pair.
fn number_rows(starts: [u16], digits: [u8], pairs: [u16], edit bytes: Bytes) {
  require pairs.size == starts.size, 5 <= digits.size <= 19

  last = digits.size - 4
  for middle in 4..last by 4 {
    for start in starts { bytes.store_le32(start + middle, digits.load_le32(middle)) }
  }

  (head, hundreds) = (digits.load_le32(0), u32(digits.load_le16(last)))
  for row, start in starts {
    bytes.store_le32(start, head)
    bytes.store_le32(start + last, hundreds | (u32(pairs[row]) << 16))
  }
}
