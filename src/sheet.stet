// Some rows of a long chart, as they're put together. Their numbers are filled in last.
import ./decimal
import ./instruction { Word }
import ./passages { Piece, chunk_size, max_passage_rows }
import ./whole_chart { Drawn }

// It's full once it has this many bytes. Smaller writes take longer, and this is just short of
// filling a pipe four times.
const full_size = 252 * 1_024

// Rows are numbered once there are this many, while they're still in the processor's first cache.
const max_unnumbered = 128

// No passage comes near this, even with the longest names and numbers in every row.
const max_passage_size = 32_768

// How far ahead of what's written the sheet is fetched into that cache.
const look_ahead = 1_024

const room = full_size + max_passage_size + chunk_size

// After the last passage's rows, a piece may write as many starts again.
const row_room = max_unnumbered + 2 * max_passage_rows

const digit_pairs: List<u16> = List.filled_by(100, n => "{n.zero_pad(2)}".bytes.load_le16(0))

// How many bytes have been written, how many rows still need their numbers, and what they're meant
// to show. No claim ties `drawn` to the bytes, so printer.tests compares those.
pub data Cursor {
  size: ByteOffset = 0,
  rows: u16 = 0,
  drawn: ProofOnly<Drawn> = proof_only(Drawn {}),
}

type ByteOffset = Int where 0 <= it <= room

pub fn Cursor.is_full(self) -> Bool { @size >= full_size }

pub fn Cursor.has_room(self) -> Bool { not @is_full() and @rows < max_unnumbered }

pub type Sheet { bytes: Bytes, row_starts: [u32; row_room] = [0; row_room] }

type Bytes = List<u8> where it.size == room

pub fn Sheet.new() -> Sheet { Sheet { bytes: List.filled(room, u8(0)) } }

// It copies whole chunks, so the bytes after the piece are left as junk.
pub inline fn Sheet.add_piece(edit self, text: [u8], piece: Piece, at: Cursor) -> Cursor {
  claim result.drawn == at.drawn

  end = Cursor { ..at, size: at.size + piece.size, rows: at.rows + piece.row_count }
  edit starts = @row_starts[at.rows..Int(at.rows) + max_passage_rows]
  for k in 0..max_passage_rows { starts[k] = u32(piece.row_starts[k]) + u32(at.size) }

  from = text[piece.start..Int(piece.start) + piece.size + chunk_size]
  edit to = @bytes[at.size..]
  for done in 0..Int(piece.size) by chunk_size {
    to.prefetch(done + look_ahead)
    to[done..done + chunk_size].copy_from(from[done..done + chunk_size])
  }

  end
}

pub inline fn Sheet.add_value(edit self, value: Word, at: Cursor) -> Cursor {
  claim result.drawn == at.drawn.then(Drawn { values: [value] })

  size = decimal.write(value, edit @bytes, at.size)
  Cursor { ..at, size, drawn: proof_only(at.drawn.then(Drawn { values: [value] })) }
}

pub fn Sheet.text(self, end: Cursor) -> [u8] { @bytes[..end.size] }

// Numbers the latest rows from `first`, in a column this wide.
pub fn Sheet.number(edit self, end: Cursor, first: Int, width: Int) {
  require first >= 100, 5 <= width <= 19

  // A hundred rows at a time differ only in their last two digits.
  var done = 0, digits = [u8(' '); 19]
  while done < end.rows {
    number = first + done
    var rest = number, at = width
    while rest > 0 {
      at -= 1
      digits[at] = u8('0' + rest % 10)
      rest /= 10
    }

    pairs = digit_pairs[number % 100..].first_items(end.rows - done)
    number_rows(@row_starts[done..done + pairs.size], digits[..width], pairs, edit @bytes)
    done += pairs.size
  }
}

// Writes `digits` at each start, four at a time, ending with that row's own pair.
fn number_rows(starts: [u32], digits: [u8], pairs: [u16], edit bytes: Bytes) {
  require pairs.size == starts.size, 5 <= digits.size <= 19

  last = digits.size - 4
  for middle in 4..last by 4 {
    for start in starts { bytes.store_le32(start + middle, digits.load_le32(middle)) }
  }

  (head, hundreds) = (digits.load_le32(0), u32(digits.load_le16(last)))
  for row, start in starts {
    bytes.store_le32(start, head)
    bytes.store_le32(start + last, hundreds | (u32(pairs[row]) << 16))
  }
}
