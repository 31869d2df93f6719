// A program as it was read, with what's needed to list it.
import ./program { Program }

pub type Source { pub readonly bytes: List<u8>, pub readonly instructions: Program }

pub fn Source.new(take bytes: List<u8>) -> Source {
  instructions = program.from_bytes(bytes)
  Source { bytes, instructions }
}

// The listing is the very bytes that a run decodes, in hex, and all else in it is a comment.
pub fn Source.add_listing<E>(self, add: fn([u8]) fails E) {
  width = "{@instructions.size - 1}".size
  for address, instruction in @instructions {
    digits = @bytes.load_be32(4 * address).hex(8)
    shown_address = "{address}".pad_start(width)
    add("{digits[..2]} {digits[2..4]} {digits[4..]}  # {shown_address}  {instruction}\n")
  }
}
