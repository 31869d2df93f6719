// A program as it was read, with what's needed to list it and to say where a fault is.
import ./machine { Memory, blank_memory }
import ./program { Address, Program }

pub data Label { name: Text, address: Address }

// Only assembly has `lines`, which are those of its instructions, `labels`, which are in the order
// that they were written, and anything but zeros in `preset`, which memory starts with.
pub type Source {
  pub readonly bytes: List<u8>,
  pub readonly instructions: Program,
  pub readonly preset: Memory,
  lines: List<Int>,
  labels: List<Label>,
}

pub fn Source.new(
  take bytes: List<u8>,
  take lines: List<Int> = [],
  take labels: List<Label> = [],
  take preset: Memory = blank_memory(),
) -> Source {
  instructions = program.from_bytes(bytes)
  Source { bytes, instructions, preset, lines, labels }
}

// Names an instruction in a message.
pub fn Source.describe(self, address: Size) -> Text {
  name = "instruction {address} ({@instructions[address]})"
  if @lines.is_empty() { name } else { "line {@lines[address]}: {name}" }
}

// A listing has to run just as its program does, and hex always starts with memory all zero.
pub fn Source.can_be_listed(self) -> Bool { @preset.all(word => word == 0) }

// The listing is the very bytes that a run decodes, in hex, and all else in it is a comment.
pub fn Source.add_listing<E>(self, add: fn([u8]) fails E) {
  proved require every word in @preset { word == 0 }

  width = "{@instructions.size - 1}".size
  var listed_labels = 0
  for address, instruction in @instructions {
    @add_labels(address, edit listed_labels, add)
    digits = @bytes.load_be32(4 * address).hex(8)
    shown_address = "{address}".pad_start(width)
    add("{digits[..2]} {digits[2..4]} {digits[4..]}  # {shown_address}  {instruction}\n")
  }

  @add_labels(@instructions.size, edit listed_labels, add)
}

fn Source.add_labels<E>(self, address: Int, edit listed: Int, add: fn([u8]) fails E) {
  while @labels.get(listed) is some(label) and label.address == address {
    add("# {label.name}:\n")
    listed += 1
  }
}
