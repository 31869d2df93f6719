// Turns the bytes of a program into instructions.
import ./instruction { Flaw, Instruction }

// An address counts instructions, and has 16 bits. The address after the last instruction stands
// for the program's end, so it has to fit too.
pub const max_instructions = 65_535
pub const max_bytes = 4 * max_instructions

pub type Address = Int where 0 <= it <= max_instructions
pub type Program = List<Instruction> where it.size <= max_instructions

pub type Invalid =
  | empty
  | too_long
  | cut_short(size: Size)
  | bad_instruction(address: Size, word: u32, flaw: Flaw)

Invalid is Shown {
  fn text(self) -> Text {
    match self {
      :empty => "the program has no instructions"
      :too_long => "a program can have at most {max_instructions.with_commas()} instructions"
      :cut_short(size) => "each instruction takes 4 bytes, but the program has {size}"
      :bad_instruction(address, word, flaw) => {
        "instruction {address} ({word.hex(8)}) {flaw.message}"
      }
    }
  }
}

pub fn from_bytes(bytes: [u8]) -> Program fails Invalid {
  if bytes.is_empty() { fail :empty }
  if bytes.size > max_bytes { fail :too_long }
  if bytes.size % 4 != 0 { fail :cut_short(bytes.size) }

  var program = List<Instruction>()
  for address in 0..bytes.size / 4 {
    word = bytes.load_be32(4 * address)
    program.push(instruction.decode(word) catch e { fail :bad_instruction(address, word, e) })
  }

  program
}
