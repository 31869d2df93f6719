// What each instruction computes from its operands. Nothing here knows about the pipeline.
import ./instruction { Instruction, Word }

// Arithmetic wraps at 32 bits and a shift uses five bits of its count, as in real hardware.
pub fn result_of(instruction: Instruction, left: Word, right: Word) -> Word {
  match instruction.op {
    :add => left +% right
    :subtract => left -% right
    :multiply => left *% right
    :bit_and => left & right
    :bit_or => left | right
    :bit_xor => left ^ right
    :shift_left => left <<% Int(right & 31)
    :shift_right => left >> Int(right & 31)
    :add_number => left +% instruction.number
    :nop => 0
  }
}
