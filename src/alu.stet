// What each instruction makes of its operands. Nothing here knows about the pipeline.
import ./instruction { Instruction, Word }
import ./program { Address }

pub const memory_words = 65_536

// The place of a word in data memory.
pub type Cell = Int where 0 <= it < memory_words

// Something that the program tried and can't do, which stops it.
pub type Fault = bad_target(Word) | bad_cell(Int)

Fault is Shown {
  fn text(self) -> Text {
    match self {
      :bad_target(target) => "jumps to {target}, which is outside the program"
      :bad_cell(cell) => "uses word {cell}, which is outside memory"
    }
  }
}

pub type Outcome =
  | computes(Word)
  | loads(Cell)
  | stores(Cell)
  | jumps(Address)
  | halts
  | faults(Fault)

// Arithmetic wraps at 32 bits and a shift uses five bits of its count, as in real hardware. `end`
// is the address after the program's last instruction.
pub fn outcome_of(instruction: Instruction, left: Word, right: Word, end: Address) -> Outcome {
  number = instruction.number
  place = Int(left) + number
  match instruction.op {
    :nop => :computes(0)
    :halt => :halts
    :add => :computes(left +% right)
    :subtract => :computes(left -% right)
    :multiply => :computes(left *% right)
    :bit_and => :computes(left & right)
    :bit_or => :computes(left | right)
    :bit_xor => :computes(left ^ right)
    :shift_left => :computes(left <<% Int(right & 31))
    :shift_right => :computes(left >> Int(right & 31))
    :add_number => :computes(left +% number)
    :load => if Cell.of(place) is some(cell) { :loads(cell) } else { :faults(:bad_cell(place)) }
    :store => if Cell.of(place) is some(cell) { :stores(cell) } else { :faults(:bad_cell(place)) }
    :if_equal => if left == right { jump(number, end) } else { :computes(0) }
    :if_unequal => if left != right { jump(number, end) } else { :computes(0) }
    :if_less => if left < right { jump(number, end) } else { :computes(0) }
    :jump_link => jump(number, end)
    :jump_back => jump(left, end)
  }
}

fn jump(target: Word, end: Address) -> Outcome {
  if 0 <= target <= end { :jumps(Address(target)) } else { :faults(:bad_target(target)) }
}
