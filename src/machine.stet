// The processor's state as a program sees it, with no instruction half done.
import ./alu { Fault, memory_words }
import ./instruction { Word, register_count }
import ./program { Address }

pub type Registers = [Word; register_count]
pub type Memory = List<Word> where it.size == memory_words

// The fault that stopped a program, and the instruction that caused it.
pub data Stop { address: Address, fault: Fault }

pub data Machine { registers: Registers, memory: Memory, next: Address }

pub fn Machine.new() -> Machine {
  Machine { registers: [0; register_count], memory: List.filled(memory_words, Word(0)), next: 0 }
}
