// The processor's state as a program sees it, with no instruction half done.
import ./alu { Fault, memory_words }
import ./instruction { Word, register_count }
import ./program { Address }

pub type Registers = [Word; register_count]
pub type Memory = List<Word> where it.size == memory_words

// The fault that stopped a program, and the instruction that caused it.
pub data Stop { address: Address, fault: Fault }

pub data Machine { registers: Registers, memory: Memory, next: Address }

pub fn blank_memory() -> Memory { List.filled(memory_words, Word(0)) }

// `preset` is what memory holds before the first cycle.
pub fn Machine.new(preset: Memory) -> Machine {
  Machine { registers: [0; register_count], memory: copy_of(preset), next: 0 }
}

const page_words = 1_024

// Makes it the same as another. Most programs use little of memory, and a page takes up no room
// until it's written, so this writes only the pages that differ.
pub fn Machine.match_with(edit self, other: Machine) {
  claim self == other

  (@registers, @next) = (other.registers, other.next)
  match_memory(edit @memory, other.memory)
}

// A copy, which takes up room only for the pages that aren't all zero.
pub fn copy_of(memory: Memory) -> Memory {
  claim result == memory

  var fresh: Memory = blank_memory()
  match_memory(edit fresh, memory)
  fresh
}

fn match_memory(edit memory: Memory, other: Memory) {
  claim memory == other

  for page in 0..memory_words / page_words {
    (start, end) = (page * page_words, (page + 1) * page_words)
    if memory[start..end] != other[start..end] { memory[start..end].copy_from(other[start..end]) }
  }
}
