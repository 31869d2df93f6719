// Reads the .data lines of assembly, which give the words that memory starts with.
import ./alu { Cell, memory_words }
import ./instruction { Limits, Word }
import ./machine { Memory, blank_memory }
import ./operand { written_number }
import ./tokens { Token }

const address_limits = Limits { low: 0, high: memory_words - 1 }
const value_limits = Limits { low: Word.min_value(), high: Word.max_value() }

pub type BadData = malformed | outside_memory(place: Int) | given_twice(cell: Cell, first_line: Int)

BadData is Shown {
  fn text(self) -> Text {
    match self {
      :malformed => "expected .data address: n, n, ..."
      :outside_memory(place) => "word {place} is outside memory"
      :given_twice(cell, first_line) => "word {cell} is already given on line {first_line}"
    }
  }
}

// What has to come next in a line, after `.data`. `place` is where its next value goes.
pub type Expected = address | colon(place: Int) | value(place: Int) | comma_or_end(place: Int)

// The words that have been given so far.
pub type Given {
  pub readonly memory: Memory = blank_memory(),
  lines: Map<Cell, Int> = Map(),  // Where each was given.
}
  // A word that no line has given is zero.
  claim every cell in 0..memory_words { @lines.has(cell) or @memory[cell] == 0 }

pub fn Given.new() -> Given { Given {} }

// Returns none at the line's end. A value is given as soon as it's read, so that even an endless
// line is refused at its first mistake.
pub fn Given.add(edit self, expected: Expected, token: Token, line: Int) -> Expected? {
  // The first value goes to the address that's written, and each other to the word after the last.
  claim if succeeds {
    match (expected, token) {
      (:address, :word(word)) =>
        result is some(:colon(place)) and place == written_number(word.bytes)
      (:value(place), :word(word)) => {
        result is some(:comma_or_end(next))
          and next == place + 1
          and Int(@memory[place]) == written_number(word.bytes)
      }
      (:colon(place) | :comma_or_end(place), :punctuation(_)) => result == :value(place)
      else => result is none
    }
  }

  match (expected, token) {
    (:address, :word(word)) => :colon(number_in(word, address_limits))
    (:colon(place), :punctuation(':')) => :value(place)
    (:value(place), :word(word)) => {
      @give(place, Word(number_in(word, value_limits)), line)
      :comma_or_end(place + 1)
    }
    (:comma_or_end(place), :punctuation(',')) => :value(place)
    (:comma_or_end(_), :end) => none
    else => fail BadData.malformed
  }
}

fn number_in(word: Str, limits: Limits) -> Int {
  operand.number_in(word, limits) else fail BadData.malformed
}

fn Given.give(edit self, place: Int, value: Word, line: Int) fails BadData {
  claim succeeds == (0 <= place <= 65_535 and not (old @lines).has(place))
  claim if succeeds { @memory[place] == value and @lines.get(place) == line }

  // No other word is touched, so one that's been given is never lost or overwritten.
  claim every cell in 0..memory_words {
    if fails or cell != place {
      @memory[cell] == (old @memory)[cell] and @lines.get(cell) == (old @lines).get(cell)
    }
  }

  cell = Cell.of(place) else fail :outside_memory(place)
  if @lines.get(cell) is some(first_line) { fail :given_twice(cell, first_line) }
  @lines[cell] = line
  @memory[cell] = value
}
