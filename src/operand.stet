// Reads a word of assembly as a number, a register or a label.
import ./instruction { Limits, Register }

pub type Misfit = number(word: Text, limits: Limits) | register(word: Text)

Misfit is Shown {
  fn text(self) -> Text {
    match self {
      :number(word, limits) => "{word} isn't between {limits.low} and {limits.high}"
      :register(word) => "{word} isn't between r0 and r15"
    }
  }
}

// What these digits spell, with no limit on its size.
spec fn spelled(digits: [u8], radix: Int) -> Int? {
  if digits.size > 0 and every char in digits { digit_of(char) < radix } {
    value_of_digits(digits, radix)
  } else {
    none
  }
}

spec fn written_magnitude(word: [u8]) -> Int? {
  if word.size >= 2 and word[0] == '0' and word[1] is 'x' | 'X' {
    spelled(word[2..], 16)
  } else {
    spelled(word, 10)
  }
}

pub spec fn written_number(word: [u8]) -> Int? {
  if word.size >= 1 and word[0] == '-' {
    -(try written_magnitude(word[1..]))
  } else {
    written_magnitude(word)
  }
}

// Returns none if the word isn't a number.
pub fn number_in(word: Str, limits: Limits) -> Int? fails Misfit {
  // A number is taken just as it's written, however long that is, or else it's refused.
  claim if succeeds { result == written_number(word.bytes) }
  claim fails == (written_number(word.bytes) is some(n) and not (limits.low <= n <= limits.high))

  (sign, unsigned) = if word.bytes is ['-', ..] { (-1, word.bytes[1..]) } else { (1, word.bytes) }
  (radix, digits) = if unsigned is ['0', 'x' | 'X', ..] {
    (16, unsigned[2..])
  } else {
    (10, unsigned)
  }

  // One that's too large for a Size comes out as the largest, which is outside any limits.
  number = sign * (try digits.parse_size_clamped(radix))
  if not limits.has(number) { fail :number(word, limits) }
  number
}

// The digits of a word that's written as a register, even one that the processor doesn't have.
fn register_number(word: [u8]) -> Size? {
  if word is ['r' | 'R', ..] { word[1..].parse_size_clamped() } else { none }
}

// Returns none if the word isn't written as a register.
pub fn register_in(word: Str) -> Register? fails Misfit {
  claim if succeeds and result is some(register) { register == spelled(word.bytes[1..], 10) }

  number = try register_number(word.bytes)
  Register.of(number) else fail :register(word)
}

pub fn is_label(word: Str) -> Bool {
  word.bytes is [first, ..]
    and not first.is_digit()
    and word.bytes.all(char => char.is_letter() or char.is_digit() or char == '_')
    and register_number(word.bytes) is none
}
