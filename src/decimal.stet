// Writes numbers in decimal, eight digits at a time and with few branches, for long charts.
import ./instruction { Word }

// It may write this many bytes, though the longest number has 11.
pub const room = 16

const all_zeros: u64 = 0x3030_3030_3030_3030

// Writes the number at `start`, and returns where it ends. The bytes after that are left as junk.
pub inline fn write(value: Word, edit out: [u8], start: Int) -> Int {
  edit bytes = out[start..start + room]
  bytes[0] = '-'
  at = Int(value < 0)
  magnitude = u32(Int(value).abs())
  size = digit_count(magnitude)
  if size <= 8 {
    bytes.store_le64(at, (eight_digits(magnitude) | all_zeros) >> (64 - 8 * size))
  } else {
    high = u64(magnitude / 100_000_000)
    bytes.store_le64(at, ((high / 10) | ((high % 10) << 8) | all_zeros) >> (80 - 8 * size))
    bytes.store_le64(at + size - 8, eight_digits(magnitude % 100_000_000) | all_zeros)
  }

  start + at + size
}

// For each bit width, how many digits its least number has, and the least that has one more.
const lengths: [(u8, u64); 33] = lengths_by_width()

fn lengths_by_width() -> [(u8, u64); 33] {
  var by_width = [(u8(1), u64(10)); 33]
  for width in 1..=32 {
    size = "{1 << (width - 1)}".size
    by_width[width] = (u8(size), u64(10.pow(size)))
  }

  by_width
}

// This is quicker than waiting for the digits, and what's written next depends on it.
inline fn digit_count(number: u32) -> Int {
  (least, longer) = lengths[number.bit_width()]
  Int(least) + Int(number >= longer)
}

// A byte for each digit, with the first in the lowest. It halves the number into two lanes, and
// then halves every lane twice more, dividing by multiplying. No lane carries into the next.
inline fn eight_digits(number: u32) -> u64 {
  fours = u64(number / 10_000) | (u64(number % 10_000) << 32)
  hundreds = ((fours *% 10_486) >> 20) & 0x7f_0000_007f
  twos = hundreds | ((fours -% (hundreds *% 100)) <<% 16)
  tens = ((twos *% 103) >> 10) & 0x000f_000f_000f_000f
  tens | ((twos -% (tens *% 10)) <<% 8)
}
