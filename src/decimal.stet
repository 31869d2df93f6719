// Writes numbers in decimal, eight digits at a time and with few branches, for long charts.
import ./instruction { Word }

// It may write this many bytes, though the longest number has 11.
pub const room = 16

const all_zeros: u64 = 0x3030_3030_3030_3030

// Writes the number at `start`, and returns where it ends. The bytes after that are left as junk.
pub inline fn write(value: Word, edit out: [u8], start: Int) -> Int {
  edit bytes = out[start..start + room]
  bytes[0] = '-'
  at = Int(value < 0)
  magnitude = u32(Int(value).abs())
  if magnitude < 100_000_000 {
    return start + write_trimmed(eight_digits(magnitude), edit bytes, at)
  }

  high = u64(magnitude / 100_000_000)
  middle = write_trimmed(((high / 10) << 48) | ((high % 10) << 56), edit bytes, at)
  bytes.store_le64(middle, eight_digits(magnitude % 100_000_000) | all_zeros)
  start + middle + 8
}

// Leaves out the leading zeros, apart from one in the last place.
inline fn write_trimmed(digits: u64, edit bytes: [u8], at: Int) -> Int {
  zeros = (digits | (1 << 56)).trailing_zeros() / 8
  bytes.store_le64(at, (digits | all_zeros) >> (8 * zeros))
  at + 8 - zeros
}

// A byte for each digit, with the first in the lowest. It halves the number into two lanes, and
// then halves every lane twice more, dividing by multiplying. No lane carries into the next.
inline fn eight_digits(number: u32) -> u64 {
  fours = u64(number / 10_000) | (u64(number % 10_000) << 32)
  hundreds = ((fours *% 10_486) >> 20) & 0x7f_0000_007f
  twos = hundreds | ((fours -% (hundreds *% 100)) <<% 16)
  tens = ((twos *% 103) >> 10) & 0x000f_000f_000f_000f
  tens | ((twos -% (tens *% 10)) <<% 8)
}
