// Makes programs for other tests.
import random

pub fn bytes_of(words: [u32]) -> List<u8> { words.flat_map(word => copy word.be_bytes()[..]) }

fn word(opcode: Int, x: Int, y: Int, n: Int) -> u32 {
  u32((opcode << 24) | (x << 20) | (y << 16) | (n & 0xffff))
}

// It mostly uses four registers, so that neighbors often depend on each other.
pub fn random_program(seed: u64) -> List<u8> {
  var rng = random.new(seed), words = List<u32>()
  size = rng.below(24)
  for _ in 0..size {
    registers = if rng.below(8) == 0 { 16 } else { 4 }
    (x, y, z) = (rng.below(registers), rng.below(registers), rng.below(registers))
    base = if rng.below(2) == 0 { 0 } else { y }  // This keeps most accesses inside memory.
    words.push(match rng.below(56) {
      0 => word(0x00, 0, 0, 0)
      1 => word(0x20, x, y, rng.below(1 << 16))
      2 => word(0x01, 0, 0, 0)
      3 => word(0x50, x, 0, rng.below(size + 2))
      4 => word(0x51, x, 0, 0)
      5..=9 => word(0x40 + rng.below(3), x, y, rng.below(size + 2))
      10..=19 => word(0x20, x, y, rng.below(5) - 1)
      20..=27 => word(0x30, x, base, rng.below(3))
      28..=35 => word(0x31, x, base, rng.below(3))
      else => word(0x10 + rng.below(8), x, y, z)
    })
  }

  bytes_of(words)
}
