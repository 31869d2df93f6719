import ./machine { blank_memory }
import ./program
import ./samples

// Runs by traces and by the plain loop, and compares them after each batch.
fn expect_same_as_plain(bytes: [u8], sample_size: Int, batch: Int) {
  instructions = program.from_bytes(bytes)
  hazards = Hazards(instructions)
  var tracer = Tracer(instructions, sample_size)
  var traced = Machine(blank_memory()), plain = Machine(blank_memory())
  for _ in 0..3 {
    var expected = Tally {}
    if tracer.run_to_jump(instructions, hazards, edit traced, batch) is some(tally) {
      last = stretch.run_many(instructions, hazards, edit plain, edit expected, tally.completed)
      expect last is not none and tally == expected
      expect traced.registers == plain.registers and traced.next == plain.next
      expect traced.memory == plain.memory
    } else {
      // It gives up only if the program is about to end.
      size = batch + max_overrun
      expect stretch.run_many(instructions, hazards, edit plain, edit expected, size) is none
      return
    }
  }
}

const max_overrun = 1_000

fn Tracer.run_to_jump(
  edit self,
  instructions: Program,
  hazards: Hazards,
  edit machine: Machine,
  size: Int,
) -> Tally? {
  var tally = try @run(instructions, hazards, edit machine, size)
  _ = try stretch.run_many(instructions, hazards, edit machine, edit tally, 1)
  tally
}

type SampleSize = Int where 1 <= it <= 40

test "traces do what the plain loop does, in any program" (seed: u64, sample_size: SampleSize) {
  for offset in 0..5 {
    // With a jump back to the start, most programs run for long enough to have traces.
    bytes = samples.repeating_program(seed +% u64(offset))
    expect_same_as_plain(bytes, sample_size, 300)
  }
}

test "traces do what the plain loop does, in loops over data" (seed: u64) {
  expect_same_as_plain(samples.looping_program(seed), 200, 4_000)
}

// The loop runs r1 through pseudo-random numbers, and has these instructions, from address 5, where
// r2 is 0 or -1 at random. They're followed by one that uses r4, and a jump back.
fn expect_same_in_random_loop(body: [u32]) {
  start: List<u32> = [0x20_30_6255, 0x20_50_001f, 0x12_11_0003, 0x20_11_3619, 0x17_21_0005]
  bytes = samples.bytes_of(start + body + [0x10_66_0004, 0x50_00_0002])
  expect_same_as_plain(bytes, 200, 4_000)
}

test "a load or store that's skipped doesn't fault" {
  // r2 is only used as an address when it's 0.
  expect_same_in_random_loop([0x42_20_0007, u32(each(0x30_42_0000, 0x31_12_0000, 0x30_02_0000))])
}

test "a forward across a branch that two ways meet at is counted only when it happens" {
  // The addi is skipped at random, and the last add takes its r4 only if the blt isn't taken.
  expect_same_in_random_loop([0x42_20_0007, 0x20_44_0001, 0x42_46_0009])
}

test "a subroutine may change its return address" {
  // The subroutine at 8 skips the instruction after its call when r2 is -1.
  expect_same_in_random_loop([0x50_f0_0008, 0x20_44_0001, 0x50_00_000a, 0x11_ff_0002, 0x51_f0_0000])
}

test "a subroutine that both ways of a branch call returns to the way that called it" {
  // The two ways meet at 11, with 7 or 9 in r15.
  expect_same_in_random_loop([
    0x42_20_0008, 0x50_f0_000b, 0x50_00_000d, 0x50_f0_000b, 0x20_44_0001, 0x50_00_000d,
    0x20_77_0001, 0x51_f0_0000,
  ])
}

test "a plan stops when a jr goes somewhere new" {
  // r1 counts the passes. The jr goes to 7 or 8, and changes between them every 512.
  bytes = samples.bytes_of([
    0x20_50_0009, 0x20_60_0001, 0x20_11_0001, 0x17_21_0005, 0x13_22_0006, 0x20_f2_0007,
    0x51_f0_0000, 0x20_44_0001, 0x50_00_0002,
  ])
  expect_same_as_plain(bytes, 200, 8_000)
}

const matrix: [u8] = embed "../examples/matrix.hex"
const primes: [u8] = embed "../examples/primes.hex"
const sort: [u8] = embed "../examples/sort.hex"

test "traces do what the plain loop does, in the long examples" {
  expect_same_as_plain(samples.from_hex(each(matrix, primes, sort)), 2_048, 200_000)
}
