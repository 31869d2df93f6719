import ./program
import ./samples { Data, memory_with }

data Printed { chart: List<u8>, cycles: Int }

fn printed(bytes: [u8], given: Data, first: Int, last: Int, min_ticked: Int) -> Printed {
  var run = Run(program.from_bytes(bytes), memory_with(given)), chart = List<u8>()
  print_chart(edit run, first, last, piece => chart.extend(piece), min_ticked)
  Printed { chart, cycles: run.totals.cycles }
}

// Compares a chart that's replayed as soon as it can be with one that's all from the pipeline.
fn expect_same_as_ticked(bytes: [u8], first: Int, size: Int, given: Data = Map()) {
  last = first + size - 1
  expect printed(bytes, given, first, last, replay.min_cycles)
    == printed(bytes, given, first, last, 1_000_000)
}

test "a replay draws what the pipeline does, in any program" (seed: u64, first: u8) {
  // With a jump back to the start, most programs run for long enough to be replayed.
  expect_same_as_ticked(samples.repeating_program(seed), Int(first) + 1, 250)
}

test "a replay draws what the pipeline does, in loops over data" (seed: u64, size: u8) {
  expect_same_as_ticked(samples.looping_program(seed), 1_300, 400 + Int(size))
}

test "a replay draws what the pipeline does, with data in memory" (seed: u64, first: u8) {
  given = samples.random_data(seed)
  expect_same_as_ticked(samples.repeating_program(seed), Int(first) + 1, 250, given)
}

test "a replay leaves a new heading to the pipeline" {
  words: List<u32> = [0x20_11_8001, 0x12_21_0001, 0x41_20_0000, 0x50_00_0000]
  expect_same_as_ticked(samples.bytes_of(words), each(99_700, 99_899, 99_900, 99_901), 500)
}

test "a replay leaves a program's end, halt or fault to the pipeline" {
  // It counts r1 down from 60, and then comes to one of these, or to none.
  last: List<u32> = each([], [0x01_00_0000, 0], [0x30_20_ffff, 0], [0x50_00_0004], [0x50_00_0009])
  words: List<u32> = [0x20_10_003c, 0x20_11_ffff, 0x41_10_0001]
  expect_same_as_ticked(samples.bytes_of(words + last), 1, 1_000)
}

test "a replay follows a jr to each of its targets" {
  // Two calls of a subroutine, whose jal overwrites the register that the store ahead of it is
  // given.
  words: List<u32> = [
    0x50_f0_0005, 0x30_f0_0000, 0x31_f0_0001, 0x50_f0_0005, 0x50_00_0000, 0x51_f0_0000,
  ]
  expect_same_as_ticked(samples.bytes_of(words), 1, 300)
}

test "the pipeline takes over from a replay that has too many passages" {
  // Each branch, which is never taken, begins one.
  words = List.filled(9_000, u32(0x41_00_0000)) + [0x50_00_0000]
  expect_same_as_ticked(samples.bytes_of(words), 1, 9_500)
}

test "a replay draws a long straight stretch" {
  words = List.filled(100, u32(0x20_11_8001)) + [0x50_00_0000]
  expect_same_as_ticked(samples.bytes_of(words), 1, 1_000)
}
