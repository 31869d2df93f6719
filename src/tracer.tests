import ./program
import ./samples

// Runs by traces and by the plain loop, and compares them after each batch.
fn expect_same_as_plain(bytes: [u8], sample_size: Int, batch: Int) {
  instructions = program.from_bytes(bytes)
  hazards = Hazards(instructions)
  var tracer = Tracer(instructions, sample_size), traced = Machine(), plain = Machine()
  for _ in 0..3 {
    var expected = Tally {}
    if tracer.run_to_jump(instructions, hazards, edit traced, batch) is some(tally) {
      last = stretch.run_many(instructions, hazards, edit plain, edit expected, tally.completed)
      expect last is not none and tally == expected
      expect traced.registers == plain.registers and traced.next == plain.next
      expect traced.memory == plain.memory
    } else {
      // It gives up only if the program is about to end.
      size = batch + max_overrun
      expect stretch.run_many(instructions, hazards, edit plain, edit expected, size) is none
      return
    }
  }
}

const max_overrun = 1_000

fn Tracer.run_to_jump(
  edit self,
  instructions: Program,
  hazards: Hazards,
  edit machine: Machine,
  size: Int,
) -> Tally? {
  var tally = try @run(instructions, hazards, edit machine, size)
  _ = try stretch.run_many(instructions, hazards, edit machine, edit tally, 1)
  tally
}

type SampleSize = Int where 1 <= it <= 40

test "traces do what the plain loop does, in any program" (seed: u64, sample_size: SampleSize) {
  for offset in 0..5 {
    // With a jump back to the start, most programs run for long enough to have traces.
    bytes = samples.random_program(seed +% u64(offset)) + [0x50, 0, 0, 0]
    expect_same_as_plain(bytes, sample_size, 300)
  }
}

test "traces do what the plain loop does, in loops over data" (seed: u64) {
  expect_same_as_plain(samples.looping_program(seed), 200, 4_000)
}
