import ./program
import ./samples { Data, memory_with }

fn Run.tick_to(edit self, cycle: Int) -> List<Cycle> {
  var cycles = List<Cycle>()
  while @is_before(cycle) { cycles.push(@tick()) }
  cycles
}

fn expect_same(skipped: Run, ticked: Run) {
  expect skipped.totals == ticked.totals
  expect skipped.pipeline == ticked.pipeline
}

// Skips to `from`, ticks to `to` and skips to `limit`, as the command does, and compares each part
// with a run that only ticks. Returns how far the shortcut went.
fn compare(
  bytes: [u8],
  batch_size: Int,
  from: Int,
  to: Int,
  limit: Int,
  given: Data = Map(),
) -> Int {
  var skipped = Run(program.from_bytes(bytes), memory_with(given), batch_size, sample_size: 4)
  var ticked = Run(program.from_bytes(bytes), memory_with(given))
  skipped.skip_to(from)
  _ = ticked.tick_to(from)
  expect_same(skipped, ticked)
  expect skipped.tick_to(to) == ticked.tick_to(to)

  skipped.skip_to(limit)
  _ = ticked.tick_to(limit)
  expect_same(skipped, ticked)
  skipped.shortcut.cycles()
}

type Batch = Int where 1 <= it <= 20
type Span = Int where 0 <= it <= 80

test "skipping ends up where ticking does" (seed: u64, batch: Batch, a: Span, b: Span, c: Span) {
  for offset in 0..5 {
    next_seed = seed +% u64(offset)
    _ = compare(samples.random_program(next_seed), batch, a, a + b, a + b + c)

    // With a jump back to the start, most programs run for long enough to take the shortcut.
    _ = compare(samples.repeating_program(next_seed), batch, a, a + b, a + b + c)
  }
}

test "skipping ends up where ticking does, with data in memory" (
  seed: u64,
  batch: Batch,
  a: Span,
  b: Span,
  c: Span,
) {
  given = samples.random_data(seed)
  _ = compare(samples.repeating_program(seed), batch, a, a + b, a + b + c, given)
}

test "the shortcut is taken, and can hand over at every cycle" {
  // The loop has each route, a stall and a call, and two, one and no instructions behind its jumps.
  bytes = samples.bytes_of([
    0x30_10_0000, 0x31_10_0001, 0x30_20_0001, 0x20_22_0001, 0x31_20_0000, 0x50_f0_0007,
    0x00_00_0000, 0x50_00_0009, 0x50_00_0000, 0x50_00_000b, 0x50_00_0008, 0x50_00_000a,
  ])

  from = each(0..60)
  expect compare(bytes, 1, from, from + 3, 100) > 80
}

test "a jump straight into a fault, or to the end" {
  last = u32(each(0x30_10_ffff, 0x50_00_0004, 0x50_00_0005, 0x01_00_0000))
  expect compare(samples.bytes_of([0x20_10_0001, 0x50_00_0003, 0, last]), 1, 0, 0, 100) == 4
}
