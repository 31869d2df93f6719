import ./hazards { Hazards }
import ./machine { Machine, Registers }
import ./program
import ./samples
import ./stretch
import ./tally { Tally }
import ./trace { Walk }

// The plan for a loop in which only the last instruction jumps, back to the first.
fn plan_of(words: [u32]) -> Plan? {
  instructions = program.from_bytes(samples.bytes_of(words))
  hazards = Hazards(instructions)
  var walk = Walk(instructions, hazards, 0)
  while walk.next < words.size - 1 { walk.follow(none) }
  walk.follow(0)
  plan_for(walk.finish() else panic("it ends with a jump"))
}

// Returns how many passes the plan runs, having checked them against the plain loop. r1 and on
// begin with these values, and the first 2,000 words of memory are scattered from 0 to 255.
fn passes_run(words: [u32], registers: [Word], most: Int = 1_000) -> Int {
  var plan = plan_of(words) else panic("the loop has no plan")
  var planned = Machine(), tally = Tally {}, expected = Tally {}
  for at, value in registers { planned.registers[at + 1] = value }
  for cell in 0..2_000 { planned.memory[cell] = Word(cell * cell * 89 % 257 % 256) }

  var plain = copy planned
  passes = plan.run(edit planned, most)
  plan.move_tally(edit tally)
  if passes > 0 {
    instructions = program.from_bytes(samples.bytes_of(words))
    hazards = Hazards(instructions)
    expect stretch.run_many(instructions, hazards, edit plain, edit expected, tally.completed)
      == words.size - 1
  }

  expect tally == expected and planned == plain
  passes
}

test "a counted loop runs all but its last pass" {
  expect passes_run([0x20_11_0001, 0x42_12_0000], [0, 100]) == 99  // Up, while r1 < r2.
  expect passes_run([0x11_11_0002, 0x42_21_0000], [100, 7]) == 13  // Down by r2, while r2 < r1.
  expect passes_run([0x20_11_fffe, 0x41_10_0000], [100]) == 49     // Down by 2, until r1 = 0.
  expect passes_run([0x20_11_0001, 0x42_12_0000], [99, 100]) == 0
  expect passes_run([0x20_11_0001, 0x50_00_0000], []) == 1_000
}

test "a plan stops where a counter wraps, or steps over its limit" {
  expect passes_run([0x20_11_0001, 0x42_01_0000], [Word.max_value() - 5]) == 5
  expect passes_run([0x20_11_fffe, 0x41_10_0000], [9]) == 4
}

test "a plan agrees with the plain loop on any counter" (first: Word, step: Word, limit: Word) {
  // r1 counts by r2. r4 = r1 × r2 and r5 = r4 << r3 are compared with r3, and it goes on forever.
  leave = u32(each(0x40_13_0005, 0x42_43_0005, 0x42_35_0005))
  _ = passes_run(
    [0x10_11_0002, 0x12_41_0002, 0x16_54_0003, leave, 0x50_00_0000],
    [first, step, limit],
    20,
  )
}

test "values that feed each other, or are multiplied by themselves, have no plan" {
  expect plan_of([0x10_11_0002, 0x10_22_0001, 0x50_00_0000]) is none
  expect plan_of([0x12_11_0002, 0x50_00_0000]) is none
}
