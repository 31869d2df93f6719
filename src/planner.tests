import ./columns { Scratch }
import ./habits { Habits }
import ./hazards { Hazards }
import ./machine { Machine, Registers, blank_memory }
import ./program
import ./sample
import ./samples
import ./stretch
import ./tally { Tally }
import ./walk { Fork, Visit, Walk }

// The plan for a loop whose last instruction jumps back to the first. A branch to another of its
// instructions is a choice, and any other is a way out.
fn plan_of(words: [u32]) -> Plan? {
  instructions = program.from_bytes(samples.bytes_of(words))
  hazards = Hazards(instructions)
  var walk = Walk(instructions, hazards, 0)
  while walk.next() < words.size - 1 {
    (branch, target) = (walk.next(), Int(instructions[walk.next()].number))
    if instructions[branch].op.form == :branch and target < words.size {
      passed = List.filled_by(target - branch, at => Visit(branch + at, none))
      expect walk.split(Fork { taken: [Visit(branch, target)], passed })
    } else {
      walk.follow(none)
    }
  }

  walk.follow(0)
  plan_for(walk.finish() else panic("it ends with a jump"))
}

// Returns how many passes the plan runs, having checked them against the plain loop. r1 and on
// begin with these values, and the first 2,000 words of memory are scattered from 0 to 255.
fn passes_run(words: [u32], registers: [Word], most: Int = 1_000) -> Int {
  plan = plan_of(words) else panic("the loop has no plan")
  var planned = Machine(blank_memory()), tally = Tally {}, expected = Tally {}
  for at, value in registers { planned.registers[at + 1] = value }
  for cell in 0..2_000 { planned.memory[cell] = Word(cell * cell * 89 % 257 % 256) }

  var plain = copy planned
  var scratch = Scratch {}
  scratch.make_room(plan.recipe)
  passes = plan.run(edit planned, edit scratch, edit tally, most)
  if passes > 0 {
    instructions = program.from_bytes(samples.bytes_of(words))
    hazards = Hazards(instructions)
    expect stretch.run_many(instructions, hazards, edit plain, edit expected, tally.completed)
      == words.size - 1
  }

  expect tally == expected and planned == plain
  passes
}

test "a counted loop runs all but its last pass" {
  expect passes_run([0x20_11_0001, 0x42_12_0000], [0, 100]) == 99  // Up, while r1 < r2.
  expect passes_run([0x11_11_0002, 0x42_21_0000], [100, 7]) == 13  // Down by r2, while r2 < r1.
  expect passes_run([0x20_11_fffe, 0x41_10_0000], [100]) == 49     // Down by 2, until r1 = 0.
  expect passes_run([0x20_11_0001, 0x42_12_0000], [99, 100]) == 0
  expect passes_run([0x20_11_0001, 0x50_00_0000], []) == 1_000
}

test "a plan stops where a counter wraps, or steps over its limit" {
  expect passes_run([0x20_11_0001, 0x42_01_0000], [Word.max_value() - 5]) == 5
  expect passes_run([0x20_11_fffe, 0x41_10_0000], [9]) == 4
}

test "a plan agrees with the plain loop on any counter" (first: Word, step: Word, limit: Word) {
  // r1 counts by r2. r4 = r1 × r2 and r5 = r4 << r3 are compared with r3, and it goes on forever.
  leave = u32(each(0x40_13_0005, 0x42_43_0005, 0x42_35_0005))
  _ = passes_run(
    [0x10_11_0002, 0x12_41_0002, 0x16_54_0003, leave, 0x50_00_0000],
    [first, step, limit],
    20,
  )
}

test "values that feed each other, or are multiplied by themselves, have no plan" {
  expect plan_of([0x10_11_0002, 0x10_22_0001, 0x50_00_0000]) is none
  expect plan_of([0x12_11_0002, 0x50_00_0000]) is none
}

test "a dot product runs in blocks, whole or not" {
  // lw r4, 0(r1); lw r5, 500(r2); mul r4, r4, r5; add r6, r6, r4; r1 += 1; r2 += 7; while r1 < r3.
  words: List<u32> = [
    0x30_41_0000, 0x30_52_01f4, 0x12_44_0005, 0x10_66_0004, 0x20_11_0001, 0x20_22_0007,
    0x42_13_0000,
  ]
  size = each(1, 2, 64, 65, 66, 129, 200)
  expect passes_run(words, [0, 0, Word(size)]) == size - 1
}

test "a search stops at the pass that finds its word" {
  // lw r3, 0(r1); leave if r3 = r2; r1 += 1. Word 70 is the first that's 228.
  words: List<u32> = [0x30_31_0000, 0x40_32_0004, 0x20_11_0001, 0x50_00_0000]
  expect passes_run(words, [0, 228]) == 70
  expect passes_run(words, [70, 228]) == 0
}

test "a choice is counted in each pass that takes it" {
  // lw r3, 0(r1); skip the next two if r3 compares so with r2; r4 += r3; r5 += 1; r1 += 1.
  branch = u32(each(0x40_32_0004, 0x41_32_0004, 0x42_32_0004))
  words: List<u32> = [0x30_31_0000, branch, 0x10_44_0003, 0x20_55_0001, 0x20_11_0001, 0x50_00_0000]
  expect passes_run(words, [0, 89], 300) == 300
}

test "a plan stops before a load from outside memory, even if its word isn't used" {
  expect passes_run([0x30_01_0000, 0x20_11_0001, 0x50_00_0000], [65_436]) == 100
  expect passes_run([0x30_21_0000, 0x20_11_fffd, 0x50_00_0000], [299]) == 100
  expect passes_run([0x30_20_ffff, 0x50_00_0000], []) == 0

  // lw r2, 0(r1); lw r0, -1(r2); r1 += 1. From word 100 on, the first that's 0 is word 105.
  expect passes_run([0x30_21_0000, 0x30_02_ffff, 0x20_11_0001, 0x50_00_0000], [100]) == 5
}

test "a loop can fill memory, forward or backward, as far as its edge" {
  expect passes_run([0x31_11_0000, 0x20_11_0001, 0x50_00_0000], [65_336]) == 200
  expect passes_run([0x31_21_0000, 0x11_11_0002, 0x50_00_0000], [299, 3]) == 100
}

test "of two stores to a word, the later pass's is kept" {
  // sw r1, 0(r1); sw r2, 1(r1); r1 += 1 or -1.
  step = u32(each(0x20_11_0001, 0x20_11_ffff))
  expect passes_run([0x31_11_0000, 0x31_21_0001, step, 0x50_00_0000], [500, -7], 200) == 200
}

test "a copy runs only as many passes together as can't meet" {
  // lw r3, 0(r1); sw r3, 100(r1); r1 += 1.
  expect passes_run([0x30_31_0000, 0x31_31_0064, 0x20_11_0001, 0x50_00_0000], []) == 100

  // lw r3, 0(r1); sw r3, 0(r2); r1 += 1; r2 += 1.
  words: List<u32> = [0x30_31_0000, 0x31_32_0000, 0x20_11_0001, 0x20_22_0001, 0x50_00_0000]
  expect passes_run(words, [0, 1_000]) == 1_000
  expect passes_run(words, [0, 300]) == 250
  expect passes_run(words, [0, 1]) == 1
  expect passes_run(words, [5, 5]) == 0
}

test "a total or a counter can be kept in memory" {
  // lw r1, 9(r0); lw r2, 100(r1); lw r3, 8(r0); r3 += r2; sw r3, 8(r0); r1 += 1; sw r1, 9(r0).
  words: List<u32> = [
    0x30_10_0009, 0x30_21_0064, 0x30_30_0008, 0x10_33_0002, 0x31_30_0008, 0x20_11_0001,
    0x31_10_0009, 0x50_00_0000,
  ]

  expect passes_run(words, [], 300) == 300
}

test "a word that's changed in place needs a stride that isn't zero" {
  // lw r3, 0(r1); r3 += r3; sw r3, 0(r1); r1 += r2.
  words: List<u32> = [0x30_31_0000, 0x10_33_0003, 0x31_31_0000, 0x10_11_0002, 0x50_00_0000]
  expect passes_run(words, [1, 3], 100) == 100
  expect passes_run(words, [1, 0], 100) == 0
}

test "a table isn't read where the loop stores" {
  // lw r2, 0(r1); lw r3, 0(r2); sw r3, 0(r4); r1 += 1; r4 += 1. Word 70 is the first that's 228.
  words: List<u32> = [
    0x30_21_0000, 0x30_32_0000, 0x31_34_0000, 0x20_11_0001, 0x20_44_0001, 0x50_00_0000,
  ]
  expect passes_run(words, [0, 0, 0, 1_000], 200) == 200
  expect passes_run(words, [70, 0, 0, 200], 100) == 0
}

test "a store at an address that depends on the data has no plan" {
  expect plan_of([0x30_21_0000, 0x31_12_0000, 0x20_11_0001, 0x50_00_0000]) is none
}

test "a pass can use a running total, a record or the value from the pass before" {
  // lw r2, 0(r1); two instructions that change r3; sw r3, 1000(r1); r1 += 1.
  (first, second) = each(
    (0x10_33_0002, 0),             // r3 += r2
    (0x42_23_0003, 0x10_32_0000),  // r3 = r2, unless r2 < r3
    (0x42_32_0003, 0x10_32_0000),  // r3 = r2, unless r3 < r2
    (0x42_24_0003, 0x10_31_0000),  // r3 = r1, unless r2 < r4
    (0x11_35_0002, 0x10_52_0000),  // r3 = r5 - r2, and r5 = r2
  )

  words: List<u32> = [
    0x30_21_0000,
    u32(first),
    u32(second),
    0x31_31_03e8,
    0x20_11_0001,
    0x50_00_0000,
  ]
  expect passes_run(words, [3, 0, 100, 240], 150) == 150
}

test "a flag keeps its value from the last pass that set it, or from before the loop" {
  // lw r2, 0(r1); r3 = r1 if r2 = r4; r1 += 1. Words 0 and 105 are the first that are 0.
  words: List<u32> = [0x30_21_0000, 0x41_24_0003, 0x10_31_0000, 0x20_11_0001, 0x50_00_0000]
  size = each(1, 64, 104, 105, 140)
  expect passes_run(words, [1, 0, -1], size) == size
}

test "a sweep of a bubble sort runs together, in either direction" {
  // lw r2, 0(r1); lw r3, 1(r1); swap the two words unless r2 < r3; r1 += 1 or -1.
  step = u32(each(0x20_11_0001, 0x20_11_ffff))
  words: List<u32> = [
    0x30_21_0000,
    0x30_31_0001,
    0x42_23_0005,
    0x31_31_0000,
    0x31_21_0001,
    step,
    0x50_00_0000,
  ]
  expect passes_run(words, [500], 300) == 300
}

test "a sweep that swaps by a flag runs together" {
  // The same, but r4 is set to 0, and then to 1 unless r2 < r3, and the swap depends on r4.
  branch = u32(each(0x40_40_0008, 0x41_40_0008))
  words: List<u32> = [
    0x30_21_0000,
    0x30_31_0001,
    0x20_40_0000,
    0x42_23_0005,
    0x20_40_0001,
    branch,
    0x31_31_0000,
    0x31_21_0001,
    0x20_11_0001,
    0x50_00_0000,
  ]

  expect passes_run(words, [500], 300) == 300
}

test "a table isn't read at the lowest or the highest word that the loop stores" {
  // lw r2, 0(r1); lw r3, 0(r2); r5 += r3; sw r1, 0(r4); r1 += 1; r4 += 1 or -1. Word 70 is the
  // first that's 228.
  step = u32(each(0x20_44_0001, 0x20_44_ffff))
  words: List<u32> = [
    0x30_21_0000,
    0x30_32_0000,
    0x10_55_0003,
    0x31_14_0000,
    0x20_11_0001,
    step,
    0x50_00_0000,
  ]
  expect passes_run(words, [69, 0, 0, 228], 2) == 1
}

test "a flag that only one way sets may keep any value" {
  // r4 = the word at r1, masked by r6, and then 1 unless r2 < r3. r5 += r2 depends on r4 = r7.
  first = u32(each(0x42_23_0004, 0x41_23_0004))
  second = u32(each(0x40_47_0007, 0x41_47_0007))
  words: List<u32> = [
    0x30_21_0000,
    0x13_42_0006,
    first,
    0x20_40_0001,
    0x20_70_0000,
    second,
    0x10_55_0002,
    0x20_11_0001,
    0x50_00_0000,
  ]
  expect passes_run(words, [0, 0, 89, 0, 0, 1], 300) == 300
}

// A refusal would only make a loop slow, so nothing else would show it.
test "the check accepts what the planner proposes" (seed: u64) {
  instructions = program.from_bytes(samples.looping_program(seed))
  hazards = Hazards(instructions)
  var habits = Habits(instructions), machine = Machine(blank_memory())
  for _ in 0..20 {
    var seen = sample.record(instructions, hazards, edit habits, edit machine, 300) else return
    if seen.trace(habits) is some(pass) and propose(pass) is some(proposal) {
      expect proposal.is_sound()
    }
  }
}
