import ./cycle { Route }
import ./model { Forwarding }
import ./program
import ./samples { Data, memory_with }

data Watched { pipeline: Pipeline, cycles: List<Cycle> }

fn watch(bytes: [u8], max_cycles: Int, given: Data = Map()) -> Watched {
  var pipeline = Pipeline(program.from_bytes(bytes), memory_with(given)), cycles = List<Cycle>()
  while not pipeline.is_finished() and cycles.size < max_cycles { cycles.push(pipeline.tick()) }
  Watched { pipeline, cycles }
}

fn watch_words(words: [u32]) -> Watched { watch(samples.bytes_of(words), 100) }

fn address_in(slot: Slot<Address>) -> Int {
  :holds(address) = slot else panic("the slot is empty")
  address
}

fn Watched.forwardings(self) -> List<Forwarding> {
  var forwardings = List<Forwarding>()
  for at, cycle in @cycles {
    for each in cycle.forwards() {
      forward = each else continue
      (from, to) = match forward.route {
        :memory_to_execute => (cycle.memory, cycle.execute)
        :write_back_to_execute => (cycle.write_back, cycle.execute)
        :write_back_to_memory => (cycle.write_back, cycle.memory)
      }

      forwardings.push(Forwarding {
        cycle: at + 1,
        from: address_in(from),
        to: address_in(to),
        register: forward.register,
        value: forward.value,
      })
    }
  }

  forwardings
}

// Returns each cycle in which execute has an instruction, with that instruction's address.
fn Watched.executed(self) -> List<(Int, Int)> {
  var executed = List<(Int, Int)>()
  for at, cycle in @cycles {
    if cycle.execute is :holds(address) { executed.push((at + 1, address)) }
  }

  executed
}

// Returns each cycle and address at which an instruction is discarded.
fn Watched.discards(self) -> List<(Int, Int)> {
  var discards = List<(Int, Int)>()
  for at, cycle in @cycles {
    for each in cycle.discarded() {
      if each is some(address) { discards.push((at + 1, address)) }
    }
  }

  discards
}

// Returns each cycle and address at which an instruction waits in decode.
fn Watched.stalls(self) -> List<(Int, Int)> {
  var stalls = List<(Int, Int)>()
  for at, cycle in @cycles {
    if cycle.upset is some(:stall(_)) { stalls.push((at + 1, address_in(cycle.decode))) }
  }

  stalls
}

// A program that goes on longer is compared up to the write-back of this many instructions.
const max_steps = 60

fn expect_same_as_model(bytes: [u8], given: Data = Map()) {
  run = model.run_one_at_a_time(bytes, max_steps, given)
  timing = model.timing_of(run.trace, bytes.size / 4)
  watched = watch(bytes, timing.last_cycle, given)
  expect watched.pipeline.registers.map(value => Int(value)) == run.registers
  if run.is_finished {
    expect watched.pipeline.is_finished() and watched.cycles.size == timing.last_cycle
    expect watched.pipeline.stop?.address == run.trace.first_where(ran => ran.faults)?.address
    var memory = List.filled(65_536, Word(0))
    for place, value in run.memory { memory[place] = Word(value) }
    expect watched.pipeline.memory == memory
  }

  // By then, a few instructions that the model didn't run have reached execute.
  longer = model.run_one_at_a_time(bytes, max_steps + 3, given)
  expected = model.timing_of(longer.trace, bytes.size / 4)
  executed =
    List.filled_by(longer.trace.size, at => (expected.executes_in[at], longer.trace[at].address))
  expect watched.executed() == executed.filter(each => each.0 <= timing.last_cycle)
  expect watched.forwardings()
    == expected.forwardings.filter(each => each.cycle <= timing.last_cycle)
  expect watched.stalls() == expected.stalls.filter(each => each.0 <= timing.last_cycle)
  expect watched.discards() == expected.discards.filter(each => each.0 <= timing.last_cycle)
}

test "results and timing match the plain version" (seed: u64) {
  for offset in 0..20 {
    expect_same_as_model(samples.random_program(seed +% u64(offset)))
  }
}

test "results and timing match the plain version, with data in memory" (seed: u64) {
  for offset in 0..10 {
    next_seed = seed +% u64(offset)
    expect_same_as_model(samples.random_program(next_seed), samples.random_data(next_seed))
  }
}

test "one instruction takes five cycles, and none take none" {
  expect watch_words([0x20_10_0007]).cycles.size == 5
  expect Pipeline([], machine.blank_memory()).is_finished()
}

test "of two writers in flight, the newer is forwarded" {
  watched = watch_words([0x20_10_0001, 0x20_10_0002, 0x20_21_0000])
  expect watched.forwardings() == [Forwarding { cycle: 5, from: 1, to: 2, register: 1, value: 2 }]
}

test "a write to r0 is neither kept nor forwarded" {
  watched = watch_words([0x20_00_0009, 0x10_10_0000])
  expect watched.forwardings().is_empty() and watched.pipeline.registers == [0; 16]
}

test "what's behind a taken branch changes nothing, and can't halt or fault" {
  behind = u32(each(0x20_10_0001, 0x01_00_0000, 0x50_10_ffff))
  watched = watch_words([0x40_00_0003, behind, behind, 0x10_21_0001, 0x20_30_0007])
  expect watched.discards() == [(3, 1), (3, 2)]
  expect watched.pipeline.registers[..4] == [0, 0, 0, 7] and watched.pipeline.stop is none
}

test "a jump may go to the program's end, but not past it" {
  expect watch_words([0x50_10_0001]).pipeline.stop is none

  pipeline = watch_words([0x50_10_0002]).pipeline
  expect pipeline.stop == Stop { address: 0, fault: :bad_target(2) } and pipeline.registers[1] == 0
}

// Counts the stalls of an instruction that's just behind `lw r1, 0(r0)`.
fn stalls_behind_load(word: u32) -> Int { watch_words([0x30_10_0000, word]).stalls().size }

test stalls_behind_load {
  0x10_21_0000 => 1  // add r2, r1, r0
  0x10_20_0001 => 1  // add r2, r0, r1
  0x10_21_0001 => 1  // add r2, r1, r1
  0x10_12_0003 => 0  // add r1, r2, r3
  0x20_20_0001 => 0  // addi r2, r0, 1
  0x41_01_0000 => 1  // bne r0, r1, 0
  0x31_21_0000 => 1  // sw r2, 0(r1)
  0x31_12_0000 => 0  // sw r1, 0(r2)
}

test "nothing waits for a load of r0" {
  expect watch_words([0x30_00_0000, 0x10_10_0000]).stalls().is_empty()
}

test "a store takes a loaded value, and not the older one that's in write-back" {
  // It stores 5, sets r1 to 9, loads the 5 into r1, and stores r1.
  watched = watch_words([0x20_20_0005, 0x31_20_0000, 0x20_10_0009, 0x30_10_0000, 0x31_10_0001])
  expect watched.forwardings().filter(each => each.to == 4)
    == [Forwarding { cycle: 8, from: 3, to: 4, register: 1, value: 5 }]
  expect watched.pipeline.memory[1] == 5
}

test "memory's last word can be used, and the next can't" {
  // It sets r1 to 65,534 and stores it at 1(r1), and then uses 2(r1).
  beyond = u32(each(0x30_21_0002, 0x31_11_0002))
  pipeline = watch_words([0x20_10_7fff, 0x10_11_0001, 0x31_11_0001, beyond, 0x31_10_0000]).pipeline
  expect pipeline.memory[65_535] == 65_534 and pipeline.memory[0] == 0
  expect pipeline.stop == Stop { address: 3, fault: :bad_cell(65_536) }
}
