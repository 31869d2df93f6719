import ./cycle { Route }
import ./model { Handover }
import ./program
import ./samples

data Watched { pipeline: Pipeline, cycles: List<Cycle> }

fn watch(bytes: [u8]) -> Watched {
  var pipeline = Pipeline(program.from_bytes(bytes)), cycles = List<Cycle>()
  while not pipeline.is_finished() { cycles.push(pipeline.tick()) }
  Watched { pipeline, cycles }
}

fn watch_words(words: [u32]) -> Watched { watch(samples.bytes_of(words)) }

fn address_in(slot: Slot<Address>) -> Int {
  :holds(address) = slot else panic("the slot is empty")
  address
}

fn Watched.handovers(self) -> List<Handover> {
  var handovers = List<Handover>()
  for at, cycle in @cycles {
    for each in [cycle.left, cycle.right] {
      forward = each else continue
      (from, to) = match forward.route {
        :memory_to_execute => (cycle.memory, cycle.execute)
        :write_back_to_execute => (cycle.write_back, cycle.execute)
      }

      handovers.push(Handover {
        cycle: at + 1,
        from: address_in(from),
        to: address_in(to),
        register: forward.register,
        value: forward.value,
      })
    }
  }

  handovers
}

// Returns each cycle in which execute has an instruction, with that instruction's address.
fn Watched.executed(self) -> List<(Int, Int)> {
  var executed = List<(Int, Int)>()
  for at, cycle in @cycles {
    if cycle.execute is :holds(address) { executed.push((at + 1, address)) }
  }

  executed
}

fn expect_same_as_model(bytes: [u8]) {
  watched = watch(bytes)
  run = model.run_one_at_a_time(bytes)
  timing = model.timing_of(run.trace)
  expect watched.pipeline.registers.map(value => Int(value)) == run.registers
  expect watched.executed()
    == List.filled_by(run.trace.size, at => (timing.executes_in[at], run.trace[at].address))
  expect watched.handovers() == timing.handovers
}

test "results and timing match the plain version" (seed: u64) {
  for offset in 0..20 {
    expect_same_as_model(samples.random_program(seed +% u64(offset)))
  }
}

test "one instruction takes five cycles, and none take none" {
  expect watch_words([0x20_10_0007]).cycles.size == 5
  expect watch_words([]).cycles.is_empty()
}

test "of two writers in flight, the newer is forwarded" {
  watched = watch_words([0x20_10_0001, 0x20_10_0002, 0x20_21_0000])
  expect watched.handovers() == [Handover { cycle: 5, from: 1, to: 2, register: 1, value: 2 }]
}

test "a write to r0 is neither kept nor forwarded" {
  watched = watch_words([0x20_00_0009, 0x10_10_0000])
  expect watched.handovers().is_empty() and watched.pipeline.registers == [0; 16]
}
