import ./model
import ./program
import ./samples

// The plain version times any trace, so it's given a stretch as if no jump in it were taken.
test "a stretch has the stalls and forwards that the plain version finds" (seed: u64) {
  instructions = program.from_bytes(samples.random_program(seed))
  hazards = Hazards(instructions)
  trace = List.filled_by(instructions.size, address => {
    Instruction { op, dest, left, right, .. } = instructions[address]
    model.Ran {
      address,
      reads: [Int(left), Int(right)],
      writes: dest,
      loads: if op == :load { 0 } else { none },
      stores: if op == :store { 0 } else { none },
    }
  })

  for first in 0..trace.size {
    for last in first..trace.size {
      timing = model.timing_of(trace[first..last + 1], trace.size)
      var expected = Counts { stalls: timing.stalls.size }, counts = Counts {}
      for each in timing.forwardings {
        if each.cycle > timing.executes_in[each.to - first] {
          expected.write_back_to_memory += 1
        } else if each.cycle == timing.executes_in[each.from - first] + 1 {
          expected.memory_to_execute += 1
        } else {
          expected.write_back_to_execute += 1
        }
      }

      hazards.count(first, last, edit counts)
      expect counts == expected
    }
  }
}
