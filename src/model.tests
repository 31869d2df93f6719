// A plain version of the processor, for other tests to compare with. It runs one instruction at a
// time, straight from the bytes, and then works out each one's cycle from the rules in README.md.
// It has no latches, and shares no code with the program.

// One instruction that ran.
pub data Ran {
  address: Int,
  reads: List<Int> = [],  // Its left operand's register, and then its right one's.
  writes: Int = 0,
  value: Int = 0,
  goes_to: Int? = none,  // Set by a jump, a branch that's taken or a halt.
  loads: Int? = none,    // These two are places in memory.
  stores: Int? = none,
  faults: Bool = false,
}

pub data Run {
  trace: List<Ran>,
  registers: List<Int>,
  memory: Map<Int, Int>,
  is_finished: Bool = false,
}

fn signed(n: Int, bits: Int) -> Int {
  (n + (1 << (bits - 1))).floor_mod(1 << bits) - (1 << (bits - 1))
}

fn arithmetic(opcode: Int, a: Int, b: Int) -> Int {
  exact = match opcode {
    0x10 => a + b
    0x11 => a - b
    0x12 => a * b
    0x13 => a & b
    0x14 => a | b
    0x15 => a ^ b
    0x16 => a * 2.pow(b.floor_mod(32))
    0x17 => a.floor_div(2.pow(b.floor_mod(32)))
    else => panic("no such opcode")
  }

  signed(exact, 32)
}

fn Run.work_out(self, bytes: [u8], address: Int) -> Ran {
  opcode = Int(bytes[4 * address])
  x = Int(bytes[4 * address + 1]) / 16
  y = Int(bytes[4 * address + 1]) % 16
  n = Int(bytes[4 * address + 2]) * 256 + bytes[4 * address + 3]
  r = @registers
  place = r[y] + signed(n, 16)
  match opcode {
    0x00 => Ran { address }
    0x01 => Ran { address, goes_to: bytes.size / 4 }
    0x20 => Ran { address, reads: [y], writes: x, value: signed(r[y] + signed(n, 16), 32) }
    0x30 => Ran { address, reads: [y], writes: x, value: @memory.get(place) else 0, loads: place }
    0x31 => Ran { address, reads: [y, x], value: r[x], stores: place }
    0x40 => Ran { address, reads: [x, y], goes_to: if r[x] == r[y] { n } else { none } }
    0x41 => Ran { address, reads: [x, y], goes_to: if r[x] != r[y] { n } else { none } }
    0x42 => Ran { address, reads: [x, y], goes_to: if r[x] < r[y] { n } else { none } }
    0x50 => Ran { address, writes: x, value: address + 1, goes_to: n }
    0x51 => Ran { address, reads: [x], goes_to: r[x] }
    else => Ran { address, reads: [y, n], writes: x, value: arithmetic(opcode, r[y], r[n]) }
  }
}

// `given` has the words that memory starts with.
pub fn run_one_at_a_time(bytes: [u8], max_steps: Int, given: Map<Int, Int> = Map()) -> Run {
  var run = Run { trace: [], registers: List.filled(16, 0), memory: given }, address = 0
  end = bytes.size / 4
  while address != end and run.trace.size < max_steps {
    var ran = run.work_out(bytes, address)
    address = ran.goes_to else (address + 1)
    if address < 0 or address > end { ran.faults = true }
    if (ran.loads else ran.stores) is some(place) and not (0 <= place <= 65_535) {
      ran.faults = true
    }

    if ran.faults {
      address = end
    } else if ran.stores is some(place) {
      run.memory[place] = ran.value
    } else if ran.writes != 0 {
      run.registers[ran.writes] = ran.value
    }

    run.trace.push(ran)
  }

  run.is_finished = address == end
  run
}

// A value that's forwarded, with the addresses of the instructions that give and take it.
pub data Forwarding { cycle: Int, from: Int, to: Int, register: Int, value: Int }

pub data Timing {
  executes_in: List<Int> = [],  // A cycle for each instruction of the trace.
  forwardings: List<Forwarding> = [],
  discards: List<(Int, Int)> = [],  // Each is a cycle and an address.
  stalls: List<(Int, Int)> = [],    // The same, for an instruction that waits in decode.
  last_cycle: Int = 0,
}

// Where the newest of these instructions that writes the register is, if any does.
fn newest_writer(earlier: [Ran], register: Int) -> Int? {
  if register == 0 { none } else { earlier.find_last_where(ran => ran.writes == register) }
}

// The first cycle in which an instruction's result can be used.
fn Timing.first_use(self, trace: [Ran], at: Int) -> Int {
  @executes_in[at] + if trace[at].loads is none { 1 } else { 2 }
}

pub fn timing_of(trace: [Ran], program_size: Int) -> Timing {
  var timing = Timing {}, cycle = 3
  for at, ran in trace {
    // Each operand that an earlier instruction wrote, and how many cycles after execute it's used.
    var needs = List<(Int, Int)>()
    for operand, register in ran.reads {
      writer = newest_writer(trace[..at], register) else continue
      needs.push((writer, if ran.stores is not none and operand == 1 { 1 } else { 0 }))
    }

    // It executes in the first cycle that lets each value exist by the time that it's used.
    while needs.any(((writer, slack)) => timing.first_use(trace, writer) > cycle + slack) {
      timing.stalls.push((cycle - 1, ran.address))
      cycle += 1
    }

    for (writer, _) in needs {
      // Decode sees the register if it's been written back by then.
      if timing.executes_in[writer] + 2 <= cycle - 1 { continue }
      taken_in = max(cycle, timing.first_use(trace, writer))
      if ran.faults and taken_in > cycle { continue }
      Ran { address: from, writes: register, value, .. } = trace[writer]
      timing.forwardings.push(Forwarding {
        cycle: taken_in,
        from,
        to: ran.address,
        register,
        value,
      })
    }

    timing.executes_in.push(cycle)
    timing.last_cycle = max(timing.last_cycle, if ran.faults { cycle } else { cycle + 2 })
    if ran.faults { timing.discards.push((cycle, ran.address)) }
    if ran.faults or ran.goes_to is not none {
      for behind in ran.address + 1..min(ran.address + 3, program_size) {
        timing.discards.push((cycle, behind))
      }

      cycle += 2
    }

    cycle += 1
  }

  timing
}
