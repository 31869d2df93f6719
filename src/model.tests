// A plain version of the processor, for other tests to compare with. It runs one instruction at a
// time, straight from the bytes, and then works out each one's cycle from the rules in README.md.
// It has no latches, and shares no code with the program.

// One instruction that ran.
pub data Ran {
  address: Int,
  reads: List<Int> = [],  // Its left operand's register, and then its right one's.
  writes: Int = 0,
  value: Int = 0,
}

pub data Run { trace: List<Ran>, registers: List<Int> }

fn signed(n: Int, bits: Int) -> Int {
  (n + (1 << (bits - 1))).floor_mod(1 << bits) - (1 << (bits - 1))
}

fn arithmetic(opcode: Int, a: Int, b: Int) -> Int {
  exact = match opcode {
    0x10 => a + b
    0x11 => a - b
    0x12 => a * b
    0x13 => a & b
    0x14 => a | b
    0x15 => a ^ b
    0x16 => a * 2.pow(b.floor_mod(32))
    0x17 => a.floor_div(2.pow(b.floor_mod(32)))
    else => panic("no such opcode")
  }

  signed(exact, 32)
}

pub fn run_one_at_a_time(bytes: [u8]) -> Run {
  var run = Run { trace: [], registers: List.filled(16, 0) }, address = 0
  while 4 * address < bytes.size {
    opcode = Int(bytes[4 * address])
    x = Int(bytes[4 * address + 1]) / 16
    y = Int(bytes[4 * address + 1]) % 16
    n = Int(bytes[4 * address + 2]) * 256 + bytes[4 * address + 3]
    r = run.registers
    ran = match opcode {
      0x00 => Ran { address }
      0x20 => Ran { address, reads: [y], writes: x, value: signed(r[y] + signed(n, 16), 32) }
      else => Ran { address, reads: [y, n], writes: x, value: arithmetic(opcode, r[y], r[n]) }
    }

    if ran.writes != 0 { run.registers[ran.writes] = ran.value }
    run.trace.push(ran)
    address += 1
  }

  run
}

// A value that's forwarded, with the addresses of the instructions that give and take it.
pub data Handover { cycle: Int, from: Int, to: Int, register: Int, value: Int }

pub data Timing {
  executes_in: List<Int> = [],  // A cycle for each instruction of the trace.
  handovers: List<Handover> = [],
}

// Where the newest of these instructions that writes the register is, if any does.
fn newest_writer(earlier: [Ran], register: Int) -> Int? {
  if register == 0 { none } else { earlier.find_last_where(ran => ran.writes == register) }
}

pub fn timing_of(trace: [Ran]) -> Timing {
  var timing = Timing {}, cycle = 3
  for at, ran in trace {
    for register in ran.reads {
      writer = newest_writer(trace[..at], register) else continue

      // Decode sees the register only if it's been written back by then.
      if timing.executes_in[writer] + 2 <= cycle - 1 { continue }
      from = trace[writer].address
      timing.handovers.push(Handover {
        cycle,
        from,
        to: ran.address,
        register,
        value: trace[writer].value,
      })
    }

    timing.executes_in.push(cycle)
    cycle += 1
  }

  timing
}
