// How a run ends: at a fault, at --max-cycles or at the limit on rows.
import server/scenarios { CommandResult, run_command }
import ../main { with_file, with_no_file, with_program }
import ../model
import ../samples
import ../totals_table { TotalsTable }

test "a fault is reported, with the state just before it" with scenarios {
  with_program([0x20_10_ffff, 0x51_10_0000, 0x20_20_0001], () => {
    result = run_command("in")
    expect result.exit_code == 1
    expect result.stdout.ends_with("\nregisters:\n  r1 = -1\nmemory: all zero\n")
    expect result.stderr
      == "pipeline: instruction 1 (jr r1) jumps to -1, which is outside the program\n"
  })
}

test "a fault names its own instruction, and the whole of its address" with scenarios {
  (last, message) = each(
    (0x51_10_0000, "(jr r1) jumps to 90000, which is outside the program"),
    (0x30_21_0001, "(lw r2, 1(r1)) uses word 90001, which is outside memory"),
  )
  with_program([0x20_10_012c, 0x12_11_0001, u32(last)], () => {
    expect run_command("in").stderr == "pipeline: instruction 2 {message}\n"
  })
}

test "a fault in assembly names its line" with scenarios {
  with_file("# one\r\nstart:\n\rlw r2, -1(r0)\n", () => {
    totals = TotalsTable {
      cycles: 3,
      completed: 0,
      start_cycles: 3,
      cycles_per_instruction: none,
      discarded: 1,
    }

    stdout = """
      {totals}

      registers: all zero
      memory: all zero

      """

    stderr =
      "pipeline: line 4: instruction 0 (lw r2, -1(r0)) uses word -1, which is outside memory\n"
    expect run_command("--asm --totals in") == CommandResult { exit_code: 1, stdout, stderr }
    expect run_command("--asm -", input: "bne r0, r0, 9\n\nj 9\nnop").stderr
      == "pipeline: line 3: instruction 1 (jal r0, 9) jumps to 9, which is outside the program\n"
  })
}

test "a bad load that's discarded behind a halt isn't a fault" with scenarios {
  with_file("halt\nli r1, 1\nlw r2, -1(r0)\n", () => {
    totals = TotalsTable { cycles: 5, completed: 1, cycles_per_instruction: "5.00", discarded: 2 }

    stdout = """
      cycle  fetch             decode      execute     memory      write-back
          1  0 halt            (start)     (start)     (start)     (start)
          2  1 addi r1, r0, 1  0 halt      (start)     (start)     (start)
          3  2 lw r2, -1(r0)   1 addi      0 halt      (start)     (start)     discard 1 addi, 2 lw as 0 halt ends the program
          4  (end)             (discard)   (discard)   0 halt      (start)
          5  (end)             (end)       (discard)   (discard)   0 halt

      {totals}

      registers: all zero
      memory: all zero

      """

    expect run_command("--asm in") == CommandResult { stdout }
  })
}

test "--max-cycles stops an endless program, and says so" with scenarios {
  // It adds 1 to r1 every four cycles.
  with_program([0x20_11_0001, 0x50_00_0000], () => {
    result = run_command(
      "in --max-cycles 41 {each("--totals", "--from 3 --to 5", "--from 99", "--to 99")}"
    )
    expect result.exit_code == 1
    expect result.stdout.ends_with("registers:\n  r1 = 10\nmemory: all zero\n")
    expect result.stderr == "pipeline: the program was still running at --max-cycles\n"
  })
}

test "a program that ends just at --max-cycles has finished" with scenarios {
  with_program([0], () => {
    expect run_command("in --max-cycles 5") == run_command("in")
    expect run_command("in --max-cycles 4").exit_code == 1
  })
}

test "a run that's stopped just after a fault names both" with scenarios {
  with_file("li r1, 1\nlw r2, -1(r0)\n", () => {
    totals = TotalsTable { cycles: 4, completed: 0, cycles_per_instruction: none, discarded: 1 }

    stdout = """
      {totals}

      registers: all zero
      memory: all zero

      """

    fault = "line 2: instruction 1 (lw r2, -1(r0)) uses word -1, which is outside memory"
    stopped = "the program was still running at --max-cycles"
    expect run_command("--asm --totals --max-cycles 4 in")
      == CommandResult { exit_code: 1, stdout, stderr: "pipeline: {fault}; {stopped}\n" }
    expect run_command("--asm --totals --max-cycles 3 in").stderr == "pipeline: {stopped}\n"
    expect run_command("--asm --totals --max-cycles 5 in").stderr == "pipeline: {fault}\n"

    text = "20 10 0001\n20 20 0002\n50 10 0063\n"
    jumped = run_command("--hex --max-cycles 5 --from 4 -", input: text)
    expect jumped.exit_code == 1 and jumped.stdout.contains("discard 2 jal as 2 jal faults\n\n")
    expect jumped.stdout.ends_with("registers:\n  r1 = 1\nmemory: all zero\n")
    expect jumped.stderr
      == "pipeline: instruction 2 (jal r1, 99) jumps to 99, which is outside the program; {stopped}\n"
  })
}

test "the help gives the limit on rows" with scenarios {
  with_no_file(() => {
    expect run_command("--help").stdout.contains("1,000,000 rows")
  })
}

// test/row_limit.sh has the runs that reach that limit.
test "the limit on rows is counted from --from" with scenarios {
  text = "li r2, 20\nouter: li r1, 15000\ninner: addi r1, r1, -1\nbne r1, r0, inner\n"
    + "addi r2, r2, -1\nbne r2, r0, outer\nsw r2, (r0)\nhalt\n"
  with_file(text, () => {
    totals = TotalsTable {
      cycles: 1_200_065,
      completed: 600_063,
      discard_cycles: 599_998,
      cycles_per_instruction: "2.00",
      memory_to_execute: 300_040,
      write_back_to_execute: 1,
      discarded: 599_998,
    }

    stdout = """
        cycle  fetch                 decode      execute     memory      write-back
      1200063  (end)                 (end)       7 halt      6 sw        5 bne       7 halt ends the program
      1200064  (end)                 (end)       (end)       7 halt      6 sw
      1200065  (end)                 (end)       (end)       (end)       7 halt

      {totals}

      registers: all zero
      memory: all zero

      """

    expect run_command("--asm --from 1200063 in") == CommandResult { stdout }
  })
}

test "--from can be so late that the limit on rows is past the largest number" with scenarios {
  with_file("a: li r1, 3\n.data 5: 1\nsw r1, 4(r0)\n", () => {
    result = run_command("--asm in --from {Int.max_value() - each(0, 999_998, 999_999, 1_000_000)}")
    expect result == run_command("--asm in --totals")
    expect result.exit_code == 0
    expect result.stdout.ends_with("registers:\n  r1 = 3\nmemory:\n  [4] = 3\n  [5] = 1\n")
  })
}

// What the model has to say of a run that stops at `limit`: its fault, and whether it's unfinished.
fn expected_ending(bytes: [u8], limit: Int) -> (Int?, Bool) {
  trace = model.run_one_at_a_time(bytes, limit).trace
  timing = model.timing_of(trace, bytes.size / 4)
  last = trace.size - 1
  has_faulted = trace[last].faults and timing.executes_in[last] <= limit
  (if has_faulted { trace[last].address } else { none }, timing.last_cycle > limit)
}

type Nearby = Int where -2 <= it <= 2

test "the message names a fault just when the full chart shows one, wherever it stops" (
  seed: u64,
  offset: Nearby,
) with scenarios {
  // It's stopped near the cycle in which its last instruction executes, which is often a fault.
  ending: [u32] = each([], [0x30_10_ffff], [0x31_10_ffff, 0, 0], [0x50_00_ffff, 0])
  bytes = samples.random_program(seed) + samples.bytes_of(ending)
  executes_in =
    model.timing_of(model.run_one_at_a_time(bytes, 30).trace, bytes.size / 4).executes_in
  limit = executes_in[executes_in.size - 1] + offset
  (faulted_at, is_running) = expected_ending(bytes, limit)
  with_file(bytes, () => {
    full = run_command("in --max-cycles {limit}")
    expect full.stdout.contains(" faults\n") == (faulted_at is not none)
    expect full.stderr.contains("which is outside") == (faulted_at is not none)
    if faulted_at is some(address) {
      expect full.stderr.starts_with("pipeline: instruction {address} (")
    }

    expect full.stderr.ends_with(" the program was still running at --max-cycles\n") == is_running
    expect full.exit_code == if faulted_at is not none or is_running { 1 } else { 0 }
    for options in ["--totals", "--to 1", "--from 999"] {
      part = run_command("in --max-cycles {limit} {options}")
      expect part.stderr == full.stderr and part.exit_code == full.exit_code
    }
  })
}
