// What a run prints: the chart, the totals, and the final registers and memory.
import server/scenarios { CommandResult, run_command }
import ../main { with_file, with_program }
import ../printout { number_in, read_output }
import ../totals_table { TotalsTable }

test "the chart is printed, and then the totals and the final registers and memory" with scenarios {
  with_program([0x20_10_0005, 0x31_11_0003], () => {
    stdout = """
      cycle  fetch             decode      execute     memory      write-back
          1  0 addi r1, r0, 5  (start)     (start)     (start)     (start)
          2  1 sw r1, 3(r1)    0 addi      (start)     (start)     (start)
          3  (end)             1 sw        0 addi      (start)     (start)
          4  (end)             (end)       1 sw        0 addi      (start)     forward r1 = 5 from 0 addi to both operands of 1 sw
          5  (end)             (end)       (end)       1 sw        0 addi
          6  (end)             (end)       (end)       (end)       1 sw

      cycles, by what was in write-back            6
        an instruction                             2
        (start) no instruction had come that far   4
        (stall) an instruction waited for a load   0
        (discard) an instruction was thrown away   0
        (end) fetch was past the last instruction  0
      cycles per instruction                    3.00
      forwarded operands                           2
        memory to execute                          2
        write-back to execute                      0
        write-back to memory                       0
      stalls                                       0
      discarded instructions                       0

      registers:
        r1 = 5
      memory:
        [8] = 5

      """

    expect run_command("in") == CommandResult { stdout }
    expect run_command("in --totals") == CommandResult { stdout: stdout.cut_text("\n\n").1 else "" }
  })
}

test "a result is forwarded to the next instruction, with no stall" with scenarios {
  with_program([0x20_10_0005, 0x20_21_0001], () => {
    totals = TotalsTable {
      cycles: 6,
      completed: 2,
      cycles_per_instruction: "3.00",
      memory_to_execute: 1,
    }

    stdout = """
      cycle  fetch             decode      execute     memory      write-back
          1  0 addi r1, r0, 5  (start)     (start)     (start)     (start)
          2  1 addi r2, r1, 1  0 addi      (start)     (start)     (start)
          3  (end)             1 addi      0 addi      (start)     (start)
          4  (end)             (end)       1 addi      0 addi      (start)     forward r1 = 5 from 0 addi to 1 addi
          5  (end)             (end)       (end)       1 addi      0 addi
          6  (end)             (end)       (end)       (end)       1 addi

      {totals}

      registers:
        r1 = 5
        r2 = 6
      memory: all zero

      """

    expect run_command("in") == CommandResult { stdout }
  })
}

test "an instruction that uses the load just ahead of it stalls for a cycle" with scenarios {
  with_program([0x30_10_0000, 0x20_21_0007], () => {
    totals = TotalsTable {
      cycles: 7,
      completed: 2,
      stall_cycles: 1,
      cycles_per_instruction: "3.50",
      write_back_to_execute: 1,
      stalls: 1,
    }

    stdout = """
      cycle  fetch             decode      execute     memory      write-back
          1  0 lw r1, 0(r0)    (start)     (start)     (start)     (start)
          2  1 addi r2, r1, 7  0 lw        (start)     (start)     (start)
          3  (end)             1 addi      0 lw        (start)     (start)     stall 1 addi until 0 lw has r1
          4  (end)             1 addi      (stall)     0 lw        (start)
          5  (end)             (end)       1 addi      (stall)     0 lw        forward r1 = 0 from 0 lw to 1 addi
          6  (end)             (end)       (end)       1 addi      (stall)
          7  (end)             (end)       (end)       (end)       1 addi

      {totals}

      registers:
        r2 = 7
      memory: all zero

      """

    expect run_command("in") == CommandResult { stdout }
  })
}

test "a loaded value goes to a store with no stall, and to both operands after one" with scenarios {
  with_file(".data 0: 7\nlw r1, (r0)\nsw r1, 1(r0)\nlw r2, 1(r0)\nmul r3, r2, r2\n", () => {
    totals = TotalsTable {
      cycles: 9,
      completed: 4,
      stall_cycles: 1,
      cycles_per_instruction: "2.25",
      write_back_to_execute: 2,
      write_back_to_memory: 1,
      stalls: 1,
    }

    stdout = """
      cycle  fetch             decode      execute     memory      write-back
          1  0 lw r1, 0(r0)    (start)     (start)     (start)     (start)
          2  1 sw r1, 1(r0)    0 lw        (start)     (start)     (start)
          3  2 lw r2, 1(r0)    1 sw        0 lw        (start)     (start)
          4  3 mul r3, r2, r2  2 lw        1 sw        0 lw        (start)
          5  (end)             3 mul       2 lw        1 sw        0 lw        forward r1 = 7 from 0 lw to 1 sw
                                                                               stall 3 mul until 2 lw has r2
          6  (end)             3 mul       (stall)     2 lw        1 sw
          7  (end)             (end)       3 mul       (stall)     2 lw        forward r2 = 7 from 2 lw to both operands of 3 mul
          8  (end)             (end)       (end)       3 mul       (stall)
          9  (end)             (end)       (end)       (end)       3 mul

      {totals}

      registers:
        r1 = 7
        r2 = 7
        r3 = 49
      memory:
        [0] = 7
        [1] = 7

      """

    expect run_command("--asm in") == CommandResult { stdout }
  })
}

test "arithmetic wraps, a shift uses five bits, and r0 stays zero" with scenarios {
  text = """
    li r1, -8
    li r2, 33
    shr r3, r1, r2
    shl r4, r1, r2
    li r5, 1
    li r6, 31
    shl r7, r5, r6
    sub r8, r7, r5
    mul r9, r8, r8
    and r10, r1, r2
    or r11, r1, r2
    xor r12, r1, r2
    addi r0, r2, 1
    add r13, r0, r2

    """

  with_file(text, () => {
    totals = TotalsTable {
      cycles: 18,
      completed: 14,
      cycles_per_instruction: "1.29",
      memory_to_execute: 5,
      write_back_to_execute: 3,
    }

    stdout = """
      {totals}

      registers:
        r1 = -8
        r2 = 33
        r3 = -4
        r4 = -16
        r5 = 1
        r6 = 31
        r7 = -2147483648
        r8 = 2147483647
        r9 = 1
        r10 = 32
        r11 = -7
        r12 = -39
        r13 = 33
      memory: all zero

      """

    expect run_command("--asm --totals in") == CommandResult { stdout }
  })
}

test "a lone nop or halt is a program" with scenarios {
  with_program([each(0x00_00_0000, 0x01_00_0000)], () => {
    totals = TotalsTable { cycles: 5, completed: 1, cycles_per_instruction: "5.00" }

    stdout = """
      {totals}

      registers: all zero
      memory: all zero

      """

    expect run_command("in --totals") == CommandResult { stdout }
    expect run_command("- --hex --totals", input: "\u{feff}#\r01 00 0000")
      == CommandResult { stdout }
  })
}

test "a tie in the cycles per instruction is rounded up" with scenarios {
  (pairs, nops, cycles, ratio) = each((7, 26, "51", "1.28"), (0, 800, "804", "1.01"))
  with_file("lw r1, (r0)\nmv r2, r1\n".repeat(pairs) + "nop\n".repeat(nops), () => {
    totals = read_output(run_command("--asm --totals in").stdout).totals
    expect totals.get("cycles, by what was in write-back") == cycles
    expect totals.get("cycles per instruction") == ratio
  })
}

// The discarded instructions, and the (discard) cycles.
fn discard_counts(command: Str) -> (Int, Int) {
  totals = read_output(run_command(command).stdout).totals
  (
    number_in(totals["discarded instructions"]),
    number_in(totals["(discard) an instruction was thrown away"]),
  )
}

test "the two counts of discards differ by the slots that haven't reached write-back"
    with scenarios {
  (text, options, counts) = each(
    ("halt\nnop\nnop", "", (2, 0)),
    ("lw r1, -1(r0)\nnop\nnop", "", (3, 0)),
    ("j end\nnop\nnop\nend:", "", (2, 0)),
    ("j end\nnop\nnop\nend: lw r1, -1(r0)", "", (3, 1)),
    ("j end\nnop\nnop\nend: nop", "--max-cycles 6", (2, 1)),
    ("j end\nnop\nnop\nend: nop", "", (2, 2)),
  )
  with_file(text, () => {
    expect discard_counts("in --asm --totals {options}") == counts
  })
}
