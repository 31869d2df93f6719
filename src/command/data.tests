// The .data lines of assembly.
import server/scenarios { CommandResult, run_command }
import ../main { refusal, with_file, with_no_file }
import ../totals_table { TotalsTable }

const hazards_in_assembly: [u8] = embed "../../examples/hazards.s"

test "memory starts with the words that .data gives, which take no cycle" with scenarios {
  text = """
    .data 100: 5, -3, 0x10   # three words
            lw r1, 100(r0)
            lw r2, 101(r0)
            add r3, r1, r2
            sw r3, 100(r0)

    """

  with_file(text, () => {
    totals = TotalsTable {
      cycles: 9,
      completed: 4,
      stall_cycles: 1,
      cycles_per_instruction: "2.25",
      memory_to_execute: 1,
      write_back_to_execute: 1,
      stalls: 1,
    }

    stdout = """
      cycle  fetch             decode      execute     memory      write-back
          1  0 lw r1, 100(r0)  (start)     (start)     (start)     (start)
          2  1 lw r2, 101(r0)  0 lw        (start)     (start)     (start)
          3  2 add r3, r1, r2  1 lw        0 lw        (start)     (start)
          4  3 sw r3, 100(r0)  2 add       1 lw        0 lw        (start)     stall 2 add until 1 lw has r2
          5  3 sw r3, 100(r0)  2 add       (stall)     1 lw        0 lw
          6  (end)             3 sw        2 add       (stall)     1 lw        forward r2 = -3 from 1 lw to 2 add
          7  (end)             (end)       3 sw        2 add       (stall)     forward r3 = 2 from 2 add to 3 sw
          8  (end)             (end)       (end)       3 sw        2 add
          9  (end)             (end)       (end)       (end)       3 sw

      {totals}

      registers:
        r1 = 5
        r2 = -3
        r3 = 2
      memory:
        [100] = 2
        [101] = -3
        [102] = 16

      """

    expect run_command("--asm in") == CommandResult { stdout }
  })
}

test "data can stand anywhere, and be written as other numbers are" with scenarios {
  text = "j go\n.DATA 0xfffe :-2147483648,0X7fffffff\r\nhalt\n\t.data 010: 0, 7\ngo:\n"
    + "li r1, 32767\nadd r1, r1, r1\nlw r2, 0(r1)\nlw r3, 1(r1)\nlw r4, 11(r0)\nsw r0, 11(r0)\n"
    + "li r5, go\n.data 12: 9"
  with_no_file(() => {
    totals = TotalsTable {
      cycles: 14,
      completed: 8,
      discard_cycles: 2,
      cycles_per_instruction: "1.75",
      memory_to_execute: 3,
      write_back_to_execute: 1,
      discarded: 2,
    }

    stdout = """
      {totals}

      registers:
        r1 = 65534
        r2 = -2147483648
        r3 = 2147483647
        r4 = 7
        r5 = 2
      memory:
        [12] = 9
        [65534] = -2147483648
        [65535] = 2147483647

      """

    expect run_command("--asm --totals -", input: text) == CommandResult { stdout }
  })
}

test "data is still there late in a long run" with scenarios {
  text = """
    # sums the array 10,000 times
            li r5, 10000
            li r4, 4
    again:  li r1, 0
    loop:   lw r2, 2000(r1)
            add r3, r3, r2
            addi r1, r1, 1
            blt r1, r4, loop
            addi r5, r5, -1
            bne r5, r0, again
            halt
    .data 2000: 3, 1
    .data 2002: -4, 100000

    """

  with_file(text, () => {
    totals = TotalsTable {
      cycles: 310_005,
      completed: 190_003,
      stall_cycles: 40_000,
      discard_cycles: 69_999,
      end_cycles: 9_999,
      cycles_per_instruction: "1.63",
      memory_to_execute: 60_000,
      write_back_to_execute: 40_000,
      stalls: 40_000,
      discarded: 69_999,
    }

    stdout = """
       cycle  fetch                 decode      execute     memory      write-back
      150000  6 blt r1, r4, 3       5 addi      4 add       (stall)     3 lw        forward r2 = -4 from 3 lw to 4 add
      150001  7 addi r5, r5, -1     6 blt       5 addi      4 add       (stall)
      150002  8 bne r5, r0, 2       7 addi      6 blt       5 addi      4 add       forward r1 = 3 from 5 addi to 6 blt
                                                                                    discard 7 addi, 8 bne as 6 blt jumps to 3
      150003  3 lw r2, 2000(r1)     (discard)   (discard)   6 blt       5 addi

      {totals}

      registers:
        r1 = 4
        r2 = 100000
        r3 = 1000000000
        r4 = 4
      memory:
        [2000] = 3
        [2001] = 1
        [2002] = -4
        [2003] = 100000

      """

    expect run_command("--asm --from 150000 --to 150003 in") == CommandResult { stdout }
  })
}

test "data is shown after --max-cycles or a fault" with scenarios {
  with_file(".data 0: 1, 2\nsw r0, 0(r0)\n", () => {
    totals = TotalsTable { cycles: 1, completed: 0, start_cycles: 1, cycles_per_instruction: none }

    stdout = """
      cycle  fetch           decode      execute     memory      write-back
          1  0 sw r0, 0(r0)  (start)     (start)     (start)     (start)

      {totals}

      registers: all zero
      memory:
        [0] = 1
        [1] = 2

      """

    stderr = "pipeline: the program was still running at --max-cycles\n"
    expect run_command("--asm --max-cycles 1 in") == CommandResult { exit_code: 1, stdout, stderr }

    faulted = run_command("--asm -", input: ".data 0: -1, 2\nlw r1, (r0)\nsw r0, (r1)")
    expect faulted.exit_code == 1
    expect faulted.stdout.ends_with("memory:\n  [0] = -1\n  [1] = 2\n")
    expect faulted.stderr
      == "pipeline: line 3: instruction 1 (sw r0, 0(r1)) uses word -1, which is outside memory\n"
  })
}

test "data that a program doesn't use changes only the final memory" with scenarios {
  command = "- --asm {each("", "--totals", "--from 8 --to 9", "--max-cycles 9")}"
  with_no_file(() => {
    plain = run_command(command, input: hazards_in_assembly)
    expect run_command(command, input: concat([".data 900: 1, 0, 3\n", hazards_in_assembly]))
      == CommandResult { ..plain, stdout: "{plain.stdout}  [900] = 1\n  [902] = 3\n" }
  })
}

test "a mistake in data names its line" with scenarios {
  (text, message) = each(
    (
      "nop\n.data 101: 0\nj nowhere\n.data 99: 1, 2, 0\n",
      "line 4: word 101 is already given on line 2",
    ),
    (".data 65534: 1, 2, 3\nnop\n", "line 1: word 65536 is outside memory"),
    (
      "nop\n.data 0: -1, 0xffffffff\n",
      "line 2: 0xffffffff isn't between -2147483648 and 2147483647",
    ),
    ("lw r1, 0(r0)\nnums: .data 0: 1, 2\n", "line 2: a .data line can't have a label"),
    (".data 0: 1, 2\n", "the program has no instructions"),
  )
  with_file(text, () => {
    expect run_command("--asm in{each("", " --list")}") == refusal(message)
  })
}

test "a label above .data is refused, since it wouldn't name the data" with scenarios {
  (text, message) = each(
    (
      "array:\n.data 100: 5, 6, 7\nli r1, array\nlw r2, (r1)\n",
      "line 2: a .data line can't follow a label (array on line 1)",
    ),
    (
      "li r1, array\nlw r2, (r1)\nnums:\narray:   # the numbers\n\n# three of them\n"
        + ".data 100: 5, 6, 0xffffffff\n",
      "line 7: a .data line can't follow a label (array on line 4)",
    ),
    (
      "j go\n.DATA 0xfffe :-2147483648,0X7fffffff\r\nhalt\ngo:\n\t.data 010: 0, 7\nli r5, go",
      "line 5: a .data line can't follow a label (go on line 4)",
    ),
  )
  with_file(text, () => {
    expect run_command("--asm in{each("", " --totals", " --list")}") == refusal(message)
  })
}
