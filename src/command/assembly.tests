// Programs in assembly, and their mistakes.
import server/scenarios { CommandResult, run_command }
import ../main { pipe, refusal, result_of, with_file, with_no_file }
import ../totals_table { TotalsTable }

test "a program can be written in assembly" with scenarios {
  text = """
            li r1, 2
    loop:   addi r1, r1, -1   # count down
            bgt r1, r0, loop
            j end
            li r2, 9
    end:

    """

  with_file(text, () => {
    totals = TotalsTable {
      cycles: 12,
      completed: 6,
      discard_cycles: 2,
      cycles_per_instruction: "2.00",
      memory_to_execute: 3,
      discarded: 3,
    }

    stdout = """
      cycle  fetch              decode      execute     memory      write-back
          1  0 addi r1, r0, 2   (start)     (start)     (start)     (start)
          2  1 addi r1, r1, -1  0 addi      (start)     (start)     (start)
          3  2 blt r0, r1, 1    1 addi      0 addi      (start)     (start)
          4  3 jal r0, 5        2 blt       1 addi      0 addi      (start)     forward r1 = 2 from 0 addi to 1 addi
          5  4 addi r2, r0, 9   3 jal       2 blt       1 addi      0 addi      forward r1 = 1 from 1 addi to 2 blt
                                                                                discard 3 jal, 4 addi as 2 blt jumps to 1
          6  1 addi r1, r1, -1  (discard)   (discard)   2 blt       1 addi
          7  2 blt r0, r1, 1    1 addi      (discard)   (discard)   2 blt
          8  3 jal r0, 5        2 blt       1 addi      (discard)   (discard)
          9  4 addi r2, r0, 9   3 jal       2 blt       1 addi      (discard)   forward r1 = 0 from 1 addi to 2 blt
         10  (end)              4 addi      3 jal       2 blt       1 addi      discard 4 addi as 3 jal jumps to 5
         11  (end)              (end)       (discard)   3 jal       2 blt
         12  (end)              (end)       (end)       (discard)   3 jal

      {totals}

      registers: all zero
      memory: all zero

      """

    expect run_command("--asm in") == CommandResult { stdout }
  })
}

test "a label's address can be put in a register, and jumped to" with scenarios {
  text = """
    li r1, 21
    li r5, double
    li r15, back
    jr r5
    back: sw r1, 0x10(r0)
    bne r0, r0, 999
    halt
    double: add r1, r1, r1
    jr r15

    """

  with_no_file(() => {
    totals = TotalsTable {
      cycles: 17,
      completed: 9,
      discard_cycles: 2,
      end_cycles: 2,
      cycles_per_instruction: "1.89",
      write_back_to_execute: 1,
      discarded: 4,
    }

    stdout = """
      {totals}

      registers:
        r1 = 42
        r5 = 7
        r15 = 4
      memory:
        [16] = 42

      """

    expect run_command("--asm --totals -", input: text) == CommandResult { stdout }
  })
}

test "a mistake in assembly names its line, and the uses of labels come last" with scenarios {
  with_no_file(() => {
    expect run_command("--asm -", input: "j nowhere\nli r1, -32768\nli r2, 0xffff\nmov r1, r2\n")
      == refusal("line 3: 0xffff isn't between -32768 and 32767")
    expect run_command(
      "--asm --list -",
      input: "loop: nop\nbeq r1, r2, done\nj Loop\nj lopp\ndone:\n",
    ) == refusal("line 3: Loop isn't defined")
  })
}

test "a mistake in assembly is refused while the pipe is open, even in mid-line" with scenarios {
  (text, message) = each(
    ("nop\rmov\r", "line 2: unknown instruction mov"),
    ("j later\nlw r1 # a comment that", "line 2: expected lw x, n(y)"),
    ("a: a:", "line 1: a is already defined on line 1"),
    ("li r1, 32768 ", "line 1: 32768 isn't between -32768 and 32767"),
    ("a: .data ", "line 1: a .data line can't have a label"),
    ("a:\r.data ", "line 2: a .data line can't follow a label (a on line 1)"),
    (".data 65536:", "line 1: 65536 isn't between 0 and 65535"),
    (".data 65535: 1, 2,", "line 1: word 65536 is outside memory"),
    (".data 1: 0\r.data 0: 0, 0 ", "line 2: word 1 is already given on line 1"),
    ("\u{feff}\u{feff}", "line 1: expected only printable ASCII outside a comment"),
  )
  with_no_file(() => { expect result_of(pipe("--asm", text)) == refusal(message) })
}
