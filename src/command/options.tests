// Which options go together, and the rows that --from and --to show.
import server/scenarios { CommandResult, run_command }
import ../main { with_file, with_no_file, with_program }
import ../printout { read_chart }
import ../totals_table { TotalsTable }

const fibonacci: [u8] = embed "../../examples/fibonacci.hex"

test "--asm is refused with --hex" with scenarios {
  with_file("add: nop", () => {
    result = run_command("in --asm --hex")
    expect result.exit_code == 2 and result.stdout == ""
    expect result.stderr.contains("give --asm or --hex, but not both")
  })
}

test "--list is refused with the options of a run" with scenarios {
  with_program([0], () => {
    result = run_command("in --list {each("--totals", "--from 1", "--to 9", "--max-cycles 9")}")
    expect result.exit_code == 2 and result.stdout == ""
    expect result.stderr.contains("--list has no run for --totals, --from, --to or --max-cycles")
  })
}

test "options that make no sense are refused" with scenarios {
  with_program([0], () => {
    result =
      run_command("in {each("--from 0", "--max-cycles 0", "--from 3 --to 2", "--totals --to 2")}")
    expect result.exit_code == 2 and result.stdout == ""
  })
}

test "a part of the chart is the same as in the whole, and so are the totals" with scenarios {
  (from, to) = each((1, 1), (2, 7), (8, 8), (11, 14), (60, 1000), (1000, 1001))
  with_no_file(() => {
    whole = run_command("- --hex", input: fibonacci).stdout
    (chart, some(rest)) = whole.cut_text("\n\n") else panic("there's no chart")
    heading = chart.lines()[0]
    lines =
      read_chart(chart).filter(row => from <= row.number <= to).flat_map(row => copy row.lines)
    stdout = if lines.is_empty() { "{rest}" } else { "{heading}\n{lines.join("\n")}\n\n{rest}" }
    expect run_command("- --hex --from {from} --to {to}", input: fibonacci)
      == CommandResult { stdout }
  })
}

test "a part of the chart has a new heading where its numbers gain a digit" with scenarios {
  with_file("li r1, 30000\na: addi r1, r1, -1\nbne r1, r0, a\nnop\n", () => {
    totals = TotalsTable {
      cycles: 120_004,
      completed: 60_002,
      discard_cycles: 29_999,
      end_cycles: 29_999,
      cycles_per_instruction: "2.00",
      memory_to_execute: 30_001,
      discarded: 29_999,
    }

    stdout = """
      cycle  fetch                 decode      execute     memory      write-back
      99998  1 addi r1, r1, -1     (end)       (discard)   2 bne       1 addi
      99999  2 bne r1, r0, 1       1 addi      (end)       (discard)   2 bne
       cycle  fetch                 decode      execute     memory      write-back
      100000  3 nop                 2 bne       1 addi      (end)       (discard)
      100001  (end)                 3 nop       2 bne       1 addi      (end)       forward r1 = 5000 from 1 addi to 2 bne
                                                                                    discard 3 nop as 2 bne jumps to 1

      {totals}

      registers: all zero
      memory: all zero

      """

    expect run_command("--asm --from 99998 --to 100001 in") == CommandResult { stdout }
  })
}

test "--to can be the first cycle" with scenarios {
  with_program([0], () => {
    expect run_command("in --to 1") == run_command("in --from 1 --to 1")
  })
}
