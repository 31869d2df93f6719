// Which options go together, and the rows that --from and --to show.
import server/scenarios { CommandResult, run_command }
import ../main { with_file, with_no_file, with_program }
import ../printout { read_chart }

const fibonacci: [u8] = embed "../../examples/fibonacci.hex"

test "--asm is refused with --hex" with scenarios {
  with_file("add: nop", () => {
    result = run_command("in --asm --hex")
    expect result.exit_code == 2 and result.stdout == ""
    expect result.stderr.contains("give --asm or --hex, but not both")
  })
}

test "--list is refused with the options of a run" with scenarios {
  with_program([0], () => {
    result = run_command("in --list {each("--totals", "--from 1", "--to 9", "--max-cycles 9")}")
    expect result.exit_code == 2 and result.stdout == ""
    expect result.stderr.contains("--list has no run for --totals, --from, --to or --max-cycles")
  })
}

test "options that make no sense are refused" with scenarios {
  with_program([0], () => {
    result =
      run_command("in {each("--from 0", "--max-cycles 0", "--from 3 --to 2", "--totals --to 2")}")
    expect result.exit_code == 2 and result.stdout == ""
  })
}

test "a part of the chart is the same as in the whole, and so are the totals" with scenarios {
  (from, to) = each((1, 1), (2, 7), (8, 8), (11, 14), (60, 1000), (1000, 1001))
  with_no_file(() => {
    whole = run_command("- --hex", input: fibonacci).stdout
    (chart, some(rest)) = whole.cut_text("\n\n") else panic("there's no chart")
    heading = chart.lines()[0]
    lines =
      read_chart(chart).filter(row => from <= row.number <= to).flat_map(row => copy row.lines)
    stdout = if lines.is_empty() { "{rest}" } else { "{heading}\n{lines.join("\n")}\n\n{rest}" }
    expect run_command("- --hex --from {from} --to {to}", input: fibonacci)
      == CommandResult { stdout }
  })
}

test "--to can be the first cycle" with scenarios {
  with_program([0], () => {
    expect run_command("in --to 1") == run_command("in --from 1 --to 1")
  })
}
