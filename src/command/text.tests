// Hex, and what it shares with assembly: line endings, comments, the byte-order mark and pipes.
import server/scenarios { CommandResult, run_command }
import ../main { pipe, refusal, refusal_of_bytes, result_of, with_file, with_no_file }
import ../samples
import ../totals_table { TotalsTable }

const fibonacci: [u8] = embed "../../examples/fibonacci.hex"
const hazards: [u8] = embed "../../examples/hazards.hex"
const hazards_in_assembly: [u8] = embed "../../examples/hazards.s"

test "a program can be written in hex" with scenarios {
  with_no_file(() => {
    stdout = run_command("- --hex --totals", input: fibonacci).stdout
    expect stdout.contains("  [7] = 13\n  [8] = 21\n  [9] = 34\n")
    expect stdout.lines().any(line => line.words().list() == ["stalls", "8"])
  })
}

test "a little hex is a program as plain bytes, and runs as that without --hex" with scenarios {
  with_file("10320001", () => {
    totals = TotalsTable { cycles: 6, completed: 2, cycles_per_instruction: "3.00" }

    stdout = """
      cycle  fetch               decode      execute     memory      write-back
          1  0 sw r3, 13106(r0)  (start)     (start)     (start)     (start)
          2  1 lw r3, 12337(r0)  0 sw        (start)     (start)     (start)
          3  (end)               1 lw        0 sw        (start)     (start)
          4  (end)               (end)       1 lw        0 sw        (start)
          5  (end)               (end)       (end)       1 lw        0 sw
          6  (end)               (end)       (end)       (end)       1 lw

      {totals}

      registers: all zero
      memory: all zero

      """

    expect run_command("in") == CommandResult { stdout }
  })
}

test "a lone CR ends a comment" with scenarios {
  bytes = samples.bytes_of([0x20_10_0005, 0x20_21_0001])
  with_file("20 10 0005 # r1 = 5\r20 21 0001 # r2 = r1 + 1\r", () => {
    expect run_command("in --hex") == run_command("-", input: bytes)
  })
}

test "CR LF counts as one line ending, and LF CR as two" with scenarios {
  with_no_file(() => {
    expect run_command("- --hex", input: "# one\r\n20 10 0005\r# three\n\r20 2g 0001\n")
      == refusal("line 5 has something other than pairs of hex digits")
  })
}

test "a form feed is a space in hex, but only a comment may have one in assembly" with scenarios {
  with_no_file(() => {
    stdout = "20 10 0005  # 0  addi r1, r0, 5\n10 21 0001  # 1  add r2, r1, r1\n"
    expect run_command("--hex --list -", input: "20\u{c}10\t0005\r\n\u{c}# \u{c} é\r10 21 0001")
      == CommandResult { stdout }
    expect run_command("--asm -", input: "li r1, 5\r\n# \u{c} é\r\u{c}add r2, r1, r1\n")
      == refusal("line 3: expected only printable ASCII outside a comment")
  })
}

test "hex may begin with a byte-order mark" with scenarios {
  bytes = samples.bytes_of([0x30_10_0000, 0x20_21_0007])
  with_file("\u{feff}# a load, then its use\r\n30 10 0000\r\n20 21 0007\r\n", () => {
    expect run_command("in --hex") == run_command("-", input: bytes)
  })
}

test "a byte-order mark isn't skipped later on, or without --hex" with scenarios {
  with_file("\u{feff}20 10 0005 # \u{feff}\n\u{feff}20 21 0001\n", () => {
    expect run_command("in --hex") == refusal("line 2 has something other than pairs of hex digits")
    expect run_command("-", input: [0xef, 0xbb, 0xbf, 0x20, 0x10, 0x01, 0x01])
      == refusal_of_bytes("each instruction takes 4 bytes, but the program has 7")
  })
}

test "the answer is the same however the text was saved, from a file or a pipe" with scenarios {
  // The example runs to its end, or to a fault, or has a mistake on its last line.
  (option, last, exit_code) = each(
    ("--hex", "", 0),
    ("--hex", "30 10 ffff\n", 1),
    ("--hex", "20 1\n", 2),
    ("--asm", "", 0),
    ("--asm", "lw r1, -1(r0)\n", 1),
    ("--asm", "j nowhere\n", 2),
    ("--asm", ".data 3: 1, -2, 3\n", 0),
  )
  text = concat([if option == "--hex" { hazards } else { hazards_in_assembly }, last])
  saved = concat([each("", "\u{feff}"), text.replace("\n", each("\n", "\r\n", "\r"))])
  with_file(saved, () => {
    expected = run_command("- {option}", input: text)
    expect expected.exit_code == exit_code
    expect run_command("in {option}") == expected

    command = pipe(option, saved)
    command.close_input()
    expect result_of(command) == expected
  })
}

test "a mistake in hex is refused while the pipe is open, even in the first three bytes"
    with scenarios {
  text: List<u8> =
    each(['g'], ['0', '\r'], [0xef, '0'], [0xef, 0xbb, '#'], [0xef, 0xbb, 0xbf, 0xef])
  with_no_file(() => {
    expect result_of(pipe("--hex", text))
      == refusal("line 1 has something other than pairs of hex digits")
  })
}

test "UTF-16 is refused by its first two bytes, with what to do about it" with scenarios {
  text: List<u8> = each([0xff, 0xfe, '2', 0, '0', 0], [0xfe, 0xff, 0, '2', 0, '0'])
  with_file(text, () => {
    expected = refusal("the file is UTF-16, so save it as UTF-8")
    option = each("--hex", "--asm")
    expect run_command("in {option}") == expected
    expect result_of(pipe(option, text[..2])) == expected
    expect run_command("in")
      == refusal_of_bytes("each instruction takes 4 bytes, but the program has 6")
  })
}
