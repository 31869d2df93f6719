// Hex, and what it shares with assembly: line endings, comments, the byte-order mark and pipes.
import server/scenarios { run_command }
import ../main { pipe, refusal, refusal_of_bytes, result_of, with_file, with_no_file }
import ../samples

const fibonacci: [u8] = embed "../../examples/fibonacci.hex"
const hazards: [u8] = embed "../../examples/hazards.hex"
const hazards_in_assembly: [u8] = embed "../../examples/hazards.s"

test "a program can be written in hex" with scenarios {
  with_no_file(() => {
    stdout = run_command("- --hex --totals", input: fibonacci).stdout
    expect stdout.contains("  [7] = 13\n  [8] = 21\n  [9] = 34\n")
    expect stdout.lines().any(line => line.words().list() == ["stalls", "8"])
  })
}

test "a lone CR ends a comment" with scenarios {
  bytes = samples.bytes_of([0x20_10_0005, 0x20_21_0001])
  with_file("20 10 0005 # r1 = 5\r20 21 0001 # r2 = r1 + 1\r", () => {
    expect run_command("in --hex") == run_command("-", input: bytes)
  })
}

test "CR LF counts as one line ending, and LF CR as two" with scenarios {
  with_no_file(() => {
    expect run_command("- --hex", input: "# one\r\n20 10 0005\r# three\n\r20 2g 0001\n")
      == refusal("line 5 has something other than pairs of hex digits")
  })
}

test "hex may begin with a byte-order mark" with scenarios {
  bytes = samples.bytes_of([0x30_10_0000, 0x20_21_0007])
  with_file("\u{feff}# a load, then its use\r\n30 10 0000\r\n20 21 0007\r\n", () => {
    expect run_command("in --hex") == run_command("-", input: bytes)
  })
}

test "a byte-order mark isn't skipped later on, or without --hex" with scenarios {
  with_file("\u{feff}20 10 0005 # \u{feff}\n\u{feff}20 21 0001\n", () => {
    expect run_command("in --hex") == refusal("line 2 has something other than pairs of hex digits")
    expect run_command("-", input: [0xef, 0xbb, 0xbf, 0x20, 0x10, 0x01, 0x01])
      == refusal_of_bytes("each instruction takes 4 bytes, but the program has 7")
  })
}

test "the answer is the same however the text was saved, from a file or a pipe" with scenarios {
  // The example runs to its end, or to a fault, or has a mistake on its last line.
  (option, last, exit_code) = each(
    ("--hex", "", 0),
    ("--hex", "30 10 ffff\n", 1),
    ("--hex", "20 1\n", 2),
    ("--asm", "", 0),
    ("--asm", "lw r1, -1(r0)\n", 1),
    ("--asm", "j nowhere\n", 2),
    ("--asm", ".data 3: 1, -2, 3\n", 0),
  )
  text = concat([if option == "--hex" { hazards } else { hazards_in_assembly }, last])
  saved = concat([each("", "\u{feff}"), text.replace("\n", each("\n", "\r\n", "\r"))])
  with_file(saved, () => {
    expected = run_command("- {option}", input: text)
    expect expected.exit_code == exit_code
    expect run_command("in {option}") == expected

    command = pipe(option, saved)
    command.close_input()
    expect result_of(command) == expected
  })
}

test "a mistake in hex is refused while the pipe is open, even in the first three bytes"
    with scenarios {
  text: List<u8> =
    each(['g'], ['0', '\r'], [0xef, '0'], [0xef, 0xbb, '#'], [0xef, 0xbb, 0xbf, 0xef])
  with_no_file(() => {
    expect result_of(pipe("--hex", text))
      == refusal("line 1 has something other than pairs of hex digits")
  })
}

test "UTF-16 is refused by its first two bytes, with what to do about it" with scenarios {
  text: List<u8> = each([0xff, 0xfe, '2', 0, '0', 0], [0xfe, 0xff, 0, '2', 0, '0'])
  with_file(text, () => {
    expected = refusal("the file is UTF-16, so save it as UTF-8")
    option = each("--hex", "--asm")
    expect run_command("in {option}") == expected
    expect result_of(pipe(option, text[..2])) == expected
    expect run_command("in")
      == refusal_of_bytes("each instruction takes 4 bytes, but the program has 6")
  })
}
