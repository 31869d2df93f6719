// Input that isn't a program, and the advice that it gets.
import server/scenarios { run_command }
import ../main { refusal, refusal_of_bytes, with_file, with_program }

test "what isn't a program is refused" with scenarios {
  with_program([0x00_00_0000, 0xee_00_0000], () => {
    expect run_command("in") == refusal_of_bytes("instruction 1 (ee000000) has an unknown opcode")
    expect run_command("-", input: "abcde")
      == refusal_of_bytes("each instruction takes 4 bytes, but the program has 5")
    expect run_command("- --hex", input: "00 00 0000\nnop")
      == refusal("line 2 has something other than pairs of hex digits")
    expect run_command("x") == refusal(`"x": no such file or folder`)
  })
}

test "an instruction with stray bits is refused, even if it's never reached" with scenarios {
  with_file("01 00 0000\n10 12 0013  # never reached\n", () => {
    expect run_command("--hex in")
      == refusal("instruction 1 (10120013) has bits set that it doesn't use")
  })
}

test "only input that's read as plain bytes gets advice about text" with scenarios {
  with_file("a".repeat(4 * 65_535 + 1), () => {
    expect run_command("in") == refusal_of_bytes("a program can have at most 65,535 instructions")
    expect run_command("-", input: "addi r1, r0, 21\n")
      == refusal_of_bytes("instruction 0 (61646469) has an unknown opcode")
    expect run_command("- --hex", input: "61646469")
      == refusal("instruction 0 (61646469) has an unknown opcode")
  })
}

test "a program with no instructions is refused" with scenarios {
  with_file("\u{feff}# to do\r\n \t\r\n# 20 10 0005", () => {
    expect run_command("-", input: "") == refusal("the program has no instructions")
    expect run_command("in --hex --totals") == refusal("the program has no instructions")
    expect run_command("in --asm") == refusal("the program has no instructions")
  })
}
