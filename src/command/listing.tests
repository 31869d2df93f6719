// What --list prints, and what it refuses.
import server/scenarios { CommandResult, run_command }
import ../main { refusal, with_file, with_files }
import ../program
import ../samples

test "--list prints a program as hex, without running it" with scenarios {
  nops = "00000000 ".repeat(8)
  text = "# it never ends\n{nops}\n3021FFFC 50 00 0000\n"
  with_file(samples.from_hex(text), () => {
    stdout = """
      00 00 0000  # 0  nop
      00 00 0000  # 1  nop
      00 00 0000  # 2  nop
      00 00 0000  # 3  nop
      00 00 0000  # 4  nop
      00 00 0000  # 5  nop
      00 00 0000  # 6  nop
      00 00 0000  # 7  nop
      30 21 fffc  # 8  lw r2, -4(r1)
      50 00 0000  # 9  jal r0, 0

      """

    expect run_command("--hex --list -", input: text) == CommandResult { stdout }
    expect run_command("--list in") == CommandResult { stdout }
  })
}

test "a listing of assembly has each label where it stands, and no comments" with scenarios {
  text = "\u{feff}# every form\r\nmain: Start :LI R1,0X7fFF\r\n\tli r2, add\r mv r3 , r1\n\n"
    + "lw r4,(r3)\nsw r4, -0x8000 ( r15 )\naddi r5, r0, 010\nadd:\nAdd: xor r6, r7, r15\n"
    + "bgt r1, r2, Add\njal r15, 65535\njr r2\nhalt # done\n_end:"
  with_file(text, () => {
    stdout = """
      # main:
      # Start:
      20 10 7fff  #  0  addi r1, r0, 32767
      20 20 0006  #  1  addi r2, r0, 6
      20 31 0000  #  2  addi r3, r1, 0
      30 43 0000  #  3  lw r4, 0(r3)
      31 4f 8000  #  4  sw r4, -32768(r15)
      20 50 000a  #  5  addi r5, r0, 10
      # add:
      # Add:
      15 67 000f  #  6  xor r6, r7, r15
      42 21 0006  #  7  blt r2, r1, 6
      50 f0 ffff  #  8  jal r15, 65535
      51 20 0000  #  9  jr r2
      01 00 0000  # 10  halt
      # _end:

      """

    expect run_command("--asm --list in") == CommandResult { stdout }
  })
}

test "a program runs the same as bytes, as assembly and from either's listing" (seed: u64)
    with scenarios {
  bytes = samples.random_program(seed)
  lines = program.from_bytes(bytes).map(each => "{each}\n")
  text = "first:\n{lines.join("")}last:"
  with_files([("in", bytes), ("in.s", text.bytes)], () => {
    expected = run_command("in --max-cycles 40")
    assembled = run_command("in.s --asm --max-cycles 40")
    expect assembled.stdout == expected.stdout and assembled.exit_code == expected.exit_code
    for command in ["in --list", "in.s --asm --list"] {
      expect run_command("- --hex --max-cycles 40", input: run_command(command).stdout) == expected
    }
  })
}

test "--list refuses data, unless the listing would run the same without it" with scenarios {
  with_file(".data 0: 0, 0\nlw r1, 1(r0)\n", () => {
    listed = run_command("--asm --list in")
    expect listed == CommandResult { stdout: "30 10 0001  # 0  lw r1, 1(r0)\n" }
    expect run_command("--hex -", input: listed.stdout) == run_command("--asm in")
    expect run_command("--asm --list -", input: "nop\n.data {each("0: 1", "65534: 0, -1")}")
      == refusal("--list can't show .data, since hex has only instructions")
  })
}

test "--list refuses what a run does" with scenarios {
  with_file(each("", "00", "ee 00 0000", "00 00 0001", "text"), () => {
    command = "in{each("", " --hex", " --asm")}"
    refused = run_command(command)
    expect refused.exit_code == 2
    expect run_command("{command} --list") == refused
  })
}
