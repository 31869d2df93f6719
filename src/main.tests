// These tests run the real main on a simulated machine.
import server/scenarios { CommandResult, run_command, write_file }

// Runs a test's commands on a machine whose file `in` has these instructions.
fn with_program(words: [u32], scene: fn()) {
  bytes = words.flat_map(word => copy word.be_bytes()[..])
  scenarios.run(main, autostart: false, files: [("in", bytes)], scene)
}

fn refusal(message: Str) -> CommandResult {
  CommandResult { exit_code: 2, stderr: "pipeline: {message}\n" }
}

test "a program is listed" with scenarios {
  with_program([0x20_10_0005, 0x10_21_0001], () => {
    expect run_command("in") == CommandResult { stdout: "0 addi r1, r0, 5\n1 add r2, r1, r1\n" }
  })
}

test "what isn't a program is refused" with scenarios {
  with_program([0x00_00_0000, 0xee_00_0000], () => {
    expect run_command("in") == refusal("instruction 1 (ee000000) has an unknown opcode")
    expect run_command("-", input: "abcde")
      == refusal("each instruction takes 4 bytes, but the program has 5")
    expect run_command("x") == refusal(`"x": no such file or folder`)
  })
}
