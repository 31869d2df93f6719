// These tests run the real main on a simulated machine.
import server/scenarios { CommandResult, run_command }
import ./samples

// Runs a test's commands on a machine whose file `in` has these instructions.
fn with_program(words: [u32], scene: fn()) {
  scenarios.run(main, autostart: false, files: [("in", samples.bytes_of(words))], scene)
}

fn refusal(message: Str) -> CommandResult {
  CommandResult { exit_code: 2, stderr: "pipeline: {message}\n" }
}

test "a program's final registers and memory are printed" with scenarios {
  with_program([0x20_10_0005, 0x10_21_0001, 0x31_21_0003], () => {
    expect run_command("in")
      == CommandResult { stdout: "registers:\n  r1 = 5\n  r2 = 10\nmemory:\n  [8] = 10\n" }
  })
}

test "what isn't a program is refused" with scenarios {
  with_program([0x00_00_0000, 0xee_00_0000], () => {
    expect run_command("in") == refusal("instruction 1 (ee000000) has an unknown opcode")
    expect run_command("-", input: "abcde")
      == refusal("each instruction takes 4 bytes, but the program has 5")
    expect run_command("x") == refusal(`"x": no such file or folder`)
  })
}

test "a fault is reported, with the state just before it" with scenarios {
  with_program([0x20_10_ffff, 0x51_10_0000, 0x20_20_0001], () => {
    expect run_command("in") == CommandResult {
      exit_code: 1,
      stdout: "registers:\n  r1 = -1\nmemory: all zero\n",
      stderr: "pipeline: instruction 1 (jr r1) jumps to -1, which is outside the program\n",
    }
  })
}
