// Helpers that run the real main on a simulated machine. The tests that use them are in command/,
// which has a file for each subject.
import server/scenarios { CommandResult, HostProcess, start_command }
import ./samples

// Runs a test's commands on a machine that has these files.
pub fn with_files(files: [(Str, [u8])], scene: fn()) {
  scenarios.run(main, autostart: false, files: files, scene)
}

// The file is called `in`.
pub fn with_file(bytes: [u8], scene: fn()) { with_files([("in", bytes)], scene) }

pub fn with_program(words: [u32], scene: fn()) { with_file(samples.bytes_of(words), scene) }

// For commands that read only standard input, or nothing.
pub fn with_no_file(scene: fn()) { with_files([], scene) }

pub fn refusal(message: Str) -> CommandResult {
  CommandResult { exit_code: 2, stderr: "pipeline: {message}\n" }
}

pub fn refusal_of_bytes(message: Str) -> CommandResult {
  refusal("{message}; if it's text, give --asm or --hex")
}

// Gives the command time to read each byte by itself, and leaves its input open.
pub fn pipe(option: Str, text: [u8]) -> HostProcess {
  command = start_command("- {option}")
  for byte in text {
    command.type_bytes([byte])
    scenarios.wait(10ms)
  }

  command
}

pub fn result_of(command: HostProcess) -> CommandResult {
  exit_code = command.wait_for_exit(1s) else panic("the command is still running")
  CommandResult { exit_code, stdout: command.stdout(), stderr: command.stderr() }
}
