import ./pipeline { Pipeline }
import ./program
import ./samples

fn without_value(forward: Forward?) -> Forward? {
  forward.map(each => Forward { ..each, value: 0 })
}

test "a window foretells the pipeline's next cycle, and its machine has the values" (seed: u64) {
  instructions = program.from_bytes(samples.repeating_program(seed))
  var pipeline = Pipeline(instructions, machine.blank_memory())
  for _ in 0..60 {
    (window, registers) = (pipeline.window(), pipeline.machine().registers)
    var cycle = pipeline.tick()
    if cycle.upset is some(:halt | :fault(_)) { return }
    for each in cycle.forwards() {
      if each is some(forward) { expect forward.value == registers[forward.register] }
    }

    cycle.left = without_value(cycle.left)
    cycle.right = without_value(cycle.right)
    cycle.stored = without_value(cycle.stored)
    target: Address? = if cycle.upset is some(:jump(address)) { address } else { none }
    expect window.cycle(instructions, target) == cycle
    expect window.after(instructions, target) == pipeline.window()
  }
}
