import ./samples { from_assembly }

// The instructions as the chart shows them, or else the mistake.
fn shown(text: Str) -> Text {
  from_assembly(text).instructions.map(each => "{each}").join("; ") catch e { "{e}" }
}

test shown {
  "a: b :nop\nc:\n\nj a\nj b\nj c" => "nop; jal r0, 0; jal r0, 0; jal r0, 1"
  "j end\nli r1, end\nend:"        => "jal r0, 2; addi r1, r0, 2"
  "add: j Add\nAdd: j add"         => "jal r0, 1; jal r0, 0"
  "nop\nmov r1, r2"                => "line 2: unknown instruction mov"
  "loop\n: nop"                    => "line 1: unknown instruction loop"
  "lw r1,\n4(r2)"                  => "line 1: expected lw x, n(y)"
  "nop\nlw r1, 4(r2"               => "line 2: expected lw x, n(y)"
  "nop end:"                       => "line 1: expected nop"
  "a:: nop"                        => "line 1: expected a label or an instruction"
  "R2: nop"                        => "line 1: R2 can't be a label"
  "\nloop: nop\n\nloop: nop"       => "line 4: loop is already defined on line 2"
  "loop: j loop\nj Loop\nj lopp"   => "line 2: Loop isn't defined"
  "j nowhere\nli r2, 0xffff\nmov"  => "line 2: 0xffff isn't between -32768 and 32767"
  "nop\ré: nop"                    => "line 2: expected only printable ASCII outside a comment"
  "start: # to do\n"               => "the program has no instructions"
}

test "a label is refused in addi if it doesn't fit, but any label can be a target" {
  expect from_assembly("li r1, far\n{"nop\n".repeat(32_766)}far:").instructions[0].number == 32_767
  expect shown("j far\nli r1, far\n{"nop\n".repeat(32_766)}far: j nowhere")
    == "line 2: far isn't between -32768 and 32767, since it stands for 32768"
}

test "the longest program is accepted, and a longer one isn't" {
  longest = "j end\n{"nop\n".repeat(65_534)}end:\n"
  expect from_assembly(longest).instructions[0].number == 65_535
  expect shown("{longest}nop") == "line 65537: a program can have at most 65,535 instructions"
}

test "there are at most 100,000 labels" {
  labels = List.filled_by(100_000, at => "a{at}:\n").join("")
  expect shown("{labels}j a99999") == "jal r0, 0"
  expect shown("{labels}b: nop") == "line 100001: a program can have at most 100,000 labels"
}
