fn parsed(line: Str) -> Statement {
  (name, operands) = line.cut(' ')
  var splitter = tokens.Splitter(), parser = Parser(name), statement: Statement? = none
  splitter.add("{operands else ""}\n", (token, _) => { statement = parser.add(token) })
  statement else panic("the line's end didn't finish the statement")
}

fn word_of(line: Str) -> u32 { instruction.encode(parsed(line).fields) }

// The instruction as the chart shows it, or else the mistake.
fn shown(line: Str) -> Text {
  "{instruction.decode(word_of(line))}" catch e { "{e}" }
}

test "any instruction, typed as the chart shows it, is that very instruction" (operands: u32) {
  opcode = u32(each(Op.all).opcode) << 24
  for used_bits in [0xff_ffff, 0xff_000f, 0xf0_ffff, 0xf0_0000, 0] {
    word = opcode | (operands & u32(used_bits))
    original = instruction.decode(word) catch _ { continue }
    expect word_of("{original}") == word
  }
}

test shown {
  "LI R1,0X7fFF"             => "addi r1, r0, 32767"
  "mv r3 , r1"               => "addi r3, r1, 0"
  "j 65535"                  => "jal r0, 65535"
  "bgt r1, r2, 3"            => "blt r2, r1, 3"
  "lw r4,(r3)"               => "lw r4, 0(r3)"
  "sw r4,\t-0x8000 ( r15 ) " => "sw r4, -32768(r15)"
  "MOV r1, r2"               => "unknown instruction MOV"
  "li r2, 0xffff"            => "0xffff isn't between -32768 and 32767"
  "lw r2, 32768(r0)"         => "32768 isn't between -32768 and 32767"
  "beq r1, r2, -1"           => "-1 isn't between 0 and 65535"
  "j 65536"                  => "65536 isn't between 0 and 65535"
  "jr r16"                   => "r16 isn't between r0 and r15"
  "nop r1"                   => "expected nop"
  "ADD r1, r2, 3"            => "expected add x, y, z"
  "addi r1, r2, r3"          => "expected addi x, y, n"
  "li r1, (5"                => "expected li x, n"
  "li r1, - 5"               => "expected li x, n"
  "mv r1, r2, 0"             => "expected mv x, y"
  "bgt r1 r2, 3"             => "expected bgt x, y, t"
  "jal 3"                    => "expected jal x, t"
  "j r1"                     => "expected j t"
  "jr loop"                  => "expected jr x"
}

test "a load needs all of its parts but the offset" {
  operands = each("", "r1", "r1, 4", "r1, r2", "r1, 4(r2", "r1, ()", "r1, ((r2)", "r1, 4(r2),")
  expect shown("lw {operands}") == "expected lw x, n(y)"
}

test "a label may be a target or the number in addi, but not an offset" {
  line = each("addi r1, r2, Next", "li r1, Next", "bgt r1, r2, Next", "jal r1, Next", "j Next")
  expect parsed(line).label == "Next"
  expect shown("sw r1, Next(r2)") == "expected sw x, n(y)"
}
