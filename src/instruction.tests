fn shown(word: u32) -> Text { "{decode(word)}" }

test shown {
  0x00_00_0000 => "nop"
  0x10_12_0003 => "add r1, r2, r3"
  0x11_fe_000d => "sub r15, r14, r13"
  0x12_12_0003 => "mul r1, r2, r3"
  0x13_12_0003 => "and r1, r2, r3"
  0x14_12_0003 => "or r1, r2, r3"
  0x15_12_0003 => "xor r1, r2, r3"
  0x16_12_0003 => "shl r1, r2, r3"
  0x17_12_0003 => "shr r1, r2, r3"
  0x20_10_7fff => "addi r1, r0, 32767"
  0x20_10_8000 => "addi r1, r0, -32768"
  0x30_12_0004 => "lw r1, 4(r2)"
  0x31_12_ffff => "sw r1, -1(r2)"
  0x01_00_0000 => "halt"
  0x40_12_0003 => "beq r1, r2, 3"
  0x41_12_ffff => "bne r1, r2, 65535"
  0x42_12_0000 => "blt r1, r2, 0"
  0x50_f0_0009 => "jal r15, 9"
  0x51_f0_0000 => "jr r15"
}

test "an unknown opcode is refused" {
  expect decode(each(0x02_00_0000, 0x18_00_0000, 0xff_00_0000)) fails :unknown_opcode
}

test "every bit either changes the instruction or is refused" {
  word = u32(each(Op.all).opcode) << 24
  flipped = word | (u32(1) << each(0..24))
  text = shown(flipped) catch e { "{e}" }
  expect text != shown(word)
}

test encode {
  Fields { op: :halt }                                   => 0x01_00_0000
  Fields { op: :subtract, x: 15, y: 14, z: 13 }          => 0x11_fe_000d
  Fields { op: :add_number, x: 1, number: 32_767 }       => 0x20_10_7fff
  Fields { op: :load, x: 1, y: 2, number: -32_768 }      => 0x30_12_8000
  Fields { op: :store, x: 1, y: 2, number: -1 }          => 0x31_12_ffff
  Fields { op: :if_unequal, x: 1, y: 2, number: 65_535 } => 0x41_12_ffff
  Fields { op: :jump_back, x: 15 }                       => 0x51_f0_0000
}
