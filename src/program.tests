test "each four bytes are an instruction" {
  expect from_bytes([0x20, 0x10, 0x01, 0x02, 0, 0, 0, 0]).map(each => "{each}")
    == ["addi r1, r0, 258", "nop"]
}

test "a failure says what's wrong, and where" {
  expect from_bytes([]) fails :empty
  expect from_bytes([0, 0, 0, 0, 0]) fails :cut_short(5)
  expect from_bytes([0, 0, 0, 0, 0xee, 0, 0, 1]) fails :bad_instruction(
    1,
    0xee000001,
    :unknown_opcode,
  )
  expect from_bytes([0, 0, 0, 1]) fails :bad_instruction(0, 1, :stray_bits)
}

test "the longest program is accepted, and a longer one isn't" {
  expect from_bytes(List.filled(4 * 65_535, u8(0))).size == 65_535
  expect from_bytes(List.filled(4 * 65_536, u8(0))) fails :too_long
}
