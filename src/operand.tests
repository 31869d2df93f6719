fn as_offset(word: Str) -> Int? { number_in(word, instruction.limits_of(:load)) }

test as_offset {
  "010"     => 10
  "-0"      => 0
  "32767"   => 32_767
  "-32768"  => -32_768
  "0X7fFF"  => 32_767
  "-0x8000" => -32_768
  "0x0010"  => 16
}

test "leading zeros don't make a number too large" {
  expect as_offset("{each("0", "0x")}{"0".repeat(60)}7") == 7
}

test "other words aren't numbers" {
  word = each("-", "0x", "-0x", "+1", "--1", "0x-1", "1f", "0xg", "0b1", "00x1", "1_0", "1.0", "x1")
  expect as_offset(word) is none
}

test "a number that doesn't fit is refused, even if its low bits would" {
  word = each("32768", "-32769", "0xffff", "65536", "0x100000001", "-18446744073709551617")
  message = "{as_offset(word) else 0}" catch e { "{e}" }
  expect message == "{word} isn't between -32768 and 32767"
}

test register_in {
  "r0"  => 0
  "R15" => 15
  "r01" => 1
  "r"   => none
  "r1a" => none
  "r-1" => none
  "1"   => none
}

test "there are only 16 registers" {
  word = each("r16", "R256", "r18446744073709551617")
  expect register_in(word) fails Misfit.register(_)
  expect not is_label(word)
}

test is_label {
  "loop_2" => true
  "_"      => true
  "add"    => true
  "r"      => true
  "r1a"    => true
  "R1"     => false
  "2nd"    => false
  "a-b"    => false
  ".text"  => false
}
