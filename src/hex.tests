test "spaces, comments and line endings are skipped" {
  expect to_bytes("# a title\r\n\r\n20 1F\t00aB  # 0: addi\n01#x") == [0x20, 0x1f, 0x00, 0xab, 0x01]
  expect to_bytes("").is_empty()
}

test "a mistake is reported with its line" {
  expect to_bytes("00\n\n{each("0", "0 0", "0x10", "gg", "é")}") fails NotHex { line: 3 }
}

test "any bytes read back" (bytes: List<u8>) { expect to_bytes(codec.hex(bytes)) == bytes }
