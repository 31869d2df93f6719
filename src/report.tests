test "each total is printed on its own line" {
  totals = Totals {
    cycles: 1_022,
    completed: 1,
    empty: [4, 7, 1_000, 10],
    forwarded: [200, 30, 5],
    stalls: 8,
    discarded: 1_002,
  }

  expect summary(totals) == """
    cycles, by what was in write-back           1,022
      an instruction                                1
      (start) no instruction had come that far      4
      (stall) an instruction waited for a load      7
      (discard) an instruction was thrown away  1,000
      (end) fetch was past the last instruction    10
    cycles per instruction                    1022.00
    forwarded operands                            235
      memory to execute                           200
      write-back to execute                        30
      write-back to memory                          5
    stalls                                          8
    discarded instructions                      1,002

    """
}

fn cycles_per_instruction_in(cycles: Int, completed: Int) -> Text {
  lines = summary(Totals { cycles, completed })
  line = lines.lines().first_where(each => each.starts_with("cycles per instruction"))
    else panic("the totals have no such line")
  line.trim_prefix("cycles per instruction").trim()
}

// The last five have more digits than a float holds.
test cycles_per_instruction_in {
  49, 40   => "1.23"
  51, 40   => "1.28"
  804, 800 => "1.01"
  399, 200 => "2.00"
  4, 3     => "1.33"
  5, 3     => "1.67"
  5_100_000_000_000_000_000, 4_000_000_000_000_000_000 => "1.28"
  5_099_999_999_999_999_999, 4_000_000_000_000_000_000 => "1.27"
  4_900_000_000_000_000_000, 4_000_000_000_000_000_000 => "1.23"
  4_899_999_999_999_999_999, 4_000_000_000_000_000_000 => "1.22"
  9_223_372_036_854_775_807, 9_223_372_036_854_775_803 => "1.00"
}
