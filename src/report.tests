test "each total is printed on its own line" {
  totals = Totals {
    cycles: 1_022,
    completed: 1,
    empty: [4, 7, 1_000, 10],
    forwarded: [200, 30, 5],
    stalls: 8,
    discarded: 1_002,
  }

  expect summary(totals) == """
    cycles, by what was in write-back           1,022
      an instruction                                1
      (start) no instruction had come that far      4
      (stall) an instruction waited for a load      7
      (discard) an instruction was thrown away  1,000
      (end) fetch was past the last instruction    10
    cycles per instruction                    1022.00
    forwarded operands                            235
      memory to execute                           200
      write-back to execute                        30
      write-back to memory                          5
    stalls                                          8
    discarded instructions                      1,002

    """
}
