test "rows are numbered in a column of any width" {
  width = each(5..=19)
  first = each(199, 10.pow(width - 1) - 2, 9 * 10.pow(width - 1) + 99)
  row = "{" ".repeat(width)}  (end)\n"
  text = concat([row, " ".repeat(chunk_size)])
  piece = Piece { start: 0, size: u16(row.size), row_count: 1, row_starts: [0; max_passage_rows] }
  var sheet = Sheet(), cursor = Cursor {}, expected = ""
  for number in first..first + 3 {
    cursor = sheet.add_piece(text, piece, cursor)
    expected.add("{"{number}".pad_start(width)}  (end)\n")
  }

  sheet.number(cursor, first, width)
  expect sheet.text(cursor) == expected.bytes
}
