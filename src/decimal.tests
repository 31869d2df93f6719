fn expect_written(value: Word) {
  var out = [u8('x'); 1 + room]
  end = write(value, edit out, 1)
  expect out[..end] == "x{value}".bytes
}

test "any word is written as the library writes it" (value: Word) { expect_written(value) }

test "each lane can hold any four digits" {
  for digits in 0..10_000 { expect_written(Word(digits * 10_000 + 9_999 - digits)) }
}

test "numbers where the length changes, and the largest" {
  power = Word(10.pow(each(0..10)))
  for value in [power - 1, power, -power, 1 - power, Word.min_value(), Word.max_value()] {
    expect_written(value)
  }
}
