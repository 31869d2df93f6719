// Each line of the text is what follows a `.data`. Returns the words that aren't zero, or else the
// mistake.
fn shown(text: Str) -> Text {
  var splitter = tokens.Splitter(), given = Given(), next: Expected? = :address
  splitter.add("{text.replace("\n", "\n.data ")}\n", (token, line) => {
    if next is some(expected) {
      next = given.add(expected, token, line)
    } else if token is :word(_) {
      next = :address
    }
  }) catch e {
    return "{e}"
  }

  var words = List<Text>()
  for cell, value in given.memory {
    if value != 0 { words.push("[{cell}] = {value}") }
  }

  words.join(", ")
}

test shown {
  "100: 5, -3, 0x10"            => "[100] = 5, [101] = -3, [102] = 16"
  "\t010 :1 ,0,2 # 3, 4"        => "[10] = 1, [12] = 2"
  "-0: -2147483648, 0X7fffffff" => "[0] = -2147483648, [1] = 2147483647"
  "0xffff: 3\n65533: 1, 2"      => "[65533] = 1, [65534] = 2, [65535] = 3"
  "65536: 1"                    => "65536 isn't between 0 and 65535"
  "-1: 1, 2"                    => "-1 isn't between 0 and 65535"
  "0: 0xffffffff"               => "0xffffffff isn't between -2147483648 and 2147483647"
  "0: 2147483648"               => "2147483648 isn't between -2147483648 and 2147483647"
  "0: -2147483649"              => "-2147483649 isn't between -2147483648 and 2147483647"
  "65534: 1, 2, 0"              => "word 65536 is outside memory"
  "7: 1\n101: 0\n99: 1, 2, 0"   => "word 101 is already given on line 2"
  "5: 1, 2, 3\n6: 2, 3"         => "word 6 is already given on line 1"
}

test "a line needs an address, a colon and values, with commas between" {
  text = each("", ":", ": 1", "5", "5 1", "5, 1", "5:", "5:: 1", "5: 1 2", "5: 1,", "5: 1,, 2")
  expect shown(text) == "expected .data address: n, n, ..."
}

test "the address and the values can only be numbers" {
  word = each("loop", "r1", "(1)", "- 1", "+1", "1.5", "0x")
  expect shown(each("{word}: 1", "5: {word}", "5: 1, {word}"))
    == "expected .data address: n, n, ..."
}

test "the mistake that's furthest left is the one that's refused" {
  expect shown("70000: x") == "70000 isn't between 0 and 65535"
  expect shown("65535: 1, 2, x") == "word 65536 is outside memory"
  expect shown("65535: 1, x") == "expected .data address: n, n, ..."
  expect shown("65535: 1\n65535: 1, 2") == "word 65535 is already given on line 1"
  expect shown("0: 1\n0: 0x80000000") == "0x80000000 isn't between -2147483648 and 2147483647"
}
