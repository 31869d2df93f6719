// Shows an end as the number of its line, in brackets.
fn split(pieces: [[u8]]) -> Text {
  var splitter = Splitter(), tokens = List<Text>()
  for piece in pieces {
    splitter.add(piece, (token, line) => tokens.push(shown(token, line)))
  }

  splitter.finish((token, line) => tokens.push(shown(token, line)))
  tokens.join(" ")
}

fn shown(token: Token, line: Int) -> Text {
  match token {
    :word(word) => word
    :punctuation(char) => "{Char(char)}"
    :end => "[{line}]"
  }
}

test "the tokens and their lines are the same wherever the text is cut" {
  text = "\u{feff}a:lw\tr2 ,-4(r1)\r\nnop# é, b\r\n\n\rhalt".bytes
  cut = each(0..=text.size)
  expect split([text[..cut], text[cut..]])
    == "a : lw r2 , -4 ( r1 ) [1] nop [2] [2] [3] [4] halt [5]"
}

test "a word has at most 64 characters" {
  longest = "a".repeat(64)
  expect split([longest.bytes]) == "{longest} [1]"
  expect split([longest.bytes, ['a']]) fails Unreadable.long_word
}

test "only a comment may have other characters" {
  text: List<u8> =
    each([0], [0x0c], [0x7f], ['a', 0xc3, 0xa9], [0xef], [0xef, 0xbb, '#'], [' ', 0xef, 0xbb, 0xbf])
  expect split([text[..]]) fails Unreadable.bad_character
  expect split([['#'], text[..]]) == "[1] [1]"
}
