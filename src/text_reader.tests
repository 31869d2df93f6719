// Shows an end as the number of its line, in brackets.
fn content_of(pieces: [[u8]]) -> Text {
  var reader = TextReader(), text = ""
  for piece in pieces {
    reader.add(piece, (content, line) => text.add(shown(content, line)))
  }

  reader.finish((content, line) => text.add(shown(content, line)))
  text
}

fn shown(content: Content, line: Int) -> Text {
  match content {
    :chars(chars) => chars.utf8_lossy()
    :end => "[{line}]"
  }
}

test "the content and its lines are the same wherever the text is cut" {
  text = "\u{feff}a b\r\nc# é # d\r#\n\n\re".bytes
  cut = each(0..=text.size)
  expect content_of([text[..cut], text[cut..]]) == "a b[1]c[2][2][3][3][4][5]e[6]"
}

test "a part of a byte-order mark is refused, whether or not the text goes on" {
  text: List<u8> = each([0xef], [0xef, 0xbb], [0xff], [0xef, '\n'], [0xef, 0xbb, '#'])
  expect content_of([text[..]]) fails mark.Broken { .. }
}
