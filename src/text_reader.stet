// Reads what hex and assembly have in common: lines, comments and the byte-order mark.
import ./mark

// What's outside the comments. A line's characters may come in several parts, cut anywhere. `end`
// comes at a line's ending, and also where a comment begins, so that nothing has to wait for the
// comment's end.
pub type Content = chars([u8]) | end

const line_endings = ascii_set("\n\r")
const content_endings = ascii_set("\n\r#")

type Context = in_content | in_comment | after_cr

// Takes the text a piece at a time, and keeps none of it. A line ends at LF, CR LF or a lone CR,
// and # begins a comment. UTF-8's byte-order mark may come first.
pub type TextReader {
  pub readonly line: Int = 1,
  mark_progress: mark.Progress = :unread,
  context: Context = :in_content,
}

pub fn TextReader.new() -> TextReader { TextReader {} }

// Passes on the content, with its line. After a failure, `line` is where that happened.
pub fn TextReader.add<E>(edit self, text: [u8], accept: fn(Content, Int) fails E) {
  var at = @mark_progress.read_mark(text)
  while at < text.size {
    char = text[at]
    if char is '\n' | '\r' {
      @end_line(char, accept)
      at += 1
    } else if @context == :in_comment {
      at += size_before(line_endings, text[at..])
    } else if char == '#' {
      accept(:end, @line)
      @context = :in_comment
      at += 1
    } else {
      chars = text[at..at + size_before(content_endings, text[at..])]
      accept(:chars(chars), @line)
      @context = :in_content
      at += chars.size
    }
  }
}

inline fn size_before(endings: AsciiSet, text: [u8]) -> Size {
  text.find_in(endings) else text.size
}

inline fn TextReader.end_line<E>(edit self, ending: u8, accept: fn(Content, Int) fails E) {
  // The LF of a CR LF ends no line of its own.
  if ending == '\r' or @context != :after_cr {
    accept(:end, @line)
    @line += 1
  }

  @context = if ending == '\r' { :after_cr } else { :in_content }
}

// Ends the last line, which needs no ending of its own.
pub fn TextReader.finish<E>(self, accept: fn(Content, Int) fails E) {
  @mark_progress.finish()
  accept(:end, @line)
}
