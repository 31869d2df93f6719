// Splits assembly into words and punctuation, a piece at a time.
import ./mark

const max_word_size = 64

// A number is a word too. `end` comes at a line's ending, and also where a comment begins, so that
// nothing has to wait for the comment's end.
pub type Token = word(Text) | punctuation(u8) | end

pub type Unreadable = bad_character | long_word

Unreadable is Shown {
  fn text(self) -> Text {
    match self {
      :bad_character => "expected only printable ASCII outside a comment"
      :long_word => "a word or number can have at most {max_word_size} characters"
    }
  }
}

type Place = in_code | in_comment | after_cr

// Line endings, comments and the byte-order mark are as in hex.
pub type Splitter {
  pub readonly line: Int = 1,
  start: mark.Start = :unread,
  place: Place = :in_code,
  word: Text = "",
}
  // However long a line goes on, it holds no more than a word of it.
  claim @word.size <= max_word_size

pub fn Splitter.new() -> Splitter { Splitter {} }

// Passes on each token, with its line, as soon as it's whole. After a failure, `line` is where that
// happened.
pub fn Splitter.add<E>(edit self, text: [u8], accept: fn(Token, Int) fails E) {
  mark_size = @start.read_mark(text) catch mark.Broken(_) { fail Unreadable.bad_character }
  for char in text[mark_size..] {
    match @place {
      :after_cr if char == '\n' => @place = :in_code
      _ if char is '\n' | '\r' => {
        @end_code(accept)
        @line += 1
        @place = if char == '\r' { :after_cr } else { :in_code }
      }
      :in_comment => {}
      :in_code | :after_cr => @add_code(char, accept)
    }
  }
}

fn Splitter.add_code<E>(edit self, char: u8, accept: fn(Token, Int) fails E) {
  @place = if char == '#' { :in_comment } else { :in_code }
  match char {
    '#' => @end_code(accept)
    ' ' | '\t' => @end_word(accept)
    ',' | ':' | '(' | ')' => {
      @end_word(accept)
      accept(:punctuation(char), @line)
    }
    '!'..='~' => {
      if @word.size == max_word_size { fail Unreadable.long_word }
      @word.push(char)
    }
    else => fail Unreadable.bad_character
  }
}

fn Splitter.end_word<E>(edit self, accept: fn(Token, Int) fails E) {
  if not @word.is_empty() { accept(:word(replace(edit @word, "")), @line) }
}

fn Splitter.end_code<E>(edit self, accept: fn(Token, Int) fails E) {
  @end_word(accept)
  accept(:end, @line)
}

pub fn Splitter.finish<E>(edit self, accept: fn(Token, Int) fails E) {
  if @start is :in_mark(_) { fail Unreadable.bad_character }
  @end_code(accept)
}
