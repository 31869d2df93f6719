// Splits assembly into words and punctuation, a piece at a time.
import ./mark
import ./text_reader { Content, TextReader }

const max_word_size = 64

// A number is a word too. `end` comes at a line's ending, and also where a comment begins.
pub type Token = word(Text) | punctuation(u8) | end

pub type Unreadable = bad_character | long_word

Unreadable is Shown {
  fn text(self) -> Text {
    match self {
      :bad_character => "expected only printable ASCII outside a comment"
      :long_word => "a word or number can have at most {max_word_size} characters"
    }
  }
}

// The part of a word that has come so far.
type OpenWord { text: Text = "" }
  // However long a line goes on, it holds no more than a word of it.
  claim @text.size <= max_word_size

inline fn OpenWord.add<E>(edit self, content: Content, line: Int, accept: fn(Token, Int) fails E) {
  match content {
    :chars(chars) => for char in chars { @add_char(char, line, accept) }
    :end => {
      @close(line, accept)
      accept(:end, line)
    }
  }
}

// Only a space or a tab is blank, so a form feed is a mistake.
fn OpenWord.add_char<E>(edit self, char: u8, line: Int, accept: fn(Token, Int) fails E) {
  match char {
    ' ' | '\t' => @close(line, accept)
    ',' | ':' | '(' | ')' => {
      @close(line, accept)
      accept(:punctuation(char), line)
    }
    '!'..='~' => {
      if @text.size == max_word_size { fail Unreadable.long_word }
      @text.push(char)
    }
    else => fail Unreadable.bad_character
  }
}

fn OpenWord.close<E>(edit self, line: Int, accept: fn(Token, Int) fails E) {
  if not @text.is_empty() { accept(:word(replace(edit @text, "")), line) }
}

pub type Splitter { reader: TextReader = TextReader(), word: OpenWord = OpenWord {} }

pub fn Splitter.new() -> Splitter { Splitter {} }

// After a failure, this is where that happened.
pub fn Splitter.line(self) -> Int { @reader.line }

// Passes on each token, with its line, as soon as it's whole.
pub fn Splitter.add<E>(edit self, text: [u8], accept: fn(Token, Int) fails E) {
  @reader.add(text, (content, line) => @word.add(content, line, accept)) catch mark.Broken(_) {
    fail Unreadable.bad_character
  }
}

pub fn Splitter.finish<E>(edit self, accept: fn(Token, Int) fails E) {
  @reader.finish((content, line) => @word.add(content, line, accept)) catch mark.Broken(_) {
    fail Unreadable.bad_character
  }
}
