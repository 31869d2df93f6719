// The byte-order mark that a text may begin with, which is EF BB BF in UTF-8, and FF FE or FE FF in
// UTF-16.

pub type Utf16 {}

Utf16 is Shown {
  fn text(self) -> Text { "the file is UTF-16, so save it as UTF-8" }
}

// The text begins with only a part of a mark.
pub type Broken {}

// How far the text has got through its mark.
pub type Progress = unread | in_mark(previous: u8) | past_mark

// Returns how many bytes of this piece of the text belong to the mark.
pub fn Progress.read_mark(edit self, text: [u8]) -> Size {
  for at, char in text {
    self = match (self, char) {
      (:unread, 0xef | 0xfe | 0xff) | (:in_mark(0xef), 0xbb) => :in_mark(char)
      (:in_mark(0xbb), 0xbf) => :past_mark
      (:in_mark(0xff), 0xfe) | (:in_mark(0xfe), 0xff) => fail Utf16 {}
      (:in_mark(_), _) => fail Broken {}
      (:unread | :past_mark, _) => {
        self = :past_mark
        return at
      }
    }
  }

  text.size
}

// The text has ended, which it mustn't do inside its mark.
pub fn Progress.finish(self) {
  if self is :in_mark(_) { fail Broken {} }
}
