// Whether a reader would see anything in some text.
import unicode

pub fn looks_empty(text: Str) -> Bool { text.chars.all(is_unseen) }

fn is_unseen(c: Char) -> Bool {
  c.is_space()
    or unicode.category(c) is :format
    or unicode.is_default_ignorable(c)
    or c is '\u{2800}' | '\u{1d159}'  // Braille's blank cell, and music's null notehead
}
