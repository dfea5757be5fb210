// The part of a message that a list of conversations has room for.
import unicode

const length = 80

// Returns the start of the text, or none if all of it fits.
pub fn cut(text: Str) -> Str? {
  start = unicode.first_graphemes(text, length)
  if start.size < text.size { start } else { none }
}
