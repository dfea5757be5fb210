// The start of a message, which is shown where there's no room for all of it.
import unicode

// A length is in characters, as a reader would count them.
pub table Excerpt | length: Size {
  preview         | 80
  quote           | 60
}

// Returns the start of the text, or none if all of it fits.
pub fn Excerpt.cut(self, text: Str) -> Str? {
  start = unicode.first_graphemes(text, @length)
  if start.size < text.size { start } else { none }
}

// Returns as much of the text as fits.
pub fn Excerpt.take_from(self, text: Str) -> Text { @cut(text) else text }
