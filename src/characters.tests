// Helpers for the tests that try every Unicode character of some kind.
import unicode

pub fn chars_where(is_wanted: fn(Char) -> Bool) -> List<Char> {
  var found = List<Char>()
  for code in 0..=0x10ffff {
    if Char.of(u32(code)) is some(c) and is_wanted(c) { found.push(c) }
  }

  found
}

// Takes the name of a property, such as "Emoji", or of a category, such as "Cf".
pub fn chars_with(property: Str) -> List<Char> {
  ranges = unicode.property_ranges(property) else unicode.category_ranges(property)
  var chars = List<Char>()
  for range in (ranges else panic("it's a property or a category")).chunks(2) {
    for code in range[0]..=range[1] {
      chars.push(Char.of(u32(code)) else panic("it's a character"))
    }
  }

  chars
}
