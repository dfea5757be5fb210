// What a message's text may contain. Some characters could make a screen show other wording than
// was screened. Nobody may write the worst of those, and an adviser may write none.
import error
import unicode
import ./blank

// What either side may write. Anything else gets 400 as the request is read.
pub type MessageText = Text
  where not blank.looks_empty(it) and it.char_count() <= 4_000 and not it.chars.any(is_forbidden),
    "needs 1 to 4,000 characters, with no control characters, fillers or direction overrides"

// An adviser's text has this test too. A client's isn't screened, so it has nothing to get around.
pub fn check_advisers(text: Str) {
  error.check(
    not text.chars.any(is_direction_control),
    "An adviser's text can't have direction controls.",
  )
}

fn is_forbidden(c: Char) -> Bool {
  is_direction_override(c)
    or is_filler(c)
    or (c is not '\t' | '\n' | '\r' and unicode.category(c) is :control)
}

// Hangul's fillers are drawn as a space on some screens, and as nothing on others.
fn is_filler(c: Char) -> Bool { c is '\u{115f}' | '\u{1160}' | '\u{3164}' | '\u{ffa0}' }

// These are invisible, and can change the order in which a screen shows letters or words.
fn is_direction_control(c: Char) -> Bool {
  is_direction_override(c)
    or c is '\u{61c}' | '\u{200e}' | '\u{200f}' | '\u{202a}'..='\u{202c}' | '\u{2066}'..='\u{2069}'
}

// These two controls can reverse all the letters after them.
fn is_direction_override(c: Char) -> Bool { c is '\u{202d}' | '\u{202e}' }
