// Finds what belongs to a number besides its digits, such as the "-£" and the "," in "-£85,000".
// Whatever might belong to it does, so that a doubtful figure matches no other.
import unicode

// This stands for a currency sign or a number that can't be left as it's written.
pub const stand_in = '¤'

pub fn is_plus_or_minus(c: Char) -> Bool { c is '−' | '˗' | '⁒' | '➖' | '➕' }

// These belong to a number even with a space between, as in "5 %" and "85 000".
fn is_close_kin(c: Char) -> Bool {
  unicode.is_digit(c)
    or unicode.category(c) is :currency_symbol
    or c is '%' | '٪' | '‰' | '؉' | '‱' | '؊'
    or is_plus_or_minus(c)
}

fn is_dash(c: Char) -> Bool { unicode.category(c) is :dash_punctuation }

fn is_sign(c: Char) -> Bool {
  is_close_kin(c) or is_dash(c) or (unicode.category(c) is :math_symbol and c is not '=' | '|')
}

fn is_sign_or_point(c: Char) -> Bool { is_sign(c) or c is '.' | ',' | '·' | '٫' }

// A letter tells "A$5" from "$5", and "year-20%" from "-20%".
fn can_begin(c: Char, next: Char?) -> Bool {
  is_sign_or_point(c) or (c is 'a'..='z' and next is some(inner) and is_sign_or_point(inner))
}

// The dash in "30-day" is only a hyphen.
fn can_end(c: Char, next: Char?) -> Bool {
  is_sign(c) and not (is_dash(c) and next is some(outer) and unicode.is_letter(outer))
}

// Returns those of the characters, which run outward from a number, that belong to it.
fn attached(outward: [Char], can_be_outermost: fn(Int) -> Bool) -> List<Char> {
  var passed = List<Char>(), count = 0, is_after_space = false
  for at, c in outward {
    if c is ' ' | '\t' {
      if count < passed.size { break }  // as after the comma in "9%, £5"
      is_after_space = true
      continue
    }

    if c is '\n' | '\r' | '\u{2028}' | '\u{2029}' { break }
    if is_after_space and not is_close_kin(c) { break }
    is_after_space = false
    passed.push(if c is '‐'..='–' | '−' { '-' } else { c })
    if can_be_outermost(at) { count = passed.size }
  }

  passed.truncate(count)
  passed
}

// Returns a word that has digits, with its part of their figure. `before` and `after` reach to the
// nearest character of the next word, so a figure's first and last words show that it ends there.
pub fn around(before: [Char], word: [Char], after: [Char]) -> Text {
  backward = before.reversed()
  start = attached(backward, at => can_begin(backward[at], backward.get(at - 1)))
  end = attached(after, at => can_end(after[at], after.get(at + 1)))

  var figure = ""
  for c in start.reversed() + word + end { figure.push_char(c) }
  figure
}
