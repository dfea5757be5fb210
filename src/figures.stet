// Finds what belongs to a number besides its digits, such as the "-£" and the "," in "-£85,000".
// Whatever might belong to it does, so that a doubtful figure matches no other. It's given text
// that words.stet has made plain, and that may have its placeholders.
import unicode

// This ends a figure, as it does a sentence.
pub fn is_line_end(c: Char) -> Bool { c is '\n' | '\r' | '\u{2028}' | '\u{2029}' }

// Unlike "-" and "+", these are never just punctuation.
pub fn is_plus_or_minus(c: Char) -> Bool { c is '−' | '˗' | '⁒' | '➖' | '➕' }

// As in "5 %" and "85 000".
fn joins_across_space(c: Char) -> Bool {
  unicode.is_digit(c)
    or unicode.category(c) is :currency_symbol
    or c is '%' | '٪' | '‰' | '؉' | '‱' | '؊'
    or is_plus_or_minus(c)
}

fn is_dash(c: Char) -> Bool { unicode.category(c) is :dash_punctuation }

// Whatever belongs to a number that it touches, such as "-", "<", "£", "%" or another digit.
fn is_sign(c: Char) -> Bool {
  joins_across_space(c)
    or is_dash(c)
    or (unicode.category(c) is :math_symbol and c is not '=' | '|')
}

fn is_sign_or_point(c: Char) -> Bool { is_sign(c) or c is '.' | ',' | '·' | '٫' }

// A letter tells "A$5" from "$5", and "year-20%" from "-20%".
fn can_begin(c: Char, following: Char?) -> Bool {
  is_sign_or_point(c) or (c is 'a'..='z' and following is some(next) and is_sign_or_point(next))
}

// The dash in "30-day" is only a hyphen.
fn can_end(c: Char, following: Char?) -> Bool {
  is_sign(c) and not (is_dash(c) and following is some(next) and unicode.is_letter(next))
}

// Returns those of the characters, which run outward from a number, that belong to it.
fn attached(outward: [Char], can_be_outermost: fn(Int) -> Bool) -> List<Char> {
  var passed = List<Char>(), count = 0, is_after_space = false
  for at, c in outward {
    if c is ' ' | '\t' {
      if count < passed.size { break }  // as after the comma in "9%, £5"
      is_after_space = true
      continue
    }

    if is_line_end(c) { break }
    if is_after_space and not joins_across_space(c) { break }
    is_after_space = false
    passed.push(if c is '‐'..='–' | '−' { '-' } else { c })
    if can_be_outermost(at) { count = passed.size }
  }

  passed.truncate(count)
  passed
}

// Returns a word with its part of a figure, or "" if it has no digit. That part reaches into any
// word that carries the figure on, so a figure's first and last words show that it ends there.
// `gaps` has what's before each word, and then what's after the last.
pub fn at(words: [Text], gaps: [Text], i: Size) -> Text {
  require i < words.size and gaps.size == words.size + 1

  if not words[i].chars.any(unicode.is_digit) { return "" }

  var before = gaps[i].char_list().reversed(), after = gaps[i + 1].char_list()
  if words.get(i - 1)?.char_list().last() is some(c) { before.push(c) }
  if words.get(i + 1)?.char_list().first() is some(c) { after.push(c) }
  start = attached(before, place => can_begin(before[place], before.get(place - 1)))
  end = attached(after, place => can_end(after[place], after.get(place + 1)))

  var figure = ""
  for c in start.reversed() + words[i].char_list() + end { figure.push_char(c) }
  figure
}
