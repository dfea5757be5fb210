// Splits text into the words that rules compare, so that case, accents, punctuation and invisible
// characters make no difference.
import text_search
import unicode
import ./figures

pub data Words {
  list: List<Text>,
  sentences: List<Int>,  // For each word, the number of the sentence that it's in.
  figures: List<Text>,   // For each word, its part of a figure, or "" if it has no digit.
} where list.size == sentences.size and list.size == figures.size

type Kind = letter | whole_word | gap | sentence_end

// The first and last code point of each range of full stops, question marks and the like.
const terminals: List<Int> =
  unicode.property_ranges("Sentence_Terminal") else panic("it's a property")

fn ends_sentence(c: Char) -> Bool {
  c is '\n' | '\r' | '\u{2028}' | '\u{2029}' | ';' | '؛' | '፤' | '⁏' | '❓' | '❔' | '❕' | '❗'
    or terminals.chunks(2).any(range => range is [first, last] and first <= Int(c) <= last)
}

fn kind_of(c: Char) -> Kind {
  if c is 'a'..='z' | '0'..='9' { return :letter }
  if c is ' ' { return :gap }
  if not unicode.is_letter(c) and not unicode.is_digit(c) {
    return if ends_sentence(c) { :sentence_end } else { :gap }
  }

  // These are written without spaces, so a phrase may begin at any character.
  script = unicode.script(c)
  if script is :han | :hiragana | :katakana | :thai or c is 'ー' | '〱'..='〵' {
    return :whole_word
  }

  // Unicode calls some quotes and accents letters, such as ʼ and ˆ, but they belong to no script.
  if script is :common and unicode.is_letter(c) { :gap } else { :letter }
}

const last_latin_letter = '\u{2af}'  // of those in everyday use
const tatweel = '\u{640}'            // It only stretches an Arabic word.

fn is_ignored(c: Char) -> Bool {
  unicode.category(c) is :nonspacing_mark | :spacing_mark | :enclosing_mark | :format
    or unicode.is_default_ignorable(c)
    or c == tatweel
}

// A sign may stand for letters or digits, as ™ and ¹ do, but a reader doesn't take them as part of
// the word beside it. That isn't so of a subscript, or of a Latin letter in a circle.
fn is_sign(c: Char) -> Bool {
  if Int(c) < 128 or c is '₀'..='₉' { return false }
  if unicode.category(c) is not :other_number | :currency_symbol | :other_symbol { return false }
  not (unicode.nfkd("{c}").char_list() is ['a'..='z' | 'A'..='Z'])
}

const keycap = '\u{20e3}'
const circled_digits: List<Char> = "⓪①②③④⑤⑥⑦⑧⑨".char_list()

// A numbered emoji is a plain digit with marks after it. This makes it one sign, as 🔟 is.
fn circle_keycaps(text: Str) -> List<Char> {
  var chars = text.char_list(), base = 0
  for at in 0..chars.size {
    if chars[at] == keycap and chars[base].to_digit(10) is some(digit) {
      chars[base] = circled_digits[digit]
    } else if Int(chars[at]) < 128 or not is_ignored(chars[at]) {
      base = at
    }
  }

  chars
}

// Two currency signs, ₨ and ﷼, stand for letters.
fn is_lettered_currency(c: Char) -> Bool {
  unicode.category(c) is :currency_symbol and unicode.nfkd("{c}").chars.any(unicode.is_letter)
}

// This ends a word, but isn't a space, so the minus in "-£5" still touches its figure.
const seam = '\u{1f}'

// Puts a seam on each side of a run of signs.
fn set_signs_apart(text: Str) -> Text {
  var spaced = "", was_sign = false
  for c in circle_keycaps(text) {
    if is_sign(c) != was_sign and not is_ignored(c) {
      spaced.push_char(seam)
      was_sign = not was_sign
    }

    if is_lettered_currency(c) {
      spaced.add("{figures.stand_in}{c}{figures.stand_in}")
    } else {
      spaced.push_char(c)
    }
  }

  spaced
}

// Returns the text in lower case, with no accents or invisible characters.
fn plain_chars(text: Str) -> List<Char> {
  // Case comes last, since 𝐆 has no lower case until it is a plain G, and one accent has a letter
  // for its lower case.
  var chars = List<Char>()
  for c in unicode.nfkd(set_signs_apart(text)).chars {
    if Int(c) < 128 {
      chars.push(c.lower_ascii())
    } else if not is_ignored(c) {
      lower = unicode.fold_char(c)

      // Unicode doesn't take Latin letters such as ø, ł, ı and ß apart.
      if lower <= last_latin_letter {
        chars.append(text_search.fold("{lower}").char_list())
      } else {
        chars.push(lower)
      }
    }
  }

  chars
}

pub fn split(text: Str) -> Words {
  chars = plain_chars(text)
  var list = List<Text>(), sentences = List<Int>(), sentence = 0, is_in_word = false
  var gaps = List<Text>(), gap = ""
  for at, c in chars {
    kind = if is_decimal_point(chars, at) { Kind.gap } else { kind_of(c) }
    match kind {
      :letter if is_in_word => list[list.size - 1].push_char(c)
      :letter | :whole_word => {
        list.push("{c}")
        sentences.push(sentence)
        gaps.push(replace(edit gap, ""))
      }
      :gap => {}
      :sentence_end => sentence += 1
    }

    if kind is :gap | :sentence_end and c != seam { gap.push_char(c) }
    is_in_word = kind is :letter
  }

  gaps.push(gap)
  Words { figures: List.filled_by(list.size, i => figures.at(list, gaps, i)), list, sentences }
}

// A sign or a raised letter may spell something, as in "¹⁰⁰%", or only mark a word, as in "sure¹
// thing". A message is read both ways, and has no `unmarked` if that gives the same words.
pub data Readings { spelled: Words, unmarked: Words? }

// Returns a gap in place of a mark. One that could change a figure, as in "5½%", still does.
fn without_mark(c: Char) -> Char {
  match unicode.category(c) {
    :other_number => figures.stand_in
    :currency_symbol if is_lettered_currency(c) => figures.stand_in
    :other_symbol if not figures.is_plus_or_minus(c) => '*'
    :modifier_letter if unicode.script(c) is :latin => '*'
    else => if c is 'ª' | 'º' | 'ℹ' { '*' } else { c }
  }
}

pub fn readings(text: Str) -> Readings {
  spelled = split(text)
  chars = circle_keycaps(text)
  if chars.all(c => without_mark(c) == c) { return Readings { spelled, unmarked: none } }

  var blanked = ""
  for c in chars { blanked.push_char(without_mark(c)) }

  unmarked = split(blanked)
  Readings { unmarked: if unmarked == spelled { none } else { some(unmarked) }, spelled }
}

fn is_decimal_point(chars: [Char], at: Int) -> Bool {
  0 < at < chars.size - 1
    and chars[at] == '.'
    and chars[at - 1].is_digit()
    and chars[at + 1].is_digit()
}

expect split("Risk-FREE, isn’t it?").list == ["risk", "free", "isn", "t", "it"]
expect split("GUÁRAN\u{200b}T\u{ad}EED ｓａｆｅ 𝐆𝐚𝐢𝐧").list == ["guaranteed", "safe", "gain"]
expect split("保证a").list == ["保", "证", "a"]
expect split("Up 3.5%. Not\nnow").sentences == [0, 0, 0, 1, 2]
expect split("-£85,000, or 5 %.").figures == ["-£85,0", "5,000", "", "5%"]
expect split(" ?! ").list.is_empty()
