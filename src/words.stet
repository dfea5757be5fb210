// Splits text into the words that rules compare, so that case, accents, punctuation and invisible
// characters make no difference. The steps come below in order: circle the keycaps, replace the
// marks (for a second reading only), make the text plain, and gather its words.
import text_search
import unicode
import ./figures

pub data Words {
  list: List<Text>,
  sentences: List<Int>,  // For each word, the number of the sentence that it's in.
  figures: List<Text>,   // For each word, its part of a figure, or "" if it has no digit.
} where list.size == sentences.size and list.size == figures.size

// A symbol or a raised letter may spell something, as in "¹⁰⁰%", or only mark a word, as in "sure¹
// thing". A message is read both ways, and has no `unmarked` if that gives the same words.
pub data Readings { spelled: Words, unmarked: Words? }

// Reads the text only as it's spelled, which is how a rule's own phrases are read.
pub fn split(text: Str) -> Words { gather_words(make_plain(circle_keycaps(text))) }

pub fn readings(text: Str) -> Readings {
  chars = circle_keycaps(text)
  spelled = gather_words(make_plain(chars))
  if chars.all(c => placeholder_for(c) is none) { return Readings { spelled, unmarked: none } }

  unmarked = gather_words(make_plain(chars.map(c => placeholder_for(c) else c)))
  Readings { unmarked: if unmarked == spelled { none } else { some(unmarked) }, spelled }
}

// The steps put three placeholders in the text. Each ends a word and not a sentence, as a space
// would. But a figure reaches across spaces and drops them, so each is chosen for what
// figures.stet makes of it.

// This goes between a symbol and a word. A figure never sees it, so the signs in "-£5" still touch.
const seam = '\u{1f}'

// This replaces a mark that means nothing to a figure. It's ordinary punctuation, which is no part
// of a figure beside it, as in "✅5%". Unlike a space it's kept inside one, so "5™%" isn't "5%".
const neutral_mark = '*'

// This replaces a mark that could change a figure, as in "5½%". It's a currency sign, so it's part
// of any figure beside it.
const figure_mark = '¤'

const keycap = '\u{20e3}'
const circled_digits: List<Char> = "⓪①②③④⑤⑥⑦⑧⑨".char_list()

// A numbered emoji is a plain digit with marks after it. This makes it one symbol, as 🔟 is.
fn circle_keycaps(text: Str) -> List<Char> {
  var chars = text.char_list(), base = 0
  for at in 0..chars.size {
    if chars[at] == keycap and chars[base].to_digit(10) is some(digit) {
      chars[base] = circled_digits[digit]
    } else if Int(chars[at]) < 128 or not is_ignored(chars[at]) {
      base = at
    }
  }

  chars
}

// Returns what the unmarked reading has in place of a mark, or none for any other character.
fn placeholder_for(c: Char) -> Char? {
  match unicode.category(c) {
    :other_number => figure_mark
    :currency_symbol if is_lettered_currency(c) => figure_mark
    :other_symbol if not figures.is_plus_or_minus(c) => neutral_mark
    :modifier_letter if unicode.script(c) is :latin => neutral_mark
    else => if c is 'ª' | 'º' | 'ℹ' { neutral_mark } else { none }
  }
}

// Two currency signs, ₨ and ﷼, stand for letters.
fn is_lettered_currency(c: Char) -> Bool {
  unicode.category(c) is :currency_symbol and unicode.nfkd("{c}").chars.any(unicode.is_letter)
}

const last_latin_letter = '\u{2af}'  // of those in everyday use

// Returns the text in lower case, with no accents or invisible characters.
fn make_plain(text: [Char]) -> List<Char> {
  // Case comes last, since 𝐆 has no lower case until it is a plain G, and one accent has a letter
  // for its lower case.
  var chars = List<Char>()
  for c in unicode.nfkd(set_symbols_apart(text)).chars {
    if Int(c) < 128 {
      chars.push(c.lower_ascii())
    } else if not is_ignored(c) {
      lower = unicode.fold_char(c)

      // Unicode doesn't take Latin letters such as ø, ł, ı and ß apart.
      if lower <= last_latin_letter {
        chars.append(text_search.fold("{lower}").char_list())
      } else {
        chars.push(lower)
      }
    }
  }

  chars
}

// Puts a seam on each side of a run of symbols, before they're turned into what they stand for.
fn set_symbols_apart(text: [Char]) -> Text {
  var spaced = "", was_symbol = false
  for c in text {
    if is_symbol(c) != was_symbol and not is_ignored(c) {
      spaced.push_char(seam)
      was_symbol = not was_symbol
    }

    // Once it's turned into letters, these are all that's left to make it part of a figure.
    if is_lettered_currency(c) {
      spaced.add("{figure_mark}{c}{figure_mark}")
    } else {
      spaced.push_char(c)
    }
  }

  spaced
}

// A symbol may stand for letters or digits, as ™ and ¹ do, but a reader doesn't take them as part
// of the word beside it. That isn't so of a subscript, or of a Latin letter in a circle.
fn is_symbol(c: Char) -> Bool {
  if Int(c) < 128 or c is '₀'..='₉' { return false }
  if unicode.category(c) is not :other_number | :currency_symbol | :other_symbol { return false }
  not (unicode.nfkd("{c}").char_list() is ['a'..='z' | 'A'..='Z'])
}

const tatweel = '\u{640}'  // It only stretches an Arabic word.

fn is_ignored(c: Char) -> Bool {
  unicode.category(c) is :nonspacing_mark | :spacing_mark | :enclosing_mark | :format
    or unicode.is_default_ignorable(c)
    or c == tatweel
}

// A gap is all that's between two words. Only figures depend on what's in it.
fn gather_words(chars: [Char]) -> Words {
  var list = List<Text>(), sentences = List<Int>(), sentence = 0, is_in_word = false
  var gaps = List<Text>(), gap = ""
  for at, c in chars {
    kind = if is_decimal_point(chars, at) { Kind.gap } else { kind_of(c) }
    match kind {
      :letter if is_in_word => list[list.size - 1].push_char(c)
      :letter | :whole_word => {
        list.push("{c}")
        sentences.push(sentence)
        gaps.push(replace(edit gap, ""))
      }
      :gap => {}
      :sentence_end => sentence += 1
    }

    if kind is :gap | :sentence_end and c != seam { gap.push_char(c) }
    is_in_word = kind is :letter
  }

  gaps.push(gap)
  Words { figures: List.filled_by(list.size, i => figures.at(list, gaps, i)), list, sentences }
}

fn is_decimal_point(chars: [Char], at: Int) -> Bool {
  0 < at < chars.size - 1
    and chars[at] == '.'
    and chars[at - 1].is_digit()
    and chars[at + 1].is_digit()
}

type Kind = letter | whole_word | gap | sentence_end

fn kind_of(c: Char) -> Kind {
  if c is 'a'..='z' | '0'..='9' { return :letter }
  if c is ' ' { return :gap }
  if not unicode.is_letter(c) and not unicode.is_digit(c) {
    return if ends_sentence(c) { :sentence_end } else { :gap }
  }

  // These are written without spaces, so a phrase may begin at any character.
  script = unicode.script(c)
  if script is :han | :hiragana | :katakana | :thai or c is 'ー' | '〱'..='〵' {
    return :whole_word
  }

  // Unicode calls some quotes and accents letters, such as ʼ and ˆ, but they belong to no script.
  if script is :common and unicode.is_letter(c) { :gap } else { :letter }
}

// The first and last code point of each range of full stops, question marks and the like.
const terminals: List<Int> =
  unicode.property_ranges("Sentence_Terminal") else panic("it's a property")

fn ends_sentence(c: Char) -> Bool {
  figures.is_line_end(c)
    or c is ';' | '؛' | '፤' | '⁏' | '❓' | '❔' | '❕' | '❗'
    or terminals.chunks(2).any(range => range is [first, last] and first <= Int(c) <= last)
}

expect split("Risk-FREE, isn’t it?").list == ["risk", "free", "isn", "t", "it"]
expect split("GUÁRAN\u{200b}T\u{ad}EED ｓａｆｅ 𝐆𝐚𝐢𝐧").list == ["guaranteed", "safe", "gain"]
expect split("保证a").list == ["保", "证", "a"]
expect split("Up 3.5%. Not\nnow").sentences == [0, 0, 0, 1, 2]
expect split("-£85,000, or 5 %.").figures == ["-£85,0", "5,000", "", "5%"]
expect readings("5™% ✅5%, 5½%").unmarked?.figures == ["5*%", "5%", "5¤%"]
expect split(" ?! ").list.is_empty()
