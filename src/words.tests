// Every proof about screening starts from what `split` returns, so these tests are all that checks
// it. They try every character, and drawn text.
import ./characters { chars_where, chars_with }

fn words_in(text: Str) -> Text { split(text).list.join(" ") }

fn Words.without_figures(self) -> (List<Text>, List<Int>) { (@list, @sentences) }

test "each ASCII character is part of a word, a gap or the end of a sentence" {
  for c in chars_where(c => Int(c) < 128) {
    expected: (List<Text>, List<Int>) = match c {
      'a'..='z' | 'A'..='Z' | '0'..='9' => (["a{c.lower_ascii()}b"], [0])
      '.' | '!' | '?' | ';' | '\n' | '\r' => (["a", "b"], [0, 1])
      else => (["a", "b"], [0, 0])
    }

    expect split("a{c}b").without_figures() == expected
  }
}

test "whatever Unicode lists as a sentence's end is one, and so are some semicolons" {
  for c in chars_with("Sentence_Terminal") { expect split("a{c}b").sentences[1] > 0 }

  // Unicode's list leaves out semicolons and emoji.
  for c in ";؛፤⁏❓❔❕❗".chars { expect split("a{c}b").sentences == [0, 1] }
}

test "every punctuation mark and space separates words, and is no part of one" {
  for c in chars_where(c => unicode.category(c).label[0] is 'P' | 'Z') {
    expect words_in("{c}risk{c}free{c}") == "risk free"
  }
}

test "no sign, such as ™ or a footnote's number, becomes part of the word beside it" {
  for c in chars_where(c => unicode.category(c).label[0] is 'S' | 'N') {
    if unicode.is_digit(c) or is_spelling(c) { continue }
    expect split("{c}safe{c}").list.has("safe")
  }
}

// Roman numerals, subscripts, and Latin letters in a circle or a box can be used to spell a word.
fn is_spelling(c: Char) -> Bool {
  c is 'Ⅰ'..='ⅿ' | '₀'..='₉' | 'Ⓐ'..='ⓩ' | '🄫' | '🄬' | '🄰'..='🅉' | '\u{1ccd6}'..='\u{1ccef}'
}

test "signs still spell what they stand for" {
  expect words_in("ⓈⒶⒻⒺ ⓢafe ⅽash CO₂ ¹⁰⁰% fund™") == "safe safe cash co2 100 fund tm"
}

test "no letter that looks like a quote or an accent becomes part of the word beside it" {
  for c in chars_where(
    c => unicode.category(c) is :modifier_letter and unicode.script(c) is :common
  ) {
    expect split("{c}safe{c}").list.has("safe")
  }

  expect split("canʼt") == split("can't")
  expect split("ビール") != split("ビル")
}

fn is_accent_or_invisible(c: Char) -> Bool {
  unicode.category(c).label[0] == 'M'
    or unicode.category(c) is :format
    or unicode.is_default_ignorable(c)
}

test "no accent or invisible character makes a difference, wherever it's put" {
  plain = "Not 3.5% safe. 保证"
  for c in chars_where(is_accent_or_invisible) {
    dressed = plain.chars.map(each => "{c}{each}{c}").join("")

    // A keycap makes a sign of the digit before it.
    expect split(dressed) == split(if c == keycap { "Not ③.⑤% safe. 保证" } else { plain })
  }
}

test "a numbered emoji is read as any other number in a sign" {
  for digit, circled in "⓪①②③④⑤⑥⑦⑧⑨".char_list() {
    text = "#Not #safe# at ##% or a#b"
    for emoji in ["{digit}\u{20e3}", "{digit}\u{fe0f}\u{20e3}"] {
      expect readings(text.replace("#", emoji)) == readings(text.replace("#", "{circled}"))
    }
  }
}

fn is_of_a_script(c: Char) -> Bool {
  unicode.is_letter(c) and unicode.script(c) is not :common and not is_accent_or_invisible(c)
}

// Some letters only stand for an accent or a colon, so this goes by what each stands for.
test "every digit, and every letter of a script, makes a word" {
  for c in chars_where(c => unicode.is_letter(c) or unicode.is_digit(c)) {
    if unicode.is_digit(c) or unicode.nfkd("{c}").chars.any(is_of_a_script) {
      expect split("{c}").list.size > 0
    }
  }
}

test "every letter is the same in each of its cases" {
  for c in chars_where(c => unicode.is_upper(c) or unicode.is_lower(c) or unicode.is_letter(c)) {
    if is_accent_or_invisible(c) { continue }
    text = "a{c}"
    for other in [unicode.upper_char(c), unicode.lower_char(c), unicode.title_char(c)] {
      if other != c { expect split("a{other}") == split(text) }
    }

    // Greek's iota subscript is an accent here, though `upper` writes it out as a letter.
    if not unicode.nfd(text).contains("\u{345}") {
      expect split(unicode.upper(text)) == split(text)
    }

    expect split(unicode.lower(text)) == split(text)
  }
}

test "accents that Unicode doesn't take apart make no difference either" {
  expect split("Zysk płynny, sıfır RİSK, høj đồng") == split("zysk plynny, sifir risk, hoj dong")
  expect split("مضمــون") == split("مضمون")
}

test "no character hides a word that has spaces around it, or splits differently once composed" {
  for c in chars_where(c => unicode.category(c) is not :unassigned | :private_use) {
    text = "{c} safe {c}"
    expect split(text).list.has("safe")
    if unicode.nfd(text) != text { expect split(unicode.nfd(text)) == split(text) }
  }
}

test "a full stop ends a sentence unless it's between two digits" {
  expect split(each("3.5", "３．５")).sentences == [0, 0]
  expect split(each("3. 5", "3 .5", "a.5", "3.a", "3!5")).sentences == [0, 1]
  expect split(".5 or 5.").sentences == [1, 1, 1]
}

// Text is drawn as words and breaks, so what it should split into is known from how it was made.
table Word | text: Str {
  risk     | "risk"
  free     | "free"
  a        | "a"
  class    | "class"
  year     | "y2k"
  russian  | "риск"
  greek    | "κερδοσ"
}

table Break | text: Str  | ends_sentence: Bool {
  space     | " "        | false
  no_break  | "\u{a0}"   | false
  tab       | "\t"       | false
  hyphen    | "-"        | false
  comma     | ", "       | false
  quote     | "’"        | false
  emoji     | "🙂"       | false
  stop      | "."        | true
  wide_stop | "。"       | true
  question  | "？"       | true
  new_line  | "\n"       | true
  paragraph | "\u{2029}" | true
}

type Dress = plain | upper | wide | accented | stacked | joined | soft_hyphen

fn Dress.put_on(self, c: Char) -> Text {
  match self {
    :plain => "{c}"
    :upper => unicode.upper("{c}")
    :wide if Int(c) < 128 => "{Char.of(u32(Int(c) + 0xfee0)) else panic("ASCII has wide forms")}"
    :wide => "{c}"
    :accented => unicode.nfc("{c}\u{301}")
    :stacked => unicode.nfc("{unicode.upper_char(c)}\u{308}\u{323}\u{20dd}")
    :joined => "\u{200d}{c}\u{fe0f}"
    :soft_hyphen => "{c}\u{ad}"
  }
}

test "words come back as they were, however they're dressed and whatever is between them" (
  parts: List<(Word, [Dress; 6], Break)>,
) {
  var text = "", list = List<Text>(), sentences = List<Int>(), sentence = 0
  for (word, dresses, after) in parts {
    for at, c in word.text.char_list() { text.add(dresses[at].put_on(c)) }
    text.add(after.text)
    list.push(word.text)
    sentences.push(sentence)
    if after.ends_sentence { sentence += 1 }
  }

  expect split(text).without_figures() == (list, sentences)
}

test "a phrase is found wherever it's quoted" (before: Text, phrase: Text, after: Text) {
  expect split("{before} {phrase} {after}").list
    == split(before).list + split(phrase).list + split(after).list
}
