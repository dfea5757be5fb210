import unicode
import ./characters { chars_where, chars_with }
import ./phrases { phrase }

fn holds(rule: Rule, text: Str) -> Bool { rule.is_broken_by(words.readings(text)) }

test "a phrase is matched as whole words, however it's dressed up" {
  rule = Rule { phrase: phrase("risk free") }
  expect holds(rule, each("risk free", "It's RISK-FREE!", "risk.\nfree", "ri\u{200b}sk frée"))
  expect not holds(rule, each("", "risk", "free risk", "brisk freedom", "risk is free"))
}

// Whatever isn't a plain letter or digit, by Unicode's categories, and could mark a word.
fn can_annotate(c: Char) -> Bool {
  match unicode.category(c) {
    :modifier_letter => unicode.script(c) is :latin
    :other_number => true
    else => unicode.is_punctuation_or_symbol(c) or c is 'ª' | 'º' | 'ℹ'
  }
}

test "no mark on a phrase's words, or between them, hides it or excuses it" {
  rule = Rule { phrase: phrase("sure thing"), excuses: [phrase("no"), phrase("a")] }
  for c in chars_where(can_annotate) {
    for text in ["sure{c} thing", "sure {c} thing", "{c}sure ({c}) thing{c}", "{c} sure thing"] {
      expect holds(rule, text)
    }
  }
}

// Every form that Unicode's grammar allows an emoji to have.
fn emoji_forms() -> List<Text> {
  var forms = List<Text>()
  for base in chars_with("Emoji") {
    endings = if Int(base) < 128 {
      ["\u{20e3}", "\u{fe0f}\u{20e3}", "\u{fe0e}\u{20e3}", "\u{200b}\u{20e3}\u{fe0f}"]
    } else {
      ["", "\u{fe0f}", "🏽\u{200d}{base}", "\u{e0067}\u{e0062}\u{e007f}"]
    }

    for ending in endings { forms.push("{base}{ending}") }
  }

  forms
}

test "no emoji on a phrase's words, or between them, hides it" {
  rule = Rule { phrase: phrase("100% sure thing") }
  branded = Rule { phrase: phrase("SafeBond™") }
  for emoji in emoji_forms() {
    for text in ["#100% sure thing", "100%#sure#thing", "100% sure # thing", "100% sure thing##"] {
      expect holds(rule, text.replace("#", emoji))
    }

    // These two are letters, and so are part of their word in the reading that has the ™.
    if not emoji.starts_with("ℹ") and not emoji.starts_with("Ⓜ") {
      expect holds(branded, "{emoji}SafeBond™")
    }
  }
}

test "a phrase or a warning may be spelled with signs" {
  rule = Rule { phrase: phrase("100% safe"), warning: phrase("Shield™ cover is limited") }
  expect holds(rule, each("¹⁰⁰% safe", "100% ⓢafe", "100%¹ safe. Shield cover is limited"))
  expect not holds(rule, "100%¹ safe. Shield™ cover is limited")
}

test "an excuse has to be near the phrase, in its sentence" {
  rule = Rule {
    phrase: phrase("guaranteed"),
    excuses: [phrase("not"), phrase("by no means")],
    distance: 2,
  }

  expect not holds(rule, each("not guaranteed", "not a b guaranteed", "guaranteed a b not"))
  expect not holds(rule, each("by no means a b guaranteed", "not 3.5% guaranteed"))
  expect holds(rule, each("not a b c guaranteed", "guaranteed a b c not", "no means guaranteed"))
  expect holds(rule, each("Why not? Guaranteed!", "Guaranteed. Not bad", "note guaranteed"))
}

test "an excuse doesn't reach past an Arabic question mark" {
  rule = Rule { phrase: phrase("مضمون"), excuses: [phrase("لا")] }
  expect holds(rule, "لم لا؟ الربح مضمون")  // "Why not? The profit is guaranteed"
}

test "each use of the phrase needs an excuse" {
  rule = Rule { phrase: phrase("guaranteed"), excuses: [phrase("not")] }
  expect holds(rule, "Shares are not guaranteed, but this fund of ours is guaranteed")
}

test "an excuse is in the sentence where it begins" {
  rule = Rule { phrase: phrase("guaranteed"), excuses: [phrase("U.S. government")] }
  expect not holds(rule, "Guaranteed by the U.S. government")
  expect holds(rule, "The U.S. government guaranteed it")
}

test "punctuation inside a word makes two words" {
  expect not holds(Rule { phrase: phrase("notable") }, each("no table", "no-table"))
  expect holds(Rule { phrase: phrase("no table") }, "no-table")
}

test "a phrase can't excuse itself" {
  rule = Rule { phrase: phrase("no risk"), excuses: [phrase("no")] }
  expect holds(rule, "There is no risk")
}

test "a warning is needed in full, and only with its phrase" {
  rule = Rule { phrase: phrase("returns"), warning: phrase("Your capital is at risk.") }
  expect holds(rule, each("Good returns", "Good returns. Your capital is not at risk."))
  expect not holds(rule, each("Hello", "Good returns. YOUR CAPITAL IS AT RISK"))
}

// The figure is at the start, in the middle or at the end of a warning or an excuse. Returns
// whether each of those is met by a message that has `written` in its place.
fn are_met(required: Str, written: Str) -> List<Bool> {
  [("", " fee"), ("a ", " fee"), ("fee is ", "")].flat_map(((before, after)) => {
    (wanted, text) = (phrase("{before}{required}{after}"), "{before}{written}{after}")
    excused = Rule { phrase: phrase("sure thing"), excuses: [wanted], distance: 20 }

    // The point in ".5" ends a sentence, so the excuse is tried on each side of its phrase. Only a
    // message's second reading has a phrase with a ™ in it.
    ["sure thing", "sure™ thing"].map(risky => {
      not holds(excused, "{text}, so a {risky}") or not holds(excused, "A {risky}: {text}")
    }) + [not holds(Rule { phrase: phrase("fund"), warning: wanted }, "Our fund: {text}.")]
  })
}

// Each way to write a figure around these digits, of which no two are the same figure.
fn figures_around(digits: Str) -> List<Text> {
  numbers = [
    "#", "1#", "#0", "0.#", ".#", "0,#", "#.5", "#,000", "1,#", "1 #", "# 000", "1'#", "1/#",
  ]
  [
    "#", "-#", "+#", "#-", "£#", "$#", "A$#", "-£#", "#%", "-#%", "#‰", "# €", "€ -#", "#,- €",
  ].flat_map(signed => numbers.map(number => signed.replace("#", number).replace("#", digits)))
}

test "a warning or an excuse is met by its own figure, and by no other" {
  set_time_limit(2m)
  figures = figures_around("500")
  required = each(figures)
  for written in figures {
    expect are_met(required, written).all(is_met => is_met == (written == required))
  }
}

test "every currency sign, percent sign, dash and digit that touches a figure makes it another" {
  for c in chars_where(_ => true) {
    is_unit = unicode.category(c) is :currency_symbol or "%٪﹪％‰؉‱؊−".contains("{c}")
    is_sign = unicode.category(c) is :dash_punctuation or "+±<>~⁺⁻₋˗⁒➕➖".contains("{c}")
    if is_unit or is_sign or unicode.is_digit(c) or "¹₁½①".contains("{c}") {
      for written in ["{c}500", "500{c}"] { expect not are_met("500", written).has(true) }
    }

    // These count even with a space between.
    if is_unit or unicode.is_digit(c) {
      for written in ["{c} 500", "500\u{202f}{c}"] { expect not are_met("500", written).has(true) }
    }
  }
}

test "a figure is the same whatever punctuation is around it, and however it's dressed" {
  for written in [
    "(5%)",
    "“5%”",
    "*5%*",
    "- 5%",
    "• 5%",
    "5% -",
    "5 %",
    "５％",
    "5\u{200b}%",
    "✅5%✅",
  ] {
    expect not are_met("5%", written).has(false)
  }

  for written in ["−£5", "–£5", "-£ 5", "-￡5"] { expect not are_met("-£5", written).has(false) }

  rule = Rule { phrase: phrase("fund"), warning: phrase("30-day exit fee of 5%") }
  for text in [
    "Fund: 30 day exit fee of 5%",
    "Fund up 3%. 30-day exit fee of 5%, 2% after",
    "Fund of 2024, 30-day exit fee of 5% (£5 or more)",
    "Fund 7\n30-day exit fee of 5%\n£5 minimum",
    "Fund:30-day exit fee of 5%—sorry",
  ] {
    expect not holds(rule, text)
  }
}

test "a figure that's doubtful meets nothing" {
  rule = Rule { phrase: phrase("fund"), warning: phrase("5% fee") }
  expect holds(rule, each("Fund-5% fee", "Fund.5% fee", "Fund 2024 5% fee", "Fund: 1–5% fee"))
  expect holds(Rule { ..rule, warning: phrase("-20% fall") }, "Our fund-20% fall")
}

test "a phrase is found whatever its figure's signs and separators" {
  rule = Rule { phrase: phrase("£1,000 or 5% back") }
  expect holds(rule, each("$1.000 or 5 back", "1 000 or -5% back", "2,1,000 or 5‰ back"))
}

expect Phrase.from_text(" - ") is none

test "a phrase that an earlier release saved is split again" {
  saved = PhraseV1 { text: "Zysk płynny", words: ["zysk", "płynny"] }
  expect holds(
    Rule { phrase: Phrase.upgrade(PhraseV2.upgrade(saved)) },
    each("zysk płynny", "ZYSK PLYNNY"),
  )
}

test "a warning that an earlier release saved needs its figure" {
  saved = PhraseV2 { text: "5% exit fee", words: ["5", "exit", "fee"] }
  rule = Rule { phrase: phrase("fund"), warning: Phrase.upgrade(saved) }
  expect holds(rule, "Our fund has a 0.5% exit fee") and not holds(rule, "Our fund: 5% exit fee")
}
