// Decides whether some wording breaks one of the reviewers' rules.
import server/store
import ./words { Readings, Words }

// The part of a figure that one of a phrase's words has.
pub data Figure { word: Size, text: Text }

// A phrase as a reviewer wrote it, and the words that are looked for. Only a warning or an excuse
// needs its `figures` too.
pub data Phrase { text: Text, words: List<Text>, figures: List<Figure> } where not words.is_empty()

// A saved phrase keeps its words, and would stop matching if messages were split another way. So
// each change to the words or figures from `words.split` needs a new version here, which splits it
// again.
pub Phrase is store.Row {
  version = 3
  fn upgrade(take old: PhraseV2) -> Phrase {
    Phrase.from_text(old.text) else Phrase { text: old.text, words: old.words, figures: [] }
  }
}

data PhraseV2 { text: Text, words: List<Text> } where not words.is_empty()

pub PhraseV2 is store.Row {
  version = 2
  fn upgrade(take old: PhraseV1) -> PhraseV2 { PhraseV2 { text: old.text, words: old.words } }
}

data PhraseV1 { text: Text, words: List<Text> } where not words.is_empty()
pub PhraseV1 is store.Row

// Returns none if the text has no words.
pub fn Phrase.from_text(text: Str) -> Phrase? {
  found = words.split(text)
  if found.list.is_empty() { return none }

  var figures = List<Figure>()
  for word, figure in found.figures {
    if not figure.is_empty() { figures.push(Figure { word, text: figure }) }
  }

  Phrase { text, words: found.list, figures }
}

// How many other words may come between a phrase and its excuse.
pub type Distance = Int where 0 <= it <= 20

pub data Rule {
  phrase: Phrase,
  excuses: List<Phrase> = [],
  distance: Distance = 3,
  warning: Phrase? = none,
}

spec fn occurs(phrase: Phrase, text: Words, at: Int) -> Bool {
  0 <= at
    and at + phrase.words.size <= text.list.size
    and every i in 0..phrase.words.size { text.list[at + i] == phrase.words[i] }
}

spec fn occurs_exactly(phrase: Phrase, text: Words, at: Int) -> Bool {
  occurs(phrase, text, at) and every figure in phrase.figures {
    at + figure.word < text.figures.size and text.figures[at + figure.word] == figure.text
  }
}

// Whether two runs of words are apart, with at most `distance` words between them, and in one
// sentence. Each goes from its start up to its end.
spec fn are_near(text: Words, start: Int, end: Int, next_start: Int, distance: Int) -> Bool {
  0 <= start < end <= next_start < text.sentences.size
    and next_start - end <= distance
    and text.sentences[start] == text.sentences[next_start]
}

spec fn excuses(excuse: Phrase, from: Int, rule: Rule, text: Words, at: Int) -> Bool {
  occurs_exactly(excuse, text, from)
    and (are_near(text, from, from + excuse.words.size, at, rule.distance)
      or are_near(text, at, at + rule.phrase.words.size, from, rule.distance))
}

spec fn has_excuse(rule: Rule, text: Words, at: Int) -> Bool {
  any excuse in rule.excuses {
    any from in 0..text.list.size { excuses(excuse, from, rule, text, at) }
  }
}

spec fn lacks_excuse(rule: Rule, text: Words) -> Bool {
  any at in 0..text.list.size {
    occurs(rule.phrase, text, at) and not has_excuse(rule, text, at)
  }
}

// In either reading, some use of the phrase has no excuse, and no warning makes up for it.
pub spec fn breaks(rule: Rule, text: Readings) -> Bool {
  (lacks_excuse(rule, text.spelled) or (text.unmarked is some(other) and lacks_excuse(rule, other)))
    and not (rule.warning is some(warning)
      and any at in 0..text.spelled.list.size { occurs_exactly(warning, text.spelled, at) })
}

pub fn Rule.is_broken_by(self, text: Readings) -> Bool {
  claim result == breaks(self, text)

  is_risky = has_unexcused_phrase(self, text.spelled)
    or (text.unmarked is some(other) and has_unexcused_phrase(self, other))
  is_risky and not (@warning is some(warning) and warning.is_exactly_in(text.spelled))
}

fn has_unexcused_phrase(rule: Rule, text: Words) -> Bool {
  claim result == lacks_excuse(rule, text)

  for at in 0..text.list.size {
    if rule.phrase.is_at(text, at) and not is_excused(rule, text, at) { return true }
  }

  false
}

fn is_excused(rule: Rule, text: Words, at: Int) -> Bool {
  require 0 <= at < text.list.size
  claim result == has_excuse(rule, text, at)

  for excuse in rule.excuses {
    if is_nearby(excuse, rule, text, at) { return true }
  }

  false
}

fn is_nearby(excuse: Phrase, rule: Rule, text: Words, at: Int) -> Bool {
  require 0 <= at < text.list.size
  claim result == any from in 0..text.list.size { excuses(excuse, from, rule, text, at) }

  (last_before, first_after) = (at - excuse.words.size, at + rule.phrase.words.size)
  for from in last_before - rule.distance..first_after + rule.distance + 1 {
    if last_before < from < first_after { continue }  // A phrase can't excuse itself.
    if excuse.is_exactly_at(text, from) and text.sentences[from] == text.sentences[at] {
      return true
    }
  }

  false
}

fn Phrase.is_exactly_in(self, text: Words) -> Bool {
  claim result == any at in 0..text.list.size { occurs_exactly(self, text, at) }

  for at in 0..text.list.size {
    if @is_exactly_at(text, at) { return true }
  }

  false
}

fn Phrase.is_exactly_at(self, text: Words, at: Int) -> Bool {
  claim result == occurs_exactly(self, text, at)

  @is_at(text, at) and @figures.all(figure => text.figures.get(at + figure.word) == figure.text)
}

fn Phrase.is_at(self, text: Words, at: Int) -> Bool {
  claim result == occurs(self, text, at)

  if at < 0 or at > text.list.size - @words.size { return false }
  for i in 0..@words.size {
    if text.list[at + i] != @words[i] { return false }
  }

  true
}
