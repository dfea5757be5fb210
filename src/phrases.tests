// Helpers that make phrases and rules, for the tests that run no server.
import ./policy { Policy }
import ./screening { Phrase, Rule }

pub fn phrase(text: Str) -> Phrase { Phrase.from_text(text) else panic("it has no words") }

// A rule with no excuses and no warning.
pub fn rule_against(text: Str) -> Rule { Rule { phrase: phrase(text) } }

// The reviewer Rita has added a rule against each of these, in order.
pub fn forbidding(texts: [Str]) -> Policy {
  var forbidden = Policy {}
  for text in texts {
    _ = forbidden.add(rule_against(text), "rita", Moment.epoch())
  }

  forbidden
}
