// Screens waiting messages ahead of the change that releases them. A change may take about a
// second, and holds up every other writer, but screening a whole line can take longer than that.
import ./policy { Policy }
import ./screening { Rule }
import ./words

// Texts that were found to break none of these rules.
pub type Prescreened { rules: List<Rule> = [], texts: List<Text> = [] }
  claim every text in @texts { breaks_none(@rules, text) }

spec fn breaks_none(rules: [Rule], text: Str) -> Bool {
  words.readings(text) returns _
    and every rule in rules { not screening.breaks(rule, words.readings(text)) }
}

pub fn Prescreened.nothing() -> Prescreened { Prescreened {} }

pub fn Prescreened.new(policy: Policy, texts: [Text]) -> Prescreened {
  if texts.is_empty() { return Prescreened {} }
  rules = policy.in_force()
  var passed = List<Text>()
  for text in texts {
    found = words.readings(text)
    if not rules.any(rule => rule.is_broken_by(found)) { passed.push(text) }
  }

  Prescreened { rules, texts: passed }
}

// Returns the texts that needn't be screened again, which is none if the rules have changed.
pub fn Prescreened.allowed_by(self, policy: Policy) -> List<Text> {
  claim every text in result {
    words.readings(text) returns _ and policy.allows(words.readings(text))
  }

  if @texts.is_empty() or policy.in_force() != @rules { [] } else { @texts }
}
