// Screens waiting messages ahead of the change that releases them. A change may take about a
// second, and holds up every other writer, but screening a whole line can take longer than that.
import ./policy { Policy }
import ./screening { Rule }
import ./words

// Texts that were found to break none of these rules, and those that were found to break some.
pub type Prescreened { rules: List<Rule> = [], passed: List<Text> = [], failed: List<Text> = [] }
  claim every text in @passed { words.readings(text) returns _ and breaks_none(@rules, text) }
  claim every text in @failed {
    words.readings(text) returns _ and not breaks_none(@rules, text)
  }

spec fn breaks_none(rules: [Rule], text: Str) -> Bool {
  every rule in rules { not screening.breaks(rule, words.readings(text)) }
}

pub fn Prescreened.nothing() -> Prescreened { Prescreened {} }

pub fn Prescreened.screen(edit self, text: Str, policy: Policy) {
  // A waiting message may come up again, as a reply's quote.
  if @passed.has(text) or @failed.has(text) { return }

  // Copying the rules can take longer than an approval that has nothing to screen.
  if @passed.is_empty() and @failed.is_empty() { @rules = policy.in_force() }

  found = words.readings(text)
  if @rules.any(rule => rule.is_broken_by(found)) { @failed.push(text) } else { @passed.push(text) }
}

pub fn Prescreened.has_passed(self, text: Str) -> Bool { @passed.has(text) }

// Returns the texts that needn't be screened again, which is none if the rules have changed.
pub fn Prescreened.allowed_by(self, policy: Policy) -> List<Text> {
  claim every text in result {
    words.readings(text) returns _ and policy.allows(words.readings(text))
  }

  if @passed.is_empty() or not policy.has_in_force(@rules) { [] } else { @passed }
}

// Screens the text now, unless that was done under the same rules.
pub fn Prescreened.is_allowed(self, text: Str, policy: Policy) -> Bool {
  claim words.readings(text) returns _ and result == policy.allows(words.readings(text))

  if (@passed.has(text) or @failed.has(text)) and policy.has_in_force(@rules) {
    return @passed.has(text)
  }

  policy.broken_by(words.readings(text)).is_empty()
}

// Returns the texts that `is_allowed` would pass. Comparing the rules is too slow to do for each.
pub fn Prescreened.allowed_among(self, texts: [Text], policy: Policy) -> List<Text> {
  claim every text in result {
    words.readings(text) returns _ and policy.allows(words.readings(text))
  }

  if texts.is_empty() { return [] }
  is_current = policy.has_in_force(@rules)
  texts.filter(text => {
    if is_current and (@passed.has(text) or @failed.has(text)) { return @passed.has(text) }
    policy.broken_by(words.readings(text)).is_empty()
  })
}
