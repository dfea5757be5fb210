// The reviewers' rules. A rule is never edited or deleted, only retired, so its number always says
// why a message was held.
import error
import server/store
import ./screening { Rule }
import ./words { Readings }

pub const max_rules_in_force = 500

pub data Listed {
  rule: Rule,
  added_by: Text,
  added_at: Moment,
  retired_by: Text? = none,
  retired_at: Moment? = none,
}

pub fn Listed.is_in_force(self) -> Bool { @retired_at is none }

pub data RuleIndexes { in_force: store.Index<Bool> }

pub RuleIndexes is store.Indexes<Int, Listed> {
  fn add_keys(edit self, _number: Int, listed: Listed) { @in_force.add(listed.is_in_force()) }
}

pub type Policy {
  pub rules: store.Table<Int, Listed, store.InMemory, RuleIndexes> = store.Table(),  // from 1
}

pub Policy is store.Tables

// For a number that `broken_by` once returned.
pub fn Policy.rule(self, number: Int) -> Rule {
  @rules.get(number)?.rule else panic("rules are never deleted")
}

// Returns the new rule's number.
pub fn Policy.add(edit self, take rule: Rule, reviewer: Str, now: Moment) -> Int {
  if @rules.count_by(it => it.in_force, true) >= max_rules_in_force {
    fail error.conflict("There are too many rules. Retire one first.", code: "too_many_rules")
  }

  number = @rules.size() + 1
  @rules.insert(number, Listed { rule, added_by: reviewer, added_at: now })
  number
}

pub fn Policy.retire(edit self, number: Int, reviewer: Str, now: Moment) {
  listed = error.found(@rules.get(number))
  if not listed.is_in_force() { return }
  @rules.put(number, Listed { ..listed, retired_by: some(reviewer), retired_at: now })
}

// The largest rules take over a third of a request's memory, so make just one copy of them.
pub fn Policy.in_force(self) -> List<Rule> {
  claim @enforces_just(result)

  @rules.all_with_key(it => it.in_force, true).keys().map(number => @rule(number))
}

// Whether `in_force` would still return these.
pub fn Policy.has_in_force(self, rules: [Rule]) -> Bool {
  claim if result { @enforces_just(rules) }

  numbers = @rules.all_with_key(it => it.in_force, true).keys()
  if numbers.size != rules.size { return false }
  for i, number in numbers {
    if @rules.read(number, listed => listed.rule == rules[i]) != true { return false }
  }

  true
}

spec fn Policy.enforces_just(self, rules: [Rule]) -> Bool {
  (every number: Int {
    if @rules.row(number) is some(listed) and listed.retired_at is none { rules.has(listed.rule) }
  })
    and every rule in rules {
      any number: Int {
        @rules.row(number) is some(listed) and listed.retired_at is none and listed.rule == rule
      }
    }
}

spec fn Policy.forbids(self, number: Int, text: Readings) -> Bool {
  @rules.row(number) is some(listed)
    and listed.retired_at is none
    and screening.breaks(listed.rule, text)
}

pub spec fn Policy.allows(self, text: Readings) -> Bool {
  every number: Int { not @forbids(number, text) }
}

// Returns the numbers of the rules in force that the text breaks.
pub fn Policy.broken_by(self, text: Readings) -> List<Int> {
  claim every number: Int { result.has(number) == @forbids(number, text) }
  claim result.is_empty() == @allows(text)

  in_force = @rules.all_with_key(it => it.in_force, true).keys()
  broken = in_force.filter(number => @is_broken(number, text))
  prove if broken.first() is some(number) { @forbids(number, text) }
  broken
}

fn Policy.is_broken(self, number: Int, text: Readings) -> Bool {
  claim result == @forbids(number, text)

  @rules.read(number, listed => listed.is_in_force() and listed.rule.is_broken_by(text)) == true
}
