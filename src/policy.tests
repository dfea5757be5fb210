import ./phrases { forbidding, rule_against }

fn forbid(edit policy: Policy, text: Str) -> Int {
  policy.add(rule_against(text), "rita", Moment.epoch())
}

test "a text is tested against each rule that's in force" {
  var policy = forbidding(["safe", "sure", "certain"])
  expect policy.broken_by(words.readings("certain, safe and sure")) == [1, 2, 3]
  policy.retire(2, "rita", Moment.epoch())
  expect policy.broken_by(words.readings("certain, safe and sure")) == [1, 3]
  expect policy.broken_by(words.readings("hello")).is_empty()
}

test "only rules in force count toward the limit" {
  var policy = Policy {}
  for i in 0..500 { _ = forbid(edit policy, "word{i}") }
  expect forbid(edit policy, "more") fails error.Error { status: 409, .. }
  policy.retire(1, "rita", Moment.epoch())
  expect forbid(edit policy, "more") == 501
}
