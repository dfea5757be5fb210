// These tests break each rule in `State.rules` on purpose. The routes never do, so nothing else
// would notice if a rule were weakened or removed.
import ./chats { Conversation }
import ./screening { Phrase, Rule }

fn forbid(text: Str) -> Listed {
  rule = Rule { phrase: Phrase.from_text(text) else panic("it has no words") }
  Listed { rule, added_by: "rita", added_at: Moment.epoch() }
}

fn between(adviser: Str, client: Str) -> Conversation {
  Conversation { adviser, client, active_at: Moment.epoch() }
}

fn sample_state() -> State {
  var state = State {}
  state.people.insert("ann", Person { name: "ann", role: :adviser })
  state.people.insert("cy", Person { name: "cy", role: :client })
  state.people.insert("cleo", Person { name: "cleo", role: :client })
  state.people.insert("rita", Person { name: "rita", role: :reviewer })
  state.policy.rules.insert(1, forbid("guaranteed"))
  state.chats.conversations.insert("c", between("ann", "cy"))
  state
}

// Returns whether the rules let `user_id` make this edit.
fn is_allowed(user_id: Str, make_edit: fn(edit State)) -> Bool {
  before = sample_state()
  role = if user_id == "admin" { admin_role } else { 0 }
  var after = copy before, tx = saved_state.fake_tx(user_id, Moment.epoch(), role)
  make_edit(edit after)
  saved_state.run_rules(before, after, edit tx)
  tx.broken_rule is none
}

test "only the admin gives a role, and it never changes" {
  reviewer = Person { name: "rex", role: :reviewer }
  expect is_allowed("admin", state => state.people.put("rex", reviewer))
  expect not is_allowed("rita", state => state.people.put("rex", reviewer))
  expect not is_allowed("admin", state => state.people.put("ann", reviewer))
  expect not is_allowed("admin", state => state.people.remove("ann"))
}

test "only reviewers add or retire a rule, and nobody rewrites one" {
  expect is_allowed("rita", state => state.policy.rules.put(2, forbid("safe")))
  expect not is_allowed("ann", state => state.policy.rules.put(2, forbid("safe")))
  expect not is_allowed("ann", state => state.policy.retire(1, "ann", Moment.epoch()))
  expect not is_allowed("rita", state => state.policy.rules.put(1, forbid("safe")))
  expect not is_allowed("rita", state => state.policy.rules.remove(1))
}

test "a conversation is between one adviser and one client, for good" {
  expect is_allowed("ann", state => state.chats.conversations.put("d", between("ann", "cleo")))
  expect not is_allowed("ann", state => state.chats.conversations.put("d", between("ann", "rita")))
  expect not is_allowed("rita", state => state.chats.conversations.put("d", between("rita", "cy")))
  expect not is_allowed("ann", state => state.chats.conversations.put("c", between("ann", "cleo")))
  expect not is_allowed("ann", state => state.chats.conversations.remove("c"))
}
