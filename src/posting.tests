import ./chats { Conversation }

test "each side has a quota of its own" {
  now = Moment.epoch()
  var state = State {}
  state.chats.conversations.insert("c", Conversation {
    adviser: "ann",
    client: "cy",
    active_at: now,
  })

  for _ in 0..10_000 { _ = send_as_adviser(edit state, "c", "a", false, now) }
  expect send_as_adviser(edit state, "c", "a", false, now) fails error.Error { status: 409, .. }
  for _ in 0..10_000 { _ = send_as_client(edit state, "c", "a", now) }
  expect send_as_client(edit state, "c", "a", now) fails error.Error { status: 409, .. }
}
