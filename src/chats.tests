test "each side's unread count is of the other's messages after its mark" {
  now = Moment.epoch()
  var chats = Chats {}
  for id in ["a", "b"] {
    chats.conversations.insert(id, Conversation { adviser: "ann", client: id, active_at: now })
    for from in [Side.adviser, :client, :adviser] {
      _ = chats.deliver(id, Delivery { from, text: "hi", at: now })
    }
  }

  expect chats.unread_count("a", :client) == 2 and chats.unread_count("a", :adviser) == 1
  chats.mark_read("a", :client, 2)
  chats.mark_read("a", :client, 0)
  expect chats.unread_count("a", :client) == 1 and chats.unread_count("a", :adviser) == 1
  expect chats.unread_count("b", :client) == 2
  expect chats.mark_read("a", :client, 4) fails error.Error { status: 400, .. }
}
