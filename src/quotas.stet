// How much each side may write in one conversation.
import error
import ./chats { Chats }
import ./state { State }

// For each side separately, or a client could use the limit to count the messages that were
// stopped.
const max_messages = 10_000

// For a client in one conversation, so that one of them can't quickly fill the memory.
const max_messages_a_day = 200

pub fn check_client(chats: Chats, id: Str, now: Moment) {
  check_total(chats.count_from(id, :client))
  if chats.count_from_client_on(id, now) >= max_messages_a_day {
    fail error.conflict("You can't write more here until midnight UTC.", code: "daily_limit")
  }
}

// An adviser's messages count even if they're waiting or were stopped.
pub fn check_adviser(state: State, id: Str) {
  check_total(state.last_number(id) - state.chats.count_from(id, :client))
}

fn check_total(written: Int) {
  if written >= max_messages {
    fail error.conflict("You can't write more in this conversation.", code: "too_many_messages")
  }
}
