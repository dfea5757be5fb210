import ./chats { Conversation }
import ./phrases { forbidding }

// Cy has conversations "c" and "d", and "risky" is forbidden.
fn new_state() -> State {
  var state = State { policy: forbidding(["risky"]) }
  for (id, adviser) in [("c", "ann"), ("d", "al")] {
    conversation = Conversation { adviser, client: "cy", active_at: Moment.epoch() }
    state.chats.conversations.insert(id, conversation)
  }

  state
}

test "each side has a quota of its own" {
  now = Moment.epoch()
  var state = new_state()
  for _ in 0..10_000 { _ = send_as_adviser(edit state, "c", "a", false, now) }
  expect send_as_adviser(edit state, "c", "a", false, now) fails error.Error { status: 409, .. }
  for i in 0..10_000 {
    _ = send_as_client(edit state, "c", "a", now + 24h * (i / 200))
  }

  // On the last of those days, the daily limit applies too.
  for day in [49, 50] {
    expect send_as_client(edit state, "c", "a", now + 24h * day) fails error.Error {
      status: 409,
      code: "too_many_messages",
      ..,
    }
  }
}

test "a reply that was approved before an earlier release let its quote change has no text in it" {
  (approved_at, edited_at) = (Moment.epoch() + 2s, Moment.epoch() + each(1s, 3s))
  var state = new_state()
  _ = send_as_adviser(edit state, "c", "risky", false, Moment.epoch())
  reword(edit state, "c", 1, 1, "risky crypto", edited_at, Prescreened.nothing())
  _ = send_as_adviser(edit state, "c", "risky too", false, Moment.epoch(), replies_to: 1)
  for (number, revision) in [(2, 1), (1, 2)] {
    approval = Approval { reviewer: "rita", at: approved_at }
    approve(edit state, "c", number, revision, approval, Prescreened.nothing())
  }

  expect state.chats.deliveries.get(("c", 2))?.quote?.hides_text == (edited_at > approved_at)
}

type Chat = c | d
type Burst = Int where 1 <= it <= 5  // times 50 messages
type Hours = Int where -30 <= it <= 30

type Step =
  | ask(Chat, Burst)
  | ask_once(Chat)
  | advise(Chat, Burst)
  | hold_and_withdraw(Chat)
  | move_clock(Hours)

type Steps = List<Step> where it.size <= 12

// The clock may also be set back, to a day that already has messages.
test "a client is refused just when they've sent 200 there that day" (steps: Steps) {
  set_time_limit(2m)
  var state = new_state(), hour = 1_000, sent = Map<(Chat, Int), Int>()
  for step in steps {
    now = Moment.epoch() + 1h * hour
    match step {
      :ask(chat, burst) =>
        ask(edit state, chat, burst * 50, edit sent.get_or_insert((chat, hour / 24), 0), now)
      :ask_once(chat) =>
        ask(edit state, chat, 1, edit sent.get_or_insert((chat, hour / 24), 0), now)
      :advise(chat, burst) => for _ in 0..burst * 50 {
        _ = send_as_adviser(edit state, chat.name, "a", false, now)
      }
      :hold_and_withdraw(chat) => {
        number = send_as_adviser(edit state, chat.name, "risky", false, now)
        stop(edit state, chat.name, number, 1, :withdrawn, now, Prescreened.nothing())
      }
      :move_clock(hours) => hour += hours
    }
  }
}

fn ask(edit state: State, chat: Chat, count: Int, edit sent_today: Int, now: Moment) {
  for _ in 0..count {
    if sent_today < 200 {
      _ = send_as_client(edit state, chat.name, "a", now)
      sent_today += 1
    } else {
      expect send_as_client(edit state, chat.name, "a", now) fails error.Error {
        status: 409,
        code: "daily_limit",
        ..,
      }
    }
  }
}
