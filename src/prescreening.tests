import ./chats { Conversation }
import ./line { Approval }
import ./phrases { forbidding }
import ./posting

const now = Moment.epoch()

// Ann has sent these to Cy, in conversation "c". "risky" is forbidden, and a message that ends in
// "!" stands alone.
fn state_after(texts: [Text]) -> State {
  var state = State { policy: forbidding(["risky"]) }
  state.chats.conversations.insert("c", Conversation {
    adviser: "ann",
    client: "cy",
    active_at: now,
  })

  for text in texts {
    _ = posting.send_as_adviser(edit state, "c", text, text.ends_with("!"), now)
  }

  state
}

fn approve(edit state: State, number: Int, prescreened: Prescreened = Prescreened.nothing()) {
  posting.approve(edit state, "c", number, 1, Approval { reviewer: "rita", at: now }, prescreened)
}

fn ahead_of(state: State, action: Action, number: Int = 1) -> Prescreened {
  for_action(state, access.seat(state, "ann", "c"), number, 1, action)
}

test "a rule that's added while a message waits holds it too" {
  var state = state_after(["risky", "fine", "certain", "bye"])

  // The rule may come before the line is prescreened, or just after, and may replace another.
  state.policy = forbidding(match each("before", "after", "replacing") {
    "before" => ["risky", "certain"]
    "after" => ["risky"]
    else => ["risky", "sure"]
  })

  prescreened = ahead_of(state, :approve)
  state.policy = forbidding(["risky", "certain"])
  approve(edit state, 1, prescreened)
  expect state.chats.last_position("c") == 2
  expect state.line("c").waiting.map(draft => draft.is_held()) == [true, false]
}

// Returns the numbers of the messages whose cuts are screened ahead of an action on the first.
fn cuts_prescreened(state: State, action: Action) -> List<Int> {
  prescreened = ahead_of(state, action)
  state.line("c").waiting
    .filter(draft => prescreened.passed.has(draft.wording.text.first_bytes(80)))
    .map(draft => draft.number)
}

test "the only cut that's prescreened is that of the last message to go out" {
  endings = ["risky", "risky!", "fine", "certain", "fine", "risky", "fine!"]
  texts = List.filled_by(endings.size, i => "{i} {"-".repeat(80)} {endings[i]}")
  var state = state_after(texts)
  reword = Action.reword(texts[0].replace("risky", "fine"))
  expect cuts_prescreened(state, :approve) == [1]
  expect cuts_prescreened(state, each(reword, :stop)).is_empty()

  approve(edit state, 2)
  expect cuts_prescreened(state, each(:approve, reword)) == [5]
  expect cuts_prescreened(state, :stop) == [7]
  state.policy = forbidding(["risky", "certain"])
  expect cuts_prescreened(state, :approve) == [3]
}

test "the quotes that are prescreened are those that will go out, in the wording that will" {
  texts = List.filled_by(4, i => "{i} {"-".repeat(60)} {if i == 1 { "risky" } else { "fine" }}")
  var state = state_after(texts[..3])
  for number in 1..=3 {
    _ = posting.send_as_adviser(edit state, "c", "PS", true, now, replies_to: number)
  }

  (action, expected) = each<(Action, List<Bool>)>(
    (:approve, [true, true, true, false]),
    (:reword(texts[3]), [true, false, true, true]),
    (:stop, [true, false, false, false]),
  )

  prescreened = ahead_of(state, action, number: 2)
  expect texts.map(text => prescreened.passed.has(text.first_bytes(60))) == expected
}

test "a whole message is prescreened for its quote, unless it was approved" {
  var state = state_after(["fine", "risky"])
  approve(edit state, 2)

  seat = access.seat(state, each("ann", "cy"), "c")
  expect for_reply(state, seat, 1).passed.has("fine")
  expect quoting.text_to_screen(state, "c", 2, []) is none
}

test "a prescreened verdict only stands while the rules are the same" {
  var prescreened = Prescreened.nothing()
  prescreened.screen("risky", forbidding(each(["risky"], ["sure"])))
  expect prescreened.allowed_among(["risky"], forbidding(["sure"])) == ["risky"]
  expect prescreened.allowed_among(["risky"], forbidding(["risky"])).is_empty()
  expect prescreened.allowed_among(["risky", "sure"], forbidding(["sure"])) == ["risky"]
  expect prescreened.allowed_among(["risky", "sure"], forbidding(["risky"])) == ["sure"]
}
