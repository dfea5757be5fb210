// Moves messages from their writers, through the line, to the conversation.
import error
import ./chats { Delivery, Side }
import ./line { Approval, Draft, Line, Refusal, Wording }
import ./records { Record }
import ./state { State }

// For each side separately, or a client could use the limit to count the messages that were
// stopped.
const max_messages = 10_000

// A client's message is never screened and never waits. Returns its position.
pub fn send_as_client(edit state: State, id: Str, text: Str, now: Moment) -> Int {
  check_quota(state.chats.count_from(id, :client))
  wording = Wording { revision: 1, text, written_at: now }
  draft = Draft {
    number: state.last_number(id) + 1,
    wording,
    stands_alone: false,
    broken_rules: [],
  }

  deliver(edit state, id, :client, draft, now)
}

// Returns the message's number.
pub fn send_as_adviser(
  edit state: State,
  id: Str,
  text: Str,
  stands_alone: Bool,
  now: Moment,
) -> Int {
  check_quota(state.last_number(id) - state.chats.count_from(id, :client))
  number = state.last_number(id) + 1
  var waiting = state.line(id)
  waiting.add(number, text, stands_alone, state.policy, now) catch refusal {
    fail conflict(refusal)
  }

  release_and_save(edit state, id, waiting, now)
  number
}

pub fn approve(edit state: State, id: Str, number: Int, revision: Int, approval: Approval) {
  var waiting = line_for_message(state, id, number)
  waiting.approve(number, revision, approval) catch refusal { fail conflict(refusal) }
  release_and_save(edit state, id, waiting, approval.at)
}

fn line_for_message(state: State, id: Str, number: Int) -> Line {
  if not (1 <= number <= state.last_number(id)) { fail error.not_found() }
  state.line(id)
}

fn check_quota(written: Int) {
  if written >= max_messages {
    fail error.conflict("You can't write more in this conversation.", code: "too_many_messages")
  }
}

// Every change to a line ends here, so nothing waits longer than it has to.
fn release_and_save(edit state: State, id: Str, take changed: Line, now: Moment) {
  for draft in changed.release(state.policy) { _ = deliver(edit state, id, :adviser, draft, now) }
  state.lines.put(id, changed)
}

fn deliver(edit state: State, id: Str, from: Side, draft: Draft, now: Moment) -> Int {
  position = state.chats.deliver(id, Delivery { from, text: draft.wording.text, at: now })
  record = Record { from, draft, fate: :delivered(position), settled_at: now }
  state.records.insert((id, draft.number), record)
  position
}

fn conflict(refusal: Refusal) -> error.Error {
  match refusal {
    :line_is_full => error.conflict("Too many messages are waiting.", code: "line_is_full")
    :not_waiting => error.conflict("That message isn't waiting.", code: "not_waiting")
    :wording_changed => error.conflict("That isn't the latest wording.", code: "wording_changed")
    :not_held => error.conflict("That message isn't held.", code: "not_held")
  }
}
