// Moves messages from their writers, through the line, to the conversation.
import error
import ./chats { Delivery, Side }
import ./line { Approval, Draft, Line, Refusal, Wording }
import ./records { Fate, Record }
import ./safeguards
import ./sampling { MessageId }
import ./state { State }
import ./words

// For each side separately, or a client could use the limit to count the messages that were
// stopped.
const max_messages = 10_000

// A client's message is never screened and never waits. Returns its position.
pub fn send_as_client(edit state: State, id: Str, text: Str, now: Moment) -> Int {
  check_quota(state.chats.count_from(id, :client))
  wording = Wording { revision: 1, text, written_at: now }
  draft = Draft {
    number: state.last_number(id) + 1,
    wording,
    stands_alone: false,
    broken_rules: [],
  }

  deliver(edit state, id, :client, draft, now)
}

// Returns the message's number.
pub fn send_as_adviser(
  edit state: State,
  id: Str,
  text: Str,
  stands_alone: Bool,
  now: Moment,
) -> Int {
  // A message that's risky, or comes behind one that's held, changes nothing that a client can see.
  claim if (old state).line(id).waiting.first() is some(front) {
    if front.is_held() { identical(state.chats, old state.chats) }
  } else if not state.policy.allows(words.split(text)) {
    identical(state.chats, old state.chats)
  }

  claim if succeeds {
    every caller: Text {
      safeguards.delivers_nothing_risky(old state, state, caller, false)
    }
  }

  check_quota(state.last_number(id) - state.chats.count_from(id, :client))
  number = state.last_number(id) + 1
  var waiting = state.line(id)

  // allow(slow-guard): a line has at most 50 messages
  waiting.add(number, text, stands_alone, state.policy, now) catch refusal {
    fail conflict(refusal)
  }

  release_and_save(edit state, id, waiting, now)
  number
}

pub fn approve(edit state: State, id: Str, number: Int, revision: Int, approval: Approval) {
  claim if succeeds {
    safeguards.delivers_nothing_risky(old state, state, approval.reviewer, true)
  }

  var waiting = line_for_message(state, id, number)
  waiting.approve(number, revision, approval) catch refusal { fail conflict(refusal) }
  release_and_save(edit state, id, waiting, approval.at)
}

pub fn reword(edit state: State, id: Str, number: Int, revision: Int, text: Str, now: Moment) {
  claim if succeeds {
    every caller: Text {
      safeguards.delivers_nothing_risky(old state, state, caller, false)
    }
  }

  var waiting = line_for_message(state, id, number)
  earlier = waiting.reword(number, revision, text, state.policy, now) catch refusal {
    fail conflict(refusal)
  }

  state.replaced.insert((id, number, revision), earlier)
  release_and_save(edit state, id, waiting, now)
}

// Ends a waiting message without delivering it, and returns its dependent follow-ups to the writer.
pub fn stop(edit state: State, id: Str, number: Int, revision: Int, fate: Fate, now: Moment) {
  require fate is not :delivered(_)
  claim if succeeds {
    every caller: Text {
      safeguards.delivers_nothing_risky(old state, state, caller, false)
    }
  }

  var waiting = line_for_message(state, id, number)
  stopped = waiting.stop(number, revision) catch refusal { fail conflict(refusal) }
  settle(edit state, id, :adviser, stopped.draft, fate, now)
  for draft in stopped.dependents {
    settle(edit state, id, :adviser, draft, :returned(number), now)
  }

  release_and_save(edit state, id, waiting, now)
}

// A follow-up may arrive just after the message that it follows was stopped, and before its writer
// has seen that. It's too late to queue behind that message, so it's refused.
pub fn check_follows(state: State, id: Str, number: Int) {
  error.check(state.has_message(id, number), "No message has the number in `follows`.")
  if state.records.get((id, number)) is some(record) and record.fate is not :delivered(_) {
    fail error.conflict("The message that this follows was stopped.", code: "follows_stopped")
  }
}

fn line_for_message(state: State, id: Str, number: Int) -> Line {
  if not state.has_message(id, number) { fail error.not_found() }
  state.line(id)
}

fn check_quota(written: Int) {
  if written >= max_messages {
    fail error.conflict("You can't write more in this conversation.", code: "too_many_messages")
  }
}

// Each delivery that `was` lacks is in this conversation, in the words of one of these drafts,
// which is on record. Either that was approved or it breaks no rule.
spec fn delivers_only(state: State, was: State, id: Str, drafts: [Draft]) -> Bool {
  every key: (Text, Int) {
    if state.chats.deliveries.row(key) is some(delivery) and was.chats.deliveries.row(key) is none {
      key.0 == id and delivery.from is :adviser and any draft in drafts {
        draft.wording.text == delivery.text
          and state.records.row((id, draft.number))?.draft == draft
          and (draft.wording.approval is not none or was.policy.allows(words.split(delivery.text)))
      }
    }
  }
}

// Every change to a line ends here, so nothing waits longer than it has to.
fn release_and_save(edit state: State, id: Str, take changed: Line, now: Moment) {
  claim delivers_only(state, old state, id, old changed.waiting)

  adviser = state.chats.conversation(id).adviser
  for draft in changed.release(state.policy) {
    invariant delivers_only(state, old state, id, old changed.waiting)

    _ = deliver(edit state, id, :adviser, draft, now)
    if draft.wording.approval is none {
      state.sampling.add_unreviewed(adviser, MessageId { conversation: id, number: draft.number })
    }
  }

  state.lines.put(id, changed)
}

fn deliver(edit state: State, id: Str, from: Side, draft: Draft, now: Moment) -> Int {
  position = state.chats.deliver(id, Delivery { from, text: draft.wording.text, at: now })
  settle(edit state, id, from, draft, :delivered(position), now)
  position
}

fn settle(edit state: State, id: Str, from: Side, draft: Draft, fate: Fate, now: Moment) {
  writer = state.chats.conversation(id).person_on(from)
  state.records.insert((id, draft.number), Record { from, writer, draft, fate, settled_at: now })
}

fn conflict(refusal: Refusal) -> error.Error {
  match refusal {
    :line_is_full => error.conflict("Too many messages are waiting.", code: "line_is_full")
    :not_waiting => error.conflict("That message isn't waiting.", code: "not_waiting")
    :wording_changed => error.conflict("That isn't the latest wording.", code: "wording_changed")
    :not_held => error.conflict("That message isn't held.", code: "not_held")
    :too_many_edits => error.conflict("Withdraw it, and write a new one.", code: "too_many_edits")
  }
}
