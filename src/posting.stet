// The five things that can be done with a message: a client or an adviser sends it, a reviewer
// approves it, its adviser edits it, or it's stopped. delivering.stet takes it from there.
import error
import ./delivering
import ./line { Approval, Draft, Line, Refusal, Wording }
import ./message_text
import ./prescreening { Prescreened }
import ./quotas
import ./quoting
import ./records { Fate }
import ./safeguards
import ./state { State }
import ./words

// Whether the message is waiting or has just been put on record, it answers what its writer chose.
spec fn is_saved_as_reply(
  was: State,
  state: State,
  id: Str,
  number: Int,
  replies_to: Int?,
) -> Bool {
  (every draft in state.line(id).waiting {
    if draft.number == number and not was.line(id).waiting.has(draft) {
      draft.replies_to == replies_to
    }
  })
    and if state.records.row((id, number)) is some(record)
        and was.records.row((id, number)) is none {
          record.draft.replies_to == replies_to
        }
}

// A client's message is never screened and never waits. Returns its position.
pub fn send_as_client(
  edit state: State,
  id: Str,
  text: Str,
  now: Moment,
  replies_to: Int? = none,
  prescreened: Prescreened = Prescreened.nothing(),
) -> Int {
  // Only the two limits refuse it, and nothing that wasn't delivered counts toward them.
  claim succeeds
    == ((old state).chats.count_from(id, :client) < 10_000
      and (old state).chats.count_from_client_on(id, now) < 200)

  claim if succeeds and old state.chats.conversations.row(id) is some(found) {
    safeguards.is_sound(old state, state, found.client, false)
  }

  claim if succeeds {
    is_saved_as_reply(old state, state, id, (old state).last_number(id) + 1, replies_to)
  }

  quotas.check_client(state.chats, id, now)
  wording = Wording { revision: 1, text, written_at: now }
  draft = Draft {
    number: state.last_number(id) + 1,
    wording,
    stands_alone: false,
    broken_rules: [],
    replies_to,
  }

  safe_texts = prescreened.allowed_among(quoting.texts_to_screen(state, id, [draft]), state.policy)
  quote = quoting.for_client(state, id, draft, safe_texts)
  delivering.deliver(edit state, id, :client, draft, hides_preview: false, quote, now)
}

// Returns the message's number.
pub fn send_as_adviser(
  edit state: State,
  id: Str,
  text: Str,
  stands_alone: Bool,
  now: Moment,
  corrects: Int? = none,
  replies_to: Int? = none,
  prescreened: Prescreened = Prescreened.nothing(),
) -> Int {
  // A message that's risky, is a correction or comes behind one that's held changes nothing that a
  // client can see.
  claim if (old state).line(id).waiting.first() is some(front) {
    if front.is_held() { identical(state.chats, old state.chats) }
  } else if corrects is not none or not state.policy.allows(words.readings(text)) {
    identical(state.chats, old state.chats)
  }

  claim if succeeds and old state.chats.conversations.row(id) is some(found) {
    safeguards.is_sound(old state, state, found.adviser, false)
  }

  claim if succeeds { is_saved_as_reply(old state, state, id, result, replies_to) }

  message_text.check_advisers(text)
  if corrects is some(original) and state.finding_status(id, original) != :open {
    fail error.conflict("That message has no open finding.", code: "nothing_to_correct")
  }

  quotas.check_adviser(state, id)
  number = state.last_number(id) + 1
  var waiting = state.line(id)

  // allow(slow-guard): a line has at most 50 messages
  waiting.add(number, text, stands_alone, state.policy, now, corrects, replies_to) catch refusal {
    fail conflict(refusal)
  }

  delivering.release_and_save(edit state, id, waiting, prescreened, now, just_screened: number)
  number
}

spec fn is_behind_held(line: Line, number: Int) -> Bool {
  line.waiting.first() is some(front) and front.is_held() and front.number != number
}

pub fn approve(
  edit state: State,
  id: Str,
  number: Int,
  revision: Int,
  approval: Approval,
  prescreened: Prescreened,
) {
  // An approval behind a message that's held changes nothing that a client can see.
  claim if is_behind_held((old state).line(id), number) { identical(state.chats, old state.chats) }

  claim if succeeds {
    safeguards.is_sound(old state, state, approval.reviewer, true)
  }

  var waiting = line_for_message(state, id, number)
  waiting.approve(number, revision, approval) catch refusal { fail conflict(refusal) }
  delivering.release_and_save(edit state, id, waiting, prescreened, approval.at)
}

pub fn reword(
  edit state: State,
  id: Str,
  number: Int,
  revision: Int,
  text: Str,
  now: Moment,
  prescreened: Prescreened,
) {
  // Nor does an edit behind one that's held, or of the first if that's a correction or stays risky.
  claim if is_behind_held((old state).line(id), number)
      or ((old state).line(id).waiting.first() is some(front)
        and front.number == number
        and (front.corrects is not none or not state.policy.allows(words.readings(text)))) {
    identical(state.chats, old state.chats)
  }

  claim if succeeds and old state.chats.conversations.row(id) is some(found) {
    safeguards.is_sound(old state, state, found.adviser, false)
  }

  claim safeguards.keeps_messages(old state, state)

  message_text.check_advisers(text)
  var waiting = line_for_message(state, id, number)
  earlier = waiting.reword(number, revision, text, state.policy, now) catch refusal {
    fail conflict(refusal)
  }

  state.replaced.insert((id, number, revision), earlier)
  delivering.release_and_save(edit state, id, waiting, prescreened, now, just_screened: number)
}

// Ends a waiting message without delivering it, and returns its dependent follow-ups to the writer.
pub fn stop(
  edit state: State,
  id: Str,
  number: Int,
  revision: Int,
  fate: Fate,
  now: Moment,
  prescreened: Prescreened,
) {
  require fate is :rejected(_) | :withdrawn

  // A client sees no change, unless the first message that's left isn't held, and so can now go.
  claim if (old state).line(id).waiting
        .first_where(draft => {
          draft.number < number or (draft.number > number and draft.stands_alone)
        })
        .map(draft => draft.is_held())
      != false {
    identical(state.chats, old state.chats)
  }

  // The message has this fate, and each follow-up that depends on it is returned.
  claim if succeeds {
    state.records.row((id, number))?.fate == fate and every draft in (old state).line(id).waiting {
      if draft.number > number and not draft.stands_alone {
        safeguards.is_returned(state, id, draft, number)
      }
    }
  }

  claim if succeeds {
    every draft in state.line(id).waiting { draft.number < number or draft.stands_alone }
  }

  // No other message is stopped.
  claim if succeeds {
    every key: (Text, Int) {
      if state.records.row(key) is some(record)
          and old state.records.row(key) is none
          and record.fate is not :delivered(_) {
        key.0 == id
          and (key.1 == number
            or (key.1 > number
              and record.fate == :returned(number)
              and not record.draft.stands_alone))
      }
    }
  }

  claim if succeeds {
    every caller: Text { safeguards.is_sound(old state, state, caller, false) }
  }

  var waiting = line_for_message(state, id, number)
  stopped = waiting.stop(number, revision) catch refusal { fail conflict(refusal) }
  prove every draft in (old state).line(id).waiting {
    if draft.number > number and not draft.stands_alone { stopped.dependents.has(draft) }
  }

  state.put_on_record(id, :adviser, stopped.draft, fate, now)
  return_to_writer(edit state, id, stopped.dependents, number, now)
  delivering.release_and_save(edit state, id, waiting, prescreened, now)
}

fn return_to_writer(edit state: State, id: Str, drafts: [Draft], because_of: Int, now: Moment) {
  claim every draft in drafts { safeguards.is_returned(state, id, draft, because_of) }
  claim safeguards.records_only(state, old state, id, drafts, some(because_of))

  for draft in drafts {
    state.put_on_record(id, :adviser, draft, :returned(because_of), now)
  }
}

// A follow-up may arrive just after the message that it follows was stopped, and before its writer
// has seen that. It's too late to queue behind that message, so it's refused.
pub fn check_follows(state: State, id: Str, number: Int) {
  error.check(state.has_message(id, number), "No message has the number in `follows`.")
  if state.records.get((id, number)) is some(record) and record.fate is not :delivered(_) {
    fail error.conflict("The message that this follows was stopped.", code: "follows_stopped")
  }
}

fn line_for_message(state: State, id: Str, number: Int) -> Line {
  if not state.has_message(id, number) { fail error.not_found() }
  state.line(id)
}

fn conflict(refusal: Refusal) -> error.Error {
  match refusal {
    :line_is_full => error.conflict("Too many messages are waiting.", code: "line_is_full")
    :not_waiting => error.conflict("That message isn't waiting.", code: "not_waiting")
    :wording_changed => error.conflict("That isn't the latest wording.", code: "wording_changed")
    :not_held => error.conflict("That message isn't held.", code: "not_held")
    :too_many_edits => error.conflict("Withdraw it, and write a new one.", code: "too_many_edits")
    :reply_in_review => error.conflict("Withdraw the reply to it first.", code: "reply_in_review")
  }
}
