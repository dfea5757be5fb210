// Moves messages from their writers, through the line, to the conversation.
import error
import ./chats { Delivery, Quote, Side }
import ./line { Approval, Draft, Line, Refusal, Wording }
import ./policy { Policy }
import ./prescreening { Prescreened }
import ./preview
import ./quoting
import ./records { Fate, Record }
import ./safeguards
import ./sampling { MessageId }
import ./state { State }
import ./words

// For each side separately, or a client could use the limit to count the messages that were
// stopped.
const max_messages = 10_000

// For a client in one conversation, so that one of them can't quickly fill the memory.
const max_messages_a_day = 200

// Whether the message is waiting or has just been put on record, it answers what its writer chose.
spec fn is_saved_as_reply(
  was: State,
  state: State,
  id: Str,
  number: Int,
  replies_to: Int?,
) -> Bool {
  (every draft in state.line(id).waiting {
    if draft.number == number and not was.line(id).waiting.has(draft) {
      draft.replies_to == replies_to
    }
  })
    and if state.records.row((id, number)) is some(record)
        and was.records.row((id, number)) is none {
          record.draft.replies_to == replies_to
        }
}

// A client's message is never screened and never waits. Returns its position.
pub fn send_as_client(
  edit state: State,
  id: Str,
  text: Str,
  now: Moment,
  replies_to: Int? = none,
  prescreened: Prescreened = Prescreened.nothing(),
) -> Int {
  // Only the two limits refuse it, and nothing that wasn't delivered counts toward them.
  claim succeeds
    == ((old state).chats.count_from(id, :client) < 10_000
      and (old state).chats.count_from_client_on(id, now) < 200)

  claim if succeeds and old state.chats.conversations.row(id) is some(found) {
    safeguards.is_sound(old state, state, found.client, false)
  }

  claim if succeeds {
    is_saved_as_reply(old state, state, id, (old state).last_number(id) + 1, replies_to)
  }

  check_quota(state.chats.count_from(id, :client))
  if state.chats.count_from_client_on(id, now) >= max_messages_a_day {
    fail error.conflict("You can't write more here until midnight UTC.", code: "daily_limit")
  }

  wording = Wording { revision: 1, text, written_at: now }
  draft = Draft {
    number: state.last_number(id) + 1,
    wording,
    stands_alone: false,
    broken_rules: [],
    replies_to,
  }

  safe_texts = prescreened.allowed_among(quoting.texts_to_screen(state, id, [draft]), state.policy)
  quote = quoting.for_client(state, id, draft, safe_texts)
  deliver(edit state, id, :client, draft, hides_preview: false, quote, now)
}

// Returns the message's number.
pub fn send_as_adviser(
  edit state: State,
  id: Str,
  text: Str,
  stands_alone: Bool,
  now: Moment,
  corrects: Int? = none,
  replies_to: Int? = none,
  prescreened: Prescreened = Prescreened.nothing(),
) -> Int {
  // A message that's risky, is a correction or comes behind one that's held changes nothing that a
  // client can see.
  claim if (old state).line(id).waiting.first() is some(front) {
    if front.is_held() { identical(state.chats, old state.chats) }
  } else if corrects is not none or not state.policy.allows(words.readings(text)) {
    identical(state.chats, old state.chats)
  }

  claim if succeeds and old state.chats.conversations.row(id) is some(found) {
    safeguards.is_sound(old state, state, found.adviser, false)
  }

  claim if succeeds { is_saved_as_reply(old state, state, id, result, replies_to) }

  check_direction(text)
  if corrects is some(original) and state.finding_status(id, original) != :open {
    fail error.conflict("That message has no open finding.", code: "nothing_to_correct")
  }

  check_quota(state.last_number(id) - state.chats.count_from(id, :client))
  number = state.last_number(id) + 1
  var waiting = state.line(id)

  // allow(slow-guard): a line has at most 50 messages
  waiting.add(number, text, stands_alone, state.policy, now, corrects, replies_to) catch refusal {
    fail conflict(refusal)
  }

  release_and_save(edit state, id, waiting, prescreened, now, just_screened: number)
  number
}

spec fn is_behind_held(line: Line, number: Int) -> Bool {
  line.waiting.first() is some(front) and front.is_held() and front.number != number
}

pub fn approve(
  edit state: State,
  id: Str,
  number: Int,
  revision: Int,
  approval: Approval,
  prescreened: Prescreened,
) {
  // An approval behind a message that's held changes nothing that a client can see.
  claim if is_behind_held((old state).line(id), number) { identical(state.chats, old state.chats) }

  claim if succeeds {
    safeguards.is_sound(old state, state, approval.reviewer, true)
  }

  var waiting = line_for_message(state, id, number)
  waiting.approve(number, revision, approval) catch refusal { fail conflict(refusal) }
  release_and_save(edit state, id, waiting, prescreened, approval.at)
}

pub fn reword(
  edit state: State,
  id: Str,
  number: Int,
  revision: Int,
  text: Str,
  now: Moment,
  prescreened: Prescreened,
) {
  // Nor does an edit behind one that's held, or of the first if that's a correction or stays risky.
  claim if is_behind_held((old state).line(id), number)
      or ((old state).line(id).waiting.first() is some(front)
        and front.number == number
        and (front.corrects is not none or not state.policy.allows(words.readings(text)))) {
    identical(state.chats, old state.chats)
  }

  claim if succeeds and old state.chats.conversations.row(id) is some(found) {
    safeguards.is_sound(old state, state, found.adviser, false)
  }

  claim safeguards.keeps_messages(old state, state)

  check_direction(text)
  var waiting = line_for_message(state, id, number)
  earlier = waiting.reword(number, revision, text, state.policy, now) catch refusal {
    fail conflict(refusal)
  }

  state.replaced.insert((id, number, revision), earlier)
  release_and_save(edit state, id, waiting, prescreened, now, just_screened: number)
}

// Ends a waiting message without delivering it, and returns its dependent follow-ups to the writer.
pub fn stop(
  edit state: State,
  id: Str,
  number: Int,
  revision: Int,
  fate: Fate,
  now: Moment,
  prescreened: Prescreened,
) {
  require fate is :rejected(_) | :withdrawn

  // A client sees no change, unless the first message that's left isn't held, and so can now go.
  claim if (old state).line(id).waiting
        .first_where(draft => {
          draft.number < number or (draft.number > number and draft.stands_alone)
        })
        .map(draft => draft.is_held())
      != false {
    identical(state.chats, old state.chats)
  }

  // The message has this fate, and each follow-up that depends on it is returned.
  claim if succeeds {
    state.records.row((id, number))?.fate == fate and every draft in (old state).line(id).waiting {
      if draft.number > number and not draft.stands_alone {
        safeguards.is_returned(state, id, draft, number)
      }
    }
  }

  claim if succeeds {
    every draft in state.line(id).waiting { draft.number < number or draft.stands_alone }
  }

  // No other message is stopped.
  claim if succeeds {
    every key: (Text, Int) {
      if state.records.row(key) is some(record)
          and old state.records.row(key) is none
          and record.fate is not :delivered(_) {
        key.0 == id
          and (key.1 == number
            or (key.1 > number
              and record.fate == :returned(number)
              and not record.draft.stands_alone))
      }
    }
  }

  claim if succeeds {
    every caller: Text { safeguards.is_sound(old state, state, caller, false) }
  }

  var waiting = line_for_message(state, id, number)
  stopped = waiting.stop(number, revision) catch refusal { fail conflict(refusal) }
  prove every draft in (old state).line(id).waiting {
    if draft.number > number and not draft.stands_alone { stopped.dependents.has(draft) }
  }

  settle(edit state, id, :adviser, stopped.draft, fate, now)
  return_to_writer(edit state, id, stopped.dependents, number, now)
  release_and_save(edit state, id, waiting, prescreened, now)
}

fn return_to_writer(edit state: State, id: Str, drafts: [Draft], because_of: Int, now: Moment) {
  claim every draft in drafts { safeguards.is_returned(state, id, draft, because_of) }
  claim records_only(state, old state, id, drafts, some(because_of))

  for draft in drafts {
    settle(edit state, id, :adviser, draft, :returned(because_of), now)
  }
}

// A follow-up may arrive just after the message that it follows was stopped, and before its writer
// has seen that. It's too late to queue behind that message, so it's refused.
pub fn check_follows(state: State, id: Str, number: Int) {
  error.check(state.has_message(id, number), "No message has the number in `follows`.")
  if state.records.get((id, number)) is some(record) and record.fate is not :delivered(_) {
    fail error.conflict("The message that this follows was stopped.", code: "follows_stopped")
  }
}

fn line_for_message(state: State, id: Str, number: Int) -> Line {
  if not state.has_message(id, number) { fail error.not_found() }
  state.line(id)
}

// These are invisible, and can make a screen show letters or words in another order than was
// screened.
fn is_direction_control(c: Char) -> Bool {
  c is '\u{61c}' | '\u{200e}' | '\u{200f}' | '\u{202a}'..='\u{202e}' | '\u{2066}'..='\u{2069}'
}

fn check_direction(text: Str) {
  error.check(
    not text.chars.any(is_direction_control),
    "An adviser's text can't have direction controls.",
  )
}

fn check_quota(written: Int) {
  if written >= max_messages {
    fail error.conflict("You can't write more in this conversation.", code: "too_many_messages")
  }
}

// Each delivery that `was` lacks is in this conversation, in the words of one of these drafts,
// which is on record. Either that was approved or it breaks no rule.
spec fn delivers_only(state: State, was: State, id: Str, drafts: [Draft]) -> Bool {
  every key: (Text, Int) {
    if state.chats.deliveries.row(key) is some(delivery) and was.chats.deliveries.row(key) is none {
      key.0 == id and delivery.from is :adviser and any draft in drafts {
        draft.wording.text == delivery.text
          and state.records.row((id, draft.number))?.draft == draft
          and (draft.wording.approval is not none
            or if words.readings(delivery.text) returns found { was.policy.allows(found) })
      }
    }
  }
}

// The records are as they were, apart from new ones for some of these drafts. Those say that they
// were returned with message `because_of`, or if that's none, that they were delivered.
spec fn records_only(state: State, was: State, id: Str, drafts: [Draft], because_of: Int?) -> Bool {
  every key: (Text, Int) {
    if was.records.row(key) is some(record) {
      state.records.row(key) == record
    } else if state.records.row(key) is some(record) {
      key.0 == id
        and key.1 == record.draft.number
        and drafts.has(record.draft)
        and record.from is :adviser
        and was.chats.conversations.row(id)?.adviser == record.writer
        and match record.fate {
          :delivered(_) => because_of is none
          :returned(number) => because_of == number
          :rejected(_) | :withdrawn => false
        }
    }
  }
}

// Every change to a line ends here, so nothing waits longer than it has to.
fn release_and_save(
  edit state: State,
  id: Str,
  take changed: Line,
  prescreened: Prescreened,
  now: Moment,
  just_screened: Int? = none,
) {
  proved require changed.is_up_to_date(just_screened, state.policy)

  claim if old changed.waiting.is_empty() or old changed.waiting[0].is_held() {
    identical(state.chats, old state.chats)
  }

  claim delivers_only(state, old state, id, old changed.waiting)
  claim safeguards.previews_nothing_risky(old state, state)
  claim safeguards.quotes_nothing_risky(old state, state)
  claim safeguards.quotes_as_written(old state, state)
  claim safeguards.only_corrects(old state, state)
  claim safeguards.keeps_messages(old state, state)
  claim records_only(state, old state, id, old changed.waiting, none)
  claim state.chats.conversations.row(id)?.adviser == old state.chats.conversations.row(id)?.adviser
  claim state.lines.differs_only_at(old state.lines, id)
  claim every draft in state.line(id).waiting {
    any was in old changed.waiting { draft == Draft { ..was, broken_rules: draft.broken_rules } }
  }

  claim every was in old changed.waiting {
    safeguards.is_on_record(state, id, state.line(id).waiting, was.number)
  }

  released = changed.release(state.policy, prescreened.still_passed(state.policy), just_screened)
  deliver_released(edit state, id, released, prescreened, now)
  state.lines.put(id, changed)
}

fn deliver_released(
  edit state: State,
  id: Str,
  released: [Draft],
  prescreened: Prescreened,
  now: Moment,
) {
  proved require every draft in released {
    draft.wording.approval is not none
      or (draft.corrects is none and state.policy.allows(words.readings(draft.wording.text)))
  }

  claim if released.is_empty() { identical(state.chats, old state.chats) }
  claim every draft in released { state.records.row((id, draft.number)) is not none }
  claim delivers_only(state, old state, id, released)
  claim safeguards.previews_nothing_risky(old state, state)
  claim safeguards.quotes_nothing_risky(old state, state)
  claim safeguards.quotes_as_written(old state, state)
  claim safeguards.only_corrects(old state, state)
  claim safeguards.keeps_messages(old state, state)
  claim records_only(state, old state, id, released, none)
  claim state.chats.conversations.row(id)?.adviser == old state.chats.conversations.row(id)?.adviser

  adviser = state.chats.conversation(id).adviser
  safe_texts = prescreened.allowed_among(quoting.texts_to_screen(state, id, released), state.policy)
  for done, draft in released {
    invariant delivers_only(state, old state, id, released)
    invariant safeguards.previews_nothing_risky(old state, state)
    invariant safeguards.quotes_as_written(old state, state)
    invariant records_only(state, old state, id, released, none)
    invariant state.chats.conversations.row(id)?.adviser == adviser

    hides_preview =
      should_hide_preview(draft.wording.text, done == released.size - 1, state.policy, prescreened)
    quote = quoting.for_client(state, id, draft, safe_texts)
    _ = deliver(edit state, id, :adviser, draft, hides_preview, quote, now)

    // This quote was safe before its delivery, and a delivery keeps every safe quote so.
    prove safeguards.quotes_nothing_risky(old state, state)
    if draft.wording.approval is none {
      state.sampling.add_unreviewed(adviser, MessageId { conversation: id, number: draft.number })
    }
  }
}

// A cut is judged as a message by itself. But of the messages that are released together, only the
// last is ever previewed. The others' cuts are hidden unread, so that a long line is no slower.
fn should_hide_preview(text: Str, is_last: Bool, policy: Policy, prescreened: Prescreened) -> Bool {
  claim result
    == (preview.cut(text) is some(cut) and not (is_last and policy.allows(words.readings(cut))))

  cut = preview.cut(text) else return false
  not is_last or not prescreened.allowed_among([cut], policy).has(cut)
}

fn deliver(
  edit state: State,
  id: Str,
  from: Side,
  draft: Draft,
  hides_preview: Bool,
  quote: Quote?,
  now: Moment,
) -> Int {
  claim state.chats.deliveries.differs_only_at(old state.chats.deliveries, (id, result))
    and old state.chats.deliveries.row((id, result)) is none
    and state.chats.deliveries.row((id, result)) is some(delivery)
    and delivery == Delivery {
      from,
      text: draft.wording.text,
      at: now,
      hides_preview,
      corrects: delivery.corrects,
      quote,
    }

  claim state.records.differs_only_at(old state.records, (id, draft.number))
    and old state.records.row((id, draft.number)) is none
    and state.records.row((id, draft.number))?.draft == draft

  claim state.chats.conversations.row(id)?.adviser == old state.chats.conversations.row(id)?.adviser
  claim if draft.corrects is none or draft.wording.approval is not none {
    safeguards.only_corrects(old state, state)
  }

  // A quote that was safe stays so.
  claim every chat: Text {
    every given: Quote? {
      if safeguards.is_quote_safe(old state, chat, given) {
        safeguards.is_quote_safe(state, chat, given)
      }
    }
  }

  corrects = draft.corrects.map(original => position_of(state, id, original))
  position = state.chats.deliver(id, Delivery {
    from,
    text: draft.wording.text,
    at: now,
    hides_preview,
    corrects,
    quote,
  })

  settle(edit state, id, from, draft, :delivered(position), now)
  if draft.corrects is some(original) {
    state.settle_finding(id, original, :corrected(draft.number))
  }

  position
}

fn position_of(state: State, id: Str, original: Int) -> Int {
  some(:delivered(position)) =
    state.records.get((id, original))?.fate else panic("only a delivered message has a finding")
  position
}

fn settle(edit state: State, id: Str, from: Side, draft: Draft, fate: Fate, now: Moment) {
  writer = state.chats.conversation(id).person_on(from)
  state.records.insert((id, draft.number), Record { from, writer, draft, fate, settled_at: now })
}

fn conflict(refusal: Refusal) -> error.Error {
  match refusal {
    :line_is_full => error.conflict("Too many messages are waiting.", code: "line_is_full")
    :not_waiting => error.conflict("That message isn't waiting.", code: "not_waiting")
    :wording_changed => error.conflict("That isn't the latest wording.", code: "wording_changed")
    :not_held => error.conflict("That message isn't held.", code: "not_held")
    :too_many_edits => error.conflict("Withdraw it, and write a new one.", code: "too_many_edits")
    :reply_in_review => error.conflict("Withdraw the reply to it first.", code: "reply_in_review")
  }
}
