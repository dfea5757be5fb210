// The rules on waiting messages: who writes, approves and stops them, and that none is lost.
part of safeguards

pub fn check_lines(before: State, after: State, is_reviewer: Bool, edit tx: Tx) {
  State { lines, records, .. } = after

  // PROVED, and checked as well

  reviewer: Str? = if is_reviewer { tx.user_id } else { none }
  approvals_are_sound = lines.all_changes(before.lines, (id, _, _) => {
    was_waiting = before.line(id).waiting
    after.line(id).waiting.all(draft => is_approval_sound(was_waiting, draft, reviewer))
  })
    and records.all_changes(before.records, ((id, _), _, now) => {
      now is some(record) and is_approval_sound(before.line(id).waiting, record.draft, reviewer)
    })

  kept_approvals = tx.keeps_rule(
    "an approval is a reviewer's, and for the wording that they read",
    approvals_are_sound,
  )

  proved require kept_approvals

  rightly_stopped = records.all_changes(before.records, (key, _, now) => {
    now is some(record) and is_rightly_stopped(before, after, tx.user_id, key, record)
  })

  kept_stoppers = tx.keeps_rule(
    "only a reviewer rejects a message, and only its writer withdraws it",
    rightly_stopped,
  )
  proved require kept_stoppers

  follow_ups_go_back = records.all_changes(before.records, ((id, number), _, now) => {
    now is some(record) and returns_follow_ups(before, after, id, number, record.fate)
  })

  kept_follow_ups =
    tx.keeps_rule("a stopped message's follow-ups go back to their writer", follow_ups_go_back)
  proved require kept_follow_ups

  only_writers = lines.all_changes(before.lines, (id, _, _) => {
    was_waiting = before.line(id).waiting
    is_by_writer = before.chats.conversations.get(id)?.adviser == tx.user_id
    after.line(id).waiting.all(draft => is_writers_own(was_waiting, draft, is_by_writer))
  })
    and records.all_changes(before.records, ((id, _), _, now) => {
      now is some(record) and is_rightly_credited(before, tx.user_id, id, record)
    })

  kept_writers = tx.keeps_rule("only its writer writes or edits a message", only_writers)
  proved require kept_writers

  none_lost = lines.all_changes(before.lines, (id, _, _) => {
    still_waiting = after.line(id).waiting
    before.line(id).waiting.all(draft => is_on_record(after, id, still_waiting, draft.number))
  })

  kept_none_lost = tx.keeps_rule("a message that leaves the line is put on record", none_lost)
  proved require kept_none_lost

  none_stuck = lines.all_changes(before.lines, (_, _, now) => {
    now is some(row) and (row.waiting.is_empty() or row.waiting[0].is_held())
  })

  kept_none_stuck = tx.keeps_rule("messages only wait behind one that's held", none_stuck)
  proved require kept_none_stuck

  // CHECKED, but not proved

  wordings_are_kept = lines.all_changes(before.lines, (id, _, _) => {
    still_waiting = after.line(id).waiting
    before.line(id).waiting.all(was => is_wording_kept(after, id, still_waiting, was))
  })

  tx.guard_rule("an edit keeps the wording that it replaces", wordings_are_kept)
}

// The message has no approval, or it had this one already, or `reviewer` is giving it now. Either
// way, its text is the one that was waiting before the change.
fn is_approval_sound(waiting: [Draft], draft: Draft, reviewer: Str?) -> Bool {
  approval = draft.wording.approval else return true
  waiting.any(was => {
    was.number == draft.number
      and was.wording.text == draft.wording.text
      and (was.wording.approval == approval or reviewer == approval.reviewer[..])
  })
}

// Whoever ended the message's wait had the right to: a reviewer for a rejection, and its writer for
// a withdrawal. A message is only returned along with an earlier one that this change stopped.
fn is_rightly_stopped(
  before: State,
  after: State,
  caller: Str,
  key: (Text, Int),
  record: Record,
) -> Bool {
  match record.fate {
    :delivered(_) => true
    :rejected(rejection) => before.has_role(caller, :reviewer) and rejection.reviewer == caller
    :withdrawn => before.chats.conversations.get(key.0)?.adviser == caller
    :returned(earlier) => earlier < key.1
      and not record.draft.stands_alone
      and not before.records.has((key.0, earlier))
      and after.records.get((key.0, earlier))?.fate is some(:rejected(_) | :withdrawn)
  }
}

// If the message was rejected or withdrawn, each one that waited behind it either stands alone, or
// was returned and waits no longer.
fn returns_follow_ups(before: State, after: State, id: Str, number: Int, fate: Fate) -> Bool {
  if fate is not :rejected(_) | :withdrawn { return true }
  before.line(id).waiting.all(draft => {
    draft.number <= number or draft.stands_alone or is_returned(after, id, draft, number)
  }) and after.line(id).waiting.all(draft => draft.number < number or draft.stands_alone)
}

// The draft is on record as sent back to the conversation's adviser, with an earlier message.
pub fn is_returned(state: State, id: Str, draft: Draft, because_of: Int) -> Bool {
  state.records.get((id, draft.number)) is some(record)
    and record.fate == :returned(because_of)
    and record.draft == draft
    and state.chats.conversations.get(id)?.adviser == record.writer
}

// The message is as it was when it last waited, or else its writer is the one who's changing it. An
// edit has to be a later revision, or a reviewer could approve wording that they hadn't read.
fn is_writers_own(waiting: [Draft], draft: Draft, is_by_writer: Bool) -> Bool {
  if is_by_writer and waiting.all(was => was.number != draft.number) { return true }
  waiting.any(was => {
    is_unedited =
      was.wording.text == draft.wording.text and was.wording.revision == draft.wording.revision
    was.number == draft.number
      and was.stands_alone == draft.stands_alone
      and was.corrects == draft.corrects
      and was.replies_to == draft.replies_to
      and (is_unedited or (is_by_writer and draft.wording.revision > was.wording.revision))
  })
}

// The record names the person on its side of the conversation, and only they chose its words.
fn is_rightly_credited(before: State, caller: Str, id: Str, record: Record) -> Bool {
  conversation = before.chats.conversations.get(id) else return false
  match record.from {
    :client => record.writer == conversation.client and caller == conversation.client
    :adviser => record.writer == conversation.adviser
      and is_writers_own(before.line(id).waiting, record.draft, caller == conversation.adviser)
  }
}

pub fn is_on_record(after: State, id: Str, waiting: [Draft], number: Int) -> Bool {
  after.records.has((id, number)) or waiting.any(draft => draft.number == number)
}

// A message that was waiting still has this wording, or else reviewers can read it as replaced.
fn is_wording_kept(after: State, id: Str, waiting: [Draft], was: Draft) -> Bool {
  revision = was.wording.revision
  waiting.any(draft => draft.number == was.number and draft.wording.revision == revision)
    or after.records.get((id, was.number))?.draft.wording.revision == revision
    or after.replaced.get((id, was.number, revision)) == was
}

// The records are as they were, apart from new ones for some of these drafts. Those say that they
// were returned with message `because_of`, or if that's none, that they were delivered.
pub spec fn records_only(
  state: State,
  was: State,
  id: Str,
  drafts: [Draft],
  because_of: Int?,
) -> Bool {
  every key: (Text, Int) {
    if was.records.row(key) is some(record) {
      state.records.row(key) == record
    } else if state.records.row(key) is some(record) {
      key.0 == id
        and key.1 == record.draft.number
        and drafts.has(record.draft)
        and record.from is :adviser
        and was.chats.conversations.row(id)?.adviser == record.writer
        and match record.fate {
          :delivered(_) => because_of is none
          :returned(number) => because_of == number
          :rejected(_) | :withdrawn => false
        }
    }
  }
}
