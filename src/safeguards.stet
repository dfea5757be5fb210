// Tests that every change has to pass before it's saved. line.stet proves what a line releases, and
// these check that nothing goes around it on the way to the stored conversation.
import server/members { Members }
import ./chats { Chats, Delivery, Quote }
import ./draw
import ./findings { Finding }
import ./line { Draft }
import ./policy { Listed, Policy }
import ./quoting
import ./records { Fate, Record }
import ./sampling { MessageId, Sample, Sampling, Verdict }
import ./state { State }
import ./words

// The caller is adding the rule, or else retiring it, under their own name.
pub fn is_added_or_retired(was: Listed?, listed: Listed, caller: Str) -> Bool {
  earlier = was else return listed.is_in_force() and listed.added_by == caller
  earlier.is_in_force()
    and not listed.is_in_force()
    and listed == Listed { ..earlier, retired_by: some(caller), retired_at: listed.retired_at }
}

pub fn has_disabled_client(state: State, members: Members, id: Str) -> Bool {
  state.chats.conversations.get(id) is some(row) and members.get(row.client)?.disabled == true
}

// The delivery is on record in these words, and either the client wrote it or it wasn't held.
pub fn is_cleared(after: State, key: (Text, Int), delivery: Delivery) -> Bool {
  (_, record) = after.records.find(it => it.position, key) else return false
  record.from == delivery.from
    and record.draft.wording.text == delivery.text
    and ((record.draft.broken_rules.is_empty() and record.draft.corrects is none)
      or record.draft.wording.approval is not none)
}

// Whatever the change delivered, either the conversation's client wrote it, or it breaks no rule in
// force, or it was waiting in just these words and has been approved. This is for proofs, since
// screening each delivery once more would double the time that a long release takes.
pub spec fn delivers_nothing_risky(
  before: State,
  after: State,
  caller: Str,
  is_reviewer: Bool,
) -> Bool {
  every key: (Text, Int) {
    if after.chats.deliveries.row(key) is some(delivery)
        and before.chats.deliveries.row(key) is none {
      match delivery.from {
        :client => before.chats.conversations.row(key.0)?.client == caller
        :adviser => (if words.readings(delivery.text) returns found { after.policy.allows(found) })
          or any draft in before.line(key.0).waiting {
            approval = after.records.row((key.0, draft.number))?.draft.wording.approval
            draft.wording.text == delivery.text
              and (draft.wording.approval is not none
                or (is_reviewer and approval?.reviewer == caller))
          }
      }
    }
  }
}

// If the change delivered an adviser's message, any text that its preview shows is either the whole
// message, or breaks no rule in force. An approval makes no difference.
pub spec fn previews_nothing_risky(before: State, after: State) -> Bool {
  every key: (Text, Int) {
    if after.chats.deliveries.row(key) is some(delivery)
        and before.chats.deliveries.row(key) is none {
      is_preview_safe(delivery, after.policy)
    }
  }
}

pub spec fn is_preview_safe(delivery: Delivery, policy: Policy) -> Bool {
  if delivery.from is :adviser and delivery.preview_text() returns some(shown) {
    shown == delivery.text or if words.readings(shown) returns found { policy.allows(found) }
  }
}

// If the change delivered a reply, its quote is of something that the client has. Any text that it
// shows of an adviser's message either breaks no rule in force, or is all of one that was approved.
pub spec fn quotes_nothing_risky(before: State, after: State) -> Bool {
  every key: (Text, Int) {
    if after.chats.deliveries.row(key) is some(delivery)
        and before.chats.deliveries.row(key) is none {
      is_quote_safe(after, key.0, delivery.quote)
    }
  }
}

pub spec fn is_quote_safe(state: State, id: Str, quote: Quote?) -> Bool {
  opaque

  if quote is some(given) {
    state.chats.deliveries.row((id, given.position)) is some(quoted)
      and if quoted.from is :adviser
          and not given.hides_text
          and quoting.excerpt(quoted.text) returns shown {
            (shown == quoted.text and was_approved(state, id, given.position))
              or if words.readings(shown) returns found { state.policy.allows(found) }
          }
  }
}

spec fn was_approved(state: State, id: Str, position: Int) -> Bool {
  any number: Int {
    state.records.row((id, number)) is some(record)
      and record.fate == :delivered(position)
      and record.draft.wording.approval is not none
  }
}

// If the delivery's quote has text, that message hadn't been corrected ahead of it.
pub fn quotes_nothing_corrected(after: Chats, key: (Text, Int), delivery: Delivery) -> Bool {
  quote = delivery.quote else return true
  correction = after.correction_of(key.0, quote.position) else return true
  quote.hides_text or correction >= key.1
}

// If the message was delivered, it has a quote just if it replies to one that was, and that quote
// has the other's position.
pub fn is_rightly_quoted(after: State, id: Str, record: Record) -> Bool {
  :delivered(position) = record.fate else return true
  delivery = after.chats.deliveries.get((id, position)) else return false
  number = record.draft.replies_to else return delivery.quote is none
  quoted = after.records.get((id, number)) else return false
  :delivered(earlier) = quoted.fate else return delivery.quote is none
  delivery.quote?.position == earlier
}

// The same, of every message that the change put on record.
pub spec fn quotes_as_written(before: State, after: State) -> Bool {
  every key: (Text, Int) {
    if after.records.row(key) is some(record) and before.records.row(key) != record {
      is_rightly_quoted(after, key.0, record)
    }
  }
}

pub fn looks_back(draft: Draft) -> Bool {
  number = draft.replies_to else return true
  1 <= number < draft.number
}

pub fn is_within_daily_limit(after: State, id: Str, delivery: Delivery) -> Bool {
  delivery.from is :adviser or after.chats.count_from_client_on(id, delivery.at) <= 200
}

// The same, of every message that the change delivered. This one is for proofs.
pub spec fn keeps_daily_limit(before: State, after: State) -> Bool {
  every key: (Text, Int) {
    if after.chats.deliveries.row(key) is some(delivery)
        and before.chats.deliveries.row(key) is none
        and delivery.from is :client
        and after.chats.count_from_client_on(key.0, delivery.at) returns count {
      count <= 200
    }
  }
}

// An adviser's message comes after their last delivery, and ahead of all that's still waiting.
pub fn is_in_order(after: State, id: Str, number: Int, record: Record) -> Bool {
  :delivered(position) = record.fate else return true
  if record.from is :client { return true }
  if after.line(id).waiting.any(draft => draft.number < number) { return false }

  from_adviser = after.chats.deliveries.all_by(it => it.sender).under((id, record.from.name))
  from_adviser.before((id, record.from.name, position)).reversed().limit(1).keys().all(previous => {
    after.records.find(it => it.position, previous) is some(((_, earlier), _)) and earlier < number
  })
}

// If the message is on record as delivered, the client has it, after all that they had before.
pub fn has_arrived(before: State, after: State, id: Str, fate: Fate) -> Bool {
  :delivered(position) = fate else return true
  after.chats.deliveries.has((id, position))
    and before.chats.last_position(id) < position <= after.chats.last_position(id)
}

// The message has no approval, or it had this one already, or `reviewer` is giving it now. Either
// way, its text is the one that was waiting before the change.
pub fn is_approval_sound(waiting: [Draft], draft: Draft, reviewer: Str?) -> Bool {
  approval = draft.wording.approval else return true
  waiting.any(was => {
    was.number == draft.number
      and was.wording.text == draft.wording.text
      and (was.wording.approval == approval or reviewer == approval.reviewer[..])
  })
}

// The message is as it was when it last waited, or else its writer is the one who's changing it. An
// edit has to be a later revision, or a reviewer could approve wording that they hadn't read.
pub fn is_writers_own(waiting: [Draft], draft: Draft, is_by_writer: Bool) -> Bool {
  if is_by_writer and waiting.all(was => was.number != draft.number) { return true }
  waiting.any(was => {
    is_unedited =
      was.wording.text == draft.wording.text and was.wording.revision == draft.wording.revision
    was.number == draft.number
      and was.stands_alone == draft.stands_alone
      and was.corrects == draft.corrects
      and was.replies_to == draft.replies_to
      and (is_unedited or (is_by_writer and draft.wording.revision > was.wording.revision))
  })
}

// If a reply to this message was held or approved, the message still has the words that it had.
pub fn keeps_reviewed_quote(waiting: [Draft], draft: Draft) -> Bool {
  waiting.all(was => was.number != draft.number or was.wording.text == draft.wording.text)
    or waiting.all(reply => {
      reply.replies_to != draft.number or (not reply.is_held() and reply.wording.approval is none)
    })
}

// The record names the person on its side of the conversation, and only they chose its words.
pub fn is_rightly_credited(before: State, caller: Str, id: Str, record: Record) -> Bool {
  conversation = before.chats.conversations.get(id) else return false
  match record.from {
    :client => record.writer == conversation.client and caller == conversation.client
    :adviser => record.writer == conversation.adviser
      and is_writers_own(before.line(id).waiting, record.draft, caller == conversation.adviser)
  }
}

// Whoever ended the message's wait had the right to: a reviewer for a rejection, and its writer for
// a withdrawal. A message is only returned along with an earlier one that this change stopped.
pub fn is_rightly_stopped(
  before: State,
  after: State,
  caller: Str,
  key: (Text, Int),
  record: Record,
) -> Bool {
  match record.fate {
    :delivered(_) => true
    :rejected(rejection) => before.has_role(caller, :reviewer) and rejection.reviewer == caller
    :withdrawn => before.chats.conversations.get(key.0)?.adviser == caller
    :returned(earlier) => earlier < key.1
      and not record.draft.stands_alone
      and not before.records.has((key.0, earlier))
      and after.records.get((key.0, earlier))?.fate is some(:rejected(_) | :withdrawn)
  }
}

// The draft is on record as sent back to the conversation's adviser, with an earlier message.
pub fn is_returned(state: State, id: Str, draft: Draft, because_of: Int) -> Bool {
  state.records.get((id, draft.number)) is some(record)
    and record.fate == :returned(because_of)
    and record.draft == draft
    and state.chats.conversations.get(id)?.adviser == record.writer
}

// If the message was rejected or withdrawn, each one that waited behind it either stands alone, or
// was returned and waits no longer.
pub fn returns_follow_ups(before: State, after: State, id: Str, number: Int, fate: Fate) -> Bool {
  if fate is not :rejected(_) | :withdrawn { return true }
  before.line(id).waiting.all(draft => {
    draft.number <= number or draft.stands_alone or is_returned(after, id, draft, number)
  }) and after.line(id).waiting.all(draft => draft.number < number or draft.stands_alone)
}

pub fn is_on_record(after: State, id: Str, waiting: [Draft], number: Int) -> Bool {
  after.records.has((id, number)) or waiting.any(draft => draft.number == number)
}

// A message that was waiting still has this wording, or else reviewers can read it as replaced.
pub fn is_wording_kept(after: State, id: Str, waiting: [Draft], was: Draft) -> Bool {
  revision = was.wording.revision
  waiting.any(draft => draft.number == was.number and draft.wording.revision == revision)
    or after.records.get((id, was.number))?.draft.wording.revision == revision
    or after.replaced.get((id, was.number, revision)) == was
}

// If the message reached the client without a review, this change made it eligible for a sample.
pub fn can_be_sampled(before: State, after: State, message: MessageId, record: Record) -> Bool {
  if record.from is :client or record.fate is not :delivered(_) { return true }
  if record.draft.wording.approval is not none { return true }
  first_new = (record.writer, before.sampling.unreviewed.count_under(record.writer))
  after.sampling.unreviewed.all().under(record.writer).from(first_new).values().has(message)
}

// This change delivered the message with no review, and gave it one place, which is at the end of
// its writer's population.
pub fn belongs_in_population(
  before: State,
  after: State,
  key: (Text, Int),
  message: MessageId,
) -> Bool {
  (adviser, place) = key
  record = after.records.get((message.conversation, message.number)) else return false
  first_new = before.sampling.unreviewed.count_under(adviser)
  added = after.sampling.unreviewed.all().under(adviser).from((adviser, first_new)).values()
  not before.records.has((message.conversation, message.number))
    and record.writer == adviser
    and record.from is :adviser
    and record.fate is :delivered(_)
    and record.draft.wording.approval is none
    and first_new <= place < first_new + added.size
    and added.count(each => each == message) == 1
}

// The sample is of the adviser's oldest messages that no other covers, and its seed gives its
// picks.
pub fn is_next_sample(before: Sampling, sample: Sample) -> Bool {
  sample.first == (before.covered.get(sample.adviser) else 0)
    and sample.population == min(before.count_undrawn(sample.adviser), draw.max_population)
    and sample.percent == before.percent
    and sample.picks == draw.picks(sample.seed, sample.population, sample.percent)
}

// The sample was open, and nothing that was drawn has changed.
pub fn is_only_signed_off(was: Sample?, sample: Sample) -> Bool {
  was == Sample { ..sample, sign_off: none }
}

// The verdict is in the caller's own name, and for a place in a sample that was open.
pub fn is_rightly_judged(before: Sampling, caller: Str, key: (Int, Int), verdict: Verdict) -> Bool {
  (number, place) = key
  sample = before.samples.get(number) else return false
  verdict.reviewer == caller
    and sample.sign_off is none
    and 0 <= place < sample.population
    and verdict.is_pick == sample.picks.has(place)
}

// The conversation and number of the message at a place in a sample.
fn message_at(sampling: Sampling, key: (Int, Int)) -> (Text, Int)? {
  sample = try sampling.samples.get(key.0)
  message = try sampling.unreviewed.get((sample.adviser, sample.first + key.1))
  (message.conversation, message.number)
}

pub fn finding_at(state: State, key: (Int, Int)) -> Finding? {
  state.findings.get(try message_at(state.sampling, key))
}

// The finding is for the message that a verdict failed, and goes to that sample's adviser.
pub fn is_rightly_opened(after: State, key: (Text, Int), finding: Finding) -> Bool {
  judged = (finding.sample, finding.place)
  after.sampling.verdicts.get(judged)?.outcome is some(:failed(_))
    and message_at(after.sampling, judged) == key
    and after.sampling.samples.get(finding.sample)?.adviser == finding.adviser
}

// A finding begins unsettled, and its only change is to be settled.
pub fn is_rightly_settled(
  after: State,
  key: (Text, Int),
  was: Finding?,
  finding: Finding,
  caller: Str,
  is_reviewer: Bool,
) -> Bool {
  earlier = was else return finding.settlement is none
  earlier == Finding { ..finding, settlement: none } and match finding.settlement {
    some(:corrected(by)) => is_corrected(after, key.0, key.1, by)
    some(:waived(waiver)) => is_reviewer and waiver.reviewer == caller
    none => true
  }
}

// The client has message `by` in wording that was approved, marked as correcting the original.
pub fn is_corrected(state: State, id: Str, original: Int, by: Int) -> Bool {
  correction = state.records.get((id, by)) else return false
  :delivered(position) = correction.fate else return false
  delivery = state.chats.deliveries.get((id, position)) else return false
  marked = delivery.corrects else return false
  correction.draft.corrects == original
    and correction.draft.wording.approval is not none
    and correction.draft.wording.text == delivery.text
    and state.records.get((id, original))?.fate == :delivered(marked)
}

pub fn are_corrections_due(state: State, id: Str) -> Bool {
  originals = state.line(id).waiting.filter_map(draft => draft.corrects)
  originals.all(original => {
    originals.count(each => each == original) == 1
      and state.findings.get((id, original)) is some(finding)
      and finding.settlement is none
  })
}

// A delivered correction has settled its finding, and no other delivery is marked as one.
pub fn is_rightly_linked(after: State, id: Str, record: Record) -> Bool {
  :delivered(position) = record.fate else return true
  original =
    record.draft.corrects else return after.chats.deliveries.get((id, position))?.corrects is none
  after.findings.get((id, original))?.settlement == :corrected(record.draft.number)
}

// Each pick has a verdict, and each message that failed has a finding that's settled.
pub fn is_reviewed(state: State, number: Int) -> Bool {
  sample = state.sampling.samples.get(number) else return false
  verdicts = state.sampling.verdicts
  sample.picks.all(place => verdicts.has((number, place)))
    and verdicts.all().under(number).keys().all(key => {
      verdicts.get(key)?.outcome == :passed or finding_at(state, key)?.settlement is not none
    })
}

// Each finding that changed was unsettled, and has now been corrected.
pub spec fn only_corrects(before: State, after: State) -> Bool {
  every key: (Text, Int) {
    if after.findings.row(key) != before.findings.row(key) {
      after.findings.row(key) is some(finding)
        and before.findings.row(key) == Finding { ..finding, settlement: none }
        and finding.settlement is some(:corrected(by))
        and is_corrected(after, key.0, key.1, by)
    }
  }
}

// Every delivery, record, place in a population and replaced wording is still there, as it was.
pub spec fn keeps_messages(before: State, after: State) -> Bool {
  (every key: (Text, Int) {
    (if before.chats.deliveries.row(key) is some(was) { after.chats.deliveries.row(key) == was })
      and (if before.records.row(key) is some(was) { after.records.row(key) == was })
      and if before.sampling.unreviewed.row(key) is some(was) {
        after.sampling.unreviewed.row(key) == was
      }
  })
    and every key: (Text, Int, Int) {
      if before.replaced.row(key) is some(was) { after.replaced.row(key) == was }
    }
}

// What `State.rules` needs to know about the messages in a change. Each function in posting.stet
// claims it, so that the rules are proved one function at a time.
pub spec fn is_sound(before: State, after: State, caller: Str, is_reviewer: Bool) -> Bool {
  reviewer: Str? = if is_reviewer { caller } else { none }
  delivers_nothing_risky(before, after, caller, is_reviewer)
    and previews_nothing_risky(before, after)
    and quotes_nothing_risky(before, after)
    and quotes_as_written(before, after)
    and keeps_daily_limit(before, after)
    and only_corrects(before, after)
    and (every id: Text {
      if after.lines.row(id) != before.lines.row(id) {
        is_by_writer = before.chats.conversations.row(id)?.adviser == caller
        (every draft in after.line(id).waiting {
          is_writers_own(before.line(id).waiting, draft, is_by_writer)
            and is_approval_sound(before.line(id).waiting, draft, reviewer)
            and keeps_reviewed_quote(before.line(id).waiting, draft)
        })
          and every draft in before.line(id).waiting {
            is_on_record(after, id, after.line(id).waiting, draft.number)
          }
      }
    })
    and every key: (Text, Int) {
      if after.records.row(key) is some(record) and before.records.row(key) != record {
        is_rightly_credited(before, caller, key.0, record)
          and is_approval_sound(before.line(key.0).waiting, record.draft, reviewer)
          and (record.from is :client
            or keeps_reviewed_quote(before.line(key.0).waiting, record.draft))
      }
    }
}
