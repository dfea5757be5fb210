// The adviser's and the reviewers' versions of a conversation. Each has every message in the order
// written, so one that's held keeps its place. Only a reviewer's has the `review`, or a finding's
// `waiver`.
import json { Json }
import ./access { Seat }
import ./chats { Side }
import ./excerpts { Excerpt }
import ./findings { FindingStatus }
import ./line { Draft }
import ./paging { Messages, Since }
import ./records { Record }
import ./state { State }

pub type Status = held | queued | delivered | rejected | withdrawn | returned | replaced

pub data BrokenRule { number: Int, phrase: Text }

pub data Review {
  broken_rules: List<BrokenRule>,
  approved_by: Text? = none,
  approved_at: Moment? = none,
  rejected_by: Text? = none,
}

pub data WaiverView { reason: Text, by: Text, at: Moment }
pub data FindingView { reason: Text, status: FindingStatus, waiver: WaiverView? = none }
pub data QuoteView { number: Int, from: Side, text: Text }

pub data Message is Json {
  number: Int,
  from: Side,
  status: Status,
  text: Text,
  revision: Int,
  written_at: Moment,
  stands_alone: Bool,
  missing_warnings: List<Text>,
  corrects: Int?,
  quote: QuoteView?,
  settled_at: Moment? = none,  // when it was delivered or stopped
  position: Int? = none,       // where the client sees it
  reason: Text? = none,        // why it was rejected
  because_of: Int? = none,     // the message that it was returned with
  finding: FindingView? = none,
  review: Review? = none,
}

pub fn messages(state: State, seat: Seat, since: Since) -> Messages<Message> {
  proved require seat.role is not :client

  id = seat.conversation
  waiting = state.line(id).waiting
  since.page(state.last_number(id), number => {
    if state.records.get((id, number)) is some(record) { return of_record(state, seat, record) }
    of_draft(
      state,
      seat,
      waiting.first_where(it => it.number == number) else panic("numbers have no gaps"),
    )
  })
}

pub fn message(state: State, seat: Seat, number: Int) -> Message {
  proved require seat.role is not :client
  require state.has_message(seat.conversation, number)

  messages(state, seat, Since { after: number - 1, limit: 1 }).items[0]
}

// Every wording that the message has had, from the first to the latest.
pub fn revisions(state: State, seat: Seat, number: Int) -> List<Message> {
  proved require seat.role is not :client

  earlier = state.replaced.all().under((seat.conversation, number)).values()
  earlier.map(draft => Message { ..of_draft(state, seat, draft), status: :replaced })
    + [message(state, seat, number)]
}

pub fn of_draft(state: State, seat: Seat, draft: Draft) -> Message {
  proved require seat.role is not :client
  claim if seat.role is not :reviewer { result.review is none }
  claim result.quote?.number == draft.replies_to

  Message {
    number: draft.number,
    from: :adviser,
    status: if draft.is_held() { :held } else { :queued },
    text: draft.wording.text,
    revision: draft.wording.revision,
    written_at: draft.wording.written_at,
    stands_alone: draft.stands_alone,
    missing_warnings: draft.broken_rules.filter_map(
      number => state.policy.rule(number).warning?.text
    ),
    corrects: draft.corrects,
    quote: draft.replies_to.map(number => quote_of(state, seat.conversation, number)),
    review: if seat.role is :reviewer { review_of(state, draft) } else { none },
  }
}

pub fn of_record(state: State, seat: Seat, record: Record) -> Message {
  proved require seat.role is not :client
  claim if seat.role is not :reviewer { result.review is none and result.finding?.waiver is none }
  claim result.quote?.number == record.draft.replies_to

  var view = of_draft(state, seat, record.draft)
  view.from = record.from
  view.settled_at = record.settled_at
  match record.fate {
    :delivered(position) => {
      view.status = :delivered
      view.position = position
      view.finding = finding_of(state, seat, record.draft.number)
    }
    :rejected(rejection) => {
      view.status = :rejected
      view.reason = some(rejection.reason)
      if edit view.review is some(review) { review.rejected_by = state.name_of(rejection.reviewer) }
    }
    :withdrawn => view.status = :withdrawn
    :returned(because_of) => {
      view.status = :returned
      view.because_of = because_of
    }
  }

  view
}

// A message that's still waiting may yet be edited, so a reply keeps no copy of its text.
fn quote_of(state: State, id: Str, number: Int) -> QuoteView {
  if state.records.get((id, number)) is some(record) {
    return QuoteView {
      number,
      from: record.from,
      text: Excerpt.quote.take_from(record.draft.wording.text),
    }
  }

  some(some(text)) =
    state.lines.read(id, line => line.text_of(number)) else panic("numbers have no gaps")
  QuoteView { number, from: :adviser, text: Excerpt.quote.take_from(text) }
}

fn finding_of(state: State, seat: Seat, number: Int) -> FindingView? {
  finding = try state.findings.get((seat.conversation, number))
  outcome = state.sampling.verdicts.get((finding.sample, finding.place))?.outcome
  some(:failed(reason)) = outcome else panic("only a fail opens a finding")
  var view = FindingView { reason, status: try state.finding_status(seat.conversation, number) }
  if seat.role is :reviewer and finding.settlement is some(:waived(waiver)) {
    view.waiver = WaiverView {
      reason: waiver.reason,
      by: state.name_of(waiver.reviewer),
      at: waiver.at,
    }
  }

  view
}

fn review_of(state: State, draft: Draft) -> Review {
  Review {
    broken_rules: draft.broken_rules.map(number => BrokenRule {
      number,
      phrase: state.policy.rule(number).phrase.text,
    }),
    approved_by: draft.wording.approval.map(approval => state.name_of(approval.reviewer)),
    approved_at: draft.wording.approval?.at,
  }
}
