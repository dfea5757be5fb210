// Takes messages from the front of a line to the client, and settles each one's preview and quote.
import ./chats { Delivery, Quote, Side }
import ./excerpts { Excerpt }
import ./line { Draft, Line }
import ./policy { Policy }
import ./prescreening { Prescreened }
import ./quoting
import ./safeguards
import ./sampling { MessageId }
import ./state { State }
import ./words

// Each delivery that `was` lacks is in this conversation, in the words of one of these drafts,
// which is on record. Either that was approved or it breaks no rule.
spec fn delivers_only(state: State, was: State, id: Str, drafts: [Draft]) -> Bool {
  every key: (Text, Int) {
    if state.chats.deliveries.row(key) is some(delivery) and was.chats.deliveries.row(key) is none {
      key.0 == id and delivery.from is :adviser and any draft in drafts {
        draft.wording.text == delivery.text
          and state.records.row((id, draft.number))?.draft == draft
          and (draft.wording.approval is not none
            or if words.readings(delivery.text) returns found { was.policy.allows(found) })
      }
    }
  }
}

// Every change to a line ends here, so nothing waits longer than it has to.
pub fn release_and_save(
  edit state: State,
  id: Str,
  take changed: Line,
  prescreened: Prescreened,
  now: Moment,
  just_screened: Int? = none,
) {
  proved require changed.is_up_to_date(just_screened, state.policy)

  claim if old changed.waiting.is_empty() or old changed.waiting[0].is_held() {
    identical(state.chats, old state.chats)
  }

  claim delivers_only(state, old state, id, old changed.waiting)
  claim safeguards.previews_nothing_risky(old state, state)
  claim safeguards.quotes_nothing_risky(old state, state)
  claim safeguards.quotes_as_written(old state, state)
  claim safeguards.only_corrects(old state, state)
  claim safeguards.keeps_messages(old state, state)
  claim safeguards.records_only(state, old state, id, old changed.waiting, none)
  claim state.chats.conversations.row(id)?.adviser == old state.chats.conversations.row(id)?.adviser
  claim state.lines.differs_only_at(old state.lines, id)
  claim every draft in state.line(id).waiting {
    any was in old changed.waiting { draft == Draft { ..was, broken_rules: draft.broken_rules } }
  }

  claim every was in old changed.waiting {
    safeguards.is_on_record(state, id, state.line(id).waiting, was.number)
  }

  released = changed.release(state.policy, prescreened.still_passed(state.policy), just_screened)
  deliver_released(edit state, id, released, prescreened, now)
  state.lines.put(id, changed)
}

fn deliver_released(
  edit state: State,
  id: Str,
  released: [Draft],
  prescreened: Prescreened,
  now: Moment,
) {
  proved require every draft in released {
    draft.wording.approval is not none
      or (draft.corrects is none and state.policy.allows(words.readings(draft.wording.text)))
  }

  claim if released.is_empty() { identical(state.chats, old state.chats) }
  claim every draft in released { state.records.row((id, draft.number)) is not none }
  claim delivers_only(state, old state, id, released)
  claim safeguards.previews_nothing_risky(old state, state)
  claim safeguards.quotes_nothing_risky(old state, state)
  claim safeguards.quotes_as_written(old state, state)
  claim safeguards.only_corrects(old state, state)
  claim safeguards.keeps_messages(old state, state)
  claim safeguards.records_only(state, old state, id, released, none)
  claim state.chats.conversations.row(id)?.adviser == old state.chats.conversations.row(id)?.adviser

  adviser = state.chats.conversation(id).adviser
  safe_texts = prescreened.allowed_among(quoting.texts_to_screen(state, id, released), state.policy)
  for done, draft in released {
    // So far, only cleared wording has gone out.
    invariant delivers_only(state, old state, id, released)

    // No preview so far is risky, even of a message that was approved.
    invariant safeguards.previews_nothing_risky(old state, state)
    invariant safeguards.quotes_as_written(old state, state)
    invariant safeguards.records_only(state, old state, id, released, none)
    invariant state.chats.conversations.row(id)?.adviser == adviser

    hides_preview =
      should_hide_preview(draft.wording.text, done == released.size - 1, state.policy, prescreened)
    quote = quoting.for_client(state, id, draft, safe_texts)
    _ = deliver(edit state, id, :adviser, draft, hides_preview, quote, now)

    // This quote was safe before its delivery, and a delivery keeps every safe quote so.
    prove safeguards.quotes_nothing_risky(old state, state)
    if draft.wording.approval is none {
      state.sampling.add_unreviewed(adviser, MessageId { conversation: id, number: draft.number })
    }
  }
}

// A cut is judged as a message by itself. But of the messages that are released together, only the
// last is ever previewed. The others' cuts are hidden unread, so that a long line is no slower.
fn should_hide_preview(text: Str, is_last: Bool, policy: Policy, prescreened: Prescreened) -> Bool {
  claim result
    == (Excerpt.preview.cut(text) is some(cut)
      and not (is_last and policy.allows(words.readings(cut))))

  cut = Excerpt.preview.cut(text) else return false
  not is_last or not prescreened.allowed_among([cut], policy).has(cut)
}

// Gives the client one message, with no screening, and returns its position.
pub fn deliver(
  edit state: State,
  id: Str,
  from: Side,
  draft: Draft,
  hides_preview: Bool,
  quote: Quote?,
  now: Moment,
) -> Int {
  claim state.chats.deliveries.differs_only_at(old state.chats.deliveries, (id, result))
    and old state.chats.deliveries.row((id, result)) is none
    and state.chats.deliveries.row((id, result)) is some(delivery)
    and delivery == Delivery {
      from,
      text: draft.wording.text,
      at: now,
      hides_preview,
      corrects: delivery.corrects,
      quote,
    }

  claim state.records.differs_only_at(old state.records, (id, draft.number))
    and old state.records.row((id, draft.number)) is none
    and state.records.row((id, draft.number))?.draft == draft

  claim state.chats.conversations.row(id)?.adviser == old state.chats.conversations.row(id)?.adviser
  claim if draft.corrects is none or draft.wording.approval is not none {
    safeguards.only_corrects(old state, state)
  }

  // A quote that was safe stays so.
  claim every chat: Text {
    every given: Quote? {
      if safeguards.is_quote_safe(old state, chat, given) {
        safeguards.is_quote_safe(state, chat, given)
      }
    }
  }

  corrects = draft.corrects.map(original => position_of(state, id, original))
  position = state.chats.deliver(id, Delivery {
    from,
    text: draft.wording.text,
    at: now,
    hides_preview,
    corrects,
    quote,
  })

  state.put_on_record(id, from, draft, :delivered(position), now)
  if draft.corrects is some(original) {
    state.settle_finding(id, original, :corrected(draft.number))
  }

  position
}

fn position_of(state: State, id: Str, original: Int) -> Int {
  some(:delivered(position)) =
    state.records.get((id, original))?.fate else panic("only a delivered message has a finding")
  position
}
