// Which message a reply answers, and whether the client's quote of it has text.
import error
import ./chats { Quote, Side }
import ./excerpts { Excerpt }
import ./line { Approval, Draft }
import ./records { Record }
import ./safeguards
import ./state { State }
import ./words

// Returns the number of the message that a writer names, which a client does by its position.
pub fn number_of(state: State, id: Str, writer: Side, named: Int) -> Int {
  claim if writer is :adviser {
    succeeds == state.has_message(id, named) and if succeeds { result == named }
  } else if succeeds {
    state.records.row((id, result))?.fate == :delivered(named)
  }

  if writer is :adviser {
    error.check(state.has_message(id, named), "No message has the number in `replies_to`.")
    return named
  }

  ((_, number), _) = state.records.find(it => it.position, (id, named))
    else fail error.bad_request("No message has the position in `replies_to`.")

  number
}

// What a quote shows of an adviser's text, unless a reviewer approved just that. A cut can lose a
// warning or an excuse, and a whole message may break a rule that's newer than it.
fn unapproved_excerpt(text: Str, approval: Approval?) -> Text? {
  if Excerpt.quote.cut(text) is some(cut) { return some(cut) }
  if approval is none { some(text) } else { none }
}

// What has to be screened before a client is shown a quote of this message. `for_client` goes by
// this too, so it asks for just the texts that `texts_to_screen` had screened.
fn unapproved_quote(state: State, id: Str, record: Record) -> Text? {
  :delivered(position) = record.fate else return none
  quoted = state.chats.deliveries.get((id, position)) else panic("positions have no gaps")
  if quoted.from is :client { return none }
  unapproved_excerpt(quoted.text, record.draft.wording.approval)
}

// The same, by the message's number. If it's among those that are `leaving` the line with its
// reply, it has no record yet, but will have one in these words by the time that it's quoted.
pub fn text_to_screen(state: State, id: Str, number: Int, leaving: [Draft]) -> Text? {
  if leaving.first_where(draft => draft.number == number) is some(quoted) {
    return unapproved_excerpt(quoted.wording.text, quoted.wording.approval)
  }

  unapproved_quote(state, id, try state.records.get((id, number)))
}

pub fn texts_to_screen(state: State, id: Str, leaving: [Draft]) -> List<Text> {
  var texts = List<Text>()
  for draft in leaving {
    number = draft.replies_to else continue
    texts.push_unique(text_to_screen(state, id, number, leaving) else continue)
  }

  texts
}

// What the client gets with a message that's being delivered. All that was written ahead of it has
// been settled by then, and one that was stopped mustn't leave a trace. `safe_texts` are those of
// `texts_to_screen` that passed.
pub fn for_client(state: State, id: Str, draft: Draft, safe_texts: [Text]) -> Quote? {
  claim if every text in safe_texts {
    words.readings(text) returns _ and state.policy.allows(words.readings(text))
  } {
    safeguards.is_quote_safe(state, id, result)
  }

  record =
    state.records.get((id, try draft.replies_to)) else panic("a reply comes after its message")
  :delivered(position) = record.fate else return none
  is_risky =
    unapproved_quote(state, id, record) is some(shown) and not safe_texts.any(safe => safe == shown)
  is_corrected = state.chats.correction_of(id, position) is not none
  Quote {
    position,
    hides_text: is_risky or is_corrected or is_edited_since_approval(record.draft, draft),
  }
}

// Such an edit is refused, but a reply may have been waiting since a release that allowed it.
fn is_edited_since_approval(quoted: Draft, reply: Draft) -> Bool {
  approval = reply.wording.approval else return false
  quoted.wording.revision > 1 and quoted.wording.written_at > approval.at
}
