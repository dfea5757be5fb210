// Which message a reply answers, and how much of it is quoted.
import error
import unicode
import ./chats { Quote, Side }
import ./line { Draft }
import ./state { State }

const length = 60

// Returns the start of the text, or none if all of it fits.
pub fn cut(text: Str) -> Str? {
  start = unicode.first_graphemes(text, length)
  if start.size < text.size { start } else { none }
}

pub fn excerpt(text: Str) -> Text { cut(text) else text }

// Returns the number of the message that a writer names, which a client does by its position.
pub fn number_of(state: State, id: Str, writer: Side, named: Int) -> Int {
  claim if writer is :adviser {
    succeeds == state.has_message(id, named) and if succeeds { result == named }
  } else if succeeds {
    state.records.row((id, result))?.fate == :delivered(named)
  }

  if writer is :adviser {
    error.check(state.has_message(id, named), "No message has the number in `replies_to`.")
    return named
  }

  ((_, number), _) = state.records.find(it => it.position, (id, named))
    else fail error.bad_request("No message has the position in `replies_to`.")

  number
}

// A cut can lose a warning or an excuse, so one of an adviser's message is screened before a client
// is shown it. The message may be among those that are `leaving` the line with its reply.
pub fn cut_to_screen(state: State, id: Str, number: Int, leaving: [Draft]) -> Text? {
  if leaving.first_where(draft => draft.number == number) is some(quoted) {
    return cut(quoted.wording.text)
  }

  record = try state.records.get((id, number))
  if record.from is :client or record.fate is not :delivered(_) { return none }
  cut(record.draft.wording.text)
}

pub fn cuts_to_screen(state: State, id: Str, leaving: [Draft]) -> List<Text> {
  var cuts = List<Text>()
  for draft in leaving {
    number = draft.replies_to else continue
    cuts.push_unique(cut_to_screen(state, id, number, leaving) else continue)
  }

  cuts
}

// What the client gets with a message that's being delivered. All that was written ahead of it has
// been settled by then, and one that was stopped mustn't leave a trace.
pub fn for_client(state: State, id: Str, draft: Draft, safe_cuts: [Text]) -> Quote? {
  record =
    state.records.get((id, try draft.replies_to)) else panic("a reply comes after its message")
  :delivered(position) = record.fate else return none
  quoted = state.chats.deliveries.get((id, position)) else panic("positions have no gaps")
  hides_text = quoted.from is :adviser
    and cut(quoted.text) is some(start)
    and not safe_cuts.any(safe => safe == start)
  Quote { position, hides_text }
}
