// Which message a reply answers, and how much of it is quoted.
import error
import unicode
import ./chats { Side }
import ./state { State }

const length = 60

// Returns the start of the text, or none if all of it fits.
pub fn cut(text: Str) -> Str? {
  start = unicode.first_graphemes(text, length)
  if start.size < text.size { start } else { none }
}

pub fn excerpt(text: Str) -> Text { cut(text) else text }

// Returns the number of the message that a writer names, which a client does by its position.
pub fn number_of(state: State, id: Str, writer: Side, named: Int) -> Int {
  if writer is :adviser {
    error.check(state.has_message(id, named), "No message has the number in `replies_to`.")
    return named
  }

  ((_, number), _) = state.records.find(it => it.position, (id, named))
    else fail error.bad_request("No message has the position in `replies_to`.")

  number
}
