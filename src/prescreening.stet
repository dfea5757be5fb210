// Screens wording in a read, ahead of the change that shows it to a client. A change may take about
// a second, and holds up every other writer, but screening a whole line can take longer than that.
//
// This only saves the change time, and decides nothing. The change itself screens whatever wasn't
// foreseen here, and everything if the rules have changed in between.
import ./access { Seat }
import ./excerpts { Excerpt }
import ./line { Draft, Wording }
import ./policy { Policy }
import ./quoting
import ./screening { Rule }
import ./state { State }
import ./words

// What's about to be done to a waiting message. To stop it is to reject or withdraw it.
pub type Action = approve | reword(text: Text) | stop

// Screens what the action would release: the messages, the last one's preview and their quotes.
pub fn for_action(
  state: State,
  seat: Seat,
  number: Int,
  revision: Int,
  action: Action,
) -> Prescreened {
  var prescreened = Prescreened.nothing()
  waiting = state.line(seat.conversation).waiting

  // Only the first holds others up, and an action on another revision will be refused.
  if waiting.first().map(front => (front.number, front.wording.revision)) != (number, revision) {
    return prescreened
  }

  // This goes past the next held message, which may be approved before the change begins.
  for draft in waiting {
    if not draft.needs_approval() { prescreened.screen(draft.wording.text, state.policy) }
  }

  // An edit's own wording and its preview are left to the change, as a new message's are.
  leaving = would_leave(waiting, action, prescreened.passed)
  if leaving.last() is some(last)
      and not (action is :reword(_) and last.number == number)
      and Excerpt.preview.cut(last.wording.text) is some(cut) {
    prescreened.screen(cut, state.policy)
  }

  for quoted in quoting.texts_to_screen(state, seat.conversation, leaving) {
    prescreened.screen(quoted, state.policy)
  }

  prescreened
}

// Returns the messages that an action on the first would release, if an edit clears it.
fn would_leave(waiting: [Draft], action: Action, passed: [Text]) -> List<Draft> {
  require not waiting.is_empty()

  front = waiting[0]
  var leaving: List<Draft> = match action {
    :approve => [front]

    // The replies that leave with it will quote its new wording.
    :reword(text) => [Draft { ..front, wording: Wording { ..front.wording, text } }]
    :stop => []
  }

  for draft in waiting[1..] {
    if action is :stop and draft.depends_on(front.number) { continue }
    is_cleared = draft.wording.approval is not none or passed.has(draft.wording.text)
    if draft.is_held() or not is_cleared { break }
    leaving.push(draft)
  }

  leaving
}

// Screens the quote for a new reply to the message that its writer named.
pub fn for_reply(state: State, seat: Seat, named: Int) -> Prescreened {
  number = quoting.number_of(state, seat.conversation, seat.side(), named)
  var prescreened = Prescreened.nothing()
  if quoting.text_to_screen(state, seat.conversation, number, []) is some(quoted) {
    prescreened.screen(quoted, state.policy)
  }

  prescreened
}

// Texts that were found to break none of these rules, and those that were found to break some.
pub type Prescreened { rules: List<Rule> = [], passed: List<Text> = [], failed: List<Text> = [] }
  claim every text in @passed { words.readings(text) returns _ and breaks_none(@rules, text) }
  claim every text in @failed {
    words.readings(text) returns _ and not breaks_none(@rules, text)
  }

spec fn breaks_none(rules: [Rule], text: Str) -> Bool {
  every rule in rules { not screening.breaks(rule, words.readings(text)) }
}

pub fn Prescreened.nothing() -> Prescreened { Prescreened {} }

fn Prescreened.has(self, text: Str) -> Bool { @passed.has(text) or @failed.has(text) }

fn Prescreened.screen(edit self, text: Str, policy: Policy) {
  // A waiting message may come up again, as a reply's quote.
  if @has(text) { return }

  // Copying the rules can take longer than an approval that has nothing to screen.
  if @passed.is_empty() and @failed.is_empty() { @rules = policy.in_force() }

  found = words.readings(text)
  if @rules.any(rule => rule.is_broken_by(found)) { @failed.push(text) } else { @passed.push(text) }
}

// Returns those of the texts that break no rule in force. It screens any that weren't screened
// under the same rules. Comparing the rules can be slow, so ask about all of the texts at once.
pub fn Prescreened.allowed_among(self, texts: [Text], policy: Policy) -> List<Text> {
  claim every text in result {
    words.readings(text) returns _ and policy.allows(words.readings(text))
  }

  claim every text in texts {
    words.readings(text) returns _ and result.has(text) == policy.allows(words.readings(text))
  }

  if texts.is_empty() { return [] }
  is_current = texts.any(text => @has(text)) and policy.has_in_force(@rules)
  var allowed = List<Text>()
  for text in texts {
    is_allowed = if is_current and @has(text) {
      @passed.has(text)
    } else {
      policy.broken_by(words.readings(text)).is_empty()
    }

    prove words.readings(text) returns _ and is_allowed == policy.allows(words.readings(text))
    if is_allowed { allowed.push(text) }
  }

  allowed
}

// Returns the texts that needn't be screened again, which is none if the rules have changed. This
// screens nothing, so that a line's release can stop at the first message that breaks a rule.
pub fn Prescreened.still_passed(self, policy: Policy) -> List<Text> {
  claim every text in result {
    words.readings(text) returns _ and policy.allows(words.readings(text))
  }

  if @passed.is_empty() or not policy.has_in_force(@rules) { [] } else { @passed }
}
