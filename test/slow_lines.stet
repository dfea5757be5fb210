// What the scripts share, to release a line that takes seconds to screen.
import json { Json }
import web
import ./helpers { Bank, NewRule, Numbered, Quoting }

data Preview { position: Int }
data Summary is Json { unread: Int, preview: Preview? }

// What's slow to screen in a line: its messages in all, the cut for each one's preview, or the cut
// that they quote.
pub type Slow = messages | cuts | quotes

fn Slow.text(self) -> Text {
  // Joined emoji count as one character, but each of these is a word.
  emoji = ("㊙\u{200d}".repeat(20) + "㊗\u{200d}" + "㊙\u{200d}".repeat(20)).repeat(47)
  match self {
    :messages => ("safe ".repeat(15) + "not ").repeat(50)
    :cuts => emoji + " guaranteed".repeat(10)
    :quotes => emoji + "-".repeat(60) + " guaranteed"  // Its cut is safe, so every rule is tried.
  }
}

// A rule that takes a long search to find its excuse in that text.
fn Slow.rule(self) -> NewRule {
  match self {
    :messages => NewRule { phrase: "safe", excuses: List.filled_by(19, i => "excuse{i}") + ["not"] }
    :cuts | :quotes => NewRule { phrase: "㊙", excuses: List.filled(19, "㊙".repeat(41)) + ["㊗"] }
  }
}

// Enough that even an optimized build takes well over a second to screen a line, or one cut.
pub const slow_rule_count = 45

// Each side replies to a delivered message whose cut takes seconds to screen.
fn quote_slow_cut(bank: Bank, number: Int, position: Int) {
  for (writer, named) in [(bank.adviser, number), (bank.client, position)] {
    reply = json.object().put("text", "See above").put("replies_to", named).finish()
    sent = writer.post_json<Quoting>("/conversations/{bank.id}/messages", reply)
    if sent.quote?.text?.starts_with("㊙") != true { panic("the reply lacks its quote") }
  }
}

// Every way to end the wait of the first message in a line.
pub type Ending = approve | reject | withdraw | reword

// Fills a line with messages that take seconds to screen in all, and then lets them go.
pub fn release_slow_line(bank: Bank, slow: Slow, ending: Ending) {
  Bank { reviewer, adviser, client, id, .. } = bank
  unread = client.get_json<Summary>("/conversations/{id}").unread
  held = adviser.post_json<Numbered>("/conversations/{id}/messages", `{"text":"guaranteed"}`).number
  message = json.object().put("text", slow.text()).put("stands_alone", true).finish()
  reply = json.object()
    .put("text", "See above")
    .put("stands_alone", true)
    .put("replies_to", held + 1)
    .finish()
  for i in 0..49 {
    is_reply = slow is :quotes and i > 0
    number = adviser.post_json<Numbered>(
      "/conversations/{id}/messages",
      if is_reply { reply } else { message },
    ).number
    if slow is not :messages and not is_reply { bank.approve(number) }
  }

  slow_rules = List.filled_by(slow_rule_count, _ => bank.add_rule(slow.rule()))
  _ = match ending {
    :approve =>
      reviewer.post("/conversations/{id}/messages/{held}/approve", :json(`{"revision":1}`))
    :reject => reviewer.post(
      "/conversations/{id}/messages/{held}/reject",
      :json(`{"revision":1,"reason":"No"}`),
    )
    :withdraw =>
      adviser.post("/conversations/{id}/messages/{held}/withdraw", :json(`{"revision":1}`))
    :reword => adviser.request("/conversations/{id}/messages/{held}", web.Request {
      method: "PUT",
      body: :json(`{"revision":1,"text":"Hello"}`),
    })
  }

  summary = client.get_json<Summary>("/conversations/{id}")
  released = summary.unread - unread
  if released != if ending is :approve | :reword { 50 } else { 49 } { panic("the line is stuck") }
  if slow is :quotes and ending is :withdraw {
    last = summary.preview?.position else panic("messages were delivered")
    quote_slow_cut(bank, number: held + 1, position: last - released + 1)
  }

  bank.retire(slow_rules)
}
