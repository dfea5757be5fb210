// Runs the built server at its limits: the most rules, and a full line of the longest messages,
// which one approval has to release after a crash. Then it releases lines that are slow to screen.
import exec
import json { Json }
import settings
import web
import ./helpers { join, log_in, start }

data Opened is Json { id: Text }
data Numbered is Json { number: Int }
data Summary is Json { unread: Int }
data Message is Json { text: Text }
data Sample is Json { population: Int, size: Int }
data Messages is Json { items: List<Message> }
data Samples is Json { items: List<Sample> }

data NewRule is Json {
  phrase: Text,
  excuses: List<Text> = [],
  distance: Int = 20,
  warning: Text? = none,
}

// What's slow to screen in a line: its messages in all, or the cut for each one's preview.
type Slow = messages | cuts

fn Slow.text(self) -> Text {
  match self {
    :messages => ("safe ".repeat(15) + "not ").repeat(50)

    // Joined emoji count as one character, but each of these is a word.
    :cuts => ("㊙\u{200d}".repeat(20) + "㊗\u{200d}" + "㊙\u{200d}".repeat(20)).repeat(47)
      + " guaranteed".repeat(10)
  }
}

// A rule that takes a long search to find its excuse in that text.
fn Slow.rule(self) -> NewRule {
  match self {
    :messages => NewRule { phrase: "safe", excuses: List.filled_by(19, i => "excuse{i}") + ["not"] }
    :cuts => NewRule { phrase: "㊙", excuses: List.filled(19, "㊙".repeat(41)) + ["㊗"] }
  }
}

// Enough that even an optimized build takes well over a second to screen a line, or one cut.
const slow_rule_count = 45

// Returns the rules' numbers.
fn add_slow_rules(reviewer: web.Client, slow: Slow) -> List<Int> {
  List.filled_by(
    slow_rule_count,
    _ => reviewer.post_json<Numbered>("/rules", json.encode(slow.rule())).number,
  )
}

fn retire(reviewer: web.Client, numbers: [Int]) {
  for number in numbers {
    _ = reviewer.request("/rules/{number}", web.Request { method: "DELETE" })
  }
}

// Every way to end the wait of the first message in a line.
type Ending = approve | reject | withdraw | reword

// Fills a line with messages that take seconds to screen in all, and then lets them go.
fn release_slow_line(
  reviewer: web.Client,
  adviser: web.Client,
  client: web.Client,
  id: Str,
  slow: Slow,
  ending: Ending,
) {
  unread = client.get_json<Summary>("/conversations/{id}").unread
  held = adviser.post_json<Numbered>("/conversations/{id}/messages", `{"text":"guaranteed"}`).number
  message = json.object().put("text", slow.text()).put("stands_alone", true).finish()
  for _ in 0..49 {
    number = adviser.post_json<Numbered>("/conversations/{id}/messages", message).number
    if slow is :cuts {
      _ = reviewer.post("/conversations/{id}/messages/{number}/approve", :json(`{"revision":1}`))
    }
  }

  slow_rules = add_slow_rules(reviewer, slow)
  _ = match ending {
    :approve =>
      reviewer.post("/conversations/{id}/messages/{held}/approve", :json(`{"revision":1}`))
    :reject => reviewer.post(
      "/conversations/{id}/messages/{held}/reject",
      :json(`{"revision":1,"reason":"No"}`),
    )
    :withdraw =>
      adviser.post("/conversations/{id}/messages/{held}/withdraw", :json(`{"revision":1}`))
    :reword => adviser.request("/conversations/{id}/messages/{held}", web.Request {
      method: "PUT",
      body: :json(`{"revision":1,"text":"Hello"}`),
    })
  }

  released = client.get_json<Summary>("/conversations/{id}").unread - unread
  if released != if ending is :approve | :reword { 50 } else { 49 } { panic("the line is stuck") }
  retire(reviewer, slow_rules)
}

fn main() {
  url = settings.url("URL") else panic("URL isn't set")
  var server = start()
  admin = log_in(url, "admin")
  reviewer = join(url, admin, "rita", "reviewer")
  adviser = join(url, admin, "anna", "adviser")
  client = join(url, admin, "cyril", "client")

  _ = reviewer.post("/rules", :json(json.encode(NewRule { phrase: "guaranteed" })))
  for i in 1..500 {
    excuses = List.filled_by(20, j => "excuse {j}")
    rule = NewRule { phrase: "fox {i}", excuses, warning: "warn ".repeat(200) }
    _ = reviewer.post("/rules", :json(json.encode(rule)))
  }

  id = adviser.post_json<Opened>("/conversations", json.object().put("client", "cyril").finish()).id
  written = List.filled_by(50, i => Message {
    text: if i == 0 { "guaranteed" } else { "{i.zero_pad(3)} {"fox ".repeat(999)}" },
  })

  for message in written {
    _ = adviser.post("/conversations/{id}/messages", :json(json.encode(message)))
  }

  _ = exec.stop(server, :kill, 0s)
  server = start()
  if not client.get_json<Messages>("/conversations/{id}/messages").items.is_empty() {
    panic("a waiting message reached the client")
  }

  _ = reviewer.post("/conversations/{id}/messages/1/approve", :json(`{"revision":1}`))
  if client.get_json<Messages>("/conversations/{id}/messages").items != written {
    panic("the client didn't get every message in order")
  }

  if reviewer.post_json<Samples>("/samples", `{}`).items != [Sample { population: 49, size: 5 }] {
    panic("the sample is the wrong size")
  }

  retire(reviewer, List.filled_by(slow_rule_count, i => i + 2))  // to make room for the slow ones
  for slow in Slow.all {
    for ending in Ending.all {
      release_slow_line(reviewer, adviser, client, id, slow, ending)
    }
  }

  if exec.stop(server, :term, 10s) is not :exited(0) { panic("the server didn't stop cleanly") }
}
