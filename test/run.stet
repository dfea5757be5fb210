// Runs the built server at its limits: the most rules, and a full line of the longest messages,
// which one approval has to release after a crash. Then it releases lines that are slow to screen.
import exec
import json { Json }
import settings
import ./helpers { join, log_in, start }
import ./slow_lines { Ending, NewRule, Quoting, Slow, release_slow_line, retire, slow_rule_count }

data Opened is Json { id: Text }
data Message is Json { text: Text }
data Quotes is Json { items: List<Quoting> }
data Sample is Json { population: Int, size: Int }
data Messages is Json { items: List<Message> }
data Samples is Json { items: List<Sample> }

fn main() {
  url = settings.url("URL") else panic("URL isn't set")
  var server = start()
  admin = log_in(url, "admin")
  reviewer = join(url, admin, "rita", "reviewer")
  adviser = join(url, admin, "anna", "adviser")
  client = join(url, admin, "cyril", "client")

  _ = reviewer.post("/rules", :json(json.encode(NewRule { phrase: "guaranteed" })))
  for i in 1..500 {
    excuses = List.filled_by(20, j => "excuse {j}")
    rule = NewRule { phrase: "fox {i}", excuses, warning: "warn ".repeat(200) }
    _ = reviewer.post("/rules", :json(json.encode(rule)))
  }

  id = adviser.post_json<Opened>("/conversations", json.object().put("client", "cyril").finish()).id
  written = List.filled_by(50, i => Message {
    text: if i == 0 { "guaranteed" } else { "{i.zero_pad(3)} {"fox ".repeat(999)}" },
  })

  // Each but the first replies to the one before it.
  for i, message in written {
    var body = json.object().put("text", message.text)
    if i > 0 { body = body.put("replies_to", i) }
    _ = adviser.post("/conversations/{id}/messages", :json(body.finish()))
  }

  _ = exec.stop(server, :kill, 0s)
  server = start()
  if not client.get_json<Messages>("/conversations/{id}/messages").items.is_empty() {
    panic("a waiting message reached the client")
  }

  _ = reviewer.post("/conversations/{id}/messages/1/approve", :json(`{"revision":1}`))
  if client.get_json<Messages>("/conversations/{id}/messages").items != written {
    panic("the client didn't get every message in order")
  }

  quoted =
    client.get_json<Quotes>("/conversations/{id}/messages").items.map(it => it.quote?.text else "")
  if quoted[1..] != written[..49].map(message => message.text.first_bytes(60)) {
    panic("the client didn't get every quote")
  }

  if reviewer.post_json<Samples>("/samples", `{}`).items != [Sample { population: 49, size: 5 }] {
    panic("the sample is the wrong size")
  }

  retire(reviewer, List.filled_by(slow_rule_count, i => i + 2))  // to make room for the slow ones
  for slow in [Slow.messages, :cuts] {
    for ending in Ending.all {
      release_slow_line(reviewer, adviser, client, id, slow, ending)
    }
  }

  if exec.stop(server, :term, 10s) is not :exited(0) { panic("the server didn't stop cleanly") }
}
