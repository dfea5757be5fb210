// Sends and releases replies on the built server, under rules that take the most memory.
import exec
import json { Json }
import settings
import ./helpers { join, log_in, start }
import ./slow_lines { NewRule, Quoting, retire }

data Opened is Json { id: Text }
data Numbered is Json { number: Int }
data Quotes is Json { items: List<Quoting> }

fn main() {
  url = settings.url("URL") else panic("URL isn't set")
  server = start()
  admin = log_in(url, "admin")
  reviewer = join(url, admin, "rita", "reviewer")
  adviser = join(url, admin, "anna", "adviser")
  client = join(url, admin, "cyril", "client")

  _ = reviewer.post("/rules", :json(`{"phrase":"guaranteed"}`))
  id = adviser.post_json<Opened>("/conversations", `{"client":"cyril"}`).id
  path: Url = "/conversations/{id}/messages"
  for text in ["Hello", "Hello there. ".repeat(10)] {
    _ = adviser.post(path, :json(json.object().put("text", text).finish()))
  }

  // These give a phrase the most words, and the most figures.
  for pair in ["保证", "1,"] {
    phrase = pair.repeat(100)
    rule = NewRule { phrase, excuses: List.filled(20, phrase), warning: pair.repeat(500) }
    rules =
      List.filled_by(499, _ => reviewer.post_json<Numbered>("/rules", json.encode(rule)).number)

    held = adviser.post_json<Numbered>(path, `{"text":"guaranteed"}`).number
    for quoted in [1, 2] {
      reply = json.object().put("text", "Yes").put("replies_to", quoted).finish()
      _ = adviser.post(path, :json(reply))
      _ = client.post(path, :json(reply))
    }

    _ = reviewer.post("/conversations/{id}/messages/{held}/approve", :json(`{"revision":1}`))
    retire(reviewer, rules)
  }

  if client.get_json<Quotes>(path).items.count(it => it.quote?.text is not none) != 8 {
    panic("the client didn't get every quote")
  }

  if exec.stop(server, :term, 10s) is not :exited(0) { panic("the server didn't stop cleanly") }
}
