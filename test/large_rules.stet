// Sends and releases replies on the built server, under rules that take the most memory.
import json
import ./helpers { NewRule, Numbered, new_bank, start, stop }

fn main() {
  server = start()
  bank = new_bank()
  path: Url = "/conversations/{bank.id}/messages"
  for text in ["Hello", "Hello there. ".repeat(10)] {
    _ = bank.adviser.post(path, :json(json.object().put("text", text).finish()))
  }

  // These give a phrase the most words, and the most figures.
  for pair in ["保证", "1,"] {
    phrase = pair.repeat(100)
    rule = NewRule { phrase, excuses: List.filled(20, phrase), warning: pair.repeat(500) }
    rules = List.filled_by(499, _ => bank.add_rule(rule))

    held = bank.adviser.post_json<Numbered>(path, `{"text":"guaranteed"}`).number
    for quoted in [1, 2] {
      reply = json.object().put("text", "Yes").put("replies_to", quoted).finish()
      _ = bank.adviser.post(path, :json(reply))
      _ = bank.client.post(path, :json(reply))
    }

    bank.approve(held)
    bank.retire(rules)
  }

  if bank.quoted_texts().count(text => text is not none) != 8 {
    panic("the client didn't get every quote")
  }

  stop(server)
}
