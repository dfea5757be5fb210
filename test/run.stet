// Runs the built server at its limits: the most rules, and a full line of the longest messages,
// which one approval has to release after a crash. Then it releases lines that are slow to screen.
import exec
import json { Json }
import ./helpers { Bank, NewRule, new_bank, start, stop }
import ./slow_lines { Ending, Slow, release_slow_line, slow_rule_count }

data Message is Json { text: Text }
data Sample is Json { population: Int, size: Int }
data Messages is Json { items: List<Message> }
data Samples is Json { items: List<Sample> }

fn main() {
  var server = start()
  bank = new_bank()
  Bank { reviewer, adviser, client, id, .. } = bank

  for i in 1..500 {
    excuses = List.filled_by(20, j => "excuse {j}")
    rule = NewRule { phrase: "fox {i}", excuses, warning: "warn ".repeat(200) }
    _ = bank.add_rule(rule)
  }

  written = List.filled_by(50, i => Message {
    text: if i == 0 { "guaranteed" } else { "{i.zero_pad(3)} {"fox ".repeat(999)}" },
  })

  // Each but the first replies to the one before it.
  for i, message in written {
    var body = json.object().put("text", message.text)
    if i > 0 { body = body.put("replies_to", i) }
    _ = adviser.post("/conversations/{id}/messages", :json(body.finish()))
  }

  _ = exec.stop(server, :kill, 0s)
  server = start()
  if not client.get_json<Messages>("/conversations/{id}/messages").items.is_empty() {
    panic("a waiting message reached the client")
  }

  bank.approve(1)
  if client.get_json<Messages>("/conversations/{id}/messages").items != written {
    panic("the client didn't get every message in order")
  }

  quoted = bank.quoted_texts().map(text => text else "")
  if quoted[1..] != written[..49].map(message => message.text.first_bytes(60)) {
    panic("the client didn't get every quote")
  }

  if reviewer.post_json<Samples>("/samples", `{}`).items != [Sample { population: 49, size: 5 }] {
    panic("the sample is the wrong size")
  }

  bank.retire(List.filled_by(slow_rule_count, i => i + 2))  // to make room for the slow ones
  for slow in [Slow.messages, :cuts] {
    for ending in Ending.all { release_slow_line(bank, slow, ending) }
  }

  stop(server)
}
