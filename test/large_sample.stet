// Reviews the largest sample to its end on the built server. All 10,000 of its picks fail, a full
// line of the longest corrections settles 50 of them after a crash, and the rest are waived.
import exec
import json { Json }
import tasks
import web
import ./helpers { Bank, Numbered, join, new_bank, open_conversation, start, stop }

const size = 10_000
const correction_count = 50
const at_once = 16

data Item is Json { place: Int?, conversation: Text, message: Numbered }
data Page is Json { items: List<Item>, next: Text? }
data Counts is Json { unjudged: Int, failed: Int, unsettled: Int }
data Samples is Json { items: List<Counts> }

fn read_all(reader: web.Client, path: Str) -> List<Item> {
  var items = List<Item>(), from = ""
  loop {
    page = reader.get_json<Page>("/{path}?limit=200&from={from}")
    items.extend(page.items)
    from = page.next else return items
  }
}

fn check_counts(reviewer: web.Client, expected: Counts) {
  if reviewer.get_json<Samples>("/samples?open=true").items != [expected] {
    panic("the sample's counts are wrong")
  }
}

fn main() {
  var server = start()
  bank = new_bank()
  Bank { admin, reviewer, adviser, .. } = bank

  // A full conversation would have no room for corrections, so the messages are shared between two.
  _ = join(admin, "cleo", "client")
  ids: List<Text> = [bank.id, open_conversation(adviser, "cleo")]
  _ = tasks.map_index(size, max_tasks: at_once, i => {
    adviser.post("/conversations/{ids[i % ids.size]}/messages", :json(`{"text":"Hello"}`))
  })

  _ = reviewer.request("/sampling", web.Request { method: "PUT", body: :json(`{"percent":100}`) })
  _ = reviewer.post("/samples", :json(`{}`))
  if read_all(reviewer, "picks").map(item => item.place)
      != List.filled_by(size, place => some(place)) {
    panic("the picks weren't listed once each, in order")
  }

  reason = "r".repeat(1_000)
  _ = tasks.map_index(size, max_tasks: at_once, place => {
    verdict = json.object().put("place", place).put("result", "fail").put("reason", reason)
    reviewer.post("/samples/1/verdicts", :json(verdict.finish()))
  })

  for original in 1..=correction_count {
    correction = json.object().put("text", "c".repeat(4_000)).put("corrects", original).finish()
    _ = adviser.post("/conversations/{bank.id}/messages", :json(correction))
  }

  _ = exec.stop(server, :kill, 0s)
  server = start()
  check_counts(reviewer, Counts { unjudged: 0, failed: size, unsettled: size })

  // The first is approved last, so that one change delivers them all.
  for place in reverse 1..=correction_count {
    number = size / ids.size + place
    bank.approve(number)
  }

  check_counts(reviewer, Counts { unjudged: 0, failed: size, unsettled: size - correction_count })
  waiver = json.object().put("reason", reason).finish()
  _ = tasks.map(read_all(adviser, "findings"), max_tasks: at_once, item => {
    reviewer.post(
      "/conversations/{item.conversation}/messages/{item.message.number}/waive",
      :json(waiver),
    )
  })

  if reviewer.post_json<Counts>("/samples/1/close", `{}`)
      != Counts { unjudged: 0, failed: size, unsettled: 0 } {
    panic("the closed sample's counts are wrong")
  }

  stop(server)
}
