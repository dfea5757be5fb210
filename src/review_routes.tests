import server/scenarios { wait }
import ./scenes { Bank, column, join, with_bank }

with scenarios

test "an approval delivers everything up to the next held message, in order" {
  with_bank(bank => {
    bank.advise(["guaranteed 1", "two", "guaranteed 3", "guaranteed 4", "five"])
    expect bank.approve(4).text_at("status") == "queued" and bank.client_sees() == ""
    expect bank.approve(1).text_at("review.approved_by") == "rita"
    expect bank.client_sees() == "guaranteed 1, two"
    expect bank.approve(3).status() == 200
    expect bank.client_sees() == "guaranteed 1, two, guaranteed 3, guaranteed 4, five"
    expect bank.approve(3).text_at("error") == "not_waiting"
    expect bank.reviewer.get("/reviews").int_at("items.size") == 0
  })
}

test "a late delivery is new to the client, and keeps its place for the adviser" {
  with_bank(bank => {
    bank.advise(["guaranteed"])
    _ = bank.say(bank.client, "Any news?")
    _ = bank.client.post("{bank.path()}/read", `{"position":1}`)
    wait(5m)
    _ = bank.approve(1)
    expect bank.client_sees() == "Any news?, guaranteed"
    expect column(bank.messages(bank.adviser), "text") == "guaranteed, Any news?"
    summary = bank.client.get(bank.path())
    expect summary.int_at("unread") == 1 and summary.is_time_near("preview.delivered_at", 0s)
  })
}

test "a queued message is screened again as it leaves" {
  with_bank(bank => {
    bank.advise(["guaranteed", "a sure thing"])
    _ = bank.reviewer.post("/rules", `{"phrase":"sure thing"}`)
    _ = bank.approve(1)
    expect bank.statuses() == "delivered, held"
  })
}

test "reviews start with the longest wait, and one conversation doesn't hold up another" {
  with_bank(bank => {
    client = join(bank.admin, "cleo", "client")
    id = bank.adviser.post("/conversations", `{"client":"cleo"}`).text_at("id")
    other = Bank { ..bank, client, id }
    other.advise(["guaranteed", "two"])
    wait(1s)
    bank.advise(["hello", "guaranteed"])
    expect bank.client_sees() == "hello"
    expect column(bank.adviser.get("/conversations"), "client.name") == "cy, cleo"
    reviews = bank.reviewer.get("/reviews")
    expect column(reviews, "client") == "cleo, cy" and reviews.int_at("items.0.waiting.size") == 2
  })
}

test "only a reviewer approves" {
  with_bank(bank => {
    bank.advise(["guaranteed"])
    for reviewer in [bank.adviser, bank.client] {
      expect Bank { ..bank, reviewer }.approve(1).status() == 403
      expect reviewer.get("/reviews").status() == 403
    }

    expect bank.approve(2).status() == 404 and bank.statuses() == "held"
  })
}
