import server/scenarios { wait }
import ./scenes { Bank, column, join, with_bank }

with scenarios

test "an approval delivers everything up to the next held message, in order" {
  with_bank(bank => {
    bank.advise(["guaranteed 1", "two", "guaranteed 3", "guaranteed 4", "five"])
    expect bank.approve(4).text_at("status") == "queued" and bank.client_sees() == ""
    expect bank.approve(1).text_at("review.approved_by") == "rita"
    expect bank.client_sees() == "guaranteed 1, two"
    expect bank.approve(3).status() == 200
    expect bank.client_sees() == "guaranteed 1, two, guaranteed 3, guaranteed 4, five"
    expect bank.approve(3).text_at("error") == "not_waiting"
    expect bank.reviewer.get("/reviews").int_at("items.size") == 0
  })
}

test "a late delivery is new to the client, and keeps its place for the adviser" {
  with_bank(bank => {
    bank.advise(["guaranteed"])
    _ = bank.say(bank.client, "Any news?")
    _ = bank.client.post("{bank.path()}/read", `{"position":1}`)
    wait(5m)
    _ = bank.approve(1)
    expect bank.client_sees() == "Any news?, guaranteed"
    expect column(bank.messages(bank.adviser), "text") == "guaranteed, Any news?"
    summary = bank.client.get(bank.path())
    expect summary.int_at("unread") == 1 and summary.is_time_near("preview.delivered_at", 0s)
  })
}

test "a queued message is screened again as it leaves" {
  with_bank(bank => {
    bank.advise(["guaranteed", "a sure thing"])
    _ = bank.reviewer.post("/rules", `{"phrase":"sure thing"}`)
    _ = bank.approve(1)
    expect bank.statuses() == "delivered, held"
  })
}

test "reviews start with the longest wait, and one conversation doesn't hold up another" {
  with_bank(bank => {
    client = join(bank.admin, "cleo", "client")
    id = bank.adviser.post("/conversations", `{"client":"cleo"}`).text_at("id")
    other = Bank { ..bank, client, id }
    other.advise(["guaranteed", "two"])
    wait(1s)
    bank.advise(["hello", "guaranteed"])
    expect bank.client_sees() == "hello"
    expect column(bank.adviser.get("/conversations"), "client.name") == "cy, cleo"
    reviews = bank.reviewer.get("/reviews")
    expect column(reviews, "client") == "cleo, cy" and reviews.int_at("items.0.waiting.size") == 2
  })
}

test "an edit doesn't send a conversation to the back of the reviews" {
  with_bank(bank => {
    client = join(bank.admin, "cleo", "client")
    id = bank.adviser.post("/conversations", `{"client":"cleo"}`).text_at("id")
    bank.advise(["guaranteed", "two"])
    wait(1h)
    Bank { ..bank, client, id }.advise(["guaranteed"])
    wait(1h)
    expect bank.reword(1, "Guaranteed.").text_at("status") == "held"
    expect column(bank.reviewer.get("/reviews"), "client") == "cy, cleo"
  })
}

test "only a reviewer approves or rejects" {
  with_bank(bank => {
    bank.advise(["guaranteed"])
    for reviewer in [bank.adviser, bank.client] {
      expect Bank { ..bank, reviewer }.approve(1).status() == 403
      expect Bank { ..bank, reviewer }.reject(1).status() == 403
      expect reviewer.get("/reviews").status() == 403
    }

    expect bank.approve(2).status() == 404 and bank.statuses() == "held"
  })
}

test "a rejection returns the dependent follow-ups, and lets the others go" {
  with_bank(bank => {
    bank.advise(["guaranteed", "So sign here", "Happy birthday!", "guaranteed too"])
    _ = bank.approve(4)
    expect bank.reject(1).text_at("review.rejected_by") == "rita"
    expect bank.statuses() == "rejected, returned, delivered, returned"
    expect bank.client_sees() == "Happy birthday!"
    expect bank.approve(1).status() == 409 and bank.reject(3).status() == 409

    returned = bank.adviser.get("/returned")
    expect column(returned, "message.text") == "guaranteed too, So sign here, guaranteed"
    expect returned.int_at("items.0.message.because_of") == 1
    expect returned.text_at("items.2.message.reason") == "Too strong"
      and not returned.contains("rita")
  })
}

test "a follow-up that arrives just after the rejection is refused" {
  with_bank(bank => {
    path = "{bank.path()}/messages"
    bank.advise(["guaranteed"])
    expect bank.adviser.post(path, `{"text":"So","follows":1}`).text_at("status") == "queued"
    _ = bank.reject(1)
    for body in [`{"text":"Sign","follows":1}`, `{"text":"Sign","follows":2}`] {
      expect bank.adviser.post(path, body).text_at("error") == "follows_stopped"
      expect bank.client.post(path, body).status() == 400
    }

    expect bank.adviser.post(path, `{"text":"Sign","follows":3}`).status() == 400
    expect bank.client_sees() == ""
  })
}
