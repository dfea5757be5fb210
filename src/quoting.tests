import json
import server/scenarios
import ./scenes { Bank, column, disable, expect_conflict, new_bank, with_server }

with scenarios

const question = "Can I take money out?"

// The history in the owner's examples. The client has messages 2 and 3, at positions 1 and 2.
fn with_question(scene: fn(Bank)) {
  with_server(() => {
    bank = new_bank([`{"phrase":"guaranteed"}`])
    expect bank.reviewer.put("/sampling", `{"percent":100}`).status() == 200
    bank.advise(["It is guaranteed"])
    expect bank.withdraw(1).status() == 200
    expect bank.say(bank.client, question).status() == 201
    bank.advise(["I will check."])
    scene(bank)
  })
}

fn staff_quote(number: Int, from: Str, text: Str) -> Text {
  json.object().put("number", number).put("from", from).put("text", text).finish()
}

test "a reply to no message is refused, and nothing is written" {
  with_question(bank => {
    for position in [0, -1, 3, Int.max_value()] {
      expect bank.reply(bank.client, "Yes", position).status() == 400
    }

    for number in [0, 4, Int.min_value()] {
      expect bank.reply(bank.adviser, "Yes", number).status() == 400
    }

    quoted = `{"text":"Yes","replies_to":"2"}`
    expect bank.adviser.post("{bank.path()}/messages", quoted).status() == 400
    expect bank.reply(bank.reviewer, "Yes", 9).status() == 403
    expect bank.messages(bank.adviser).int_at("items.size") == 3
    expect bank.messages(bank.client).int_at("items.size") == 2
  })
}

test "a reply meets the usual conflicts, once its message is found" {
  with_question(bank => {
    follow_up = `{"text":"Yes","replies_to":2,"follows":1}`
    expect_conflict(bank.adviser.post("{bank.path()}/messages", follow_up), "follows_stopped")
    disable(bank.admin, "cy")
    expect_conflict(bank.reply(bank.adviser, "Yes", 2), "client_disabled")
    expect bank.reply(bank.adviser, "Yes", 4).status() == 400
  })
}

test "an answer to a client's risky words isn't held, and is sampled with its quote" {
  with_question(bank => {
    expect bank.say(bank.client, "Is it guaranteed?").int_at("position") == 3
    sent = bank.reply(bank.adviser, "No.", 4)
    quote = staff_quote(4, "client", "Is it guaranteed?")
    expect sent.text_at("status") == "delivered" and sent.int_at("position") == 4
    expect sent.json_at("quote") == quote

    _ = bank.reviewer.post("/samples", "")
    population = bank.reviewer.get("/samples/1/population")
    expect column(population, "message.number") == "3, 5"
    expect population.json_at("items.1.message.quote") == quote
    expect bank.reviewer.get("/picks").json_at("items.1.message.quote") == quote
    expect bank.fail_place(1).json_at("message.quote") == quote
    expect bank.adviser.get("/findings").json_at("items.0.message.quote") == quote
  })
}

test "an edit keeps the quote, and so does a reply that's returned" {
  with_question(bank => {
    bank.advise(["It is guaranteed"])
    expect bank.reply(bank.adviser, "Yes.", 2).text_at("status") == "queued"
    redirected = `{"revision":1,"text":"Yes.","replies_to":2}`
    expect bank.adviser.put("{bank.path()}/messages/5", redirected).status() == 400
    quote = staff_quote(2, "client", question)
    expect bank.reword(5, "Yes, any time.").json_at("quote") == quote

    expect bank.reject(4).status() == 200
    returned = bank.adviser.get("/returned")
    expect returned.text_at("items.0.message.status") == "returned"
    expect returned.json_at("items.0.message.quote") == quote
    revisions = bank.reviewer.get("{bank.path()}/messages/5/revisions")
    for i in 0..2 { expect revisions.json_at("items.{i}.quote") == quote }
    expect bank.messages(bank.client).int_at("items.size") == 2
  })
}

test "staff see a client's reply by the number of the message at that position" {
  with_question(bank => {
    expect bank.reply(bank.client, "Thank you", 2).int_at("position") == 3
    expect bank.messages(bank.adviser).json_at("items.3.quote")
      == staff_quote(3, "adviser", "I will check.")
  })
}

test "a quote has 60 characters, as a reader would count them" {
  letter = each("e", "é", "e\u{301}", "🇬🇧", "👩\u{200d}👩\u{200d}👧")
  for count in [59, 60, 61] {
    expect excerpt(letter.repeat(count)) == letter.repeat(min(count, 60))
    expect (cut(letter.repeat(count)) is none) == (count <= 60)
  }
}
