import json
import server/scenarios { kill, start }
import ./scenes {
  Bank, column, disable, expect_conflict, with_exchange, with_one_rule, with_rule_of_each_kind,
}

with scenarios

const question = "Can I take money out?"

// The client has messages 2 and 3, at positions 1 and 2.
fn with_question(scene: fn(Bank)) { with_exchange(question, ["I will check."], scene) }

fn staff_quote(number: Int, from: Str, text: Str) -> Text {
  json.object().put("number", number).put("from", from).put("text", text).finish()
}

fn client_quote(position: Int, from: Str, text: Str?) -> Text {
  var quote = json.object().put("position", position).put("from", from)
  if text is some(shown) { quote = quote.put("text", shown) }
  quote.finish()
}

fn Bank.quote_at(self, position: Int) -> Text {
  @messages(@client).json_at("items.{position - 1}.quote")
}

test "an answer that waited for review shows which question it's for" {
  with_question(bank => {
    sent = bank.reply(bank.adviser, "Yes, that is guaranteed.", 2)
    quote = staff_quote(2, "client", question)
    expect sent.status() == 201 and sent.int_at("number") == 4 and sent.text_at("status") == "held"
    expect sent.json_at("quote") == quote
    expect bank.messages(bank.reviewer).json_at("items.3.quote") == quote
    expect bank.reviewer.get("/reviews").json_at("items.0.waiting.0.quote") == quote

    expect bank.say(bank.client, "Is it free?").int_at("position") == 3
    expect bank.approve(4).status() == 200
    expect bank.quote_at(4) == client_quote(1, "client", question)
    expect bank.client.get(bank.path()).text_at("preview.text") == "Yes, that is guaranteed."

    people = [bank.client, bank.adviser, bank.reviewer]
    seen = people.map(person => bank.readable_by(person))
    expect seen.all(bodies => bodies.join("").count(`"quote"`) == 1)
    kill()
    start([])
    expect people.map(person => bank.readable_by(person)) == seen
  })
}

test "a reply to no message is refused, and nothing is written" {
  with_question(bank => {
    for position in [0, -1, 3, Int.max_value()] {
      expect bank.reply(bank.client, "Yes", position).status() == 400
    }

    for number in [0, 4, Int.min_value()] {
      expect bank.reply(bank.adviser, "Yes", number).status() == 400
    }

    quoted = `{"text":"Yes","replies_to":"2"}`
    expect bank.adviser.post("{bank.path()}/messages", quoted).status() == 400
    expect bank.reply(bank.reviewer, "Yes", 9).status() == 403
    expect bank.messages(bank.adviser).int_at("items.size") == 3
    expect bank.messages(bank.client).int_at("items.size") == 2
  })
}

test "a reply meets the usual conflicts, once its message is found" {
  with_question(bank => {
    follow_up = `{"text":"Yes","replies_to":2,"follows":1}`
    expect_conflict(bank.adviser.post("{bank.path()}/messages", follow_up), "follows_stopped")
    disable(bank.admin, "cy")
    expect_conflict(bank.reply(bank.adviser, "Yes", 2), "client_disabled")
    expect bank.reply(bank.adviser, "Yes", 4).status() == 400
  })
}

test "an answer to a client's risky words isn't held, and is sampled with its quote" {
  with_question(bank => {
    expect bank.say(bank.client, "Is it guaranteed?").int_at("position") == 3
    sent = bank.reply(bank.adviser, "No.", 4)
    quote = staff_quote(4, "client", "Is it guaranteed?")
    expect sent.text_at("status") == "delivered" and sent.int_at("position") == 4
    expect sent.json_at("quote") == quote

    _ = bank.reviewer.post("/samples", "")
    population = bank.reviewer.get("/samples/1/population")
    expect column(population, "message.number") == "3, 5"
    expect population.json_at("items.1.message.quote") == quote
    expect bank.reviewer.get("/picks").json_at("items.1.message.quote") == quote
    expect bank.fail_place(1).json_at("message.quote") == quote
    expect bank.adviser.get("/findings").json_at("items.0.message.quote") == quote
  })
}

test "an edit keeps the quote, and so does a reply that's returned" {
  with_question(bank => {
    bank.advise(["It is guaranteed"])
    expect bank.reply(bank.adviser, "Yes.", 2).text_at("status") == "queued"
    redirected = `{"revision":1,"text":"Yes.","replies_to":2}`
    expect bank.adviser.put("{bank.path()}/messages/5", redirected).status() == 400
    quote = staff_quote(2, "client", question)
    expect bank.reword(5, "Yes, any time.").json_at("quote") == quote

    expect bank.reject(4).status() == 200
    returned = bank.adviser.get("/returned")
    expect returned.text_at("items.0.message.status") == "returned"
    expect returned.json_at("items.0.message.quote") == quote
    revisions = bank.reviewer.get("{bank.path()}/messages/5/revisions")
    for i in 0..2 { expect revisions.json_at("items.{i}.quote") == quote }
    expect bank.messages(bank.client).int_at("items.size") == 2
  })
}

test "each side names and sees the earlier message as they know it" {
  with_question(bank => {
    thanks = bank.reply(bank.client, "Thank you", 2)
    expect thanks.status() == 201 and thanks.int_at("position") == 3
    expect thanks.json_at("quote") == client_quote(2, "adviser", "I will check.")
    expect bank.messages(bank.adviser).json_at("items.3.quote")
      == staff_quote(3, "adviser", "I will check.")

    expect bank.reply(bank.adviser, "You are welcome", 4).json_at("quote")
      == staff_quote(4, "client", "Thank you")
    expect bank.quote_at(4) == client_quote(3, "client", "Thank you")
    expect bank.reply(bank.adviser, "I have checked.", 3).status() == 201
    expect bank.quote_at(5) == client_quote(2, "adviser", "I will check.")
  })
}

test "a long message is cut for its quote, which doesn't count toward the reply's length" {
  with_question(bank => {
    bank.advise(["It is guaranteed", "a".repeat(100), "Bye"])
    expect bank.approve(4).status() == 200
    expect bank.reply(bank.client, "e\u{301}".repeat(61), 4).json_at("quote")
      == client_quote(4, "adviser", "a".repeat(60))

    sent = bank.reply(bank.adviser, "b".repeat(4_000), 7)
    expect sent.status() == 201 and sent.text_at("quote.text") == "e\u{301}".repeat(60)
    expect bank.quote_at(7) == client_quote(6, "client", "e\u{301}".repeat(60))
  })
}

test "a correction can be a reply too" {
  with_question(bank => {
    _ = bank.reviewer.post("/samples", "")
    expect bank.fail_place(0).int_at("message.number") == 3
    body = `{"text":"I should have said yes.","corrects":3,"replies_to":2}`
    expect bank.adviser.post("{bank.path()}/messages", body).text_at("status") == "held"
    expect bank.approve(4).status() == 200
    expect bank.messages(bank.client).int_at("items.2.corrects") == 2
    expect bank.quote_at(3) == client_quote(1, "client", question)
    expect bank.messages(bank.adviser).text_at("items.2.finding.status") == "corrected"
  })
}

test "a reply to a message that was stopped goes out, and only staff see its quote" {
  with_question(bank => {
    bank.advise(["Yours is guaranteed", "So sign here"])
    for number in [4, 5] {
      expect bank.reply(bank.adviser, "PS", number, stands_alone: true).status() == 201
    }

    expect bank.reject(4).status() == 200
    expect bank.reply(bank.adviser, "PPS", 1).json_at("quote")
      == staff_quote(1, "adviser", "It is guaranteed")
    expect bank.messages(bank.adviser).json_at("items.6.quote")
      == staff_quote(5, "adviser", "So sign here")
    expect bank.client_sees() == "{question}, I will check., PS, PS, PPS"
    expect not bank.messages(bank.client).contains("quote")
  })
}

test "a reply to a waiting message quotes the wording and the position that it ends up with" {
  with_question(bank => {
    bank.advise(["It is guaranteed"])
    expect bank.reply(bank.adviser, "I mean it", 4).json_at("quote")
      == staff_quote(4, "adviser", "It is guaranteed")
    expect bank.reword(4, "Some is guaranteed").status() == 200
    expect bank.messages(bank.reviewer).json_at("items.4.quote")
      == staff_quote(4, "adviser", "Some is guaranteed")

    expect bank.say(bank.client, "Hello?").int_at("position") == 3
    expect bank.reword(4, "It is likely", revision: 2).int_at("position") == 4
    expect bank.quote_at(5) == client_quote(4, "adviser", "It is likely")
  })
}

const deposits = "Deposits up to the limit are guaranteed."
const crypto = "Our crypto fund pays 20% a year."

test "a message can't be edited under a reply that's held or approved" {
  with_one_rule(bank => {
    bank.advise([deposits])
    expect bank.reply(bank.adviser, "That is guaranteed by the government.", 1).status() == 201
    expect_conflict(bank.reword(1, crypto), "reply_in_review")
    expect bank.approve(2).status() == 200
    expect_conflict(bank.reword(1, crypto), "reply_in_review")
    expect_conflict(bank.reword(1, crypto, revision: 2), "wording_changed")

    expect bank.approve(1).status() == 200
    expect bank.client_sees() == "{deposits}, That is guaranteed by the government."
    expect bank.quote_at(2) == client_quote(1, "adviser", deposits)
  })
}

test "a message can be edited under a reply that's only queued, or was withdrawn" {
  with_one_rule(bank => {
    bank.advise([deposits])
    expect bank.reply(bank.adviser, "See above.", 1).text_at("status") == "queued"
    expect bank.reply(bank.adviser, "It is guaranteed", 1).text_at("status") == "held"
    expect bank.withdraw(3).status() == 200 and bank.reword(1, crypto).status() == 200
    expect bank.client_sees() == "{crypto}, See above."
    expect bank.quote_at(2) == client_quote(1, "adviser", crypto)
  })
}

// The first 60 characters of each break a rule of `with_rule_of_each_kind`. Only the last does as a
// whole.
const risky_when_cut: List<Text> = [
  "This fund has made high returns in every one of its years. Your capital is at risk.",
  "As I said when we spoke on Monday, your income is guaranteed never, only likely.",
  "Thank you for the forms, which I have passed on. They'd surely do.",
  "Your deposit is guaranteed by the government's own scheme, but only up to its limit.",
]

test "a client's quote has no text if its cut would be held, whoever replies" {
  with_rule_of_each_kind(bank => {
    text = each(risky_when_cut)
    if bank.say(bank.adviser, text).text_at("status") == "held" {
      expect bank.approve(1).status() == 200
    }

    sent = bank.reply(bank.adviser, "As I said", 1)
    expect sent.text_at("status") == "delivered"
    expect sent.json_at("quote") == staff_quote(1, "adviser", text.first_bytes(60))
    expect bank.quote_at(2) == client_quote(1, "adviser", none)
    expect bank.reply(bank.client, "Really?", 1).json_at("quote")
      == client_quote(1, "adviser", none)

    // A client's own words aren't screened.
    expect bank.say(bank.client, text).int_at("position") == 4
    expect bank.reply(bank.adviser, "No", 4).text_at("status") == "delivered"
    expect bank.quote_at(5) == client_quote(4, "client", text.first_bytes(60))
  })
}

test "a quote's cut goes by the rules in force when its reply is delivered" {
  with_rule_of_each_kind(bank => {
    text = risky_when_cut[0]
    bank.advise([text, "It is guaranteed"])
    expect bank.reply(bank.client, "Before", 1).status() == 201
    expect bank.reply(bank.adviser, "Between", 1).text_at("status") == "queued"
    expect bank.reviewer.delete("/rules/1").status() == 204
    expect bank.approve(2).status() == 200
    expect bank.reviewer.post("/rules", `{"phrase":"fund"}`).status() == 201
    expect bank.reply(bank.client, "After", 1).status() == 201

    expect bank.quote_at(4) == client_quote(1, "adviser", text.first_bytes(60))
    for position in [2, 5] {
      expect bank.quote_at(position) == client_quote(1, "adviser", none)
    }
  })
}

test "approved wording that fits in a quote is shown whole" {
  with_rule_of_each_kind(bank => {
    fits = "guaranteed " + "e\u{301}".repeat(49)
    bank.advise([fits])
    expect bank.reply(bank.adviser, "As I said", 1).status() == 201
    expect bank.approve(1).status() == 200
    expect bank.quote_at(2) == client_quote(1, "adviser", fits)
  })
}

test "a client's quote doesn't repeat wording that has since been ruled out, unless it was approved" {
  with_one_rule(bank => {
    text = "You cannot lose with this fund."
    bank.advise([text])
    expect bank.reply(bank.client, "Good", 1).status() == 201
    expect bank.reviewer.post("/rules", `{"phrase":"cannot lose"}`).status() == 201
    expect bank.reply(bank.adviser, "As I said.", 1).text_at("status") == "delivered"
    expect bank.reply(bank.client, "Really?", 1).json_at("quote")
      == client_quote(1, "adviser", none)

    expect bank.quote_at(2) == client_quote(1, "adviser", text)
    for position in [3, 4] {
      expect bank.quote_at(position) == client_quote(1, "adviser", none)
      for staff in [bank.adviser, bank.reviewer] {
        expect bank.messages(staff).json_at("items.{position - 1}.quote")
          == staff_quote(1, "adviser", text)
      }
    }

    bank.advise(["You cannot lose here."])
    expect bank.approve(5).status() == 200
    expect bank.reply(bank.client, "Sure?", 5).json_at("quote")
      == client_quote(5, "adviser", "You cannot lose here.")
  })
}

test "a client's quote doesn't repeat a message whose correction they already have" {
  with_one_rule(bank => {
    text = "The fee is nil."
    bank.advise([text])
    _ = bank.reviewer.post("/samples", "")
    expect bank.fail_place(0).status() == 201 and bank.reply(bank.client, "Good", 1).status() == 201
    body = `{"text":"There is a fee.","corrects":1,"replies_to":1}`
    expect bank.adviser.post("{bank.path()}/messages", body).status() == 201
    expect bank.approve(3).status() == 200
    expect bank.reply(bank.adviser, "Sorry", 1).json_at("quote") == staff_quote(1, "adviser", text)
    expect bank.reply(bank.client, "Oh", 1).status() == 201

    for _ in 0..2 {
      for position in [2, 3] {
        expect bank.quote_at(position) == client_quote(1, "adviser", text)
      }

      for position in [4, 5] {
        expect bank.quote_at(position) == client_quote(1, "adviser", none)
      }

      kill()
      start([])
    }
  })
}

test "an edit's new wording is screened for the quotes and the preview that it releases" {
  with_one_rule(bank => {
    rule = `{"phrase":"fund","warning":"Capital at risk"}`
    expect bank.reviewer.post("/rules", rule).status() == 201
    long = "Our fund has done well in each of the last five years, as you know. Capital at risk."
    bank.advise(["It is guaranteed"])
    expect bank.reply(bank.adviser, long, 1).text_at("status") == "queued"
    expect bank.reply(bank.adviser, "See above.", 2).text_at("status") == "queued"
    expect bank.reword(1, long).status() == 200
    expect bank.client_sees() == "{long}, {long}, See above."
    for position in [2, 3] {
      expect bank.quote_at(position) == client_quote(position - 1, "adviser", none)
    }

    expect bank.client.get(bank.path()).text_at("preview.text") == "See above."

    bank.advise(["It is guaranteed"])
    expect bank.reword(4, long).text_at("status") == "delivered"
    summary = bank.client.get(bank.path())
    expect summary.int_at("preview.position") == 4 and not summary.contains(`"text"`)
  })
}

test "a message can be edited once its approved reply has been edited until it's only queued" {
  with_one_rule(bank => {
    bank.advise(["It is guaranteed"])
    expect bank.reply(bank.adviser, "That is guaranteed too", 1).status() == 201
    expect bank.approve(2).status() == 200
    expect_conflict(bank.reword(1, "It is likely"), "reply_in_review")
    expect bank.reword(2, "That is likely too").text_at("status") == "queued"
    expect bank.reword(1, "It is likely").status() == 200
    expect bank.client_sees() == "It is likely, That is likely too"
    expect bank.quote_at(2) == client_quote(1, "adviser", "It is likely")
    expect bank.reviewer.post("/samples", "").int_at("items.0.population") == 2
  })
}

test "in one release, a quote has text ahead of its message's correction, and none behind it" {
  with_one_rule(bank => {
    text = "The fee is nil."
    bank.advise([text])
    _ = bank.reviewer.post("/samples", "")
    expect bank.fail_place(0).status() == 201
    bank.advise(["It is guaranteed"])
    expect bank.reply(bank.adviser, "As I said.", 1).status() == 201
    body = `{"text":"There is a fee.","corrects":1}`
    expect bank.adviser.post("{bank.path()}/messages", body).status() == 201
    expect bank.reply(bank.adviser, "Sorry.", 1).status() == 201

    expect bank.approve(4).status() == 200 and bank.approve(2).status() == 200
    expect bank.client_sees() == "{text}, It is guaranteed, As I said., There is a fee., Sorry."
    expect bank.quote_at(3) == client_quote(1, "adviser", text)
    expect bank.quote_at(5) == client_quote(1, "adviser", none)
  })
}
