import json
import server/scenarios { kill, start }
import ./scenes { Bank, with_rule_of_each_kind }

with scenarios

const praise = "This fund has made high returns every year, and I think that it suits you well."
const warning = "Your capital is at risk."

const cut_at_sure =
  "Thank you for the forms, which I have now passed to our pensions team. They sure"

// Every role has this preview, both in their list and in the conversation.
fn expect_preview(bank: Bank, position: Int, text: Str?, from: Str = "adviser") {
  var wanted = json.object().put("position", position).put("from", from)
  if text is some(shown) { wanted = wanted.put("text", shown) }
  delivered_at = bank.messages(bank.client).text_at("items.{position - 1}.delivered_at")
  preview = wanted.put("delivered_at", delivered_at).finish()
  for person in [bank.client, bank.adviser, bank.reviewer] {
    expect person.get("/conversations").json_at("items.0.preview") == preview
    expect person.get(bank.path()).json_at("preview") == preview
  }
}

test "a preview that would lose its warning has no text, even once the rule is retired" {
  with_rule_of_each_kind(bank => {
    bank.advise(["{praise} {warning}"])
    expect bank.client_sees() == "{praise} {warning}"
    expect_preview(bank, 1, none)
    seen = bank.client.get(bank.path())
    expect seen.int_at("unread") == 1

    expect bank.say(bank.adviser, "It is guaranteed").text_at("status") == "held"
    expect bank.client.get(bank.path()).body == seen.body
    expect bank.client_sees() == "{praise} {warning}"

    expect bank.reviewer.delete("/rules/1").status() == 204
    kill()
    start([])
    expect_preview(bank, 1, none)
    expect bank.reviewer.post("/samples", "").int_at("items.0.population") == 1
  })
}

test "a preview that broke no rule outlasts a new one, and a client's is never screened" {
  with_rule_of_each_kind(bank => {
    bank.advise(["{warning} {praise}"])
    cut = "Your capital is at risk. This fund has made high returns every year, and I think"
    expect_preview(bank, 1, cut)
    expect bank.reviewer.post("/rules", `{"phrase":"fund"}`).status() == 201
    expect_preview(bank, 1, cut)

    expect bank.say(bank.client, "{praise} {warning}").status() == 201
    expect_preview(bank, 2, "{praise} ", from: "client")
  })
}

test "a preview has no text if its cut drops an excuse, or makes a risky word" {
  with_rule_of_each_kind(bank => {
    opening = "As I said when we spoke on the phone on Monday,"
    bank.advise(["{opening} the income would be guaranteed never, only likely."])
    expect_preview(bank, 1, none)
    bank.advise(["{cut_at_sure}ly have all they need."])
    expect_preview(bank, 2, none)
    expect bank.statuses() == "delivered, delivered"
  })
}

test "approved wording is previewed whole or not at all" {
  with_rule_of_each_kind(bank => {
    bank.advise(["Your deposit is guaranteed."])
    expect bank.approve(1).status() == 200
    expect_preview(bank, 1, "Your deposit is guaranteed.")

    caveat = "but only up to its limit, and the fund is outside it."
    bank.advise(["Your deposit is guaranteed by the government's scheme, {caveat}"])
    expect bank.approve(2).status() == 200
    expect_preview(bank, 2, none)
  })
}

test "a queued message's preview goes by the rules in force when it's delivered" {
  with_rule_of_each_kind(bank => {
    bank.advise(["It is guaranteed", "{cut_at_sure}ly have all they need."])
    expect bank.statuses() == "held, queued"
    expect bank.reviewer.delete("/rules/3").status() == 204
    expect bank.approve(1).status() == 200
    expect bank.statuses() == "delivered, delivered"
    expect_preview(bank, 2, cut_at_sure)
  })
}

test "a preview has the whole message if a reader would count 80 characters" {
  with_rule_of_each_kind(bank => {
    fits = "guaranteed " + each("e", "é", "e\u{301}", "🇬🇧").repeat(69)
    bank.advise([fits, "{fits}."])
    expect bank.approve(1).status() == 200
    expect_preview(bank, 1, fits)
    expect bank.approve(2).status() == 200
    expect_preview(bank, 2, none)
  })
}

test "a quote has 60 characters, as a reader would count them" {
  letter = each("e", "é", "e\u{301}", "🇬🇧", "👩\u{200d}👩\u{200d}👧")
  for count in [59, 60, 61] {
    expect Excerpt.quote.take_from(letter.repeat(count)) == letter.repeat(min(count, 60))
    expect (Excerpt.quote.cut(letter.repeat(count)) is none) == (count <= 60)
  }
}
