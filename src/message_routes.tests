import json
import time
import server/scenarios { TestClient, kill, start, wait }
import ./characters { chars_with }
import ./scenes {
  Bank, column, disable, expect_conflict, join, with_bank, with_one_rule, with_rule_of_each_kind,
}

with scenarios

test "a risky message is held, and later ones queue behind it" {
  with_bank(bank => {
    bank.advise(["Hello", "It's not guaranteed", "It's guaranteed", "Call me", "Bye!"])
    expect bank.statuses() == "delivered, delivered, held, queued, queued"
    expect bank.client_sees() == "Hello, It's not guaranteed"

    summary = bank.client.get(bank.path())
    expect summary.int_at("unread") == 2
      and summary.text_at("preview.text") == "It's not guaranteed"
    expect bank.client.post("{bank.path()}/read", `{"position":3}`).status() == 400
    expect bank.client.post("{bank.path()}/read", `{"position":1}`).status() == 204
    expect bank.client.get(bank.path()).int_at("unread") == 1
  })
}

test "a risky word is held whatever is stuck on it or hidden in it" {
  with_bank(bank => {
    for text in [
      "Guaranteed™",
      "guaranteed¹",
      "guaranteed\u{02ee}",
      "guaranteed\u{345}",
      "guaran\u{fff9}teed",
    ] {
      expect bank.say(bank.adviser, text).text_at("status") == "held"
    }
  })
}

test "a footnote's mark or a ™ doesn't hide a risky phrase" {
  with_bank(bank => {
    expect bank.reviewer.post("/rules", `{"phrase":"sure thing"}`).status() == 201
    for text in ["A sure¹ thing", "A Sure™ thing", "guaranteedᵃ", "guaranteedᵀᴹ"] {
      expect bank.say(bank.adviser, text).text_at("status") == "held"
    }
  })
}

// Returns the message as its adviser first sees it, and withdraws it if it's held.
fn Bank.try_out(self, text: Str) -> scenarios.Reply {
  sent = @say(@adviser, text)
  if sent.text_at("status") == "held" { expect @withdraw(sent.int_at("number")).status() == 200 }
  sent
}

test "a numbered emoji doesn't hide a risky phrase" {
  with_bank(bank => {
    list = "1\u{fe0f}\u{20e3}Guaranteed returns\n2\u{fe0f}\u{20e3}No fees"
    expect bank.reviewer.delete("/rules/2").status() == 204  // It would hold "returns".
    for text in [list, "Guaranteed1\u{fe0f}\u{20e3}", list.replace("\u{fe0f}", "")] {
      expect bank.try_out(text).text_at("status") == "held"
    }

    expect bank.try_out("1\u{fe0f}\u{20e3}No fees").text_at("status") == "delivered"
  })
}

test "a warning with the wrong figure is missing" {
  with_bank(bank => {
    (phrase, warning, right, wrong) = each<(Str, Str, List<Text>, List<Text>)>(
      (
        "fund",
        "5% exit fee applies",
        ["Our fund: a 5% exit fee applies.", "Our fund - 5% EXIT FEE APPLIES!"],
        ["0.5%", ".5%", "15%", "£5", "5"].map(fee => "Our fund: a {fee} exit fee applies."),
      ),
      (
        "loan",
        "The APR is 9%",
        ["About the loan: the APR is 9%, fixed."],
        ["About the loan. The APR is 9.9%."],
      ),
      (
        "bond",
        "Worst year: -20%",
        ["Our bond. Worst year: -20%"],
        ["Our bond. Worst year: +20%", "Our bond. Worst year: 20%"],
      ),
      (
        "deposit",
        "Protected up to £85,000",
        ["£85,000", "£85,000, by law"].map(limit => "Your deposit is protected up to {limit}."),
        ["£85,000,000", "$85,000"].map(limit => "Your deposit is protected up to {limit}."),
      ),
    )

    rule = json.object().put("phrase", phrase).put("warning", warning)
    expect bank.reviewer.post("/rules", rule.finish()).status() == 201
    for text in right { expect bank.try_out(text).text_at("status") == "delivered" }
    for text in wrong {
      sent = bank.try_out(text)
      expect sent.text_at("status") == "held" and sent.text_at("missing_warnings.0") == warning
    }
  })
}

test "a warning is met after a lead-in, unless that could belong to its figure" {
  with_one_rule(bank => {
    warning = "74% of accounts lose money"
    rule = json.object().put("phrase", "fund").put("warning", warning)
    expect bank.reviewer.post("/rules", rule.finish()).status() == 201
    for lead_in in ["Note: ", "Note — ", "• ", "1. ", "⚠\u{fe0f}", "Up 9%.\n"] {
      expect bank.try_out("Our fund. {lead_in}{warning}.").text_at("status") == "delivered"
    }

    for lead_in in ["Note—", "1\u{fe0f}\u{20e3} ", "<"] {
      sent = bank.try_out("Our fund. {lead_in}{warning}.")
      expect sent.text_at("status") == "held" and sent.text_at("missing_warnings.0") == warning
    }
  })
}

test "an excuse needs its own figure, though a phrase doesn't" {
  with_bank(bank => {
    rule = `{"phrase":"100% safe","excuses":["up to £85,000"]}`
    expect bank.reviewer.post("/rules", rule).status() == 201
    expect bank.try_out("It is 100% safe up to £85,000.").text_at("status") == "delivered"
    for text in ["It is 100% safe up to £85,000,000.", "It is 100 safe."] {
      expect bank.try_out(text).text_at("status") == "held"
    }
  })
}

test "a client's message is neither screened nor queued, and its position shows no gap" {
  with_bank(bank => {
    bank.advise(["guaranteed"])
    expect bank.say(bank.client, "Is it guaranteed?").int_at("position") == 1
    expect bank.statuses() == "held, delivered"
    expect bank.adviser.get(bank.path()).int_at("unread") == 1
    expect bank.client.get(bank.path()).int_at("unread") == 0
  })
}

test "the adviser learns of a missing warning, and only a reviewer of the phrases" {
  with_bank(bank => {
    bank.advise(["Good returns. Capital at risk.", "Guaranteed returns"])
    (own, reviewed) = (bank.messages(bank.adviser), bank.messages(bank.reviewer))
    expect own.json_at("items.1.missing_warnings") == `["Capital at risk."]`
    expect not own.contains("review") and not own.contains("phrase")
    expect reviewed.json_at("items.1.review.broken_rules")
      == `[{"number":1,"phrase":"guaranteed"},{"number":2,"phrase":"returns"}]`
    expect bank.say(bank.reviewer, "Hello").status() == 403
  })
}

test "messages come in pages" {
  with_bank(bank => {
    bank.advise(["a", "b", "c", "guaranteed"])
    path = "{bank.path()}/messages?after=1&limit=2"
    for (reader, has_more) in [(bank.client, "false"), (bank.adviser, "true")] {
      page = reader.get(path)
      expect column(page, "text") == "b, c" and page.json_at("has_more") == has_more
      expect reader.get("{bank.path()}/messages?after=9").int_at("items.size") == 0
    }
  })
}

test "text that's blank, too long or could mislead a screen is refused" {
  with_bank(bank => {
    for text in [" \n", "\u{202e}deetnaraug", "guarx\u{8}anteed", "a".repeat(4_001)[..]] {
      expect bank.say(bank.adviser, text).status() == 400
    }

    expect bank.say(bank.adviser, "é".repeat(4_000)).status() == 201
    expect bank.client.get(bank.path()).text_at("preview.text") == "é".repeat(80)
  })
}

test "a message or an edit with nothing visible in it is refused" {
  with_bank(bank => {
    for text in ["\u{200b}", "\u{200b} \u{2060}"] {
      for writer in [bank.adviser, bank.client] { expect bank.say(writer, text).status() == 400 }
    }

    bank.advise(["It is guaranteed"])
    expect bank.reword(1, "\u{200b}").status() == 400
    expect bank.statuses() == "held" and bank.messages(bank.adviser).int_at("items.0.revision") == 1
    for text in ["👍", "Hello\u{200b}"] { expect bank.say(bank.client, text).status() == 201 }
  })
}

test "a filler that looks like a space, but joins two words, is refused in a message or an edit" {
  with_bank(bank => {
    bank.advise(["guaranteed"])
    for filler in "\u{115f}\u{1160}\u{3164}\u{ffa0}".chars {
      text = "It is{filler}guaranteed"
      expect bank.say(bank.adviser, text).status() == 400 and bank.reword(1, text).status() == 400
    }
  })
}

test "wording that direction controls would show in another order doesn't reach the client" {
  with_bank(bank => {
    // A screen shows this as "It is guaranteed".
    backward = "deetnaraug".chars.map(c => "{c}").join("\u{200f}")
    expect bank.say(bank.adviser, "It is \u{2067}{backward}\u{2069}").status() == 400
    expect bank.client_sees() == ""
  })
}

test "an adviser can neither send nor edit in anything that Unicode calls a direction control" {
  with_bank(bank => {
    bank.advise(["שלום, مرحبا", "guaranteed"])
    for control in chars_with("Bidi_Control") {
      text = "a{control}b"
      expect bank.say(bank.adviser, text).status() == 400 and bank.reword(2, text).status() == 400

      // A client's words aren't screened, so they have nothing to get around.
      is_override = control is '\u{202d}' | '\u{202e}'
      expect bank.say(bank.client, text).status() == if is_override { 400 } else { 201 }
    }
  })
}

test "an adviser's direction mark is refused ahead of a 404, but after a disabled client's 409" {
  with_one_rule(bank => {
    marked = "Hello\u{200e}"
    expect bank.say(bank.client, marked).status() == 201
    expect bank.say(bank.adviser, marked).status() == 400
    expect bank.reword(9, marked).status() == 400 and bank.reword(9, "Hello").status() == 404

    disable(bank.admin, "cy")
    expect_conflict(bank.say(bank.adviser, marked), "client_disabled")

    // What nobody may write is refused before anything else.
    for text in ["Hello\u{202e}", "\u{200b}"] {
      expect bank.say(bank.adviser, text).status() == 400
    }
  })
}

test "an edit keeps the message's place, and reviewers can read what it replaced" {
  with_bank(bank => {
    bank.advise(["Good returns", "Call me"])
    expect bank.reword(1, "Good returns. Capital at risk.").text_at("status") == "delivered"
    expect bank.client_sees() == "Good returns. Capital at risk., Call me"
    expect bank.reword(1, "guaranteed", revision: 2).text_at("error") == "not_waiting"

    revisions = bank.reviewer.get("{bank.path()}/messages/1/revisions")
    expect column(revisions, "status") == "replaced, delivered"
    expect revisions.text_at("items.0.text") == "Good returns"
    expect bank.reviewer.get("{bank.path()}/messages/3/revisions").status() == 404
  })
}

test "an approval is only for the wording that was reviewed" {
  with_bank(bank => {
    bank.advise(["guaranteed 1", "guaranteed 2", "three"])
    _ = bank.approve(2)
    expect bank.reword(2, "guaranteed to double").text_at("status") == "held"
    expect bank.reword(3, "guaranteed 3").text_at("status") == "held"
    _ = bank.reword(1, "guaranteed to triple")
    expect bank.approve(1).text_at("error") == "wording_changed"
    expect bank.reject(1).text_at("error") == "wording_changed"
    expect bank.approve(1, revision: 2).status() == 200
    expect bank.client_sees() == "guaranteed to triple"
  })
}

test "withdrawing a message returns its dependent follow-ups" {
  with_bank(bank => {
    bank.advise(["guaranteed", "So sign here", "Happy birthday!"])
    for adviser in [bank.client, bank.reviewer] {
      other = Bank { ..bank, adviser }
      expect other.withdraw(1).status() == 403 and other.reword(1, "a").status() == 403
    }

    expect bank.withdraw(1).status() == 200
    expect bank.statuses() == "withdrawn, returned, delivered"
  })
}

test "an adviser is told that their client is disabled, and what was waiting still goes out" {
  with_rule_of_each_kind(bank => {
    bank.advise(["It is guaranteed", "Call me"])
    disable(bank.admin, "cy")
    refused = bank.say(bank.adviser, "Please sign by Friday.")
    expect refused.status() == 409 and refused.text_at("error") == "client_disabled"
    expect bank.statuses() == "held, queued"

    expect bank.approve(1).status() == 200
    expect bank.statuses() == "delivered, delivered"
    listed = bank.messages(bank.adviser)
    expect listed.int_at("items.0.position") == 1 and listed.int_at("items.1.position") == 2
  })
}

test "a retry gets its first answer, though the client has since been disabled" {
  with_bank(bank => {
    adviser = bank.adviser.with_header("idempotency-key", "first")
    first = bank.say(adviser, "Hello")
    disable(bank.admin, "cy")
    again = bank.say(adviser, "Hello")
    expect again.status() == 201 and again.body == first.body
    expect bank.statuses() == "delivered"
  })
}

fn send_many(bank: Bank, writer: TestClient, count: Int) {
  for _ in 0..count { expect bank.say(writer, "Hello").status() == 201 }
}

fn expect_daily_limit(bank: Bank) {
  refused = bank.say(bank.client, "Hello")
  expect refused.status() == 409 and refused.text_at("error") == "daily_limit"
}

test "a client's daily limit counts only their own messages in one conversation" {
  set_time_limit(2m)
  with_rule_of_each_kind(bank => {
    bank.advise(["It is guaranteed"])
    expect bank.reject(1).status() == 200
    bank.advise(["Hello"])
    send_many(bank, bank.client, 199)
    with_key = bank.client.with_header("idempotency-key", "last")
    last = bank.say(with_key, "Hello")
    expect last.status() == 201
    expect_daily_limit(bank)

    kill()
    start([])
    expect_daily_limit(bank)
    again = bank.say(with_key, "Hello")
    expect again.status() == 201 and again.body == last.body
    expect column(bank.client.get("{bank.path()}/messages?after=200"), "text") == "Hello"
    expect bank.adviser.get(bank.path()).int_at("unread") == 200

    id = join(bank.admin, "bob", "adviser").post("/conversations", `{"client":"cy"}`).text_at("id")
    send_many(Bank { ..bank, id }, bank.client, 1)
    send_many(bank, bank.adviser, 201)
  })
}

test "the daily limit ends at midnight UTC" {
  set_time_limit(2m)
  with_rule_of_each_kind(bank => {
    midnight = time.date(Clock.now()).start_of_day() + 24h
    wait(midnight - 1h - Clock.now())
    send_many(bank, bank.client, 200)
    wait(midnight - 1s - Clock.now())
    expect_daily_limit(bank)

    wait(midnight - Clock.now())
    send_many(bank, bank.client, 200)
    expect_daily_limit(bank)
  })
}
