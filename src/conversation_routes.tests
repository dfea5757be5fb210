import server/scenarios
import ./scenes { Bank, disable, invited, join, with_bank, with_rule_of_each_kind }

with scenarios

test "an adviser and a client have one conversation" {
  with_bank(bank => {
    again = bank.adviser.post("/conversations", `{"client":"CY"}`)
    expect again.status() == 200 and again.text_at("id") == bank.id
    for person in [bank.adviser, bank.client, bank.reviewer] {
      listed = person.get("/conversations")
      expect listed.int_at("items.size") == 1 and listed.text_at("items.0.client.name") == "cy"
    }
  })
}

test "only an adviser opens a conversation, and only with a client" {
  with_bank(bank => {
    for person in [bank.client, bank.reviewer, bank.admin] {
      expect person.post("/conversations", `{"client":"cy"}`).status() == 403
    }

    for name in ["rita", "ann", "admin", "nobody"] {
      expect bank.adviser.post("/conversations", "\{\"client\":\"{name}\"}").status() == 404
    }
  })
}

test "other advisers, other clients and the admin can't find a conversation" {
  with_bank(bank => {
    others = [join(bank.admin, "al", "adviser"), join(bank.admin, "cleo", "client")]
    for other in others { expect other.get("/conversations").int_at("items.size") == 0 }
    for other in [others[0], others[1], bank.admin] {
      expect other.get(bank.path()).status() == 404
      expect other.post("{bank.path()}/read", `{"position":0}`).status() == 404
    }
  })
}

test "a disabled client gets no new conversation, and keeps the one that they have" {
  with_rule_of_each_kind(bank => {
    bob = join(bank.admin, "bob", "adviser")
    disable(bank.admin, "cy")
    refused = bob.post("/conversations", `{"client":"cy"}`)
    expect refused.status() == 409 and refused.text_at("error") == "client_disabled"
    expect bob.get("/conversations").int_at("items.size") == 0

    again = bank.adviser.post("/conversations", `{"client":"cy"}`)
    expect again.status() == 200 and again.text_at("id") == bank.id
  })
}

test "a client who has no password yet can be written to, until they're disabled" {
  with_rule_of_each_kind(bank => {
    expect invited(bank.admin, "eve", "client").status() == 201
    opened = bank.adviser.post("/conversations", `{"client":"eve"}`)
    expect opened.status() == 201
    with_eve = Bank { ..bank, id: opened.text_at("id") }
    expect with_eve.say(bank.adviser, "Welcome").status() == 201

    disable(bank.admin, "eve")
    expect with_eve.say(bank.adviser, "Welcome").status() == 409
  })
}
