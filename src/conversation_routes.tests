import server/scenarios
import ./scenes { join, with_bank }

with scenarios

test "an adviser and a client have one conversation" {
  with_bank(bank => {
    again = bank.adviser.post("/conversations", `{"client":"CY"}`)
    expect again.status() == 200 and again.text_at("id") == bank.id
    for person in [bank.adviser, bank.client, bank.reviewer] {
      listed = person.get("/conversations")
      expect listed.int_at("items.size") == 1 and listed.text_at("items.0.client.name") == "cy"
    }
  })
}

test "only an adviser opens a conversation, and only with a client" {
  with_bank(bank => {
    for person in [bank.client, bank.reviewer, bank.admin] {
      expect person.post("/conversations", `{"client":"cy"}`).status() == 403
    }

    for name in ["rita", "ann", "admin", "nobody"] {
      expect bank.adviser.post("/conversations", "\{\"client\":\"{name}\"}").status() == 404
    }
  })
}

test "other advisers, other clients and the admin can't find a conversation" {
  with_bank(bank => {
    others = [join(bank.admin, "al", "adviser"), join(bank.admin, "cleo", "client")]
    for other in others { expect other.get("/conversations").int_at("items.size") == 0 }
    for other in [others[0], others[1], bank.admin] {
      expect other.get(bank.path()).status() == 404
      expect other.post("{bank.path()}/read", `{"position":0}`).status() == 404
    }
  })
}
