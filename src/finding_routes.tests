import server/scenarios { move_clock }
import ./scenes { column, join, with_finding, with_sample }

with scenarios

test "a fail opens a finding, which its adviser and reviewers can list" {
  with_finding(bank => {
    expect bank.counts() == [0, 1, 1]
    for staff in [bank.adviser, bank.reviewer] {
      (listed, messages) = (staff.get("/findings"), bank.messages(staff))
      expect column(listed, "conversation") == bank.id
      expect listed.json_at("items.0.message") == messages.json_at("items.2")
      expect messages.json_at("items.2.finding") == `{"reason":"Promises no loss.","status":"open"}`
      expect not messages.json_at("items.3").contains("finding")
    }

    own = bank.adviser.get("/findings")
    expect not own.contains("rita") and not own.contains("sample")
    expect join(bank.admin, "bob", "adviser").get("/findings").int_at("items.size") == 0
    expect each(bank.client, bank.admin).get("/findings").status() == 403
  })
}

test "findings come in pages, in the order that they failed, whatever the clock said" {
  with_sample(bank => {
    expect bank.fail_place(1).status() == 201
    move_clock(-48h)
    expect bank.fail_place(0).status() == 201
    for staff in [bank.adviser, bank.reviewer] {
      first = staff.get("/findings?limit=1")
      second = staff.get("/findings?limit=1&from={first.text_at("next")}")
      expect column(first, "message.number") == "4" and column(second, "message.number") == "3"
      expect second.json_at("next") == "null"
    }
  })
}
