import server/scenarios { move_clock }
import ./scenes { Bank, column, disable, expect_conflict, join, with_finding, with_sample }

with scenarios

test "a fail opens a finding, which its adviser and reviewers can list" {
  with_finding(bank => {
    expect bank.counts() == [0, 1, 1]
    for staff in [bank.adviser, bank.reviewer] {
      (listed, messages) = (staff.get("/findings"), bank.messages(staff))
      expect column(listed, "conversation") == bank.id
      expect listed.json_at("items.0.message") == messages.json_at("items.2")
      expect messages.json_at("items.2.finding") == `{"reason":"Promises no loss.","status":"open"}`
      expect not messages.json_at("items.3").contains("finding")
    }

    own = bank.adviser.get("/findings")
    expect not own.contains("rita") and not own.contains("sample")
    expect join(bank.admin, "bob", "adviser").get("/findings").int_at("items.size") == 0
    expect each(bank.client, bank.admin).get("/findings").status() == 403
  })
}

test "findings come in pages, in the order that they failed, whatever the clock said" {
  with_sample(bank => {
    expect bank.fail_place(1).status() == 201
    move_clock(-48h)
    expect bank.fail_place(0).status() == 201
    for staff in [bank.adviser, bank.reviewer] {
      first = staff.get("/findings?limit=1")
      second = staff.get("/findings?limit=1&from={first.text_at("next")}")
      expect column(first, "message.number") == "4" and column(second, "message.number") == "3"
      expect second.json_at("next") == "null"
    }
  })
}

test "a reviewer waives an open finding, and only reviewers see the waiver" {
  with_finding(bank => {
    by_ray = Bank { ..bank, reviewer: join(bank.admin, "ray", "reviewer") }
    expect Bank { ..bank, reviewer: bank.client }.waive(each(3, 99)).status() == 403
    disable(bank.admin, "cy")
    expect Bank { ..bank, reviewer: bank.adviser }.waive(3).status() == 403
    expect Bank { ..bank, reviewer: join(bank.admin, "bob", "adviser") }.waive(3).status() == 404
    for reason in [" ", "a".repeat(1_001)[..]] { expect by_ray.waive(3, reason).status() == 400 }
    for number in [1, 2, 4] { expect_conflict(by_ray.waive(number), "nothing_to_waive") }
    expect by_ray.waive(99).status() == 404

    waived = by_ray.waive(3)
    expect waived.status() == 200 and waived.body == bank.messages(bank.reviewer).json_at("items.2")
    expect waived.text_at("finding.status") == "waived"
    expect waived.text_at("finding.waiver.reason") == "Client has left; told by letter."
    expect waived.text_at("finding.waiver.by") == "ray"
      and waived.is_time_near("finding.waiver.at", 0s)
    expect bank.messages(bank.adviser).json_at("items.2.finding")
      == `{"reason":"Promises no loss.","status":"waived"}`

    expect_conflict(bank.waive(3), "nothing_to_waive")
    expect bank.counts() == [0, 1, 0]
    for staff in [bank.adviser, bank.reviewer] {
      expect staff.get("/findings").int_at("items.size") == 0
    }
  })
}
