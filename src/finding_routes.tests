import server/scenarios { kill, move_clock, start }
import ./scenes {
  Bank, column, correction, disable, expect_conflict, join, with_finding, with_sample,
}

with scenarios

test "a fail opens a finding, which its adviser and reviewers can list" {
  with_finding(bank => {
    expect bank.counts() == [0, 1, 1]
    expect_conflict(bank.close(), "sample_unfinished")
    for staff in [bank.adviser, bank.reviewer] {
      (listed, messages) = (staff.get("/findings"), bank.messages(staff))
      expect column(listed, "conversation") == bank.id
      expect listed.json_at("items.0.message") == messages.json_at("items.2")
      expect messages.json_at("items.2.finding") == `{"reason":"Promises no loss.","status":"open"}`
      expect not messages.json_at("items.3").contains("finding")
    }

    own = bank.adviser.get("/findings")
    expect not own.contains("rita") and not own.contains("sample")
    expect join(bank.admin, "bob", "adviser").get("/findings").int_at("items.size") == 0
    expect each(bank.client, bank.admin).get("/findings").status() == 403
  })
}

test "findings come in pages, in the order that they failed, whatever the clock said" {
  with_sample(bank => {
    expect bank.fail_place(1).status() == 201
    move_clock(-48h)
    expect bank.fail_place(0).status() == 201
    for staff in [bank.adviser, bank.reviewer] {
      first = staff.get("/findings?limit=1")
      second = staff.get("/findings?limit=1&from={first.text_at("next")}")
      expect column(first, "message.number") == "4" and column(second, "message.number") == "3"
      expect second.json_at("next") == "null"
    }
  })
}

test "a reviewer waives an open finding, and only reviewers see the waiver" {
  with_finding(bank => {
    by_ray = Bank { ..bank, reviewer: join(bank.admin, "ray", "reviewer") }
    expect Bank { ..bank, reviewer: bank.client }.waive(each(3, 99)).status() == 403
    disable(bank.admin, "cy")
    expect_conflict(bank.correct(each(3, 4)), "client_disabled")
    expect Bank { ..bank, reviewer: bank.adviser }.waive(3).status() == 403
    expect Bank { ..bank, reviewer: join(bank.admin, "bob", "adviser") }.waive(3).status() == 404
    for reason in [" ", "a".repeat(1_001)[..]] { expect by_ray.waive(3, reason).status() == 400 }
    for number in [1, 2, 4] { expect_conflict(by_ray.waive(number), "nothing_to_waive") }
    expect by_ray.waive(99).status() == 404

    waived = by_ray.waive(3)
    expect waived.status() == 200 and waived.body == bank.messages(bank.reviewer).json_at("items.2")
    expect waived.text_at("finding.status") == "waived"
    expect waived.text_at("finding.waiver.reason") == "Client has left; told by letter."
    expect waived.text_at("finding.waiver.by") == "ray"
      and waived.is_time_near("finding.waiver.at", 0s)
    expect bank.messages(bank.adviser).json_at("items.2.finding")
      == `{"reason":"Promises no loss.","status":"waived"}`

    expect_conflict(bank.waive(3), "nothing_to_waive")
    expect bank.counts() == [0, 1, 0] and bank.close().status() == 200
    for staff in [bank.adviser, bank.reviewer] {
      expect staff.get("/findings").int_at("items.size") == 0
    }
  })
}

// Of the finding on message 3.
fn status(bank: Bank) -> Text {
  bank.messages(bank.adviser).text_at("items.2.finding.status")
}

test "a correction is held, and once it's delivered the client sees what it corrects" {
  with_finding(bank => {
    unchanged = bank.readable_by(bank.client)
    sent = bank.correct(3)
    expect sent.int_at("number") == 5
      and sent.text_at("status") == "held"
      and sent.int_at("corrects") == 3
    waiting = bank.reviewer.get("/reviews")
    expect waiting.int_at("items.0.waiting.0.corrects") == 3
    expect waiting.json_at("items.0.waiting.0.review.broken_rules") == "[]"
    expect column(bank.adviser.get("/findings"), "message.finding.status") == "correcting"
    expect bank.say(bank.adviser, "Shall we talk?").text_at("status") == "queued"
    expect bank.readable_by(bank.client) == unchanged

    expect bank.approve(5).status() == 200
    expect bank.client_sees()
      == "Is it safe?, You cannot lose., Call me., {correction}, Shall we talk?"
    seen = bank.messages(bank.client)
    expect seen.int_at("items.3.corrects") == 2 and seen.int_at("items.1.corrected_by") == 4
    expect seen.body.count("correct") == 2
    expect status(bank) == "corrected" and bank.counts() == [0, 1, 0]
    for staff in [bank.adviser, bank.reviewer] {
      expect staff.get("/findings").int_at("items.size") == 0
    }

    closed = bank.close()
    expect closed.status() == 200
      and closed.int_at("failed") == 1
      and closed.int_at("unsettled") == 0
    _ = bank.reviewer.post("/samples", "")
    expect column(bank.reviewer.get("/samples/2/population"), "message.number") == "6"
  })
}

test "an approved correction still waits its turn, and may be returned" {
  with_finding(bank => {
    unchanged = bank.readable_by(bank.client)
    bank.advise(["It is guaranteed"])
    expect bank.correct(3).text_at("status") == "held"
    expect bank.approve(6).text_at("status") == "queued" and status(bank) == "correcting"
    expect_conflict(bank.close(), "sample_unfinished")
    expect bank.reject(5).status() == 200 and status(bank) == "open"
    expect column(bank.adviser.get("/returned"), "message.number") == "6, 5"
    expect bank.readable_by(bank.client) == unchanged

    bank.advise(["It is guaranteed"])
    expect bank.correct(3, stands_alone: true).status() == 201
    expect bank.approve(8).status() == 200 and bank.reject(7).status() == 200
    expect bank.messages(bank.adviser).int_at("items.7.position") == 4
      and status(bank) == "corrected"
  })
}

test "a correction is held again after an edit, and its finding reopens if it's stopped" {
  with_finding(bank => {
    bank.advise(["It is guaranteed"])
    expect bank.correct(3).status() == 201 and bank.approve(6).status() == 200
    edited = bank.reword(6, "You may lose money.")
    expect edited.text_at("status") == "held" and edited.int_at("revision") == 2
    expect edited.int_at("corrects") == 3
    expect bank.approve(5).status() == 200
    expect_conflict(bank.approve(6), "wording_changed")
    expect bank.withdraw(6, revision: 2).status() == 200 and status(bank) == "open"

    expect bank.correct(3).int_at("number") == 7
    kill()
    start([])
    expect status(bank) == "correcting"
    expect bank.reject(7).status() == 200 and status(bank) == "open"
    expect bank.client_sees() == "Is it safe?, You cannot lose., Call me., It is guaranteed"
    expect not bank.messages(bank.client).contains("correct")
  })
}

test "only an open finding can be corrected or waived" {
  with_finding(bank => {
    for number in [1, 2, 4, 99, 0, -1] {
      expect_conflict(bank.correct(number), "nothing_to_correct")
    }

    expect bank.messages(bank.adviser).int_at("items.size") == 4
    for number in [3, 4, 99] {
      expect Bank { ..bank, adviser: bank.client }.correct(number).status() == 400
    }

    with_key = Bank { ..bank, adviser: bank.adviser.with_header("idempotency-key", "once") }
    (first, again) = (with_key.correct(3), with_key.correct(3))
    expect first.status() == 201 and again.status() == 201 and again.body == first.body
    if each(true, false) { expect bank.approve(5).text_at("status") == "delivered" }
    expect_conflict(bank.correct(3), "nothing_to_correct")
    expect_conflict(bank.waive(3), "nothing_to_waive")
  })
}
