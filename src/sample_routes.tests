import tasks
import server/scenarios { kill, move_clock, start }
import ./scenes { Bank, column, expect_conflict, join, with_bank, with_one_rule, with_sample }

with scenarios

test "each adviser has a sample of their own, rounded up" {
  with_bank(bank => {
    adviser = join(bank.admin, "al", "adviser")
    _ = join(bank.admin, "idle", "adviser")
    id = adviser.post("/conversations", `{"client":"cy"}`).text_at("id")
    Bank { ..bank, adviser, id }.advise(["only one"])
    bank.advise(List.filled(11, "hello"[..]))

    drawn = bank.reviewer.post("/samples", "")
    shares = List.filled_by(drawn.int_at("items.size"), i => {
      (
        drawn.text_at("items.{i}.adviser"),
        drawn.int_at("items.{i}.population"),
        drawn.int_at("items.{i}.size"),
      )
    })

    expect shares.sorted() == [("al", 1, 1), ("ann", 11, 2)]
  })
}

test "a sample covers what reached the client unreviewed since the last one" {
  with_bank(bank => {
    _ = bank.reviewer.put("/sampling", `{"percent":100}`)
    _ = bank.say(bank.client, "Hi")
    bank.advise(["one", "guaranteed", "returned", "two!", "guaranteed!", "three!"])
    _ = bank.reject(3)
    _ = bank.reviewer.post("/samples", "")
    expect column(bank.reviewer.get("/samples/1/picks"), "message.text") == "one, two!"
    expect bank.reviewer.post("/samples", "").int_at("items.size") == 0

    move_clock(-48h)
    _ = bank.approve(6)
    _ = bank.reviewer.post("/samples", "")
    expect column(bank.reviewer.get("/samples/2/population"), "message.text") == "three!"
  })
}

test "a sample stays as it was drawn, and its seed draws it again" {
  with_bank(bank => {
    _ = bank.reviewer.put("/sampling", `{"percent":30}`)
    bank.advise(["0", "1", "2", "3", "4", "5", "6"])
    seed = bank.reviewer.post("/samples", "").text_at("items.0.seed")
    _ = bank.reviewer.put("/sampling", `{"percent":1}`)
    bank.advise(["7"])
    kill()
    start([])
    expected = draw.picks(seed, 7, 30).map(place => "{place}").join(", ")
    expect column(bank.reviewer.get("/samples/1/picks"), "message.text") == expected
    expect bank.reviewer.get("/sampling").int_at("percent") == 1
  })
}

test "two draws at once make one sample" {
  with_bank(bank => {
    bank.advise(["hello"])
    replies = simulate(only: [], () => tasks.map_index(2, _ => bank.reviewer.post("/samples", "")))
    expect replies.sum(reply => reply.int_at("items.size")) == 1
    expect bank.reviewer.get("/samples").int_at("items.size") == 1
  })
}

test "only reviewers deal with samples, and the share is 1 to 100" {
  with_bank(bank => {
    for other in [bank.adviser, bank.client, bank.admin] {
      expect other.post("/samples", "").status() == 403
      expect other.post("/samples/1/close", "").status() == 403
      expect other.put("/sampling", `{"percent":1}`).status() == 403
      for path in ["/sampling", "/picks", "/samples", "/samples/1/picks", "/samples/1/population"] {
        expect other.get(path).status() == 403
      }
    }

    for body in [`{"percent":0}`, `{"percent":101}`] {
      expect bank.reviewer.put("/sampling", body).status() == 400
    }
  })
}

test "a verdict is final, and shows in the picks and the population" {
  with_sample(bank => {
    by_ray = Bank { ..bank, reviewer: join(bank.admin, "ray", "reviewer") }
    expect bank.counts() == [2, 0, 0]
    passed = bank.pass_place(1)
    expect passed.status() == 201 and passed.int_at("message.number") == 4
    expect passed.text_at("verdict.result") == "pass" and passed.text_at("verdict.by") == "rita"
    expect passed.is_time_near("verdict.at", 0s) and not passed.contains("reason")
    expect_conflict(by_ray.fail_place(1), "already_judged")
    expect not bank.reviewer.get("/samples/1/picks").json_at("items.0").contains("verdict")

    failed = by_ray.fail_place(0)
    expect failed.text_at("verdict.result") == "fail" and failed.text_at("verdict.by") == "ray"
    expect failed.text_at("verdict.reason") == "Promises no loss."
    expect_conflict(bank.pass_place(0), "already_judged")
    for list in ["picks", "population"] {
      expect bank.reviewer.get("/samples/1/{list}").json_at("items")
        == "[{failed.body},{passed.body}]"
    }

    expect bank.counts() == [0, 1, 1]
  })
}

test "a verdict needs a reviewer, a place in a sample, and a reason just if it's a fail" {
  with_sample(bank => {
    for body in [
      `{"place":0,"result":"fail"}`,
      `{"place":0,"result":"fail","reason":" "}`,
      "\{\"place\":0,\"result\":\"fail\",\"reason\":\"{"a".repeat(1_001)}\"}"[..],
      `{"place":0,"result":"pass","reason":"Fine."}`,
      `{"place":0,"result":"pass","reason":""}`,
      `{"place":0,"result":"maybe"}`,
      `{"place":0}`,
      `{"result":"pass"}`,
    ] {
      expect bank.reviewer.post("/samples/1/verdicts", body).status() == 400
    }

    expect bank.pass_place(2).status() == 400 and bank.pass_place(-1).status() == 400
    expect bank.pass_place(0, sample: 9).status() == 404
    for reviewer in [bank.adviser, bank.client, bank.admin] {
      for sample in [1, 9] {
        expect Bank { ..bank, reviewer }.pass_place(0, sample).status() == 403
      }
    }

    expect bank.counts() == [2, 0, 0]
  })
}

test "the picks that lack a verdict come in order, each once, though they're judged meanwhile" {
  with_sample(bank => {
    bank.advise(["a", "b", "c"])
    _ = bank.reviewer.post("/samples", "")
    (limit, is_judging) = (each(1, 2, 4, 5), each(true, false))
    var given = List<(Int, Int)>(), from = ""
    loop {
      page = bank.reviewer.get("/picks?limit={limit}&from={from}")
      expect page.int_at("items.size") == min(limit, 5 - given.size) > 0
      for i in 0..page.int_at("items.size") {
        (sample, place) = (page.int_at("items.{i}.sample"), page.int_at("items.{i}.place"))
        given.push((sample, place))
        if is_judging { expect bank.pass_place(place, sample).status() == 201 }
      }

      if page.json_at("next") == "null" { break }
      from = page.text_at("next")
    }

    expect given == [(1, 0), (1, 1), (2, 0), (2, 1), (2, 2)]
    expect column(bank.reviewer.get("/picks?from=junk"), "message.text")
      == if is_judging { "" } else { "You cannot lose., Call me., a, b, c" }
  })
}

test "a sample is closed once every pick is judged, and stays closed" {
  with_sample(bank => {
    by_ray = Bank { ..bank, reviewer: join(bank.admin, "ray", "reviewer") }
    others = [bank.adviser, bank.client]
    unchanged = others.map(reader => bank.readable_by(reader))
    expect column(bank.reviewer.get("/picks"), "place") == "0, 1"
    expect bank.pass_place(1).status() == 201
      and column(bank.reviewer.get("/picks"), "place") == "0"
    expect_conflict(bank.close(), "sample_unfinished")
    expect by_ray.pass_place(0).status() == 201
    expect bank.close(9).status() == 404
    for reviewer in [bank.adviser, bank.client, bank.admin] {
      expect Bank { ..bank, reviewer }.close().status() == 403
    }

    open = bank.reviewer.get("/samples?open=true")
    expect column(open, "number") == "1" and not open.contains("closed_")
    closed = by_ray.close()
    expect closed.status() == 200 and closed.text_at("closed_by") == "ray"
    expect closed.is_time_near("closed_at", 0s)

    kill()
    start([])
    expect_conflict(bank.close(), "sample_closed")
    expect_conflict(bank.pass_place(0), "sample_closed")
    expect bank.pass_place(2).status() == 400
    for path in ["/samples", "/samples?open=false"] {
      expect bank.reviewer.get(path).json_at("items") == "[{closed.body}]"
    }

    expect bank.reviewer.get("/samples?open=true").int_at("items.size") == 0
    expect others.map(reader => bank.readable_by(reader)) == unchanged
  })
}

test "a place that wasn't picked stands in for no pick, but its fail has to be settled" {
  with_bank(bank => {
    _ = bank.reviewer.put("/sampling", `{"percent":10}`)
    bank.advise(List.filled(10, "Hello"[..]))
    drawn = bank.reviewer.post("/samples", "")
    pick = bank.reviewer.get("/samples/1/picks").int_at("items.0.place")
    for i in 1..=8 { expect bank.pass_place((pick + i) % 10).status() == 201 }

    failed = bank.fail_place((pick + 9) % 10)
    expect drawn.int_at("items.0.size") == 1 and bank.counts() == [1, 1, 1]
    expect column(bank.reviewer.get("/picks"), "place") == "{pick}"

    expect bank.pass_place(pick).status() == 201
    expect_conflict(bank.close(), "sample_unfinished")
    expect bank.waive(failed.int_at("message.number")).status() == 200

    // It's held to the share that it was drawn with.
    _ = bank.reviewer.put("/sampling", `{"percent":100}`)
    closed = bank.close()
    for field in ["size", "seed", "percent"] {
      expect closed.json_at(field) == drawn.json_at("items.0.{field}")
    }

    expect column(bank.reviewer.get("/samples/1/picks"), "place") == "{pick}"
  })
}

test "samples come in pages, latest first, and only `open=true` leaves out the closed ones" {
  with_one_rule(bank => {
    for _ in 0..3 {
      bank.advise(["Hello"])
      _ = bank.reviewer.post("/samples", "")
    }

    expect bank.pass_place(0, sample: 2).status() == 201 and bank.close(2).status() == 200
    for (filter, expected) in [
      ("&open=true", "3, 1"),
      ("&open=false", "3, 2, 1"),
      ("", "3, 2, 1"),
    ] {
      var pages = List<Text>(), from = ""
      loop {
        page = bank.reviewer.get("/samples?limit=1&from={from}{filter}")
        expect page.int_at("items.size") == 1
        pages.push(column(page, "number"))
        if page.json_at("next") == "null" { break }
        from = page.text_at("next")
      }

      expect pages.join(", ") == expected
    }
  })
}
