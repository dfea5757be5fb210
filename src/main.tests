// Tests of the whole server: races, faults, and who can learn what.
import tasks
import server/access_test { Customer }
import server/request_search
import server/scenarios { Reply, TestClient, anonymous, wait }
import server/two_worlds
import ./scenes {
  Bank, column, disable, join, new_bank, signed_in, with_bank, with_finding, with_sample,
  with_server,
}

with scenarios

test "when an edit races an approval, the new wording never goes out" {
  with_bank(bank => {
    bank.advise(["guaranteed"])
    (edited, approved) = simulate(
      only: [],
      () => tasks.all(() => bank.reword(1, "guaranteed to double"), () => bank.approve(1)),
    )
    expect [edited.status(), approved.status()].sorted() == [200, 409]
    expect bank.client_sees() == if approved.status() == 200 { "guaranteed" } else { "" }
  })
}

test "when an approval, a rejection and a follow-up race, they agree on one outcome" {
  with_bank(bank => {
    bank.advise(["guaranteed", "two"])
    (approved, rejected, _) = simulate(
      only: [],
      () => tasks.all(
        () => bank.approve(1),
        () => bank.reject(1),
        () => bank.adviser.post("{bank.path()}/messages", `{"text":"three","follows":1}`),
      ),
    )
    expect [approved.status(), rejected.status()].sorted() == [200, 409]
    expect bank.client_sees()
      == if approved.status() == 200 { "guaranteed, two, three" } else { "" }
  })
}

test "when replies race each other and a release, each quotes the message that was chosen" {
  with_bank(bank => {
    bank.advise(["one", "guaranteed"])
    _ = simulate(
      only: [],
      () => tasks.all(
        () => bank.reply(bank.client, "Why?", 1),
        () => bank.reply(bank.adviser, "Truly", 2),
        () => bank.approve(2),
      ),
    )

    seen = bank.messages(bank.client)
    expect seen.int_at("items.size") == 4
    for (text, quoted) in [("Why?", "one"), ("Truly", "guaranteed")] {
      at = column(seen, "text").split_text(", ").find(text) else panic("it was delivered")
      expect seen.text_at("items.{at}.quote.text") == quoted
      expect seen.text_at("items.{seen.int_at("items.{at}.quote.position") - 1}.text") == quoted
    }
  })
}

test "when a reply races the approval and the rejection of its message, it only quotes a delivery" {
  with_bank(bank => {
    bank.advise(["guaranteed"])
    (approved, _, _) = simulate(
      only: [],
      () => tasks.all(
        () => bank.approve(1),
        () => bank.reject(1),
        () => bank.reply(bank.adviser, "PS", 1, stands_alone: true),
      ),
    )

    is_approved = approved.status() == 200
    expect bank.client_sees() == if is_approved { "guaranteed, PS" } else { "PS" }
    expect bank.messages(bank.client).contains("quote") == is_approved
  })
}

test "when an edit races a reply that's held, the reply's quote stays as it was first shown" {
  with_bank(bank => {
    bank.advise(["guaranteed"])
    (edited, replied) = simulate(
      only: [],
      () => tasks.all(
        () => bank.reword(1, "guaranteed to double"),
        () => bank.reply(bank.adviser, "Yes, guaranteed", 1),
      ),
    )

    revision = if edited.status() == 200 { 2 } else { 1 }
    expect bank.approve(2).status() == 200 and bank.approve(1, revision).status() == 200
    expect bank.messages(bank.client).text_at("items.1.quote.text") == replied.text_at("quote.text")
  })
}

test "when a message races its client's disabling, it's either delivered or refused" {
  with_bank(bank => {
    (sent, _) = simulate(
      only: [],
      () => tasks.all(() => bank.say(bank.adviser, "hello"), () => disable(bank.admin, "cy")),
    )
    expect (sent.status(), bank.statuses()) is (201, "delivered") | (409, "")
  })
}

test "when a client's messages race for the day's last place, just one gets it" {
  set_time_limit(5m)
  with_bank(bank => {
    for _ in 0..199 { expect bank.say(bank.client, "hello").status() == 201 }
    replies =
      simulate(only: [], () => tasks.map(["a", "b", "c"], text => bank.say(bank.client, text)))
    expect replies.map(reply => reply.status()).sorted() == [201, 409, 409]
    expect bank.adviser.get(bank.path()).int_at("unread") == 200
  })
}

test "when two verdicts race, the one that's accepted stands" {
  with_sample(bank => {
    (passed, failed) =
      simulate(only: [], () => tasks.all(() => bank.pass_place(0), () => bank.fail_place(0)))
    expect [passed.status(), failed.status()].sorted() == [201, 409]
    expect bank.counts() == if failed.status() == 201 { [1, 1, 1] } else { [1, 0, 0] }
  })
}

test "when a fail races a close, the sample isn't closed with a finding unsettled" {
  with_bank(bank => {
    bank.advise(["one", "two"])
    _ = bank.reviewer.post("/samples", "")
    pick = bank.reviewer.get("/picks").int_at("items.0.place")
    expect bank.pass_place(pick).status() == 201
    (closed, failed) =
      simulate(only: [], () => tasks.all(() => bank.close(), () => bank.fail_place(1 - pick)))
    expect (closed.status(), failed.status(), bank.counts()[2]) is (200, 409, 0) | (409, 201, 1)
  })
}

test "when a waiver and two corrections race, just one is accepted" {
  with_finding(bank => {
    (waived, first, second) = simulate(
      only: [],
      () => tasks.all(() => bank.waive(3), () => bank.correct(3), () => bank.correct(3)),
    )
    statuses = [waived.status(), first.status(), second.status()].sorted()
    finding = bank.messages(bank.adviser).text_at("items.2.finding.status")
    expect statuses == [if finding == "waived" { 200 } else { 201 }, 409, 409] and finding != "open"
  })
}

test "whatever fails, a finding is corrected just if the client has its correction" {
  set_time_limit(5m)
  with_finding(bank => {
    expect bank.correct(3).status() == 201
    (approved, closed) = simulate(() => tasks.all(() => bank.approve(5), () => bank.close()))

    has_arrived = bank.messages(bank.client).contains("corrected_by")
    expect bank.counts() == [0, 1, if has_arrived { 0 } else { 1 }]
    if approved.end is :status(200) or closed.end is :status(200) { expect has_arrived }
  })
}

fn send_once(bank: Bank, text: Str) -> Reply {
  bank.say(bank.adviser.with_header("idempotency-key", text), text)
}

test "whatever fails, a release is all or nothing, and a retry delivers nothing twice" {
  set_time_limit(5m)
  with_bank(bank => {
    bank.advise(["guaranteed", "two"])
    (sent, approved) =
      simulate(() => tasks.all(() => send_once(bank, "three"), () => bank.approve(1)))

    seen = bank.client_sees()
    expect seen == "" or seen == "guaranteed, two" or seen == "guaranteed, two, three"
    if approved.end is :status(200) { expect seen != "" }
    if sent.end is :status(201) { expect bank.messages(bank.adviser).int_at("items.size") == 3 }

    expect send_once(bank, "three").status() == 201
    expect bank.approve(1).status() == if seen == "" { 200 } else { 409 }
    expect bank.client_sees() == "guaranteed, two, three"
  })
}

test "a client can't tell that messages were held, queued, edited or rejected" {
  set_time_limit(5m)
  two_worlds.run(with_server, worlds => {
    bank = new_bank()
    bank.advise(["hello"])
    _ = worlds.secretly(owner: bank.adviser, outsiders: [bank.client, anonymous()], () => {
      bank.advise(["guaranteed", "so sign", "guaranteed again!", "bye"])
      _ = bank.reject(2)
      bank.reword(4, "guaranteed once more")
    })

    _ = bank.say(bank.client, "Any news?")
    _ = bank.client.post("{bank.path()}/read", `{"position":2}`)
  })
}

test "a client can't tell that messages were withdrawn, or approved behind a held one" {
  set_time_limit(5m)
  two_worlds.run(with_server, worlds => {
    bank = new_bank()

    // With a second conversation, the order of the client's list could tell too.
    other = join(bank.admin, "al", "adviser")
    bank.advise(["hello"])
    wait(1s)
    _ = other.post("/conversations", `{"client":"cy"}`)
    _ = worlds.secretly(owner: bank.adviser, outsiders: [bank.client, other], () => {
      wait(1s)
      bank.advise(["guaranteed", "so sign", "guaranteed 4!", "guaranteed 5!", "aside!", "bye"])
      replies = [
        bank.approve(5),
        bank.withdraw(2),
        bank.reword(4, "guaranteed to double"),
        bank.reword(5, "harmless"),
        bank.withdraw(6),
      ]
      expect replies.all(reply => reply.status() == 200)
      expect bank.statuses() == "delivered, withdrawn, returned, held, queued, withdrawn, returned"
      bank.say(bank.adviser, "one more")
    })

    // These need a number and a revision that agree, which the test wouldn't think of.
    as_client = Bank { ..bank, adviser: bank.client, reviewer: bank.client }
    _ = [
      as_client.approve(4, 2),
      as_client.reject(4, 2),
      as_client.withdraw(4, 2),
      as_client.reword(4, "a", 2),
    ]
    _ = bank.say(bank.client, "Any news?")
  })
}

test "a client can't tell a reply to a stopped message from an ordinary one" {
  set_time_limit(5m)
  two_worlds.run(with_server, worlds => {
    bank = new_bank()
    bank.advise(["hello", "guaranteed", "so sign"])
    _ = worlds.secretly_either(
      owner: bank.adviser,
      outsiders: [bank.client],
      () => [
        bank.reply(bank.adviser, "PS!", 3, stands_alone: true),
        bank.reject(2),
        bank.reply(bank.adviser, "PPS", 2),
      ][2],
      () => {
        bank.advise(["PS!"])
        [bank.reject(2), bank.say(bank.adviser, "PPS")][1]
      },
    )

    expect bank.client_sees() == "hello, PS!, PPS"
    as_client = Bank { ..bank, adviser: bank.client }
    _ = [as_client.withdraw(2), as_client.reword(2, "a")]
    for position in [5, 3] { _ = bank.reply(bank.client, "Pardon?", position) }
  })
}

test "neither an adviser nor their client can tell what was sampled" {
  set_time_limit(5m)
  two_worlds.run(with_server, worlds => {
    bank = new_bank()
    bank.advise(["one", "two", "guaranteed"])
    _ = worlds.secretly(owner: bank.reviewer, outsiders: [bank.adviser, bank.client], () => {
      _ = bank.reviewer.put("/sampling", `{"percent":50}`)
      bank.reviewer.post("/samples", "")
    })

    for reviewer in [bank.adviser, bank.client] {
      _ = [Bank { ..bank, reviewer }.waive(1), Bank { ..bank, reviewer }.close()]
    }
  })
}

test "a client can't tell of verdicts, waivers, or corrections that weren't delivered" {
  set_time_limit(5m)
  two_worlds.run(with_server, worlds => {
    bank = new_bank()
    bank.advise(["one", "two", "three"])
    _ = worlds.secretly(owner: bank.adviser, outsiders: [bank.client], () => {
      _ = bank.reviewer.post("/samples", "")
      for place in 0..3 { expect bank.fail_place(place).status() == 201 }
      replies = [
        bank.waive(1),
        bank.correct(2),
        bank.correct(3),
        bank.reword(4, "Sorry"),
        bank.approve(5),
        bank.withdraw(4, 2),
        bank.correct(2),
        bank.correct(3),
        bank.approve(7),
      ]
      expect replies.all(reply => reply.status() < 300)
      bank.say(bank.adviser, "one more")
    })

    as_client = Bank { ..bank, adviser: bank.client, reviewer: bank.client }
    _ = [
      as_client.correct(2),
      as_client.waive(2),
      as_client.approve(6),
      as_client.reject(6),
      as_client.withdraw(6),
      as_client.close(),
    ]
  })
}

test "an adviser can't tell who failed or waived their message, or why it was waived" {
  set_time_limit(5m)
  two_worlds.run(with_server, worlds => {
    bank = new_bank()
    by_ray = Bank { ..bank, reviewer: join(bank.admin, "ray", "reviewer") }
    bank.advise(["one"])
    _ = bank.reviewer.post("/samples", "")
    _ = worlds.secretly_either(
      owner: bank.reviewer,
      outsiders: [bank.adviser],
      () => [bank.fail_place(0), bank.waive(1, "Needless"), bank.close()][2],
      () => [by_ray.fail_place(0), by_ray.waive(1, "Told by letter")][1],
    )
    expect bank.messages(bank.adviser).text_at("items.0.finding.status") == "waived"

    as_adviser = Bank { ..bank, reviewer: bank.adviser }
    _ = [as_adviser.waive(1), as_adviser.close(), as_adviser.approve(1), as_adviser.reject(1)]
    _ = [bank.reword(1, "a"), bank.withdraw(1)]
  })
}

test "an adviser with findings can't tell what passed, or what failed for another adviser" {
  set_time_limit(5m)
  two_worlds.run(with_server, worlds => {
    bank = new_bank()
    adviser = join(bank.admin, "al", "adviser")
    id = adviser.post("/conversations", `{"client":"cy"}`).text_at("id")
    Bank { ..bank, adviser, id }.advise(["theirs"])
    _ = bank.reviewer.post("/samples", "")
    bank.advise(["one", "two", "three"])
    _ = bank.reviewer.post("/samples", "")
    _ = worlds.secretly(owner: bank.reviewer, outsiders: [bank.adviser, bank.client], () => {
      expect bank.pass_place(1, sample: 2).status() == 201
      bank.fail_place(0, sample: 1)
    })

    // With two findings, a page has a cursor, which could tell too.
    for place in [2, 0] { expect bank.fail_place(place, sample: 2).status() == 201 }
    expect bank.adviser.get("/findings?limit=1").json_at("next") != "null"
    for reviewer in [bank.adviser, bank.client] {
      outsider = Bank { ..bank, reviewer }
      _ = [outsider.approve(1), outsider.reject(1), outsider.waive(2)]
    }
  })
}

// Reviewers and rules are shared by every customer, so they're made once for each server.
fn with_staff(scene: fn()) {
  with_server(() => {
    reviewer = join(signed_in("admin"), "rita", "reviewer")
    expect reviewer.post("/rules", `{"phrase":"guaranteed"}`).status() == 201
    scene()
  })
}

// Returns the number of this adviser's sample. The draw may have an earlier customer's too.
fn draw_for(reviewer: TestClient, adviser: Str) -> Int {
  drawn = reviewer.post("/samples", "")
  at = column(drawn, "adviser").split_text(", ").find(adviser) else panic("they have no sample")
  drawn.int_at("items.{at}.number")
}

// A customer here is an adviser and their client, with a message in each state.
fn set_up_customer(name: Str) -> Customer {
  (admin, reviewer) = (signed_in("admin"), signed_in("rita"))
  (adviser, client) = (join(admin, name, "adviser"), join(admin, "{name}-client", "client"))
  id = adviser.post("/conversations", "\{\"client\":\"{name}-client\"}").text_at("id")
  bank = Bank { admin, reviewer, adviser, client, id }
  bank.advise(List.filled(5, "guaranteed for {name}!") + ["and so, {name}!"])
  replies = [bank.approve(1), bank.reject(2), bank.withdraw(3), bank.reword(4, "hello {name}")]
  expect replies.all(reply => reply.status() == 200)
  _ = adviser.post("{bank.path()}/messages", "\{\"text\":\"then, {name}\",\"follows\":1}")
  _ = bank.say(client, "thanks from {name}")
  for writer in [client, adviser] {
    expect bank.reply(writer, "as to that, {name}", 1).status() == 201
  }

  _ = client.post("{bank.path()}/read", `{"position":1}`)
  first = draw_for(reviewer, name)
  expect bank.fail_place(0, first).status() == 201
  expect bank.waive(4).status() == 200  // This leaves a sample to close.
  _ = bank.approve(5)
  second = draw_for(reviewer, name)
  for place in [0, 1] { expect bank.fail_place(place, second).status() == 201 }

  // These leave a pick to judge, and something for the next sample.
  bank.advise(["picked for {name}"])
  _ = draw_for(reviewer, name)
  bank.advise(["not yet drawn, {name}", "guaranteed again, {name}", "queued for {name}"])
  expect bank.correct(6).status() == 201

  spare = signed_in(name)
  Customer {
    people: [adviser, client],
    staff: [reviewer, admin],
    staff_only: [
      "/people/*",
      "/rules/*",
      "/reviews",
      "/sampling",
      "/picks",
      "/samples/*",
      "/conversations/:id/messages/:number/approve",
      "/conversations/:id/messages/:number/reject",
      "/conversations/:id/messages/:number/revisions",
      "/conversations/:id/messages/:number/waive",
    ],
    refused: [
      (client, "/returned"),
      (client, "/findings"),
      (client, "/conversations/:id/messages/:number/*"),
    ],
    leavers: [(spare, spare.new_request("POST", "/logout", ""))],
  }
}

test "each route keeps customers apart" {
  set_time_limit(10m)
  access_test.run(with_staff, set_up_customer, [
    // Any adviser may open a conversation with any client.
    :shared_input("POST /conversations", "client"),
    // A code is for whoever holds it, signed in or not. accounts.tests has the cases that end one.
    :shared_input("POST /activate", "code"),
    :outlives_removal("POST /activate"),
  ])
}

test "no sequence of requests breaks a rule or causes a panic" (seed: request_search.Seed) {
  set_time_limit(5m)
  request_search.run(with_staff, seed, set_up_customer)
}
