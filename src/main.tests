// Tests of the whole server: races, faults, and who can learn what.
import tasks
import server/access_test { Customer }
import server/request_search
import server/scenarios { Reply, TestClient, anonymous, wait }
import server/two_worlds
import ./scenes { Bank, column, disable, join, new_bank, signed_in, with_bank, with_server }

with scenarios

test "when an edit races an approval, the new wording never goes out" {
  with_bank(bank => {
    bank.advise(["guaranteed"])
    (edited, approved) = simulate(
      only: [],
      () => tasks.all(() => bank.reword(1, "guaranteed to double"), () => bank.approve(1)),
    )
    expect [edited.status(), approved.status()].sorted() == [200, 409]
    expect bank.client_sees() == if approved.status() == 200 { "guaranteed" } else { "" }
  })
}

test "when an approval, a rejection and a follow-up race, they agree on one outcome" {
  with_bank(bank => {
    bank.advise(["guaranteed", "two"])
    (approved, rejected, _) = simulate(
      only: [],
      () => tasks.all(
        () => bank.approve(1),
        () => bank.reject(1),
        () => bank.adviser.post("{bank.path()}/messages", `{"text":"three","follows":1}`),
      ),
    )
    expect [approved.status(), rejected.status()].sorted() == [200, 409]
    expect bank.client_sees()
      == if approved.status() == 200 { "guaranteed, two, three" } else { "" }
  })
}

test "when a message races its client's disabling, it's either delivered or refused" {
  with_bank(bank => {
    (sent, _) = simulate(
      only: [],
      () => tasks.all(() => bank.say(bank.adviser, "hello"), () => disable(bank.admin, "cy")),
    )
    expect (sent.status(), bank.statuses()) is (201, "delivered") | (409, "")
  })
}

test "when a client's messages race for the day's last place, just one gets it" {
  set_time_limit(5m)
  with_bank(bank => {
    for _ in 0..199 { expect bank.say(bank.client, "hello").status() == 201 }
    replies =
      simulate(only: [], () => tasks.map(["a", "b", "c"], text => bank.say(bank.client, text)))
    expect replies.map(reply => reply.status()).sorted() == [201, 409, 409]
    expect bank.adviser.get(bank.path()).int_at("unread") == 200
  })
}

fn send_once(bank: Bank, text: Str) -> Reply {
  bank.say(bank.adviser.with_header("idempotency-key", text), text)
}

test "whatever fails, a release is all or nothing, and a retry delivers nothing twice" {
  set_time_limit(5m)
  with_bank(bank => {
    bank.advise(["guaranteed", "two"])
    (sent, approved) =
      simulate(() => tasks.all(() => send_once(bank, "three"), () => bank.approve(1)))

    seen = bank.client_sees()
    expect seen == "" or seen == "guaranteed, two" or seen == "guaranteed, two, three"
    if approved.end is :status(200) { expect seen != "" }
    if sent.end is :status(201) { expect bank.messages(bank.adviser).int_at("items.size") == 3 }

    expect send_once(bank, "three").status() == 201
    expect bank.approve(1).status() == if seen == "" { 200 } else { 409 }
    expect bank.client_sees() == "guaranteed, two, three"
  })
}

test "a client can't tell that messages were held, queued, edited or rejected" {
  set_time_limit(5m)
  two_worlds.run(with_server, worlds => {
    bank = new_bank()
    bank.advise(["hello"])
    _ = worlds.secretly(owner: bank.adviser, outsiders: [bank.client, anonymous()], () => {
      bank.advise(["guaranteed", "so sign", "guaranteed again!", "bye"])
      _ = bank.reject(2)
      bank.reword(4, "guaranteed once more")
    })

    _ = bank.say(bank.client, "Any news?")
    _ = bank.client.post("{bank.path()}/read", `{"position":2}`)
  })
}

test "a client can't tell that messages were withdrawn, or approved behind a held one" {
  set_time_limit(5m)
  two_worlds.run(with_server, worlds => {
    bank = new_bank()

    // With a second conversation, the order of the client's list could tell too.
    other = join(bank.admin, "al", "adviser")
    bank.advise(["hello"])
    wait(1s)
    _ = other.post("/conversations", `{"client":"cy"}`)
    _ = worlds.secretly(owner: bank.adviser, outsiders: [bank.client, other], () => {
      wait(1s)
      bank.advise(["guaranteed", "so sign", "guaranteed 4!", "guaranteed 5!", "aside!", "bye"])
      replies = [
        bank.approve(5),
        bank.withdraw(2),
        bank.reword(4, "guaranteed to double"),
        bank.reword(5, "harmless"),
        bank.withdraw(6),
      ]
      expect replies.all(reply => reply.status() == 200)
      expect bank.statuses() == "delivered, withdrawn, returned, held, queued, withdrawn, returned"
      bank.say(bank.adviser, "one more")
    })

    // These need a number and a revision that agree, which the test wouldn't think of.
    as_client = Bank { ..bank, adviser: bank.client, reviewer: bank.client }
    _ = [
      as_client.approve(4, 2),
      as_client.reject(4, 2),
      as_client.withdraw(4, 2),
      as_client.reword(4, "a", 2),
    ]
    _ = bank.say(bank.client, "Any news?")
  })
}

test "neither an adviser nor their client can tell what was sampled" {
  set_time_limit(5m)
  two_worlds.run(with_server, worlds => {
    bank = new_bank()
    bank.advise(["one", "two", "guaranteed"])
    _ = worlds.secretly(owner: bank.reviewer, outsiders: [bank.adviser, bank.client], () => {
      _ = bank.reviewer.put("/sampling", `{"percent":50}`)
      bank.reviewer.post("/samples", "")
    })

    for reviewer in [bank.adviser, bank.client] {
      _ = [Bank { ..bank, reviewer }.waive(1), Bank { ..bank, reviewer }.close()]
    }
  })
}

test "an adviser with findings can't tell what passed, or what failed for another adviser" {
  set_time_limit(5m)
  two_worlds.run(with_server, worlds => {
    bank = new_bank()
    adviser = join(bank.admin, "al", "adviser")
    id = adviser.post("/conversations", `{"client":"cy"}`).text_at("id")
    Bank { ..bank, adviser, id }.advise(["theirs"])
    _ = bank.reviewer.post("/samples", "")
    bank.advise(["one", "two", "three"])
    _ = bank.reviewer.post("/samples", "")
    _ = worlds.secretly(owner: bank.reviewer, outsiders: [bank.adviser, bank.client], () => {
      expect bank.pass_place(1, sample: 2).status() == 201
      bank.fail_place(0, sample: 1)
    })

    // With two findings, a page has a cursor, which could tell too.
    for place in [2, 0] { expect bank.fail_place(place, sample: 2).status() == 201 }
    expect bank.adviser.get("/findings?limit=1").json_at("next") != "null"
    for reviewer in [bank.adviser, bank.client] {
      outsider = Bank { ..bank, reviewer }
      _ = [outsider.approve(1), outsider.reject(1), outsider.waive(2)]
    }
  })
}

// Reviewers and rules are shared by every customer, so they're made once for each server.
fn with_staff(scene: fn()) {
  with_server(() => {
    reviewer = join(signed_in("admin"), "rita", "reviewer")
    expect reviewer.post("/rules", `{"phrase":"guaranteed"}`).status() == 201
    scene()
  })
}

// Returns the number of this adviser's sample. The draw may have an earlier customer's too.
fn draw_for(reviewer: TestClient, adviser: Str) -> Int {
  drawn = reviewer.post("/samples", "")
  at = column(drawn, "adviser").split_text(", ").find(adviser) else panic("they have no sample")
  drawn.int_at("items.{at}.number")
}

// A customer here is an adviser and their client, with a message in each state.
fn set_up_customer(name: Str) -> Customer {
  (admin, reviewer) = (signed_in("admin"), signed_in("rita"))
  (adviser, client) = (join(admin, name, "adviser"), join(admin, "{name}-client", "client"))
  id = adviser.post("/conversations", "\{\"client\":\"{name}-client\"}").text_at("id")
  bank = Bank { admin, reviewer, adviser, client, id }
  bank.advise(List.filled(5, "guaranteed for {name}!") + ["and so, {name}!"])
  replies = [bank.approve(1), bank.reject(2), bank.withdraw(3), bank.reword(4, "hello {name}")]
  expect replies.all(reply => reply.status() == 200)
  _ = adviser.post("{bank.path()}/messages", "\{\"text\":\"then, {name}\",\"follows\":1}")
  _ = bank.say(client, "thanks from {name}")
  _ = client.post("{bank.path()}/read", `{"position":1}`)
  first = draw_for(reviewer, name)
  expect bank.fail_place(0, first).status() == 201
  expect bank.waive(4).status() == 200  // This leaves a sample to close.
  _ = bank.approve(5)
  second = draw_for(reviewer, name)
  for place in [0, 1] { expect bank.fail_place(place, second).status() == 201 }

  // These leave a pick to judge, and something for the next sample.
  bank.advise(["picked for {name}"])
  _ = draw_for(reviewer, name)
  bank.advise(["not yet drawn, {name}", "guaranteed again, {name}", "queued for {name}"])
  expect bank.correct(6).status() == 201

  spare = signed_in(name)
  Customer {
    people: [adviser, client],
    staff: [reviewer, admin],
    staff_only: [
      "/people/*",
      "/rules/*",
      "/reviews",
      "/sampling",
      "/picks",
      "/samples/*",
      "/conversations/:id/messages/:number/approve",
      "/conversations/:id/messages/:number/reject",
      "/conversations/:id/messages/:number/revisions",
      "/conversations/:id/messages/:number/waive",
    ],
    refused: [
      (client, "/returned"),
      (client, "/findings"),
      (client, "/conversations/:id/messages/:number/*"),
    ],
    leavers: [(spare, spare.new_request("POST", "/logout", ""))],
  }
}

test "each route keeps customers apart" {
  set_time_limit(10m)
  access_test.run(with_staff, set_up_customer, [
    // Any adviser may open a conversation with any client.
    :shared_input("POST /conversations", "client"),
    // A code is for whoever holds it, signed in or not. accounts.tests has the cases that end one.
    :shared_input("POST /activate", "code"),
    :outlives_removal("POST /activate"),
  ])
}

test "no sequence of requests breaks a rule or causes a panic" (seed: request_search.Seed) {
  set_time_limit(5m)
  request_search.run(with_staff, seed, set_up_customer)
}
