// Helpers for the tests that run the real server, on a simulated network, disk and clock.
import json
import server/scenarios { Reply, TestClient, anonymous, as_user }
import ./main

pub fn with_server(scene: fn()) {
  scenarios.run(main.main, settings: ["ADMIN_NAME=admin", "ADMIN_PASSWORD=admin password"], scene)
}

pub fn try_log_in(name: Str) -> Reply {
  anonymous().post("/login", "name={name}&password={name}+password", :form)
}

pub fn signed_in(name: Str) -> TestClient { as_user(name).with_login(try_log_in(name)) }

pub fn invited(admin: TestClient, name: Str, role: Str) -> Reply {
  admin.post("/people", json.object().put("name", name).put("role", role).finish())
}

pub fn accept(name: Str, invitation: Reply) -> Reply {
  anonymous().post("/activate", "code={invitation.text_at("code")}&password={name}+password", :form)
}

// Returns a new person, who is signed in.
pub fn join(admin: TestClient, name: Str, role: Str) -> TestClient {
  expect accept(name, invited(admin, name, role)).status() == 204
  signed_in(name)
}

pub fn disable(admin: TestClient, name: Str) {
  people = admin.get("/people")
  at = column(people, "name").split_text(", ").find(name) else panic("nobody has that name")
  expect admin.post("/people/{people.text_at("items.{at}.id")}/disable", "").status() == 204
}

// One person in each role, and the id of the conversation between Ann and her client Cy.
pub data Bank {
  admin: TestClient,
  reviewer: TestClient,
  adviser: TestClient,
  client: TestClient,
  id: Text,
}

// "guaranteed" is risky unless "not" is near, and "returns" needs a warning.
const usual_rules: List<Text> = [
  `{"phrase":"guaranteed","excuses":["not"]}`,
  `{"phrase":"returns","warning":"Capital at risk."}`,
]

pub fn new_bank(rules: [Text] = usual_rules) -> Bank {
  admin = signed_in("admin")
  reviewer = join(admin, "rita", "reviewer")
  (adviser, client) = (join(admin, "ann", "adviser"), join(admin, "cy", "client"))
  for rule in rules { expect reviewer.post("/rules", rule).status() == 201 }
  id = adviser.post("/conversations", `{"client":"cy"}`).text_at("id")
  Bank { admin, reviewer, adviser, client, id }
}

pub fn with_bank(scene: fn(Bank)) { with_server(() => scene(new_bank())) }

// Rule 1 needs a warning, rule 2 has excuses, and rule 3 has neither.
const rule_of_each_kind: List<Text> = [
  `{"phrase":"high returns","warning":"Your capital is at risk."}`,
  `{"phrase":"guaranteed","excuses":["not","never"]}`,
  `{"phrase":"sure"}`,
]

pub fn with_rule_of_each_kind(scene: fn(Bank)) {
  with_server(() => scene(new_bank(rule_of_each_kind)))
}

// The only rule is against "guaranteed", and a sample picks every message.
pub fn with_one_rule(scene: fn(Bank)) {
  with_server(() => {
    bank = new_bank([`{"phrase":"guaranteed"}`])
    expect bank.reviewer.put("/sampling", `{"percent":100}`).status() == 200
    scene(bank)
  })
}

pub fn Bank.path(self) -> Text { "/conversations/{@id}" }

pub fn Bank.say(self, writer: TestClient, text: Str) -> Reply {
  writer.post("{@path()}/messages", json.object().put("text", text).finish())
}

// The adviser writes each of these. One that ends in "!" is marked as standing alone.
pub fn Bank.advise(self, texts: [Str]) {
  for text in texts {
    body = json.object().put("text", text).put("stands_alone", text.ends_with("!")).finish()
    expect @adviser.post("{@path()}/messages", body).status() == 201
  }
}

pub fn Bank.reply(
  self,
  writer: TestClient,
  text: Str,
  to: Int,
  stands_alone: Bool = false,
) -> Reply {
  body = json.object().put("text", text).put("replies_to", to).put("stands_alone", stands_alone)
  writer.post("{@path()}/messages", body.finish())
}

pub fn Bank.messages(self, reader: TestClient) -> Reply { reader.get("{@path()}/messages") }

// Returns one field of each item in a list, joined by commas.
pub fn column(list: Reply, field: Str) -> Text {
  List.filled_by(list.int_at("items.size"), i => list.text_at("items.{i}.{field}")).join(", ")
}

pub fn Bank.client_sees(self) -> Text { column(@messages(@client), "text") }
pub fn Bank.statuses(self) -> Text { column(@messages(@adviser), "status") }

pub fn Bank.approve(self, number: Int, revision: Int = 1) -> Reply {
  @reviewer.post("{@path()}/messages/{number}/approve", "\{\"revision\":{revision}}")
}

pub fn Bank.reject(self, number: Int, revision: Int = 1) -> Reply {
  body = json.object().put("revision", revision).put("reason", "Too strong").finish()
  @reviewer.post("{@path()}/messages/{number}/reject", body)
}

pub fn Bank.reword(self, number: Int, text: Str, revision: Int = 1) -> Reply {
  body = json.object().put("revision", revision).put("text", text).finish()
  @adviser.put("{@path()}/messages/{number}", body)
}

pub fn Bank.withdraw(self, number: Int, revision: Int = 1) -> Reply {
  @adviser.post("{@path()}/messages/{number}/withdraw", "\{\"revision\":{revision}}")
}

// Message 1 was withdrawn, so each later one has a position that's one less than its number. The
// client's question is message 2, and the adviser's answers follow it.
pub fn with_exchange(question: Str, answers: [Str], scene: fn(Bank)) {
  with_one_rule(bank => {
    bank.advise(["It is guaranteed"])
    expect bank.withdraw(1).status() == 200
    expect bank.say(bank.client, question).status() == 201
    bank.advise(answers)
    scene(bank)
  })
}

// Sample 1's places 0 and 1 are messages 3 and 4, which the client has at positions 2 and 3.
pub fn with_sample(scene: fn(Bank)) {
  with_exchange("Is it safe?", ["You cannot lose.", "Call me."], bank => {
    expect bank.reviewer.post("/samples", "").int_at("items.0.size") == 2
    scene(bank)
  })
}

pub fn Bank.pass_place(self, place: Int, sample: Int = 1) -> Reply {
  @reviewer.post("/samples/{sample}/verdicts", "\{\"place\":{place},\"result\":\"pass\"}")
}

pub fn Bank.fail_place(self, place: Int, sample: Int = 1) -> Reply {
  body = json.object().put("place", place).put("result", "fail").put("reason", "Promises no loss.")
  @reviewer.post("/samples/{sample}/verdicts", body.finish())
}

pub fn Bank.close(self, sample: Int = 1) -> Reply { @reviewer.post("/samples/{sample}/close", "") }

pub const correction = "I was wrong: you can lose money."

pub fn Bank.correct(self, number: Int, stands_alone: Bool = false) -> Reply {
  body =
    json.object().put("text", correction).put("corrects", number).put("stands_alone", stands_alone)
  @adviser.post("{@path()}/messages", body.finish())
}

pub fn Bank.waive(self, number: Int, reason: Str = "Client has left; told by letter.") -> Reply {
  @reviewer.post("{@path()}/messages/{number}/waive", json.object().put("reason", reason).finish())
}

// Everything that this person can read of the conversation.
pub fn Bank.readable_by(self, reader: TestClient) -> List<Text> {
  paths: List<Text> = ["/conversations", @path(), "{@path()}/messages", "/returned", "/findings"]
  paths.map(path => reader.get(path).body)
}

// The latest sample's `unjudged`, `failed` and `unsettled`.
pub fn Bank.counts(self) -> List<Int> {
  samples = @reviewer.get("/samples")
  ["unjudged", "failed", "unsettled"].map(count => samples.int_at("items.0.{count}"))
}

// As `with_sample`, once message 3 has failed and message 4 has passed.
pub fn with_finding(scene: fn(Bank)) {
  with_sample(bank => {
    expect bank.pass_place(1).status() == 201 and bank.fail_place(0).status() == 201
    scene(bank)
  })
}

pub fn expect_conflict(reply: Reply, code: Str) {
  expect reply.status() == 409 and reply.text_at("error") == code
}
