// What the scripts share, to run the built server with a few people and a conversation.
import exec
import json { Json }
import settings
import web

data Invited is Json { code: Text }
data LoggedIn is Json { token: Text }
data Opened is Json { id: Text }
pub data Numbered is Json { number: Int }
pub data Quote { text: Text? }
pub data Quoting is Json { quote: Quote? }
data Quotes is Json { items: List<Quoting> }

pub data NewRule is Json {
  phrase: Text,
  excuses: List<Text> = [],
  distance: Int = 20,
  warning: Text? = none,
}

// Starts the server, and waits until it says that it's ready.
pub fn start() -> exec.Child {
  program = settings.program("PROGRAM") else panic("PROGRAM isn't set")
  options = exec.Start {
    output: :pipe,
    error: :inherit,
    env: [
      exec.Variable { name: "ADMIN_NAME", value: "admin" },
      exec.Variable { name: "ADMIN_PASSWORD", value: "admin password" },
    ],
    overrides: exec.any_environment(),
  }

  :started(server) = exec.start(program, options) else panic("the server didn't start")
  if Exec.stream(server, :output)?.next() is none { panic("the server didn't start") }
  server
}

pub fn stop(take server: exec.Child) {
  if exec.stop(server, :term, 10s) is not :exited(0) { panic("the server didn't stop cleanly") }
}

fn server_url() -> Url { settings.url("URL") else panic("URL isn't set") }

fn log_in(name: Str) -> web.Client {
  url = server_url()
  var api = web.Client { site: web.site(url), timeout: 30s }  // as long as the server allows
  login = json.object().put("name", name).put("password", "{name} password").finish()
  api.auth = web.bearer_from_secret(api.post_json<LoggedIn>("/login", login).token, url)
  api
}

pub fn join(admin: web.Client, name: Str, role: Str) -> web.Client {
  code = admin.post_json<Invited>(
    "/people",
    json.object().put("name", name).put("role", role).finish(),
  ).code
  activation = json.object().put("code", code).put("password", "{name} password").finish()
  _ = web.Client { site: web.site(server_url()) }.post("/activate", :json(activation))
  log_in(name)
}

// Returns the conversation's id.
pub fn open_conversation(adviser: web.Client, client_name: Str) -> Text {
  adviser.post_json<Opened>("/conversations", json.object().put("client", client_name).finish()).id
}

// One person in each role, and the id of the conversation between the adviser and the client.
pub data Bank {
  admin: web.Client,
  reviewer: web.Client,
  adviser: web.Client,
  client: web.Client,
  id: Text,
}

// Rule 1 is against "guaranteed".
pub fn new_bank() -> Bank {
  admin = log_in("admin")
  reviewer = join(admin, "rita", "reviewer")
  (adviser, client) = (join(admin, "anna", "adviser"), join(admin, "cyril", "client"))
  _ = reviewer.post("/rules", :json(`{"phrase":"guaranteed"}`))
  Bank { id: open_conversation(adviser, "cyril"), admin, reviewer, adviser, client }
}

// Returns the rule's number.
pub fn Bank.add_rule(self, rule: NewRule) -> Int {
  @reviewer.post_json<Numbered>("/rules", json.encode(rule)).number
}

pub fn Bank.retire(self, numbers: [Int]) {
  for number in numbers {
    _ = @reviewer.request("/rules/{number}", web.Request { method: "DELETE" })
  }
}

pub fn Bank.approve(self, number: Int) {
  _ = @reviewer.post("/conversations/{@id}/messages/{number}/approve", :json(`{"revision":1}`))
}

// Returns the text of each quote on the client's first page, or none for a message that shows none.
pub fn Bank.quoted_texts(self) -> List<Text?> {
  @client.get_json<Quotes>("/conversations/{@id}/messages").items.map(it => it.quote?.text)
}
