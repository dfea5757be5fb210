// Runs the built server at its limits: the most rules, and a full line of the longest messages,
// which one approval has to release after a crash. Then it releases a line that's slow to screen.
import exec
import json { Json }
import settings
import web

data Invited is Json { code: Text }
data LoggedIn is Json { token: Text }
data Opened is Json { id: Text }
data Numbered is Json { number: Int }
data Summary is Json { unread: Int }
data Message is Json { text: Text }
data Sample is Json { population: Int, size: Int }
data Messages is Json { items: List<Message> }
data Samples is Json { items: List<Sample> }

data NewRule is Json {
  phrase: Text,
  excuses: List<Text> = [],
  distance: Int = 20,
  warning: Text? = none,
}

// Starts the server, and waits until it says that it's ready.
fn start() -> exec.Child {
  program = settings.program("PROGRAM") else panic("PROGRAM isn't set")
  options = exec.Start {
    output: :pipe,
    error: :inherit,
    env: [
      exec.Variable { name: "ADMIN_NAME", value: "admin" },
      exec.Variable { name: "ADMIN_PASSWORD", value: "admin password" },
    ],
    overrides: exec.any_environment(),
  }

  :started(server) = exec.start(program, options) else panic("the server didn't start")
  if Exec.stream(server, :output)?.next() is none { panic("the server didn't start") }
  server
}

fn log_in(url: Url, name: Str) -> web.Client {
  var api = web.Client { site: web.site(url) }
  login = json.object().put("name", name).put("password", "{name} password").finish()
  api.auth = web.bearer_from_secret(api.post_json<LoggedIn>("/login", login).token, url)
  api
}

fn join(url: Url, admin: web.Client, name: Str, role: Str) -> web.Client {
  code = admin.post_json<Invited>(
    "/people",
    json.object().put("name", name).put("role", role).finish(),
  ).code
  activation = json.object().put("code", code).put("password", "{name} password").finish()
  _ = web.Client { site: web.site(url) }.post("/activate", :json(activation))
  log_in(url, name)
}

// Swaps 25 rules for ones that take a long search to find their excuse.
fn add_slow_rules(reviewer: web.Client) {
  excuses = List.filled_by(19, i => "excuse{i}") + ["not"]
  for number in 2..27 {
    _ = reviewer.request("/rules/{number}", web.Request { method: "DELETE" })
    _ = reviewer.post("/rules", :json(json.encode(NewRule { phrase: "safe", excuses })))
  }
}

// Fills a line with messages that take seconds to screen in all, and has the reviewer approve the
// one that holds them up.
fn release_slow_line(reviewer: web.Client, adviser: web.Client, client: web.Client, id: Str) {
  delivered = client.get_json<Summary>("/conversations/{id}").unread
  held = adviser.post_json<Numbered>("/conversations/{id}/messages", `{"text":"guaranteed"}`).number
  slow = json.object().put("text", ("safe ".repeat(15) + "not ").repeat(50)).finish()
  for _ in 0..49 {
    _ = adviser.post("/conversations/{id}/messages", :json(slow))
  }

  _ = reviewer.post("/conversations/{id}/messages/{held}/approve", :json(`{"revision":1}`))
  if client.get_json<Summary>("/conversations/{id}").unread != delivered + 50 {
    panic("the line is stuck")
  }
}

fn main() {
  url = settings.url("URL") else panic("URL isn't set")
  var server = start()
  admin = log_in(url, "admin")
  reviewer = join(url, admin, "rita", "reviewer")
  adviser = join(url, admin, "anna", "adviser")
  client = join(url, admin, "cyril", "client")

  _ = reviewer.post("/rules", :json(json.encode(NewRule { phrase: "guaranteed" })))
  for i in 1..500 {
    excuses = List.filled_by(20, j => "excuse {j}")
    rule = NewRule { phrase: "fox {i}", excuses, warning: "warn ".repeat(200) }
    _ = reviewer.post("/rules", :json(json.encode(rule)))
  }

  id = adviser.post_json<Opened>("/conversations", json.object().put("client", "cyril").finish()).id
  written = List.filled_by(50, i => Message {
    text: if i == 0 { "guaranteed" } else { "{i.zero_pad(3)} {"fox ".repeat(999)}" },
  })

  for message in written {
    _ = adviser.post("/conversations/{id}/messages", :json(json.encode(message)))
  }

  _ = exec.stop(server, :kill, 0s)
  server = start()
  if not client.get_json<Messages>("/conversations/{id}/messages").items.is_empty() {
    panic("a waiting message reached the client")
  }

  _ = reviewer.post("/conversations/{id}/messages/1/approve", :json(`{"revision":1}`))
  if client.get_json<Messages>("/conversations/{id}/messages").items != written {
    panic("the client didn't get every message in order")
  }

  if reviewer.post_json<Samples>("/samples", `{}`).items != [Sample { population: 49, size: 5 }] {
    panic("the sample is the wrong size")
  }

  add_slow_rules(reviewer)
  release_slow_line(reviewer, adviser, client, id)

  if exec.stop(server, :term, 10s) is not :exited(0) { panic("the server didn't stop cleanly") }
}
