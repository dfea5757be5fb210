// What the scripts share, to start the built server and sign people in.
import exec
import json { Json }
import settings
import web

data Invited is Json { code: Text }
data LoggedIn is Json { token: Text }

// Starts the server, and waits until it says that it's ready.
pub fn start() -> exec.Child {
  program = settings.program("PROGRAM") else panic("PROGRAM isn't set")
  options = exec.Start {
    output: :pipe,
    error: :inherit,
    env: [
      exec.Variable { name: "ADMIN_NAME", value: "admin" },
      exec.Variable { name: "ADMIN_PASSWORD", value: "admin password" },
    ],
    overrides: exec.any_environment(),
  }

  :started(server) = exec.start(program, options) else panic("the server didn't start")
  if Exec.stream(server, :output)?.next() is none { panic("the server didn't start") }
  server
}

pub fn log_in(url: Url, name: Str) -> web.Client {
  var api = web.Client { site: web.site(url), timeout: 30s }  // as long as the server allows
  login = json.object().put("name", name).put("password", "{name} password").finish()
  api.auth = web.bearer_from_secret(api.post_json<LoggedIn>("/login", login).token, url)
  api
}

pub fn join(url: Url, admin: web.Client, name: Str, role: Str) -> web.Client {
  code = admin.post_json<Invited>(
    "/people",
    json.object().put("name", name).put("role", role).finish(),
  ).code
  activation = json.object().put("code", code).put("password", "{name} password").finish()
  _ = web.Client { site: web.site(url) }.post("/activate", :json(activation))
  log_in(url, name)
}
