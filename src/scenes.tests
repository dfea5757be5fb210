// Helpers for the tests that run the real server, on a simulated network, disk and clock.
import json
import server/scenarios { Reply, TestClient, anonymous, as_user }
import ./main

pub fn with_server(scene: fn()) {
  scenarios.run(main.main, settings: ["ADMIN_NAME=admin", "ADMIN_PASSWORD=admin password"], scene)
}

pub fn try_log_in(name: Str) -> Reply {
  anonymous().post("/login", "name={name}&password={name}+password", :form)
}

pub fn signed_in(name: Str) -> TestClient { as_user(name).with_login(try_log_in(name)) }

pub fn invited(admin: TestClient, name: Str, role: Str) -> Reply {
  admin.post("/people", json.object().put("name", name).put("role", role).finish())
}

pub fn accept(name: Str, invitation: Reply) -> Reply {
  anonymous().post("/activate", "code={invitation.text_at("code")}&password={name}+password", :form)
}

// Returns a new person, who is signed in.
pub fn join(admin: TestClient, name: Str, role: Str) -> TestClient {
  expect accept(name, invited(admin, name, role)).status() == 204
  signed_in(name)
}
