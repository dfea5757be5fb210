// Sends and releases replies on the built server, whose quotes take longer to screen than a change
// may.
import exec
import json { Json }
import settings
import ./helpers { join, log_in, start }
import ./slow_lines { Ending, release_slow_line }

data Opened is Json { id: Text }

fn main() {
  url = settings.url("URL") else panic("URL isn't set")
  server = start()
  admin = log_in(url, "admin")
  reviewer = join(url, admin, "rita", "reviewer")
  adviser = join(url, admin, "anna", "adviser")
  client = join(url, admin, "cyril", "client")

  _ = reviewer.post("/rules", :json(`{"phrase":"guaranteed"}`))
  id = adviser.post_json<Opened>("/conversations", `{"client":"cyril"}`).id
  for ending in Ending.all {
    release_slow_line(reviewer, adviser, client, id, :quotes, ending)
  }

  if exec.stop(server, :term, 10s) is not :exited(0) { panic("the server didn't stop cleanly") }
}
