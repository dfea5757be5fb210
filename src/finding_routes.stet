// The routes with which staff follow up the messages that failed in a sample.
import json { Json }
import server/http { Request, SignedIn }
import server/verbs { Verbs }
import ./access
import ./paging { Page, Wanted }
import ./staff_view
import ./state { database, Role, State }

pub fn add_routes(edit router: http.Router<Text>) { router.read("GET /findings", list) }

data Unsettled is Json { conversation: Text, message: staff_view.Message }

fn unsettled(state: State, caller_id: Str, role: Role, key: (Text, Int)) -> Unsettled {
  proved require role is not :client

  (id, number) = key
  seat = access.seat_as(state, caller_id, id, role)
  Unsettled { conversation: id, message: staff_view.message(state, seat, number) }
}

// A reviewer gets every unsettled finding, and an adviser their own. The earliest fail comes first.
fn list(caller: SignedIn<Text>, request: Request, wanted: Wanted) -> Page<Unsettled> {
  database.read(request, state => {
    if access.role_of(state, caller.id) is :reviewer {
      all = state.findings.all_by(it => it.unsettled)
      return paging.of(all.page(wanted.from, wanted.limit, (key, _) => {
        unsettled(state, caller.id, :reviewer, key)
      }))
    }

    access.require_role(state, caller.id, :adviser)
    own = state.findings.all_by(it => it.unsettled_of_adviser).under(caller.id)
    paging.of(own.page(wanted.from, wanted.limit, (key, _) => {
      unsettled(state, caller.id, :adviser, key)
    }))
  })
}
