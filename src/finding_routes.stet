// The routes with which staff follow up the messages that failed in a sample.
import json { Json }
import server/http { Request, Response, SignedIn }
import server/verbs { Verbs }
import ./access
import ./findings { Waiver }
import ./judging
import ./paging { Page, Wanted }
import ./reason { Reason }
import ./staff_view
import ./state { database, Role, State }

pub fn add_routes(edit router: http.Router<Text>) {
  router.read("GET /findings", list)
  router.write("POST /conversations/:id/messages/:number/waive", waive)
}

data Unsettled is Json { conversation: Text, message: staff_view.Message }

fn unsettled(state: State, caller_id: Str, role: Role, key: (Text, Int)) -> Unsettled {
  proved require role is not :client

  (id, number) = key
  seat = access.seat_as(state, caller_id, id, role)
  Unsettled { conversation: id, message: staff_view.message(state, seat, number) }
}

// A reviewer gets every unsettled finding, and an adviser their own. The earliest fail comes first.
fn list(caller: SignedIn<Text>, request: Request, wanted: Wanted) -> Page<Unsettled> {
  database.read(request, state => {
    if access.role_of(state, caller.id) is :reviewer {
      all = state.findings.all_by(it => it.unsettled)
      return paging.of(all.page(wanted.from, wanted.limit, (key, _) => {
        unsettled(state, caller.id, :reviewer, key)
      }))
    }

    access.require_role(state, caller.id, :adviser)
    own = state.findings.all_by(it => it.unsettled_of_adviser).under(caller.id)
    paging.of(own.page(wanted.from, wanted.limit, (key, _) => {
      unsettled(state, caller.id, :adviser, key)
    }))
  })
}

data NewWaiver is Json { reason: Reason }

fn waive(
  caller: SignedIn<Text>,
  request: Request,
  id: Str,
  number: Int,
  new: NewWaiver,
) -> Response {
  database.write(request, caller, (state, tx) => {
    seat = access.seat_as(state, tx.user_id, id, :reviewer)
    waiver = Waiver { reviewer: tx.user_id, reason: new.reason, at: tx.now }
    judging.waive(edit state, id, number, waiver)
    http.json_of(200, staff_view.message(state, seat, number))
  })
}
