// The routes with which reviewers find held messages and decide on them.
import json { Json }
import server/http { Request, Response, SignedIn }
import server/verbs { Verbs }
import ./access
import ./line { Approval }
import ./paging { Page, Wanted }
import ./posting
import ./prescreening
import ./reason { Reason }
import ./records { Rejection }
import ./safeguards
import ./staff_view
import ./state { database }

pub fn add_routes(edit router: http.Router<Text>) {
  router.read("GET /reviews", list)
  router.write("POST /conversations/:id/messages/:number/approve", approve)
  router.write("POST /conversations/:id/messages/:number/reject", reject)
}

data ToReview is Json {
  conversation: Text,
  adviser: Text,
  client: Text,
  waiting: List<staff_view.Message>,
}

// The conversation that has waited longest comes first.
fn list(caller: SignedIn<Text>, request: Request, wanted: Wanted) -> Page<ToReview> {
  database.read(request, state => {
    access.require_role(state, caller.id, :reviewer)
    lines = state.lines.all_by(it => it.waiting_since)
    paging.of(lines.page(wanted.from, wanted.limit, (id, held_up) => {
      seat = access.seat_as(state, caller.id, id, :reviewer)
      conversation = state.chats.conversation(id)
      ToReview {
        conversation: id,
        adviser: state.name_of(conversation.adviser),
        client: state.name_of(conversation.client),
        waiting: held_up.waiting.map(draft => staff_view.of_draft(state, seat, draft)),
      }
    }))
  })
}

data Reviewed is Json { revision: Int }

fn approve(
  caller: SignedIn<Text>,
  request: Request,
  id: Str,
  number: Int,
  reviewed: Reviewed,
) -> Response {
  prescreened = database.read(request, state => {
    seat = access.seat_as(state, caller.id, id, :reviewer)
    prescreening.for_action(state, seat, number, reviewed.revision, :approve)
  })

  database.write(request, caller, (state, tx) => {
    seat = access.seat_as(state, tx.user_id, id, :reviewer)
    approval = Approval { reviewer: tx.user_id, at: tx.now }
    posting.approve(edit state, id, number, reviewed.revision, approval, prescreened)
    http.json_of(200, staff_view.message(state, seat, number))
  })
}

data Rejected is Json { revision: Int, reason: Reason }

// Any message that's waiting can be rejected, even one that no rule caught.
fn reject(
  caller: SignedIn<Text>,
  request: Request,
  id: Str,
  number: Int,
  rejected: Rejected,
) -> Response {
  prescreened = database.read(request, state => {
    seat = access.seat_as(state, caller.id, id, :reviewer)
    prescreening.for_action(state, seat, number, rejected.revision, :stop)
  })

  database.write(request, caller, (state, tx) => {
    seat = access.seat_as(state, tx.user_id, id, :reviewer)
    rejection = Rejection { reviewer: tx.user_id, reason: rejected.reason }
    spec before = state
    posting.stop(
      edit state,
      id,
      number,
      rejected.revision,
      :rejected(rejection),
      tx.now,
      prescreened,
    )
    prove safeguards.is_sound(before, state, tx.user_id, false)
    http.json_of(200, staff_view.message(state, seat, number))
  })
}
