// The routes that write and read a conversation's messages.
import error
import json { Json }
import server/http { Created, Reply, Request, Response, SignedIn }
import server/verbs { Verbs }
import ./access
import ./client_view
import ./message_text { MessageText }
import ./paging { Page, Since, Wanted }
import ./posting
import ./prescreening { Prescreened }
import ./quoting
import ./safeguards
import ./staff_view
import ./state { database }

pub fn add_routes(edit router: http.Router<Text>) {
  router.read("GET /conversations/:id/messages", list)
  router.write("POST /conversations/:id/messages", send)
  router.write("PUT /conversations/:id/messages/:number", reword)
  router.write("POST /conversations/:id/messages/:number/withdraw", withdraw)
  router.read("GET /conversations/:id/messages/:number/revisions", list_revisions)
  router.read("GET /returned", list_returned)
}

fn list(caller: SignedIn<Text>, request: Request, id: Str, since: Since) -> Response {
  database.read(request, state => {
    seat = access.seat(state, caller.id, id)
    if seat.role is :client {
      return http.json_of(200, client_view.messages(state.chats, id, since))
    }

    http.json_of(200, staff_view.messages(state, seat, since))
  })
}

data NewMessage is Json {
  text: MessageText,
  stands_alone: Bool = false,
  follows: Int? = none,
  corrects: Int? = none,
  replies_to: Int? = none,
}

fn send(caller: SignedIn<Text>, request: Request, id: Str, new: NewMessage) -> Response {
  prescreened = match new.replies_to {
    some(named) => database.read(request, state => {
      prescreening.for_reply(state, access.seat(state, caller.id, id), named)
    })
    none => Prescreened.nothing()
  }

  database.write(request, caller, (state, tx) => {
    seat = access.seat(state, tx.user_id, id)
    side = seat.side()
    replies_to = new.replies_to.map(named => quoting.number_of(state, id, side, named))
    match side {
      :client => {
        error.check(
          not new.stands_alone and new.follows is none and new.corrects is none,
          "A client's message has only `text` and `replies_to`.",
        )
        position = posting.send_as_client(edit state, id, new.text, tx.now, replies_to, prescreened)
        Created(client_view.message(state.chats, id, position)).respond()
      }
      :adviser => {
        access.require_enabled_client(tx.members, state.chats.conversation(id).client)
        if new.follows is some(earlier) {
          error.check(not new.stands_alone, "A message can't both follow another and stand alone.")
          posting.check_follows(state, id, earlier)
        }

        number = posting.send_as_adviser(
          edit state,
          id,
          new.text,
          new.stands_alone,
          tx.now,
          new.corrects,
          replies_to,
          prescreened,
        )
        Created(staff_view.message(state, seat, number)).respond()
      }
    }
  })
}

data NewWording is Json { revision: Int, text: MessageText }

fn reword(
  caller: SignedIn<Text>,
  request: Request,
  id: Str,
  number: Int,
  new: NewWording,
) -> Response {
  prescreened = database.read(request, state => {
    seat = access.seat_as(state, caller.id, id, :adviser)
    prescreening.for_action(state, seat, number, new.revision, :reword(new.text))
  })

  database.write(request, caller, (state, tx) => {
    seat = access.seat_as(state, tx.user_id, id, :adviser)
    posting.reword(edit state, id, number, new.revision, new.text, tx.now, prescreened)
    http.json_of(200, staff_view.message(state, seat, number))
  })
}

data Withdrawal is Json { revision: Int }

fn withdraw(
  caller: SignedIn<Text>,
  request: Request,
  id: Str,
  number: Int,
  given: Withdrawal,
) -> Response {
  prescreened = database.read(request, state => {
    seat = access.seat_as(state, caller.id, id, :adviser)
    prescreening.for_action(state, seat, number, given.revision, :stop)
  })

  database.write(request, caller, (state, tx) => {
    seat = access.seat_as(state, tx.user_id, id, :adviser)
    spec before = state
    posting.stop(edit state, id, number, given.revision, :withdrawn, tx.now, prescreened)
    prove safeguards.is_sound(before, state, tx.user_id, false)
    http.json_of(200, staff_view.message(state, seat, number))
  })
}

data Revisions is Json { items: List<staff_view.Message> }

fn list_revisions(caller: SignedIn<Text>, request: Request, id: Str, number: Int) -> Revisions {
  database.read(request, state => {
    seat = access.seat_as(state, caller.id, id, :reviewer)
    if not state.has_message(id, number) { fail error.not_found() }
    Revisions { items: staff_view.revisions(state, seat, number) }
  })
}

data Returned is Json { conversation: Text, message: staff_view.Message }

// The adviser's rejected and returned messages from every conversation, with the latest first.
fn list_returned(caller: SignedIn<Text>, request: Request, wanted: Wanted) -> Page<Returned> {
  database.read(request, state => {
    access.require_role(state, caller.id, :adviser)
    sent_back = state.records.all_by(it => it.sent_back).under(caller.id).reversed()
    paging.of(sent_back.page(wanted.from, wanted.limit, ((id, _), record) => {
      seat = access.seat_as(state, caller.id, id, :adviser)
      Returned { conversation: id, message: staff_view.of_record(state, seat, record) }
    }))
  })
}
