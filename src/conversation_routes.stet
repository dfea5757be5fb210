// The routes that open and list conversations, with their previews and unread counts.
import codec
import error
import json { Json }
import server/http { Created, Reply, Request, Response, SignedIn }
import server/verbs { Verbs }
import ./access { Seat }
import ./chats { Conversation, Side }
import ./paging { Page, Wanted }
import ./state { database, State }

pub fn add_routes(edit router: http.Router<Text>) {
  router.read("GET /conversations", list)
  router.read("GET /conversations/:id", show)
  router.write("POST /conversations", open)
  router.write("POST /conversations/:id/read", mark_read)
}

data Named { id: Text, name: Text }
data Preview { position: Int, from: Side, text: Text?, delivered_at: Moment }

data Summary is Json {
  id: Text,
  adviser: Named,
  client: Named,
  preview: Preview?,
  unread: Int?,  // not for reviewers
}

fn summary(state: State, seat: Seat) -> Summary {
  // `State.rules` says what this text may be, and no other is shown.
  claim if result.preview is some(shown) {
    state.chats.deliveries.row((seat.conversation, shown.position)) is some(delivery)
      and shown.text == delivery.preview_text()
  }

  id = seat.conversation
  conversation = state.chats.conversation(id)
  position = state.chats.last_position(id)
  preview = state.chats.deliveries.get((id, position)).map(last => Preview {
    position,
    from: last.from,
    text: last.preview_text(),
    delivered_at: last.at,
  })

  Summary {
    id,
    adviser: Named { id: conversation.adviser, name: state.name_of(conversation.adviser) },
    client: Named { id: conversation.client, name: state.name_of(conversation.client) },
    preview,
    unread: match seat.role {
      :client => some(state.chats.unread_count(id, :client))
      :adviser => some(state.chats.unread_count(id, :adviser))
      :reviewer => none
    },
  }
}

// A reviewer gets every conversation. Others get their own, with the latest delivery first.
fn list(caller: SignedIn<Text>, request: Request, wanted: Wanted) -> Page<Summary> {
  database.read(request, state => {
    conversations = state.chats.conversations
    if access.role_of(state, caller.id) is :reviewer {
      return paging.of(conversations.all().page(wanted.from, wanted.limit, (id, _) => {
        summary(state, access.seat(state, caller.id, id))
      }))
    }

    own = conversations.all_by(it => it.person).under(caller.id).reversed()
    paging.of(own.page(wanted.from, wanted.limit, (id, _) => {
      summary(state, access.seat(state, caller.id, id))
    }))
  })
}

// Whatever is waiting, or was stopped or replaced, makes no difference to a preview or an unread
// count. Nothing calls this. It's here for its claim.
pub fn summary_ignores_undelivered(state: State, seat: Seat, take other: State) -> Bool
    fails nothing {
  claim result

  swapped = State { ..other, people: copy state.people, chats: copy state.chats }
  summary(swapped, seat) == summary(state, seat)
}

fn show(caller: SignedIn<Text>, request: Request, id: Str) -> Summary {
  database.read(request, state => summary(state, access.seat(state, caller.id, id)))
}

data NewConversation is Json { client: Text }

// Returns the conversation that the two already have, if there is one.
fn open(caller: SignedIn<Text>, request: Request, new: NewConversation) -> Response {
  // An id from `tx.new_id` would tell the client how many others have been made.
  id = codec.hex(Random.bytes(16))
  database.write(request, caller, (state, tx) => {
    access.require_role(state, tx.user_id, :adviser)
    client = error.found(tx.members.by_name(new.client)).id
    if not state.has_role(client, :client) { fail error.not_found() }
    if state.chats.conversations.find(it => it.pair, (tx.user_id, client)) is some((found, _)) {
      return http.json_of(200, summary(state, access.seat(state, tx.user_id, found)))
    }

    access.require_enabled_client(tx.members, client)
    state.chats.conversations.insert(id, Conversation {
      adviser: tx.user_id,
      client,
      active_at: tx.now,
    })

    Created(summary(state, access.seat(state, tx.user_id, id))).respond()
  })
}

data ReadMark is Json { position: Size }

fn mark_read(caller: SignedIn<Text>, request: Request, id: Str, mark: ReadMark) -> Response {
  database.write(request, caller, (state, tx) => {
    side = access.seat(state, tx.user_id, id).side()
    state.chats.mark_read(id, side, mark.position)
    http.empty(204)
  })
}
