// Who may do what. Handlers don't test the caller themselves.
import error
import server/members { Members }
import ./chats { Side }
import ./state { Role, State }

pub fn require_role(state: State, caller_id: Str, role: Role) {
  claim succeeds == (state.people.get(caller_id)?.role == role)

  if not state.has_role(caller_id, role) { fail error.forbidden(code: "wrong_role") }
}

pub fn role_of(state: State, caller_id: Str) -> Role {
  state.people.get(caller_id)?.role else fail error.forbidden(code: "wrong_role")
}

// Call this before an adviser starts anything new with a client, who could never read it.
pub fn require_enabled_client(members: Members, client_id: Str) {
  client = members.get(client_id) else panic("accounts are never removed")
  if client.disabled {
    fail error.conflict("That client is disabled.", code: "client_disabled")
  }
}

// Someone's right to a conversation. `role` says which version of it they see.
pub check Seat { pub readonly conversation: Text, pub readonly role: Role }

// Whether the caller is this conversation's client, its adviser or a reviewer, as `role` says.
spec fn has_place(state: State, caller_id: Str, id: Str, role: Role) -> Bool {
  state.chats.conversations.row(id) is some(found) and match role {
    :client => caller_id == found.client
    :adviser => caller_id == found.adviser
    :reviewer => state.people.row(caller_id)?.role == :reviewer
  }
}

// Someone else's conversation gets 404, as if it didn't exist.
pub fn seat(state: State, caller_id: Str, id: Str) -> Seat {
  claim succeeds
    == (state.chats.conversations.get(id) is some(found)
      and (caller_id == found.client
        or caller_id == found.adviser
        or state.people.get(caller_id)?.role == :reviewer))
  claim if succeeds {
    result.conversation == id and has_place(state, caller_id, id, result.role)
  }

  conversation = error.found(state.chats.conversations.get(id))
  if caller_id == conversation.client { return Seat { conversation: id, role: :client } }
  if caller_id == conversation.adviser { return Seat { conversation: id, role: :adviser } }
  if not state.has_role(caller_id, :reviewer) { fail error.not_found() }
  Seat { conversation: id, role: :reviewer }
}

// A reviewer is on neither side, and so can't write in a conversation or mark it as read.
pub fn Seat.side(self) -> Side {
  match @role {
    :client => :client
    :adviser => :adviser
    :reviewer => fail error.forbidden(code: "wrong_role")
  }
}

// Call this before looking for a message, so that a client can't learn which numbers are in use.
pub fn seat_as(state: State, caller_id: Str, id: Str, role: Role) -> Seat {
  claim if succeeds {
    result.role == role and result.conversation == id and has_place(state, caller_id, id, role)
  }

  // Whoever has that place, and no other, is let in.
  claim if every place: Role { has_place(state, caller_id, id, place) == (place == role) } {
    succeeds
  }

  found = seat(state, caller_id, id)
  if found.role != role { fail error.forbidden(code: "wrong_role") }
  found
}
