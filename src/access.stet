// Who may do what. Handlers don't test the caller themselves.
import error
import ./state { Role, State }

pub fn require_role(state: State, caller_id: Str, role: Role) {
  claim succeeds == (state.people.get(caller_id)?.role == role)

  if not state.has_role(caller_id, role) { fail error.forbidden(code: "wrong_role") }
}
