// Accounts. The admin invites each person in a role, and they choose their own password.
import error
import json { Json }
import server/account
import server/auth
import server/http { Anyone, Created, NoLimit, Reply, Request, Response, SignedIn, Staff }
import server/members
import server/password_reset
import server/verbs { Verbs }
import ./paging { Page, Wanted }
import ./state { database, Person, Role }

pub fn add_routes(edit router: http.Router<Text>) {
  router.read("GET /people", list)
  router.write("POST /people", invite)
  router.write("POST /people/:id/renew", renew)
  router.write("POST /people/:id/disable", disable)
  router.write("POST /logout", log_out)

  // These hash a password, so they get a longer time limit.
  router.with(members.slow, group => {
    group.write("POST /activate", activate)
    group.write("POST /login", log_in)
  })
}

data PersonView is Json { id: Text, name: Text, role: Role }

fn list(_: Staff<Text>, request: Request, wanted: Wanted) -> Page<PersonView> {
  database.read(request, state => {
    paging.of(state.people.all().page(wanted.from, wanted.limit, (id, person) => {
      PersonView { id, name: person.name, role: person.role }
    }))
  })
}

data NewPerson is Json { name: Text, role: Role }

fn invite(admin: Staff<Text>, request: Request, new: NewPerson) -> Response {
  code = auth.new_token()
  database.write(request, admin, (state, tx) => {
    member =
      password_reset.invite_by_hand(edit tx, new.name, code, members.as_staff(admin), database)

    // The library takes a name whose holder has no password yet to mean that same person.
    if state.people.has(member.id) { fail error.conflict("That name is in use.", code: "taken") }
    state.people.insert(member.id, Person { name: member.name, role: new.role })
    Created(PersonView { id: member.id, name: member.name, role: new.role })
      .respond()
      .with_token("code", code)
  })
}

// Replaces a code that was lost or has expired.
fn renew(admin: Staff<Text>, request: Request, id: Str) -> Response {
  code = auth.new_token()
  database.write(request, admin, (state, tx) => {
    person = error.found(state.people.get(id))
    member = tx.members.get(id) else panic("accounts are never removed")
    if not member.invited or member.disabled {
      fail error.conflict("They have activated, or are disabled.", code: "not_renewable")
    }

    _ = password_reset.invite_by_hand(edit tx, member.name, code, members.as_staff(admin), database)
    http.json_of(200, PersonView { id, name: person.name, role: person.role })
      .with_token("code", code)
  })
}

// Their messages and decisions stay on record.
fn disable(admin: Staff<Text>, request: Request, id: Str) -> Response {
  database.write(request, admin, (state, tx) => {
    _ = error.found(state.people.get(id))
    members.disable(edit tx, id, members.as_staff(admin), database)
    http.empty(204)
  })
}

// The library limits these two itself.
fn activate(_: Anyone<NoLimit>, request: Request) -> Response {
  (code, password) = (account.text_in(request, "code"), account.password_in(request))
  password_reset.finish(request, code, password, database, (_, _) => http.empty(204))
}

fn log_in(_: Anyone<NoLimit>, request: Request) -> Response {
  members.log_in_by_name(request, database)
}

fn log_out(caller: SignedIn<Text>, request: Request) -> Response {
  members.log_out(request, caller, database)
}
