import tasks
import unicode
import server/scenarios { TestClient, anonymous, day, kill, move_clock, start }
import ./scenes {
  Bank, accept, expect_conflict, invited, join, signed_in, try_log_in, with_bank, with_server,
}

with scenarios

test "an invitation works once, and outlasts a crash" {
  with_server(() => {
    invitation = invited(signed_in("admin"), "ann", "adviser")
    expect try_log_in("ann").status() == 401
    kill()
    start([])
    expect accept("ann", invitation).status() == 204
    expect accept("ann", invitation).status() == 403
    expect try_log_in("ann").status() == 200
  })
}

test "only the admin invites" {
  with_server(() => {
    reviewer = join(signed_in("admin"), "rita", "reviewer")
    expect invited(reviewer, "ann", "adviser").status() == 403
    expect invited(anonymous(), "ann", "adviser").status() == 401
  })
}

test "a second invitation can't change a role or take over an account" {
  with_server(() => {
    admin = signed_in("admin")
    first = invited(admin, "ann", "adviser")
    expect invited(admin, "ann", "reviewer").status() == 409
    expect invited(admin, "ann", "adviser").status() == 409
    expect accept("ann", first).status() == 204
    expect invited(admin, "ann", "adviser").status() == 409
    expect invited(admin, "admin", "reviewer").status() == 409
  })
}

test "a namesake's invitation is refused, though the first hasn't activated" {
  with_bank(bank => {
    first = invited(bank.admin, "Jo Bloggs", "client")
    id = bank.adviser.post("/conversations", `{"client":"Jo Bloggs"}`).text_at("id")
    Bank { ..bank, id }.advise(["Your balance is 1m"])
    for _ in 0..2 {
      for name in ["Jo Bloggs", "jo bloggs"] {
        second = invited(bank.admin, name, "client")
        expect_conflict(second, "taken")
        expect not second.body.contains(`"code"`)
      }

      kill()
      start([])
    }

    expect accept("Jo Bloggs", first).status() == 204
    expect Bank { ..bank, id, client: signed_in("Jo Bloggs") }.client_sees() == "Your balance is 1m"
    expect_conflict(renewed(bank.admin, first), "not_renewable")
  })
}

test "someone who is disabled is shut out" {
  with_server(() => {
    admin = signed_in("admin")
    ann = join(admin, "ann", "adviser")
    expect ann.get("/people").status() == 403
    id = admin.get("/people").text_at("items.0.id")
    expect admin.post("/people/{id}/disable", "").status() == 204
    expect ann.post("/logout", "").status() == 401
    expect try_log_in("ann").status() == 403
  })
}

test "an invitation ends when its person is disabled, or after a week" {
  with_server(() => {
    admin = signed_in("admin")
    (for_ann, for_al) = (invited(admin, "ann", "adviser"), invited(admin, "al", "adviser"))
    expect admin.post("/people/{for_ann.text_at("id")}/disable", "").status() == 204
    expect accept("ann", for_ann).status() == 403
    move_clock(day * 8)
    expect accept("al", for_al).status() == 403
  })
}

// All that can have become of someone who was invited.
type Stage = invited | expired | activated | disabled | activated_and_disabled

// Invites a client, and takes them to this stage. Returns the invitation.
fn Stage.reach(self, admin: TestClient, name: Str) -> scenarios.Reply {
  invitation = invited(admin, name, "client")
  if self is :expired { move_clock(day * 8) }
  if self is :activated | :activated_and_disabled {
    expect accept(name, invitation).status() == 204
  }

  if self is :disabled | :activated_and_disabled {
    expect admin.post("/people/{invitation.text_at("id")}/disable", "").status() == 204
  }

  invitation
}

test "an invitation is for a new account, or else changes nothing" {
  with_server(() => {
    (admin, stage, name) =
      (signed_in("admin"), each(Stage.all), each("Zoë Bloggs", "Ольга", "a@b.c"))
    first = stage.reach(admin, name)
    listed = admin.get("/people").body
    for role in Role.all {
      for spelling in [name, unicode.lower(name), unicode.upper(name), unicode.nfd(name)] {
        expect_conflict(invited(admin, spelling, role.name), "taken")
      }

      expect invited(admin, " {name}", role.name).status() == 400
    }

    expect admin.get("/people").body == listed
    expect not listed.contains(invited(admin, "{name}2", "client").text_at("id"))
    expect accept(name, first).status() == if stage is :invited { 204 } else { 403 }
  })
}

fn renewed(caller: TestClient, invitation: scenarios.Reply) -> scenarios.Reply {
  caller.post("/people/{invitation.text_at("id")}/renew", "")
}

test "a renewal replaces the code of someone who has neither activated nor been disabled" {
  with_server(() => {
    (admin, stage) = (signed_in("admin"), each(Stage.all))
    (first, other) = (stage.reach(admin, "Al"), invited(admin, "Bo", "client"))
    second = renewed(admin, first)
    if stage is :invited | :expired {
      expect second.status() == 200 and second.text_at("code") != first.text_at("code")
      for field in ["id", "name", "role"] { expect second.text_at(field) == first.text_at(field) }

      kill()
      start([])
      refused = accept("Al", first)
      expect refused.status() == 403 and refused.text_at("error") == "bad_code"
      expect accept("Al", second).status() == 204
      expect try_log_in("Al").text_at("id") == first.text_at("id")
    } else {
      expect_conflict(second, "not_renewable")
    }

    expect accept("Bo", other).status() == 204
  })
}

test "after two renewals and a restart, only the last code works, and for the role invited" {
  with_server(() => {
    admin = signed_in("admin")
    first = invited(admin, "Ray", "reviewer")
    second = renewed(admin, first)
    third = renewed(admin, first)
    kill()
    start([])
    for ended in [first, second] {
      refused = accept("Ray", ended)
      expect refused.status() == 403 and refused.text_at("error") == "bad_code"
    }

    expect accept("Ray", third).status() == 204
    expect signed_in("Ray").get("/reviews").status() == 200
  })
}

test "only the admin renews, and only for someone who was invited" {
  with_bank(bank => {
    invitation = invited(bank.admin, "Al", "client")
    for caller in [bank.adviser, bank.reviewer, bank.client] {
      expect renewed(caller, invitation).status() == 403
    }

    expect renewed(anonymous(), invitation).status() == 401
    expect bank.admin.post("/people/nobody/renew", "").status() == 404
    expect renewed(bank.admin, try_log_in("admin")).status() == 404
    expect accept("Al", invitation).status() == 204
  })
}

test "when two invitations of one name race, just one gets a code" {
  with_server(() => {
    admin = signed_in("admin")
    replies =
      simulate(only: [], () => tasks.map(["Jo", "jo"], name => invited(admin, name, "client")))
    expect replies.map(reply => reply.status()).sorted() == [201, 409]
  })
}

test "when a renewal races an activation, just one succeeds" {
  with_server(() => {
    admin = signed_in("admin")
    first = invited(admin, "Al", "client")
    (second, accepted) =
      simulate(only: [], () => tasks.all(() => renewed(admin, first), () => accept("Al", first)))
    expect (second.status(), accepted.status()) is (200, 403) | (409, 204)
  })
}
