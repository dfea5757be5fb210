import server/scenarios
import ./scenes { join, signed_in, with_server }

with scenarios

test "a reviewer adds a rule and retires it, and it stays on record" {
  with_server(() => {
    rita = join(signed_in("admin"), "rita", "reviewer")
    added = rita.post("/rules", `{"phrase":"Guaranteed","excuses":["not"],"warning":"At risk."}`)
    expect added.status() == 201 and added.int_at("number") == 1 and added.int_at("distance") == 3
    expect rita.get("/rules").json_at("items.0") == added.body

    expect rita.delete("/rules/1").status() == 204
    expect rita.get("/rules").is_time_near("items.0.retired_at", 0s)
    expect rita.get("/rules").text_at("items.0.retired_by") == "rita"
    expect rita.delete("/rules/2").status() == 404
  })
}

test "a rule that could never match, or would excuse anything, is refused" {
  with_server(() => {
    rita = join(signed_in("admin"), "rita", "reviewer")
    for body in [
      `{"phrase":"?!"}`,
      `{"phrase":"safe","excuses":[""]}`,
      `{"phrase":"safe","warning":" "}`,
      `{"phrase":"safe","distance":-1}`,
    ] {
      expect rita.post("/rules", body).status() == 400
    }
  })
}

test "only reviewers see or change the rules" {
  with_server(() => {
    admin = signed_in("admin")
    for other in [join(admin, "ann", "adviser"), join(admin, "cy", "client"), admin] {
      expect other.post("/rules", `{"phrase":"safe"}`).status() == 403
      expect other.get("/rules").status() == 403
      expect other.delete("/rules/1").status() == 403
    }
  })
}
