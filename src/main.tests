import server/scenarios { anonymous }
import ./team { add_account, add_hole, admin, with_server }

with scenarios
with Keys, KeyChecks = team.fake_keys()

test "only an admin hands out tokens, and a new token ends the last one" {
  with_server(() => {
    sue = add_account("sue", "senior")
    expect sue.get("/holes").status() == 200 and anonymous().get("/holes").status() == 401
    expect sue.post("/accounts/2/token", "").status() == 403
    expect admin().post("/accounts/2/token", "").status() == 201
    expect sue.get("/holes").status() == 401
  })
}

test "each hole has a name of its own" {
  with_server(() => {
    gil = add_account("gil", "geologist")
    _ = add_hole(gil, "DH-1")
    expect gil.post("/holes", `{"name":"DH-1"}`).text_at("code") == "name_taken"
    expect gil.post("/holes", `{"name":"DH-1 "}`).status() == 400
    expect gil.get("/holes").json_at("items") == `[{"id":1,"name":"DH-1"}]`
  })
}
