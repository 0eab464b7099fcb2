import keys
import server/scenarios { Reply }
import ./sketches { interval, span }
import ./team { accept, add_account, add_hole, admin, describe, details, outline, with_server }

with scenarios
with keys.Keys, KeyChecks = team.fake_keys()

// Returns the name that the request was refused for, if it was refused for one.
fn unknown_name(reply: Reply) -> Text? {
  if reply.status() != 400 or not reply.contains("unknown_name") { return none }
  expect reply.text_at("code") == "unknown_name"
  reply.text_at("field")
}

test "a misspelled filter is refused, and isn't taken for no filter" {
  with_server(() => {
    hole = add_hole(admin(), "DH-1")
    expect unknown_name(admin().get("/report?holes=1")) == "holes"
    expect unknown_name(admin().get("/report?hole=1&hoel=2")) == "hoel"
    expect unknown_name(admin().get("{hole}/changes?state=pending")) == "state"
    expect admin().get("{hole}/changes?status=approved&limit=1").status() == 200
    expect admin().get("/healthz?x=1").status() == 200
  })
}

test "an approval that asks for a dry run approves nothing" {
  with_server(() => {
    sue = add_account("sue", "senior")
    hole = add_hole(sue, "DH-1")
    accept(hole, [interval(0, 30, "granite")])
    change = describe(sue, hole, span(20, 30), [])
    expect unknown_name(sue.post("/changes/2/approve?dry_run=true", "")) == "dry_run"
    expect details(change).text_at("status") == "pending"
    expect outline(hole) == ["0.00-30.00 granite"]
  })
}
