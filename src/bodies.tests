// Bodies that are sent to routes which take none.
import keys
import server/scenarios { Reply }
import ./sketches { span }
import ./team { describe, details, set_up_granite, with_server }

with scenarios
with keys.Keys, KeyChecks = team.fake_keys()

fn is_unexpected(reply: Reply) -> Bool {
  reply.status() == 400
    and reply.contains("unexpected_body")
    and reply.text_at("code") == "unexpected_body"
}

test "a body that asks for a dry run, gives a reason or names a hole is refused" {
  with_server(() => {
    sue = set_up_granite()
    change = describe(sue, "/holes/1", span(0, 200), [])
    expect is_unexpected(sue.post("/changes/2/approve", `{"dry_run": true}`))
    expect is_unexpected(sue.post("/changes/2/reject", `{"reason": "wrong hole"}`))
    expect details(change).text_at("status") == "pending"
    expect is_unexpected(sue.call("GET", "/report", `{"hole": [1]}`))
    expect is_unexpected(sue.call("DELETE", "/samples/3", `{"dry_run": true}`))

    report = sue.get("/report")
    expect report.text_at("rock_types.0.rock_type") == "granite"
    expect report.json_at("rock_types.0.sampled_length") == "122.00"
    expect sue.post("/changes/2/reject", `{}`).status() == 200
  })
}
