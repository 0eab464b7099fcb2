// Bodies that are sent to routes which take none.
import keys
import server/scenarios { Reply, anonymous }
import ./sketches { span }
import ./team { add_account, admin, all_rows, describe, details, set_up_granite, with_server }

with scenarios
with keys.Keys, KeyChecks = team.fake_keys()

fn is_unexpected(reply: Reply) -> Bool {
  reply.status() == 400
    and reply.contains("unexpected_body")
    and reply.text_at("code") == "unexpected_body"
}

test "a body that asks for a dry run, gives a reason or names a hole is refused" {
  with_server(() => {
    sue = set_up_granite()
    change = describe(sue, "/holes/1", span(0, 200), [])
    expect is_unexpected(sue.post("/changes/2/approve", `{"dry_run": true}`))
    expect is_unexpected(sue.post("/changes/2/reject", `{"reason": "wrong hole"}`))
    expect details(change).text_at("status") == "pending"
    expect is_unexpected(sue.call("GET", "/report", `{"hole": [1]}`))
    expect is_unexpected(sue.call("DELETE", "/samples/3", `{"dry_run": true}`))

    report = sue.get("/report")
    expect report.text_at("rock_types.0.rock_type") == "granite"
    expect report.json_at("rock_types.0.sampled_length") == "122.00"
    expect sue.post("/changes/2/reject", `{}`).status() == 200
  })
}

// The routes that README.md gives a body.
const documented: List<Text> = [
  "POST /accounts",
  "POST /holes",
  "POST /holes/:hole_id/descriptions",
  "POST /holes/:hole_id/corrections",
  "POST /holes/:hole_id/samples",
  "PUT /samples/:id/result",
  "POST /samples/:id/withdraw-result",
  "POST /batches",
  "POST /batches/:id/withdraw",
  "POST /holes/:hole_id/photos",
]

// None of these is a valid body for any route. So a route that reads one refuses what's in it, and
// any other has to refuse it whole. This finds each route by itself, including any that are added.
test "no route ignores a body, or changes anything as it refuses one" {
  bodies: List<Text> = [
    `{"dry_run":true}`,
    `{`,
    "[]",
    " ",
    "\{ }",
    "\{}\n",
    "null",
    "x".repeat(65_537),
  ]
  with_server(() => {
    sue = set_up_granite()
    _ = (describe(sue, "/holes/1", span(0, 200), []), team.add_photo("/holes/1", span(0, 1)))
    before = all_rows()
    for (method, pattern) in scenarios.served_routes().filter(route => route.1 != "/healthz") {
      route = "{method} {pattern}"
      for path in scenarios.fill_in_path(pattern, ["1", "2"]) {
        for body in bodies {
          reply = admin().call(method, path, body)
          expect (route, is_unexpected(reply)) == (route, not documented.has(route))
          expect 400 <= reply.status() < 500
        }
      }
    }

    expect all_rows() == before
  })
}

test "an empty body or \{} is taken for none, and a health check takes any" {
  with_server(() => {
    _ = team.add_photo(team.add_hole(admin(), "DH-1"), span(0, 1))
    for (method, pattern) in scenarios.served_routes() {
      if documented.has("{method} {pattern}") or method == "DELETE" { continue }
      path = scenarios.fill_in_path(pattern, ["1"])[0]
      (empty, braces) = (admin().call(method, path, ""), admin().call(method, path, `{}`))
      expect empty.status() != 400
        and (braces.status(), braces.bytes()) == (empty.status(), empty.bytes())
    }

    expect admin().call("DELETE", "/photos/1", `{}`).status() == 204
    expect anonymous().call("GET", "/healthz", `{"x":1}`).status() == 200
    expect admin().call("HEAD", "/report", `{"hole":[1]}`).status() == 400
  })
}

test "a stranger or the wrong role is refused before a body is" {
  with_server(() => {
    expect anonymous().post("/changes/1/approve", `{"x":1}`).status() == 401
    expect add_account("gil", "geologist").post("/changes/1/approve", `{"x":1}`).status() == 403
  })
}
