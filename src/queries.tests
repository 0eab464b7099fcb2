import keys
import server/scenarios { Reply }
import ./sketches { interval, span }
import ./team { accept, add_account, add_hole, admin, describe, details, outline, with_server }

with scenarios
with keys.Keys, KeyChecks = team.fake_keys()

// Returns the name that the request was refused for, if it was refused for one.
fn unknown_name(reply: Reply) -> Text? {
  if reply.status() != 400 or not reply.contains("unknown_name") { return none }
  expect reply.text_at("code") == "unknown_name"
  reply.text_at("field")
}

test "a misspelled filter is refused, and isn't taken for no filter" {
  with_server(() => {
    hole = add_hole(admin(), "DH-1")
    expect unknown_name(admin().get("/report?holes=1")) == "holes"
    expect unknown_name(admin().get("/report?hole=1&hoel=2")) == "hoel"
    expect unknown_name(admin().get("{hole}/changes?state=pending")) == "state"
    expect admin().get("{hole}/changes?status=approved&limit=1").status() == 200
    expect admin().get("/healthz?x=1").status() == 200
  })
}

test "an approval that asks for a dry run approves nothing" {
  with_server(() => {
    sue = add_account("sue", "senior")
    hole = add_hole(sue, "DH-1")
    accept(hole, [interval(0, 30, "granite")])
    change = describe(sue, hole, span(20, 30), [])
    expect unknown_name(sue.post("/changes/2/approve?dry_run=true", "")) == "dry_run"
    expect details(change).text_at("status") == "pending"
    expect outline(hole) == ["0.00-30.00 granite"]
  })
}

const paging: List<Text> = ["after", "limit"]

// The names that README.md gives each route.
table documented_names(route: Str) -> List<Text> {
  "GET /accounts"                      => paging
  "GET /holes"                         => paging
  "GET /holes/:hole_id/intervals"      => paging
  "GET /holes/:hole_id/changes"        => paging + ["status"]
  "GET /holes/:hole_id/samples"        => paging
  "GET /samples/:id/withdrawn-results" => paging
  "GET /batches"                       => paging
  "POST /batches"                      => ["name", "replaces", "restore"]
  "GET /holes/:hole_id/photos"         => paging
  "POST /holes/:hole_id/photos"        => ["top", "bottom"]
  "GET /report"                        => ["hole"]
  else                                 => []
}

// No name has "? " as a valid value. So a route that reads the name refuses the value, and one that
// doesn't has to refuse the name. This finds each route by itself, including any that are added.
test "no route ignores a name in its query" {
  names: List<Text> = [
    "after", "limit", "status", "top", "bottom", "hole", "name", "replaces", "restore", "id",
    "Limit", "force",
  ]
  with_server(() => {
    hole = add_hole(admin(), "DH-1")
    _ = team.add_sample(hole, span(0, 1))
    for (method, pattern) in scenarios.served_routes().filter(route => route.1 != "/healthz") {
      (route, path) = ("{method} {pattern}", scenarios.fill_in_path(pattern, ["1"])[0])
      for name in names {
        reply = admin().call(method, "{path}?{name}=%3F%20", "")
        refused = if documented_names(route).has(name) { none } else { some(name) }
        expect (route, name, reply.status(), unknown_name(reply)) == (route, name, 400, refused)
      }
    }
  })
}

test "a name counts wherever it stands, however it's escaped, and with or without a value" {
  with_server(() => {
    _ = add_hole(admin(), "DH-1")
    for (query, name) in [
      ("holes", "holes"),
      ("holes=", "holes"),
      ("x=1&hole=1", "x"),
      ("hole=1&&x", "x"),
      ("hole%5B%5D=1", "hole[]"),
      ("hole+=1", "hole "),
      ("%3Fhole=1", "?hole"),
      ("?hole=1", "?hole"),
      ("h%C3%B6le=1", "höle"),
    ] {
      expect unknown_name(admin().get("/report?{query}")) == name
    }

    expect admin().get("/report?=1").text_at("code") == "unknown_name"
    expect admin().call("HEAD", "/report?holes=1", "").status() == 400
    expect admin().call("HEAD", "/report?hole=1", "").status() == 200
    for query in ["", "&", "hole=1&"] { expect admin().get("/report?{query}").status() == 200 }
    expect admin().get("/report?%68ole=2").status() == 404
  })
}
