import sql
import tasks
import server/access_test { Customer }
import server/request_search
import server/scenarios { TestClient, anonymous }
import server/test_db
import ./sketches { interval, span }
import ./team { add_account, add_hole, admin, approve, correct, describe, with_server, with_token }

with scenarios
with Keys, KeyChecks = team.fake_keys()

test "only an admin hands out tokens, and a new token ends the last one" {
  with_server(() => {
    sue = add_account("sue", "senior")
    expect sue.get("/holes").status() == 200 and anonymous().get("/holes").status() == 401
    expect sue.post("/accounts/2/token", "").status() == 403
    expect admin().post("/accounts/2/token", "").status() == 201
    expect sue.get("/holes").status() == 401
  })
}

test "no token is issued for the account that ADMIN_TOKEN signs in as" {
  with_server(() => {
    for caller in [admin(), add_account("ada", "admin")] {
      refused = caller.post("/accounts/1/token", "")
      expect refused.status() == 409 and refused.text_at("code") == "uses_admin_token"
    }

    expect test_db.rows("select token_hash is null from account where id = 1") == [["t"]]
  })
}

test "once ADMIN_TOKEN is changed, only the new value signs in as account 1" {
  (issued, new_value) = ("a token that an older build issued", "the admin's next token for tests")
  with_server(() => {
    // It works for another account, so this is how a token is stored.
    _ = add_account("ada", "admin")
    team.write_directly("update account set token_hash = sha256({issued.bytes}) where id = 2")
    expect with_token("thief", issued).get("/holes").status() == 200
    team.write_directly("update account set token_hash = null where id = 2")
    team.write_directly("update account set token_hash = sha256({issued.bytes}) where id = 1")

    Keys.put("ADMIN_TOKEN", new_value.bytes)
    scenarios.start([])
    expect with_token("owner", new_value).get("/holes").status() == 200
    expect admin().get("/holes").status() == 401
    expect with_token("thief", issued).get("/holes").status() == 401
  })
}

// Sends a request whose body is still arriving when an admin replaces the token of `account`.
fn send_while_replaced(caller: TestClient, account: Int, method: Str, path: Str, body: Str) -> Int {
  statuses = tasks.map_index(2, i => {
    if i == 0 {
      return caller.with_slow_body(1s).call(method, path, body).status()
    }

    scenarios.wait(500ms)
    admin().post("/accounts/{account}/token", "").status()
  })

  expect statuses[1] == 201
  statuses[0]
}

test "an admin whose token has just been replaced can't issue themselves another" {
  with_server(() => {
    ada = add_account("ada", "admin")
    expect send_while_replaced(ada, 2, "POST", "/accounts/2/token", "\{}") == 401
  })
}

// This finds each route by itself, including any that are added later.
test "no write begins once its caller's token has been replaced" {
  with_server(() => {
    for at, (method, pattern) in scenarios.served_routes().filter(route => route.0 != "GET") {
      ada = add_account("ada {at}", "admin")
      path = scenarios.fill_in_path(pattern, ["1"])[0]
      expect (pattern, send_while_replaced(ada, at + 2, method, path, "\{}")) == (pattern, 401)
    }
  })
}

test "nobody but an admin can add or list accounts, or take over another's" {
  role = each("geologist", "senior")
  with_server(() => {
    for (caller, status) in [(add_account("sam", role), 403), (anonymous(), 401)] {
      expect caller.post("/accounts", `{"name":"Mal","role":"senior"}`).status() == status
      expect caller.post("/accounts/1/token", "").status() == status
      expect caller.get("/accounts").status() == status
    }

    expect test_db.rows("select id, token_hash is null from account order by id")
      == [["1", "t"], ["2", "f"]]
  })
}

test "an admin sees every account in order of id, and nothing of its token" {
  with_server(() => {
    for (name, role) in [("gil", "geologist"), ("sue", "senior")] { _ = add_account(name, role) }
    _ = admin().post("/accounts/2/token", "")
    expect admin().get("/accounts").json_at("items")
      == `[{"id":1,"name":"admin","role":"admin"},{"id":2,"name":"gil","role":"geologist"},`
        + `{"id":3,"name":"sue","role":"senior"}]`

    next = admin().get("/accounts?limit=2").text_at("next")
    expect admin().get("/accounts?after={next}").json_at("items")
      == `[{"id":3,"name":"sue","role":"senior"}]`
  })
}

test "each hole has a name of its own" {
  with_server(() => {
    gil = add_account("gil", "geologist")
    _ = add_hole(gil, "DH-1")
    expect gil.post("/holes", `{"name":"DH-1"}`).text_at("code") == "name_taken"
    expect gil.post("/holes", `{"name":"DH-1 "}`).status() == 400
    expect gil.post("/holes", `{"name":"DH-1\u00a0"}`).status() == 400
    expect gil.get("/holes").json_at("items") == `[{"id":1,"name":"DH-1"}]`
  })
}

test "a retry doesn't propose twice, even if a reply is lost" {
  with_server(() => {
    hole = add_hole(admin(), "DH-1")
    sue = add_account("sue", "senior").with_header("idempotency-key", "k")
    _ = simulate(only: [:lost_reply], () => correct(sue, hole, span(0, 9), 1))
    expect correct(sue, hole, span(0, 9), 1).status() == 201
    expect sue.get("{hole}/changes").int_at("items.size") == 1
  })
}

// The first sample's first result, whether or not it has been withdrawn.
const first_result: Sql = """
  select coalesce(
    (select assay from withdrawn_result where sample_id = 1 order by id limit 1),
    (select assay from sample where id = 1))
  """

fn set_up_team(name: Str) -> Customer {
  (senior, junior) = (add_account("{name} senior", "senior"), add_account(name, "geologist"))
  hole = add_hole(junior, name)
  _ = approve(senior, describe(junior, hole, span(0, 9), [interval(0, 9, "till")]))
  _ = describe(junior, hole, span(10, 11), [interval(10, 11, "shale")])
  _ = senior.post("/changes/{correct(senior, hole, span(5, 6), 8).int_at("id")}/reject", "")
  _ = correct(senior, hole, span(5, 6), 7)
  _ = junior.call_with_bytes("POST", "{hole}/photos?top=0&bottom=1", team.jpeg)
  sample = team.add_sample(hole, span(0, 1)).int_at("id")
  _ = team.record_result(junior, sample, `{"Au":1,"Cu":2}`)
  _ = team.add_sample(hole, span(1, 2))
  mistyped = team.add_sample(hole, span(2, 3)).int_at("id")
  _ = team.record_result(admin(), mistyped, `{"Au":240}`)
  _ = team.withdraw(senior, mistyped, "Mistyped by {name}")
  misplaced = team.add_sample(hole, span(3, 4)).int_at("id")
  _ = team.record_result(admin(), misplaced, `{"Au":3}`)
  _ = team.withdraw(senior, misplaced, "Misplaced")
  _ = senior.delete("/samples/{misplaced}")

  // The search copies the first import that it sees, so that has to name a batch already.
  team.write_directly("""
    insert into batch (name, imported_by, added, unchanged, unknown_lines, over_range_lines, sample_ids)
    values ('empty', 1, 0, 0, '\{}', '\{}', '\{}')
    """) catch e {
    panic("{e}")
  }

  _ = team.import_batch(junior, "gold", "hole,sample,Au_ppb\n{name},S-2.00,2400", [1], "false")

  // Neither of the people may send this. Without an example, the search takes five times as long.
  _ = admin().get("/accounts")
  Customer {
    people: [senior, junior],
    never_changes: [
      ([junior], "select * from rock_interval"),
      ([junior], "select * from change where status <> 'pending'"),
      ([junior], "select * from sample where id = 1"),
      ([senior], "select id, hole_id, number, top, bottom from sample where id = 1"),
      ([senior], first_result),
      ([junior], "select * from withdrawn_result"),
      ([junior], "select * from sample where removed_at is not null"),
      ([senior], "select * from sample where id = 4"),
      ([senior], "select * from withdrawn_result where id = 1"),
      ([senior, junior], "select id, role, token_hash::text from account"),
    ],
  }
}

// This finds each route by itself, including any that are added later.
test "no route lets a geologist change an accepted log, or a stranger do anything" {
  set_time_limit(5m)
  access_test.run(
    with_server,
    set_up_team,
    [:shared("/*"), :untested("/accounts/*")],
    read_rows: test_db.rows,
  )
}

// The database's rules are meant never to stop a route, so a 500 here is a missing refusal.
test "no sequence of requests breaks a rule or gets a 500" (seed: request_search.Seed) {
  set_time_limit(5m)
  admin_only: List<Str> = ["GET /accounts", "POST /accounts", "POST /accounts/:id/token"]
  request_search.run(with_server, seed, set_up_team, admin_only, requests: 200)
}
