import json
import keys
import sql
import server/scenarios { Reply, TestClient, anonymous }
import ./readings { conflict, withdrawn }
import ./sketches { interval, span }
import ./team {
  accept, add_account, add_assayed_sample, add_hole, add_sample, admin, approve, correct,
  record_result, with_server, with_upgraded_server, withdraw, withdraw_metals,
}

with scenarios
with keys.Keys, KeyChecks = team.fake_keys()

// Returns accounts 2 and 3, a geologist and a senior. Sample 1's gold should have been 2.40.
fn set_up() -> (TestClient, TestClient) {
  people = (add_account("gil", "geologist"), add_account("sue", "senior"))
  (first, second) = (add_hole(admin(), "DH-1"), add_hole(admin(), "DH-2"))
  for hole in [first, second] { accept(hole, [interval(0, 30, "granite")]) }
  add_assayed_sample(first, span(10, 11), `{"Au":240,"Cu":300}`)
  add_assayed_sample(first, span(11, 14), `{"Au":0.8}`)
  add_assayed_sample(second, span(0, 4), `{"Au":5}`)
  people
}

// Returns the metals of the hole's report, which has to be of 4 m of granite.
fn reported_metals(hole_id: Int) -> Text {
  report = admin().get("/report?hole={hole_id}")
  expect report.json_at("sampled_length") == "4.00" and report.int_at("rock_types.size") == 1
  expect report.text_at("rock_types.0.rock_type") == "granite"
  report.json_at("rock_types.0.metals")
}

fn metal_json(metal: Str, length: Str, ppm: Str) -> Text {
  "\"{metal}\":\{\"assayed_length\":{length},\"average_ppm\":{ppm}}"
}

test "a mistyped result is withdrawn and replaced, and its record is kept" {
  with_server(() => {
    (gil, sue) = set_up()
    copper = metal_json("Cu", "1.00", "300.0000")
    expect reported_metals(1) == "\{{metal_json("Au", "4.00", "60.6000")},{copper}}"
    expect gil.get("/report").json_at("rock_types.0.metals.Au")
      == `{"assayed_length":8.00,"average_ppm":32.8000}`

    expect withdraw(sue, 1, "Typed 240 for 2.40").status() == 204
    expect conflict(withdraw(sue, 1, "Typed 240 for 2.40")) == "no_result"
    expect not gil.get("/samples/1").contains("ppm")
    expect reported_metals(1) == "\{{metal_json("Au", "3.00", "0.8000")}}"

    expect gil.delete("/samples/1").text_at("code") == "needs_senior"
    expect conflict(record_result(gil, 1, `{"Cu":300,"Au":240.0}`)) == "result_withdrawn"
    expect conflict(record_result(gil, 1, `{"Au":2.4,"Cu":300}`)) == "result_withdrawn"
    expect record_result(gil, 1, `{"Au":2.4}`).status() == 204
    expect record_result(sue, 1, `{"Cu":300}`).status() == 204
    mended = "\{{metal_json("Au", "4.00", "1.2000")},{copper}}"
    expect reported_metals(1) == mended
    for caller in [gil, sue, admin()] {
      expect conflict(record_result(caller, 1, `{"Au":240,"Cu":300}`)) == "result_is_final"
    }

    // A senior can undo a withdrawal that was itself a mistake.
    expect withdraw(sue, 2, "Wrong sample").status() == 204
    expect reported_metals(1) == "\{{metal_json("Au", "1.00", "2.4000")},{copper}}"
    for caller in [sue, gil] {
      expect record_result(caller, 2, `{"Au":0.8}`).status() == 204
      expect reported_metals(1) == mended and withdrawn(2).size == 1
    }

    // The record follows its sample through a correction.
    expect approve(sue, correct(sue, "/holes/1", span(10, 30), 10.3)).status() == 200
    moved = gil.get("/samples/1")
    expect moved.json_at("stretch") == json.encode(span(10.3, 11.3))
    expect moved.json_at("result.ppm.Au") == "2.4000"
    kept = gil.get("/samples/1/withdrawn-results")
    expect kept.json_at("items")
      == `[{"ppm":{"Au":240.0000,"Cu":300.0000},"reason":"Typed 240 for 2.40","withdrawn_by":3,`
        + "\"withdrawn_at\":{kept.json_at("items.0.withdrawn_at")}}]"
    expect kept.text_at("items.0.withdrawn_at").starts_with("2027-03-01T09:")
    expect withdrawn(3) == [] and admin().get("/samples/999/withdrawn-results").status() == 404
  })
}

test "a withdrawal takes a senior, a sample that has a result, and a reason" {
  with_server(() => {
    (gil, sue) = set_up()
    expect withdraw(gil, 1, "Mistyped").status() == 403
    expect withdraw(anonymous(), 1, "Mistyped").status() == 401
    expect withdraw(sue, 999, "Mistyped").status() == 404
    expect conflict(withdraw(sue, add_sample("/holes/1", span(0, 1)).int_at("id"), "Mistyped"))
      == "no_result"
    for reason in ["", " ", "\t\n", "\u{a0}\u{3000}", "\0", "x".repeat(2_001), "é".repeat(1_001)] {
      expect withdraw(sue, 1, reason).status() == 400
    }

    for body in ["", `{}`, `{"reason":null}`] {
      expect sue.post("/samples/1/withdraw-result", body).status() == 400
    }

    expect withdrawn(1) == []
    expect withdraw(admin(), 1, "x".repeat(2_000)).status() == 204
  })
}

test "a withdrawal that names metals takes just those, or nothing" {
  with_server(() => {
    (gil, sue) = set_up()
    expect record_result(gil, 1, `{"Zn":"<5","U":1}`).status() == 204
    expect withdraw_metals(gil, 1, ["Au"]).status() == 403
    expect conflict(withdraw_metals(sue, 1, ["Au", "Pb"])) == "no_result"
    for metals in ["[]", "null", `["gold"]`, `"Au"`] {
      body = "\{\"reason\":\"Mistyped\",\"metals\":{metals}}"
      expect sue.post("/samples/1/withdraw-result", body).status() == 400
    }

    expect withdraw_metals(sue, 1, ["Zn", "Au", "Zn"]).status() == 204
    expect gil.get("/samples/1").json_at("result.ppm") == `{"U":1.0000,"Cu":300.0000}`
    expect conflict(withdraw_metals(sue, 1, ["Au"])) == "no_result"
    expect conflict(record_result(gil, 1, `{"Zn":"<5.0"}`)) == "result_withdrawn"

    // Once its last metal is withdrawn, the sample has no result.
    expect withdraw_metals(sue, 1, ["Cu", "U"]).status() == 204
    expect not gil.get("/samples/1").contains("ppm")
    expect withdrawn(1) == [`{"Au":240.0000,"Zn":"<5.0000"}`, `{"U":1.0000,"Cu":300.0000}`]
  })
}

test "a withdrawal changes nothing of a sample but its result" {
  with_server(() => {
    hole = add_hole(admin(), "DH-1")
    accept(hole, [interval(0, 1, "till"), interval(1, 2, "shale")])
    _ = add_sample(hole, span(0.5, 1.5))
    paths: List<Text> = ["/samples/1", "{hole}/samples", "{hole}/flagged-samples", "/report"]
    before = paths.map(path => admin().get(path).body)
    expect record_result(admin(), 1, `{"Au":1}`).status() == 204
    expect withdraw(admin(), 1, "Mistyped").status() == 204
    expect paths.map(path => admin().get(path).body) == before
  })
}

test "a geologist can't bring back any value that was withdrawn from that sample" {
  with_server(() => {
    (gil, sue) = set_up()
    expect withdraw(sue, 1, "first").status() == 204

    // None of these is the same as one before it, though one was another metal's, and the last was
    // another sample's.
    expect withdraw(sue, 3, "elsewhere").status() == 204
    others = [`{"Au":"<240"}`, `{"Au":300,"U":0}`, `{"Au":240.0001,"Cu":301}`, `{"Au":5}`]
    for ppm in others {
      expect record_result(gil, 1, ppm).status() == 204 and withdraw(sue, 1, ppm).status() == 204
    }

    for ppm in others {
      expect conflict(record_result(gil, 1, ppm)) == "result_withdrawn"
    }

    for ppm in [`{"Au":240,"Cu":300}`, `{"Au":240}`, `{"Zn":1,"Cu":300}`, `{"Au":1,"U":0}`] {
      expect conflict(record_result(gil, 1, ppm)) == "result_withdrawn"
    }

    // Nor can one be added to a result that has other metals.
    expect record_result(gil, 1, `{"Zn":2}`).status() == 204
    expect conflict(record_result(gil, 1, `{"Zn":2,"Cu":300}`)) == "result_withdrawn"
    expect conflict(record_result(gil, 1, `{"Cu":300,"Zn":3}`)) == "result_is_final"
    expect gil.get("/samples/1").json_at("result.ppm") == `{"Zn":2.0000}`

    // They're listed oldest first.
    page = gil.get("/samples/1/withdrawn-results?limit=4")
    expect List.filled_by(page.int_at("items.size"), i => page.text_at("items.{i}.reason"))
      == ["first", others[0], others[1], others[2]]
    rest = gil.get("/samples/1/withdrawn-results?after={page.text_at("next")}")
    expect rest.int_at("items.size") == 1 and rest.json_at("items.0.ppm") == `{"Au":5.0000}`
  })
}

test "a withdrawal that's sent again with its key leaves the next result alone" {
  with_server(() => {
    (gil, sue) = set_up()
    retrying = sue.with_header("idempotency-key", "k")
    _ = simulate(only: [:lost_reply], () => withdraw(retrying, 3, "Mistyped"))
    expect withdraw(retrying, 3, "Mistyped").status() == 204
    expect record_result(gil, 3, `{"Au":0.5}`).status() == 204
    expect withdraw(retrying, 3, "Mistyped").status() == 204
    expect reported_metals(2) == "\{{metal_json("Au", "4.00", "0.5000")}}"
    expect withdrawn(3).size == 1
  })
}

test "a result that was stored before there were withdrawals can be withdrawn" {
  rows: Sql = """
    insert into hole (name) values ('DH-1');
    insert into sample (hole_id, number, top, bottom, assay)
      values (1, 'A', 0, 1, '\{"ppm":\{"Au":240}}')
    """
  with_upgraded_server(rows, before: "create table withdrawn_result", () => {
    expect withdraw(admin(), 1, "Mistyped").status() == 204
    expect withdrawn(1) == [`{"Au":240.0000}`]
    expect conflict(record_result(add_account("gil", "geologist"), 1, `{"Au":240}`))
      == "result_withdrawn"
  })
}
