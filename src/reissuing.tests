import keys
import sql
import tasks
import server/scenarios { Reply, TestClient }
import ./readings { Counts, batch_count, conflict, counts, grade, problems, values, withdrawn }
import ./sketches { interval, span }
import ./team {
  accept, add_account, add_hole, add_numbered, admin, all_rows, import_batch, record_result,
  with_server, with_upgraded_server, withdraw_batch, withdraw_metals,
}

with scenarios
with keys.Keys, KeyChecks = team.fake_keys()

const gold = 1

// Returns account 2, a senior, who has imported GOLD and then given sample 3 its copper by a PUT.
fn set_up() -> TestClient {
  sue = add_account("sue", "senior")
  accept(add_hole(sue, "DH-1"), [interval(0, 30, "granite")])
  for (number, stretch) in [("A1", span(0, 1)), ("A2", span(1, 4)), ("A3", span(4, 6))] {
    expect add_numbered(sue, "/holes/1", number, stretch).status() == 201
  }

  first = import_batch(sue, "GOLD", "sample,Au_ppm,Cu_ppm / A1,24,300 / A2,<0.005,100 / A3,1,")
  expect first.int_at("id") == gold and record_result(sue, 3, `{"Cu":50}`).status() == 204
  sue
}

fn withdrawal(sample_id: Int, at: Int) -> (Int, Text) {
  kept = admin().get("/samples/{sample_id}/withdrawn-results")
  (kept.int_at("items.{at}.withdrawn_by"), kept.text_at("items.{at}.reason"))
}

// ## One story, whose parts run in order

const rev1_file: Str = "sample,Au_ppm,Cu_ppm / A1,2.4,300 / A2,0.02,100 / A3,1,50"

fn correct_two_values(sue: TestClient) -> Int {
  expect problems(import_batch(sue, "REV1", rev1_file))
    == ["2 result_is_final Au_ppm", "3 result_is_final Au_ppm"]
  rev1 = import_batch(sue, "REV1", rev1_file, [gold])
  expect counts(rev1) == Counts { replaced: 2, unchanged: 4 }
    and grade(1, "Au") == "0.7433 over 6.00"
  expect values(1) == (`{"Au":2.4000,"Cu":300.0000}`, `{"Au":2,"Cu":1}`)
  expect withdrawn(1) == [`{"Au":24.0000}`] and withdrawal(1, 0) == (2, "Replaced by REV1")
  expect withdrawn(2) == [`{"Au":"<0.0050"}`] and withdrawn(3) == []
  rev1.int_at("id")
}

fn send_it_again(sue: TestClient) {
  expect counts(import_batch(sue, "AGAIN", rev1_file, [gold])) == Counts { unchanged: 6 }
    and withdrawn(1).size == 1
}

fn reach_past_the_named_batch(sue: TestClient) {
  before = all_rows()
  expect problems(import_batch(sue, "BAD", "sample,Au_ppm,Cu_ppm / A3,1.5,60 / A1,2.5,", [gold]))
    == ["2 result_is_final Cu_ppm", "3 result_is_final Au_ppm"]
  expect values(3).0 == `{"Au":1.0000,"Cu":50.0000}` and withdrawn(3) == [] and all_rows() == before
}

fn reissue_a_second_time(sue: TestClient, rev1: Int) -> Int {
  file = "sample,Au_ppb,Cu_pct,Ag_ppm / A1,2500,0.031,< 0.5 / A2,> 10000,,"
  rev2 = import_batch(sue, "REV2", file, [gold, rev1])
  expect counts(rev2) == Counts { added: 1, replaced: 2, over_range_lines: [3] }
  expect values(1) == (`{"Ag":"<0.5000","Au":2.5000,"Cu":310.0000}`, `{"Ag":4,"Au":4,"Cu":4}`)
  expect withdrawn(1) == [`{"Au":24.0000}`, `{"Au":2.4000,"Cu":300.0000}`]
  expect withdrawal(1, 1) == (2, "Replaced by REV2")
  expect values(2) == (`{"Au":0.0200,"Cu":100.0000}`, `{"Au":2,"Cu":1}`)
  expect grade(1, "Au") == "0.7600 over 6.00" and grade(1, "Cu") == "118.3333 over 6.00"
  rev2.int_at("id")
}

fn withdraw_last_and_first(sue: TestClient, rev2: Int) {
  expect withdraw_batch(sue, rev2, "Standard failed").status() == 204
  expect values(1).0 == "none" and grade(1, "Au") == "0.4120 over 5.00"
  expect withdraw_batch(sue, gold, "Standard failed").status() == 204
  expect values(2).0 == `{"Au":0.0200}` and values(3).0 == `{"Cu":50.0000}`
}

fn name_no_batch(sue: TestClient) {
  expect import_batch(sue, "ZINC", "sample,Zn_ppm / A1,40", [999]).status() == 404
  expect sue.post("/batches?name=ZINC&replaces=x", "sample,Zn_ppm\nA1,40", :text).status() == 400
  expect values(1).0 == "none" and batch_count() == 4
  listed = sue.get("/batches")
  expect List.filled_by(4, i => listed.int_at("items.{i}.replaced")) == [0, 2, 0, 2]
}

test "a file is reissued twice, and then its last and first issues are withdrawn" {
  with_server(() => {
    sue = set_up()
    rev1 = correct_two_values(sue)
    send_it_again(sue)
    reach_past_the_named_batch(sue)
    withdraw_last_and_first(sue, reissue_a_second_time(sue, rev1))
    name_no_batch(sue)
  })
}

// ## Other cases

test "a geologist's reissue is recorded only if it replaces nothing" {
  with_server(() => {
    sue = set_up()
    gil = add_account("gil", "geologist")
    before = all_rows()
    refused = import_batch(gil, "REV1", "sample,Au_ppm,Zn_ppm / A1,24,40 / A2,0.02,", [gold])
    expect refused.status() == 403 and refused.text_at("code") == "needs_senior"
    expect problems(import_batch(gil, "REV1", "sample,Au_ppm,Cu_ppm / A3,2,60", [gold]))
      == ["2 result_is_final Cu_ppm"]
    expect all_rows() == before

    expect counts(import_batch(gil, "ZINC", "sample,Au_ppm,Zn_ppm / A1,24,40", [gold]))
      == Counts { added: 1, unchanged: 1 }
    expect counts(import_batch(admin(), "REV1", "sample,Zn_ppm / A1,41", [2]))
      == Counts { replaced: 1 }
    expect withdrawal(1, 0) == (1, "Replaced by REV1")
    expect counts(import_batch(sue, "REV2", "sample,Zn_ppm / A1,42", [3])) == Counts { replaced: 1 }
  })
}

test "only a senior geologist can bring back a value that was replaced" {
  with_server(() => {
    sue = set_up()
    gil = add_account("gil", "geologist")
    old_file = "sample,Au_ppm / A1,24"
    _ = import_batch(sue, "REV1", rev1_file, [gold])
    expect problems(import_batch(gil, "OLD", old_file, [2])) == ["2 result_withdrawn Au_ppm"]
    expect counts(import_batch(sue, "OLD", old_file, [2], restore: "true"))
      == Counts { replaced: 1 }

    // This batch only replaced a value, and takes it when it goes.
    expect withdraw_batch(sue, 3, "Standard failed").status() == 204
    expect values(1) == (`{"Cu":300.0000}`, `{"Cu":1}`)
    expect conflict(record_result(gil, 1, `{"Au":2.4}`)) == "result_withdrawn"
    expect withdrawn(1) == [`{"Au":24.0000}`, `{"Au":2.4000}`, `{"Au":24.0000}`]
  })
}

test "each id has to be a batch's, though one may be named twice" {
  with_server(() => {
    sue = set_up()
    before = all_rows()
    for (ids, status) in [
      ("2", 404),  // It's the id that this batch would get.
      ("0", 404),
      ("-1", 404),
      ("1&replaces=999", 404),
      ("1&replaces=x", 400),
      ("1.5", 400),
      ("1,1", 400),
      ("", 400),
      ("1&replaces=", 400),
    ] {
      reply = sue.post("/batches?name=B&replaces={ids}", "sample,Au_ppm\nA1,2.4", :text)
      expect (ids, reply.status()) == (ids, status)
    }

    expect import_batch(sue, "B", "no header", [999]).status() == 404 and all_rows() == before
    expect counts(import_batch(sue, "REV1", rev1_file, [gold, gold]))
      == Counts { replaced: 2, unchanged: 4 }
  })
}

test "a value that was withdrawn, or recorded again, is no longer its first batch's to replace" {
  with_server(() => {
    sue = set_up()
    for id in [1, 2] { expect withdraw_metals(sue, id, ["Au"]).status() == 204 }
    expect record_result(sue, 1, `{"Au":24}`).status() == 204
    expect problems(import_batch(sue, "REV1", rev1_file, [gold])) == ["2 result_is_final Au_ppm"]
    expect counts(import_batch(sue, "REV1", "sample,Au_ppm / A2,0.02", [gold]))
      == Counts { added: 1 }
    expect withdrawn(2).size == 1
  })
}

test "a result that has 118 metals can have them replaced, and still takes no more" {
  with_server(() => {
    sue = set_up()
    header = "sample,{List.filled_by(116, i => "{team.symbol(i + 26 * 5)}_ppm").join(",")},Au_ppm"
    expect counts(import_batch(sue, "FULL", "{header} / A1{",1".repeat(116)},24"))
      == Counts { added: 116, unchanged: 1 }
    expect problems(import_batch(sue, "REV1", "{header},U_ppm / A1{",2".repeat(118)}", [gold, 2]))
      == ["2 too_many_metals U_ppm"]

    longest_name = "𝔸".repeat(100)
    file = "{header} / A1{",2".repeat(117)}"
    expect counts(import_batch(sue, longest_name.percent_encode(), file, [gold, 2]))
      == Counts { replaced: 117 }
    expect withdrawn(1).size == 1 and withdrawal(1, 0) == (2, "Replaced by {longest_name}")
  })
}

test "a batch that was stored before there were reissues has replaced nothing, and can be reissued" {
  rows: Sql = """
    insert into hole (name) values ('DH-1');
    insert into batch (name, imported_by, added, unchanged, unknown_lines, over_range_lines, sample_ids)
      values ('GOLD', 1, 1, 0, '\{}', '\{}', '\{1}');
    insert into sample (hole_id, number, top, bottom, assay, batches)
      values (1, 'A1', 0, 1, '\{"ppm":\{"Au":24}}', '\{"Au":1}')
    """
  with_upgraded_server(rows, before: "add column replaced", () => {
    expect admin().get("/batches").int_at("items.0.replaced") == 0
    expect counts(import_batch(admin(), "REV1", "sample,Au_ppm / A1,2.4", [gold]))
      == Counts { replaced: 1 }
    expect values(1) == (`{"Au":2.4000}`, `{"Au":2}`) and withdrawn(1) == [`{"Au":24.0000}`]
  })
}

// ## Races and failures

test "of two reissues that disagree and arrive at once, one is recorded whole" {
  with_server(() => {
    sue = set_up()
    rows = ["A1,5 / A3,5", "A3,6 / A1,6"]
    replies = simulate(only: [], () => tasks.map_index(2, i => {
      import_batch(sue, "REV{i}", "sample,Au_ppm / {rows[i]}", [gold])
    }))

    winner = if replies[0].status() == 201 { 0 } else { 1 }
    expect counts(replies[winner]) == Counts { replaced: 2 } and batch_count() == 2
    expect problems(replies[1 - winner]) == ["2 result_is_final Au_ppm", "3 result_is_final Au_ppm"]
    for id in [1, 3] {
      expect admin().get("/samples/{id}").json_at("result.ppm.Au") == "{5 + winner}.0000"
      expect withdrawn(id).size == 1 and withdrawal(id, 0).1 == "Replaced by REV{winner}"
    }
  })
}

test "a reissue that races its batch's withdrawal and a PUT never takes the PUT's value" {
  // The PUT seldom wins unless the three are staggered.
  lag = each(0ms, 300ms)
  with_server(() => {
    sue = set_up()
    replies = simulate(only: [], () => tasks.map_index(3, i => {
      scenarios.wait(lag * i)
      match i {
        0 => withdraw_batch(admin(), gold, "Standard failed")
        1 => record_result(admin(), 3, `{"Au":7}`)
        else => import_batch(sue, "REV1", "sample,Au_ppm / A3,1.5", [gold])
      }
    }))

    expect replies[0].status() == 204 and withdrawn(3) == [`{"Au":1.0000}`]
    if replies[1].status() == 204 {
      expect problems(replies[2]) == ["2 result_is_final Au_ppm"]
      expect values(3) == (`{"Au":7.0000,"Cu":50.0000}`, "\{}")
    } else {
      was_first = withdrawal(3, 0).1 == "Replaced by REV1"
      expect counts(replies[2])
        == if was_first { Counts { replaced: 1 } } else { Counts { added: 1 } }
      expect conflict(replies[1]) == "result_is_final"
      expect values(3).0 == `{"Au":1.5000,"Cu":50.0000}`
    }
  })
}

test "a reissue is recorded whole, and once, whatever fails" {
  set_time_limit(5m)
  with_server(() => {
    sue = set_up().with_header("idempotency-key", "k")
    before = all_rows()
    _ = simulate(() => import_batch(sue, "REV1", rev1_file, [gold]))
    scenarios.start([])
    after_faults = all_rows()

    expect counts(import_batch(sue, "REV1", rev1_file, [gold]))
        == Counts { replaced: 2, unchanged: 4 }
      and batch_count() == 2
    expect after_faults == before or after_faults == all_rows()
    expect grade(1, "Au") == "0.7433 over 6.00"
    expect withdrawn(1) == [`{"Au":24.0000}`] and withdrawn(2) == [`{"Au":"<0.0050"}`]
  })
}
