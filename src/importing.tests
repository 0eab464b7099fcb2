import keys
import sql
import tasks
import server/scenarios { Reply, TestClient, anonymous }
import ./readings { Counts, batch_count, conflict, counts, grade, problems, values, withdrawn }
import ./sketches { interval, span }
import ./team {
  accept, add_account, add_hole, add_numbered, admin, import_batch, record_result, with_server,
  with_upgraded_server, withdraw, withdraw_batch, withdraw_metals,
}

with scenarios
with keys.Keys, KeyChecks = team.fake_keys()

// Returns accounts 2 and 3, a geologist and a senior. Both holes have a sample X.
fn set_up() -> (TestClient, TestClient) {
  people = (add_account("gil", "geologist"), add_account("sue", "senior"))
  for name in ["DH-1", "DH-2"] {
    accept(add_hole(admin(), name), [interval(0, 30, "granite")])
  }

  for (hole_id, number, stretch) in [
    (1, "A1", span(0, 1)),
    (1, "A2", span(1, 4)),
    (1, "X", span(4, 6)),
    (2, "X", span(0, 2)),
    (2, "B1", span(2, 4)),
  ] {
    expect add_numbered(admin(), "/holes/{hole_id}", number, stretch).status() == 201
  }

  people
}

// ## One story, whose parts run in order

fn import_gold(gil: TestClient) {
  gold = import_batch(gil, "GOLD", "sample,Au_ppb / A1,2400 / BLANK,<5 / A2,<5 / BLANK,n.a.")
  expect counts(gold) == Counts { added: 2, unknown_lines: [3, 5] }
  expect (gold.int_at("id"), gold.text_at("name"), gold.int_at("imported_by")) == (1, "GOLD", 2)
  expect gold.text_at("imported_at").starts_with("2027-03-01T09:")
  expect gil.get("/report?hole=1").json_at("rock_types.0.sampled_length") == "6.00"
  expect grade(1, "Au") == "0.6019 over 4.00"

  file = "\u{feff}sample,Au_ppb\r\n\"A1\",2400\r\nBLANK,<5\r\nA2,<5\r\nBLANK,n.a.\r\n"
  again = import_batch(gil, "AGAIN", file)
  expect counts(again) == Counts { unchanged: 2, unknown_lines: [3, 5] }
  expect values(1) == (`{"Au":2.4000}`, `{"Au":1}`)
    and values(2) == (`{"Au":"<0.0050"}`, `{"Au":1}`)
  expect gil.get("/batches").json_at("items") == "[{gold.body},{again.body}]"
}

fn send_bad_files(gil: TestClient) {
  file = "sample,Au_ppm,Cu_pct / A1,2.5,0.03 / X,1,0.1 / A2,0.005,101 / A1,2.4,"
  expect problems(import_batch(gil, "BAD", file)) == [
    "2 result_is_final Au_ppm",
    "3 ambiguous_sample -",
    "4 result_is_final Au_ppm",
    "4 bad_value Cu_pct",
    "5 repeated_sample -",
  ]
  for header in ["sample,Au", "sample,Au_ppm,Au_ppb"] {
    expect problems(import_batch(gil, "BAD", header)) == ["1 bad_header -"]
  }

  for row in ["A1,0.05", "A1,-5", "A1,<0"] {
    expect problems(import_batch(gil, "BAD", "sample,Ag_ppb / {row}")) == ["2 bad_value Ag_ppb"]
  }

  expect problems(import_batch(gil, "BAD", "sample,Ag_ppb / A1,1,2")) == ["2 bad_csv -"]
  expect problems(import_batch(gil, "BAD", "sample,Ag_ppb / A2,x / A1,1,2")) == ["3 bad_csv -"]
  expect values(1).0 == `{"Au":2.4000}` and batch_count() == 2
}

fn add_more_metals(gil: TestClient) {
  file = "hole,sample,Au_ppm,Cu_pct / ,A1,2.40,0.03 / DH-1,X,>10,1.5 / DH-2,X,<0.0001,"
  expect counts(import_batch(gil, "MORE", file))
    == Counts { added: 3, unchanged: 1, over_range_lines: [3] }
  expect grade(1, "Cu") == "10100.0000 over 3.00" and grade(1, "Au") == "0.6019 over 4.00"
  expect record_result(gil, 3, `{"Au":14.2}`).status() == 204
  expect grade(1, "Au") == "5.1346 over 6.00" and values(3).1 == `{"Cu":3}`
  expect gil.get("/holes/1/samples").json_at("items.0.batches") == `{"Au":1,"Cu":3}`

  expect grade(2, "Au") == "0.0001 over 2.00"
  expect record_result(gil, 5, `{"Au":0}`).status() == 204
  expect grade(2, "Au") == "0.0000 over 4.00"
  expect record_result(gil, 2, `{"Au":"<0.005","Zn":40}`).status() == 204
  expect conflict(record_result(gil, 2, `{"Au":"<0.01","Pb":7}`)) == "result_is_final"
  expect values(2) == (`{"Au":"<0.0050","Zn":40.0000}`, `{"Au":1}`)
}

fn withdraw_gold(gil: TestClient, sue: TestClient) {
  expect withdraw_batch(gil, 1, "Standard failed").status() == 403
  expect conflict(withdraw_batch(sue, 2, "Standard failed")) == "no_result"
  expect withdraw_batch(sue, 999, "Standard failed").status() == 404
  for reason in [" ", "x".repeat(2_001)] { expect withdraw_batch(sue, 1, reason).status() == 400 }
  expect withdraw_batch(sue, 1, "Standard failed").status() == 204

  expect values(1) == (`{"Cu":300.0000}`, `{"Cu":3}`) and withdrawn(1) == [`{"Au":2.4000}`]
  expect values(2) == (`{"Zn":40.0000}`, "\{}") and withdrawn(2) == [`{"Au":"<0.0050"}`]
  kept = gil.get("/samples/2/withdrawn-results")
  expect kept.text_at("items.0.reason") == "Standard failed"
    and kept.int_at("items.0.withdrawn_by") == 3
  expect grade(1, "Au") == "14.2000 over 2.00" and batch_count() == 3
}

fn import_gold_again(gil: TestClient, sue: TestClient) {
  file = "sample,Au_ppm,Ag_ppm / A1,2.4,9 / A2,0.02,"
  for caller in [gil, sue] {
    expect problems(import_batch(caller, "REDO", file)) == ["2 result_withdrawn Au_ppm"]
  }

  expect counts(import_batch(sue, "REDO", file, restore: "true")) == Counts { added: 3 }
  expect grade(1, "Au") == "5.1433 over 6.00"
  expect conflict(withdraw_batch(sue, 1, "Standard failed")) == "no_result"
  expect values(1) == (`{"Ag":9.0000,"Au":2.4000,"Cu":300.0000}`, `{"Ag":4,"Au":4,"Cu":3}`)
}

fn withdraw_from_samples(gil: TestClient, sue: TestClient) {
  expect conflict(withdraw_metals(sue, 3, ["Cu", "Pb"])) == "no_result"
  expect withdraw_metals(sue, 3, []).status() == 400
  expect withdraw_metals(sue, 3, ["Cu"]).status() == 204
  expect values(3) == (`{"Au":14.2000}`, "\{}") and grade(1, "Cu") == "300.0000 over 1.00"

  expect withdraw(sue, 1, "Wrong bag").status() == 204
  expect conflict(record_result(gil, 1, `{"Au":2.6,"Cu":300}`)) == "result_withdrawn"
  expect record_result(gil, 1, `{"Au":2.6}`).status() == 204

  // REDO's gold was replaced in one sample, so only the other's goes with it.
  expect withdraw_batch(sue, 4, "Blank failed").status() == 204
  expect values(1) == (`{"Au":2.6000}`, "\{}") and values(2).0 == `{"Zn":40.0000}`
}

test "gold comes first, other metals follow, and a batch that fails its checks is thrown out" {
  with_server(() => {
    (gil, sue) = set_up()
    import_gold(gil)
    send_bad_files(gil)
    add_more_metals(gil)
    withdraw_gold(gil, sue)
    import_gold_again(gil, sue)
    withdraw_from_samples(gil, sue)
  })
}

// ## Other cases

test "a row names a sample by its exact number, and by its hole's exact name" {
  with_server(() => {
    (gil, _) = set_up()
    rows = "DH-2,A1,1 / dh-1,A1,1 / 1,A1,1 / ,a1,1 / ,A%,1 / ,1,1 / DH-1,,1 / ,A1\0,1 / DH-1\0,A1,1"
    expect counts(import_batch(gil, "B", "hole,sample,Au_ppm / {rows} / DH-2,X,7"))
      == Counts { added: 1, unknown_lines: [2, 3, 4, 5, 6, 7, 8, 9, 10] }
    expect [1, 2, 3, 4, 5].map(id => values(id).0)
      == ["none", "none", "none", `{"Au":7.0000}`, "none"]

    // These two rows are looked up separately.
    blanks = ",BLANK,1 / ".repeat(150)
    expect problems(import_batch(gil, "B", "hole,sample,Au_ppm / ,A1,1 / {blanks}DH-1,A1,1"))
      == ["153 repeated_sample -"]
  })
}

test "a batch takes a caller, a name and a file within the limits" {
  with_server(() => {
    (gil, _) = set_up()
    file = "sample,Au_ppm / A1,1"
    expect import_batch(anonymous(), "B", file).status() == 401
      and anonymous().get("/batches").status() == 401
    expect gil.post("/batches", "sample,Au_ppm", :text).status() == 400
    for name in ["", "%20B", "%00", "x".repeat(101)] {
      expect import_batch(gil, name, file).status() == 400
    }

    expect import_batch(gil, "B", file + " / BLANK,1".repeat(2_000)).status() == 413
    metals = List.filled_by(120, i => "{team.symbol(i)}_ppm")
    expect problems(import_batch(gil, "B", "sample,{metals.join(",")} / A1{",1".repeat(120)}"))
      == ["2 too_many_metals Eo_ppm", "2 too_many_metals Ep_ppm"]
    expect batch_count() == 0 and values(1) == ("none", "\{}")

    for _ in 0..3 {
      expect import_batch(gil, "x".repeat(100), file).status() == 201
    }

    next = gil.get("/batches?limit=2").text_at("next")
    rest = gil.get("/batches?after={next}")
    expect rest.int_at("items.size") == 1 and rest.int_at("items.0.id") == 3
  })
}

test "results and withdrawals that were stored before there were batches follow the same rules" {
  rows: Sql = """
    insert into hole (name) values ('DH-1');
    insert into sample (hole_id, number, top, bottom, assay)
      values (1, 'A1', 0, 1, '\{"ppm":\{"Au":2.4}}');
    insert into withdrawn_result (sample_id, assay, reason, withdrawn_by)
      values (1, '\{"ppm":\{"Au":240,"Cu":300}}', 'Mistyped', 1)
    """
  with_upgraded_server(rows, before: "create or replace function require_withdrawal", () => {
    gil = add_account("gil", "geologist")
    expect values(1) == (`{"Au":2.4000}`, "\{}")
    expect problems(import_batch(gil, "B", "sample,Cu_pct / A1,0.03"))
      == ["2 result_withdrawn Cu_pct"]
    expect counts(import_batch(gil, "B", "sample,Zn_ppm,Cu_ppm,Au_ppm / A1,40,310,2.4"))
      == Counts { added: 2, unchanged: 1 }
    expect withdraw_batch(admin(), 1, "Standard failed").status() == 204
    expect values(1).0 == `{"Au":2.4000}`
    expect withdrawn(1) == [`{"Au":240.0000,"Cu":300.0000}`, `{"Cu":310.0000,"Zn":40.0000}`]
  })
}

// ## Races and failures

test "of two batches that disagree and arrive at once, one is recorded whole" {
  with_server(() => {
    (gil, _) = set_up()
    rows = ["DH-2,X,1 / DH-2,B1,1", "DH-2,B1,2 / DH-2,X,2"]
    statuses = simulate(only: [], () => tasks.map_index(2, i => {
      import_batch(gil, "NICKEL", "hole,sample,Ni_ppm / {rows[i]}").status()
    }))

    expect statuses.sorted() == [201, 422] and batch_count() == 1
    accepted = if statuses[0] == 201 { `{"Ni":1.0000}` } else { `{"Ni":2.0000}` }
    expect values(4).0 == accepted and values(5) == values(4)
  })
}

test "a geologist's batch that races a withdrawal doesn't undo it" {
  with_server(() => {
    (gil, sue) = set_up()
    _ = import_batch(gil, "GOLD", "sample,Au_ppm / A1,1 / A2,2")
    statuses = simulate(only: [], () => tasks.map_index(3, i => match i {
      0 => withdraw_batch(sue, 1, "Standard failed").status()
      1 => withdraw(admin(), 2, "Wrong bag").status()
      else => import_batch(gil, "AGAIN", "sample,Au_ppm,Cu_ppm / A1,1,3").status()
    }))

    expect statuses is [204, 204 | 409, 201 | 422]
    expect values(1).0 == if statuses[2] == 201 { `{"Cu":3.0000}` } else { "none" }
    expect values(2).0 == "none"
    expect withdrawn(1) == [`{"Au":1.0000}`] and withdrawn(2) == [`{"Au":2.0000}`]
  })
}

test "a batch that races a deletion either keeps the sample or skips its row" {
  with_server(() => {
    (gil, _) = set_up()
    replies = simulate(only: [], () => tasks.map_index(2, i => {
      if i == 0 {
        import_batch(gil, "GOLD", "sample,Au_ppm / A1,1 / A2,2")
      } else {
        gil.delete("/samples/1")
      }
    }))

    if replies[1].status() == 204 {
      expect counts(replies[0]) == Counts { added: 1, unknown_lines: [2] }
    } else {
      expect conflict(replies[1]) == "result_is_final" and values(1).0 == `{"Au":1.0000}`
    }
  })
}

test "a batch is recorded and withdrawn whole, and once, whatever fails" {
  set_time_limit(5m)
  with_server(() => {
    (gil, sue) = set_up()
    importer = gil.with_header("idempotency-key", "k")
    withdrawer = sue.with_header("idempotency-key", "k")
    file = "sample,Au_ppm / A1,1 / A2,1 / B1,1"
    simulate(() => {
      if import_batch(importer, "GOLD", file).end is :status(201) {
        _ = withdraw_batch(withdrawer, 1, "Standard failed")
      }
    })

    scenarios.start([])
    for id in [2, 5] {
      expect values(id) == values(1) and withdrawn(id) == withdrawn(1)
    }

    expect batch_count() == withdrawn(1).size + Int(values(1).0 != "none")

    retried = import_batch(importer, "GOLD", file)
    expect counts(retried) == Counts { added: 3 } and batch_count() == 1
    expect withdraw_batch(withdrawer, retried.int_at("id"), "Standard failed").status() == 204
    for id in [1, 2, 5] {
      expect values(id).0 == "none" and withdrawn(id) == [`{"Au":1.0000}`]
    }
  })
}
