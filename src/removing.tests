// Removing a sample whose values have all been withdrawn.
import json
import keys
import sql
import tasks
import server/scenarios { TestClient }
import server/test_db
import ./readings { Counts, conflict, counts, grade, values, withdrawn }
import ./sketches { interval, span }
import ./team {
  accept, add_account, add_hole, add_numbered, admin, all_rows, approve, correct, details,
  import_batch, record_result, set_up_granite, with_server, with_upgraded_server, withdraw,
}

with scenarios
with keys.Keys, KeyChecks = team.fake_keys()

// ## One story, whose parts run in order

fn remove_mistyped(sue: TestClient, gil: TestClient) {
  expect record_result(sue, 3, `{"Au":5}`).status() == 204
  for caller in [sue, gil] {
    expect conflict(caller.delete("/samples/3")) == "result_is_final"
  }

  expect withdraw(sue, 3, "Wrong depths").status() == 204
  refused = gil.delete("/samples/3")
  expect refused.status() == 403 and refused.text_at("code") == "needs_senior"
  expect sue.delete("/samples/3").status() == 204

  listed = sue.get("/holes/1/samples")
  expect List.filled_by(listed.int_at("items.size"), i => listed.int_at("items.{i}.id")) == [1, 2]
  expect sue.get("/holes/1/intervals").json_at("items.0.sample_ids") == "[1,2]"
  expect sue.get("/report").json_at("sampled_length") == "2.00"
}

fn check_record_is_kept(gil: TestClient) {
  shown = gil.get("/samples/3")
  expect shown.body
    == `{"id":3,"hole_id":1,"number":"K3","stretch":{"top":10.00,"bottom":130.00},"removed_by":2,`
      + "\"removed_at\":{shown.json_at("removed_at")}}"
  expect shown.text_at("removed_at").starts_with("2027-03-01T09:")
  expect withdrawn(3) == [`{"Au":5.0000}`]
}

fn write_to_removed(sue: TestClient, gil: TestClient) {
  for caller in [sue, gil] {
    expect record_result(caller, 3, `{"Au":6}`).status() == 404
    expect caller.delete("/samples/3").status() == 404
  }

  expect withdraw(sue, 3, "Again").status() == 404
  for file in ["sample,Au_ppm / K3,5", "hole,sample,Au_ppm / DH-1,K3,5"] {
    expect counts(import_batch(sue, "LAB", file)) == Counts { unknown_lines: [2] }
  }
}

fn enter_it_again(sue: TestClient, gil: TestClient) {
  id = add_numbered(gil, "/holes/1", "K3", span(10, 13)).int_at("id")
  expect id == 4 and withdrawn(id) == [] and not gil.get("/samples/4").contains("removed")
  expect counts(import_batch(gil, "LAB", "sample,Au_ppm / K3,5")) == Counts { added: 1 }
  expect grade(1, "Au") == "183.2000 over 5.00"

  change = correct(sue, "/holes/1", span(20, 200), 21)
  expect approve(sue, change).status() == 200
  expect details(change).json_at("effect.moved_sample_ids") == "[]"
  expect gil.get("/samples/4").json_at("stretch") == json.encode(span(10, 13))
}

test "a sample with mistyped depths is removed, and entered again" {
  with_server(() => {
    (sue, gil) = (set_up_granite(), add_account("gil", "geologist"))
    _ = import_batch(sue, "LAB", "sample,Au_ppm / K1,900 / K2,1")
    remove_mistyped(sue, gil)
    check_record_is_kept(gil)
    write_to_removed(sue, gil)
    enter_it_again(sue, gil)
    check_record_is_kept(gil)
  })
}

// ## Other cases

// Returns the senior. Sample 3's one value has been withdrawn.
fn set_up() -> TestClient {
  sue = set_up_granite()
  _ = import_batch(sue, "LAB", "sample,Au_ppm / K1,900 / K3,5")
  expect withdraw(sue, 3, "Wrong depths").status() == 204
  sue
}

test "a removal changes one row, and a refused one changes none" {
  with_server(() => {
    (sue, gil) = (set_up(), add_account("gil", "geologist"))
    expect record_result(sue, 2, `{"Au":1,"Cu":2}`).status() == 204
    expect team.withdraw_metals(sue, 2, ["Au"]).status() == 204
    before = all_rows()
    expect conflict(sue.delete("/samples/2")) == "result_is_final"
    expect gil.delete("/samples/3").status() == 403 and all_rows() == before

    expect admin().delete("/samples/3").status() == 204
    after = all_rows()
    expect after.size == before.size and before.count(row => not after.has(row)) == 1
    expect gil.get("/samples/3").int_at("removed_by") == 1
  })
}

test "a removed sample isn't flagged, relinked, moved or in the way, even for an earlier proposal" {
  with_server(() => {
    sue = set_up()
    accept("/holes/1", [interval(50, 60, "quartz")])
    change = correct(sue, "/holes/1", span(10, 200), 11)
    expect details(change).json_at("effect.moved_sample_ids") == "[3]"
    expect sue.get("/holes/1/flagged-samples").int_at("items.size") == 1

    expect sue.delete("/samples/3").status() == 204
    expect sue.get("/holes/1/flagged-samples").int_at("items.size") == 0
    expect approve(sue, change).status() == 200
    shown = details(change)
    expect shown.json_at("effect.moved_sample_ids") == "[]" and not shown.contains("K3")
    expect approve(sue, correct(sue, "/holes/1", span(0, 2), 20)).status() == 200
    expect sue.get("/samples/3").json_at("stretch") == json.encode(span(10, 130))
  })
}

test "a removed sample's number no longer makes another hole's ambiguous" {
  with_server(() => {
    sue = set_up()
    expect add_numbered(sue, add_hole(sue, "DH-2"), "K3", span(0, 1)).int_at("id") == 4
    expect import_batch(sue, "LAB", "sample,Au_ppm / K3,5").status() == 422
    expect sue.delete("/samples/3").status() == 204
    expect import_batch(sue, "LAB", "sample,Au_ppm / K3,5").int_at("added") == 1
    expect values(4).0 == `{"Au":5.0000}`

    // The batch that once added to the removed sample can still be withdrawn.
    expect team.withdraw_batch(sue, 1, "Standard failed").status() == 204
    expect withdrawn(3) == [`{"Au":5.0000}`] and withdrawn(4) == []
  })
}

test "a sample whose result was withdrawn before there were removals can be removed" {
  rows: Sql = """
    insert into hole (name) values ('DH-1');
    insert into sample (hole_id, number, top, bottom) values (1, 'K3', 10, 130);
    insert into withdrawn_result (sample_id, assay, reason, withdrawn_by)
      values (1, '\{"ppm":\{"Au":5}}', 'Wrong depths', 1)
    """
  with_upgraded_server(rows, before: "add column removed_by", () => {
    expect test_db.rows("select null_frac from pg_stats where attname = 'removed_at'") == [["1"]]
    expect conflict(add_numbered(admin(), "/holes/1", "K3", span(0, 1))) == "number_taken"
    expect admin().delete("/samples/1").status() == 204 and withdrawn(1) == [`{"Au":5.0000}`]
    expect add_numbered(admin(), "/holes/1", "K3", span(10, 13)).int_at("id") == 2
  })
}

// ## Races and failures

test "a value that races a removal is either kept with its sample or not recorded" {
  with_server(() => {
    sue = set_up()
    replies = simulate(only: [], () => tasks.map_index(3, i => match i {
      0 => sue.delete("/samples/3")
      1 => record_result(admin(), 3, `{"Cu":7}`)
      else => import_batch(admin(), "ZINC", "sample,Zn_ppm / K3,40")
    }))

    if replies[0].status() == 204 {
      expect replies[1].status() == 404
      expect counts(replies[2]) == Counts { unknown_lines: [2] }
    } else {
      expect conflict(replies[0]) == "result_is_final" and replies[1].status() == 204
      expect values(3).0 == `{"Cu":7.0000,"Zn":40.0000}`
    }

    expect withdrawn(3) == [`{"Au":5.0000}`]
  })
}

test "of two removals that race a correction, one is recorded, at the sample's last depths" {
  with_server(() => {
    seniors = [admin(), set_up()]
    change = correct(admin(), "/holes/1", span(10, 200), 11)
    statuses = simulate(only: [], () => tasks.map_index(3, i => {
      if i < 2 {
        seniors[i].delete("/samples/3").status()
      } else {
        approve(admin(), change).status()
      }
    }))

    expect statuses is [204, 404, 200] | [404, 204, 200]
    shown = admin().get("/samples/3")
    expect shown.int_at("removed_by") == if statuses[0] == 204 { 1 } else { 2 }
    has_moved = details(change).json_at("effect.moved_sample_ids") == "[3]"
    expect shown.json_at("stretch")
      == json.encode(if has_moved { span(11, 131) } else { span(10, 130) })
  })
}

test "a removal that's sent again with its key is answered as it was" {
  with_server(() => {
    sue = set_up().with_header("idempotency-key", "k")
    _ = simulate(only: [:lost_reply], () => sue.delete("/samples/3"))
    expect sue.delete("/samples/3").status() == 204 and withdrawn(3) == [`{"Au":5.0000}`]
    expect sue.get("/report").json_at("sampled_length") == "2.00"
  })
}
