// Removing a sample whose values have all been withdrawn.
import json
import keys
import server/scenarios { TestClient }
import ./importing { conflict, counts, grade, put, send, withdrawn }
import ./sketches { span }
import ./team {
  add_account, add_numbered, approve, correct, details, set_up_granite, with_server, withdraw,
}

with scenarios
with keys.Keys, KeyChecks = team.fake_keys()

// ## One story, whose parts run in order

fn remove_mistyped(sue: TestClient, gil: TestClient) {
  expect put(sue, 3, `{"Au":5}`).status() == 204
  for caller in [sue, gil] {
    expect conflict(caller.delete("/samples/3")) == "result_is_final"
  }

  expect withdraw(sue, 3, "Wrong depths").status() == 204
  refused = gil.delete("/samples/3")
  expect refused.status() == 403 and refused.text_at("code") == "needs_senior"
  expect sue.delete("/samples/3").status() == 204

  listed = sue.get("/holes/1/samples")
  expect List.filled_by(listed.int_at("items.size"), i => listed.int_at("items.{i}.id")) == [1, 2]
  expect sue.get("/holes/1/intervals").json_at("items.0.sample_ids") == "[1,2]"
  expect sue.get("/report").json_at("sampled_length") == "2.00"
}

fn check_record_is_kept(gil: TestClient) {
  shown = gil.get("/samples/3")
  expect shown.body
    == `{"id":3,"hole_id":1,"number":"K3","stretch":{"top":10.00,"bottom":130.00},"removed_by":2,`
      + "\"removed_at\":{shown.json_at("removed_at")}}"
  expect shown.text_at("removed_at").starts_with("2027-03-01T09:")
  expect withdrawn(3) == [`{"Au":5.0000}`]
}

fn write_to_removed(sue: TestClient, gil: TestClient) {
  for caller in [sue, gil] {
    expect put(caller, 3, `{"Au":6}`).status() == 404
    expect caller.delete("/samples/3").status() == 404
  }

  expect withdraw(sue, 3, "Again").status() == 404
  for file in ["sample,Au_ppm / K3,5", "hole,sample,Au_ppm / DH-1,K3,5"] {
    expect counts(send(sue, "LAB", file)) == "0 added, 0 unchanged, unknown [2], over []"
  }
}

fn enter_it_again(sue: TestClient, gil: TestClient) {
  id = add_numbered(gil, "K3", span(10, 13)).int_at("id")
  expect id == 4 and withdrawn(id) == [] and not gil.get("/samples/4").contains("removed")
  expect counts(send(gil, "LAB", "sample,Au_ppm / K3,5"))
    == "1 added, 0 unchanged, unknown [], over []"
  expect grade(1, "Au") == "183.2000 over 5.00"

  change = correct(sue, "/holes/1", span(20, 200), 21)
  expect approve(sue, change).status() == 200
  expect details(change).json_at("effect.moved_sample_ids") == "[]"
  expect gil.get("/samples/4").json_at("stretch") == json.encode(span(10, 13))
}

test "a sample with mistyped depths is removed, and entered again" {
  with_server(() => {
    (sue, gil) = (set_up_granite(), add_account("gil", "geologist"))
    _ = send(sue, "LAB", "sample,Au_ppm / K1,900 / K2,1")
    remove_mistyped(sue, gil)
    check_record_is_kept(gil)
    write_to_removed(sue, gil)
    enter_it_again(sue, gil)
    check_record_is_kept(gil)
  })
}
