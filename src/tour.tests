// One story that goes where the features meet, and checks which refusal comes first. Its parts run
// in order.
import json
import keys
import server/scenarios { TestClient }
import ./depths { Meters }
import ./readings { Counts, conflict, counts, grade, problems, values }
import ./sketches { interval, span }
import ./team {
  accept, add_account, add_hole, add_numbered, admin, approve, correct, describe, import_batch,
  record_result, with_server, withdraw,
}

with scenarios
with keys.Keys, KeyChecks = team.fake_keys()

// Returns accounts 2 and 3, a senior and a geologist.
fn set_up() -> (TestClient, TestClient) {
  (sue, gil) = (add_account("sue", "senior"), add_account("gil", "geologist"))
  hole = add_hole(sue, "DH-1")
  accept(hole, [interval(0, 10, "granite"), interval(10, 20, "basalt")])
  for (number, stretch) in [("K1", span(9, 11)), ("K2", span(12, 13))] {
    expect add_numbered(sue, hole, number, stretch).status() == 201
  }

  (sue, gil)
}

const png: List<u8> = [0x89, 'P', 'N', 'G', '\r', '\n', 0x1A, '\n', 0, 1, 2]

fn photograph_and_page_through_intervals(sue: TestClient) {
  expect sue.call_with_bytes("POST", "/holes/1/photos?top=10&bottom=12", png).status() == 201
  shown = sue.get("/photos/1")
  expect shown.bytes() == png and shown.header("content-type") == "image/png"

  first = sue.get("/holes/1/intervals?limit=1")
  second = sue.get("/holes/1/intervals?limit=1&after={first.text_at("next")}")
  for (page, rock_type, sample_ids, photo_ids) in [
    (first, "granite", "[1]", "[]"),
    (copy second, "basalt", "[1,2]", "[1]"),
  ] {
    expect page.int_at("items.size") == 1
    expect page.text_at("items.0.description.rock_type") == rock_type
    expect page.json_at("items.0.sample_ids") == sample_ids
    expect page.json_at("items.0.photo_ids") == photo_ids
  }

  expect not second.body.contains("next")
}

fn supersede_a_change(sue: TestClient) {
  expect describe(sue, "/holes/1", span(15, 16), []).int_at("id") == 2
  expect approve(admin(), correct(sue, "/holes/1", span(12, 20), 13)).int_at("id") == 3
  listed = sue.get("/holes/1/changes?status=superseded")
  expect listed.int_at("items.size") == 1 and listed.int_at("items.0.id") == 2

  shown = sue.get("/changes/2")
  expect shown.json_at("request")
    == `{"kind":"describe","stretch":{"top":15.00,"bottom":16.00},"intervals":[]}`
  expect shown.int_at("decided_by") == 1
  expect not shown.body.contains("effect") and not shown.body.contains("obstacle")
  expect conflict(sue.post("/changes/2/reject", "")) == "not_pending"
}

fn remove_the_sample_that_moved(sue: TestClient) {
  expect record_result(sue, 2, `{"Au":5}`).status() == 204
  expect withdraw(sue, 2, "Wrong depths").status() == 204
  expect sue.delete("/samples/2").status() == 204
  moved_to = json.encode(span(13, 14))
  expect sue.get("/samples/2").json_at("stretch") == moved_to

  change = sue.get("/changes/3")
  expect change.json_at("effect.moved_sample_ids") == "[2]"
  expect change.text_at("effect.relinked.1.number") == "K2"
  expect change.json_at("effect.relinked.1.stretch") == moved_to
}

fn break_several_rules_in_one_put(sue: TestClient, gil: TestClient) {
  expect record_result(sue, 1, `{"U":7}`).status() == 204
  expect withdraw(sue, 1, "Mistyped").status() == 204
  every_metal = List.filled_by(118, i => "\"{team.symbol(i)}\":1")
  expect record_result(sue, 1, "\{{every_metal.join(",")}}").status() == 204

  expect conflict(record_result(gil, 1, `{"Zn":1,"U":7}`)) == "result_withdrawn"
  expect conflict(record_result(sue, 1, `{"Zn":1,"U":7}`)) == "too_many_metals"
  expect conflict(record_result(gil, 1, `{"Zn":1,"U":7,"Au":2}`)) == "result_is_final"
  expect values(1).0 == "\{{every_metal.join(".0000,")}.0000}"
}

fn break_several_rules_in_one_import(sue: TestClient, gil: TestClient) {
  expect import_batch(gil, "BAD", "no header", [999], restore: "true").status() == 403
  expect import_batch(sue, "BAD", "no header", [999], restore: "true").status() == 404
  expect import_batch(sue, "BAD", "no header", restore: "true").status() == 422
}

// A file's rows are looked up 100 at a time, so L150 is in the second lookup.
fn restore_a_value_late_in_a_reissue(sue: TestClient) {
  hole = add_hole(sue, "DH-2")
  ids = List.filled_by(150, i => {
    add_numbered(sue, hole, "L{i + 1}", span(Meters(i), Meters(i + 1))).int_at("id")
  })

  lab = import_batch(sue, "LAB", gold_file(1)).int_at("id")
  expect withdraw(sue, ids[149], "Contaminated").status() == 204
  expect problems(import_batch(sue, "REV", gold_file(2), [lab])) == ["151 result_withdrawn Au_ppm"]
  expect counts(import_batch(sue, "REV", gold_file(2), [lab], restore: "true"))
    == Counts { added: 1, replaced: 149 }

  report = sue.get("/report?hole=2")
  expect report.int_at("rock_types.size") == 1
  expect report.json_at("rock_types.0.rock_type") == "null"
  expect grade(2, "Au") == "1.9933 over 150.00"
}

// It gives L1 to L149 that much gold, and L150 1 ppm.
fn gold_file(ppm: Int) -> Text {
  "sample,Au_ppm / {List.filled_by(149, i => "L{i + 1},{ppm}").join(" / ")} / L150,1"
}

fn send_what_a_route_does_not_take(sue: TestClient) {
  for (query, code) in [("?force=1", "unknown_name"), ("", "unexpected_body")] {
    refused = sue.post("/changes/999/approve{query}", `{"x": 1}`)
    expect refused.status() == 400 and refused.text_at("code") == code
  }

  expect sue.post("/changes/999/approve", `{}`).status() == 404
}

test "a hole is photographed, corrected and assayed, and each request gets its first refusal" {
  with_server(() => {
    (sue, gil) = set_up()
    photograph_and_page_through_intervals(sue)
    supersede_a_change(sue)
    remove_the_sample_that_moved(sue)
    break_several_rules_in_one_put(sue, gil)
    break_several_rules_in_one_import(sue, gil)
    restore_a_value_late_in_a_reissue(sue)
    send_what_a_route_does_not_take(sue)
  })
}
