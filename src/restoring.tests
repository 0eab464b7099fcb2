// A file that has a value which was once withdrawn.
import keys
import tasks
import server/scenarios { TestClient }
import ./readings { Counts, counts, grade, problems, values }
import ./team {
  add_account, admin, all_rows, import_batch, set_up_granite, with_server, withdraw_metals,
}

with scenarios
with keys.Keys, KeyChecks = team.fake_keys()

const old_file: Str = "sample,Au_ppm / K1,900"
const is_withdrawn: List<Text> = ["2 result_withdrawn Au_ppm"]

// Returns the id of the batch whose gold has been withdrawn from sample 1.
fn import_and_withdraw(sue: TestClient) -> Int {
  lab = import_batch(sue, "LAB", "{old_file} / K2,1").int_at("id")
  expect withdraw_metals(sue, 1, ["Au"]).status() == 204
  lab
}

fn reissue_for_another_sample(sue: TestClient, lab: Int) -> Int {
  expect problems(import_batch(sue, "REV", "{old_file} / K2,2", [lab])) == is_withdrawn
  expect values(2).0 == `{"Au":1.0000}`
  rev = import_batch(sue, "REV", "sample,Au_ppm / K1, / K2,2", [lab])
  expect counts(rev) == Counts { replaced: 1 } and grade(1, "Au") == "2.0000 over 1.00"
  rev.int_at("id")
}

fn restore_withdrawn_value(sue: TestClient) {
  for caller in [sue, admin()] {
    expect problems(import_batch(caller, "OLD", old_file)) == is_withdrawn
  }

  expect import_batch(sue, "OLD", old_file, restore: "maybe").status() == 400
  expect import_batch(add_account("gil", "geologist"), "OLD", old_file, restore: "true").status()
    == 403
  expect counts(import_batch(sue, "OLD", old_file, restore: "true")) == Counts { added: 1 }
  expect grade(1, "Au") == "451.0000 over 2.00"
  expect counts(import_batch(sue, "OLD", old_file)) == Counts { unchanged: 1 }
}

fn restore_replaced_value(sue: TestClient, rev: Int) {
  file = "sample,Au_ppm / K2,1"
  expect problems(import_batch(sue, "UNDO", file, [rev])) == is_withdrawn
  expect counts(import_batch(sue, "UNDO", file, [rev], restore: "true")) == Counts { replaced: 1 }
}

test "a senior's file brings back a withdrawn value only if it asks to" {
  with_server(() => {
    sue = set_up_granite()
    rev = reissue_for_another_sample(sue, import_and_withdraw(sue))
    restore_withdrawn_value(sue)
    restore_replaced_value(sue, rev)
  })
}

test "restore is true or false, and a geologist can't ask for it whatever the file holds" {
  with_server(() => {
    (sue, gil) = (set_up_granite(), add_account("gil", "geologist"))
    lab = import_and_withdraw(sue)
    before = all_rows()
    for value in [
      "", "1", "0", "on", "off", "yes", "TRUE", "True", "true%20", "true&restore=false",
    ] {
      expect (value, import_batch(sue, "OLD", old_file, restore: value).status()) == (value, 400)
    }

    expect sue.post("/batches?name=OLD&restore", "sample,Au_ppm", :text).status() == 400
    for caller in [sue, gil] {
      expect problems(import_batch(caller, "OLD", old_file, restore: "false")) == is_withdrawn
    }

    too_long = old_file + " / BLANK,1".repeat(2_000)
    for file in [old_file, "sample,Cu_ppm / K3,1", "sample,Cu_ppm", "", "\"", too_long] {
      refused = import_batch(gil, "OLD", file, restore: "true")
      expect refused.status() == 403 and refused.text_at("code") == "needs_senior"
    }

    // It allows nothing else.
    expect problems(import_batch(sue, "OLD", "{old_file} / K2,2", restore: "true"))
      == ["3 result_is_final Au_ppm"]
    expect all_rows() == before
    expect counts(import_batch(admin(), "OLD", "{old_file} / K2,2", [lab], restore: "true"))
      == Counts { added: 1, replaced: 1 }
  })
}

test "a senior's reissue that races a withdrawal doesn't undo it" {
  with_server(() => {
    sue = set_up_granite()
    lab = import_batch(sue, "LAB", "{old_file} / K2,1").int_at("id")
    statuses = simulate(only: [], () => tasks.map_index(2, i => match i {
      0 => withdraw_metals(admin(), 1, ["Au"]).status()
      else => import_batch(sue, "REV", "{old_file} / K2,2", [lab]).status()
    }))

    expect statuses is [204, 201 | 422] and values(1).0 == "none"
    expect values(2).0 == if statuses[1] == 201 { `{"Au":2.0000}` } else { `{"Au":1.0000}` }
  })
}
