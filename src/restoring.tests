// A file that has a value which was once withdrawn.
import keys
import server/scenarios { TestClient }
import ./importing { grade, problems, send, values }
import ./reissuing { counts }
import ./team { add_account, admin, set_up_granite, with_server, withdraw_metals }

with scenarios
with keys.Keys, KeyChecks = team.fake_keys()

const old_file: Str = "sample,Au_ppm / K1,900"
const is_withdrawn: List<Text> = ["2 result_withdrawn Au_ppm"]

// Returns the id of the batch whose gold has been withdrawn from sample 1.
fn import_and_withdraw(sue: TestClient) -> Int {
  lab = send(sue, "LAB", "{old_file} / K2,1").int_at("id")
  expect withdraw_metals(sue, 1, ["Au"]).status() == 204
  lab
}

fn reissue_for_another_sample(sue: TestClient, lab: Int) -> Int {
  expect problems(send(sue, "REV", "{old_file} / K2,2", [lab])) == is_withdrawn
  expect values(2).0 == `{"Au":1.0000}`
  rev = send(sue, "REV", "sample,Au_ppm / K1, / K2,2", [lab])
  expect counts(rev) == (0, 1, 0) and grade(1, "Au") == "2.0000 over 1.00"
  rev.int_at("id")
}

fn restore_withdrawn_value(sue: TestClient) {
  for caller in [sue, admin()] {
    expect problems(send(caller, "OLD", old_file)) == is_withdrawn
  }

  expect send(sue, "OLD", old_file, restore: "maybe").status() == 400
  expect send(add_account("gil", "geologist"), "OLD", old_file, restore: "true").status() == 403
  expect counts(send(sue, "OLD", old_file, restore: "true")) == (1, 0, 0)
  expect grade(1, "Au") == "451.0000 over 2.00"
  expect counts(send(sue, "OLD", old_file)) == (0, 0, 1)
}

fn restore_replaced_value(sue: TestClient, rev: Int) {
  file = "sample,Au_ppm / K2,1"
  expect problems(send(sue, "UNDO", file, [rev])) == is_withdrawn
  expect counts(send(sue, "UNDO", file, [rev], restore: "true")) == (0, 1, 0)
}

test "a senior's file brings back a withdrawn value only if it asks to" {
  with_server(() => {
    sue = set_up_granite()
    rev = reissue_for_another_sample(sue, import_and_withdraw(sue))
    restore_withdrawn_value(sue)
    restore_replaced_value(sue, rev)
  })
}
