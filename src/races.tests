// Pairs of different requests that touch the same rows. Each has to end as if one had come first.
import json
import keys
import tasks
import server/scenarios
import ./sketches { interval, span }
import ./team {
  accept, add_account, add_hole, add_sample, admin, approve, correct, describe, details, outline,
  record_result, with_server,
}

with scenarios
with keys.Keys, KeyChecks = team.fake_keys()

test "a change that's approved and rejected at once reaches the log only if the approval won" {
  with_server(() => {
    hole = add_hole(admin(), "DH-1")
    change = describe(admin(), hole, span(0, 1), [interval(0, 1, "till")])
    statuses = simulate(only: [], () => tasks.map_index(2, i => {
      admin().post("/changes/1/{["approve", "reject"][i]}", "").status()
    }))

    status = details(change).text_at("status")
    if statuses == [200, 409] {
      expect status == "approved" and outline(hole) == ["0.00-1.00 till"]
    } else {
      expect statuses == [409, 200] and status == "rejected" and outline(hole) == []
    }
  })
}

test "a geologist's proposal that races an approval of the same depths can't be approved after it" {
  with_server(() => {
    gil = add_account("gil", "geologist")
    hole = add_hole(gil, "DH-1")
    first = describe(gil, hole, span(0, 2), [interval(0, 2, "till")])
    replies = simulate(only: [], () => tasks.map_index(2, i => {
      if i == 0 { approve(admin(), first) } else { describe(gil, hole, span(1, 3), []) }
    }))

    expect replies[0].status() == 200
    expect replies[1].status() == 403 or details(replies[1]).text_at("status") == "superseded"
  })
}

test "a sample that arrives during a correction is never torn" {
  with_server(() => {
    hole = add_hole(admin(), "DH-1")
    accept(hole, [interval(0, 2, "till")])
    change = correct(admin(), hole, span(0, 2), 5)
    statuses = simulate(only: [], () => tasks.map_index(2, i => {
      if i == 0 { approve(admin(), change).status() } else { add_sample(hole, span(1, 3)).status() }
    }))

    expect statuses[1] == 201
      and admin().get("/samples/1").json_at("stretch") == json.encode(span(1, 3))
    expect (statuses[0], outline(hole)[0]) is (200, "5.00-7.00 till") | (409, "0.00-2.00 till")
  })
}

test "a result that's accepted outlasts a deletion that was sent at the same time" {
  with_server(() => {
    sample = add_sample(add_hole(admin(), "DH-1"), span(0, 2))
    statuses = simulate(only: [], () => tasks.map_index(2, i => {
      if i == 0 {
        record_result(sample, `{"Au":1}`).status()
      } else {
        admin().delete("/samples/1").status()
      }
    }))

    shown = admin().get("/samples/1")
    if statuses == [204, 409] {
      expect shown.json_at("result.ppm") == `{"Au":1.0000}`
    } else {
      expect statuses == [404, 204] and shown.status() == 404
    }
  })
}

// If it read the log before the correction and the sample after it, the rock would be undescribed.
test "a report that's made during a correction still has each sample in its own rock" {
  with_server(() => {
    hole = add_hole(admin(), "DH-1")
    accept(hole, [interval(1, 2, "quartz")])
    _ = record_result(add_sample(hole, span(1, 2)), `{"Au":1}`)
    change = correct(admin(), hole, span(0, 3), 5)
    before = admin().get("/report").body
    simulate(only: [], () => {
      _ = tasks.map_index(3, i => {
        if i == 0 {
          expect approve(admin(), change).status() == 200
        } else {
          for _ in 0..4 { expect admin().get("/report").body == before }
        }
      })
    })
  })
}
