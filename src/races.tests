// Requests that touch the same rows at once. They have to end as if they had come one at a time.
import json
import keys
import tasks
import server/scenarios
import ./sketches { interval, span }
import ./team {
  accept, add_account, add_assayed_sample, add_hole, add_sample, admin, approve, correct, describe,
  details, outline, record_result, with_server, withdraw,
}

with scenarios
with keys.Keys, KeyChecks = team.fake_keys()

test "a change that's approved and rejected at once reaches the log only if the approval won" {
  with_server(() => {
    hole = add_hole(admin(), "DH-1")
    change = describe(admin(), hole, span(0, 1), [interval(0, 1, "till")])
    statuses = simulate(only: [], () => tasks.map_index(2, i => {
      admin().post("/changes/1/{["approve", "reject"][i]}", "").status()
    }))

    status = details(change).text_at("status")
    if statuses == [200, 409] {
      expect status == "approved" and outline(hole) == ["0.00-1.00 till"]
    } else {
      expect statuses == [409, 200] and status == "rejected" and outline(hole) == []
    }
  })
}

test "a geologist's proposal that races an approval of the same depths can't be approved after it" {
  with_server(() => {
    gil = add_account("gil", "geologist")
    hole = add_hole(gil, "DH-1")
    first = describe(gil, hole, span(0, 2), [interval(0, 2, "till")])
    replies = simulate(only: [], () => tasks.map_index(2, i => {
      if i == 0 { approve(admin(), first) } else { describe(gil, hole, span(1, 3), []) }
    }))

    expect replies[0].status() == 200
    expect replies[1].status() == 403 or details(replies[1]).text_at("status") == "superseded"
  })
}

test "a sample that arrives during a correction is never torn" {
  with_server(() => {
    hole = add_hole(admin(), "DH-1")
    accept(hole, [interval(0, 2, "till")])
    change = correct(admin(), hole, span(0, 2), 5)
    statuses = simulate(only: [], () => tasks.map_index(2, i => {
      if i == 0 { approve(admin(), change).status() } else { add_sample(hole, span(1, 3)).status() }
    }))

    expect statuses[1] == 201
      and admin().get("/samples/1").json_at("stretch") == json.encode(span(1, 3))
    expect (statuses[0], outline(hole)[0]) is (200, "5.00-7.00 till") | (409, "0.00-2.00 till")
  })
}

test "a result that's accepted outlasts a deletion that was sent at the same time" {
  with_server(() => {
    _ = add_sample(add_hole(admin(), "DH-1"), span(0, 2))
    statuses = simulate(only: [], () => tasks.map_index(2, i => {
      if i == 0 {
        record_result(admin(), 1, `{"Au":1}`).status()
      } else {
        admin().delete("/samples/1").status()
      }
    }))

    shown = admin().get("/samples/1")
    if statuses == [204, 409] {
      expect shown.json_at("result.ppm") == `{"Au":1.0000}`
    } else {
      expect statuses == [404, 204] and shown.status() == 404
    }
  })
}

test "of two seniors who withdraw a result at once, one does, and it's kept once" {
  with_server(() => {
    seniors = [add_account("sue", "senior"), add_account("sam", "senior")]
    hole = add_hole(admin(), "DH-1")
    accept(hole, [interval(0, 30, "granite")])
    add_assayed_sample(hole, span(0, 4), `{"Au":5}`)
    replies = simulate(only: [], () => tasks.map_index(2, i => withdraw(seniors[i], 1, "Mistyped")))

    winner = if replies[0].status() == 204 { 0 } else { 1 }
    expect replies[winner].status() == 204
    expect replies[1 - winner].status() == 409
      and replies[1 - winner].text_at("code") == "no_result"
    kept = admin().get("/samples/1/withdrawn-results")
    expect kept.int_at("items.size") == 1 and kept.int_at("items.0.withdrawn_by") == 2 + winner
    expect admin().get("/report?hole=1").json_at("rock_types")
      == `[{"rock_type":"granite","sampled_length":4.00,"flagged_length":0.00,"metals":{}}]`
  })
}

test "neither an old file nor a deletion that races a withdrawal undoes it" {
  with_server(() => {
    gil = add_account("gil", "geologist")
    add_assayed_sample(add_hole(gil, "DH-1"), span(0, 2), `{"Au":240}`)
    replies = simulate(only: [], () => tasks.map_index(3, i => match i {
      0 => withdraw(admin(), 1, "Mistyped")
      1 => record_result(gil, 1, `{"Au":240}`)
      else => gil.delete("/samples/1")
    }))

    expect replies[0].status() == 204
    expect replies[2].text_at("code") is "result_is_final" | "needs_senior"
    expect replies[1].status() == 204 or replies[1].text_at("code") == "result_withdrawn"
    expect gil.get("/report").json_at("rock_types.0.metals") == "\{}"
    expect gil.get("/samples/1/withdrawn-results").int_at("items.size") == 1
  })
}

test "a sample whose result is withdrawn during a correction is moved, and has no result" {
  with_server(() => {
    hole = add_hole(admin(), "DH-1")
    add_assayed_sample(hole, span(1, 2), `{"Au":1}`)
    change = correct(admin(), hole, span(0, 3), 5)
    statuses = simulate(only: [], () => tasks.map_index(2, i => {
      if i == 0 {
        approve(admin(), change).status()
      } else {
        withdraw(admin(), 1, "Wrong").status()
      }
    }))

    shown = admin().get("/samples/1")
    expect statuses == [200, 204] and not shown.contains("ppm")
    expect shown.json_at("stretch") == json.encode(span(6, 7))
  })
}

// If it read the log before the correction and the sample after it, the rock would be undescribed.
test "a report that's made during a correction still has each sample in its own rock" {
  with_server(() => {
    hole = add_hole(admin(), "DH-1")
    accept(hole, [interval(1, 2, "quartz")])
    add_assayed_sample(hole, span(1, 2), `{"Au":1}`)
    change = correct(admin(), hole, span(0, 3), 5)
    before = admin().get("/report").body
    simulate(only: [], () => {
      _ = tasks.map_index(3, i => {
        if i == 0 {
          expect approve(admin(), change).status() == 200
        } else {
          for _ in 0..4 { expect admin().get("/report").body == before }
        }
      })
    })
  })
}
