import keys
import server/scenarios
import server/test_db
import ./sketches { interval, span }
import ./team { accept, add_account, add_hole, approve, describe, outline, with_server }

with scenarios
with Keys, keys.KeyChecks = team.fake_keys()

test "a description reaches the log once a senior geologist approves it" {
  with_server(() => {
    (gil, sue) = (add_account("gil", "geologist"), add_account("sue", "senior"))
    hole = add_hole(gil, "DH-1")
    change =
      describe(gil, hole, span(0, 9), [interval(4.25, 9, "shale"), interval(0, 4.25, "till")])
    expect change.status() == 201 and change.text_at("status") == "pending"
    expect approve(gil, change).status() == 403
    expect outline(hole) == []

    expect approve(sue, change).int_at("decided_by") == 3
    expect outline(hole) == ["0.00-4.25 till", "4.25-9.00 shale"]
    expect approve(sue, change).text_at("code") == "not_pending"
  })
}

test "only a senior geologist describes a stretch again" {
  with_server(() => {
    (gil, sue) = (add_account("gil", "geologist"), add_account("sue", "senior"))
    (hole, other) = (add_hole(gil, "DH-1"), add_hole(gil, "DH-2"))
    for each_hole in [hole, other] { accept(each_hole, [interval(0, 10, "granite")]) }
    expect describe(gil, hole, span(9.99, 12), []).status() == 403
    _ = approve(sue, describe(gil, hole, span(10, 12), [interval(10, 12, "granite")]))
    expect outline(hole) == ["0.00-12.00 granite"]

    _ = approve(sue, describe(sue, hole, span(4, 5), [interval(4, 5, "quartz")]))
    expect outline(hole) == ["0.00-4.00 granite", "4.00-5.00 quartz", "5.00-12.00 granite"]
    expect outline(other) == ["0.00-10.00 granite"]
  })
}

test "a description that makes no sense is refused" {
  with_server(() => {
    gil = add_account("gil", "geologist")
    hole = add_hole(gil, "DH-1")
    expect describe(gil, "/holes/9", span(0, 1), []).status() == 404
    expect describe(gil, hole, span(0, 1), [interval(0, 1.01, "a")]).text_at("code")
      == "outside_stretch"
    expect describe(gil, hole, span(0, 2), [interval(0, 1.01, "a"), interval(1, 2, "b")])
        .text_at("code")
      == "overlapping_intervals"

    good = team.description_json(span(0, 2), [interval(0, 2, "till")])
    for bad in ["0", "-1", "2.005", "20000.01", "1e30", `"two"`] {
      expect gil.post("{hole}/descriptions", good.replace("2.00", bad)).status() == 400
    }

    for bad in ["", "Till", "till ", `till\u0000`] {
      expect gil.post("{hole}/descriptions", good.replace("till", bad)).status() == 400
    }

    expect test_db.rows("select id from change") == []
  })
}
