import json
import keys
import tasks
import server/scenarios
import server/test_db
import ./edits { Edit, NewDescription }
import ./sketches { interval, span }
import ./team {
  accept, add_account, add_hole, admin, approve, describe, details, outline, with_server,
}

with scenarios
with Keys, keys.KeyChecks = team.fake_keys()

test "a description reaches the log once a senior geologist approves it" {
  with_server(() => {
    (gil, sue) = (add_account("gil", "geologist"), add_account("sue", "senior"))
    hole = add_hole(gil, "DH-1")
    change =
      describe(gil, hole, span(0, 9), [interval(4.25, 9, "shale"), interval(0, 4.25, "till")])
    expect change.status() == 201 and change.text_at("status") == "pending"
    expect approve(gil, change).status() == 403
    expect outline(hole) == []

    expect approve(sue, change).int_at("decided_by") == 3
    expect outline(hole) == ["0.00-4.25 till", "4.25-9.00 shale"]
    expect approve(sue, change).text_at("code") == "not_pending"
  })
}

test "only a senior geologist describes a stretch again" {
  with_server(() => {
    (gil, sue) = (add_account("gil", "geologist"), add_account("sue", "senior"))
    (hole, other) = (add_hole(gil, "DH-1"), add_hole(gil, "DH-2"))
    for each_hole in [hole, other] { accept(each_hole, [interval(0, 10, "granite")]) }
    expect describe(gil, hole, span(9.99, 12), []).status() == 403
    _ = approve(sue, describe(gil, hole, span(10, 12), [interval(10, 12, "granite")]))
    expect outline(hole) == ["0.00-12.00 granite"]

    _ = approve(sue, describe(sue, hole, span(4, 5), [interval(4, 5, "quartz")]))
    expect outline(hole) == ["0.00-4.00 granite", "4.00-5.00 quartz", "5.00-12.00 granite"]
    expect outline(other) == ["0.00-10.00 granite"]
  })
}

test "a description that makes no sense is refused" {
  with_server(() => {
    gil = add_account("gil", "geologist")
    hole = add_hole(gil, "DH-1")
    expect describe(gil, "/holes/9", span(0, 1), []).status() == 404
    expect describe(gil, hole, span(0, 1), [interval(0, 1.01, "a")]).text_at("code")
      == "outside_stretch"
    expect describe(gil, hole, span(0, 2), [interval(0, 1.01, "a"), interval(1, 2, "b")])
        .text_at("code")
      == "overlapping_intervals"

    good = team.description_json(span(0, 2), [interval(0, 2, "till")])
    for bad in ["0", "-1", "2.005", "20000.01", "1e30", `"two"`] {
      expect gil.post("{hole}/descriptions", good.replace("2.00", bad)).status() == 400
    }

    for bad in ["", "Till", "till ", `till\u0000`] {
      expect gil.post("{hole}/descriptions", good.replace("till", bad)).status() == 400
    }

    expect test_db.rows("select id from change") == []
  })
}

test "a change shows what it would do, and later what it did" {
  with_server(() => {
    hole = add_hole(admin(), "DH-1")
    accept(hole, [interval(0, 2, "till"), interval(2, 5, "shale"), interval(5, 9, "granite")])
    change = describe(admin(), hole, span(4, 5), [interval(4, 5, "granite")])
    preview = details(change)
    expect preview.json_at("effect.removed")
      == json.encode([interval(2, 5, "shale"), interval(5, 9, "granite")])
    expect preview.json_at("effect.added")
      == json.encode([interval(2, 4, "shale"), interval(4, 9, "granite")])

    _ = approve(admin(), change)
    accept(hole, [interval(0, 9, "basalt")])
    expect details(change).json_at("effect") == preview.json_at("effect")
  })
}

test "a rejected change never reaches the log" {
  with_server(() => {
    gil = add_account("gil", "geologist")
    hole = add_hole(gil, "DH-1")
    change = describe(gil, hole, span(0, 1), [interval(0, 1, "till")])
    expect gil.post("/changes/1/reject", "").status() == 403
    expect admin().post("/changes/1/reject", "").text_at("status") == "rejected"
    expect approve(admin(), change).status() == 409 and outline(hole) == []
    expect gil.get("{hole}/changes?status=rejected").int_at("items.size") == 1
    expect gil.get("{hole}/changes?status=pending").int_at("items.size") == 0
  })
}

test "an approval supersedes only the pending changes that share depths with it" {
  with_server(() => {
    (hole, other) = (add_hole(admin(), "DH-1"), add_hole(admin(), "DH-2"))
    overlapping = describe(admin(), hole, span(5.99, 8), [])
    unaffected = [
      describe(admin(), hole, span(0, 2), []),
      describe(admin(), hole, span(6, 8), []),
      describe(admin(), other, span(2, 6), []),
    ]

    accept(hole, [interval(2, 6, "shale")])
    expect details(overlapping).text_at("status") == "superseded"
    expect approve(admin(), overlapping).status() == 409
    for change in unaffected { expect approve(admin(), change).status() == 200 }
  })
}

test "of two rival descriptions that are approved at once, one wins whole" {
  with_server(() => {
    hole = add_hole(admin(), "DH-1")
    rivals = [interval(0, 6, "shale"), interval(4, 9, "granite")]
    changes = rivals.map(rival => describe(admin(), hole, rival.span(), [rival]))
    statuses =
      simulate(only: [], () => tasks.map_index(2, i => approve(admin(), changes[i]).status()))
    expect statuses.sorted() == [200, 409]
    expect team.intervals_of(hole) == [rivals[if statuses[0] == 200 { 0 } else { 1 }]]
  })
}

test "neighbors that are approved at once are still joined" {
  with_server(() => {
    hole = add_hole(admin(), "DH-1")
    halves = [interval(0, 4, "shale"), interval(4, 9, "shale")]
    changes = halves.map(half => describe(admin(), hole, half.span(), [half]))
    statuses =
      simulate(only: [], () => tasks.map_index(2, i => approve(admin(), changes[i]).status()))
    expect statuses == [200, 200] and outline(hole) == ["0.00-9.00 shale"]
  })
}

test "a description may have tabs and line breaks, but no other control characters" {
  with_server(() => {
    hole = add_hole(admin(), "DH-1")
    for (notes, status) in [("vein\r\n\tat 45°", 201), ("vein\u{1}", 400)] {
      var noted = interval(0, 1, "till")
      noted.description.notes = copy notes
      expect describe(admin(), hole, span(0, 1), [noted]).status() == status
    }
  })
}

test "a description can't have the control characters from U+007F to U+009F either" {
  with_server(() => {
    hole = add_hole(admin(), "DH-1")
    for (fields, status) in [
      (`"rock_type":"granite\u007f"`, 400),
      (`"rock_type":"granite","notes":"a\u0092b"`, 400),
      (`"rock_type":"granite","color":"a\u0085b"`, 400),
      (`"rock_type":"granite","notes":"5\u00b0 dip\n\u00a0\u00b5m grains"`, 201),
    ] {
      described = "\{\"top\":0,\"bottom\":1,\"description\":\{{fields}}}"
      body = "\{\"stretch\":\{\"top\":0,\"bottom\":1},\"intervals\":[{described}]}"
      expect (fields, admin().post("{hole}/descriptions", body).status()) == (fields, status)
    }
  })
}

test "a log and a pending change that already have a control character keep working" {
  with_server(() => {
    hole = add_hole(admin(), "DH-1")
    _ = team.add_sample(hole, span(0, 4))
    hidden = interval(0, 9, "granite\u{7f}")
    for _ in 0..2 {
      request = Edit.describe(NewDescription { stretch: span(0, 9), intervals: [copy hidden] })
      team.write_directly("""
        insert into change (hole_id, request, top, bottom, reason, proposed_by)
        values (1, {json.AsText(request)}, 0, 9, '', 1)
        """)
    }

    expect admin().post("/changes/2/reject", "").status() == 200
    expect admin().get("/changes/1").int_at("effect.added.size") == 1
    expect admin().post("/changes/1/approve", "").status() == 200
    expect admin().get("/report").text_at("rock_types.0.rock_type") == "granite\u{7f}"

    accept(hole, [interval(0, 4, "granite")])
    expect approve(admin(), team.correct(admin(), hole, span(4, 9), 5)).status() == 200
    expect outline(hole) == ["0.00-4.00 granite", "5.00-10.00 granite\u{7f}"]
  })
}
