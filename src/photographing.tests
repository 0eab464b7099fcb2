import json
import keys
import server/scenarios
import ./sketches { interval, span }
import ./team {
  accept, add_account, add_hole, add_photo, admin, approve, correct, jpeg, with_server,
}

with scenarios
with keys.Keys, KeyChecks = team.fake_keys()

fn photos_by_interval(hole: Str) -> List<Text> {
  listed = admin().get("{hole}/intervals")
  List.filled_by(listed.int_at("items.size"), i => listed.json_at("items.{i}.photo_ids"))
}

test "a photograph comes back as it was sent, until a senior geologist deletes it" {
  with_server(() => {
    hole = add_hole(admin(), "DH-1")
    expect add_photo(hole, span(0, 3)).status() == 201
    shown = admin().get("/photos/1")
    expect shown.bytes() == jpeg and shown.header("content-type") == "image/jpeg"

    expect admin().call_with_bytes("POST", "{hole}/photos?top=0&bottom=1", "<svg/>").status() == 415
    expect admin().call_with_bytes("POST", "{hole}/photos?top=1&bottom=1", jpeg).status() == 400
    expect add_account("gil", "geologist").delete("/photos/1").status() == 403
    expect admin().delete("/photos/1").status() == 204 and admin().get("/photos/1").status() == 404
  })
}

test "a photograph stays with every part of a divided interval, and doesn't prevent a join" {
  with_server(() => {
    hole = add_hole(admin(), "DH-1")
    accept(hole, [interval(0, 6, "granite")])
    for stretch in [span(0, 3), span(3, 6)] { _ = add_photo(hole, stretch) }
    accept(hole, [interval(1, 3, "quartz")])
    expect photos_by_interval(hole) == ["[1]", "[1]", "[2]"]
    accept(hole, [interval(1, 3, "granite")])
    expect photos_by_interval(hole) == ["[1,2]"]
  })
}

test "a photograph follows its rock through a correction" {
  with_server(() => {
    hole = add_hole(admin(), "DH-1")
    accept(hole, [interval(0, 3, "granite"), interval(3, 9, "shale")])
    for stretch in [span(0, 3), span(3, 6), span(6, 9)] { _ = add_photo(hole, stretch) }
    _ = approve(admin(), correct(admin(), hole, span(2, 4), 2.5))

    listed = admin().get("{hole}/photos")
    expect listed.json_at("items.0.stretches") == json.encode([span(0, 2), span(2.5, 3.5)])
    expect listed.json_at("items.1.stretches") == json.encode([span(3.5, 6)])
    expect listed.json_at("items.2.stretches") == json.encode([span(6, 9)])
    expect photos_by_interval(hole) == ["[1]", "[1]", "[2,3]"]
  })
}

test "a photograph that a correction covers whole is kept, with no stretches" {
  with_server(() => {
    (hole, other) = (add_hole(admin(), "DH-1"), add_hole(admin(), "DH-2"))
    for each_hole in [hole, other] { _ = add_photo(each_hole, span(5, 6)) }
    _ = approve(admin(), correct(admin(), hole, span(0, 2), 4.5))
    expect admin().get("{hole}/photos").json_at("items") == `[{"id":1,"stretches":[]}]`
    expect admin().get("/photos/1").bytes() == jpeg
    expect admin().get("{other}/photos").json_at("items.0.stretches") == json.encode([span(5, 6)])
  })
}

test "a photograph whose top isn't above its bottom is told so in plain words" {
  with_server(() => {
    _ = add_hole(admin(), "DH-1")
    for path in ["/holes/1/photos?top=21&bottom=20", "/holes/9/photos?top=1&bottom=1"] {
      refused = admin().call_with_bytes("POST", path, jpeg)
      expect (refused.status(), refused.body) == (400, `{"error":"top must be less than bottom"}`)
    }
  })
}
