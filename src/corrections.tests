import json
import keys
import tasks
import server/scenarios { becomes_true }
import ./depths { Meters, Span }
import ./sketches { interval, span }
import ./team {
  accept, add_account, add_assayed_sample, add_hole, add_sample, admin, approve, correct, describe,
  details, outline, with_server,
}

with scenarios
with keys.Keys, KeyChecks = team.fake_keys()

fn stretch_of_sample(id: Int) -> Span {
  json.decode<Span>(admin().get("/samples/{id}").json_at("stretch"))
}

test "a corrected marker moves the intervals and samples of its stretch together" {
  with_server(() => {
    hole = add_hole(admin(), "DH-1")
    accept(hole, [
      interval(0, 11, "granite"),
      interval(11, 12, "quartz"),
      interval(12, 20, "shale"),
    ])
    for stretch in [span(9, 10), span(10, 11)] { _ = add_sample(hole, stretch) }
    add_assayed_sample(hole, span(11, 12), `{"Au":8.5}`)

    change = correct(admin(), hole, span(10, 13), 10.3)
    expect details(change).json_at("effect.moved_sample_ids") == "[2,3]"
    expect stretch_of_sample(3) == span(11, 12)
    expect approve(admin(), change).status() == 200

    expect outline(hole)
      == ["0.00-10.00 granite", "10.30-11.30 granite", "11.30-12.30 quartz", "12.30-20.00 shale"]
    expect [1, 2, 3].map(id => stretch_of_sample(id))
      == [span(9, 10), span(10.3, 11.3), span(11.3, 12.3)]
    vein = admin().get("/samples/3")
    expect vein.text_at("links.0.rock_type") == "quartz"
      and vein.json_at("result.ppm.Au") == "8.5000"
  })
}

test "a correction has to come from a senior geologist, and stay in the hole" {
  with_server(() => {
    hole = add_hole(admin(), "DH-1")
    expect correct(add_account("gil", "geologist"), hole, span(1, 2), 3).status() == 403
    outside: List<Meters> = [-0.01, 1, 19_999.01]
    for new_top in outside {
      expect correct(admin(), hole, span(1, 2), new_top).status() == 400
    }

    expect approve(admin(), correct(admin(), hole, span(1, 2), 19_999)).status() == 200
  })
}

test "a sample in the way stops a correction, even if it arrives after the proposal" {
  with_server(() => {
    hole = add_hole(admin(), "DH-1")
    accept(hole, [interval(0, 5, "granite"), interval(5, 9, "shale")])
    change = correct(admin(), hole, span(0, 5), 1)
    _ = add_sample(hole, span(5.5, 7))
    expect correct(admin(), hole, span(6, 9), 7).text_at("code") == "sample_in_the_way"
    expect approve(admin(), change).text_at("code") == "sample_in_the_way"
    expect details(change).text_at("obstacle").starts_with("sample 1 ")
    expect outline(hole) == ["0.00-5.00 granite", "5.00-9.00 shale"]

    _ = admin().delete("/samples/1")
    expect approve(admin(), change).status() == 200
  })
}

test "a correction supersedes changes at any depth from where its stretch is to where it goes" {
  with_server(() => {
    hole = add_hole(admin(), "DH-1")
    stretches = [span(0, 2), span(0, 2.01), span(5, 6), span(8.99, 10), span(9, 10)]
    others = stretches.map(stretch => describe(admin(), hole, stretch, []))
    (from, new_top) = each((span(2, 3), Meters(8)), (span(8, 9), Meters(2)))
    _ = approve(admin(), correct(admin(), hole, from, new_top))
    expect others.map(change => details(change).text_at("status"))
      == ["pending", "superseded", "superseded", "superseded", "pending"]
  })
}

test "a correction that's approved twice at once moves the rock once" {
  with_server(() => {
    hole = add_hole(admin(), "DH-1")
    _ = add_sample(hole, span(1, 2))
    change = correct(admin(), hole, span(0, 9), 1)
    statuses = simulate(only: [], () => tasks.map_index(2, _ => approve(admin(), change).status()))
    expect statuses.sorted() == [200, 409] and stretch_of_sample(1) == span(2, 3)
  })
}

test "a correction is done whole or not at all, and once, whatever fails" {
  set_time_limit(5m)
  with_server(() => {
    hole = add_hole(admin(), "DH-1")
    accept(hole, [interval(1, 2, "quartz")])
    _ = add_sample(hole, span(1, 2))
    change = correct(admin(), hole, span(0, 9), 1)
    _ = simulate(() => approve(admin(), change))

    expect becomes_true(5m, () => approve(admin(), change).end is :status(200) | :status(409))
    expect outline(hole) == ["2.00-3.00 quartz"] and stretch_of_sample(1) == span(2, 3)
  })
}
