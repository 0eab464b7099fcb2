import keys
import tasks
import server/scenarios
import ./sketches { interval, span }
import ./team {
  accept, add_hole, add_sample, admin, approve, describe, details, record_result, with_server,
}

with scenarios
with keys.Keys, KeyChecks = team.fake_keys()

test "a new description relinks samples, and flags the one that it cuts through" {
  with_server(() => {
    hole = add_hole(admin(), "DH-1")
    accept(hole, [interval(0, 2, "till"), interval(2, 10, "granite")])
    for stretch in [span(0, 1), span(3, 5), span(5, 6)] { _ = add_sample(hole, stretch) }
    expect admin().get("{hole}/flagged-samples").int_at("items.size") == 0

    change = describe(admin(), hole, span(4.25, 6), [interval(4.25, 6, "quartz")])
    preview = details(change)
    expect preview.int_at("effect.relinked.size") == 2
    expect preview.json_at("effect.relinked.0.crosses_boundary") == "true"
    expect admin().get("/samples/3").text_at("links.0.rock_type") == "granite"

    _ = approve(admin(), change)
    expect admin().get("/samples/3").text_at("links.0.rock_type") == "quartz"
    flagged = admin().get("{hole}/flagged-samples")
    expect flagged.int_at("items.size") == 1 and flagged.int_at("items.0.id") == 2
    expect flagged.json_at("items.0.links.1.length") == "0.75"
    expect admin().get("{hole}/samples").json_at("items.1.links")
      == flagged.json_at("items.0.links")
    expect admin().get("{hole}/intervals").json_at("items.2.sample_ids") == "[2,3]"

    accept(hole, [interval(4.25, 6, "granite")])
    expect admin().get("{hole}/flagged-samples").int_at("items.size") == 0
  })
}

test "no centimeter is in two samples" {
  with_server(() => {
    (hole, other) = (add_hole(admin(), "DH-1"), add_hole(admin(), "DH-2"))
    expect add_sample(hole, span(1, 2)).status() == 201
    expect add_sample(hole, span(1.99, 3)).text_at("code") == "already_sampled"
    expect add_sample(hole, span(1, 2)).text_at("code") == "number_taken"
    expect add_sample(hole, span(2, 3)).status() == 201
    expect add_sample(other, span(1, 2)).status() == 201

    expect admin().delete("/samples/1").status() == 204
    expect add_sample(hole, span(0, 2)).status() == 201
  })
}

test "of two overlapping samples that arrive at once, one is kept" {
  with_server(() => {
    (hole, stretches) = (add_hole(admin(), "DH-1"), [span(0, 2), span(1, 3)])
    statuses =
      simulate(only: [], () => tasks.map_index(2, i => add_sample(hole, stretches[i]).status()))
    expect statuses.sorted() == [201, 409]
  })
}

test "a result is recorded once, and outlasts a new description" {
  with_server(() => {
    hole = add_hole(admin(), "DH-1")
    _ = add_sample(hole, span(0, 2))
    expect record_result(admin(), 1, `{"Au":0.0125,"Cu":3400}`).status() == 204
    expect record_result(admin(), 1, `{"Cu":3400.0,"Au":0.0125}`).status() == 204
    expect record_result(admin(), 1, `{"Au":0.0125}`).status() == 204
    for other in [`{"Au":0.0126,"Cu":3400}`, `{"Au":0.0126}`, `{"Zn":1,"Cu":0}`] {
      expect record_result(admin(), 1, other).text_at("code") == "result_is_final"
    }

    expect admin().delete("/samples/1").text_at("code") == "result_is_final"
    accept(hole, [interval(0, 1, "till")])
    expect admin().get("/samples/1").json_at("result.ppm") == `{"Au":0.0125,"Cu":3400.0000}`
  })
}

test "a result grows metal by metal, up to 118 of them" {
  with_server(() => {
    _ = add_sample(add_hole(admin(), "DH-1"), span(0, 2))
    ppm = List.filled_by(119, i => "\"{team.symbol(i)}\":{i}")
    expect record_result(admin(), 1, "\{{ppm.join(",")}}").text_at("code") == "too_many_metals"
    expect record_result(admin(), 1, "\{{ppm[..117].join(",")}}").status() == 204
    refused = record_result(admin(), 1, "\{{ppm[117..].join(",")}}")
    expect refused.status() == 409 and refused.text_at("code") == "too_many_metals"
    expect record_result(admin(), 1, `{"X":1,"Y":1,"Aa":1}`).text_at("code") == "result_is_final"

    for _ in 0..2 {
      expect record_result(admin(), 1, "\{{ppm[118]}}").status() == 204
    }

    expect record_result(admin(), 1, "\{{ppm[117]}}").text_at("code") == "too_many_metals"
    expect admin().get("/samples/1").json_at("result.ppm")
      == "\{{(ppm[..117] + ppm[118..]).join(".0000,")}.0000}"
  })
}

test "a value below detection is shown as text, and equals only the same limit" {
  with_server(() => {
    _ = add_sample(add_hole(admin(), "DH-1"), span(0, 2))
    expect record_result(admin(), 1, `{"Au":"<0.005","Cu":"2.4"}`).status() == 204
    expect record_result(admin(), 1, `{"Au":"<0.00500","Cu":2.4}`).status() == 204
    for other in [`"<0.01"`, "0.005", "0.0025", "0"] {
      expect record_result(admin(), 1, "\{\"Au\":{other},\"Cu\":2.4}").text_at("code")
        == "result_is_final"
    }

    expect admin().get("/samples/1").json_at("result.ppm") == `{"Au":"<0.0050","Cu":2.4000}`
  })
}

test "a result that can't be kept exactly is refused" {
  with_server(() => {
    _ = add_sample(add_hole(admin(), "DH-1"), span(0, 2))
    for bad in [
      `{}`,
      `{"Au":-0.005}`,
      `{"Au":0.00001}`,
      `{"Au":1000001}`,
      `{"Au":null}`,
      `{"au":1}`,
      `{"":1}`,
      `{"Gold":1}`,
      `{"Au":1,"Au":2}`,
      `{"Au":"<0"}`,
      `{"Au":"<-1"}`,
      `{"Au":"<0.00005"}`,
      `{"Au":"<1000001"}`,
      `{"Au":"<"}`,
      `{"Au":"< 0.005"}`,
      `{"Au":">10"}`,
      `{"Au":"-1"}`,
    ] {
      expect record_result(admin(), 1, bad).status() == 400
    }
  })
}

test "of two results that arrive at once, the one that was accepted is kept" {
  with_server(() => {
    _ = add_sample(add_hole(admin(), "DH-1"), span(0, 2))
    results = [`{"Au":1.0000}`, `{"Au":2.0000}`]
    statuses = simulate(
      only: [],
      () => tasks.map_index(2, i => record_result(admin(), 1, results[i]).status()),
    )
    expect statuses.sorted() == [204, 409]
    expect admin().get("/samples/1").json_at("result.ppm")
      == results[if statuses[0] == 204 { 0 } else { 1 }]
  })
}

test "two metals that arrive at once are both kept" {
  with_server(() => {
    _ = add_sample(add_hole(admin(), "DH-1"), span(0, 2))
    sent = [`{"Au":1}`, `{"Cu":2}`]
    statuses =
      simulate(only: [], () => tasks.map_index(2, i => record_result(admin(), 1, sent[i]).status()))
    expect statuses == [204, 204]
    expect admin().get("/samples/1").json_at("result.ppm") == `{"Au":1.0000,"Cu":2.0000}`
  })
}
