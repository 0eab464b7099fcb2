import keys
import server/scenarios
import ./depths { Meters }
import ./sketches { interval, span }
import ./team {
  accept, add_assayed_sample, add_hole, add_sample, admin, approve, describe, with_server,
}

with scenarios
with keys.Keys, KeyChecks = team.fake_keys()

test "the report adds up holes, and follows approved changes alone" {
  with_server(() => {
    expect admin().get("/report").body == `{"sampled_length":0.00,"rock_types":[]}`
    (first, second) = (add_hole(admin(), "DH-1"), add_hole(admin(), "DH-2"))
    for hole in [first, second] { accept(hole, [interval(0, 10, "granite")]) }
    add_assayed_sample(first, span(0, 2), `{"Cu":500,"Au":4}`)
    add_assayed_sample(second, span(0, 1), `{"Au":1}`)
    _ = add_sample(second, span(11, 12))

    change = describe(admin(), first, span(1.5, 3), [interval(1.5, 3, "basalt")])
    expect admin().get("/report").json_at("rock_types.0.metals.Au")
      == `{"assayed_length":3.00,"average_ppm":3.0000}`

    _ = approve(admin(), change)
    expect admin().get("/report").body
      == `{"sampled_length":4.00,"rock_types":[`
        + `{"rock_type":"basalt","sampled_length":0.50,"flagged_length":0.50,"metals":{`
        + `"Au":{"assayed_length":0.50,"average_ppm":4.0000},`
        + `"Cu":{"assayed_length":0.50,"average_ppm":500.0000}}},`
        + `{"rock_type":"granite","sampled_length":2.50,"flagged_length":1.50,"metals":{`
        + `"Au":{"assayed_length":2.50,"average_ppm":2.8000},`
        + `"Cu":{"assayed_length":1.50,"average_ppm":500.0000}}},`
        + `{"rock_type":null,"sampled_length":1.00,"flagged_length":0.00,"metals":{}}]}`
  })
}

test "the report can be of some holes, each counted once" {
  with_server(() => {
    for length in [1, 2, 4] {
      _ = add_sample(add_hole(admin(), "DH-{length}"), span(0, Meters(length)))
    }

    expect admin().get("/report?hole=1&hole=3&hole=1").json_at("sampled_length") == "5.00"
    expect admin().get("/report?hole=1&hole=4").status() == 404
  })
}
