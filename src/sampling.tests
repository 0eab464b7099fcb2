import keys
import tasks
import server/scenarios
import ./sketches { interval, span }
import ./team { accept, add_hole, add_sample, admin, approve, describe, details, with_server }

with scenarios
with keys.Keys, KeyChecks = team.fake_keys()

test "a new description relinks samples, and flags the one that it cuts through" {
  with_server(() => {
    hole = add_hole(admin(), "DH-1")
    accept(hole, [interval(0, 2, "till"), interval(2, 10, "granite")])
    for stretch in [span(0, 1), span(3, 5), span(5, 6)] { _ = add_sample(hole, stretch) }
    expect admin().get("{hole}/flagged-samples").int_at("items.size") == 0

    change = describe(admin(), hole, span(4.25, 6), [interval(4.25, 6, "quartz")])
    preview = details(change)
    expect preview.int_at("effect.relinked.size") == 2
    expect preview.json_at("effect.relinked.0.crosses_boundary") == "true"
    expect admin().get("/samples/3").text_at("links.0.rock_type") == "granite"

    _ = approve(admin(), change)
    expect admin().get("/samples/3").text_at("links.0.rock_type") == "quartz"
    flagged = admin().get("{hole}/flagged-samples")
    expect flagged.int_at("items.size") == 1 and flagged.int_at("items.0.id") == 2
    expect flagged.json_at("items.0.links.1.length") == "0.75"
    expect admin().get("{hole}/samples").json_at("items.1.links")
      == flagged.json_at("items.0.links")
    expect admin().get("{hole}/intervals").json_at("items.2.sample_ids") == "[2,3]"

    accept(hole, [interval(4.25, 6, "granite")])
    expect admin().get("{hole}/flagged-samples").int_at("items.size") == 0
  })
}

test "no centimeter is in two samples" {
  with_server(() => {
    (hole, other) = (add_hole(admin(), "DH-1"), add_hole(admin(), "DH-2"))
    expect add_sample(hole, span(1, 2)).status() == 201
    expect add_sample(hole, span(1.99, 3)).text_at("code") == "already_sampled"
    expect add_sample(hole, span(1, 2)).text_at("code") == "number_taken"
    expect add_sample(hole, span(2, 3)).status() == 201
    expect add_sample(other, span(1, 2)).status() == 201

    expect admin().delete("/samples/1").status() == 204
    expect add_sample(hole, span(0, 2)).status() == 201
  })
}

test "of two overlapping samples that arrive at once, one is kept" {
  with_server(() => {
    (hole, stretches) = (add_hole(admin(), "DH-1"), [span(0, 2), span(1, 3)])
    statuses =
      simulate(only: [], () => tasks.map_index(2, i => add_sample(hole, stretches[i]).status()))
    expect statuses.sorted() == [201, 409]
  })
}
