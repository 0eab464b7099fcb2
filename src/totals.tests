import ./assays { Content }
import ./depths { max_depth }
import ./sketches { interval, log_of, sketch, span }

fn gold(content: Content) -> Values {
  var contents = Values()
  contents["Au"] = :measured(content)
  contents
}

fn Totals.of_rock(self, rock_type: Text?) -> RockTotal {
  @by_rock.get(rock_type) else panic("no sample has that rock")
}

fn Totals.gold_in(self, rock_type: Text?) -> MetalTotal {
  @of_rock(rock_type).metals.get("Au") else panic("that rock has no result for gold")
}

test "a sample that crosses boundaries is shared out by the centimeter" {
  var totals = Totals.empty()
  totals.add_sample(sketch("ab.a"), span(0.99, 3.5), gold(2))
  expect totals.of_rock("a").sampled_length == 0.51 and totals.of_rock("a").flagged_length == 0.51
  expect totals.of_rock("b").sampled_length == 1 and totals.of_rock(none).sampled_length == 1
  expect totals.gold_in("a").average() == 2 and totals.gold_in("b").average() == 2
}

test "an average is weighted by length, and a missing result isn't a zero" {
  var totals = Totals.empty()
  totals.add_sample(sketch("aaaaaa"), span(0, 1), gold(10))
  totals.add_sample(sketch("aaaaaa"), span(1, 3), gold(0))
  totals.add_sample(sketch("aaaaaa"), span(3, 6), Map())
  expect totals.of_rock("a").sampled_length == 6 and totals.of_rock("a").flagged_length == 0
  expect totals.gold_in("a").assayed_length == 3 and totals.gold_in("a").average() == 3.3333
}

test "a thousand of the deepest holes in pure metal don't overflow" {
  var totals = Totals.empty()
  log = log_of([interval(0, max_depth, "a")])
  for _ in 0..1_000 { totals.add_sample(log, span(0, max_depth), gold(1_000_000)) }
  expect totals.gold_in("a").average() == 1_000_000
}
