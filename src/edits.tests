import ./sketches { interval, log_of, sketch, span }

fn describe(stretch: Span, intervals: [Interval]) -> Edit {
  :describe(NewDescription { stretch, intervals })
}

test "a description is refused for the first reason that holds, in any order of its intervals" {
  (a, b, stray) = (interval(0, 2, "a"), interval(2, 4, "b"), interval(3, 4.01, "c"))
  expect describe(span(0, 4), [b, a]).effect_on(sketch(""), []).added == [a, b]
  expect describe(span(0, 4), [a, b, a]).effect_on(sketch(""), []) fails :overlapping_intervals
  expect describe(span(0, 4), [b, stray]).effect_on(sketch(""), []) fails :outside_stretch
}

test "a full hole takes a description that joins a neighbor, but not one that adds an interval" {
  full = log_of(List.filled_by(10_000, i => interval(Meters(i), Meters(i + 1), "{i % 2}")))
  below = span(10_000, 10_001)
  expect describe(below, [interval(10_000, 10_001, "1")]).effect_on(full, []).added
    == [interval(9_999, 10_001, "1")]
  expect describe(below, [interval(10_000, 10_001, "0")])
    .effect_on(full, []) fails :too_many_intervals
}

fn site(id: Int, stretch: Span) -> SampleSite { SampleSite { id, number: "S-{id}", stretch } }

test "a correction relinks a sample whose interval it trims, but moves only those in its stretch" {
  samples = [site(1, span(0, 1)), site(2, span(1, 2)), site(3, span(3, 4)), site(4, span(6, 7))]
  effect =
    Edit.shift(Shift { stretch: span(3, 5), new_top: 4 }).effect_on(sketch("abbbccd"), samples)
  expect effect.relinked.map(linked => linked.site.value.id) == [2, 3]
  expect effect.moved_samples() == [site(3, span(4, 5))]
}
