import ./sketches { interval, log_of, sketch, span }

test "a new description divides the interval that it falls in" {
  log = log_of([interval(0, 10, "granite")])
  expect log.spliced(span(4.01, 4.02), log_of([interval(4.01, 4.02, "quartz")])).intervals
    == [interval(0, 4.01, "granite"), interval(4.01, 4.02, "quartz"), interval(4.02, 10, "granite")]
}

test "it trims the intervals at its ends, and replaces those between" {
  expect sketch("aabbccdd").spliced(span(1, 7), sketch(".xxxyyy")) == sketch("axxxyyyd")
}

test "a gap in it leaves those depths undescribed" {
  expect sketch("aaaaa").spliced(span(1, 4), sketch("..x")) == sketch("a.x.a")
  expect sketch("aa").spliced(span(0, max_depth), sketch("")).intervals == []
}

test "identical neighbors are joined on both sides, but not across a gap" {
  expect sketch("aabaa.a").spliced(span(2, 3), sketch("..a")).intervals
    == [interval(0, 5, "a"), interval(6, 7, "a")]
}

test "neighbors that differ in any one field stay apart" {
  other = each(
    Description { rock_type: "b" },
    Description { rock_type: "a", color: "pink" },
    Description { rock_type: "a", grain_size: "fine" },
    Description { rock_type: "a", alteration: "sericite" },
    Description { rock_type: "a", notes: "faulted" },
  )
  new = Interval { top: 1, bottom: 2, description: other }
  expect sketch("a").spliced(new.span(), log_of([new])).intervals == [interval(0, 1, "a"), new]
}

test "intervals that overlap or are out of order aren't a log" {
  expect DrillLog.of([interval(0, 1.01, "a"), interval(1, 2, "a")]) is none
  expect DrillLog.of([interval(1, 2, "a"), interval(0, 1, "b")]) is none
}
