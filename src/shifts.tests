import ./sketches { interval, sketch, span }

test "a shift moves its stretch, trims what it lands on, and leaves a gap" {
  expect Shift { stretch: span(1, 4), new_top: 2 }.applied_to(sketch("aabccdd"))
    == sketch("a.abcdd")
  expect Shift { stretch: span(2, 5), new_top: 1 }.applied_to(sketch("aabccdd"))
    == sketch("abcc.dd")
  expect Shift { stretch: span(0, 3), new_top: 4 }.applied_to(sketch("a.bccccc"))
    == sketch("...ca.bc")
}

test "closing a gap joins identical neighbors" {
  expect Shift { stretch: span(2, 4), new_top: 1 }.applied_to(sketch("a.ab")).intervals
    == [interval(0, 2, "a"), interval(2, 3, "b")]
}

test "a sample moves whole, stays clear or is in the way" {
  shift = Shift { stretch: span(10, 20), new_top: 10.3 }
  expect shift.carry_sample(span(19, 20)) == span(19.3, 20.3)
  for clear in [span(9, 10), span(20.3, 21)] { expect shift.carry_sample(clear) == clear }
  for blocking in [span(9, 10.01), span(20.29, 21), span(0, 30)] {
    expect shift.carry_sample(blocking) is none
  }
}
