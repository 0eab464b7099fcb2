import ./sketches { sketch, span }

test "a sample inside one interval isn't flagged, even if it reaches both ends" {
  expect place(sketch("abbc"), span(1, 3)) == Placement {
    links: [Link { interval: span(1, 3), rock_type: "b", length: 2 }],
    undescribed_length: 0,
    crosses_boundary: false,
  }
}

test "one centimeter over a boundary is flagged, and linked to its own rock" {
  placed = place(sketch("aabb"), span(1, 2.01))
  expect placed.crosses_boundary and placed.links.map(each => each.length) == [1, 0.01]
}

test "the edge of undescribed rock is a boundary too" {
  partly = place(sketch("a.a"), span(0.5, 2.25))
  expect partly.crosses_boundary and partly.undescribed_length == 1
  expect place(sketch("a.a"), span(1, 2))
    == Placement { links: [], undescribed_length: 1, crosses_boundary: false }
}
