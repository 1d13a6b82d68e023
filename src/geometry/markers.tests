import ./shapes { arc, at, straight }

fn is_in_the_way(given: Segment, moved: Segment, point: Point) -> Bool {
  Markers([at(-99, 1), point, at(99, 1)]).crossed(given, moved) == point
}

test "a straight crosses what it passes over, lands on or leaves" {
  (given, moved) = (straight(0, 0, 40, 0), straight(0, 8, 40, 0))
  expect is_in_the_way(given, moved, each(at(10, 3), at(10, 6), at(10, 0), at(0, 0)))
  expect not is_in_the_way(given, moved, each(at(10, 7), at(10, -1), at(-1, 4), at(40, 0)))
}

test "an arc turns about its middle point, and crosses what's on either side of that" {
  (given, moved) = (arc(-50, 0, 0, 50, 50, 0), arc(-70, 0, 0, 50, 50, 0))
  expect is_in_the_way(given, moved, each(at(-55, 10), at(30, 40)))
  expect not is_in_the_way(given, moved, each(at(0, 50), at(0, 20), at(-69, 40), at(-55, -10)))
}
