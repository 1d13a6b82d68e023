import ./shapes { arc, at, nudged, straight }

test "the straights stay within a millimetre of the circle, and go once around it" {
  ring = Ring([arc(50, 0, 30, 40, 0, 50), arc(0, 50, -30, -40, 50, 0)])
  points = outline(ring)
  expect points.first() == at(50, 0) and points.last() == at(50, 0) and points.size < 600
  var length = 0.0
  for i in 1..points.size {
    (a, b) = (points[i - 1], points[i])
    middle = Point { x: (a.x + b.x) / 2, y: (a.y + b.y) / 2 }
    expect [a, middle].all(point => (plane.distance(at(0, 0), point) - 50e9).abs() <= 1e6)
    expect plane.side(at(0, 0), a, b) == 1
    length += plane.distance(a, b)
  }

  expect (length / 1e9 - 314.159).abs() < 0.01
}

test "neighbours get the same points for the arc between them" {
  border = arc(0, 0, 7, 3, 19, 1)
  one = outline(Ring([border, straight(19, 1, 0, 0)]))
  other = outline(Ring([straight(0, 0, 19, 1), border.reversed()]))
  expect one == other.reversed()
}

test "an arc that reaches the edge of the range is drawn" {
  (radius, edge) = (2_317_374, 1_000_000_000)
  points = points_between(arc(-radius, edge - radius, 0, edge, radius, edge - radius))
  expect points.has(at(0, edge))
}

test "an arc that's almost straight keeps a point in its middle" {
  flat = Segment { start: at(0, 0), through: nudged(at(900, 0), 0, 1), end: at(1000, 0) }
  expect points_between(flat) == [at(500, 0)]
}
