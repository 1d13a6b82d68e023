import math { pi }
import ./shapes { arc, at, is_close, nudged, straight }

test "one nanometre decides the side of an arc, even at Swiss coordinates" {
  half = arc(2_600_500, 1_200_000, 2_600_000, 1_200_500, 2_599_500, 1_200_000)
  segment = each(half, half.reversed())
  on_curve = at(2_600_300, 1_200_400)
  expect segment.circle_side(on_curve) == 0
  expect segment.circle_side(nudged(on_curve, 0, 1)) == 1
  expect segment.circle_side(nudged(on_curve, 0, -1)) == -1

  // Along the tangent, this leaves the circle by 25 millionths of a millionth of a nanometre.
  expect segment.circle_side(nudged(on_curve, 4, -3)) == 1
}

test "a segment passes neither its ends nor the rest of its curve" {
  upper = arc(5, 0, 0, 5, -5, 0)
  expect upper.passes(at(3, 4))
  expect not upper.passes(each(at(3, -4), at(5, 0), at(0, 0)))
  expect straight(0, 0, 4, 2).passes(at(2, 1))
  expect not straight(0, 0, 4, 2).passes(each(at(6, 3), at(0, 0), at(2, 2)))
}

test "an arc's sweep and area" {
  square_metre = 1e18
  expect is_close(arc(5, 0, 3, 4, 0, 5).sweep(), pi / 2.0)
  expect is_close(arc(5, 0, -3, -4, 0, 5).sweep(), -1.5 * pi)
  expect is_close(arc(5, 0, 3, 4, 0, 5).bulge_area(), (25.0 * pi / 4.0 - 12.5) * square_metre)
  expect is_close(arc(5, 0, -3, -4, 0, 5).bulge_area(), -(75.0 * pi / 4.0 + 12.5) * square_metre)
  expect straight(0, 0, 4, 2).bulge_area() == 0.0

  // An arc this flat is a parabola, which fills two thirds of its box.
  expect is_close(arc(0, 0, 300_000, -1, 600_000, 0).bulge_area(), 400_000.0 * square_metre)
}

test "an arc's box holds all of the arc" {
  circle = [at(5, 0), at(4, 3), at(0, 5), at(-3, 4), at(-5, 0), at(-4, -3), at(0, -5), at(3, -4)]
  for start in circle {
    for through in circle {
      for end in circle.filter(end => end != start and end != through and start != through) {
        segment = Segment { start, through, end }
        bounds = segment.bounds() else panic("three points of a circle make an arc")
        expect circle.all(point => not segment.passes(point) or bounds.meets(point.bounds()))
      }
    }
  }
}

test "an arc with no circle, or one out of range, has no box" {
  expect arc(0, 0, 9, 0, 5, 0).bounds() is none
  expect arc(0, 0, 9, 0, 0, 0).bounds() is none
  edge = each(1_000_000_000, -1_000_000_000)
  expect arc(0, edge, 5, edge - 5 * edge.sign(), 10, edge).bounds() is none
  expect Segment { start: at(0, 0), through: nudged(at(9, 0), 0, 1), end: at(5, 0) }.bounds()
    is none
}
