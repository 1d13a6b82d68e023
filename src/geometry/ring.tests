import math { pi }
import random
import ./shapes { arc, at, is_close, nudged, straight }

const circle = [
  (5, 0),
  (4, 3),
  (3, 4),
  (0, 5),
  (-3, 4),
  (-4, 3),
  (-5, 0),
  (-4, -3),
  (-3, -4),
  (0, -5),
  (3, -4),
  (4, -3),
]

fn on_circle(step: Int) -> Point { at(circle[step % 12].0, circle[step % 12].1) }

fn side_by_sign(sign: Int) -> Side {
  if sign < 0 { :inside } else if sign == 0 { :on_edge } else { :outside }
}

// Many of these points lie on a chord, or level with an end or with the top of an arc.
test "a circle has the same inside however it's cut into two arcs" {
  start = each(0..12)
  for length in 2..=10 {
    first = Segment {
      start: on_circle(start),
      through: on_circle(start + 1),
      end: on_circle(start + length),
    }

    second = Segment { start: first.end, through: on_circle(start + 11), end: first.start }
    for ring in [Ring([first, second]), Ring([second.reversed(), first.reversed()])] {
      expect is_close(ring.signed_area.abs(), 25e18 * pi)
      for x in -6..=6 {
        for y in -6..=6 {
          expect ring.side_of(at(x, y)) == side_by_sign(x * x + y * y - 25)
        }
      }
    }
  }
}

test "an arc that bites into a square takes its points away" {
  ring = Ring([
    arc(-5, 0, 0, 5, 5, 0),
    straight(5, 0, 5, 10),
    straight(5, 10, -5, 10),
    straight(-5, 10, -5, 0),
  ])
  expect is_close(ring.signed_area, (100.0 - 12.5 * pi) * 1e18)
  expect ring.side_of(nudged(at(3, 4), 0, 1)) == :inside
  expect ring.side_of(nudged(at(3, 4), 0, -1)) == :outside
  expect ring.side_of(each(at(3, 4), at(5, 7), at(0, 10), at(5, 0))) == :on_edge
  expect ring.side_of(at(0, 0)) == :outside
  expect ring.side_of(at(-4, 5)) == :inside
}

test "a point in the sliver of an overlap is on the edge" {
  ring = Ring([arc(-3, 4, 0, 5, 5, 0), straight(5, 0, 30, 4), straight(30, 4, -3, 4)])
  expect ring.side_of(nudged(at(0, 4), 0, 1)) == :on_edge
  expect ring.side_of(at(7, 3)) == :inside
}

test "a sliver between two arcs runs the right way around, however flat they are" (seed: u64) {
  var rng = random.new(seed)

  // The heights differ in their 14th digit, and the chord is from a tenth to 20,000 times as long.
  height = rng.between(10_000_000_000_000, 20_000_000_000_000)
  reach = height / 1000 * rng.between(50, 1000) * 10.pow(rng.below(5))
  (start, end) = (Point { x: -reach, y: 0 }, Point { x: reach, y: 0 })
  lower = Segment { start, through: Point { x: 0, y: height }, end }
  upper = Segment { start, through: Point { x: 0, y: height + 1 }, end }
  expect Ring([lower, upper.reversed()]).signed_area > 0.0
  expect Ring([upper, lower.reversed()]).signed_area < 0.0
}
