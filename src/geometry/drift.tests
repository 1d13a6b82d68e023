import random
import ./plane { metre }
import ./shapes { arc, at, centre_and_radius, nudged, straight, walk }

const millimetre = metre / 1000

fn with_start(given: Segment, start: Point) -> Segment { Segment { ..given, start } }

test "a millimetre at an end swings an arc whose middle point is close to that end" {
  start = nudged(at(0, 0), 0, millimetre)
  given = Segment { start, through: nudged(start, 10 * millimetre, 0), end: at(20, 0) }
  expect not keeps_to_curve(given, with_start(given, at(0, 0)), 490 * millimetre)
  expect keeps_to_curve(given, with_start(given, at(0, 0)), 510 * millimetre)
}

test "an end may slide along such an arc" {
  given = Segment { start: at(0, 0), through: nudged(at(0, 0), 10 * millimetre, 0), end: at(20, 0) }
  moved = with_start(given, nudged(at(0, 0), -millimetre, 0))
  expect keeps_to_curve(given, moved, millimetre)
}

test "an evenly spaced arc moves no further than its end, to the nanometre" {
  given = each(arc(-5, 0, 0, 5, 5, 0), arc(-5, 0, 0, -5, 5, 0))
  moved = with_start(given, nudged(given.start, each(-2, 2) * millimetre, 0))
  expect keeps_to_curve(given, moved, 2 * millimetre)
  expect not keeps_to_curve(given, moved, 2 * millimetre - 1)
}

test "an end can't pass the middle point, which would send the arc the other way around" {
  given = arc(-7, 24, 0, 25, 25, 0)
  expect keeps_to_curve(given, with_start(given, at(-15, 20)), metre)
  expect not keeps_to_curve(given, with_start(given, each(at(0, 25), at(7, 24), at(25, 0))), metre)
}

test "three points in a row may bend within the tolerance, unless they're out of order" {
  (flat, bad) = (arc(0, 0, 10, 0, 20, 0), arc(0, 0, 30, 0, 20, 0))
  start = nudged(at(0, 0), 0, millimetre)
  expect keeps_to_curve(flat, with_start(flat, start), millimetre)
  expect keeps_to_curve(with_start(flat, start), flat, 2 * millimetre)
  expect not keeps_to_curve(bad, with_start(bad, start), metre)
  expect keeps_to_curve(bad, bad, 0)
  expect keeps_to_curve(straight(0, 0, 9, 9), straight(1, 0, 9, 9), metre)
}

// The model walks along the moved arc, and measures each step's distance from the given circle.
test "the verdict agrees with a walk along the moved arc" (seed: u64) {
  var rng = random.new(seed)
  for _ in 0..10 {
    [start, through, end] = List.filled_by(3, _ => at(rng.below(99), rng.below(99))) else continue
    shifts = List.filled_by(4, _ => rng.between(-100, 100) * millimetre)
    given = Segment { start, through, end }
    moved = Segment {
      start: nudged(start, shifts[0], shifts[1]),
      through,
      end: nudged(end, shifts[2], shifts[3]),
    }

    if given.bulge_side() == 0 or moved.bulge_side() == 0 { continue }
    (x, y, radius) = centre_and_radius(start, through, end)
    distances = walk(moved).map(((east, north)) => ((east - x).hypot(north - y) - radius).abs())
    drift = (distances.max_by(it => it) else 0.0).to_int() else panic("a distance is in range")
    expect not keeps_to_curve(given, moved, drift * 99 / 100)

    // A drift that's a good part of the radius is refused, whatever the tolerance.
    if F64(drift) < radius / 2.0 { expect keeps_to_curve(given, moved, drift * 101 / 100) }
  }
}
